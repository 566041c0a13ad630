// How `plan` and `needs` lay out what they print.
import vacancy_chains { Household, Records }
import server/scenarios { CommandResult }
import ./main { example, output_of, run_tool, steps }
import ../samples { accepting, adapted, applicant, needing, occupied, records_of, resident, vacant }

test "plan prints the example's chain" with scenarios {
  expected = """
    Offers on 2027-01-06

    Chain 1 houses 3 households
    Home           Offered to  Moving from    Fallback
    4 Alder Close  Okafor      9 Birch Row    -
    9 Birch Row    Novak       2 Cedar Court  Haddad
    2 Cedar Court  Reyes       -              Brandt

    """
  expect run_tool("plan trust.json --on 2027-01-06") == CommandResult { stdout: expected }
}

const letting: Str = embed "../../examples/letting.json"
const readme: Str = embed "../../README.md"

test "the samples in README.md are what the command prints" with scenarios {
  (command, file, source) = each(("plan", "trust.json", example), ("next", "letting.json", letting))
  printed = output_of(command, Records.from_json(source))
  indented = printed.lines().map(line => if line.is_empty() { "" } else { "    {line}" }).join("\n")
  expect readme.contains(
    "$ tmp/vacancy-chains {command} examples/{file} --on 2027-01-06\n{indented}\n\n"
  )
}

test "plan says when a home is left empty, or none is vacant" with scenarios {
  expect output_of("plan", Records.from_json(example.replace("1150", "1250"))) == """
    Offers on 2027-01-06

    Chain 1 houses 0 households
    4 Alder Close is left empty: no eligible household is without an offer.

    """
  expect output_of("plan", Records.from_json(example.replace(`"vacant": true`, `"vacant": false`)))
    == "Offers on 2027-01-06\n\nNo home is vacant.\n"
}

test "plan prints the withdrawals after its heading" with scenarios {
  households = [
    Household { ..resident("Lee", "B", 2019), declined: Set.of(["A"]) },
    accepting(resident("Kay", "C", 2020), "B"),
    accepting(applicant("Roy", 2021), "C"),
  ]
  records = records_of([vacant("A"), occupied("B"), occupied("C")], households)
  expected = """
    Offers on 2027-01-06

    Withdraw B from Kay: not free
    Withdraw C from Roy: not free

    Chain 1 houses 3 households
    Home  Offered to  Moving from  Fallback
    A     Kay         C            Roy
    C     Lee         B            Roy
    B     Roy         -            -

    """
  expect output_of("plan", records) == expected
}

test "a chain's holds come in the order of its links, and before its empty home" with scenarios {
  homes = [vacant("A"), vacant("B"), occupied("F")]
    + ["C", "D", "E"].map(id => adapted(occupied(id), [:hoist]))
  households = [
    resident("Lee", "C", 2001),
    resident("Kay", "E", 2002),
    resident("Val", "D", 2003),
    resident("Zed", "F", 2004),
    needing(applicant("Roy", 2005), [:hoist]),
  ]
  expect output_of("plan", records_of(homes, households)).lines().last_items(4) == [
    "D     Zed         F            Roy",
    "Hold E until these are sure of their own offers: Roy",
    "Hold D until these are sure of their own offers: Roy",
    "F is left empty: no eligible household is without an offer.",
  ]
}

test "an empty home's hold is printed in order of priority" with scenarios {
  homes = ["A", "B", "C"].map(id => vacant(id)) + ["D", "E", "F"].map(id => occupied(id))
  households = [
    resident("Lee", "D"),
    resident("Kay", "E"),
    accepting(resident("Ann", "F"), "C"),
    applicant("Roy", 2022),
    applicant("Kim", 2021),
  ]
  expect output_of("next", records_of(homes, households))
    == steps(["Chain 1: offer A to Lee", "Chain 2: offer B to Kay", "Chain 3: hold F for Kim, Roy"])
  expect output_of("plan", records_of(homes, households)).lines().last_items(5) == [
    "Chain 3 houses 1 household",
    "Home  Offered to  Moving from  Fallback",
    "C     Ann         F            -",
    "Hold F until these are sure of their own offers: Kim, Roy",
    "F is left empty: no eligible household is without an offer.",
  ]
}

test "needs prints who sleeps where" with scenarios {
  expected = """
    Needs on 2027-01-06

    Household  Waiting since  Can pay  Access                 Bedrooms
    Okafor     2023-03-14     1200.00  -                      4: Ben + Ada, Chi, Dayo, Efe
    Novak      2024-01-08     1000.00  -                      3: Iva, Jan, Katya
    Haddad     2025-05-20      950.00  -                      3: Lina, Omar, Sami
    Brandt     2022-10-03      850.00  -                      2: Mia, Noah + Pia
    Reyes      2026-02-16      800.00  step_free, wheelchair  2: Rosa, Teo

    """
  expect run_tool("needs trust.json --on 2027-01-06") == CommandResult { stdout: expected }
}
