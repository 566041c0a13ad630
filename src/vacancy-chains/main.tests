// These tests run the real main on a simulated machine.
import vacancy_chains { Home, Household, Person }
import server/scenarios { CommandResult, run_command }
import ../lettings { History }
import ../model { AdaptedTrust, Offer, Trust, empty_home_held_for, model_offers, model_withdrawals }
import ../samples {
  accepting, adapted, applicant, needing, occupied, offered, paying, putting_residents_first,
  records_of, resident, vacant,
}

const example: Str = embed "../../examples/trust.json"

// Runs the command on a new machine, whose only file is the example.
pub fn run_tool(arguments: Str, input: Str = "") -> CommandResult {
  var outcome = CommandResult {}
  scenarios.run(main, autostart: false, files: [("trust.json", example)], () => {
    outcome = run_command(arguments, input: input)
  })

  outcome
}

// What a command prints for the records. It has to succeed, and report no error.
pub fn output_of(command: Str, records: Records, on: Str = "2027-01-06") -> Text {
  outcome = run_tool("{command} - --on {on}", json.encode(records))
  expect outcome.exit_code == 0 and outcome.stderr == ""
  outcome.stdout
}

// What `next` should print for these steps, after any withdrawals.
pub fn steps(chains: [Text], withdrawn: [Text] = [], on: Str = "2027-01-06") -> Text {
  var text = "Next steps on {on}\n\n"
  if not withdrawn.is_empty() { text.add(withdrawn.join("\n") + "\n\n") }
  text + chains.join("\n") + "\n"
}

test "plan prints the example's chain" with scenarios {
  expected = """
    Offers on 2027-01-06

    Chain 1 houses 3 households
    Home           Offered to  Moving from    Fallback
    4 Alder Close  Okafor      9 Birch Row    -
    9 Birch Row    Novak       2 Cedar Court  Haddad
    2 Cedar Court  Reyes       -              Brandt

    """
  expect run_tool("plan trust.json --on 2027-01-06") == CommandResult { stdout: expected }
}

test "needs prints who sleeps where" with scenarios {
  expected = """
    Needs on 2027-01-06

    Household  Waiting since  Can pay  Access                 Bedrooms
    Okafor     2023-03-14     1200.00  -                      4: Ben + Ada, Chi, Dayo, Efe
    Novak      2024-01-08     1000.00  -                      3: Iva, Jan, Katya
    Haddad     2025-05-20      950.00  -                      3: Lina, Omar, Sami
    Brandt     2022-10-03      850.00  -                      2: Mia, Noah + Pia
    Reyes      2026-02-16      800.00  step_free, wheelchair  2: Rosa, Teo

    """
  expect run_tool("needs trust.json --on 2027-01-06") == CommandResult { stdout: expected }
}

test "plan says when a home is left empty, or none is vacant" with scenarios {
  expect output_of("plan", Records.from_json(example.replace("1150", "1250"))) == """
    Offers on 2027-01-06

    Chain 1 houses 0 households
    4 Alder Close is left empty: no eligible household is without an offer.

    """
  expect output_of("plan", Records.from_json(example.replace(`"vacant": true`, `"vacant": false`)))
    == "Offers on 2027-01-06\n\nNo home is vacant.\n"
}

test "plan holds a hoist for a family whose own offer depends on another chain" with scenarios {
  homes = [
    vacant("A", cost: 900),
    vacant("B", cost: 900),
    adapted(occupied("C", cost: 500), [:hoist]),
    adapted(occupied("D", cost: 500), [:hoist, :step_free]),
  ]
  zed = paying(applicant("Zed", 2022), 500)
  households = [
    paying(resident("Lee", "C", 2019), 900),
    paying(resident("Kay", "D", 2020), 900),
    paying(needing(applicant("Roy", 2021), [:hoist]), 500),
    each(zed, needing(zed, [:step_free])),
  ]
  expected = """
    Offers on 2027-01-06

    Chain 1 houses 2 households
    Home  Offered to  Moving from  Fallback
    A     Lee         C            -
    C     Roy         -            -

    Chain 2 houses 2 households
    Home  Offered to  Moving from  Fallback
    B     Kay         D            -
    D     Zed         -            Roy
    Hold D until these are sure of their own offers: Roy

    """
  expect output_of("plan", records_of(homes, households)) == expected
}

test "a chain's holds come in the order of its links, and before its empty home" with scenarios {
  homes = [vacant("A"), vacant("B"), occupied("F")]
    + ["C", "D", "E"].map(id => adapted(occupied(id), [:hoist]))
  households = [
    resident("Lee", "C", 2001),
    resident("Kay", "E", 2002),
    resident("Val", "D", 2003),
    resident("Zed", "F", 2004),
    needing(applicant("Roy", 2005), [:hoist]),
  ]
  expect output_of("plan", records_of(homes, households)).lines().last_items(4) == [
    "D     Zed         F            Roy",
    "Hold E until these are sure of their own offers: Roy",
    "Hold D until these are sure of their own offers: Roy",
    "F is left empty: no eligible household is without an offer.",
  ]
}

test "plan prints the withdrawals after its heading" with scenarios {
  households = [
    Household { ..resident("Lee", "B", 2019), declined: Set.of(["A"]) },
    accepting(resident("Kay", "C", 2020), "B"),
    accepting(applicant("Roy", 2021), "C"),
  ]
  records = records_of([vacant("A"), occupied("B"), occupied("C")], households)
  expected = """
    Offers on 2027-01-06

    Withdraw B from Kay: not free
    Withdraw C from Roy: not free

    Chain 1 houses 3 households
    Home  Offered to  Moving from  Fallback
    A     Kay         C            Roy
    C     Lee         B            Roy
    B     Roy         -            -

    """
  expect output_of("plan", records) == expected
}

fn expected_withdrawals(records: Records) -> List<Text> {
  lines = model_withdrawals(records).map(withdrawal => "Withdraw {withdrawal}")
  if lines.is_empty() { [] } else { [""] + lines }
}

// The lines that `plan` should print, from the model's offers, with one space between columns.
fn expected_lines(records: Records) -> List<Text> {
  offers = model_offers(records)
  var lines: List<Text> = ["Offers on 2027-01-06"] + expected_withdrawals(records)
  for number, vacancy in records.homes.filter(home => home.vacant) {
    moves = offers.filter(offer => offer.chain == number)
    noun = if moves.size == 1 { "household" } else { "households" }
    lines.append(["", "Chain {number + 1} houses {moves.size} {noun}"])
    if not moves.is_empty() { lines.push("Home Offered to Moving from Fallback") }

    var empty: Text? = vacancy.id
    for move in moves {
      empty = records.households.first_where(household => household.id == move.household)?.lives_in
      lines.push("{move.home} {move.household} {empty else "-"} {move.fallback else "-"}")
    }

    for move in moves.filter(move => not move.held_for.is_empty()) {
      lines.push(
        "Hold {move.home} until these are sure of their own offers: {move.held_for.join(", ")}"
      )
    }

    if empty is some(home) {
      held_for = empty_home_held_for(records, offers, number, home)
      if not held_for.is_empty() {
        lines.push("Hold {home} until these are sure of their own offers: {held_for.join(", ")}")
      }

      lines.push("{home} is left empty: no eligible household is without an offer.")
    }
  }

  lines
}

test "plan prints the model's offers, from a generated trust's JSON" (
  trust: Trust,
  adapted_trust: AdaptedTrust,
) with scenarios {
  records = each(trust.records(), adapted_trust.records())
  expect output_of("plan", records).lines().map(line => line.words().list().join(" "))
    == expected_lines(records)
}

fn empty_step(records: Records, offers: [Offer], chain: Int, home: Str) -> Text {
  held_for = empty_home_held_for(records, offers, chain, home).join(", ")
  if held_for.is_empty() { "nobody to offer {home} to" } else { "hold {home} for {held_for}" }
}

// The lines that `next` should print, from the model's offers.
fn expected_steps(records: Records) -> List<Text> {
  offers = model_offers(records)
  var lines: List<Text> = ["Next steps on 2027-01-06"] + expected_withdrawals(records) + [""]
  for number, vacancy in records.homes.filter(home => home.vacant) {
    var step = empty_step(records, offers, number, vacancy.id)
    for move in offers.filter(offer => offer.chain == number) {
      left = records.households.first_where(household => household.id == move.household)?.lives_in
      step = match move.status {
        :accepted => left.map(home => empty_step(records, offers, number, home)) else "all accepted"
        :unanswered => "wait for {move.household} to answer on {move.home}"
        :proposed if move.held_for.is_empty() => "offer {move.home} to {move.household}"
        :proposed => "hold {move.home} for {move.held_for.join(", ")}"
      }

      if move.status != :accepted { break }
    }

    lines.push("Chain {number + 1}: {step}")
  }

  lines
}

test "plan and next print what the model does, partway through a letting" (
  trust: Trust,
  adapted_trust: AdaptedTrust,
  history: History,
) with scenarios {
  records = history.apply(each(trust.records(), adapted_trust.records()))
  expect output_of("plan", records).lines().map(line => line.words().list().join(" "))
    == expected_lines(records)
  expect output_of("next", records) == expected_steps(records).join("\n") + "\n"
}

test "a mistake in the records is reported, and no offers are printed" with scenarios {
  expect_refusal(example.replace("940.50", "-1"), `"homes[1].monthly_cost": must be at least 0`)
  expect_refusal(example.replace("Novak", "Okafor"), "household Okafor is listed twice")
}

// Expects each command to refuse the input, and to print nothing else.
fn expect_refusal(input: Str, message: Str) {
  for command in ["plan", "next", "needs"] {
    expect run_tool("{command} - --on 2027-01-06", input)
      == CommandResult { exit_code: 1, stderr: "vacancy-chains: {message}\n" }
  }
}

test "a vacancy that's typed again with a space at the end is refused" with scenarios {
  homes = [vacant("4 Alder Close"), vacant("4 Alder Close ")]
  records = records_of(homes, [applicant("Lee"), applicant("Kay")])
  expect_refusal(json.encode(records), "home 4 Alder Close  is listed twice")
}

test "two offers of one home, or one of an unlisted home, are refused" with scenarios {
  (households, message) = each(
    (
      [offered(applicant("Lee"), "A"), accepting(applicant("Kay"), "A")],
      "home A is offered to two households",
    ),
    (
      [offered(applicant("Lee"), "Z"), applicant("Kay")],
      "household Lee names Z, which isn't a listed home",
    ),
  )
  expect_refusal(json.encode(records_of([vacant("A")], households)), message)
}

test "a residents_first that isn't true or false is refused by name" with scenarios {
  value = each(`"yes"`, `"true"`, "null", "0", "1", "[]")
  reason = if value == "null" { "is null" } else { "must be true or false" }
  input = example.replace(`"sharing"`, `"residents_first": ` + value + `, "sharing"`)
  expect_refusal(input, `"residents_first": ` + reason)
}

test "a partner is refused until their sixteenth birthday" with scenarios {
  al = Person { name: "Al", born: samples.date("1980-05-01"), partner: "Bo" }
  bo = Person { name: "Bo", born: samples.date("2011-01-07"), partner: "Al" }
  kay = Household { ..applicant("Kay"), members: [al, bo] }
  expect_refusal(
    json.encode(records_of([], [kay])),
    "in household Kay, Bo has a partner but is under 16",
  )

  of_age = Household { ..kay, members: [al, Person { ..bo, born: samples.date("2011-01-06") }] }
  expect Register(records_of([], [of_age]), samples.today()).entries[0].bedrooms.size == 1
}

test "a waiting date before the oldest member's birth is refused" with scenarios {
  bo = Person { name: "Bo", born: samples.date("1985-01-01") }
  al = Person { name: "Al", born: samples.date("1980-05-01") }
  kay = Household {
    ..applicant("Kay"),
    members: [bo, al],
    waiting_since: samples.date("1980-04-30"),
  }

  expect_refusal(
    json.encode(records_of([], [kay])),
    "household Kay starts waiting before its oldest member was born",
  )

  since_birth = Household { ..kay, waiting_since: al.born }
  expect Register(records_of([], [since_birth]), samples.today()).entries.size == 1
}

test "a missing file or a bad date exits with 2" with scenarios {
  expect run_tool("plan x --on 2027-01-06")
    == CommandResult { exit_code: 2, stderr: "vacancy-chains: \"x\": no such file or folder\n" }
  expect run_tool("plan trust.json").exit_code == 2
  expect run_tool(each("next x --on 2027-01-06", "next trust.json")).exit_code == 2
  expect run_tool("plan trust.json --on 2027-02-30").exit_code == 2
}

test "damaged records are planned or refused, with no panic" (position: u16, new_byte: u8?) {
  var input = copy example.bytes
  index = Int(position) % input.size
  if new_byte is some(byte) { input[index] = byte } else { input.truncate(index) }
  date = Date.of(2027, 1, 6) else panic("that's a date")
  trust = Register(Records.from_json(input), date) catch _ { return }
  expect report.offers(trust, vacancy_chains.plan(trust)).starts_with("Offers on 2027-01-06\n")
}

test "next waits for a standing offer, which a refusal elsewhere doesn't move" with scenarios {
  homes = [vacant("A"), vacant("B")]
  households = [
    Household { ..applicant("Lee", 2019), declined: Set.of(["A"]) },
    offered(applicant("Kay", 2020), "B"),
    applicant("Zed", 2022),
  ]
  expect output_of("next", records_of(homes, households)) == """
    Next steps on 2027-01-06

    Chain 1: offer A to Zed
    Chain 2: wait for Kay to answer on B

    """
}

test "next follows a chain from its first offer to its last, and the plan stays the same"
    with scenarios {
  homes = [vacant("A"), occupied("B"), occupied("C")]
  lee = resident("Lee", "B", 2019)
  kay = resident("Kay", "C", 2020)
  roy = applicant("Roy", 2021)
  begun = [accepting(lee, "A"), offered(kay, "B"), roy]
  done = [accepting(lee, "A"), accepting(kay, "B"), accepting(roy, "C")]
  expect output_of("next", records_of(homes, [lee, kay, roy])) == steps(["Chain 1: offer A to Lee"])
  expect output_of("next", records_of(homes, begun))
    == steps(["Chain 1: wait for Kay to answer on B"])
  expect output_of("next", records_of(homes, done)) == steps(["Chain 1: all accepted"])
  expect output_of("next", records_of(homes, done[..2])) == steps(["Chain 1: nobody to offer C to"])
  expect output_of("plan", records_of(homes, begun))
    == output_of("plan", records_of(homes, [lee, kay, roy]))
  expect output_of("plan", records_of(homes, done))
    == output_of("plan", records_of(homes, [lee, kay, roy]))
}

test "next withdraws the rest of a chain when a household pulls out" with scenarios {
  households = [
    Household { ..resident("Lee", "B", 2019), declined: Set.of(["A"]) },
    accepting(resident("Kay", "C", 2020), "B"),
    accepting(applicant("Roy", 2021), "C"),
  ]
  expect output_of("next", records_of([vacant("A"), occupied("B"), occupied("C")], households))
    == """
      Next steps on 2027-01-06

      Withdraw B from Kay: not free
      Withdraw C from Roy: not free

      Chain 1: offer A to Kay

      """
}

test "next withdraws a home that a family has outgrown" with scenarios {
  boy = Person { name: "Al", born: samples.date("2017-01-07"), sex: :male }
  girl = Person { name: "Jo", born: samples.date("2019-05-01"), sex: :female }
  lee = Household { ..resident("Lee", "B", 2019), members: [samples.adult("Di"), boy, girl] }
  homes = [vacant("A", 2), occupied("B")]
  households = [accepting(lee, "A"), offered(applicant("Roy", 2021), "B")]
  withdrawn: List<Text> = ["Withdraw A from Lee: not eligible", "Withdraw B from Roy: not free"]
  expect output_of("next", records_of(homes, households))
    == steps(["Chain 1: wait for Roy to answer on B"])
  expect output_of("next", records_of(homes, households), "2027-01-07")
    == steps(["Chain 1: offer A to Roy"], withdrawn, "2027-01-07")
}

test "next withdraws one hoist for a greater need, unless a third is vacant" with scenarios {
  homes = ["A", "B", "C"].map(id => adapted(vacant(id), [:hoist]))
  zed = accepting(applicant("Zed", 2019), "A")
  roy = needing(applicant("Roy", 2026), [:hoist])
  unanswered = [zed, offered(applicant("Kay", 2020), "B"), roy]
  accepted = [zed, accepting(applicant("Kay", 2020), "B"), roy]
  expect output_of("next", records_of(homes[..2], unanswered)) == steps(
    ["Chain 1: all accepted", "Chain 2: offer B to Roy"],
    ["Withdraw B from Kay: greater need"],
  )
  expect output_of("next", records_of(homes[..2], accepted)) == steps(
    ["Chain 1: offer A to Roy", "Chain 2: all accepted"],
    ["Withdraw A from Zed: greater need"],
  )
  expect output_of("next", records_of(homes, unanswered)) == steps([
    "Chain 1: all accepted",
    "Chain 2: wait for Kay to answer on B",
    "Chain 3: offer C to Roy",
  ])
  expect output_of("next", records_of(homes, accepted))
    == steps(["Chain 1: all accepted", "Chain 2: all accepted", "Chain 3: offer C to Roy"])
}

test "next holds homes until the offers that they wait for are sure" with scenarios {
  homes = ["A", "B", "E"].map(id => vacant(id)) + [
    adapted(occupied("C", cost: 500), [:hoist]),
    adapted(occupied("F", cost: 500), [:hoist, :wheelchair]),
    adapted(occupied("G", cost: 500), [:wheelchair]),
  ]
  lee = resident("Lee", "C", 2018)
  others: List<Household> = [
    accepting(resident("Kay", "F", 2019), "B"),
    accepting(resident("Ann", "G", 2020), "E"),
    paying(needing(applicant("Roy", 2021), [:hoist]), 500),
    paying(needing(applicant("Sam", 2022), [:wheelchair]), 500),
    paying(applicant("Zed", 2023), 500),
  ]
  expect output_of("next", records_of(homes, [offered(lee, "A")] + others)) == steps([
    "Chain 1: wait for Lee to answer on A",
    "Chain 2: hold F for Roy",
    "Chain 3: hold G for Sam",
  ])
  expect output_of("next", records_of(homes, [accepting(lee, "A")] + others))
    == steps(["Chain 1: offer C to Roy", "Chain 2: offer F to Sam", "Chain 3: offer G to Zed"])
}

test "next withdraws a swap, since no home is vacant" with scenarios {
  households = [
    accepting(resident("Lee", "A", 2019), "B"),
    accepting(resident("Kay", "B", 2020), "A"),
  ]
  withdrawn: List<Text> = ["Withdraw B from Lee: not free", "Withdraw A from Kay: not free"]
  expect output_of("next", records_of([occupied("A"), occupied("B")], households))
    == steps(["No home is vacant."], withdrawn)
  expect output_of("next", records_of([], [])) == steps(["No home is vacant."])
}

// Both of its applicants have waited longer than both of its residents, who come first.
fn mixed_trust(
  roy: Household = applicant("Roy", 2018),
  lee: Household = resident("Lee", "B", 2021),
) -> Records {
  putting_residents_first(
    [vacant("A"), occupied("B"), occupied("C")],
    [roy, resident("Kay", "C", 2022), lee, applicant("Zed", 2019)],
  )
}

test "residents come first for each offer and fallback of a chain" with scenarios {
  expect output_of("next", mixed_trust()) == steps(["Chain 1: offer A to Lee"])
  expect output_of("plan", mixed_trust()) == """
    Offers on 2027-01-06

    Chain 1 houses 3 households
    Home  Offered to  Moving from  Fallback
    A     Lee         B            Kay
    B     Kay         C            Roy
    C     Roy         -            Zed

    """
}

test "without residents_first the longest wait ends that chain, and needs is the same"
    with scenarios {
  one_list = Records { ..mixed_trust(), residents_first: false }
  expect output_of("needs", one_list) == output_of("needs", mixed_trust())
  expect output_of("plan", one_list) == """
    Offers on 2027-01-06

    Chain 1 houses 1 household
    Home  Offered to  Moving from  Fallback
    A     Roy         -            Zed

    """
}

test "an applicant's standing offer takes its turn, though residents come first" with scenarios {
  records = mixed_trust(roy: offered(applicant("Roy", 2018), "A"))
  expect output_of("next", records) == steps(["Chain 1: wait for Roy to answer on A"])
  expect output_of("plan", records) == """
    Offers on 2027-01-06

    Chain 1 houses 1 household
    Home  Offered to  Moving from  Fallback
    A     Roy         -            Lee

    """
}

test "residents still come first after an applicant's no, or a resident's yes" with scenarios {
  declined = mixed_trust(roy: Household { ..applicant("Roy", 2018), declined: Set.of(["A"]) })
  accepted = mixed_trust(lee: accepting(resident("Lee", "B", 2021), "A"))
  expect output_of("plan", declined) == output_of("plan", mixed_trust())
  expect output_of("next", declined) == output_of("next", mixed_trust())
  expect output_of("plan", accepted) == output_of("plan", mixed_trust())
  expect output_of("next", accepted) == steps(["Chain 1: offer B to Kay"])
}

test "putting a resident first may leave a home empty, and an applicant with none" with scenarios {
  records = putting_residents_first(
    [vacant("A", cost: 500), occupied("B", cost: 900)],
    [paying(applicant("Roy", 2018), 500), paying(resident("Lee", "B", 2021), 500)],
  )
  expect output_of("plan", records).lines().last_items(2) == [
    "A     Lee         B            Roy",
    "B is left empty: no eligible household is without an offer.",
  ]
}

// Lee and Kay can each afford one of the vacancies, and would leave a home that anyone can afford.
fn two_dear_vacancies() -> List<Home> {
  [vacant("A"), vacant("C"), occupied("B", cost: 500), occupied("D", cost: 500)]
}

test "a free home is held for a longer wait until that household's own offer is sure"
    with scenarios {
  homes = two_dear_vacancies()
  lee = resident("Lee", "B")
  kay = accepting(resident("Kay", "D"), "C")
  roy = paying(applicant("Roy", 2010), 500)
  zed = paying(applicant("Zed", 2026), 500)
  lee_declines = Household { ..lee, declined: Set.of(["A"]) }
  expect output_of("next", records_of(homes, [offered(lee, "A"), kay, roy, zed]))
    == steps(["Chain 1: wait for Lee to answer on A", "Chain 2: hold D for Roy"])
  expect output_of("plan", records_of(homes, [offered(lee, "A"), kay, roy, zed])) == """
    Offers on 2027-01-06

    Chain 1 houses 2 households
    Home  Offered to  Moving from  Fallback
    A     Lee         B            -
    B     Roy         -            -

    Chain 2 houses 2 households
    Home  Offered to  Moving from  Fallback
    C     Kay         D            -
    D     Zed         -            -
    Hold D until these are sure of their own offers: Roy

    """
  expect output_of("next", records_of(homes, [accepting(lee, "A"), kay, roy, zed]))
    == steps(["Chain 1: offer B to Roy", "Chain 2: offer D to Zed"])
  expect output_of("next", records_of(homes, [lee_declines, kay, roy, zed]))
    == steps(["Chain 1: nobody to offer A to", "Chain 2: offer D to Roy"])
  expect output_of("next", records_of(homes, [offered(lee, "A"), kay, roy, offered(zed, "D")]))
    == steps(["Chain 1: wait for Lee to answer on A", "Chain 2: wait for Zed to answer on D"])
}

test "a free home is held for a resident if residents come first, or else for the longer wait"
    with scenarios {
  households = [
    paying(offered(resident("Lee", "B"), "A"), 900),
    paying(accepting(resident("Kay", "D"), "C"), 900),
    paying(resident("Roy", "E", 2026), 500),
    paying(applicant("Zed", 2010), 500),
  ]
  (residents_first, first) = each((true, "Roy"), (false, "Zed"))
  homes = two_dear_vacancies() + [occupied("E", cost: 950)]
  expect output_of("next", Records { ..records_of(homes, households), residents_first })
    == steps(["Chain 1: wait for Lee to answer on A", "Chain 2: hold D for {first}"])
}

test "a free home that's left empty is held for a household that may still need it" with scenarios {
  homes = [vacant("A"), vacant("C")] + ["B", "D"].map(id => adapted(occupied(id), [:hoist]))
  lee = resident("Lee", "B", 2018)
  kay = accepting(resident("Kay", "D"), "C")
  roy = needing(applicant("Roy", 2026), [:hoist])
  expect output_of("next", records_of(homes, [lee, kay, roy]))
    == steps(["Chain 1: offer A to Lee", "Chain 2: hold D for Roy"])
  expect output_of("plan", records_of(homes, [lee, kay, roy])).lines().last_items(5) == [
    "Chain 2 houses 1 household",
    "Home  Offered to  Moving from  Fallback",
    "C     Kay         D            -",
    "Hold D until these are sure of their own offers: Roy",
    "D is left empty: no eligible household is without an offer.",
  ]
  expect output_of("next", records_of(homes, [accepting(lee, "A"), kay, roy]))
    == steps(["Chain 1: offer B to Roy", "Chain 2: nobody to offer D to"])
  expect not output_of("plan", records_of(homes, [accepting(lee, "A"), kay, roy])).contains("Hold")
}

test "the last offer in a chain gives way first, and removing it changes nothing else"
    with scenarios {
  homes = [adapted(vacant("A"), [:hoist]), adapted(occupied("B"), [:hoist])]
  lee = accepting(resident("Lee", "B"), "A")
  kay = applicant("Kay")
  roy = needing(applicant("Roy", 2026), [:hoist])
  expect output_of("next", records_of(homes, [lee, accepting(kay, "B"), roy]))
    == steps(["Chain 1: offer B to Roy"], ["Withdraw B from Kay: greater need"])
  expect output_of("next", records_of(homes, [lee, kay, roy])) == steps(["Chain 1: offer B to Roy"])
}

test "an offer that gave way is put back when a later withdrawal makes room" with scenarios {
  homes = [adapted(vacant("A"), [:hoist, :wheelchair]), adapted(vacant("B"), [:hoist])]
  households = [
    accepting(applicant("Zed", 2021), "A"),
    offered(applicant("Kay", 2020), "B"),
    needing(applicant("Roy", 2026), [:hoist]),
    needing(applicant("Sam", 2026), [:wheelchair]),
    applicant("Ann", 2018),
  ]
  expect output_of("next", records_of(homes, households[..each(5, 4)])) == steps(
    ["Chain 1: offer A to Roy", "Chain 2: wait for Kay to answer on B"],
    ["Withdraw A from Zed: greater need"],
  )
}

test "an offer that no other depends on gives way before an earlier one in the plan"
    with scenarios {
  homes = [adapted(vacant("A"), [:hoist]), adapted(vacant("B"), [:hoist]), occupied("C")]
  households = [
    accepting(resident("Lee", "C"), "A"),
    accepting(applicant("Ann"), "C"),
    accepting(applicant("Kay"), "B"),
    needing(applicant("Roy", 2026), [:hoist]),
  ]
  expect output_of("next", records_of(homes, households)) == steps(
    ["Chain 1: all accepted", "Chain 2: offer B to Roy"],
    ["Withdraw B from Kay: greater need"],
  )
}

test "nobody under 16 shares with anyone of 21 or over, whatever the trust's ages" with scenarios {
  (al_born, bo_born, bedrooms) = each(
    ("1980-05-01", "2021-05-01", "2: Al, Bo"),
    ("2006-01-06", "2011-01-07", "2: Al, Bo"),
    ("2006-01-07", "2011-01-07", "1: Al + Bo"),
    ("2006-01-06", "2011-01-06", "1: Al + Bo"),
  )
  al = Person { name: "Al", born: samples.date(al_born), sex: :male }
  bo = Person { name: "Bo", born: samples.date(bo_born), sex: :male }
  var records = records_of([], [Household { ..applicant("Lee"), members: [al, bo] }])
  records.sharing.same_sex_under = 100
  expect output_of("needs", records).ends_with("  {bedrooms}\n")
}

test "sharing ages that are the wrong way round are refused, and equal ones aren't" with scenarios {
  var records = records_of([vacant("A")], [applicant("Lee")])
  records.sharing.any_sex_under = 16
  records.sharing.same_sex_under = 10
  expect_refusal(
    json.encode(records),
    "any_sex_under is 16, but can't be above same_sex_under, which is 10",
  )
  expect Register(records, samples.today()) fails :sharing_ages_swapped(16, 10)

  records.sharing.any_sex_under = 10
  expect Register(records, samples.today()).entries.size == 1
}

test "an id or a name with a direction mark is refused for its invisible character" with scenarios {
  (name, path) = each(("Okafor", "households[0].id"), ("Ada", "households[0].members[0].name"))
  expect_refusal(
    example.replace("\"{name}\"", "\"{name}\u{200f}\""),
    "\"{path}\": has an invisible or control character",
  )
}

test "an item that's twice in a list is refused" with scenarios {
  (before, list, path) = each(
    (`"id": "Okafor"`, `"declined": ["9 Birch Row", "9 Birch Row"]`, "households[0].declined"),
    (`"id": "Okafor"`, `"access_needs": ["hoist", "hoist"]`, "households[0].access_needs"),
    (`"id": "4 Alder Close"`, `"adaptations": ["hoist", "hoist"]`, "homes[0].adaptations"),
  )
  expect_refusal(example.replace(before, "{before}, {list}"), "\"{path}[1]\": appears twice")
}

test "an accepted hoist is withdrawn and held while a greater need's own offer isn't sure"
    with scenarios {
  homes = [vacant("A"), vacant("C")] + ["B", "D"].map(id => adapted(occupied(id), [:hoist]))
  lee = resident("Lee", "B")
  others: List<Household> = [
    accepting(resident("Kay", "D"), "C"),
    accepting(applicant("Zed"), "D"),
    needing(applicant("Roy"), [:hoist]),
  ]
  expect output_of("next", records_of(homes, [offered(lee, "A")] + others)) == steps(
    ["Chain 1: wait for Lee to answer on A", "Chain 2: hold D for Roy"],
    ["Withdraw D from Zed: greater need"],
  )
  expect output_of("next", records_of(homes, [accepting(lee, "A")] + others))
    == steps(["Chain 1: offer B to Roy", "Chain 2: all accepted"])
}

test "an empty home's hold is printed in order of priority" with scenarios {
  homes = ["A", "B", "C"].map(id => vacant(id)) + ["D", "E", "F"].map(id => occupied(id))
  households = [
    resident("Lee", "D"),
    resident("Kay", "E"),
    accepting(resident("Ann", "F"), "C"),
    applicant("Roy", 2022),
    applicant("Kim", 2021),
  ]
  expect output_of("next", records_of(homes, households))
    == steps(["Chain 1: offer A to Lee", "Chain 2: offer B to Kay", "Chain 3: hold F for Kim, Roy"])
  expect output_of("plan", records_of(homes, households)).lines().last_items(5) == [
    "Chain 3 houses 1 household",
    "Home  Offered to  Moving from  Fallback",
    "C     Ann         F            -",
    "Hold F until these are sure of their own offers: Kim, Roy",
    "F is left empty: no eligible household is without an offer.",
  ]
}

test "a later offer that itself gave way to need doesn't return with the one that's put back"
    with scenarios {
  homes = [
    adapted(vacant("A"), [:hoist]),
    adapted(vacant("B"), [:hoist, :wheelchair]),
    adapted(occupied("C"), [:sensory]),
    occupied("D"),
  ]
  households = [
    accepting(resident("Kay", "C"), "A"),
    accepting(applicant("Ann"), "C"),
    accepting(resident("Zed", "D"), "B"),
    accepting(applicant("Val"), "D"),
    needing(applicant("Roy"), [:hoist]),
    needing(applicant("Sam"), [:wheelchair]),
    needing(applicant("Kim"), [:sensory]),
  ]
  expect output_of("next", records_of(homes, households)) == steps(
    ["Chain 1: offer C to Kim", "Chain 2: offer B to Roy"],
    [
      "Withdraw C from Ann: greater need",
      "Withdraw B from Zed: greater need",
      "Withdraw D from Val: not free",
    ],
  )
}

test "an offer that isn't accepted is waited for, even if it jumped the queue" with scenarios {
  homes = [vacant("A"), vacant("B")]
  households = [
    offered(applicant("Lee", 2010), "B"),
    offered(applicant("Kay", 2026), "A"),
    applicant("Roy", 2015),
  ]
  expect json.encode(records_of(homes, households))
    .contains(`"offer":{"home":"B","accepted":false}`)
  expect output_of("next", records_of(homes, households))
    == steps(["Chain 1: wait for Kay to answer on A", "Chain 2: wait for Lee to answer on B"])
  printed = output_of("plan", records_of(homes, households))
  expect printed.lines().filter(line => line.ends_with("Roy"))
    == ["A     Kay         -            Roy", "B     Lee         -            Roy"]
}

test "the order of listing adapted homes can decide whether a lesser need is housed"
    with scenarios {
  a = adapted(vacant("A"), [:hoist, :wheelchair])
  b = adapted(vacant("B"), [:hoist])
  households = [
    needing(applicant("Roy"), [:hoist]),
    needing(applicant("Sam"), [:wheelchair]),
    applicant("Ann"),
  ]
  expect output_of("next", records_of([a, b], households))
    == steps(["Chain 1: offer A to Roy", "Chain 2: offer B to Ann"])
  expect output_of("next", records_of([b, a], households))
    == steps(["Chain 1: offer B to Roy", "Chain 2: offer A to Sam"])
}

test "only the first mistake is named" with scenarios {
  (mended, message) = each(
    (0, "any_sex_under is 16, but can't be above same_sex_under, which is 10"),
    (1, "home a is listed twice"),
    (2, "household Lee starts waiting after the date of the plan"),
    (3, "household Kay names Z, which isn't a listed home"),
  )
  var records = records_of([vacant("A")], [applicant("Lee"), resident("Kay", "Z")])
  if mended < 1 {
    swap(edit records.sharing.any_sex_under, edit records.sharing.same_sex_under)
  }

  if mended < 2 { records.homes.push(occupied("a")) }
  if mended < 3 { records.households[0] = applicant("Lee", 2028) }
  expect_refusal(json.encode(records), message)
}

test "needs counts a birthday on 29 February from 1 March, in a year with no such day"
    with scenarios {
  members = [
    Person { name: "Di", born: samples.date("2021-05-01"), sex: :female },
    Person { name: "Bo", born: samples.date("2020-02-29"), sex: :male },
    Person { name: "Al", born: samples.date("1980-05-01") },
  ]
  lee = Household { ..paying(needing(applicant("Lee"), [:sensory, :hoist]), 512.5), members }
  (on, bedrooms) = each(("2030-02-28", "2: Al, Bo + Di"), ("2030-03-01", "3: Al, Bo, Di"))
  expected = """
    Needs on {on}

    Household  Waiting since  Can pay  Access          Bedrooms
    Lee        2020-01-01      512.50  sensory, hoist  {bedrooms}

    """
  expect output_of("needs", records_of([], [lee]), on) == expected
}
