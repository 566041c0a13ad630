// The homes that `plan` and `next` hold, and when they let them go.
import vacancy_chains { Home, Household, Records }
import server/scenarios
import ./main { output_of, steps }
import ../samples {
  accepting, adapted, applicant, holds_in_turn, needing, occupied, offered, paying, records_of,
  resident, vacant,
}

test "plan holds a hoist for a family whose own offer depends on another chain" with scenarios {
  homes = [
    vacant("A", cost: 900),
    vacant("B", cost: 900),
    adapted(occupied("C", cost: 500), [:hoist]),
    adapted(occupied("D", cost: 500), [:hoist, :step_free]),
  ]
  zed = paying(applicant("Zed", 2022), 500)
  households = [
    paying(resident("Lee", "C", 2019), 900),
    paying(resident("Kay", "D", 2020), 900),
    paying(needing(applicant("Roy", 2021), [:hoist]), 500),
    each(zed, needing(zed, [:step_free])),
  ]
  expected = """
    Offers on 2027-01-06

    Chain 1 houses 2 households
    Home  Offered to  Moving from  Fallback
    A     Lee         C            -
    C     Roy         -            -

    Chain 2 houses 2 households
    Home  Offered to  Moving from  Fallback
    B     Kay         D            -
    D     Zed         -            Roy
    Hold D until these are sure of their own offers: Roy

    """
  expect output_of("plan", records_of(homes, households)) == expected
}

test "next holds homes until the offers that they wait for are sure" with scenarios {
  expect output_of("next", holds_in_turn()) == steps([
    "Chain 1: wait for Lee to answer on A",
    "Chain 2: hold F for Roy",
    "Chain 3: hold G for Sam",
  ])
  expect output_of("next", holds_in_turn(has_lee_accepted: true))
    == steps(["Chain 1: offer C to Roy", "Chain 2: offer F to Sam", "Chain 3: offer G to Zed"])
}

// Lee and Kay can each afford one of the vacancies, and would leave a home that anyone can afford.
fn two_dear_vacancies() -> List<Home> {
  [vacant("A"), vacant("C"), occupied("B", cost: 500), occupied("D", cost: 500)]
}

test "a free home is held for a longer wait until that household's own offer is sure"
    with scenarios {
  homes = two_dear_vacancies()
  lee = resident("Lee", "B")
  kay = accepting(resident("Kay", "D"), "C")
  roy = paying(applicant("Roy", 2010), 500)
  zed = paying(applicant("Zed", 2026), 500)
  lee_declines = Household { ..lee, declined: Set.of(["A"]) }
  expect output_of("next", records_of(homes, [offered(lee, "A"), kay, roy, zed]))
    == steps(["Chain 1: wait for Lee to answer on A", "Chain 2: hold D for Roy"])
  expect output_of("plan", records_of(homes, [offered(lee, "A"), kay, roy, zed])) == """
    Offers on 2027-01-06

    Chain 1 houses 2 households
    Home  Offered to  Moving from  Fallback
    A     Lee         B            -
    B     Roy         -            -

    Chain 2 houses 2 households
    Home  Offered to  Moving from  Fallback
    C     Kay         D            -
    D     Zed         -            -
    Hold D until these are sure of their own offers: Roy

    """
  expect output_of("next", records_of(homes, [accepting(lee, "A"), kay, roy, zed]))
    == steps(["Chain 1: offer B to Roy", "Chain 2: offer D to Zed"])
  expect output_of("next", records_of(homes, [lee_declines, kay, roy, zed]))
    == steps(["Chain 1: nobody to offer A to", "Chain 2: offer D to Roy"])
  expect output_of("next", records_of(homes, [offered(lee, "A"), kay, roy, offered(zed, "D")]))
    == steps(["Chain 1: wait for Lee to answer on A", "Chain 2: wait for Zed to answer on D"])
}

test "a free home is held for a resident if residents come first, or else for the longer wait"
    with scenarios {
  households = [
    paying(offered(resident("Lee", "B"), "A"), 900),
    paying(accepting(resident("Kay", "D"), "C"), 900),
    paying(resident("Roy", "E", 2026), 500),
    paying(applicant("Zed", 2010), 500),
  ]
  (residents_first, first) = each((true, "Roy"), (false, "Zed"))
  homes = two_dear_vacancies() + [occupied("E", cost: 950)]
  expect output_of("next", Records { ..records_of(homes, households), residents_first })
    == steps(["Chain 1: wait for Lee to answer on A", "Chain 2: hold D for {first}"])
}

test "a free home that's left empty is held for a household that may still need it" with scenarios {
  homes = [vacant("A"), vacant("C")] + ["B", "D"].map(id => adapted(occupied(id), [:hoist]))
  lee = resident("Lee", "B", 2018)
  kay = accepting(resident("Kay", "D"), "C")
  roy = needing(applicant("Roy", 2026), [:hoist])
  expect output_of("next", records_of(homes, [lee, kay, roy]))
    == steps(["Chain 1: offer A to Lee", "Chain 2: hold D for Roy"])
  expect output_of("plan", records_of(homes, [lee, kay, roy])).lines().last_items(5) == [
    "Chain 2 houses 1 household",
    "Home  Offered to  Moving from  Fallback",
    "C     Kay         D            -",
    "Hold D until these are sure of their own offers: Roy",
    "D is left empty: no eligible household is without an offer.",
  ]
  expect output_of("next", records_of(homes, [accepting(lee, "A"), kay, roy]))
    == steps(["Chain 1: offer B to Roy", "Chain 2: nobody to offer D to"])
  expect not output_of("plan", records_of(homes, [accepting(lee, "A"), kay, roy])).contains("Hold")
}
