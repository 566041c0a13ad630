// Who stands by for each home. The helpers that describe a plan are in chains.tests.
import ./records { Household }
import ./samples { adapted, applicant, needing, occupied, paying, resident, vacant }

import ./records

test "a fallback may come from later in the chain, but never from earlier" {
  homes = [vacant("A"), occupied("B")]
  households = [resident("Lee", "B", 2001), applicant("Kay", 2002)]
  expect moves(homes, households) == ["A: Lee, B: Kay"]
  expect fallbacks(homes, households) == ["Kay, nobody"]
}

test "a fallback isn't taken from another chain, and may stand by for several homes" {
  homes = [vacant("A"), vacant("B")]
  households = [applicant("Lee", 2001), applicant("Kay", 2002), applicant("Roy", 2003)]
  expect moves(homes, households) == ["A: Lee", "B: Kay"]
  expect fallbacks(homes, households) == ["Roy", "Roy"]
}

test "an adapted home falls back to a household that needs it" {
  households = [
    applicant("Lee", 2001),
    needing(applicant("Kay", 2002), [:hoist]),
    needing(applicant("Roy", 2003), [:hoist]),
  ]
  expect fallbacks([adapted(vacant("A"), [:hoist])], households) == ["Roy"]
}

test "an adapted home doesn't fall back past a household whose offer depends on someone's move" {
  homes = [adapted(vacant("A"), [:hoist]), vacant("B"), adapted(occupied("C"), [:hoist])]
  households = [
    needing(applicant("Kay", 2001), [:hoist]),
    needing(applicant("Roy", 2002), [:hoist]),
    resident("Lee", "C", 2003),
    applicant("Zed", 2025),
  ]
  expect moves(homes, households) == ["A: Kay", "B: Lee, C: Roy"]

  // If Kay and Lee both say no, A is the only home that Roy can use.
  expect fallbacks(homes, households) == ["Roy", "Zed, Zed"]
}

test "an adapted home only falls back to another chain if nobody without an offer needs it as much" {
  homes = [
    vacant("A"),
    vacant("B"),
    adapted(occupied("C"), [:hoist]),
    adapted(occupied("D"), [:hoist]),
  ]
  households: List<Household> = [
    resident("Lee", "C", 2001),
    resident("Kay", "D", 2002),
    needing(applicant("Roy", 2003), [:hoist]),
    needing(applicant("Sam", 2004), [:hoist]),
    applicant("Zed", 2005),
  ]
  expect moves(homes, households) == ["A: Lee, C: Roy", "B: Kay, D: Sam"]
  expect fallbacks(homes, households) == ["Zed, Sam", "Zed, Roy"]

  tam = needing(applicant("Tam", 2026), [:hoist])
  expect fallbacks(homes, households + [tam]) == ["Zed, Tam", "Zed, Tam"]
}

test "an adapted home falls back to a greater need in another chain, not a lesser with no offer" {
  homes = [
    adapted(vacant("A", cost: 500), [:hoist, :step_free]),
    vacant("B", cost: 900),
    adapted(occupied("C", cost: 500), [:hoist]),
  ]
  households = [
    paying(resident("Lee", "C", 2019), 900),
    paying(needing(applicant("Kay", 2020), [:hoist]), 500),
    paying(needing(applicant("Roy", 2021), [:hoist]), 500),
    paying(needing(applicant("Sam", 2022), [:step_free]), 500),
  ]
  expect moves(homes, households) == ["A: Kay", "B: Lee, C: Roy"]
  expect fallbacks(homes, households) == ["Roy", "nobody, nobody"]
  expect holds(homes, households).is_empty()
}

test "a household that's offered a vacant adapted home isn't the fallback for another" {
  homes = [adapted(vacant("A"), [:hoist]), adapted(vacant("B"), [:hoist])]
  households = [
    needing(applicant("Kay"), [:hoist]),
    needing(applicant("Roy"), [:hoist]),
    applicant("Zed"),
  ]
  expect fallbacks(homes, households) == ["Zed", "Zed"]
}

test "a resident who comes first isn't taken from another chain as a fallback" {
  homes = [vacant("A"), vacant("B"), occupied("C")]
  households = [
    applicant("Roy", 2018),
    applicant("Zed", 2019),
    applicant("Ann", 2020),
    resident("Lee", "C", 2025),
  ]
  expect moves(homes, households, residents_first: true) == ["A: Lee, C: Zed", "B: Roy"]
  expect fallbacks(homes, households, residents_first: true) == ["Zed, Ann", "Ann"]
}
