// Who gets each first offer. The helpers that describe a plan are in chains.tests.
import ./records { Adaptation, Household }
import ./samples {
  accepting, adapted, applicant, needing, occupied, offered, paying, resident, vacant,
}

import ./records

test "a four-bedroom house helps three families" {
  homes = [occupied("C", 2), occupied("B", 3), vacant("A", 4)]
  households = [
    applicant("Roy", 2022, bedrooms: 2),
    resident("Kay", "C", 2021, bedrooms: 3),
    resident("Lee", "B", 2020, bedrooms: 4),
  ]
  expect moves(homes, households) == ["A: Lee, B: Kay, C: Roy"]
}

test "a chain ends at an applicant, or at a home that nobody is eligible for" {
  homes = [vacant("A"), occupied("B")]
  expect moves(homes, [applicant("Roy", 2019), resident("Lee", "B")]) == ["A: Roy"]
  expect moves(homes, [resident("Lee", "B")]) == ["A: Lee, B: nobody"]
  expect moves(homes, []) == ["A: nobody"]
}

test "nobody moves without a vacancy, even if two could swap" {
  homes = [occupied("A"), occupied("B")]
  expect moves(homes, [resident("Lee", "A"), resident("Kay", "B")]).is_empty()
}

test "a household is offered one home, and vacancies are offered in the order listed" {
  expect moves([vacant("B"), vacant("A")], [applicant("Lee")]) == ["B: Lee", "A: nobody"]
}

test "a vacant adapted home isn't given away while its household depends on someone's move" {
  homes = [vacant("A"), adapted(occupied("B"), [:hoist]), adapted(vacant("C"), [:hoist])]
  households = [
    resident("Lee", "B", 2001),
    applicant("Kay", 2002),
    needing(applicant("Roy", 2026), [:hoist]),
  ]
  expect moves(homes, households) == ["A: Lee, B: Kay", "C: Roy"]
}

test "the only wheelchair home goes to a wheelchair user, ahead of a need for no steps" {
  homes = [adapted(vacant("A"), [:step_free, :wheelchair]), adapted(vacant("B"), [:step_free])]
  households = [
    needing(applicant("Sam", 2020), [:step_free]),
    needing(applicant("Wu", 2024), [:wheelchair]),
  ]
  expect moves(homes, households) == ["A: Wu", "B: Sam"]
  expect fallbacks(homes, households) == ["nobody", "nobody"]
  expect holds(homes, households).is_empty()
}

test "one great need comes before several lesser ones, which only break a tie" {
  homes = [adapted(vacant("A"), Adaptation.all)]
  households = [
    needing(applicant("Sam", 2019), [:level_shower, :sensory, :step_free]),
    needing(applicant("Wu", 2020), [:wheelchair]),
    needing(applicant("Val", 2021), [:wheelchair, :step_free]),
    needing(applicant("Roy", 2022), [:hoist]),
  ]
  expect moves(homes, households) == ["A: Roy"]
  expect fallbacks(homes, households) == ["Val"]
}

test "a standing offer takes its home's turn, and its household gets no other" {
  homes = [vacant("A"), vacant("B")]
  lee = Household { ..applicant("Lee", 2019), declined: Set.of(["A"]) }
  kay = applicant("Kay", 2020)
  zed = applicant("Zed", 2022)
  expect moves(homes, [lee, kay, zed]) == ["A: Kay", "B: Lee"]
  expect moves(homes, [lee, offered(kay, "B"), zed]) == ["A: Zed", "B: Kay"]
  expect fallbacks(homes, [lee, offered(kay, "B"), zed]) == ["nobody", "Lee"]
}

test "the home after several accepted offers still waits for its turn" {
  homes = [vacant("A"), vacant("B"), occupied("C"), occupied("D"), occupied("E")]
  households = [
    accepting(resident("Lee", "C"), "A"),
    accepting(resident("Kay", "D"), "C"),
    resident("Ann", "E", 2001),
    applicant("Roy", 2002),
    applicant("Zed", 2003),
  ]
  expect moves(homes, households) == ["A: Lee, C: Kay, D: Zed", "B: Ann, E: Roy"]
  expect moves(homes, households[..2] + households[3..]) == ["A: Lee, C: Kay, D: Zed", "B: Roy"]
}

test "an offer only stands after accepted ones, and to an eligible household" {
  homes = [vacant("A"), occupied("B")]
  lee = resident("Lee", "B", 2019)
  kay = accepting(applicant("Kay"), "B")
  expect statuses(homes, [accepting(lee, "A"), kay]) == [:accepted, :accepted]
  expect statuses(homes, [offered(lee, "A"), kay]) == [:unanswered, :proposed]
  expect statuses(homes, [lee, kay]) == [:proposed, :proposed]
  expect moves(homes, [paying(accepting(lee, "A"), 899), kay]) == ["A: Kay"]
}
