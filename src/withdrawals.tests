// Which offers are withdrawn, and why. The helpers that describe a plan are in chains.tests.
import ./records { Home, Household }
import ./samples {
  accepting, adapted, applicant, needing, occupied, offered, paying, records_of, resident, today,
  vacant,
}

import ./records

// Describes each withdrawal, as in "A from Lee: not free".
fn withdrawn(homes: [Home], households: [Household]) -> List<Text> {
  register = Register(records_of(homes, households), today())
  withdrawals(register, plan(register)).map(withdrawal => {
    Withdrawal { home, household, reason } = withdrawal
    "{homes[home].id} from {households[household].id}: {reason.description}"
  })
}

test "an offer of a declined home isn't eligible, which comes before its not being free" {
  lee = Household { ..accepting(applicant("Lee"), "A"), declined: Set.of(["A"]) }
  expect withdrawn([each(vacant("A"), occupied("A"))], [lee]) == ["A from Lee: not eligible"]
}

test "a household's own home isn't free" {
  expect withdrawn([vacant("A"), occupied("B")], [accepting(resident("Lee", "B"), "B")])
    == ["B from Lee: not free"]
}

test "an offer that's made before the one above it is accepted is withdrawn, though it's planned again" {
  homes = [vacant("A"), occupied("B")]
  lee = resident("Lee", "B", 2019)
  kay = accepting(applicant("Kay"), "B")
  expect withdrawn(homes, [each(lee, offered(lee, "A")), kay]) == ["B from Kay: not free"]
  expect withdrawn(homes, [accepting(lee, "A"), kay]).is_empty()
}

test "an offer doesn't give way to an equal need, or to a greater one that isn't eligible" {
  homes = [adapted(vacant("A"), [:hoist, :sensory])]
  kay = offered(needing(applicant("Kay"), [:sensory]), "A")
  rival = each(
    needing(applicant("Sam", 2001), [:sensory]),
    paying(needing(applicant("Roy"), [:hoist]), 899),
  )
  expect moves(homes, [rival, kay]) == ["A: Kay"]
}

test "an offer stands if it frees a home for the greater need, but only once it's accepted" {
  homes = [adapted(vacant("A"), [:hoist]), adapted(occupied("B"), [:hoist])]
  lee = resident("Lee", "B")
  roy = needing(applicant("Roy"), [:hoist])
  expect moves(homes, [accepting(lee, "A"), roy]) == ["A: Lee, B: Roy"]
  expect moves(homes, [offered(lee, "A"), roy]) == ["A: Roy"]

  // If Lee pulls out, Roy's offer goes too.
  expect fallbacks(homes, [accepting(lee, "A"), accepting(roy, "B")]) == ["Roy, nobody"]
}

test "a resident's recorded offer gives way to an applicant's greater need" {
  homes = [adapted(vacant("A"), [:hoist]), occupied("B")]
  households = [accepting(resident("Lee", "B"), "A"), needing(applicant("Roy"), [:hoist])]
  expect moves(homes, households, residents_first: true) == ["A: Roy"]
  expect fallbacks(homes, households, residents_first: true) == ["Lee"]
}

test "of two offers with none after them, an unanswered one gives way, or else the first" {
  homes = ["A", "B"].map(id => adapted(vacant(id), [:hoist]))
  zed = applicant("Zed", 2019)
  kay = applicant("Kay", 2020)
  roy = needing(applicant("Roy", 2026), [:hoist])
  expect moves(homes, [accepting(zed, "A"), offered(kay, "B"), roy]) == ["A: Zed", "B: Roy"]
  expect moves(homes, [accepting(kay, "B"), accepting(zed, "A"), roy]) == ["A: Roy", "B: Kay"]
  expect moves(homes, [offered(kay, "B"), offered(zed, "A"), roy]) == ["A: Roy", "B: Kay"]
}

test "the first in the plan goes by chain, and not by whose turn is first" {
  homes = [vacant("A"), adapted(vacant("B"), [:hoist]), adapted(occupied("C"), [:hoist])]
  households = [
    accepting(resident("Lee", "C"), "A"),
    offered(applicant("Kay"), "B"),
    offered(applicant("Zed"), "C"),
    needing(applicant("Roy"), [:hoist]),
  ]
  expect moves(homes, households) == ["A: Lee, C: Roy", "B: Kay"]
}

test "the reason is the first that's true in the end" {
  homes = [adapted(vacant("A"), [:hoist]), adapted(occupied("B", cost: 500), [:sensory])]
  households = [
    offered(applicant("Kay"), "B"),
    accepting(resident("Lee", "B"), "A"),
    needing(applicant("Roy"), [:hoist]),
    paying(needing(applicant("Sam"), [:sensory]), 500),
  ]

  // Kay's offer goes first, for Sam. Then Lee's goes for Roy, so B isn't free after all.
  expect withdrawn(homes, households) == ["B from Kay: not free", "A from Lee: greater need"]
}

test "an offer that gave way isn't listed once a later withdrawal makes room" {
  homes = [adapted(vacant("A"), [:hoist, :wheelchair]), adapted(vacant("B"), [:hoist])]
  households = [
    offered(applicant("Kay"), "B"),
    accepting(applicant("Zed"), "A"),
    needing(applicant("Roy"), [:hoist]),
    needing(applicant("Sam"), [:wheelchair]),
  ]
  expect withdrawn(homes, households) == ["A from Zed: greater need"]
}

test "an offer is put back with the later ones that fell because it did" {
  homes = [
    adapted(vacant("A"), [:hoist]),
    adapted(vacant("B"), [:hoist, :wheelchair]),
    occupied("C"),
    occupied("D"),
  ]
  households = [
    accepting(resident("Kay", "C"), "A"),
    accepting(applicant("Ann"), "C"),
    accepting(resident("Zed", "D"), "B"),
    accepting(applicant("Val"), "D"),
    needing(applicant("Roy"), [:hoist]),
    needing(applicant("Sam"), [:wheelchair]),
  ]

  // Kay's offer goes first, for Roy, and then Zed's for Sam. But Roy can have B, ahead of Sam.
  expect withdrawn(homes, households) == ["B from Zed: greater need", "D from Val: not free"]
}
