// Who each home is held for. The helpers that describe a plan are in chains.tests.
import ./records { Household }
import ./samples {
  accepting, adapted, applicant, holds_in_turn, needing, occupied, offered, paying, resident,
  vacant,
}

import ./records

test "nothing is held for a household whose offer depends on no move" {
  homes = [adapted(vacant("A"), [:hoist]), adapted(vacant("B"), [:hoist])]
  households = [needing(applicant("Roy", 2021), [:hoist]), applicant("Zed", 2022)]
  expect moves(homes, households) == ["A: Roy", "B: Zed"]
  expect fallbacks(homes, households) == ["nobody", "nobody"]
  expect holds(homes, households).is_empty()
}

test "a home is held for each greater need in order of priority, and not for an equal one" {
  homes = ["A", "B", "C", "D"].map(id => vacant(id))
    + ["E", "F", "G", "H"].map(id => adapted(occupied(id), [:hoist, :sensory]))
  households = ["E", "F", "G", "H"].map(home => resident("From {home}", home)) + [
    needing(applicant("Sam", 2001), [:sensory]),
    needing(applicant("Kim", 2022), [:hoist]),
    needing(applicant("Roy", 2021), [:hoist]),
    applicant("Zed", 2000),
  ]
  expect moves(homes, households)
    == ["A: Zed", "B: From E, E: Roy", "C: From F, F: Kim", "D: From G, G: Sam"]
  expect holds(homes, households) == ["G: Roy, Kim"]
}

test "a hold lists the greater need first, and then residents before applicants" {
  freed = ["E", "F", "G", "H"]
  homes = ["A", "B", "C", "D"].map(id => vacant(id))
    + freed.map(id => adapted(occupied(id), [:hoist, :sensory]))
    + [occupied("I"), occupied("J")]
  households = freed.map(home => resident("From {home}", home)) + [
    needing(resident("Sam", "I", 2001), [:sensory]),
    needing(applicant("Roy", 2021), [:hoist]),
    needing(resident("Kim", "J", 2022), [:hoist]),
    applicant("Zed", 2000),
  ]
  link = planned(homes, households, residents_first: true)[3].links[1]
  expect names(households, link.held_for) == "Kim, Roy, Sam"
}

test "a free home is held for equal dates in the order listed, and a home that isn't free is not" {
  homes = ["A", "B", "C"].map(id => vacant(id)) + ["D", "E", "F"].map(id => occupied(id, cost: 500))
  movers: List<Household> = [resident("Lee", "D"), resident("Kay", "E")]
  ann = resident("Ann", "F")
  applicants = [applicant("Roy"), applicant("Kim", 2019), applicant("Zed")].map(
    household => paying(household, 500)
  )
  expect holds(homes, movers + [accepting(ann, "C")] + applicants) == ["F: Kim, Roy"]
  expect holds(homes, movers + [offered(ann, "C")] + applicants).is_empty()
}

test "an ordinary home that's left empty is held in order of priority, but only if it's free" {
  homes = ["A", "B", "C"].map(id => vacant(id)) + ["D", "E", "F"].map(id => occupied(id, cost: 500))
  is_free = each(true, false)
  ann = resident("Ann", "F")
  households = [
    resident("Lee", "D"),
    resident("Kay", "E"),
    if is_free { accepting(ann, "C") } else { offered(ann, "C") },
    paying(applicant("Roy", 2020), 500),
    paying(applicant("Kim", 2019), 500),
  ]
  chain = planned(homes, households)[2]
  expect chain.unfilled == 5
  expect names(households, chain.unfilled_held_for) == if is_free { "Kim, Roy" } else { "" }
}

test "a hold lasts until the offer that it waits for is sure, and that one isn't held" {
  homes = holds_in_turn().homes
  waiting = holds_in_turn().households
  expect moves(homes, waiting) == ["A: Lee, C: Roy", "B: Kay, F: Sam", "E: Ann, G: Zed"]
  expect holds(homes, waiting) == ["F: Roy", "G: Sam"]
  expect fallbacks(homes, waiting) == ["nobody, nobody", "nobody, Roy", "nobody, Sam"]

  going_ahead = holds_in_turn(has_lee_accepted: true).households
  expect moves(homes, going_ahead) == moves(homes, waiting)
  expect holds(homes, going_ahead).is_empty()
  expect fallbacks(homes, going_ahead).all(chain => chain == "nobody, nobody")
}

test "an offer that's held for a longer wait isn't sure, so it holds the next free home too" {
  homes = ["A", "B", "C"].map(id => vacant(id))
    + [occupied("D", cost: 500), occupied("E", cost: 500), occupied("F", cost: 500)]
  households = [
    offered(resident("Lee", "D"), "A"),
    accepting(resident("Kay", "E"), "B"),
    accepting(resident("Ann", "F"), "C"),
    Household { ..applicant("Roy", 2001), declined: Set.of(["F"]) },
    applicant("Kim", 2002),
    applicant("Zed", 2003),
  ]
  expect holds(homes, households) == ["E: Roy", "F: Kim"]
}
