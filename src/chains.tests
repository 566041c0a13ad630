import ./records { Adaptation, Home, Household, Records }
import ./samples {
  accepting, adapted, applicant, needing, occupied, offered, paying, holds_in_turn, records_of,
  resident, today, vacant,
}

fn planned(homes: [Home], households: [Household], residents_first: Bool = false) -> List<Chain> {
  plan(Register(Records { ..records_of(homes, households), residents_first }, today()))
}

fn names(households: [Household], positions: [Size]) -> Text {
  positions.map(at => households[at].id).join(", ")
}

// Describes each chain, as in "A: Lee, B: nobody".
pub fn moves(homes: [Home], households: [Household], residents_first: Bool = false) -> List<Text> {
  planned(homes, households, residents_first).map(chain => {
    var steps = chain.links.map(link => "{homes[link.home].id}: {households[link.household].id}")
    if chain.unfilled is some(home) { steps.push("{homes[home].id}: nobody") }
    steps.join(", ")
  })
}

// Lists each link's fallback, a chain at a time.
pub fn fallbacks(
  homes: [Home],
  households: [Household],
  residents_first: Bool = false,
) -> List<Text> {
  planned(homes, households, residents_first).map(chain => {
    chain.links.map(link => link.fallback.map(at => households[at].id) else "nobody").join(", ")
  })
}

// Describes each link that's held, as in "D: Roy, Kim".
fn holds(homes: [Home], households: [Household]) -> List<Text> {
  links = planned(homes, households).flat_map(chain => chain.links)
  links
    .filter(link => not link.held_for.is_empty())
    .map(link => { "{homes[link.home].id}: {names(households, link.held_for)}" })
}

fn statuses(homes: [Home], households: [Household]) -> List<Status> {
  planned(homes, households).flat_map(chain => chain.links).map(link => link.status)
}

test "a four-bedroom house helps three families" {
  homes = [occupied("C", 2), occupied("B", 3), vacant("A", 4)]
  households = [
    applicant("Roy", 2022, bedrooms: 2),
    resident("Kay", "C", 2021, bedrooms: 3),
    resident("Lee", "B", 2020, bedrooms: 4),
  ]
  expect moves(homes, households) == ["A: Lee, B: Kay, C: Roy"]
}

test "a chain ends at an applicant, or at a home that nobody is eligible for" {
  homes = [vacant("A"), occupied("B")]
  expect moves(homes, [applicant("Roy", 2019), resident("Lee", "B")]) == ["A: Roy"]
  expect moves(homes, [resident("Lee", "B")]) == ["A: Lee, B: nobody"]
  expect moves(homes, []) == ["A: nobody"]
}

test "nobody moves without a vacancy, even if two could swap" {
  homes = [occupied("A"), occupied("B")]
  expect moves(homes, [resident("Lee", "A"), resident("Kay", "B")]).is_empty()
}

test "a household is offered one home, and vacancies are offered in the order listed" {
  expect moves([vacant("B"), vacant("A")], [applicant("Lee")]) == ["B: Lee", "A: nobody"]
}

test "a vacant adapted home isn't given away while its household depends on someone's move" {
  homes = [vacant("A"), adapted(occupied("B"), [:hoist]), adapted(vacant("C"), [:hoist])]
  households = [
    resident("Lee", "B", 2001),
    applicant("Kay", 2002),
    needing(applicant("Roy", 2026), [:hoist]),
  ]
  expect moves(homes, households) == ["A: Lee, B: Kay", "C: Roy"]
}

test "a fallback may come from later in the chain, but never from earlier" {
  homes = [vacant("A"), occupied("B")]
  households = [resident("Lee", "B", 2001), applicant("Kay", 2002)]
  expect moves(homes, households) == ["A: Lee, B: Kay"]
  expect fallbacks(homes, households) == ["Kay, nobody"]
}

test "a fallback isn't taken from another chain, and may stand by for several homes" {
  homes = [vacant("A"), vacant("B")]
  households = [applicant("Lee", 2001), applicant("Kay", 2002), applicant("Roy", 2003)]
  expect moves(homes, households) == ["A: Lee", "B: Kay"]
  expect fallbacks(homes, households) == ["Roy", "Roy"]
}

test "an adapted home falls back to a household that needs it" {
  households = [
    applicant("Lee", 2001),
    needing(applicant("Kay", 2002), [:hoist]),
    needing(applicant("Roy", 2003), [:hoist]),
  ]
  expect fallbacks([adapted(vacant("A"), [:hoist])], households) == ["Roy"]
}

test "an adapted home doesn't fall back past a household whose offer depends on someone's move" {
  homes = [adapted(vacant("A"), [:hoist]), vacant("B"), adapted(occupied("C"), [:hoist])]
  households = [
    needing(applicant("Kay", 2001), [:hoist]),
    needing(applicant("Roy", 2002), [:hoist]),
    resident("Lee", "C", 2003),
    applicant("Zed", 2025),
  ]
  expect moves(homes, households) == ["A: Kay", "B: Lee, C: Roy"]

  // If Kay and Lee both say no, A is the only home that Roy can use.
  expect fallbacks(homes, households) == ["Roy", "Zed, Zed"]
}

test "an adapted home only falls back to another chain if nobody without an offer needs it as much" {
  homes = [
    vacant("A"),
    vacant("B"),
    adapted(occupied("C"), [:hoist]),
    adapted(occupied("D"), [:hoist]),
  ]
  households: List<Household> = [
    resident("Lee", "C", 2001),
    resident("Kay", "D", 2002),
    needing(applicant("Roy", 2003), [:hoist]),
    needing(applicant("Sam", 2004), [:hoist]),
    applicant("Zed", 2005),
  ]
  expect moves(homes, households) == ["A: Lee, C: Roy", "B: Kay, D: Sam"]
  expect fallbacks(homes, households) == ["Zed, Sam", "Zed, Roy"]

  tam = needing(applicant("Tam", 2026), [:hoist])
  expect fallbacks(homes, households + [tam]) == ["Zed, Tam", "Zed, Tam"]
}

test "a household that's offered a vacant adapted home isn't the fallback for another" {
  homes = [adapted(vacant("A"), [:hoist]), adapted(vacant("B"), [:hoist])]
  households = [
    needing(applicant("Kay"), [:hoist]),
    needing(applicant("Roy"), [:hoist]),
    applicant("Zed"),
  ]
  expect fallbacks(homes, households) == ["Zed", "Zed"]
}

test "the only wheelchair home goes to a wheelchair user, ahead of a need for no steps" {
  homes = [adapted(vacant("A"), [:step_free, :wheelchair]), adapted(vacant("B"), [:step_free])]
  households = [
    needing(applicant("Sam", 2020), [:step_free]),
    needing(applicant("Wu", 2024), [:wheelchair]),
  ]
  expect moves(homes, households) == ["A: Wu", "B: Sam"]
  expect fallbacks(homes, households) == ["nobody", "nobody"]
  expect holds(homes, households).is_empty()
}

test "one great need comes before several lesser ones, which only break a tie" {
  homes = [adapted(vacant("A"), Adaptation.all)]
  households = [
    needing(applicant("Sam", 2019), [:level_shower, :sensory, :step_free]),
    needing(applicant("Wu", 2020), [:wheelchair]),
    needing(applicant("Val", 2021), [:wheelchair, :step_free]),
    needing(applicant("Roy", 2022), [:hoist]),
  ]
  expect moves(homes, households) == ["A: Roy"]
  expect fallbacks(homes, households) == ["Val"]
}

test "an adapted home falls back to a greater need in another chain, not a lesser with no offer" {
  homes = [
    adapted(vacant("A", cost: 500), [:hoist, :step_free]),
    vacant("B", cost: 900),
    adapted(occupied("C", cost: 500), [:hoist]),
  ]
  households = [
    paying(resident("Lee", "C", 2019), 900),
    paying(needing(applicant("Kay", 2020), [:hoist]), 500),
    paying(needing(applicant("Roy", 2021), [:hoist]), 500),
    paying(needing(applicant("Sam", 2022), [:step_free]), 500),
  ]
  expect moves(homes, households) == ["A: Kay", "B: Lee, C: Roy"]
  expect fallbacks(homes, households) == ["Roy", "nobody, nobody"]
  expect holds(homes, households).is_empty()
}

test "nothing is held for a household whose offer depends on no move" {
  homes = [adapted(vacant("A"), [:hoist]), adapted(vacant("B"), [:hoist])]
  households = [needing(applicant("Roy", 2021), [:hoist]), applicant("Zed", 2022)]
  expect moves(homes, households) == ["A: Roy", "B: Zed"]
  expect fallbacks(homes, households) == ["nobody", "nobody"]
  expect holds(homes, households).is_empty()
}

test "a home is held for each greater need in order of priority, and not for an equal one" {
  homes = ["A", "B", "C", "D"].map(id => vacant(id))
    + ["E", "F", "G", "H"].map(id => adapted(occupied(id), [:hoist, :sensory]))
  households = ["E", "F", "G", "H"].map(home => resident("From {home}", home)) + [
    needing(applicant("Sam", 2001), [:sensory]),
    needing(applicant("Kim", 2022), [:hoist]),
    needing(applicant("Roy", 2021), [:hoist]),
    applicant("Zed", 2000),
  ]
  expect moves(homes, households)
    == ["A: Zed", "B: From E, E: Roy", "C: From F, F: Kim", "D: From G, G: Sam"]
  expect holds(homes, households) == ["G: Roy, Kim"]
}

test "a standing offer takes its home's turn, and its household gets no other" {
  homes = [vacant("A"), vacant("B")]
  lee = Household { ..applicant("Lee", 2019), declined: Set.of(["A"]) }
  kay = applicant("Kay", 2020)
  zed = applicant("Zed", 2022)
  expect moves(homes, [lee, kay, zed]) == ["A: Kay", "B: Lee"]
  expect moves(homes, [lee, offered(kay, "B"), zed]) == ["A: Zed", "B: Kay"]
  expect fallbacks(homes, [lee, offered(kay, "B"), zed]) == ["nobody", "Lee"]
}

test "the home after several accepted offers still waits for its turn" {
  homes = [vacant("A"), vacant("B"), occupied("C"), occupied("D"), occupied("E")]
  households = [
    accepting(resident("Lee", "C"), "A"),
    accepting(resident("Kay", "D"), "C"),
    resident("Ann", "E", 2001),
    applicant("Roy", 2002),
    applicant("Zed", 2003),
  ]
  expect moves(homes, households) == ["A: Lee, C: Kay, D: Zed", "B: Ann, E: Roy"]
  expect moves(homes, households[..2] + households[3..]) == ["A: Lee, C: Kay, D: Zed", "B: Roy"]
}

test "an offer only stands after accepted ones, and to an eligible household" {
  homes = [vacant("A"), occupied("B")]
  lee = resident("Lee", "B", 2019)
  kay = accepting(applicant("Kay"), "B")
  expect statuses(homes, [accepting(lee, "A"), kay]) == [:accepted, :accepted]
  expect statuses(homes, [offered(lee, "A"), kay]) == [:unanswered, :proposed]
  expect statuses(homes, [lee, kay]) == [:proposed, :proposed]
  expect moves(homes, [paying(accepting(lee, "A"), 899), kay]) == ["A: Kay"]
}

test "a hold lasts until the offer that it waits for is sure, and that one isn't held" {
  homes = holds_in_turn().homes
  waiting = holds_in_turn().households
  expect moves(homes, waiting) == ["A: Lee, C: Roy", "B: Kay, F: Sam", "E: Ann, G: Zed"]
  expect holds(homes, waiting) == ["F: Roy", "G: Sam"]
  expect fallbacks(homes, waiting) == ["nobody, nobody", "nobody, Roy", "nobody, Sam"]

  going_ahead = holds_in_turn(has_lee_accepted: true).households
  expect moves(homes, going_ahead) == moves(homes, waiting)
  expect holds(homes, going_ahead).is_empty()
  expect fallbacks(homes, going_ahead).all(chain => chain == "nobody, nobody")
}

test "one offer gives way to a greater need: unanswered before accepted, and then the first" {
  homes = ["A", "B"].map(id => adapted(vacant(id), [:hoist]))
  zed = applicant("Zed", 2019)
  kay = applicant("Kay", 2020)
  roy = needing(applicant("Roy", 2026), [:hoist])
  expect moves(homes, [accepting(zed, "A"), offered(kay, "B"), roy]) == ["A: Zed", "B: Roy"]
  expect moves(homes, [accepting(kay, "B"), accepting(zed, "A"), roy]) == ["A: Roy", "B: Kay"]
  expect moves(homes, [offered(kay, "B"), offered(zed, "A"), roy]) == ["A: Roy", "B: Kay"]
}

test "the first in the plan goes by chain, and not by whose turn is first" {
  homes = [vacant("A"), adapted(vacant("B"), [:hoist]), adapted(occupied("C"), [:hoist])]
  households = [
    accepting(resident("Lee", "C"), "A"),
    offered(applicant("Kay"), "B"),
    offered(applicant("Zed"), "C"),
    needing(applicant("Roy"), [:hoist]),
  ]
  expect moves(homes, households) == ["A: Lee, C: Roy", "B: Kay"]
}

test "an offer stands if it frees a home for the greater need, but only once it's accepted" {
  homes = [adapted(vacant("A"), [:hoist]), adapted(occupied("B"), [:hoist])]
  lee = resident("Lee", "B")
  roy = needing(applicant("Roy"), [:hoist])
  expect moves(homes, [accepting(lee, "A"), roy]) == ["A: Lee, B: Roy"]
  expect moves(homes, [offered(lee, "A"), roy]) == ["A: Roy"]

  // If Lee pulls out, Roy's offer goes too.
  expect fallbacks(homes, [accepting(lee, "A"), accepting(roy, "B")]) == ["Roy, nobody"]
}

test "an offer doesn't give way to an equal need, or to a greater one that isn't eligible" {
  homes = [adapted(vacant("A"), [:hoist, :sensory])]
  kay = offered(needing(applicant("Kay"), [:sensory]), "A")
  rival = each(
    needing(applicant("Sam", 2001), [:sensory]),
    paying(needing(applicant("Roy"), [:hoist]), 899),
  )
  expect moves(homes, [rival, kay]) == ["A: Kay"]
}

test "on equal dates residents come first, in the order listed" {
  homes = [vacant("A"), occupied("B"), occupied("C")]
  households = [applicant("Roy"), resident("Kay", "C"), resident("Lee", "B")]
  expect moves(homes, households, residents_first: true) == ["A: Kay, C: Lee, B: Roy"]
  expect fallbacks(homes, households, residents_first: true) == ["Lee, Roy, nobody"]
}

test "coming first makes no resident eligible" {
  homes = [vacant("A", cost: 600), occupied("B", cost: 500), occupied("C", cost: 500)]
  households = [
    paying(applicant("Roy", 2023), 600),
    paying(resident("Lee", "B", 2019), 500),
    Household { ..paying(resident("Kay", "C", 2020), 600), declined: Set.of(["A"]) },
  ]
  expect moves(homes, households, residents_first: true) == ["A: Roy"]
  expect fallbacks(homes, households, residents_first: true) == ["nobody"]
}

test "a resident who comes first isn't taken from another chain as a fallback" {
  homes = [vacant("A"), vacant("B"), occupied("C")]
  households = [
    applicant("Roy", 2018),
    applicant("Zed", 2019),
    applicant("Ann", 2020),
    resident("Lee", "C", 2025),
  ]
  expect moves(homes, households, residents_first: true) == ["A: Lee, C: Zed", "B: Roy"]
  expect fallbacks(homes, households, residents_first: true) == ["Zed, Ann", "Ann"]
}

test "an applicant's greater need comes before a resident, for an offer and its fallback" {
  homes = [adapted(vacant("A"), [:hoist, :step_free]), occupied("B")]
  lee = resident("Lee", "B", 2001)
  households = [
    each(lee, needing(lee, [:step_free])),
    needing(applicant("Roy", 2025), [:hoist]),
    needing(applicant("Sam", 2026), [:hoist]),
  ]
  expect moves(homes, households, residents_first: true) == ["A: Roy"]
  expect fallbacks(homes, households, residents_first: true) == ["Sam"]
}

test "a resident comes first for an adapted home if the needs are equal, or there are none" {
  homes = [adapted(vacant("A"), [:hoist]), adapted(occupied("B"), [:hoist])]
  no_needs: List<Household> = [applicant("Roy", 2001), resident("Lee", "B", 2026)]
  households = each(no_needs, no_needs.map(household => needing(household, [:hoist])))
  expect moves(homes, households, residents_first: true) == ["A: Lee, B: Roy"]
  expect fallbacks(homes, households, residents_first: true) == ["Roy, nobody"]
}

test "a resident's recorded offer gives way to an applicant's greater need" {
  homes = [adapted(vacant("A"), [:hoist]), occupied("B")]
  households = [accepting(resident("Lee", "B"), "A"), needing(applicant("Roy"), [:hoist])]
  expect moves(homes, households, residents_first: true) == ["A: Roy"]
  expect fallbacks(homes, households, residents_first: true) == ["Lee"]
}

test "a hold lists the greater need first, and then residents before applicants" {
  freed = ["E", "F", "G", "H"]
  homes = ["A", "B", "C", "D"].map(id => vacant(id))
    + freed.map(id => adapted(occupied(id), [:hoist, :sensory]))
    + [occupied("I"), occupied("J")]
  households = freed.map(home => resident("From {home}", home)) + [
    needing(resident("Sam", "I", 2001), [:sensory]),
    needing(applicant("Roy", 2021), [:hoist]),
    needing(resident("Kim", "J", 2022), [:hoist]),
    applicant("Zed", 2000),
  ]
  link = planned(homes, households, residents_first: true)[3].links[1]
  expect names(households, link.held_for) == "Kim, Roy, Sam"
}

test "a free home is held for equal dates in the order listed, and a home that isn't free is not" {
  homes = ["A", "B", "C"].map(id => vacant(id)) + ["D", "E", "F"].map(id => occupied(id, cost: 500))
  movers: List<Household> = [resident("Lee", "D"), resident("Kay", "E")]
  ann = resident("Ann", "F")
  applicants = [applicant("Roy"), applicant("Kim", 2019), applicant("Zed")].map(
    household => paying(household, 500)
  )
  expect holds(homes, movers + [accepting(ann, "C")] + applicants) == ["F: Kim, Roy"]
  expect holds(homes, movers + [offered(ann, "C")] + applicants).is_empty()
}

test "an offer that's held for a longer wait isn't sure, so it holds the next free home too" {
  homes = ["A", "B", "C"].map(id => vacant(id))
    + [occupied("D", cost: 500), occupied("E", cost: 500), occupied("F", cost: 500)]
  households = [
    offered(resident("Lee", "D"), "A"),
    accepting(resident("Kay", "E"), "B"),
    accepting(resident("Ann", "F"), "C"),
    Household { ..applicant("Roy", 2001), declined: Set.of(["F"]) },
    applicant("Kim", 2002),
    applicant("Zed", 2003),
  ]
  expect holds(homes, households) == ["E: Roy", "F: Kim"]
}

test "an ordinary home that's left empty is held in order of priority, but only if it's free" {
  homes = ["A", "B", "C"].map(id => vacant(id)) + ["D", "E", "F"].map(id => occupied(id, cost: 500))
  is_free = each(true, false)
  ann = resident("Ann", "F")
  households = [
    resident("Lee", "D"),
    resident("Kay", "E"),
    if is_free { accepting(ann, "C") } else { offered(ann, "C") },
    paying(applicant("Roy", 2020), 500),
    paying(applicant("Kim", 2019), 500),
  ]
  chain = planned(homes, households)[2]
  expect chain.unfilled == 5
  expect names(households, chain.unfilled_held_for) == if is_free { "Kim, Roy" } else { "" }
}
