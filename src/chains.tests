// Describes plans, for the tests of the planner's parts, which share this file's names.
import ./records { Home, Household, Records }
import ./samples { records_of, today }

fn planned(homes: [Home], households: [Household], residents_first: Bool = false) -> List<Chain> {
  plan(Register(Records { ..records_of(homes, households), residents_first }, today()))
}

fn names(households: [Household], positions: [Size]) -> Text {
  positions.map(at => households[at].id).join(", ")
}

// Describes each chain, as in "A: Lee, B: nobody".
pub fn moves(homes: [Home], households: [Household], residents_first: Bool = false) -> List<Text> {
  planned(homes, households, residents_first).map(chain => {
    var steps = chain.links.map(link => "{homes[link.home].id}: {households[link.household].id}")
    if chain.unfilled is some(home) { steps.push("{homes[home].id}: nobody") }
    steps.join(", ")
  })
}

// Lists each link's fallback, a chain at a time.
pub fn fallbacks(
  homes: [Home],
  households: [Household],
  residents_first: Bool = false,
) -> List<Text> {
  planned(homes, households, residents_first).map(chain => {
    chain.links.map(link => link.fallback.map(at => households[at].id) else "nobody").join(", ")
  })
}

// Describes each link that's held, as in "D: Roy, Kim".
fn holds(homes: [Home], households: [Household]) -> List<Text> {
  links = planned(homes, households).flat_map(chain => chain.links)
  held = links.filter(link => not link.held_for.is_empty())
  held.map(link => "{homes[link.home].id}: {names(households, link.held_for)}")
}

fn statuses(homes: [Home], households: [Household]) -> List<Status> {
  planned(homes, households).flat_map(chain => chain.links).map(link => link.status)
}
