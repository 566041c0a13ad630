// What staff should do next in a chain.
import ./chains { Chain, Link }

// The first three are about the first link that isn't accepted.
pub type Step =
  | offer(Link)
  | wait(Link)          // Its household has yet to answer.
  | hold(Link)          // Its home is held for the households in `held_for`.
  | nobody(home: Size)  // Every link is accepted, and this home is left empty.
  | all_accepted

pub fn next_step(chain: Chain) -> Step {
  link = chain.links.first_where(link => link.status != :accepted) else {
    return if chain.unfilled is some(home) { :nobody(home) } else { :all_accepted }
  }

  if link.status == :unanswered { return :wait(link) }
  if link.held_for.is_empty() { :offer(link) } else { :hold(link) }
}
