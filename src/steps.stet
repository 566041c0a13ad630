// What staff should do next in a chain.
import ./chains { Chain, Link }
import ./promises { has_sure_offer, is_accepted_before, is_ahead, may_have }
import ./register { Register }

// The first three are about the first link that isn't accepted.
pub type Step =
  | offer(Link)
  | wait(Link)          // Its household has yet to answer.
  | hold(Link)          // Its home is held for the households in `held_for`.
  | nobody(home: Size)  // Every link is accepted, and this home is left empty.
  | all_accepted

pub spec fn is_first_not_accepted(chain: Chain, link: Link) -> Bool {
  link.status != :accepted
    and any at, other in chain.links { other == link and is_accepted_before(chain, at) }
}

pub fn next_step(chain: Chain) -> Step {
  claim match result {
    :offer(link) =>
      is_first_not_accepted(chain, link) and link.status == :proposed and link.held_for.is_empty()
    :wait(link) => is_first_not_accepted(chain, link) and link.status == :unanswered
    :hold(link) => is_first_not_accepted(chain, link)
      and link.status == :proposed
      and not link.held_for.is_empty()
    :nobody(home) => is_accepted_before(chain, chain.links.size) and chain.unfilled == home
    :all_accepted => is_accepted_before(chain, chain.links.size) and chain.unfilled is none
  }

  link = chain.links.first_where(link => link.status != :accepted) else {
    return if chain.unfilled is some(home) { :nobody(home) } else { :all_accepted }
  }

  if link.status == :unanswered { return :wait(link) }
  if link.held_for.is_empty() { :offer(link) } else { :hold(link) }
}

// Staff are never asked to give a home away while a household of higher priority could be left with
// nothing.
pub proof fn asked_offers_keep_to_priority(register: Register, chain: Size) {
  spec planned = chains.plan(register)
  claim if chain < planned.size and next_step(planned[chain]) is :offer(link) {
    every household in 0..register.entries.size {
      if may_have(register, household, link.home)
          and is_ahead(register, household, link.household) {
        has_sure_offer(planned, household)
      }
    }
  }

  if chain < planned.size and next_step(planned[chain]) is :offer(link) {
    prove every at, other in planned[chain].links {
      every household in 0..register.entries.size {
        if other == link
            and is_accepted_before(planned[chain], at)
            and may_have(register, household, link.home)
            and is_ahead(register, household, link.household) {
          has_sure_offer(planned, household)
        }
      }
    } by {
      prove not link.held_for.has(household)
      prove not promises.waits_on_another_chain(planned, household, chain)
      prove promises.has_offer_by(planned, household, at)
        or promises.has_standing_offer(planned, household)
    }
  }
}

// Staff are never told that there's nobody for a home while a household could be left needing it.
pub proof fn nobody_means_all_are_sure(register: Register, chain: Size) {
  spec planned = chains.plan(register)
  claim if chain < planned.size and next_step(planned[chain]) is :nobody(home) {
    every household in 0..register.entries.size {
      if may_have(register, household, home) { has_sure_offer(planned, household) }
    }
  }
}

// So `recording_changes_no_offer` covers each offer that's asked for, and each yes that's awaited.
pub proof fn asked_offers_are_due(register: Register, chain: Size) {
  spec planned = chains.plan(register)
  claim if chain < planned.size and next_step(planned[chain]) is :offer(link) | :wait(link) {
    promises.is_due(planned, link)
  }
}
