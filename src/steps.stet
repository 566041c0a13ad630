// What staff should do next in a chain.
import ./chains { Chain, Link }
import ./promises { has_sure_offer, is_accepted_before, is_ahead, may_have }
import ./register { Register }

// A free home, and the households that it's held for, in order of priority.
pub data Hold { home: Size, held_for: List<Size> }

// A step is about the first link that isn't accepted, or else the home that's left empty.
pub type Step =
  | offer(Link)
  | wait(Link)  // Its household has yet to answer.
  | hold(Hold)
  | nobody(home: Size)  // Every link is accepted, and this home is left empty with no hold.
  | all_accepted

pub spec fn is_first_not_accepted(chain: Chain, link: Link) -> Bool {
  link.status != :accepted
    and any at, other in chain.links { other == link and is_accepted_before(chain, at) }
}

pub spec fn is_next_hold(chain: Chain, hold: Hold) -> Bool {
  if is_accepted_before(chain, chain.links.size) {
    chain.unfilled == hold.home and chain.unfilled_held_for == hold.held_for
  } else {
    any link in chain.links {
      is_first_not_accepted(chain, link)
        and link.status == :proposed
        and link.home == hold.home
        and link.held_for == hold.held_for
    }
  }
}

pub fn next_step(chain: Chain) -> Step {
  claim match result {
    :offer(link) =>
      is_first_not_accepted(chain, link) and link.status == :proposed and link.held_for.is_empty()
    :wait(link) => is_first_not_accepted(chain, link) and link.status == :unanswered
    :hold(hold) => not hold.held_for.is_empty() and is_next_hold(chain, hold)
    :nobody(home) => is_accepted_before(chain, chain.links.size)
      and chain.unfilled == home
      and chain.unfilled_held_for.is_empty()
    :all_accepted => is_accepted_before(chain, chain.links.size) and chain.unfilled is none
  }

  link = chain.links.first_where(link => link.status != :accepted) else {
    home = chain.unfilled else return :all_accepted
    if chain.unfilled_held_for.is_empty() { return :nobody(home) }
    return :hold(Hold { home, held_for: chain.unfilled_held_for })
  }

  if link.status == :unanswered { return :wait(link) }
  if link.held_for.is_empty() { return :offer(link) }
  :hold(Hold { home: link.home, held_for: link.held_for })
}

// Staff are never asked to give a home away while a household of higher priority could be left with
// nothing.
pub proof fn asked_offers_keep_to_priority(register: Register, chain: Size) {
  spec planned = chains.plan(register)
  claim if chain < planned.size and next_step(planned[chain]) is :offer(link) {
    every household in 0..register.entries.size {
      if may_have(register, household, link.home)
          and is_ahead(register, household, link.household) {
        has_sure_offer(planned, household)
      }
    }
  }

  if chain < planned.size and next_step(planned[chain]) is :offer(link) {
    prove every at, other in planned[chain].links {
      every household in 0..register.entries.size {
        if other == link
            and is_accepted_before(planned[chain], at)
            and may_have(register, household, link.home)
            and is_ahead(register, household, link.household) {
          has_sure_offer(planned, household)
        }
      }
    } by {
      prove not link.held_for.has(household)
      prove not promises.waits_on_another_chain(planned, household, chain)
      prove promises.has_offer_by(planned, household, at)
        or promises.has_standing_offer(planned, household)
    }
  }
}

// Staff are never told that there's nobody for a home while a household could be left needing it.
pub proof fn nobody_means_all_are_sure(register: Register, chain: Size) {
  spec planned = chains.plan(register)
  claim if chain < planned.size and next_step(planned[chain]) is :nobody(home) {
    every household in 0..register.entries.size {
      if may_have(register, household, home) { has_sure_offer(planned, household) }
    }
  }
}

// So `recording_changes_no_offer` covers each offer that's asked for, and each yes that's awaited.
pub proof fn asked_offers_are_due(register: Register, chain: Size) {
  spec planned = chains.plan(register)
  claim if chain < planned.size and next_step(planned[chain]) is :offer(link) | :wait(link) {
    promises.is_due(planned, link)
  }
}
