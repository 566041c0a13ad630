// Offers each vacant home, and then each home that those moves would free.
//
// This file has a plan's types and all that's promised of it. The work is done in its parts:
// - rounds.stet drafts the first offers, given which recorded offers to keep.
// - withdrawals.stet decides which those are, by drafting again until none has to go.
// - holds.stet and fallbacks.stet find each home's holds and its fallback.
part fallbacks, holds, rounds, withdrawals
part proofs/chains, proofs/fallbacks, proofs/holds, proofs/rounds, proofs/withdrawals
part proofs/recording

import ./priority { by_priority, comes_before, is_eligible, next_in_line }
import ./promises {
  has_greater_need, has_standing_offer, home_at, is_accepted_before, is_ahead, is_connected,
  is_in_priority_order, may_have, needs_adaptations_of, start_at_vacancies,
}
import ./register { Entry, Register }

// A proposed offer is the plan's own. The other two are recorded offers that stand.
pub type Status = proposed | unanswered | accepted

// One move. `home` is a position in the register's homes, and households are positions in its
// entries. `fallback` is who to ask if `household` says no, which cancels the chain's later links.
pub data Link {
  home: Size,
  household: Size,
  status: Status = :proposed,
  fallback: Size? = none,
  // The households whose own offers, in other chains, aren't sure, in order of priority. They have
  // a greater need or, if the home is free, any higher priority. It's offered to nobody until those
  // offers are sure.
  held_for: List<Size> = [],
}

// The first link fills a vacancy, and each later one fills the home that the one before it frees.
pub data Chain {
  links: List<Link>,
  // The home at the end that nobody could be offered. It's none if an applicant ends the chain.
  unfilled: Size?,
  // If that home is free, the eligible households whose own offers, in other chains, aren't sure,
  // in order of priority. It's held until those offers are sure.
  unfilled_held_for: List<Size> = [],
}

// Returns a chain for each vacant home, in the order that the homes are listed.
pub fn plan(register: Register) -> List<Chain> {
  claim terminates
  claim never panics
  claim start_at_vacancies(register, result)
  claim every chain in result { is_connected(register, chain) }
  claim promises.nothing_is_offered_twice(result)
  claim every chain in result { promises.displaces_nobody(register, chain) }
  claim every chain in result { promises.offers_meet_needs(register, chain) }
  claim promises.adapted_homes_go_to_need(register, result)
  claim promises.greater_need_is_sure_or_held(register, result)
  claim promises.fallbacks_keep_to_greatest_need(register, result)
  claim promises.offers_follow_priority(register, result)
  claim if register.residents_first { promises.no_resident_loses_to_a_date(register, result) }
  claim if register.residents_first { promises.holds_list_residents_first(register, result) }
  claim promises.no_home_is_wasted(register, result)
  claim promises.fallbacks_are_next_in_line(register, result)
  claim promises.holds_are_exact(register, result)
  claim promises.empty_homes_are_held(register, result)
  claim promises.holds_wait_on_earlier_offers(result)
  claim promises.no_vacancy_is_held(result)
  claim every chain in result { promises.standing_offers_are_as_recorded(register, chain) }
  claim promises.standing_offers_keep_to_need(register, result)
  claim promises.free_offers_only_give_way_to_need(register, result)

  // These two serve `recording_changes_no_offer`.
  claim settled_offers(register) returns _
  claim differ_only_in_fallbacks_or_empty_holds(result, settled_offers(register).chains)

  var draft = settled_offers(register)
  spec moves = draft
  draft.add_fallbacks(register)
  proof fallbacks_leave_draft_settled(moves, draft, register)
  draft.hold_empty_homes(register)
  proof finished_plan_keeps_offers(moves.chains, draft.chains, register)
  proof moves_keep_promise(draft, register)
  proof fallbacks_keep_promise(draft, register)
  proof holds_keep_promise(draft, register)
  proof empty_homes_keep_promise(draft, register)
  proof adapted_homes_keep_promise(draft, register)
  draft.chains
}

// When nothing is withdrawn, recording an offer that's due, or a yes to one, withdraws nothing and
// changes no first offer.
pub proof fn recording_changes_no_offer(before: Register, after: Register, link: Link) {
  spec planned = plan(before)
  spec replanned = plan(after)
  spec applies = promises.withdraws_nothing(before, planned)
    and promises.is_due(planned, link)
    and promises.records_step(before, after, link)
  claim if applies {
    promises.withdraws_nothing(after, replanned)
      and promises.plans_have_same_first_offers(planned, replanned)
  }

  if applies {
    spec offers = eligible_offers(after)
    spec replan = Replan {
      before,
      was: settled_offers(before),
      after,
      now: first_offers(after, offers),
    }

    first_draft_keeps_eligible_offers(replan.now, after, offers)
    step_records_no_other_offer(replan, planned, link)
    replan_changes_nothing(replan)
    prove differ_only_in_fallbacks_or_empty_holds(replanned, replan.now.chains)
  }
}
