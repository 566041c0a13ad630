// Offers each vacant home, and then each home that those moves would free.
part fallbacks, holds
part proofs/chains, proofs/fallbacks, proofs/holds, proofs/recording

import ./priority { by_priority, comes_before, is_eligible, next_in_line }
import ./promises {
  has_greater_need, home_at, is_accepted_before, is_ahead, is_connected, is_in_priority_order,
  may_have, needs_adaptations_of, start_at_vacancies,
}
import ./register { Entry, Register }

// A proposed offer is the plan's own. The other two are recorded offers that stand.
pub type Status = proposed | unanswered | accepted

// One move. `home` is a position in the register's homes, and households are positions in its
// entries. `fallback` is who to ask if `household` says no, which cancels the chain's later links.
pub data Link {
  home: Size,
  household: Size,
  status: Status = :proposed,
  fallback: Size? = none,
  // The households whose own offers, in other chains, aren't sure, in order of priority. They have
  // a greater need or, if the home is free, any higher priority. It's offered to nobody until those
  // offers are sure.
  held_for: List<Size> = [],
}

// The first link fills a vacancy, and each later one fills the home that the one before it frees.
pub data Chain {
  links: List<Link>,
  // The home at the end that nobody could be offered. It's none if an applicant ends the chain.
  unfilled: Size?,
  // If that home is free, the eligible households whose own offers, in other chains, aren't sure,
  // in order of priority. It's held until those offers are sure.
  unfilled_held_for: List<Size> = [],
}

// If so, the home at its end is free.
fn Chain.is_all_accepted(self) -> Bool {
  proved require stands_on_accepted(self)
  claim result == is_accepted_before(self, @links.size)

  // An offer only stands after accepted ones, so the last speaks for them all.
  last = @links.last() else return true
  last.status == :accepted
}

// Whether the home is the chain's vacancy, or is reached from it by accepted offers alone.
pub fn frees(chain: Chain, home: Size) -> Bool {
  claim result == promises.is_free([chain], home)

  for link in chain.links {
    if link.home == home { return true }
    if link.status != :accepted { return false }
  }

  chain.unfilled == home
}

// Where a household's offer is, and whether it can count on it.
data Place { chain: Size, link: Size, is_sure: Bool = false }

// The chains so far, and the place of each entry's offer, if it has one.
type Draft { chains: List<Chain>, places: List<Place?> }

// Returns a chain for each vacant home, in the order that the homes are listed.
pub fn plan(register: Register) -> List<Chain> {
  claim terminates
  claim never panics
  claim start_at_vacancies(register, result)
  claim every chain in result { is_connected(register, chain) }
  claim promises.nothing_is_offered_twice(result)
  claim every chain in result { promises.displaces_nobody(register, chain) }
  claim every chain in result { promises.offers_meet_needs(register, chain) }
  claim promises.adapted_homes_go_to_need(register, result)
  claim promises.greater_need_is_sure_or_held(register, result)
  claim promises.fallbacks_keep_to_greatest_need(register, result)
  claim promises.offers_follow_priority(register, result)
  claim if register.residents_first { promises.no_resident_loses_to_a_date(register, result) }
  claim if register.residents_first { promises.holds_list_residents_first(register, result) }
  claim promises.no_home_is_wasted(register, result)
  claim promises.fallbacks_are_next_in_line(register, result)
  claim promises.holds_are_exact(register, result)
  claim promises.empty_homes_are_held(register, result)
  claim promises.holds_wait_on_earlier_offers(result)
  claim promises.no_vacancy_is_held(result)
  claim every chain in result { promises.standing_offers_are_as_recorded(register, chain) }
  claim promises.standing_offers_keep_to_need(register, result)
  claim promises.free_offers_only_give_way_to_need(register, result)

  // These two serve `recording_changes_no_offer`.
  claim settled_offers(register) returns _
  claim has_same_moves(result, settled_offers(register).chains)

  var draft = settled_offers(register)
  spec moves = draft
  draft.add_fallbacks(register)
  proof same_moves_stay_settled(moves, draft, register)
  draft.hold_empty_homes(register)
  proof same_moves_keep_offers(moves.chains, draft.chains, register)
  proof moves_keep_promise(draft, register)
  proof fallbacks_keep_promise(draft, register)
  proof holds_keep_promise(draft, register)
  proof empty_homes_keep_promise(draft, register)
  proof adapted_homes_keep_promise(draft, register)
  draft.chains
}

// When nothing is withdrawn, recording an offer that's due, or a yes to one, withdraws nothing and
// changes no first offer.
pub proof fn recording_changes_no_offer(before: Register, after: Register, link: Link) {
  spec planned = plan(before)
  spec replanned = plan(after)
  spec applies = promises.withdraws_nothing(before, planned)
    and promises.is_due(planned, link)
    and promises.records_step(before, after, link)
  claim if applies {
    promises.withdraws_nothing(after, replanned) and promises.have_same_offers(planned, replanned)
  }

  if applies {
    spec offers = eligible_offers(after)
    spec replan = Replan {
      before,
      was: settled_offers(before),
      after,
      now: first_offers(after, offers),
    }

    first_draft_keeps_eligible_offers(replan.now, after, offers)
    step_records_no_other_offer(replan, planned, link)
    replan_changes_nothing(replan)
    prove has_same_moves(replanned, replan.now.chains)
  }
}

// Plans again until no standing offer passes over a greater need. It withdraws one at a time, since
// the home that this frees may be all that's needed. Then it puts back any that needn't have gone.
fn settled_offers(register: Register) -> Draft {
  claim result.is_complete(register) and result.is_uncontested(register)
  claim promises.free_offers_only_give_way_to_need(register, result.chains)

  // If the plan that keeps every offer passes over nobody, that's the plan.
  spec first = first_offers(register, eligible_offers(register))
  claim first_offers(register, eligible_offers(register)) returns _
  claim if first.is_uncontested(register) { result == first }

  var offers = eligible_offers(register)
  loop {
    decreases offers.count(offer => offer is not none)
    invariant offers == eligible_offers(register)
      or (first_offers(register, eligible_offers(register)) returns _
        and not first.is_uncontested(register))
    invariant are_eligible_offers(register, offers) and only_give_way_to_need(register, offers)

    draft = first_offers(register, offers)
    home = draft.next_to_withdraw(register) else return put_back(register, offers, draft)
    offers[home] = none
  }
}

// Puts back withdrawn offers until none can return. Each that returns may make room for one that
// couldn't, so the search starts again from the first household.
fn put_back(register: Register, take kept: List<Size?>, take settled: Draft) -> Draft {
  proved require are_eligible_offers(register, kept) and only_give_way_to_need(register, kept)
  proved require settled.is_settled(register, kept)
  claim result.is_complete(register) and result.is_uncontested(register)
  claim promises.free_offers_only_give_way_to_need(register, result.chains)
  claim if has_every_eligible_offer(register, kept) { result == settled }

  var offers = kept, draft = settled, household = 0
  while household < register.entries.size {
    decreases (offers.count(offer => offer is none), register.entries.size - household)
    invariant are_eligible_offers(register, offers) and only_give_way_to_need(register, offers)
    invariant draft.is_settled(register, offers)
    invariant if has_every_eligible_offer(register, old kept) {
      offers == old kept and draft == old settled
    }

    if draft.lost_to_need(register, offers, household) is some(home) {
      // Later offers that fell only because this one did are still in `offers`, so they return too.
      offers[home] = household
      if uncontested_plan(register, offers, Link { home, household }) is some(trial) {
        draft = trial
        household = 0
        continue
      }

      offers[home] = none
    }

    household += 1
  }

  draft
}

// The plan for these offers, which include one that's returning, if none of them would have to go.
fn uncontested_plan(register: Register, offers: [Size?], returning: Link) -> Draft? {
  proved require are_eligible_offers(register, offers)
  proved require returning.home < register.homes.size
    and returning.household < register.entries.size
  claim if result is some(draft) { draft.is_settled(register, offers) }

  // Planning is slow, and this is tried many times. Each greater need with no standing offer has to
  // get a free home to be sure, so there's no use in planning if too few of those would suit them.
  standing = standing_offers(register, offers)
  var in_need = List<read Entry>()
  for position, entry in register.entries {
    if entry.need_rank > register.entries[returning.household].need_rank
        and standing.places[position] is none
        and is_eligible(register, entry, register.homes[returning.home]) {
      in_need.push(entry)
    }
  }

  usable_homes = standing.chains.count(chain => {
    chain.is_all_accepted()
      and chain.unfilled is some(home)
      and in_need.any(entry => is_eligible(register, entry, register.homes[home]))
  })

  if usable_homes < in_need.size { return none }

  draft = first_offers(register, offers)
  if draft.next_to_withdraw(register) is none { draft } else { none }
}

// The home of the household's recorded offer, if that would be listed for `greater need`.
fn Draft.lost_to_need(self, register: Register, offers: [Size?], household: Size) -> Size? {
  proved require household < register.entries.size and offers.size == register.homes.size
  claim if result is some(home) {
    register.entries[household].offered_home == home
      and may_have(register, household, home)
      and offers[home] is none
  }

  entry = register.entries[household]
  home = try entry.offered_home
  is_listed = offers[home] is none
    and is_eligible(register, entry, register.homes[home])
    and @chains.any(chain => frees(chain, home))
  if is_listed { home } else { none }
}

// For each home, the household that has a recorded offer of it, if that household is eligible.
fn eligible_offers(register: Register) -> List<Size?> {
  claim are_eligible_offers(register, result)
  claim has_every_eligible_offer(register, result)

  var offers = List<Size?>.filled(register.homes.size, none)
  for household, entry in register.entries {
    invariant are_eligible_offers(register, offers)

    home = entry.offered_home else continue
    if is_eligible(register, entry, register.homes[home]) { offers[home] = household }
  }

  offers
}

// The chains grow in rounds, a link at a time. So the households with the highest priority get the
// offers that depend on the fewest other moves. The standing offers go in beforehand, which keeps
// their households from any other, and a chain then sits out the rounds that they've taken.
fn first_offers(register: Register, offers: [Size?]) -> Draft {
  proved require are_eligible_offers(register, offers)
  claim result.is_complete(register)
  claim every chain in result.chains { keeps_free_offers(chain, offers) }

  var draft = standing_offers(register, offers), round = 0
  while draft.chains.any(chain => chain.links.size >= round) {
    decreases register.entries.size - round

    // The offers so far keep every rule, so only the ends of the chains are still open.
    invariant draft.is_sound(register)

    // A chain that has fallen behind the round is finished, since offers are never taken back.
    invariant every at, chain in draft.chains {
      proposes_before(chain, round)
        and (chain.links.size >= round or draft.is_finished(register, at))
    }

    for chain in 0..draft.chains.size {
      invariant draft.is_sound(register) and draft.no_chain_outgrows_offers()
      invariant every other in draft.chains { keeps_free_offers(other, offers) }
      invariant every at, other in draft.chains {
        spec due = if at < chain { round + 1 } else { round }
        proposes_before(other, due) and (other.links.size >= due or draft.is_finished(register, at))
      }

      if draft.chains[chain].links.size == round { draft.extend(register, chain) }
    }

    round += 1
  }

  draft
}

// The chains as far as their standing offers go.
fn standing_offers(register: Register, offers: [Size?]) -> Draft {
  proved require are_eligible_offers(register, offers)
  claim result.is_sound(register) and result.no_chain_outgrows_offers()
  claim result.has_only_standing_offers()
  claim every chain in result.chains { keeps_free_offers(chain, offers) }

  var draft = Draft.new(register)
  for chain in 0..draft.chains.size {
    invariant every at, other in draft.chains {
      if at < chain { keeps_free_offers(other, offers) } else { other.links.is_empty() }
    }

    draft.add_standing_offers(register, offers, chain)
  }

  draft
}

fn Draft.new(register: Register) -> Draft {
  claim result.is_sound(register)
  claim every chain in result.chains { chain.links.is_empty() }

  var chains = List<Chain>()
  for position, home in register.homes {
    if home.vacant { chains.push(Chain { links: [], unfilled: position }) }
  }

  Draft { chains, places: List.filled(register.entries.size, none) }
}

// Follows recorded offers from a vacancy. Only one that's accepted frees a home for the next.
fn Draft.add_standing_offers(edit self, register: Register, offers: [Size?], chain: Size) {
  proved require chain < @chains.size and @chains[chain].links.is_empty()
  proved require @is_sound(register) and @no_chain_outgrows_offers() and @has_only_standing_offers()
  proved require are_eligible_offers(register, offers)
  claim @is_sound(register) and @no_chain_outgrows_offers() and @has_only_standing_offers()
  claim @chains.size == old @chains.size and keeps_free_offers(@chains[chain], offers)
  claim every at, other in @chains { at == chain or other == (old @chains)[at] }

  while @chains[chain].unfilled is some(home) and offers[home] is some(household) {
    decreases register.entries.size - @chains[chain].links.size
    invariant @is_sound(register) and @no_chain_outgrows_offers() and @has_only_standing_offers()
    invariant every link in @chains[chain].links {
      link.status == :accepted and link.home < offers.size and offers[link.home] is not none
    }

    proof end_is_not_offered(self, register, chain)
    prove @places[household] is none
    is_accepted = register.entries[household].household.offer is some(offer) and offer.accepted
    status: Status = if is_accepted { :accepted } else { :unanswered }
    @add_link(register, chain, Link { home, household, status })
    if not is_accepted { return }
  }
}

// Offers the home at the end of a chain, if there is one and anyone can have it.
fn Draft.extend(edit self, register: Register, chain: Size) {
  proved require chain < @chains.size and @is_sound(register)
  proved require every at, other in @chains {
    proposes_before(other, @chains[chain].links.size + Int(at < chain))
  }

  claim @is_sound(register) and @chains.size == old @chains.size
  claim if (old self).no_chain_outgrows_offers() { @no_chain_outgrows_offers() }
  claim every at, other in @chains { at == chain or other == (old @chains)[at] }
  claim every at, place in old @places { place is none or @places[at] == place }
  claim adds_proposal(@chains[chain], (old @chains)[chain])
    or (@chains[chain] == (old @chains)[chain] and @is_finished(register, chain))

  home = @chains[chain].unfilled else return
  household = next_in_line(register, home, @places.map(offer => offer is none)) else return

  // Each higher priority that's eligible already has its offer, so later turns can't change the
  // holds.
  held_for = @holds_for(register, home, household, chain, @chains[chain].is_all_accepted())
  @add_link(register, chain, Link { home, household, held_for })
}

fn Draft.add_link(edit self, register: Register, chain: Size, take link: Link) {
  proved require chain < @chains.size and @is_sound(register)
  proved require link.household < @places.size and @places[link.household] is none
  proved require @chains[chain].unfilled == link.home
  proved require @is_fair(register, link, chain, @chains[chain].links.size)
  proved require link.status == :proposed
    or is_accepted_before(@chains[chain], @chains[chain].links.size)
  claim @is_sound(register) and @chains.size == old @chains.size
  claim if (old self).no_chain_outgrows_offers() { @no_chain_outgrows_offers() }
  claim every at, other in @chains { at == chain or other == (old @chains)[at] }
  claim every at, place in old @places { place is none or @places[at] == place }
  claim @chains[chain].links == (old @chains)[chain].links + [link]

  is_sure = link.held_for.is_empty() and @chains[chain].is_all_accepted()
  @places[link.household] = Place { chain, link: @chains[chain].links.size, is_sure }
  @chains[chain].unfilled = register.entries[link.household].current_home
  @chains[chain].links.push(link)
}

// Whether an eligible household of greater need than the link's has no sure offer.
fn Draft.is_contested(self, register: Register, link: Link) -> Bool {
  proved require link.home < register.homes.size and link.household < register.entries.size
  proved require @places.size == register.entries.size
  claim result == not @greater_needs_are_sure(register, link)

  if register.homes[link.home].adaptations.is_empty() { return false }

  for position, entry in register.entries {
    if entry.need_rank > register.entries[link.household].need_rank
        and not (@places[position] is some(place) and place.is_sure)
        and is_eligible(register, entry, register.homes[link.home]) {
      return true
    }
  }

  false
}

// Returns the home of the contested standing offer that should go first: an unanswered one, or else
// the one with the fewest standing offers after it, and then the first in the plan.
fn Draft.next_to_withdraw(self, register: Register) -> Size? {
  proved require @is_sound(register)
  claim (result is none) == @is_uncontested(register)
  claim if result is some(home) { @has_contested_offer(register, home) }

  var best: Size? = none, least_loss = 0
  for c, chain in @chains {
    invariant if best is some(home) {
      @has_contested_offer(register, home)
    } else {
      every earlier in 0..c { @is_uncontested_from(register, @chains[earlier], 0) }
    }

    standing = chain.links.count(link => link.status != :proposed)
    for at, link in reverse chain.links {
      invariant if best is some(home) {
        @has_contested_offer(register, home)
      } else {
        @is_uncontested_from(register, chain, at)
          and every earlier in 0..c { @is_uncontested_from(register, @chains[earlier], 0) }
      }

      if link.status == :proposed { continue }

      // An accepted offer is lost along with the standing offers after it.
      loss = if link.status == :accepted { standing - at } else { 0 }
      if (best is none or loss < least_loss) and @is_contested(register, link) {
        best = link.home
        least_loss = loss
      }
    }
  }

  best
}
