// Decides which recorded offers are withdrawn and which are put back, and reports the reasons.
//
// `offers` has, for each home, the household whose recorded offer of it is being kept. A standing
// offer is contested if it passes over an eligible household of greater need with no sure offer.
part of chains

pub table Reason | description: Str {
  not_eligible   | "not eligible"
  not_free       | "not free"
  greater_need   | "greater need"
}

// `home` is a position in the register's homes, and `household` is one in its entries.
pub data Withdrawal { home: Size, household: Size, reason: Reason }

// Plans again until no standing offer passes over a greater need. It withdraws one at a time, since
// the home that this frees may be all that's needed. Then it puts back any that needn't have gone.
fn settled_offers(register: Register) -> Draft {
  claim result.is_complete(register) and result.is_uncontested(register)
  claim promises.free_offers_only_give_way_to_need(register, result.chains)

  // If the plan that keeps every offer passes over nobody, that's the plan.
  spec first = first_offers(register, eligible_offers(register))
  claim first_offers(register, eligible_offers(register)) returns _
  claim if first.is_uncontested(register) { result == first }

  var offers = eligible_offers(register)
  loop {
    decreases offers.count(offer => offer is not none)
    invariant offers == eligible_offers(register)
      or (first_offers(register, eligible_offers(register)) returns _
        and not first.is_uncontested(register))
    invariant are_eligible_offers(register, offers) and only_give_way_to_need(register, offers)

    draft = first_offers(register, offers)
    home = draft.next_to_withdraw(register) else return put_back(register, offers, draft)
    offers[home] = none
  }
}

// For each home, the household that has a recorded offer of it, if that household is eligible.
fn eligible_offers(register: Register) -> List<Size?> {
  claim are_eligible_offers(register, result)
  claim has_every_eligible_offer(register, result)

  var offers = List<Size?>.filled(register.homes.size, none)
  for household, entry in register.entries {
    invariant are_eligible_offers(register, offers)

    home = entry.offered_home else continue
    if is_eligible(register, entry, register.homes[home]) { offers[home] = household }
  }

  offers
}

// Of several contested offers, the lowest in this order goes. The fields are compared in turn, so
// that's an unanswered offer, or else the one with the fewest standing offers after it, and then
// the first in the plan. Two offers in one chain can't tie.
data WithdrawalOrder { is_accepted: Bool, standing_after: Int, chain: Size }

WithdrawalOrder is Ordered

data Candidate { home: Size, order: WithdrawalOrder }

// Returns the home of the contested standing offer that should go first.
fn Draft.next_to_withdraw(self, register: Register) -> Size? {
  proved require @is_sound(register)
  claim (result is none) == @is_uncontested(register)
  claim if result is some(home) { @has_contested_offer(register, home) }

  var first: Candidate? = none
  for c, chain in @chains {
    invariant if first is some(candidate) {
      @has_contested_offer(register, candidate.home)
    } else {
      every earlier in 0..c { @is_uncontested_from(register, @chains[earlier], 0) }
    }

    // `is_contested` is slow. A chain's last offer would go first, so starting there saves calls.
    standing = chain.links.count(link => link.status != :proposed)
    for at, link in reverse chain.links {
      invariant if first is some(candidate) {
        @has_contested_offer(register, candidate.home)
      } else {
        @is_uncontested_from(register, chain, at)
          and every earlier in 0..c { @is_uncontested_from(register, @chains[earlier], 0) }
      }

      if link.status == :proposed { continue }

      order = WithdrawalOrder {
        is_accepted: link.status == :accepted,
        standing_after: standing - at - 1,
        chain: c,
      }

      if first is some(candidate) and candidate.order < order { continue }
      if @is_contested(register, link) { first = Candidate { home: link.home, order } }
    }
  }

  first?.home
}

// Whether an eligible household of greater need than the link's has no sure offer.
fn Draft.is_contested(self, register: Register, link: Link) -> Bool {
  proved require link.home < register.homes.size and link.household < register.entries.size
  proved require @places.size == register.entries.size
  claim result == not @greater_needs_are_sure(register, link)

  if register.homes[link.home].adaptations.is_empty() { return false }

  for position, entry in register.entries {
    if entry.need_rank > register.entries[link.household].need_rank
        and not (@places[position] is some(place) and place.is_sure)
        and is_eligible(register, entry, register.homes[link.home]) {
      return true
    }
  }

  false
}

// Puts back withdrawn offers until none can return. Each that returns may make room for one that
// couldn't, so the search starts again from the first household.
fn put_back(register: Register, take kept: List<Size?>, take settled: Draft) -> Draft {
  proved require are_eligible_offers(register, kept) and only_give_way_to_need(register, kept)
  proved require settled.is_settled(register, kept)
  claim result.is_complete(register) and result.is_uncontested(register)
  claim promises.free_offers_only_give_way_to_need(register, result.chains)
  claim if has_every_eligible_offer(register, kept) { result == settled }

  var offers = kept, draft = settled, household = 0
  while household < register.entries.size {
    decreases (offers.count(offer => offer is none), register.entries.size - household)
    invariant are_eligible_offers(register, offers) and only_give_way_to_need(register, offers)
    invariant draft.is_settled(register, offers)

    if register.entries[household].offered_home is some(home)
        and offers[home] is none
        and reason_for(register, draft.chains, household, home) == :greater_need {
      // Later offers that fell only because this one did are still in `offers`, so they return too.
      offers[home] = household
      if uncontested_plan(register, offers, Link { home, household }) is some(trial) {
        draft = trial
        household = 0
        continue
      }

      offers[home] = none
    }

    household += 1
  }

  draft
}

// The plan for these offers, which include one that's returning, if none of them would have to go.
fn uncontested_plan(register: Register, offers: [Size?], returning: Link) -> Draft? {
  proved require are_eligible_offers(register, offers)
  proved require returning.home < register.homes.size
    and returning.household < register.entries.size
  claim if result is some(draft) { draft.is_settled(register, offers) }

  // Planning is slow, and this is tried many times. Each greater need with no standing offer has to
  // get a free home to be sure, so there's no use in planning if too few of those would suit them.
  standing = standing_offers(register, offers)
  var in_need = List<read Entry>()
  for position, entry in register.entries {
    if entry.need_rank > register.entries[returning.household].need_rank
        and standing.places[position] is none
        and is_eligible(register, entry, register.homes[returning.home]) {
      in_need.push(entry)
    }
  }

  usable_homes = standing.chains.count(chain => {
    chain.is_all_accepted()
      and chain.unfilled is some(home)
      and in_need.any(entry => is_eligible(register, entry, register.homes[home]))
  })

  if usable_homes < in_need.size { return none }

  draft = first_offers(register, offers)
  if draft.next_to_withdraw(register) is none { draft } else { none }
}

// It names a recorded offer that doesn't stand, with the right reason.
pub spec fn is_explained(register: Register, chains: [Chain], withdrawal: Withdrawal) -> Bool {
  register.entries.get(withdrawal.household)?.offered_home == withdrawal.home
    and not has_standing_offer(chains, withdrawal.household)
    and is_first_reason(register, chains, withdrawal)
}

// Its reason is true, and no earlier one is.
pub spec fn is_first_reason(register: Register, chains: [Chain], withdrawal: Withdrawal) -> Bool {
  Withdrawal { home, household, reason } = withdrawal
  match reason {
    :not_eligible => not may_have(register, household, home)
    :not_free => may_have(register, household, home) and not promises.is_free(chains, home)
    :greater_need => may_have(register, household, home) and promises.is_free(chains, home)
  }
}

// The reasons are read from the finished plan, since one withdrawal can leave another home not
// free.
pub fn withdrawals(register: Register, chains: [Chain]) -> List<Withdrawal> {
  claim terminates
  claim never panics

  // A recorded offer is listed just if it doesn't stand, and they're in the households' order.
  claim every household, entry in register.entries {
    (any withdrawal in result { withdrawal.household == household })
      == (entry.offered_home is not none and not has_standing_offer(chains, household))
  }

  claim every i in 1..result.size { result[i - 1].household < result[i].household }
  claim every withdrawal in result { is_explained(register, chains, withdrawal) }

  var found = List<Withdrawal>()
  for household, entry in register.entries {
    invariant every withdrawal in found {
      withdrawal.household < household and is_explained(register, chains, withdrawal)
    }

    home = entry.offered_home else continue
    if chains.any(chain => keeps_offer_to(chain, household)) { continue }

    reason = reason_for(register, chains, household, home)
    found.push(Withdrawal { home, household, reason })
  }

  found
}

// The first reason that's true of a recorded offer that these chains don't keep.
fn reason_for(register: Register, chains: [Chain], household: Size, home: Size) -> Reason {
  proved require household < register.entries.size and home < register.homes.size
  claim is_first_reason(register, chains, Withdrawal { home, household, reason: result })

  if not is_eligible(register, register.entries[household], register.homes[home]) {
    :not_eligible
  } else if not chains.any(chain => frees(chain, home)) {
    :not_free
  } else {
    :greater_need
  }
}

fn keeps_offer_to(chain: Chain, household: Size) -> Bool {
  chain.links.any(link => link.household == household and link.status != :proposed)
}

// Whether the home is the chain's vacancy, or is reached from it by accepted offers alone.
fn frees(chain: Chain, home: Size) -> Bool {
  claim result == promises.is_free([chain], home)

  for link in chain.links {
    if link.home == home { return true }
    if link.status != :accepted { return false }
  }

  chain.unfilled == home
}
