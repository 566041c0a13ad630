// Why recording a sure offer, or a yes to one, changes no first offer. The two drafts are compared
// a turn at a time.
part of chains

// `was` is the draft for the register `before`, and `now` is the first one for `after`.
spec data Replan { before: Register, was: Draft, after: Register, now: Draft }

spec fn Replan.is_valid(self) -> Bool {
  have_same_rules(@before, @after)
    and @was.is_complete(@before)
    and @was.is_uncontested(@before)
    and @now.is_complete(@after)
    and (every chain in @now.chains { keeps_eligible_offers(@after, chain) })
    and every household in 0..@after.entries.size { @records_no_other_offer(household) }
}

// Whatever stood is still recorded, with any yes, and all that's recorded was sure.
spec fn Replan.records_no_other_offer(self, household: Int) -> Bool {
  entry = @after.entries.get(household) else return false
  some(some(place)) = @was.places.get(household) else return entry.offered_home is none
  link = link_at(@was.chains, place.chain, place.link) else return false
  offer = entry.household.offer else return link.status == :proposed
  place.is_sure and entry.offered_home == link.home and (offer.accepted or link.status != :accepted)
}

spec fn have_same_rules(a: Register, b: Register) -> Bool {
  identical(a.homes, b.homes)
    and a.residents_first == b.residents_first
    and a.entries.size == b.entries.size
    and every household, entry in a.entries {
      entry.current_home == b.entries[household].current_home
        and entry.household.access_needs == b.entries[household].household.access_needs
        and entry.household.waiting_since == b.entries[household].household.waiting_since
        and every home in 0..a.homes.size {
          may_have(a, household, home) == may_have(b, household, home)
        }
    }
}

spec fn keeps_eligible_offers(register: Register, chain: Chain) -> Bool {
  every at in 0..=chain.links.size {
    every household, entry in register.entries {
      if is_accepted_before(chain, at)
          and home_at(chain, at) is some(home)
          and entry.offered_home == home
          and may_have(register, household, home) {
        at < chain.links.size
          and chain.links[at].household == household
          and chain.links[at].status != :proposed
      }
    }
  }
}

spec fn link_at(chains: [Chain], chain: Int, at: Int) -> Link? {
  if 0 <= chain < chains.size and 0 <= at < chains[chain].links.size {
    chains[chain].links[at]
  } else {
    none
  }
}

spec fn agree_at(a: [Chain], b: [Chain], chain: Int, at: Int) -> Bool {
  link_at(a, chain, at)?.household == link_at(b, chain, at)?.household
}

spec fn agree_before(a: [Chain], b: [Chain], chain: Int, at: Int) -> Bool {
  every c in 0..a.size {
    every l in 0..=at { (l == at and c >= chain) or agree_at(a, b, c, l) }
  }
}

proof fn vacancies_agree(register: Register, a: [Chain], b: [Chain], count: Int) {
  require start_at_vacancies(register, a), start_at_vacancies(register, b), count >= 0
  decreases count
  claim min(a.size, count) == min(b.size, count)
  claim every c in 0..min(a.size, count) { home_at(a[c], 0) == home_at(b[c], 0) }

  if count > 0 { vacancies_agree(register, a, b, count - 1) }
}

spec fn start_alike(a: [Chain], b: [Chain]) -> Bool {
  a.size == b.size and every c, chain in a { home_at(chain, 0) == home_at(b[c], 0) }
}

proof fn starts_agree(replan: Replan) {
  require replan.is_valid()
  claim start_alike(replan.was.chains, replan.now.chains)

  vacancies_agree(
    replan.before,
    replan.was.chains,
    replan.now.chains,
    replan.was.chains.size + replan.now.chains.size,
  )
}

proof fn accepted_links_stay(replan: Replan, chain: Int, at: Int) {
  require replan.is_valid(), start_alike(replan.was.chains, replan.now.chains)
  require 0 <= chain < replan.was.chains.size, 0 <= at <= replan.was.chains[chain].links.size
  require is_accepted_before(replan.was.chains[chain], at)
  decreases at
  claim at <= replan.now.chains[chain].links.size
    and is_accepted_before(replan.now.chains[chain], at)
  claim home_at(replan.now.chains[chain], at) == home_at(replan.was.chains[chain], at)

  if at > 0 {
    accepted_links_stay(replan, chain, at - 1)
    spec link = replan.was.chains[chain].links[at - 1]
    prove may_have(replan.after, link.household, link.home)
  }
}

// The household's offer is at the same place in both drafts, and now stands.
spec fn Replan.stands_in_place(self, household: Int) -> Bool {
  some(some(was)) = @was.places.get(household) else return false
  some(some(now)) = @now.places.get(household) else return false
  was.chain == now.chain and was.link == now.link and @now.is_standing(now)
}

spec fn Replan.keeps_every_offer(self) -> Bool {
  start_alike(@was.chains, @now.chains) and every household, entry in @after.entries {
    entry.offered_home is none or @stands_in_place(household)
  }
}

proof fn recorded_offer_stands(replan: Replan, household: Int) {
  require replan.is_valid(), start_alike(replan.was.chains, replan.now.chains)
  require 0 <= household < replan.after.entries.size
  claim replan.after.entries[household].offered_home is none or replan.stands_in_place(household)

  if replan.after.entries[household].offered_home is some(home)
      and replan.was.places[household] is some(place) {
    accepted_links_stay(replan, place.chain, place.link)
  }
}

// A household that's still to be placed at some turn, and is eligible, doesn't lose to a later one
// in line.
proof fn turn_is_taken(
  draft: Draft,
  register: Register,
  chain: Int,
  at: Int,
  household: Int,
  home: Int,
) {
  require draft.is_complete(register),
    0 <= chain < draft.chains.size,
    0 <= at <= draft.chains[chain].links.size
  require home_at(draft.chains[chain], at) is some(offered) and offered == home,
    may_have(register, household, home)
  require not draft.is_placed_by(draft.places[household], chain, at)
  claim link_at(draft.chains, chain, at) is some(link)
    and (link.status != :proposed or not is_ahead(register, household, link.household))
}

// If either draft has a link at this turn, both have the same home on offer.
proof fn homes_agree(replan: Replan, chain: Int, at: Int) {
  require replan.is_valid(), start_alike(replan.was.chains, replan.now.chains)
  require 0 <= chain < replan.was.chains.size, at >= 0
  require at == 0 or agree_at(replan.was.chains, replan.now.chains, chain, at - 1)
  claim if at <= replan.was.chains[chain].links.size or at <= replan.now.chains[chain].links.size {
    at <= replan.was.chains[chain].links.size
      and at <= replan.now.chains[chain].links.size
      and home_at(replan.was.chains[chain], at) == home_at(replan.now.chains[chain], at)
  }
}

// Each draft's choice was still to be placed in the other, so neither is ahead of the other.
proof fn next_turn_agrees(replan: Replan, chain: Int, at: Int) {
  require replan.is_valid(),
    replan.keeps_every_offer(),
    0 <= chain < replan.was.chains.size,
    at >= 0
  require agree_before(replan.was.chains, replan.now.chains, chain, at)
  claim agree_at(replan.was.chains, replan.now.chains, chain, at)

  Replan { before, was, after, now } = replan
  homes_agree(replan, chain, at)
  if link_at(was.chains, chain, at) is some(link) {
    if after.entries[link.household].offered_home is not none { return }

    prove link.status == :proposed
    if now.places[link.household] is some(place) { prove not now.is_standing(place) }

    turn_is_taken(now, after, chain, at, link.household, link.home)
  }

  if link_at(now.chains, chain, at) is some(link) {
    if after.entries[link.household].offered_home is not none { return }

    prove replan.records_no_other_offer(link.household)
    prove link.status == :proposed
    prove may_have(before, link.household, link.home)
    if was.places[link.household] is some(place) {
      prove not was.is_standing(place)
      prove place.link > at
        or (place.link == at and place.chain >= chain)
        or agree_at(was.chains, now.chains, place.chain, place.link)
    }

    turn_is_taken(was, before, chain, at, link.household, link.home)
  }
}

proof fn turns_agree(replan: Replan, chain: Int, at: Int) {
  require replan.is_valid(),
    replan.keeps_every_offer(),
    0 <= chain <= replan.was.chains.size,
    at >= 0
  decreases (at, chain)
  claim agree_before(replan.was.chains, replan.now.chains, chain, at)

  if chain > 0 {
    turns_agree(replan, chain - 1, at)
    next_turn_agrees(replan, chain - 1, at)
  } else if at > 0 {
    turns_agree(replan, replan.was.chains.size, at - 1)
  }
}

proof fn chain_agrees(replan: Replan, chain: Int) {
  require replan.is_valid(), replan.keeps_every_offer(), 0 <= chain < replan.was.chains.size
  claim promises.chains_have_same_first_offers(replan.was.chains[chain], replan.now.chains[chain])

  Replan { was, now, .. } = replan
  spec was_size = was.chains[chain].links.size
  spec now_size = now.chains[chain].links.size
  turns_agree(replan, 0, was_size + now_size + 1)
  prove agree_at(was.chains, now.chains, chain, min(was_size, now_size))
  prove was_size == now_size  // They agree where the shorter one ends, so both end there.
  prove every at in 0..=was_size {
    agree_at(was.chains, now.chains, chain, at)
      and home_at(was.chains[chain], at) == home_at(now.chains[chain], at)
  }
}

spec fn Draft.is_sure_of_offer(self, household: Int) -> Bool {
  @places.get(household) is some(some(place)) and place.is_sure
}

// A hold is only for a higher priority, whose offer had an earlier turn and stays sure too.
proof fn offer_stays_sure(replan: Replan, household: Int) {
  require replan.is_valid(),
    replan.keeps_every_offer(),
    promises.plans_have_same_first_offers(replan.was.chains, replan.now.chains)
  require replan.was.is_sure_of_offer(household)
  decreases (replan.now.places[household]?.link else 0, replan.now.places[household]?.chain else 0)
  claim replan.now.is_sure_of_offer(household)

  Replan { before, was, after, now } = replan
  some(place) = was.places[household] else return
  spec link = now.chains[place.chain].links[place.link]
  prove link.household == household
  accepted_links_stay(replan, place.chain, place.link)
  if link.held_for.first() is some(rival) {
    prove link.status == :proposed and link.held_for.has(rival)
    prove now.is_held_for(after, link.home, place.chain, :higher_priority_than(household), rival)
    prove may_have(before, rival, link.home) and is_ahead(before, rival, household)
    prove was.chains[place.chain].links[place.link].status == :proposed
    prove not was.is_held_for(
      before,
      link.home,
      place.chain,
      :higher_priority_than(household),
      rival,
    )
    prove was.is_sure_of_offer(rival)
    offer_stays_sure(replan, rival)
  }
}

// Even a sure offer that isn't recorded yet leaves every greater need with a sure one.
proof fn sure_offer_is_uncontested(draft: Draft, register: Register, household: Int) {
  require draft.is_sound(register),
    draft.is_uncontested(register),
    draft.is_sure_of_offer(household)
  claim draft.places[household] is some(place)
    and link_at(draft.chains, place.chain, place.link) is some(link)
    and draft.greater_needs_are_sure(register, link)
}

proof fn link_stays_uncontested(replan: Replan, chain: Int, at: Int) {
  require replan.is_valid(),
    replan.keeps_every_offer(),
    promises.plans_have_same_first_offers(replan.was.chains, replan.now.chains)
  claim if link_at(replan.now.chains, chain, at) is some(link) and link.status != :proposed {
    replan.now.greater_needs_are_sure(replan.after, link)
  }

  Replan { before, was, after, now } = replan
  link = link_at(now.chains, chain, at) else return
  if link.status == :proposed { return }

  sure_offer_is_uncontested(was, before, link.household)
  prove every rival in 0..after.entries.size {
    if may_have(after, rival, link.home) and has_greater_need(after, rival, link.household) {
      now.is_sure_of_offer(rival)
    }
  } by {
    prove may_have(before, rival, link.home) and has_greater_need(before, rival, link.household)
    offer_stays_sure(replan, rival)
  }
}

proof fn replan_changes_nothing(replan: Replan) {
  require replan.is_valid()
  claim promises.plans_have_same_first_offers(replan.was.chains, replan.now.chains)
  claim replan.now.is_uncontested(replan.after)
  claim promises.withdraws_nothing(replan.after, replan.now.chains)

  Replan { was, after, now, .. } = replan
  starts_agree(replan)
  prove every household, entry in after.entries {
    entry.offered_home is none or replan.stands_in_place(household)
  } by {
    recorded_offer_stands(replan, household)
  }

  prove every c, chain in was.chains {
    promises.chains_have_same_first_offers(chain, now.chains[c])
  } by {
    chain_agrees(replan, c)
  }

  prove every c, chain in now.chains {
    every at, link in chain.links {
      link.status == :proposed or now.greater_needs_are_sure(after, link)
    }
  } by {
    link_stays_uncontested(replan, c, at)
  }
}

proof fn first_draft_keeps_eligible_offers(draft: Draft, register: Register, offers: [Size?]) {
  require draft.is_sound(register), every chain in draft.chains { keeps_free_offers(chain, offers) }
  require has_every_eligible_offer(register, offers)
  claim every chain in draft.chains { keeps_eligible_offers(register, chain) }
}

proof fn step_records_no_other_offer(replan: Replan, planned: [Chain], link: Link) {
  require replan.was.is_sound(replan.before),
    differ_only_in_fallbacks_or_empty_holds(planned, replan.was.chains)
  require promises.withdraws_nothing(replan.before, planned), promises.is_due(planned, link)
  require promises.records_step(replan.before, replan.after, link)
  claim have_same_rules(replan.before, replan.after)
  claim every household in 0..replan.after.entries.size { replan.records_no_other_offer(household) }
}
