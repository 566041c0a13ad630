// Why the holds that holds.stet finds are the promised ones.
part of chains

// The promises about a home's holds, in terms of `places`.
spec fn Draft.are_holds(
  self,
  register: Register,
  home: Size,
  chain: Size,
  rule: HoldRule,
  held_for: [Size],
) -> Bool {
  is_in_priority_order(register, held_for) and every other: Size {
    held_for.has(other) == @is_held_for(register, home, chain, rule, other)
  }
}

spec fn Draft.is_held_for(
  self,
  register: Register,
  home: Size,
  chain: Size,
  rule: HoldRule,
  other: Size,
) -> Bool {
  may_have(register, other, home)
    and match rule {
      :higher_priority_than(household) => is_ahead(register, other, household)
      :greater_need_than(household) => has_greater_need(register, other, household)
      :anyone => true
    }
    and other < @places.size
    and is_waiting_elsewhere(@places[other], chain)
}

// A proposed link at this turn has the holds that it should.
spec fn Draft.are_offer_holds(self, register: Register, link: Link, chain: Size, at: Size) -> Bool {
  Link { home, household, held_for, .. } = link
  if chain < @chains.size and is_accepted_before(@chains[chain], at) {
    @are_holds(register, home, chain, :higher_priority_than(household), held_for)
  } else {
    @are_holds(register, home, chain, :greater_need_than(household), held_for)
  }
}

// A higher priority was offered a home first. That offer is sure, or it waits on another chain.
proof fn holds_keep_promise(draft: Draft, register: Register) {
  require draft.is_sound(register), draft.is_uncontested(register)
  claim promises.standing_offers_keep_to_need(register, draft.chains)
  claim promises.holds_are_exact(register, draft.chains)
  claim promises.holds_wait_on_earlier_offers(draft.chains)
  claim promises.greater_need_is_sure_or_held(register, draft.chains)
}

spec fn Draft.holds_empty_home(self, register: Register, chain: Size) -> Bool {
  Chain { links, unfilled, unfilled_held_for } = @chains.get(chain) else return false
  if unfilled is some(home) and is_accepted_before(@chains[chain], links.size) {
    @are_holds(register, home, chain, :anyone, unfilled_held_for)
  } else {
    unfilled_held_for.is_empty()
  }
}

// Whoever is eligible for an empty vacancy has a standing offer, or one of an earlier vacancy.
proof fn empty_homes_keep_promise(draft: Draft, register: Register) {
  require draft.is_complete(register)
  require every chain in 0..draft.chains.size { draft.holds_empty_home(register, chain) }
  claim promises.empty_homes_are_held(register, draft.chains)
  claim promises.no_vacancy_is_held(draft.chains)
}
