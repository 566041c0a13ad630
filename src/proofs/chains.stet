// Why the last steps of `plan` undo nothing that holds of the settled draft.
part of chains

// Fallbacks, and the holds on empty homes, are all that `plan` adds to the settled draft.
spec fn differ_only_in_fallbacks_or_empty_holds(a: [Chain], b: [Chain]) -> Bool {
  a.size == b.size and every c, chain in a {
    chain.unfilled == b[c].unfilled
      and chain.links.size == b[c].links.size
      and every l, link in chain.links {
        link.home == b[c].links[l].home
          and link.household == b[c].links[l].household
          and link.status == b[c].links[l].status
          and link.held_for == b[c].links[l].held_for
      }
  }
}

proof fn fallbacks_leave_draft_settled(before: Draft, after: Draft, register: Register) {
  require before.is_complete(register), before.is_uncontested(register)
  require after.places == before.places,
    differ_only_in_fallbacks_or_empty_holds(after.chains, before.chains)
  claim after.is_complete(register) and after.is_uncontested(register)
}

proof fn finished_plan_keeps_offers(before: [Chain], after: [Chain], register: Register) {
  require differ_only_in_fallbacks_or_empty_holds(after, before),
    promises.free_offers_only_give_way_to_need(register, before)
  claim promises.free_offers_only_give_way_to_need(register, after)
}
