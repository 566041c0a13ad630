// Why the fallbacks that fallbacks.stet chooses are the promised ones.
part of chains

// The first `count` links of the chain have their fallbacks.
spec fn Draft.has_fallbacks(self, register: Register, chain: Size, count: Int) -> Bool {
  chain < @chains.size and every at, link in @chains[chain].links {
    if at < count {
      @is_fallback(register, link.home, Place { chain, link: at }, link.fallback)
    }
  }
}

// The promises about a link's fallback, in terms of `places`.
spec fn Draft.is_fallback(
  self,
  register: Register,
  home: Size,
  refused: Place,
  choice: Size?,
) -> Bool {
  (if choice is some(fallback) {
    may_have(register, fallback, home)
      and fallback < @places.size
      and (has_no_offer_after(@places[fallback], refused)
        or @is_first_in_need(register, home, refused, fallback))
  })
    and every other, offer in @places {
      if may_have(register, other, home) {
        (if has_no_offer_after(offer, refused) {
          choice is some(fallback) and not is_ahead(register, other, fallback)
        })
          and if is_unsure_after(offer, refused) and needs_adaptations_of(register, other, home) {
            choice is some(fallback)
              and needs_adaptations_of(register, fallback, home)
              and not has_greater_need(register, other, fallback)
          }
      }
    }
}

spec fn Draft.is_first_in_need(
  self,
  register: Register,
  home: Size,
  refused: Place,
  household: Size,
) -> Bool {
  household < @places.size
    and is_unsure_after(@places[household], refused)
    and needs_adaptations_of(register, household, home)
    and every other, offer in @places {
      if may_have(register, other, home) and is_unsure_after(offer, refused) {
        not is_ahead(register, other, household)
          and if has_no_offer_after(offer, refused) { has_greater_need(register, household, other) }
      }
    }
}

// What the planner reads from each household's place is what the promise reads from the chains.
proof fn fallbacks_keep_promise(draft: Draft, register: Register) {
  require draft.places_match(), draft.places.size == register.entries.size
  require every at, chain in draft.chains { draft.has_fallbacks(register, at, chain.links.size) }
  claim promises.fallbacks_are_next_in_line(register, draft.chains)
  claim promises.fallbacks_keep_to_greatest_need(register, draft.chains)
}

// A household that needs the home's adaptations has a greater need than any that doesn't.
proof fn adapted_homes_keep_promise(draft: Draft, register: Register) {
  require draft.is_sound(register), draft.is_uncontested(register)
  require every at, chain in draft.chains { draft.has_fallbacks(register, at, chain.links.size) }
  claim promises.adapted_homes_go_to_need(register, draft.chains)

  promises.need_comes_first(register)
}
