// What holds of a draft while it's being built. These only serve the proof of `plan`.
part of chains

spec fn Draft.is_sound(self, register: Register) -> Bool {
  @places.size == register.entries.size
    and @places_match()
    and start_at_vacancies(register, @chains)
    and (every chain in @chains { is_connected(register, chain) and stands_on_accepted(chain) })
    and every c, chain in @chains {
      every at, link in chain.links { @is_fair(register, link, c, at) }
    }
}

spec fn Draft.is_complete(self, register: Register) -> Bool {
  @is_sound(register) and every chain in 0..@chains.size { @is_finished(register, chain) }
}

// `places` says exactly where each household is in `chains`.
spec fn Draft.places_match(self) -> Bool {
  (every c, chain in @chains {
    every l, link in chain.links {
      link.household < @places.size
        and @places[link.household] is some(place)
        and place.chain == c
        and place.link == l
        and place.is_sure == promises.is_sure(chain, l)
    }
  })
    and every household, offer in @places {
      if offer is some(place) {
        place.chain < @chains.size
          and place.link < @chains[place.chain].links.size
          and @chains[place.chain].links[place.link].household == household
      }
    }
}

spec fn stands_on_accepted(chain: Chain) -> Bool {
  every at, link in chain.links { link.status == :proposed or is_accepted_before(chain, at) }
}

// The rules for the link at one turn. No later turn can break them.
spec fn Draft.is_fair(self, register: Register, link: Link, chain: Size, at: Size) -> Bool {
  may_have(register, link.household, link.home)
    and (at > 0 or link.held_for.is_empty())
    and if link.status == :proposed {
      @follows_priority(register, link, chain, at) and @are_offer_holds(register, link, chain, at)
    } else {
      link.held_for.is_empty() and promises.is_as_recorded(register, link)
    }
}

spec fn Draft.follows_priority(
  self,
  register: Register,
  link: Link,
  chain: Size,
  at: Size,
) -> Bool {
  every other, offer in @places {
    if may_have(register, other, link.home) and is_ahead(register, other, link.household) {
      @is_placed_by(offer, chain, at)
    }
  }
}

// The offer is a standing one, or its turn came before this link's.
spec fn Draft.is_placed_by(self, offer: Place?, chain: Int, at: Int) -> Bool {
  place = offer else return false
  @is_standing(place) or place.link < at or (place.link == at and place.chain < chain)
}

spec fn Draft.is_standing(self, place: Place) -> Bool {
  place.chain < @chains.size
    and place.link < @chains[place.chain].links.size
    and @chains[place.chain].links[place.link].status != :proposed
}

spec fn Draft.has_only_standing_offers(self) -> Bool {
  every chain in @chains { proposes_before(chain, 0) }
}

// The chain has no proposed offer at this round or a later one.
spec fn proposes_before(chain: Chain, round: Int) -> Bool {
  every at, link in chain.links { link.status != :proposed or at < round }
}

spec fn adds_proposal(after: Chain, before: Chain) -> Bool {
  spec size = before.links.size
  after.links.size == size + 1
    and (every at, link in before.links { after.links[at] == link })
    and after.links[size].status == :proposed
    and before.unfilled == after.links[size].home
}

// Of the homes that accepted offers lead to, just those in `offers` have a standing offer.
spec fn keeps_free_offers(chain: Chain, offers: [Size?]) -> Bool {
  (every at, link in chain.links {
    if is_accepted_before(chain, at) {
      link.home < offers.size and (link.status == :proposed) == (offers[link.home] is none)
    }
  })
    and if is_accepted_before(chain, chain.links.size) and chain.unfilled is some(home) {
      home < offers.size and offers[home] is none
    }
}

// The home at the end of a chain isn't in any link, since it's only freed once.
proof fn end_is_not_offered(draft: Draft, register: Register, chain: Size) {
  require draft.places_match(),
    start_at_vacancies(register, draft.chains),
    chain < draft.chains.size
  require every other in draft.chains { is_connected(register, other) }
  claim every other in draft.chains {
    every link in other.links { draft.chains[chain].unfilled != link.home }
  }
}

proof fn moves_keep_promise(draft: Draft, register: Register) {
  require draft.is_complete(register)
  claim promises.nothing_is_offered_twice(draft.chains)
  claim every chain in draft.chains { promises.displaces_nobody(register, chain) }
  claim promises.offers_follow_priority(register, draft.chains)
  claim promises.no_home_is_wasted(register, draft.chains)
  claim every chain in draft.chains { promises.standing_offers_are_as_recorded(register, chain) }
}

// Nobody was left who could take the home at the end of the chain, when its turn came.
spec fn Draft.is_finished(self, register: Register, chain: Int) -> Bool {
  last = @chains.get(chain) else return false
  home = last.unfilled else return true
  every household, offer in @places {
    if may_have(register, household, home) { @is_placed_by(offer, chain, last.links.size) }
  }
}

// Each link uses up a household, which is why the rounds come to an end.
spec fn Draft.no_chain_outgrows_offers(self) -> Bool {
  every chain in @chains {
    chain.links.size <= @places.count(offer => offer is not none)
  }
}
