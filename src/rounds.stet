// Drafts the first offers, for a given set of recorded offers to keep.
part of chains

// Where a household's offer is, and whether it can count on it.
data Place { chain: Size, link: Size, is_sure: Bool = false }

// The chains so far, and the place of each entry's offer, if it has one.
type Draft { chains: List<Chain>, places: List<Place?> }

// The chains grow in rounds, a link at a time. So the households with the highest priority get the
// offers that depend on the fewest other moves. The standing offers go in beforehand, which keeps
// their households from any other, and a chain then sits out the rounds that they've taken.
fn first_offers(register: Register, offers: [Size?]) -> Draft {
  proved require are_eligible_offers(register, offers)
  claim result.is_complete(register)
  claim every chain in result.chains { keeps_free_offers(chain, offers) }

  var draft = standing_offers(register, offers), round = 0
  while draft.chains.any(chain => chain.links.size >= round) {
    decreases register.entries.size - round

    // The offers so far keep every rule, so only the ends of the chains are still open.
    invariant draft.is_sound(register)

    // A chain that has fallen behind the round is finished, since offers are never taken back.
    invariant every at, chain in draft.chains {
      proposes_before(chain, round)
        and (chain.links.size >= round or draft.is_finished(register, at))
    }

    for chain in 0..draft.chains.size {
      invariant draft.is_sound(register) and draft.no_chain_outgrows_offers()
      invariant every other in draft.chains { keeps_free_offers(other, offers) }
      invariant every at, other in draft.chains {
        spec due = if at < chain { round + 1 } else { round }
        proposes_before(other, due) and (other.links.size >= due or draft.is_finished(register, at))
      }

      if draft.chains[chain].links.size == round { draft.extend(register, chain) }
    }

    round += 1
  }

  draft
}

// The chains as far as their standing offers go.
fn standing_offers(register: Register, offers: [Size?]) -> Draft {
  proved require are_eligible_offers(register, offers)
  claim result.is_sound(register) and result.no_chain_outgrows_offers()
  claim result.has_only_standing_offers()
  claim every chain in result.chains { keeps_free_offers(chain, offers) }

  var draft = Draft.new(register)
  for chain in 0..draft.chains.size {
    invariant every at, other in draft.chains {
      if at < chain { keeps_free_offers(other, offers) } else { other.links.is_empty() }
    }

    draft.add_standing_offers(register, offers, chain)
  }

  draft
}

fn Draft.new(register: Register) -> Draft {
  claim result.is_sound(register)
  claim every chain in result.chains { chain.links.is_empty() }

  var chains = List<Chain>()
  for position, home in register.homes {
    if home.vacant { chains.push(Chain { links: [], unfilled: position }) }
  }

  Draft { chains, places: List.filled(register.entries.size, none) }
}

// Follows recorded offers from a vacancy. Only one that's accepted frees a home for the next.
fn Draft.add_standing_offers(edit self, register: Register, offers: [Size?], chain: Size) {
  proved require chain < @chains.size and @chains[chain].links.is_empty()
  proved require @is_sound(register) and @no_chain_outgrows_offers() and @has_only_standing_offers()
  proved require are_eligible_offers(register, offers)
  claim @is_sound(register) and @no_chain_outgrows_offers() and @has_only_standing_offers()
  claim @chains.size == old @chains.size and keeps_free_offers(@chains[chain], offers)
  claim every at, other in @chains { at == chain or other == (old @chains)[at] }

  while @chains[chain].unfilled is some(home) and offers[home] is some(household) {
    decreases register.entries.size - @chains[chain].links.size
    invariant @is_sound(register) and @no_chain_outgrows_offers() and @has_only_standing_offers()
    invariant every link in @chains[chain].links {
      link.status == :accepted and link.home < offers.size and offers[link.home] is not none
    }

    proof end_is_not_offered(self, register, chain)
    prove @places[household] is none
    is_accepted = register.entries[household].household.offer is some(offer) and offer.accepted
    status: Status = if is_accepted { :accepted } else { :unanswered }
    @add_link(register, chain, Link { home, household, status })
    if not is_accepted { return }
  }
}

// Offers the home at the end of a chain, if there is one and anyone can have it.
fn Draft.extend(edit self, register: Register, chain: Size) {
  proved require chain < @chains.size and @is_sound(register)
  proved require every at, other in @chains {
    proposes_before(other, @chains[chain].links.size + Int(at < chain))
  }

  claim @is_sound(register) and @chains.size == old @chains.size
  claim if (old self).no_chain_outgrows_offers() { @no_chain_outgrows_offers() }
  claim every at, other in @chains { at == chain or other == (old @chains)[at] }
  claim every at, place in old @places { place is none or @places[at] == place }
  claim adds_proposal(@chains[chain], (old @chains)[chain])
    or (@chains[chain] == (old @chains)[chain] and @is_finished(register, chain))

  home = @chains[chain].unfilled else return
  household = next_in_line(register, home, @places.map(offer => offer is none)) else return

  // Each higher priority that's eligible already has its offer, so later turns can't change the
  // holds.
  held_for = @holds_for_offer(register, home, chain, household)
  @add_link(register, chain, Link { home, household, held_for })
}

fn Draft.add_link(edit self, register: Register, chain: Size, take link: Link) {
  proved require chain < @chains.size and @is_sound(register)
  proved require link.household < @places.size and @places[link.household] is none
  proved require @chains[chain].unfilled == link.home
  proved require @is_fair(register, link, chain, @chains[chain].links.size)
  proved require link.status == :proposed
    or is_accepted_before(@chains[chain], @chains[chain].links.size)
  claim @is_sound(register) and @chains.size == old @chains.size
  claim if (old self).no_chain_outgrows_offers() { @no_chain_outgrows_offers() }
  claim every at, other in @chains { at == chain or other == (old @chains)[at] }
  claim every at, place in old @places { place is none or @places[at] == place }
  claim @chains[chain].links == (old @chains)[chain].links + [link]

  is_sure = link.held_for.is_empty() and @chains[chain].is_all_accepted()
  @places[link.household] = Place { chain, link: @chains[chain].links.size, is_sure }
  @chains[chain].unfilled = register.entries[link.household].current_home
  @chains[chain].links.push(link)
}

// If so, the home at its end is free.
fn Chain.is_all_accepted(self) -> Bool {
  proved require stands_on_accepted(self)
  claim result == is_accepted_before(self, @links.size)

  // An offer only stands after accepted ones, so the last speaks for them all.
  last = @links.last() else return true
  last.status == :accepted
}
