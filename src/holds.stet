// Who a home is held for. It's offered to nobody until their own offers, in other chains, are sure.
part of chains

// Which households a home is held for, of those that are eligible and waiting on another chain.
type HoldRule =
  | higher_priority_than(household: Size)  // The home is free, and is proposed to this household.
  | greater_need_than(household: Size)     // The home is proposed to it, but isn't free yet.
  | anyone                                 // The home is free, and is left empty.

// The holds on the home at the end of a chain, if it's proposed to this household.
fn Draft.holds_for_offer(
  self,
  register: Register,
  home: Size,
  chain: Size,
  household: Size,
) -> List<Size> {
  proved require home < register.homes.size and household < register.entries.size
  proved require chain < @chains.size and @is_sound(register)
  claim @are_offer_holds(
    register,
    Link { home, household, held_for: result },
    chain,
    @chains[chain].links.size,
  )

  if @chains[chain].is_all_accepted() {
    @holds_under(register, home, chain, :higher_priority_than(household))
  } else if register.homes[home].adaptations.is_empty() {
    []  // Nobody with an access need is eligible, so this saves a search.
  } else {
    @holds_under(register, home, chain, :greater_need_than(household))
  }
}

// A home that's left empty is only held if it's free.
fn Draft.hold_empty_homes(edit self, register: Register) {
  proved require @is_sound(register)
  claim @places == old @places and @chains.size == old @chains.size
  claim every at, chain in @chains {
    chain.links == (old @chains)[at].links and chain.unfilled == (old @chains)[at].unfilled
  }

  claim every chain in 0..@chains.size { @holds_empty_home(register, chain) }

  for chain in 0..@chains.size {
    invariant every earlier in 0..chain { @holds_empty_home(register, earlier) }

    @chains[chain].unfilled_held_for = match @chains[chain].unfilled {
      some(home) if @chains[chain].is_all_accepted() => @holds_under(register, home, chain, :anyone)
      else => []
    }
  }
}

// The households that a rule holds the home for, in order of priority.
fn Draft.holds_under(
  self,
  register: Register,
  home: Size,
  chain: Size,
  rule: HoldRule,
) -> List<Size> {
  proved require home < register.homes.size and @places.size == register.entries.size
  proved require if rule is :higher_priority_than(household) | :greater_need_than(household) {
    household < register.entries.size
  }

  claim @are_holds(register, home, chain, rule, result)

  var waiting = List<Size>()
  for position, entry in register.entries {
    invariant every i, other in waiting {
      other < position and every j in 0..i { waiting[j] < other }
    }

    invariant every other: Size {
      waiting.has(other) == (other < position and @is_held_for(register, home, chain, rule, other))
    }

    if not is_waiting_elsewhere(@places[position], chain) { continue }

    is_covered = match rule {
      :higher_priority_than(household) => comes_before(register, position, household)
      :greater_need_than(household) => entry.need_rank > register.entries[household].need_rank
      :anyone => true
    }

    if is_covered and is_eligible(register, entry, register.homes[home]) { waiting.push(position) }
  }

  by_priority(register, waiting)
}

// Whether an offer is in some chain other than this one, and isn't sure.
fn is_waiting_elsewhere(offer: Place?, chain: Size) -> Bool {
  offer is some(place) and place.chain != chain and not place.is_sure
}
