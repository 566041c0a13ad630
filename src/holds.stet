// Who a home is held for. It's offered to nobody until their own offers, in other chains, are sure.
part of chains

fn Draft.hold_empty_homes(edit self, register: Register) {
  proved require @is_sound(register)
  claim @places == old @places and have_same_links(@chains, old @chains)
  claim every chain in 0..@chains.size { @holds_empty_home(register, chain) }

  for chain in 0..@chains.size {
    invariant every earlier in 0..chain { @holds_empty_home(register, earlier) }

    @chains[chain].unfilled_held_for = match @chains[chain].unfilled {
      some(home) => @holds_for(register, home, none, chain, @chains[chain].is_all_accepted())
      none => []
    }
  }
}

// A free home is held for any higher priority, or for anyone if it's offered to nobody. Another is
// only held for a greater need.
fn Draft.holds_for(
  self,
  register: Register,
  home: Size,
  offered: Size?,
  chain: Size,
  is_free: Bool,
) -> List<Size> {
  proved require home < register.homes.size
  proved require if offered is some(household) { household < register.entries.size }
  proved require @places.size == register.entries.size
  claim @are_holds(register, home, offered, chain, is_free, result)

  if not is_free and register.homes[home].adaptations.is_empty() { return [] }

  var waiting = List<Size>()
  for position, entry in register.entries {
    invariant every i, other in waiting {
      other < position and every j in 0..i { waiting[j] < other }
    }

    invariant every other: Size {
      waiting.has(other)
        == (other < position and @is_held_for(register, home, offered, chain, is_free, other))
    }

    if not is_waiting_elsewhere(@places[position], chain) { continue }

    comes_first = match offered {
      some(household) if is_free => comes_before(register, position, household)
      some(household) => entry.need_rank > register.entries[household].need_rank
      none => is_free
    }

    if comes_first and is_eligible(register, entry, register.homes[home]) { waiting.push(position) }
  }

  by_priority(register, waiting)
}

// Whether an offer is in some chain other than this one, and isn't sure.
fn is_waiting_elsewhere(offer: Place?, chain: Size) -> Bool {
  offer is some(place) and place.chain != chain and not place.is_sure
}
