// Who to ask for each home if the household that's offered it says no.
part of chains

fn Draft.add_fallbacks(edit self, register: Register) {
  proved require @is_sound(register)
  claim @places == old @places and differ_only_in_fallbacks_or_empty_holds(@chains, old @chains)
  claim every at, chain in @chains { @has_fallbacks(register, at, chain.links.size) }

  for chain in 0..@chains.size {
    for link in 0..@chains[chain].links.size {
      invariant @has_fallbacks(register, chain, link)

      home = @chains[chain].links[link].home
      @chains[chain].links[link].fallback = @fallback_for(register, home, Place { chain, link })
    }
  }
}

// The next in line of those that the refusal would leave with no offer, or else a greater need.
fn Draft.fallback_for(self, register: Register, home: Size, refused: Place) -> Size? {
  proved require home < register.homes.size and @places.size == register.entries.size
  claim @is_fallback(register, home, refused, result)

  without_offer =
    next_in_line(register, home, @places.map(offer => has_no_offer_after(offer, refused)))
  if register.homes[home].adaptations.is_empty() { return without_offer }

  // An adapted home isn't given away while a greater need may yet be left with nothing.
  rank_to_beat = without_offer.map(position => register.entries[position].need_rank) else 0
  is_in_greater_need = List.filled_by(@places.size, other => {
    register.entries[other].need_rank > rank_to_beat and is_unsure_after(@places[other], refused)
  })

  next_in_line(register, home, is_in_greater_need) else without_offer
}

// Whether a household would be left with no offer if the one at `refused` were turned down by
// someone else.
fn has_no_offer_after(offer: Place?, refused: Place) -> Bool {
  place = offer else return true
  place.chain == refused.chain and place.link > refused.link
}

// Whether a household could still end up with no offer, once the moves before `refused` are going
// ahead.
fn is_unsure_after(offer: Place?, refused: Place) -> Bool {
  place = offer else return true
  if place.chain == refused.chain { place.link > refused.link } else { not place.is_sure }
}
