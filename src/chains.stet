// Offers each vacant home, and then each home that those moves would free.
import ./priority { next_in_line }
import ./register { Register }

// One move. `home` is a position in the register's homes, and households are positions in its
// entries. `fallback` is who to ask if `household` says no, which cancels the chain's later links.
pub data Link { home: Size, household: Size, fallback: Size? = none }

// The first link fills a vacancy, and each later one fills the home that the one before it frees.
pub data Chain {
  links: List<Link>,
  // The home at the end that nobody could be offered. It's none if an applicant ends the chain.
  unfilled: Size?,
}

// Where a household's offer is.
data Place { chain: Size, link: Size }

// The chains before they have fallbacks, and the place of each entry's offer, if it has one.
type Draft { chains: List<Chain>, places: List<Place?> }

// Returns a chain for each vacant home, in the order that the homes are listed.
pub fn plan(register: Register) -> List<Chain> { with_fallbacks(register, first_offers(register)) }

// The chains grow in rounds, a link at a time. So the households with the highest priority get the
// offers that depend on the fewest other moves.
fn first_offers(register: Register) -> Draft {
  var draft = Draft.new(register), round = 0
  while draft.chains.any(chain => chain.links.size == round) {
    for chain in 0..draft.chains.size {
      if draft.chains[chain].links.size == round { draft.extend(register, chain) }
    }

    round += 1
  }

  draft
}

fn Draft.new(register: Register) -> Draft {
  var chains = List<Chain>()
  for position, home in register.homes {
    if home.vacant { chains.push(Chain { links: [], unfilled: position }) }
  }

  Draft { chains, places: List.filled(register.entries.size, none) }
}

// Offers the home at the end of a chain, if there is one and anyone can have it.
fn Draft.extend(edit self, register: Register, chain: Size) {
  home = @chains[chain].unfilled else return
  household =
    next_in_line(register, register.homes[home], other => @places[other] is none) else return
  @places[household] = Place { chain, link: @chains[chain].links.size }
  @chains[chain].links.push(Link { home, household })
  @chains[chain].unfilled = register.entries[household].current_home
}

// Whether a household would be left with no offer if the one at `refused` were turned down by
// someone else.
fn is_free_after(offer: Place?, refused: Place) -> Bool {
  place = offer else return true
  place.chain == refused.chain and place.link > refused.link
}

fn with_fallbacks(register: Register, draft: Draft) -> List<Chain> {
  var chains = copy draft.chains
  for chain in 0..chains.size {
    for link in 0..chains[chain].links.size {
      home = register.homes[chains[chain].links[link].home]
      chains[chain].links[link].fallback = next_in_line(
        register,
        home,
        other => is_free_after(draft.places[other], Place { chain, link }),
      )
    }
  }

  chains
}
