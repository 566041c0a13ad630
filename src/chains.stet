// Offers each vacant home, and then each home that those moves would free.
import ./priority { next_in_line }
import ./register { Register }

// One move. `home` is a position in the register's homes, and `household` is one in its entries.
pub data Link { home: Size, household: Size }

// The first link fills a vacancy, and each later one fills the home that the one before it frees.
pub data Chain {
  links: List<Link>,
  // The home at the end that nobody could be offered. It's none if an applicant ends the chain.
  unfilled: Size?,
}

// Returns a chain for each vacant home, in the order that the homes are listed.
//
// The chains grow in rounds, a link at a time. So the households with the highest priority get the
// offers that depend on the fewest other moves.
pub fn plan(register: Register) -> List<Chain> {
  var chains = List<Chain>()
  for position, home in register.homes {
    if home.vacant { chains.push(Chain { links: [], unfilled: position }) }
  }

  var has_offer = List.filled(register.entries.size, false), round = 0
  while chains.any(chain => chain.links.size == round) {
    for edit chain in chains {
      if chain.links.size != round { continue }
      home = chain.unfilled else continue
      household =
        next_in_line(register, register.homes[home], other => not has_offer[other]) else continue
      has_offer[household] = true
      chain.links.push(Link { home, household })
      chain.unfilled = register.entries[household].current_home
    }

    round += 1
  }

  chains
}
