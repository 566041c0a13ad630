// The recorded offers that a plan doesn't keep, and why.
import ./chains { Chain }
import ./priority { is_eligible }
import ./register { Register }

pub table Reason | description: Str {
  not_eligible   | "not eligible"
  not_free       | "not free"
  greater_need   | "greater need"
}

// `home` is a position in the register's homes, and `household` is one in its entries.
pub data Withdrawal { home: Size, household: Size, reason: Reason }

// The reasons are read from the finished plan, since one withdrawal can leave another home not
// free.
pub fn withdrawals(register: Register, chains: [Chain]) -> List<Withdrawal> {
  var found = List<Withdrawal>()
  for household, entry in register.entries {
    home = entry.offered_home else continue
    if chains.any(chain => keeps_offer_to(chain, household)) { continue }

    reason: Reason = if not is_eligible(register, entry, register.homes[home]) {
      :not_eligible
    } else if not chains.any(chain => frees(chain, home)) {
      :not_free
    } else {
      :greater_need
    }

    found.push(Withdrawal { home, household, reason })
  }

  found
}

fn keeps_offer_to(chain: Chain, household: Size) -> Bool {
  chain.links.any(link => link.household == household and link.status != :proposed)
}

// Whether the home is the chain's vacancy, or is reached from it by accepted offers alone.
fn frees(chain: Chain, home: Size) -> Bool {
  for link in chain.links {
    if link.home == home { return true }
    if link.status != :accepted { return false }
  }

  chain.unfilled == home
}
