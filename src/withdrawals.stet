// The recorded offers that a plan doesn't keep, and why.
import ./chains { Chain, frees }
import ./priority { is_eligible }
import ./promises { has_standing_offer, is_accepted_before, is_free, may_have }
import ./register { Register }

pub table Reason | description: Str {
  not_eligible   | "not eligible"
  not_free       | "not free"
  greater_need   | "greater need"
}

// `home` is a position in the register's homes, and `household` is one in its entries.
pub data Withdrawal { home: Size, household: Size, reason: Reason }

// It names a recorded offer that doesn't stand, and no earlier reason is true of that.
pub spec fn is_explained(register: Register, chains: [Chain], withdrawal: Withdrawal) -> Bool {
  Withdrawal { home, household, reason } = withdrawal
  register.entries.get(household)?.offered_home == home
    and not has_standing_offer(chains, household)
    and match reason {
      :not_eligible => not may_have(register, household, home)
      :not_free => may_have(register, household, home) and not is_free(chains, home)
      :greater_need => may_have(register, household, home) and is_free(chains, home)
    }
}

// The reasons are read from the finished plan, since one withdrawal can leave another home not
// free.
pub fn withdrawals(register: Register, chains: [Chain]) -> List<Withdrawal> {
  claim terminates
  claim never panics

  // A recorded offer is listed just if it doesn't stand, and they're in the households' order.
  claim every household, entry in register.entries {
    (any withdrawal in result { withdrawal.household == household })
      == (entry.offered_home is not none and not has_standing_offer(chains, household))
  }

  claim every i in 1..result.size { result[i - 1].household < result[i].household }
  claim every withdrawal in result { is_explained(register, chains, withdrawal) }

  var found = List<Withdrawal>()
  for household, entry in register.entries {
    invariant every withdrawal in found {
      withdrawal.household < household and is_explained(register, chains, withdrawal)
    }

    invariant every i in 1..found.size { found[i - 1].household < found[i].household }
    invariant every earlier in 0..household {
      register.entries[earlier].offered_home is none
        or has_standing_offer(chains, earlier)
        or any withdrawal in found { withdrawal.household == earlier }
    }

    home = entry.offered_home else continue
    if chains.any(chain => keeps_offer_to(chain, household)) { continue }

    reason: Reason = if not is_eligible(register, entry, register.homes[home]) {
      :not_eligible
    } else if not chains.any(chain => frees(chain, home)) {
      :not_free
    } else {
      :greater_need
    }

    found.push(Withdrawal { home, household, reason })
  }

  found
}

fn keeps_offer_to(chain: Chain, household: Size) -> Bool {
  chain.links.any(link => link.household == household and link.status != :proposed)
}
