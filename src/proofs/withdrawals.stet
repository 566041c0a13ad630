// What holds of the recorded offers while withdrawals.stet settles them.
part of chains

spec fn are_eligible_offers(register: Register, offers: [Size?]) -> Bool {
  offers.size == register.homes.size and every home, offer in offers {
    if offer is some(household) {
      may_have(register, household, home) and register.entries[household].offered_home == home
    }
  }
}

spec fn has_every_eligible_offer(register: Register, offers: [Size?]) -> Bool {
  every household, entry in register.entries {
    if entry.offered_home is some(home) and may_have(register, household, home) {
      home < offers.size and offers[home] == household
    }
  }
}

spec fn only_give_way_to_need(register: Register, offers: [Size?]) -> Bool {
  every household, entry in register.entries {
    if entry.offered_home is some(home) and may_have(register, household, home) {
      (home < offers.size and offers[home] == household)
        or promises.is_wanted_by_greater_need(register, household, home)
    }
  }
}

spec fn Draft.greater_needs_are_sure(self, register: Register, link: Link) -> Bool {
  every other, offer in @places {
    if may_have(register, other, link.home) and has_greater_need(register, other, link.household) {
      offer is some(place) and place.is_sure
    }
  }
}

spec fn Draft.is_uncontested(self, register: Register) -> Bool {
  every chain in @chains {
    every link in chain.links {
      link.status == :proposed or @greater_needs_are_sure(register, link)
    }
  }
}

spec fn Draft.is_uncontested_from(self, register: Register, chain: Chain, from: Int) -> Bool {
  every at, link in chain.links {
    at < from or link.status == :proposed or @greater_needs_are_sure(register, link)
  }
}

spec fn Draft.has_contested_offer(self, register: Register, home: Size) -> Bool {
  any chain in @chains {
    any link in chain.links {
      link.home == home and link.status != :proposed and not @greater_needs_are_sure(register, link)
    }
  }
}

// The draft is the plan for these offers, and none of them has to go.
spec fn Draft.is_settled(self, register: Register, offers: [Size?]) -> Bool {
  @is_complete(register)
    and @is_uncontested(register)
    and every chain in @chains { keeps_free_offers(chain, offers) }
}
