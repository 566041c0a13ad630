// The words that the planner's claims use. They're written apart from the code that they judge.
// A household is a position in the register's entries, and a home is one in its homes.
import ./chains { Chain, Link, Status }
import ./records { Household }
import ./register { Entry, Register }

pub spec fn meets_needs(register: Register, household: Int, home: Int) -> Bool {
  entry = register.entries.get(household) else return false
  offered = register.homes.get(home) else return false
  offered.bedrooms >= entry.bedrooms.size
    and offered.monthly_cost <= entry.household.max_monthly_cost
    and every need in entry.household.access_needs { offered.adaptations.has(need) }
}

// The household is eligible for the home.
pub spec fn may_have(register: Register, household: Int, home: Int) -> Bool {
  entry = register.entries.get(household) else return false
  offered = register.homes.get(home) else return false
  meets_needs(register, household, home)
    and not entry.household.declined.has(offered.id)
    and if register.max_spare_bedrooms is some(spare) {
      offered.bedrooms <= entry.bedrooms.size + spare
    }
}

// From the greatest access need to the least, the first that only one of them has decides.
pub spec fn has_greater_need(register: Register, household: Int, rival: Int) -> Bool {
  a = register.entries.get(household)?.household.access_needs else return false
  b = register.entries.get(rival)?.household.access_needs else return false
  if a.has(:hoist) != b.has(:hoist) { return a.has(:hoist) }
  if a.has(:wheelchair) != b.has(:wheelchair) { return a.has(:wheelchair) }
  if a.has(:level_shower) != b.has(:level_shower) { return a.has(:level_shower) }
  if a.has(:sensory) != b.has(:sensory) { return a.has(:sensory) }
  a.has(:step_free) and not b.has(:step_free)
}

// The trust puts its residents first, and the household is one while its rival is an applicant.
pub spec fn is_preferred_resident(register: Register, household: Int, rival: Int) -> Bool {
  a = register.entries.get(household)?.household else return false
  b = register.entries.get(rival)?.household else return false
  register.residents_first and a.lives_in is not none and b.lives_in is none
}

// A tie goes to the earlier listing.
pub spec fn has_waited_longer(register: Register, household: Int, rival: Int) -> Bool {
  a = register.entries.get(household)?.household else return false
  b = register.entries.get(rival)?.household else return false
  a.waiting_since < b.waiting_since or (a.waiting_since == b.waiting_since and household < rival)
}

// The greater need comes first, then a resident if the trust says so, and then the longer wait.
pub spec fn is_ahead(register: Register, household: Int, rival: Int) -> Bool {
  has_greater_need(register, household, rival)
    or (not has_greater_need(register, rival, household)
      and (is_preferred_resident(register, household, rival)
        or (not is_preferred_resident(register, rival, household)
          and has_waited_longer(register, household, rival))))
}

// Without the setting, priority goes by need, waiting date and listing alone.
pub proof fn residence_only_counts_if_asked(register: Register) {
  claim if not register.residents_first {
    every a, first in register.entries {
      every b, second in register.entries {
        spec since = first.household.waiting_since
        spec rival_since = second.household.waiting_since
        is_ahead(register, a, b)
          == (has_greater_need(register, a, b)
            or (not has_greater_need(register, b, a)
              and (since < rival_since or (since == rival_since and a < b))))
      }
    }
  }
}

pub spec fn is_in_priority_order(register: Register, households: [Size]) -> Bool {
  every i in 0..households.size {
    every j in 0..i { is_ahead(register, households[j], households[i]) }
  }
}

// The home that's on offer at a link, or just past the last link.
pub spec fn home_at(chain: Chain, link: Int) -> Size? {
  if chain.links.get(link) is some(move) { move.home } else { chain.unfilled }
}

// Each chain starts at a vacant home, and each vacant home starts one, in the order listed.
pub spec fn start_at_vacancies(register: Register, chains: [Chain]) -> Bool {
  (every chain in chains {
    home_at(chain, 0) is some(home) and home < register.homes.size and register.homes[home].vacant
  })
    and (every c in 0..chains.size {
      every d in 0..c {
        home_at(chains[d], 0) is some(earlier)
          and home_at(chains[c], 0) is some(later)
          and earlier < later
      }
    })
    and every at, home in register.homes {
      if home.vacant {
        any chain in chains { home_at(chain, 0) == at }
      }
    }
}

// What comes after each link is the home that its household leaves, or nothing if it leaves none.
pub spec fn is_connected(register: Register, chain: Chain) -> Bool {
  every at, link in chain.links {
    link.household < register.entries.size
      and home_at(chain, at + 1) == register.entries[link.household].current_home
  }
}

// Whether the household has a first offer at this link of some chain, or at an earlier one.
pub spec fn has_offer_by(chains: [Chain], household: Int, last_link: Int) -> Bool {
  any chain in chains {
    any at, link in chain.links { at <= last_link and link.household == household }
  }
}

pub spec fn has_offer(chains: [Chain], household: Int) -> Bool {
  any chain in chains {
    any link in chain.links { link.household == household }
  }
}

pub spec fn has_standing_offer(chains: [Chain], household: Int) -> Bool {
  any chain in chains {
    any link in chain.links { link.household == household and link.status != :proposed }
  }
}

pub spec fn is_accepted_before(chain: Chain, link: Int) -> Bool {
  every at, earlier in chain.links { at >= link or earlier.status == :accepted }
}

// Staff recorded this offer, with this answer.
pub spec fn is_as_recorded(register: Register, link: Link) -> Bool {
  entry = register.entries.get(link.household) else return false
  offer = entry.household.offer else return false
  entry.offered_home == link.home
    and link.status == if offer.accepted { Status.accepted } else { Status.unanswered }
}

// A link only stands if it was recorded, and accepted offers lead to its home from the vacancy.
pub spec fn standing_offers_are_as_recorded(register: Register, chain: Chain) -> Bool {
  every at, link in chain.links {
    link.status == :proposed or (is_as_recorded(register, link) and is_accepted_before(chain, at))
  }
}

// Whether the household has a first offer that isn't one of those after this link in its chain.
pub spec fn is_committed(chains: [Chain], household: Int, chain: Int, link: Int) -> Bool {
  any c, other in chains {
    any l, move in other.links { move.household == household and (c != chain or l <= link) }
  }
}

// A standing offer is sure. So is any other whose home isn't held, if the links before it are
// accepted.
pub spec fn is_sure(chain: Chain, link: Int) -> Bool {
  move = chain.links.get(link) else return false
  move.status != :proposed or (move.held_for.is_empty() and is_accepted_before(chain, link))
}

pub spec fn has_sure_offer(chains: [Chain], household: Int) -> Bool {
  any chain in chains {
    any l, move in chain.links { move.household == household and is_sure(chain, l) }
  }
}

// Whether the household has had an offer that's safe from a refusal at this link: a sure one in
// another chain, or one that's no later in this chain.
pub spec fn has_safe_offer(chains: [Chain], household: Int, chain: Int, link: Int) -> Bool {
  any c, other in chains {
    any l, move in other.links {
      move.household == household and if c == chain { l <= link } else { is_sure(other, l) }
    }
  }
}

pub spec fn needs_adaptations_of(register: Register, household: Int, home: Int) -> Bool {
  entry = register.entries.get(household) else return false
  offered = register.homes.get(home) else return false
  any need in entry.household.access_needs { offered.adaptations.has(need) }
}

// This is why following priority gives an adapted home to a household that needs it.
pub proof fn need_comes_first(register: Register) {
  claim every home in 0..register.homes.size {
    every a in 0..register.entries.size {
      every b in 0..register.entries.size {
        if needs_adaptations_of(register, a, home)
            and may_have(register, b, home)
            and not needs_adaptations_of(register, b, home) {
          has_greater_need(register, a, b) and is_ahead(register, a, b)
        }
      }
    }
  }
}

pub spec fn nothing_is_offered_twice(chains: [Chain]) -> Bool {
  every c, chain in chains {
    every d, other in chains {
      every i, a in chain.links {
        every j, b in other.links {
          (c == d and i == j) or (a.home != b.home and a.household != b.household)
        }
      }
    }
  }
}

// Anyone who lives in an offered home moves to another at the link before.
pub spec fn displaces_nobody(register: Register, chain: Chain) -> Bool {
  every at, link in chain.links {
    every household, entry in register.entries {
      if entry.current_home == link.home { at > 0 and chain.links[at - 1].household == household }
    }
  }
}

pub spec fn offers_meet_needs(register: Register, chain: Chain) -> Bool {
  every link in chain.links {
    may_have(register, link.household, link.home)
      and if link.fallback is some(fallback) { may_have(register, fallback, link.home) }
  }
}

// An eligible household that needs a home's adaptations is only passed over for one that doesn't if
// it has been offered another home. A fallback only passes it over if that offer is safe.
pub spec fn adapted_homes_go_to_need(register: Register, chains: [Chain]) -> Bool {
  every c, chain in chains {
    every at, link in chain.links {
      every household in 0..register.entries.size {
        if may_have(register, household, link.home)
            and needs_adaptations_of(register, household, link.home) {
          (needs_adaptations_of(register, link.household, link.home)
              or has_offer_by(chains, household, at)
              or has_sure_offer(chains, household))
            and (has_safe_offer(chains, household, c, at)
              or (link.fallback is some(fallback)
                and needs_adaptations_of(register, fallback, link.home)))
        }
      }
    }
  }
}

// A first offer only passes over an eligible household of greater need if that one has a sure
// offer or an earlier one in this chain, or the home is held for it.
pub spec fn greater_need_is_sure_or_held(register: Register, chains: [Chain]) -> Bool {
  every c, chain in chains {
    every at, link in chain.links {
      every household in 0..register.entries.size {
        if may_have(register, household, link.home)
            and has_greater_need(register, household, link.household) {
          has_sure_offer(chains, household)
            or has_safe_offer(chains, household, c, at)
            or link.held_for.has(household)
        }
      }
    }
  }
}

// A standing offer only passes over an eligible household of greater need if that one has a sure
// offer.
pub spec fn standing_offers_keep_to_need(register: Register, chains: [Chain]) -> Bool {
  every chain in chains {
    every link in chain.links {
      every household in 0..register.entries.size {
        if link.status != :proposed
            and may_have(register, household, link.home)
            and has_greater_need(register, household, link.household) {
          has_sure_offer(chains, household)
        }
      }
    }
  }
}

// A fallback only passes over an eligible household of greater need if that one has a safe offer.
pub spec fn fallbacks_keep_to_greatest_need(register: Register, chains: [Chain]) -> Bool {
  every c, chain in chains {
    every at, link in chain.links {
      every household in 0..register.entries.size {
        if may_have(register, household, link.home)
            and link.fallback is some(fallback)
            and has_greater_need(register, household, fallback) {
          has_safe_offer(chains, household, c, at)
        }
      }
    }
  }
}

// Whoever a proposed offer passes over has a standing offer, or one that depends on no more moves.
pub spec fn offers_follow_priority(register: Register, chains: [Chain]) -> Bool {
  every chain in chains {
    every at, link in chain.links {
      every household in 0..register.entries.size {
        if link.status == :proposed
            and may_have(register, household, link.home)
            and is_ahead(register, household, link.household) {
          has_offer_by(chains, household, at) or has_standing_offer(chains, household)
        }
      }
    }
  }
}

pub spec fn no_home_is_wasted(register: Register, chains: [Chain]) -> Bool {
  every chain in chains {
    every household in 0..register.entries.size {
      if chain.unfilled is some(home) and may_have(register, household, home) {
        has_offer(chains, household)
      }
    }
  }
}

// The household is the first in line of those with no safe offer. It needs the home's adaptations,
// and has a greater need than any that a refusal at this link would leave with no offer.
pub spec fn is_first_in_need(
  register: Register,
  chains: [Chain],
  household: Int,
  home: Int,
  chain: Int,
  link: Int,
) -> Bool {
  needs_adaptations_of(register, household, home)
    and not has_safe_offer(chains, household, chain, link)
    and every rival in 0..register.entries.size {
      if may_have(register, rival, home) and not has_safe_offer(chains, rival, chain, link) {
        not is_ahead(register, rival, household)
          and (is_committed(chains, rival, chain, link)
            or has_greater_need(register, household, rival))
      }
    }
}

// A fallback is the first in line of the eligible households that a refusal would leave with no
// offer. It only comes from another chain to keep an adapted home for a greater need.
pub spec fn fallbacks_are_next_in_line(register: Register, chains: [Chain]) -> Bool {
  every c, chain in chains {
    every at, link in chain.links {
      (if link.fallback is some(fallback) {
        not is_committed(chains, fallback, c, at)
          or is_first_in_need(register, chains, fallback, link.home, c, at)
      })
        and every household in 0..register.entries.size {
          if may_have(register, household, link.home)
              and not is_committed(chains, household, c, at) {
            link.fallback is some(fallback) and not is_ahead(register, household, fallback)
          }
        }
    }
  }
}

// The household lives in one of the trust's homes. Its rival doesn't, and has no greater need.
pub spec fn is_resident_with_no_less_need(register: Register, household: Int, rival: Int) -> Bool {
  a = register.entries.get(household) else return false
  b = register.entries.get(rival) else return false
  a.current_home is not none
    and b.current_home is none
    and not has_greater_need(register, rival, household)
}

// Whatever the waiting dates, an eligible resident only sees a home proposed to an applicant of no
// greater need, or fall back to one, if it has an offer of its own.
pub spec fn no_resident_loses_to_a_date(register: Register, chains: [Chain]) -> Bool {
  every c, chain in chains {
    every at, link in chain.links {
      every household in 0..register.entries.size {
        spec loses_offer = link.status == :proposed
          and is_resident_with_no_less_need(register, household, link.household)
        spec loses_fallback = link.fallback is some(fallback)
          and is_resident_with_no_less_need(register, household, fallback)
        spec is_placed =
          has_offer_by(chains, household, at) or has_standing_offer(chains, household)
        if may_have(register, household, link.home) {
          (if loses_offer { is_placed })
            and if loses_fallback { is_committed(chains, household, c, at) }
        }
      }
    }
  }
}

// A hold only lists an applicant before a resident for its greater need.
pub spec fn holds_list_residents_first(register: Register, chains: [Chain]) -> Bool {
  every chain in chains {
    every link in chain.links {
      every i, household in link.held_for {
        every j in 0..i {
          not is_resident_with_no_less_need(register, household, link.held_for[j])
        }
      }
    }
  }
}

// Whether the household's first offer is in some chain but this one, and isn't sure.
pub spec fn waits_on_another_chain(chains: [Chain], household: Int, chain: Int) -> Bool {
  any c, other in chains {
    any l, move in other.links {
      move.household == household and c != chain and not is_sure(other, l)
    }
  }
}

// A home is held for just the eligible households that wait on another chain, and have a greater
// need or, if the home is free, any higher priority.
pub spec fn holds_are_exact(register: Register, chains: [Chain]) -> Bool {
  every c, chain in chains {
    every at, link in chain.links {
      is_in_priority_order(register, link.held_for) and every household: Size {
        link.held_for.has(household)
          == (may_have(register, household, link.home)
            and (has_greater_need(register, household, link.household)
              or (link.status == :proposed
                and is_accepted_before(chain, at)
                and is_ahead(register, household, link.household)))
            and waits_on_another_chain(chains, household, c))
      }
    }
  }
}

// A home that's left empty is held just if it's free, and for just the eligible households that
// wait on another chain.
pub spec fn empty_homes_are_held(register: Register, chains: [Chain]) -> Bool {
  every c, chain in chains {
    is_in_priority_order(register, chain.unfilled_held_for) and every household: Size {
      chain.unfilled_held_for.has(household)
        == (chain.unfilled is some(home)
          and is_accepted_before(chain, chain.links.size)
          and may_have(register, household, home)
          and waits_on_another_chain(chains, household, c))
    }
  }
}

// So every offer of a vacant home is sure.
pub spec fn no_vacancy_is_held(chains: [Chain]) -> Bool {
  every chain in chains {
    if chain.links.is_empty() {
      chain.unfilled_held_for.is_empty()
    } else {
      chain.links[0].held_for.is_empty()
    }
  }
}

// A hold only waits on offers that come before its own link, in the order of links and then of
// chains. So do the moves that those depend on, which leaves no way round in a circle. Nothing
// waits on an empty home, so its hold can't be part of one.
pub spec fn holds_wait_on_earlier_offers(chains: [Chain]) -> Bool {
  every c, chain in chains {
    every at, link in chain.links {
      every d, other in chains {
        every l, awaited in other.links {
          if link.held_for.has(awaited.household) { l < at or (l == at and d < c) }
        }
      }
    }
  }
}

// The home is vacant, or is freed by a chain of accepted offers from a vacancy.
pub spec fn is_free(chains: [Chain], home: Int) -> Bool {
  any chain in chains {
    (any at, link in chain.links { link.home == home and is_accepted_before(chain, at) })
      or (chain.unfilled is some(last)
        and last == home
        and is_accepted_before(chain, chain.links.size))
  }
}

pub spec fn is_wanted_by_greater_need(register: Register, household: Int, home: Int) -> Bool {
  any rival in 0..register.entries.size {
    may_have(register, rival, home) and has_greater_need(register, rival, household)
  }
}

// An eligible household keeps its offer of a free home, unless a greater need is eligible too.
pub spec fn free_offers_only_give_way_to_need(register: Register, chains: [Chain]) -> Bool {
  every household, entry in register.entries {
    if entry.offered_home is some(home)
        and may_have(register, household, home)
        and is_free(chains, home) {
      has_standing_offer(chains, household) or is_wanted_by_greater_need(register, household, home)
    }
  }
}

pub spec fn withdraws_nothing(register: Register, chains: [Chain]) -> Bool {
  every household, entry in register.entries {
    entry.offered_home is none or has_standing_offer(chains, household)
  }
}

// The link is the first in its chain that isn't accepted, and its home isn't held.
pub spec fn is_due(chains: [Chain], link: Link) -> Bool {
  link.status != :accepted and link.held_for.is_empty() and any chain in chains {
    any at, other in chain.links { other == link and is_accepted_before(chain, at) }
  }
}

// `after` is `before` with the link's offer recorded, or with a yes if it was recorded already.
pub spec fn records_step(before: Register, after: Register, link: Link) -> Bool {
  identical(after.homes, before.homes)
    and after.residents_first == before.residents_first
    and after.max_spare_bedrooms == before.max_spare_bedrooms
    and after.entries.size == before.entries.size
    and every position, entry in before.entries {
      spec updated = after.entries[position]
      if position == link.household {
        updated.offered_home == link.home
          and updated.household.offer?.accepted == (link.status == :unanswered)
          and identical(entry, Entry {
            ..updated,
            offered_home: entry.offered_home,
            household: Household { ..updated.household, offer: entry.household.offer },
          })
      } else {
        identical(entry, updated)
      }
    }
}

// They offer the same homes to the same households, whatever the answers, holds and fallbacks.
pub spec fn chains_have_same_first_offers(a: Chain, b: Chain) -> Bool {
  a.unfilled == b.unfilled and a.links.size == b.links.size and every at, link in a.links {
    link.home == b.links[at].home and link.household == b.links[at].household
  }
}

pub spec fn plans_have_same_first_offers(a: [Chain], b: [Chain]) -> Bool {
  a.size == b.size and every c, chain in a { chains_have_same_first_offers(chain, b[c]) }
}
