// What has to hold when staff act on a plan, tried on generated trusts.
import ./chains { Withdrawal, plan, withdrawals }
import ./model { Offer, greater_needs, planned_offers }
import ./promises
import ./records { Records }
import ./register { Register }
import ./samples { today }
import ./steps { next_step }
import ./trusts { AdaptedTrust, Choice, ContestedTrust, History, Trust, record }

// Carries out the moves in order, and expects each to be into an empty home.
fn carry_out(records: Records, moves: [Offer]) {
  var addresses = Map.of(records.households, household => (household.id, household.lives_in))
  for move in moves {
    expect not addresses.any((_, address) => address == move.home)
    addresses[move.household] = move.home
  }

  expect Set.of(moves.map(move => move.household)).size == moves.size
}

test "the moves can be carried out, and still can if any one goes to its fallback" (trust: Trust) {
  records = trust.records()
  offers = planned_offers(records)
  carry_out(records, offers)
  for at, refused in offers {
    household = refused.fallback else continue
    earlier = offers[..at].filter(offer => offer.chain == refused.chain)

    // A fallback from another chain gives up its offer there, and all the other moves go ahead.
    may_switch =
      records.households.any(other => other.id == household and not other.access_needs.is_empty())
    other_chains = offers.filter(
      offer => offer.chain != refused.chain and not (may_switch and offer.household == household)
    )
    carry_out(records, earlier + [Offer { ..refused, household }] + other_chains)
  }
}

test "the accepted moves can be carried out alone, and so can the whole plan" (
  trust: Trust,
  history: History,
) {
  records = history.apply(trust.records())
  offers = planned_offers(records)
  carry_out(records, offers)
  carry_out(records, offers.filter(offer => offer.status == :accepted))
}

test "staff who keep to the holds can make every offer in the end" (trust: AdaptedTrust) {
  var unmade = planned_offers(trust.records())
  while not unmade.is_empty() {
    // An offer waits for those before it in its chain, and for each household that it's held for.
    ready = List.filled_by(unmade.size, at => at).first_where(at => {
      unmade[..at].all(earlier => earlier.chain != unmade[at].chain)
        and unmade.all(other => not unmade[at].held_for.has(other.household))
    })

    _ = unmade.remove(ready else panic("the holds wait on each other"))
  }
}

test "with one vacancy, planning again after a refusal gives the home to its fallback" (
  trust: Trust,
) {
  records = Trust { ..trust, vacancy_count: 0 }.records()
  offers = planned_offers(records)
  for at, refused in offers {
    var updated = copy records
    for edit household in updated.households {
      if household.id == refused.household { household.declined.add(refused.home) }
    }

    replanned = planned_offers(updated)
    expect replanned[..at].map(offer => offer.household)
      == offers[..at].map(offer => offer.household)
    expect replanned.get(at)?.household == refused.fallback
  }
}

fn withdrawn(records: Records) -> List<Withdrawal> {
  register = Register(records, today())
  withdrawals(register, plan(register))
}

fn without_withdrawn(records: Records) -> Records {
  var cleared = copy records
  for withdrawal in withdrawn(records) { cleared.households[withdrawal.household].offer = none }
  cleared
}

test "removing all the withdrawn offers together changes no plan" (
  trust: Trust,
  adapted: AdaptedTrust,
  contested: ContestedTrust,
  history: History,
) {
  records =
    each(history.apply(trust.records()), history.apply(adapted.records()), contested.records())
  cleared = without_withdrawn(records)
  expect planned_offers(cleared) == planned_offers(records)
  expect withdrawn(cleared).is_empty()
}

// Records a withdrawn offer again, and then those after it in its chain, one at a time. Returns
// whether they stand at every step, so that it could have returned whichever of them fell with it.
fn could_return(records: Records, household: Int) -> Bool {
  var restored = without_withdrawn(records), next: Int? = household
  while next is some(at) {
    restored.households[at].offer = records.households[at].offer
    if withdrawn(restored).any(withdrawal => withdrawal.reason == :greater_need) { return false }

    freed = records.households[at].lives_in else break
    next = records.households.find_where(other => other.offer?.home == freed)
  }

  true
}

test "no offer is withdrawn for greater need if it could stand beside those that are kept" (
  trust: ContestedTrust,
) {
  records = trust.records()
  for withdrawal in withdrawn(records).filter(withdrawal => withdrawal.reason == :greater_need) {
    expect not could_return(records, withdrawal.household)
  }
}

fn first_offers(records: Records) -> List<(Int, Text, Text)> {
  planned_offers(records).map(offer => (offer.chain, offer.home, offer.household))
}

test "doing as next says, or hearing a yes, withdraws nothing and changes no first offer" (
  trust: Trust,
  adapted: AdaptedTrust,
  history: History,
  order: [Choice; 8],
) {
  var records = without_withdrawn(history.apply(each(trust.records(), adapted.records())))
  before = first_offers(records)
  for choice in order {
    register = Register(records, today())
    chains = plan(register)
    step = next_step(chains[choice % chains.size])
    if step is :offer(link) | :wait(link) {
      record(edit records, link.household, link.home, step is :wait(_))

      // The proof speaks of registers, so this ties it to what staff do to the records.
      claim promises.records_step(register, Register(records, today()), link)
    }

    expect withdrawn(records).is_empty()
    expect first_offers(records) == before
  }
}

test "staff who do as next says reach the end of every chain, whatever is held" (
  trust: AdaptedTrust,
  history: History,
) {
  var records = without_withdrawn(history.apply(trust.records()))
  while plan(Register(records, today()))
        .map(next_step)
        .first_where(step => step is :offer(_) | :wait(_))
      is some(step) {
    if step is :offer(link) | :wait(link) {
      record(edit records, link.household, link.home, step is :wait(_))
    }
  }

  expect planned_offers(records).all(offer => offer.status == :accepted)
  expect plan(Register(records, today())).all(chain => next_step(chain) is not :hold(_))
}

test "next never gives an adapted home away from a greater need that depends on anyone's answer" (
  trust: AdaptedTrust,
  history: History,
) {
  records = history.apply(trust.records())
  offers = planned_offers(records)
  due = List
    .filled_by(offers.size, at => at)
    .filter(
      at => offers[..at].all(
        earlier => earlier.chain != offers[at].chain or earlier.status == :accepted
      )
    )
    .map(at => offers[at])
    .filter(offer => offer.held_for.is_empty())
  for offer in due {
    expect greater_needs(records, offer).all(id => due.any(other => other.household == id))
  }
}

test "once the offers that next asks for are recorded, a move withdraws nothing" (
  trust: AdaptedTrust,
  history: History,
  choice: Choice,
) {
  var records = without_withdrawn(history.apply(trust.records()))
  chains = plan(Register(records, today()))
  for chain in chains {
    if next_step(chain) is :offer(link) { record(edit records, link.household, link.home, false) }
  }

  move = chains[choice % chains.size].links.first() else return
  if move.status != :accepted { return }

  household = records.households.remove(move.household)
  records.homes[move.home].vacant = false
  for edit home in records.homes {
    if home.id == household.lives_in { home.vacant = true }
  }

  expect withdrawn(records).is_empty()
}
