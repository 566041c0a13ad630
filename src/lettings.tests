// Plans generated trusts that are partway through their lettings.
import ./chains { Withdrawal, plan, withdrawals }
import ./model { AdaptedTrust, Trust, carry_out, greater_needs, model_offers, planned_offers }
import ./promises
import ./records { Adaptation, Home, Household, RecordedOffer, Records }
import ./register { Register }
import ./samples { applicant, needing, occupied, records_of, today }
import ./steps { next_step }

type Choice = Int where 0 <= it <= 10

// A change that staff make to the records. Each choice counts round the things that there are.
type Event =
  | advance(chain: Choice, count: Choice)  // A few offers and answers are recorded in turn.
  | refuse(household: Choice)
  | stray_offer(household: Choice, home: Choice, accepted: Bool)

pub data History {
  events: [Event; 6],
  // These households only join the list after the events, so the offers may have passed them over.
  latecomers: [Choice?; 3],
}

// Records the offer at a chain's first link that isn't accepted, or else a yes to it.
fn advance(edit records: Records, chain: Int) {
  chains = plan(Register(records, today()))
  link = chains[chain % chains.size].links.first_where(link => link.status != :accepted) else return
  record(edit records, link.household, link.home, link.status == :unanswered)
}

fn record(edit records: Records, household: Int, home: Int, accepted: Bool) {
  id = records.homes[home].id
  for edit other in records.households {
    if other.offer?.home == id { other.offer = none }
  }

  records.households[household].offer = RecordedOffer { home: id, accepted }
}

pub fn History.apply(self, start: Records) -> Records {
  var records = copy start
  latecomers = List
    .filled_by(start.households.size, at => at)
    .filter(at => @latecomers.any(late => late == at))
  for at in reverse latecomers { _ = records.households.remove(at) }

  size = records.households.size
  for event in @events {
    match event {
      :advance(chain, count) => for _ in 0..=count % 6 { advance(edit records, chain) }
      :refuse(choice) => {
        edit household = records.households[choice % size]
        if household.offer.take() is some(offer) { household.declined.add(offer.home) }
      }
      :stray_offer(household, home, accepted) =>
        record(edit records, household % size, home % records.homes.size, accepted)
    }
  }

  for at in latecomers { records.households.insert(at, start.households[at]) }
  records
}

test "the plan matches the model once offers are recorded" (trust: Trust, history: History) {
  records = history.apply(trust.records())
  expect planned_offers(records) == model_offers(records)
}

test "so it does where most homes are adapted" (trust: AdaptedTrust, history: History) {
  records = history.apply(trust.records())
  expect planned_offers(records) == model_offers(records)
}

type Need = Int where 0 <= it <= 2
type Progress = Int where 0 <= it <= 6

data LinkSketch { adaptations: [Bool; 3], wait: Need }

// A trust whose chains were offered to households with no access need, before several with one
// joined the list. So many offers are contested at once.
pub data ContestedTrust {
  // Each has three homes, and counts the offers and answers that are recorded for them.
  chains: [([LinkSketch; 3], Progress); 3],
  latecomers: [(Need, Need)?; 5],
  is_listed_backward: Bool,
}

const contested_needs: List<Adaptation> = [:hoist, :wheelchair, :sensory]

pub fn ContestedTrust.records(self) -> Records {
  var homes = List<Home>(), households = List<Household>()
  for (links, progress) in @chains {
    for at, link in links {
      id = "home {homes.size}"
      adaptations =
        Set.of([0, 1, 2].filter(need => link.adaptations[need]).map(need => contested_needs[need]))
      homes.push(Home { ..occupied(id), adaptations, vacant: at == 0 })

      var household = applicant("household {households.size}", 2020 - link.wait)
      if at < 2 { household.lives_in = "home {homes.size}" }
      if progress > 2 * at {
        household.offer = RecordedOffer { home: id, accepted: progress > 2 * at + 1 }
      }

      households.push(household)
    }
  }

  for (need, wait) in @latecomers.filter_map(latecomer => latecomer) {
    households.push(needing(applicant("household {households.size}", 2020 - wait), [
      contested_needs[need],
    ]))
  }

  if @is_listed_backward { households.reverse() }
  records_of(homes, households)
}

test "and where many offers are contested" (trust: ContestedTrust) {
  expect planned_offers(trust.records()) == model_offers(trust.records())
}

fn withdrawn(records: Records) -> List<Withdrawal> {
  register = Register(records, today())
  withdrawals(register, plan(register))
}

fn without_withdrawn(records: Records) -> Records {
  var cleared = copy records
  for withdrawal in withdrawn(records) { cleared.households[withdrawal.household].offer = none }
  cleared
}

test "removing all the withdrawn offers together changes no plan" (
  trust: Trust,
  adapted: AdaptedTrust,
  contested: ContestedTrust,
  history: History,
) {
  records =
    each(history.apply(trust.records()), history.apply(adapted.records()), contested.records())
  cleared = without_withdrawn(records)
  expect planned_offers(cleared) == planned_offers(records)
  expect withdrawn(cleared).is_empty()
}

// Records a withdrawn offer again, and then those after it in its chain, one at a time. Returns
// whether they stand at every step, so that it could have returned whichever of them fell with it.
fn could_return(records: Records, household: Int) -> Bool {
  var restored = without_withdrawn(records), next: Int? = household
  while next is some(at) {
    restored.households[at].offer = records.households[at].offer
    if withdrawn(restored).any(withdrawal => withdrawal.reason == :greater_need) { return false }

    freed = records.households[at].lives_in else break
    next = records.households.find_where(other => other.offer?.home == freed)
  }

  true
}

test "no offer is withdrawn for greater need if it could stand beside those that are kept" (
  trust: ContestedTrust,
) {
  records = trust.records()
  for withdrawal in withdrawn(records).filter(withdrawal => withdrawal.reason == :greater_need) {
    expect not could_return(records, withdrawal.household)
  }
}

fn first_offers(records: Records) -> List<(Int, Text, Text)> {
  planned_offers(records).map(offer => (offer.chain, offer.home, offer.household))
}

test "doing as next says, or hearing a yes, withdraws nothing and changes no first offer" (
  trust: Trust,
  adapted: AdaptedTrust,
  history: History,
  order: [Choice; 8],
) {
  var records = without_withdrawn(history.apply(each(trust.records(), adapted.records())))
  before = first_offers(records)
  for choice in order {
    register = Register(records, today())
    chains = plan(register)
    step = next_step(chains[choice % chains.size])
    if step is :offer(link) | :wait(link) {
      record(edit records, link.household, link.home, step is :wait(_))

      // The proof speaks of registers, so this ties it to what staff do to the records.
      claim promises.records_step(register, Register(records, today()), link)
    }

    expect withdrawn(records).is_empty()
    expect first_offers(records) == before
  }
}

test "staff who do as next says reach the end of every chain, whatever is held" (
  trust: AdaptedTrust,
  history: History,
) {
  var records = without_withdrawn(history.apply(trust.records()))
  while plan(Register(records, today()))
        .map(next_step)
        .first_where(step => step is :offer(_) | :wait(_))
      is some(step) {
    if step is :offer(link) | :wait(link) {
      record(edit records, link.household, link.home, step is :wait(_))
    }
  }

  expect planned_offers(records).all(offer => offer.status == :accepted)
  expect plan(Register(records, today())).all(chain => next_step(chain) is not :hold(_))
}

test "the accepted moves can be carried out alone, and so can the whole plan" (
  trust: Trust,
  history: History,
) {
  records = history.apply(trust.records())
  offers = planned_offers(records)
  carry_out(records, offers)
  carry_out(records, offers.filter(offer => offer.status == :accepted))
}

test "next never gives an adapted home away from a greater need that depends on anyone's answer" (
  trust: AdaptedTrust,
  history: History,
) {
  records = history.apply(trust.records())
  offers = planned_offers(records)
  due = List
    .filled_by(offers.size, at => at)
    .filter(
      at => offers[..at].all(
        earlier => earlier.chain != offers[at].chain or earlier.status == :accepted
      )
    )
    .map(at => offers[at])
    .filter(offer => offer.held_for.is_empty())
  for offer in due {
    expect greater_needs(records, offer).all(id => due.any(other => other.household == id))
  }
}

test "once the offers that next asks for are recorded, a move withdraws nothing" (
  trust: AdaptedTrust,
  history: History,
  choice: Choice,
) {
  var records = without_withdrawn(history.apply(trust.records()))
  chains = plan(Register(records, today()))
  for chain in chains {
    if next_step(chain) is :offer(link) { record(edit records, link.household, link.home, false) }
  }

  move = chains[choice % chains.size].links.first() else return
  if move.status != :accepted { return }

  household = records.households.remove(move.household)
  records.homes[move.home].vacant = false
  for edit home in records.homes {
    if home.id == household.lives_in { home.vacant = true }
  }

  expect withdrawn(records).is_empty()
}
