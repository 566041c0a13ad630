// Plans generated trusts that are partway through their lettings.
import ./chains { plan }
import ./model { AdaptedTrust, Trust, model_offers, planned_offers }
import ./records { RecordedOffer, Records }
import ./register { Register }
import ./samples { today }

type Choice = Int where 0 <= it <= 10

// A change that staff make to the records. Each choice counts round the things that there are.
type Event =
  | advance(chain: Choice, count: Choice)  // A few offers and answers are recorded in turn.
  | refuse(household: Choice)
  | stray_offer(household: Choice, home: Choice, accepted: Bool)

pub data History {
  events: [Event; 6],
  // These households only join the list after the events, so the offers may have passed them over.
  latecomers: [Choice?; 3],
}

// Records the offer at a chain's first link that isn't accepted, or else a yes to it.
fn advance(edit records: Records, chain: Int) {
  chains = plan(Register(records, today()))
  link = chains[chain % chains.size].links.first_where(link => link.status != :accepted) else return
  record(edit records, link.household, link.home, link.status == :unanswered)
}

fn record(edit records: Records, household: Int, home: Int, accepted: Bool) {
  id = records.homes[home].id
  for edit other in records.households {
    if other.offer?.home == id { other.offer = none }
  }

  records.households[household].offer = RecordedOffer { home: id, accepted }
}

pub fn History.apply(self, start: Records) -> Records {
  var records = copy start
  latecomers = List
    .filled_by(start.households.size, at => at)
    .filter(at => @latecomers.any(late => late == at))
  for at in reverse latecomers { _ = records.households.remove(at) }

  size = records.households.size
  for event in @events {
    match event {
      :advance(chain, count) => for _ in 0..=count % 6 { advance(edit records, chain) }
      :refuse(choice) => {
        edit household = records.households[choice % size]
        if household.offer.take() is some(offer) { household.declined.add(offer.home) }
      }
      :stray_offer(household, home, accepted) =>
        record(edit records, household % size, home % records.homes.size, accepted)
    }
  }

  for at in latecomers { records.households.insert(at, start.households[at]) }
  records
}

test "the plan matches the model once offers are recorded" (trust: Trust, history: History) {
  records = history.apply(trust.records())
  expect planned_offers(records) == model_offers(records)
}

test "so it does where most homes are adapted" (trust: AdaptedTrust, history: History) {
  records = history.apply(trust.records())
  expect planned_offers(records) == model_offers(records)
}
