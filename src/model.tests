// Compares the planner with a slow, plain reading of the rules, on small generated trusts.
import ./chains { Status, plan }
import ./records { Adaptation, Household, Records }
import ./register { Register }
import ./samples { adapted, applicant, needing, records_of, today, vacant }
import ./sharing_model { fewest_rooms }
import ./trusts { AdaptedTrust, ContestedTrust, History, Trust }

pub data Offer {
  chain: Int,
  home: Text,
  household: Text,
  status: Status,
  fallback: Text? = none,
  held_for: List<Text> = [],
}

const greatest_first: List<Adaptation> = [:hoist, :wheelchair, :level_shower, :sensory, :step_free]

// Spells out a household's needs, so that the greater need comes first in a dictionary.
fn need_order(household: Household) -> Text {
  greatest_first.map(need => if household.access_needs.has(need) { "a" } else { "b" }).join("")
}

// The eligible households that aren't excluded, in order of priority.
fn queue_for(records: Records, home_id: Str, excluded: [Text]) -> List<Household> {
  home = records.homes.first_where(each_home => each_home.id == home_id) else panic("it's listed")
  eligible = records.households.filter(household => {
    needed = fewest_rooms(records.sharing, household.members)
    needed <= home.bedrooms <= needed + (records.max_spare_bedrooms else 99)
      and household.max_monthly_cost >= home.monthly_cost
      and household.access_needs.difference(home.adaptations).is_empty()
      and not household.declined.has(home_id)
      and not excluded.has(household.id)
  })

  var queue = eligible.sorted_by(household => household.waiting_since)
  if records.residents_first {
    queue = queue.filter(household => household.lives_in is not none)
      + queue.filter(household => household.lives_in is none)
  }

  // Whatever the setting, a greater need goes to the front. The sort is stable.
  queue.sorted_by(need_order)
}

fn is_eligible(records: Records, household: Household, home: Str) -> Bool {
  queue_for(records, home, []).any(other => other.id == household.id)
}

// The vacant homes, and those that accepted offers to eligible households free from them.
fn free_homes(records: Records) -> List<Text> {
  var free: List<Text> = records.homes.filter(home => home.vacant).map(home => home.id), at = 0
  while at < free.size {
    for household in records.households {
      offer = household.offer else continue
      if offer.home == free[at] and offer.accepted and is_eligible(records, household, offer.home) {
        if household.lives_in is some(freed) { free.push(freed) }
      }
    }

    at += 1
  }

  free
}

// Empty homes wait in a queue, and each freed home joins the back of it. Every recorded offer is
// taken to stand.
fn take_turns(records: Records) -> List<Offer> {
  var empty = List<(Int, Text)>(), offers = List<Offer>()
  for home in records.homes.filter(each_home => each_home.vacant) {
    empty.push((empty.size, home.id))
  }

  while not empty.is_empty() {
    (chain, home) = empty.remove(0)
    queue = records.households.filter(other => other.offer?.home == home)
      + queue_for(records, home, offers.map(offer => offer.household))
        .filter(other => other.offer is none)
    household = queue.first() else continue
    status: Status = match household.offer {
      none => :proposed
      some(offer) => if offer.accepted { :accepted } else { :unanswered }
    }

    offers.push(Offer { chain, home, household: household.id, status })
    if household.lives_in is some(freed) { empty.push((chain, freed)) }
  }

  offers
}

// The eligible households of greater need than the one that's offered the home, in order of
// priority.
pub fn greater_needs(records: Records, offer: Offer) -> List<Text> {
  queue = queue_for(records, offer.home, [])
  offered = queue.first_where(other => other.id == offer.household) else panic("it's eligible")
  queue.filter(other => need_order(other) < need_order(offered)).map(other => other.id)
}

// Whether accepted offers alone lead to the offer's home from its chain's vacancy.
fn is_of_free_home(offers: [Offer], offer: Offer) -> Bool {
  at = offers.find_where(other => other.home == offer.home) else panic("it's one of them")
  offers[..at].all(earlier => earlier.chain != offer.chain or earlier.status == :accepted)
}

fn held_for(records: Records, offers: [Offer], offer: Offer) -> List<Text> {
  var rivals = greater_needs(records, offer)
  if offer.status == :proposed and is_of_free_home(offers, offer) {
    queue = queue_for(records, offer.home, []).map(household => household.id)
    rivals = copy queue[..queue.find(offer.household) else panic("it's eligible")]
  }

  rivals.filter(id => waits_elsewhere(records, offers, id, offer.chain))
}

// Who the home that's left empty at the end of a chain is held for.
pub fn empty_home_held_for(records: Records, offers: [Offer], chain: Int, home: Str) -> List<Text> {
  if offers.any(offer => offer.chain == chain and offer.status != :accepted) { return [] }

  eligible: List<Text> = queue_for(records, home, []).map(household => household.id)
  eligible.filter(id => waits_elsewhere(records, offers, id, chain))
}

fn waits_elsewhere(records: Records, offers: [Offer], household: Str, chain: Int) -> Bool {
  offers.any(other => other.household == household and other.chain != chain)
    and not is_sure(records, offers, household)
}

fn is_sure(records: Records, offers: [Offer], household: Str) -> Bool {
  offer = offers.first_where(other => other.household == household) else return false
  offer.status != :proposed
    or (is_of_free_home(offers, offer) and held_for(records, offers, offer).is_empty())
}

// The records without the offers to these households, or any that's then not eligible or not free.
fn without_offers(records: Records, households: [Text]) -> Records {
  var kept = copy records
  for edit household in kept.households {
    if households.has(household.id) { household.offer = none }
  }

  free = free_homes(kept)
  for edit household in kept.households {
    home = household.offer?.home else continue
    if not (is_eligible(records, household, home) and free.has(home)) { household.offer = none }
  }

  kept
}

// The standing offers that pass over a greater need that isn't sure, in the order that they'd go.
fn contested(kept: Records) -> List<Offer> {
  offers = take_turns(kept)
  standing = offers.filter(offer => offer.status != :proposed).sorted_by(offer => offer.chain)
  standing
    .filter(offer => greater_needs(kept, offer).any(id => not is_sure(kept, offers, id)))
    .sorted_by(offer => {
      in_chain = standing.filter(other => other.chain == offer.chain)
      (offer.status == :accepted, in_chain.reversed().find(offer) else panic("it's one of them"))
    })
}

// The records without the offers that are withdrawn.
fn settled(records: Records) -> Records {
  var gave_way = List<Text>()
  while contested(without_offers(records, gave_way)).first() is some(offer) {
    gave_way.push(offer.household)
  }

  loop {
    kept = without_offers(records, gave_way)
    returning = records.households.first_where(household => {
      gave_way.has(household.id)
        and free_homes(kept).any(home => household.offer?.home == home)
        and contested(without_offers(records, gave_way.filter(id => id != household.id))).is_empty()
    }) else return kept

    gave_way.retain(id => id != returning.id)
  }
}

// Each is as in "A from Lee: not free".
pub fn model_withdrawals(records: Records) -> List<Text> {
  kept = settled(records)
  var lines = List<Text>()
  for at, household in records.households {
    offer = household.offer else continue
    if kept.households[at].offer is not none { continue }

    reason = if not is_eligible(records, household, offer.home) {
      "not eligible"
    } else if not free_homes(kept).has(offer.home) {
      "not free"
    } else {
      "greater need"
    }

    lines.push("{offer.home} from {household.id}: {reason}")
  }

  lines
}

pub fn model_offers(records: Records) -> List<Offer> {
  var offers = take_turns(settled(records))
  sure_offers = offers.filter(offer => is_sure(records, offers, offer.household))
  for at in 0..offers.size {
    others = offers[at + 1..].filter(offer => offer.chain != offers[at].chain)
    excluded = offers[..at + 1].map(offer => offer.household) + others.map(offer => offer.household)
    answered = offers[..at + 1].filter(offer => offer.chain == offers[at].chain)
    sure_elsewhere = sure_offers.filter(offer => offer.chain != offers[at].chain)
    safe = (sure_elsewhere + answered).map(offer => offer.household)

    // A household in need comes from another chain if its need is greater than all of these.
    without_offer = queue_for(records, offers[at].home, excluded)
    in_greater_need = queue_for(records, offers[at].home, safe).filter(household => {
      not household.access_needs.is_empty()
        and without_offer.all(other => need_order(household) < need_order(other))
    })

    offers[at].fallback = (in_greater_need + without_offer).first()?.id
    offers[at].held_for = held_for(records, offers, offers[at])
  }

  offers.sorted_by(offer => offer.chain)
}

pub fn planned_offers(records: Records) -> List<Offer> {
  var offers = List<Offer>()
  for number, chain in plan(Register(records, today())) {
    for link in chain.links {
      offers.push(Offer {
        chain: number,
        home: records.homes[link.home].id,
        household: records.households[link.household].id,
        status: link.status,
        fallback: link.fallback.map(at => records.households[at].id),
        held_for: link.held_for.map(at => records.households[at].id),
      })
    }
  }

  offers
}

test "the plan matches the model" (trust: Trust) {
  expect planned_offers(trust.records()) == model_offers(trust.records())
}

test "the plan matches the model where most homes are adapted" (trust: AdaptedTrust) {
  expect planned_offers(trust.records()) == model_offers(trust.records())
}

test "the plan matches the model once offers are recorded" (trust: Trust, history: History) {
  records = history.apply(trust.records())
  expect planned_offers(records) == model_offers(records)
}

test "the plan matches the model once offers are recorded, where most homes are adapted" (
  trust: AdaptedTrust,
  history: History,
) {
  records = history.apply(trust.records())
  expect planned_offers(records) == model_offers(records)
}

test "the plan matches the model where many offers are contested" (trust: ContestedTrust) {
  expect planned_offers(trust.records()) == model_offers(trust.records())
}

test "any two sets of needs are ranked as in the model" {
  pair = [("Lee", each(0..32)), ("Kay", each(0..32))]
  households = pair.map(((id, bits)) => {
    needing(applicant(id), Adaptation.all.filter(need => (bits >> Int(need)) % 2 == 1))
  })

  records = records_of([adapted(vacant("A"), Adaptation.all)], households)
  expect planned_offers(records) == model_offers(records)
}
