// What staff supply. Each value is checked by its type, and mistakes.stet checks that they agree.
import json { Json }
import time { Date }
import ./bedrooms { Person, SharingRules }
import ./names { Name }

pub type Money = Decimal(2) where it >= 0
pub type BedroomCount = Int where it >= 1
pub type SpareBedrooms = Int where it >= 0
pub type Members = List<Person> where it.size > 0, "must have at least one person"

// None of these implies another, so a home lists all that it has.
pub type Adaptation = step_free | level_shower | wheelchair | hoist | sensory

// Each need outweighs all the lesser ones together.
table weight(need: Adaptation) -> Int {
  :hoist        => 16
  :wheelchair   => 8
  :level_shower => 4
  :sensory      => 2
  :step_free    => 1
}

// A number that's higher for the greater need, and is 0 for none.
pub fn rank_of(needs: Set<Adaptation>) -> Int {
  Adaptation.all.sum(need => if needs.has(need) { weight(need) } else { 0 })
}

pub data Home {
  id: Name,
  bedrooms: BedroomCount,
  monthly_cost: Money,
  adaptations: Set<Adaptation> = Set(),
  // Staff have to say so, since a home with no listed household may have one that isn't moving.
  vacant: Bool = false,
}

// An offer that staff have made. It has no answer yet unless it's accepted.
pub data RecordedOffer { home: Name, accepted: Bool = false }

// A household that wants a home. It's a resident if it already has one of the trust's.
pub data Household {
  id: Name,
  members: Members,
  waiting_since: Date,
  max_monthly_cost: Money,
  access_needs: Set<Adaptation> = Set(),
  lives_in: Name? = none,
  declined: Set<Name> = Set(),  // The homes that it has turned down.
  offer: RecordedOffer? = none,
}

pub data Records {
  sharing: SharingRules,
  // Whether residents come before applicants of equal access need, whoever has waited longer.
  residents_first: Bool = false,
  max_spare_bedrooms: SpareBedrooms? = none,
  homes: List<Home>,
  households: List<Household>,
}

Records is Json

// An unknown field is refused, since skipping a misspelled "access_needs" would lose those needs.
pub fn Records.from_json(source: [u8]) -> Records fails json.Error {
  json.decode_strict<Records>(source)
}
