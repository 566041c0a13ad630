// Short ways for tests to write records.
import time { Date }
import ./bedrooms { Person, SharingRules }
import ./records { Adaptation, Home, Household, Money, RecordedOffer, Records }

pub fn date(text: Str) -> Date { Date.parse(text) else panic("that's a date") }

pub fn today() -> Date { date("2027-01-06") }

pub fn adult(name: Str) -> Person { Person { name, born: date("1990-05-01") } }

pub fn occupied(id: Str, bedrooms: Int = 1, cost: Money = 900) -> Home {
  Home { id, bedrooms, monthly_cost: cost }
}

pub fn vacant(id: Str, bedrooms: Int = 1, cost: Money = 900) -> Home {
  Home { ..occupied(id, bedrooms, cost), vacant: true }
}

pub fn adapted(home: Home, adaptations: [Adaptation]) -> Home {
  Home { ..home, adaptations: Set.of(adaptations) }
}

// A household of adults who each need a bedroom, which has waited since the start of that year.
pub fn applicant(id: Str, since: Int = 2020, bedrooms: Int = 1) -> Household {
  Household {
    id,
    members: List.filled_by(bedrooms, number => adult("Adult {number}")),
    waiting_since: date("{since}-01-01"),
    max_monthly_cost: 1000,
  }
}

pub fn resident(id: Str, home: Str, since: Int = 2020, bedrooms: Int = 1) -> Household {
  Household { ..applicant(id, since, bedrooms), lives_in: home }
}

pub fn needing(household: Household, needs: [Adaptation]) -> Household {
  Household { ..household, access_needs: Set.of(needs) }
}

pub fn paying(household: Household, limit: Money) -> Household {
  Household { ..household, max_monthly_cost: limit }
}

pub fn offered(household: Household, home: Str) -> Household {
  Household { ..household, offer: RecordedOffer { home } }
}

pub fn accepting(household: Household, home: Str) -> Household {
  Household { ..household, offer: RecordedOffer { home, accepted: true } }
}

pub fn records_of(homes: [Home], households: [Household]) -> Records {
  sharing = SharingRules { any_sex_under: 10, same_sex_under: 16 }
  Records { sharing, homes, households }
}

pub fn putting_residents_first(homes: [Home], households: [Household]) -> Records {
  Records { ..records_of(homes, households), residents_first: true }
}
