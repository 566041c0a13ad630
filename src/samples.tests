// Short ways for tests to write records.
import time { Date }
import ./bedrooms { Person, SharingRules }
import ./records { Adaptation, Home, Household, Money, RecordedOffer, Records }

pub fn date(text: Str) -> Date { Date.parse(text) else panic("that's a date") }

pub fn today() -> Date { date("2027-01-06") }

pub fn adult(name: Str) -> Person { Person { name, born: date("1990-05-01") } }

pub fn occupied(id: Str, bedrooms: Int = 1, cost: Money = 900) -> Home {
  Home { id, bedrooms, monthly_cost: cost }
}

pub fn vacant(id: Str, bedrooms: Int = 1, cost: Money = 900) -> Home {
  Home { ..occupied(id, bedrooms, cost), vacant: true }
}

pub fn adapted(home: Home, adaptations: [Adaptation]) -> Home {
  Home { ..home, adaptations: Set.of(adaptations) }
}

// A household of adults who each need a bedroom, which has waited since the start of that year.
pub fn applicant(id: Str, since: Int = 2020, bedrooms: Int = 1) -> Household {
  Household {
    id,
    members: List.filled_by(bedrooms, number => adult("Adult {number}")),
    waiting_since: date("{since}-01-01"),
    max_monthly_cost: 1000,
  }
}

pub fn resident(id: Str, home: Str, since: Int = 2020, bedrooms: Int = 1) -> Household {
  Household { ..applicant(id, since, bedrooms), lives_in: home }
}

pub fn needing(household: Household, needs: [Adaptation]) -> Household {
  Household { ..household, access_needs: Set.of(needs) }
}

pub fn paying(household: Household, limit: Money) -> Household {
  Household { ..household, max_monthly_cost: limit }
}

pub fn offered(household: Household, home: Str) -> Household {
  Household { ..household, offer: RecordedOffer { home } }
}

pub fn accepting(household: Household, home: Str) -> Household {
  Household { ..household, offer: RecordedOffer { home, accepted: true } }
}

pub fn records_of(homes: [Home], households: [Household]) -> Records {
  sharing = SharingRules { any_sex_under: 10, same_sex_under: 16 }
  Records { sharing, homes, households }
}

pub fn putting_residents_first(homes: [Home], households: [Household]) -> Records {
  Records { ..records_of(homes, households), residents_first: true }
}

// Until Lee accepts A, Roy isn't sure of C. So F is held for Roy, and in turn G is held for Sam.
pub fn holds_in_turn(has_lee_accepted: Bool = false) -> Records {
  homes = ["A", "B", "E"].map(id => vacant(id)) + [
    adapted(occupied("C", cost: 500), [:hoist]),
    adapted(occupied("F", cost: 500), [:hoist, :wheelchair]),
    adapted(occupied("G", cost: 500), [:wheelchair]),
  ]
  lee = resident("Lee", "C", 2018)
  households = [
    if has_lee_accepted { accepting(lee, "A") } else { offered(lee, "A") },
    accepting(resident("Kay", "F", 2019), "B"),
    accepting(resident("Ann", "G", 2020), "E"),
    paying(needing(applicant("Roy", 2021), [:hoist]), 500),
    paying(needing(applicant("Sam", 2022), [:wheelchair]), 500),
    paying(applicant("Zed", 2023), 500),
  ]
  records_of(homes, households)
}
