// Finds the first mistake in the staff's records.
import time { Date }
import ./bedrooms { SharingRules, Years, age }
import ./names { IdKey, Name, key_of }
import ./records { Home, Household, Records }
import ./records_promises {
  are_a_family, are_consistent, has_possible_wait, have_distinct_ids, is_consistent_at,
}

const least_partner_age = 16

pub type Problem =
  | repeated_home(home: Name)
  | repeated_household(household: Name)
  | repeated_member(household: Name, person: Name)
  | unknown_home(household: Name, home: Name)
  | lives_in_vacant_home(household: Name, home: Name)
  | lives_in_taken_home(household: Name, home: Name)
  | unmatched_partner(household: Name, person: Name)
  | not_yet_born(household: Name, person: Name)
  | not_yet_waiting(household: Name)
  | underage_partner(household: Name, person: Name)
  | waiting_before_birth(household: Name)
  | offered_twice(home: Name)
  | sharing_ages_swapped(any_sex_under: Years, same_sex_under: Years)

pub Problem is Shown {
  fn text(self) -> Text {
    match self {
      :repeated_home(home) => "home {home} is listed twice"
      :repeated_household(household) => "household {household} is listed twice"
      :repeated_member(household, person) => "household {household} lists {person} twice"
      :unknown_home(household, home) =>
        "household {household} names {home}, which isn't a listed home"
      :lives_in_vacant_home(household, home) =>
        "household {household} lives in {home}, which is marked vacant"
      :lives_in_taken_home(household, home) =>
        "household {household} lives in {home}, and so does another"
      :unmatched_partner(household, person) =>
        "in household {household}, {person}'s partner must be another member who names {person} too"
      :not_yet_born(household, person) =>
        "in household {household}, {person} is born after the date of the plan"
      :not_yet_waiting(household) =>
        "household {household} starts waiting after the date of the plan"
      :underage_partner(household, person) =>
        "in household {household}, {person} has a partner but is under {least_partner_age}"
      :waiting_before_birth(household) =>
        "household {household} starts waiting before its oldest member was born"
      :offered_twice(home) => "home {home} is offered to two households"
      :sharing_ages_swapped(any_sex, same_sex) =>
        "any_sex_under is {any_sex}, but can't be above same_sex_under, which is {same_sex}"
    }
  }
}

// The position of each home, by its id.
internal type HomePositions = Map<Name, Size>

internal spec fn are_positions_of(homes: [Home], positions: HomePositions) -> Bool {
  (every id, at in positions { at < homes.size and homes[at].id == id })
    and every at, home in homes { positions.get(home.id) == at }
}

// Fails with the first mistake, or else returns the positions of the homes.
internal fn check_records(records: Records, date: Date) -> HomePositions fails Problem {
  claim succeeds == are_consistent(records, date)
  claim if succeeds { are_positions_of(records.homes, result) }

  SharingRules { any_sex_under, same_sex_under, .. } = records.sharing
  if any_sex_under > same_sex_under {
    fail Problem.sharing_ages_swapped(any_sex_under, same_sex_under)
  }

  home_positions = index_by_id(records.homes)
  check_households(records, home_positions, date)
  home_positions
}

fn index_by_id(homes: [Home]) -> HomePositions {
  claim succeeds == have_distinct_ids(homes)
  claim if succeeds { are_positions_of(homes, result) }

  var positions = Map<Name, Size>(), keys = Set<IdKey>()
  for position, home in homes {
    invariant every id, at in positions { at < position and homes[at].id == id }
    invariant every at in 0..position { positions.get(homes[at].id) == at }
    invariant have_distinct_ids(homes[..position])
    invariant every at in 0..position { keys.has(key_of(homes[at].id)) }
    invariant every key in keys {
      any at in 0..position { key_of(homes[at].id) == key }
    }

    if not keys.add(key_of(home.id)) { fail Problem.repeated_home(home.id) }
    positions[home.id] = position
  }

  positions
}

// Checks each household in turn, by itself and against those before it.
fn check_households(records: Records, home_positions: HomePositions, date: Date) {
  proved require are_positions_of(records.homes, home_positions)
  claim succeeds == every i in 0..records.households.size { is_consistent_at(records, i, date) }

  households = records.households
  var keys = Set<IdKey>(), occupied = Set<Size>(), offered = Set<Size>()
  for position, household in households {
    invariant every i in 0..position { is_consistent_at(records, i, date) }
    invariant every i in 0..position {
      keys.has(key_of(households[i].id))
        and (if households[i].lives_in is some(id) {
          home_positions.get(id) is some(home) and occupied.has(home)
        })
        and if households[i].offer is some(offer) {
          home_positions.get(offer.home) is some(home) and offered.has(home)
        }
    }

    invariant every key in keys {
      any i in 0..position { key_of(households[i].id) == key }
    }

    invariant every home in occupied {
      home < records.homes.size
        and any i in 0..position { households[i].lives_in == records.homes[home].id }
    }

    invariant every home in offered {
      home < records.homes.size
        and any i in 0..position { households[i].offer?.home == records.homes[home].id }
    }

    if not keys.add(key_of(household.id)) { fail Problem.repeated_household(household.id) }
    check_household(household, home_positions, date)

    if household.lives_in is some(id) {
      home = listed_home(household, id, home_positions)
      if records.homes[home].vacant { fail Problem.lives_in_vacant_home(household.id, id) }
      if not occupied.add(home) { fail Problem.lives_in_taken_home(household.id, id) }
    }

    if household.offer is some(offer) {
      home = listed_home(household, offer.home, home_positions)
      if not offered.add(home) { fail Problem.offered_twice(offer.home) }
    }
  }
}

// The position of a home that the household names.
fn listed_home(household: Household, id: Name, home_positions: HomePositions) -> Size {
  home_positions.get(id) else fail Problem.unknown_home(household.id, id)
}

fn check_household(household: Household, home_positions: HomePositions, date: Date) {
  claim succeeds
    == (has_possible_wait(household, date)
      and (every id in household.declined { home_positions.has(id) })
      and are_a_family(household.members, date))

  if household.waiting_since > date { fail Problem.not_yet_waiting(household.id) }
  for id in household.declined { _ = listed_home(household, id, home_positions) }

  var partners = Map<Name, Name?>()
  for position, person in household.members {
    invariant every name, _ in partners {
      any i in 0..position { household.members[i].name == name }
    }

    invariant every i in 0..position {
      spec member = household.members[i]
      member.born <= date
        and partners.get(member.name) == some(member.partner)
        and every j in 0..i { household.members[j].name != member.name }
    }

    if partners.has(person.name) { fail Problem.repeated_member(household.id, person.name) }
    partners[person.name] = person.partner

    // A slip such as 2091 for 1991 would otherwise put an adult in a child's bedroom.
    if person.born > date { fail Problem.not_yet_born(household.id, person.name) }
  }

  for person in household.members {
    partner = person.partner else continue
    is_mutual = partners.get(partner) is some(some(named)) and named == person.name
    if partner == person.name or not is_mutual {
      fail Problem.unmatched_partner(household.id, person.name)
    }
  }

  // Partners share a bedroom, so this slip would put a child in an adult's.
  for person in household.members {
    if person.partner is not none and age(person.born, date) < least_partner_age {
      fail Problem.underage_partner(household.id, person.name)
    }
  }

  // A slip such as 1920 for 2020 would otherwise go to the head of the list.
  if household.members.all(person => household.waiting_since < person.born) {
    fail Problem.waiting_before_birth(household.id)
  }
}
