// The staff's records, once they've been checked and each household's needs have been worked out.
import time { Date }
import ./bedrooms { Bedroom, Name, Person, SharingRules, Years, age }
import ./records { Home, Household, Records, SpareBedrooms, rank_of }
import ./records_promises {
  are_a_family, are_consistent, are_separate, has_possible_wait, have_distinct_ids, is_listed,
  is_well_formed,
}
import ./sharing_promises {
  are_partners, beds_for, is_arrangement, is_best_arrangement, is_under, keeps_children_apart,
  keeps_sexes_apart,
}

const least_partner_age = 16

// A household on the waiting list.
pub data Entry {
  household: Household,
  bedrooms: List<Bedroom>,
  need_rank: Int,       // It's higher for a greater access need, and is 0 for none.
  current_home: Size?,  // A position in the register's homes.
  offered_home: Size?,  // The position of the home in its recorded offer.
}

// Homes and entries are in the order that staff listed them, and are referred to by position.
pub type Register {
  pub readonly date: Date,
  pub readonly residents_first: Bool,
  pub readonly max_spare_bedrooms: SpareBedrooms?,
  pub readonly homes: List<Home>,
  pub readonly entries: List<Entry>,
}
  claim every i in 0..@homes.size {
    every j in 0..i { @homes[i].id != @homes[j].id }
  }
  claim every i in 0..@entries.size {
    every j in 0..i { @entries[i].household.id != @entries[j].household.id }
  }
  claim every entry in @entries { entry.need_rank == rank_of(entry.household.access_needs) }

  // A resident's home is the one that staff named. It isn't vacant, and isn't anyone else's.
  claim every entry in @entries { entry.is_located_in(@homes) }
  claim every i in 0..@entries.size {
    every j in 0..i {
      @entries[i].current_home is none or @entries[i].current_home != @entries[j].current_home
    }
  }

  // A recorded offer is of the home that staff named, and nobody else's is of that home.
  claim every entry in @entries { entry.has_its_offer_in(@homes) }
  claim every i in 0..@entries.size {
    every j in 0..i {
      @entries[i].offered_home is none or @entries[i].offered_home != @entries[j].offered_home
    }
  }

pub spec fn Entry.is_located_in(self, homes: [Home]) -> Bool {
  home = @current_home else return @household.lives_in is none
  home < homes.size and @household.lives_in == homes[home].id and not homes[home].vacant
}

pub spec fn Entry.has_its_offer_in(self, homes: [Home]) -> Bool {
  home = @offered_home else return @household.offer is none
  home < homes.size and @household.offer is some(offer) and offer.home == homes[home].id
}

pub type Problem =
  | repeated_home(home: Name)
  | repeated_household(household: Name)
  | repeated_member(household: Name, person: Name)
  | unknown_home(household: Name, home: Name)
  | lives_in_vacant_home(household: Name, home: Name)
  | lives_in_taken_home(household: Name, home: Name)
  | unmatched_partner(household: Name, person: Name)
  | not_yet_born(household: Name, person: Name)
  | not_yet_waiting(household: Name)
  | underage_partner(household: Name, person: Name)
  | waiting_before_birth(household: Name)
  | offered_twice(home: Name)
  | sharing_ages_swapped(any_sex_under: Years, same_sex_under: Years)

pub Problem is Shown {
  fn text(self) -> Text {
    match self {
      :repeated_home(home) => "home {home} is listed twice"
      :repeated_household(household) => "household {household} is listed twice"
      :repeated_member(household, person) => "household {household} lists {person} twice"
      :unknown_home(household, home) =>
        "household {household} names {home}, which isn't a listed home"
      :lives_in_vacant_home(household, home) =>
        "household {household} lives in {home}, which is marked vacant"
      :lives_in_taken_home(household, home) =>
        "household {household} lives in {home}, and so does another"
      :unmatched_partner(household, person) =>
        "in household {household}, {person}'s partner must be another member who names {person} too"
      :not_yet_born(household, person) =>
        "in household {household}, {person} is born after the date of the plan"
      :not_yet_waiting(household) =>
        "household {household} starts waiting after the date of the plan"
      :underage_partner(household, person) =>
        "in household {household}, {person} has a partner but is under {least_partner_age}"
      :waiting_before_birth(household) =>
        "household {household} starts waiting before its oldest member was born"
      :offered_twice(home) => "home {home} is offered to two households"
      :sharing_ages_swapped(any_sex, same_sex) =>
        "any_sex_under is {any_sex}, but can't be above same_sex_under, which is {same_sex}"
    }
  }
}

// Checks the records, and works out each household's needs from its members' ages on `date`.
pub fn Register.new(records: Records, date: Date) -> Register fails Problem {
  claim terminates
  claim never panics

  // Records with a mistake are refused, and no others are.
  claim succeeds == are_consistent(records, date)

  // The register says what staff said, and each entry's bedrooms are for its own members.
  claim if succeeds {
    result.date == date
      and result.residents_first == records.residents_first
      and result.max_spare_bedrooms == records.max_spare_bedrooms
      and identical(result.homes, records.homes)
      and result.entries.size == records.households.size
  }

  claim if succeeds {
    every i, entry in result.entries {
      identical(entry.household, records.households[i])
        and entry.bedrooms == records.sharing.arrange(entry.household.members, date)
    }
  }

  // Each household's need is the fewest bedrooms that the trust's rules allow on that date.
  claim if succeeds {
    every entry in result.entries {
      is_best_arrangement(records.sharing, entry.bedrooms, entry.household.members, date)
    }
  }

  // Whatever the records say, a child isn't put in an adult's bedroom.
  claim if succeeds {
    every entry in result.entries {
      every room in entry.bedrooms { keeps_children_apart(records.sharing, room, date) }
    }
  }

  // Nor does a boy share with a girl when two boys would be too old to.
  claim if succeeds {
    every entry in result.entries {
      every room in entry.bedrooms { keeps_sexes_apart(records.sharing, room, date) }
    }
  }

  SharingRules { any_sex_under, same_sex_under, .. } = records.sharing
  if any_sex_under > same_sex_under {
    fail Problem.sharing_ages_swapped(any_sex_under, same_sex_under)
  }

  home_positions = index_by_id(records.homes)
  var entries = List<Entry>(), household_keys = Set<IdKey>(), occupied = Set<Size>()
  var offered = Set<Size>()
  for position, household in records.households {
    invariant entries.size == position
    invariant every i, entry in entries { identical(entry.household, records.households[i]) }
    invariant every entry in entries {
      household_keys.has(key_of(entry.household.id))
        and entry.is_located_in(records.homes)
        and if entry.current_home is some(home) { occupied.has(home) }
    }

    invariant every i in 0..position {
      every j in 0..i { are_separate(records.households[i], records.households[j]) }
    }

    invariant every key in household_keys {
      any entry in entries { key_of(entry.household.id) == key }
    }

    invariant every home in occupied {
      any entry in entries { entry.current_home == home }
    }

    invariant every entry in entries {
      entry.has_its_offer_in(records.homes)
        and if entry.offered_home is some(home) { offered.has(home) }
    }

    invariant every home in offered {
      any entry in entries { entry.offered_home == home }
    }

    invariant every entry in entries {
      every room in entry.bedrooms { keeps_children_apart(records.sharing, room, date) }
    }

    key = key_of(household.id)
    if household_keys.has(key) { fail Problem.repeated_household(household.id) }
    household_keys.add(key)
    check_household(household, home_positions, date)

    var current_home: Size? = none
    if household.lives_in is some(id) {
      home = home_positions.get(id) else fail Problem.unknown_home(household.id, id)
      if records.homes[home].vacant { fail Problem.lives_in_vacant_home(household.id, id) }
      if occupied.has(home) { fail Problem.lives_in_taken_home(household.id, id) }
      occupied.add(home)
      current_home = home
    }

    var offered_home: Size? = none
    if household.offer is some(offer) {
      home = home_positions.get(offer.home) else fail Problem.unknown_home(household.id, offer.home)
      if offered.has(home) { fail Problem.offered_twice(offer.home) }
      offered.add(home)
      offered_home = home
    }

    rooms = records.sharing.arrange(household.members, date)
    proof family_keeps_children_apart(records.sharing, rooms, household.members, date)
    need_rank = rank_of(household.access_needs)
    entries.push(Entry { household, bedrooms: rooms, need_rank, current_home, offered_home })
  }

  Register {
    date,
    residents_first: records.residents_first,
    max_spare_bedrooms: records.max_spare_bedrooms,
    homes: records.homes,
    entries,
  }
}

// What two ids have in common if one is the other typed again: their words, in lower case.
type IdKey = List<Text>

fn key_of(id: Name) -> IdKey {
  claim result == id.lower_ascii().word_list()

  id.lower_ascii().words().map(word => copy word)
}

fn index_by_id(homes: [Home]) -> Map<Name, Size> {
  claim succeeds == have_distinct_ids(homes)
  claim if succeeds {
    every id, at in result { at < homes.size and homes[at].id == id }
  }

  claim if succeeds {
    every at, home in homes { result.get(home.id) == at }
  }

  var positions = Map<Name, Size>(), keys = Set<IdKey>()
  for position, home in homes {
    invariant every id, at in positions { at < position and homes[at].id == id }
    invariant every at in 0..position { positions.get(homes[at].id) == at }
    invariant have_distinct_ids(homes[..position])
    invariant every at in 0..position { keys.has(key_of(homes[at].id)) }
    invariant every key in keys {
      any at in 0..position { key_of(homes[at].id) == key }
    }

    key = key_of(home.id)
    if keys.has(key) { fail Problem.repeated_home(home.id) }
    keys.add(key)
    positions[home.id] = position
  }

  positions
}

fn check_household(household: Household, home_positions: Map<Name, Size>, date: Date) {
  claim succeeds
    == (has_possible_wait(household, date)
      and (every id in household.declined { home_positions.has(id) })
      and are_a_family(household.members, date))

  if household.waiting_since > date { fail Problem.not_yet_waiting(household.id) }
  for home in household.declined {
    if not home_positions.has(home) { fail Problem.unknown_home(household.id, home) }
  }

  var partners = Map<Name, Name?>()
  for position, person in household.members {
    invariant every name, _ in partners {
      any i in 0..position { household.members[i].name == name }
    }

    invariant every i in 0..position {
      spec member = household.members[i]
      member.born <= date
        and partners.get(member.name) == some(member.partner)
        and every j in 0..i { household.members[j].name != member.name }
    }

    if partners.has(person.name) { fail Problem.repeated_member(household.id, person.name) }
    partners[person.name] = person.partner

    // A slip such as 2091 for 1991 would otherwise put an adult in a child's bedroom.
    if person.born > date { fail Problem.not_yet_born(household.id, person.name) }
  }

  for person in household.members {
    partner = person.partner else continue
    is_mutual = partners.get(partner) is some(some(named)) and named == person.name
    if partner == person.name or not is_mutual {
      fail Problem.unmatched_partner(household.id, person.name)
    }
  }

  // Partners share a bedroom, so this slip would put a child in an adult's.
  for person in household.members {
    if person.partner is not none and age(person.born, date) < least_partner_age {
      fail Problem.underage_partner(household.id, person.name)
    }
  }

  // A slip such as 1920 for 2020 would otherwise go to the head of the list.
  if household.members.all(person => household.waiting_since < person.born) {
    fail Problem.waiting_before_birth(household.id)
  }
}

// Partners can share at any age, so this depends on their being at least 16.
proof fn family_keeps_children_apart(
  rules: SharingRules,
  rooms: [Bedroom],
  members: [Person],
  date: Date,
) {
  require are_a_family(members, date), is_arrangement(rules, rooms, members, date)
  claim every room in rooms { keeps_children_apart(rules, room, date) } by {
    if room is :shared(a, b) { prove beds_for(rooms, a) > 0 and beds_for(rooms, b) > 0 }
  }
}
