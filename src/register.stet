// The staff's records, once they've been checked and each household's needs have been worked out.
import time { Date }
import ./bedrooms { Bedroom, Person, SharingRules }
import ./mistakes { HomePositions, Problem, check_records }
import ./names { Name }
import ./records { Home, Household, Records, SpareBedrooms, rank_of }
import ./records_promises { are_a_family, are_consistent }
import ./sharing_promises {
  beds_for, is_arrangement, is_best_arrangement, keeps_children_apart, keeps_sexes_apart,
}

// A household on the waiting list.
pub data Entry {
  household: Household,
  bedrooms: List<Bedroom>,
  need_rank: Int,       // It's higher for a greater access need, and is 0 for none.
  current_home: Size?,  // A position in the register's homes.
  offered_home: Size?,  // The position of the home in its recorded offer.
}

// Homes and entries are in the order that staff listed them, and are referred to by position.
pub type Register {
  pub readonly date: Date,
  pub readonly residents_first: Bool,
  pub readonly max_spare_bedrooms: SpareBedrooms?,
  pub readonly homes: List<Home>,
  pub readonly entries: List<Entry>,
}
  claim every i in 0..@homes.size {
    every j in 0..i { @homes[i].id != @homes[j].id }
  }
  claim every i in 0..@entries.size {
    every j in 0..i { @entries[i].household.id != @entries[j].household.id }
  }
  claim every entry in @entries { entry.need_rank == rank_of(entry.household.access_needs) }

  // A resident's home is the one that staff named. It isn't vacant, and isn't anyone else's.
  claim every entry in @entries { entry.is_located_in(@homes) }
  claim every i in 0..@entries.size {
    every j in 0..i {
      @entries[i].current_home is none or @entries[i].current_home != @entries[j].current_home
    }
  }

  // A recorded offer is of the home that staff named, and nobody else's is of that home.
  claim every entry in @entries { entry.has_its_offer_in(@homes) }
  claim every i in 0..@entries.size {
    every j in 0..i {
      @entries[i].offered_home is none or @entries[i].offered_home != @entries[j].offered_home
    }
  }

pub spec fn Entry.is_located_in(self, homes: [Home]) -> Bool {
  home = @current_home else return @household.lives_in is none
  home < homes.size and @household.lives_in == homes[home].id and not homes[home].vacant
}

pub spec fn Entry.has_its_offer_in(self, homes: [Home]) -> Bool {
  home = @offered_home else return @household.offer is none
  home < homes.size and @household.offer is some(offer) and offer.home == homes[home].id
}

// Checks the records, and works out each household's needs from its members' ages on `date`.
pub fn Register.new(records: Records, date: Date) -> Register fails Problem {
  claim terminates
  claim never panics

  // Records with a mistake are refused, and no others are.
  claim succeeds == are_consistent(records, date)

  // The register says what staff said, and each entry's bedrooms are for its own members.
  claim if succeeds {
    result.date == date
      and result.residents_first == records.residents_first
      and result.max_spare_bedrooms == records.max_spare_bedrooms
      and identical(result.homes, records.homes)
      and result.entries.size == records.households.size
  }

  claim if succeeds {
    every i, entry in result.entries {
      identical(entry.household, records.households[i])
        and entry.bedrooms == records.sharing.arrange(entry.household.members, date)
    }
  }

  // Each household's need is the fewest bedrooms that the trust's rules allow on that date.
  claim if succeeds {
    every entry in result.entries {
      is_best_arrangement(records.sharing, entry.bedrooms, entry.household.members, date)
    }
  }

  // Whatever the records say, a child isn't put in an adult's bedroom.
  claim if succeeds {
    every entry in result.entries {
      every room in entry.bedrooms { keeps_children_apart(records.sharing, room, date) }
    }
  }

  // Nor does a boy share with a girl when two boys would be too old to.
  claim if succeeds {
    every entry in result.entries {
      every room in entry.bedrooms { keeps_sexes_apart(records.sharing, room, date) }
    }
  }

  home_positions = check_records(records, date)

  // With `map`, planning for 10,000 households measured about 8% slower. Its list has no spare
  // room, so less of it is on huge pages.
  var entries = List<Entry>()
  for household in records.households {
    entries.push(entry_for(household, records.sharing, home_positions, date))
  }

  Register {
    date,
    residents_first: records.residents_first,
    max_spare_bedrooms: records.max_spare_bedrooms,
    homes: records.homes,
    entries,
  }
}

// Works out the needs of a household that has been checked, and finds the homes that it names.
fn entry_for(
  household: Household,
  sharing: SharingRules,
  home_positions: HomePositions,
  date: Date,
) -> Entry {
  proved require are_a_family(household.members, date)
  claim every room in result.bedrooms { keeps_children_apart(sharing, room, date) }

  rooms = sharing.arrange(household.members, date)
  proof family_keeps_children_apart(sharing, rooms, household.members, date)
  Entry {
    household,
    bedrooms: rooms,
    need_rank: rank_of(household.access_needs),
    current_home: position_of(household.lives_in, home_positions),
    offered_home: position_of(household.offer?.home, home_positions),
  }
}

fn position_of(id: Name?, home_positions: HomePositions) -> Size? { home_positions.get(try id) }

// Partners can share at any age, so this depends on their being at least 16.
proof fn family_keeps_children_apart(
  rules: SharingRules,
  rooms: [Bedroom],
  members: [Person],
  date: Date,
) {
  require are_a_family(members, date), is_arrangement(rules, rooms, members, date)
  claim every room in rooms { keeps_children_apart(rules, room, date) } by {
    if room is :shared(a, b) { prove beds_for(rooms, a) > 0 and beds_for(rooms, b) > 0 }
  }
}
