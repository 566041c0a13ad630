// What it means for the staff's records to have no mistake, for the claims of mistakes.stet.
import time { Date }
import ./bedrooms { Person }
import ./names { Name }
import ./records { Home, Household, Records }
import ./sharing_promises { are_partners, is_under }

pub spec fn are_consistent(records: Records, date: Date) -> Bool {
  records.sharing.any_sex_under <= records.sharing.same_sex_under
    and have_distinct_ids(records.homes)
    and every i in 0..records.households.size { is_consistent_at(records, i, date) }
}

// The household at this position has no mistake of its own, and no clash with an earlier one.
pub spec fn is_consistent_at(records: Records, position: Int, date: Date) -> Bool {
  household = records.households.get(position) else return false
  is_well_formed(household, records.homes, date)
    and (if household.lives_in is some(id) {
      any home in records.homes { home.id == id and not home.vacant }
    })
    and every j in 0..position { are_separate(household, records.households[j]) }
}

// The ids have the same words, if A to Z count as a to z.
pub spec fn are_alike(a: Name, b: Name) -> Bool {
  a.lower_ascii().word_list() == b.lower_ascii().word_list()
}

pub spec fn have_distinct_ids(homes: [Home]) -> Bool {
  every i in 0..homes.size {
    every j in 0..i { not are_alike(homes[i].id, homes[j].id) }
  }
}

pub spec fn are_separate(a: Household, b: Household) -> Bool {
  not are_alike(a.id, b.id)
    and (a.lives_in is none or a.lives_in != b.lives_in)
    and (a.offer is none or a.offer?.home != b.offer?.home)
}

pub spec fn is_well_formed(household: Household, homes: [Home], date: Date) -> Bool {
  has_possible_wait(household, date)
    and (every id in household.declined { is_listed(id, homes) })
    and (if household.offer is some(offer) { is_listed(offer.home, homes) })
    and are_a_family(household.members, date)
}

// Its wait has begun, and is no longer than the life of one of its members.
pub spec fn has_possible_wait(household: Household, date: Date) -> Bool {
  any person in household.members { person.born <= household.waiting_since <= date }
}

pub spec fn is_listed(id: Name, homes: [Home]) -> Bool {
  any home in homes { home.id == id }
}

// They've all been born, and their names differ. Anyone with a partner is at least 16, and that
// partner is another of them.
pub spec fn are_a_family(members: [Person], date: Date) -> Bool {
  every i, person in members {
    person.born <= date
      and (every j in 0..i { members[j].name != person.name })
      and if person.partner is not none {
        not is_under(16, person.born, date)
          and any j, other in members { j != i and are_partners(person, other) }
      }
  }
}
