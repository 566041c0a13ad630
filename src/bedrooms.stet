// Works out how many bedrooms a household needs, from the trust's rules for who can share one.
part proofs/bedrooms

import time { Date }
import ./names { Name }
import ./sharing_promises {
  are_both_under, are_partners, beds_for, beds_in, digits, is_arrangement, is_best_arrangement,
  is_under, may_share,
}

// Whatever a trust's own ages are, no child shares a bedroom with an adult.
const child_under = 16
const adult_from = 21

pub type Years = Int where it >= 0
pub type Sex = female | male

pub data Person {
  name: Name,
  born: Date,
  sex: Sex? = none,  // If it isn't given, this person is the same sex as nobody.
  partner: Name? = none,
  needs_own_room: Bool = false,
}

// A bedroom sleeps at most two. Partners share one, and these rules say who else can.
pub data SharingRules { any_sex_under: Years, same_sex_under: Years, age_gap_under: Years? = none }

pub type Bedroom = single(Person) | shared(Person, Person)

// Someone born on 29 February is a year older on 1 March, in a year that has no such day.
internal fn age(born: Date, on: Date) -> Int {
  claim is_under(result + 1, born, on) and not is_under(result, born, on)

  has_had_birthday = on.month > born.month or (on.month == born.month and on.day >= born.day)
  Int(on.year) - born.year - if has_had_birthday { 0 } else { 1 }
}

internal fn SharingRules.can_share(self, a: Person, b: Person, on: Date) -> Bool {
  claim result == may_share(self, a, b, on)

  // Whatever the rules are, nobody who needs their own room shares one. Nobody who has a partner,
  // or is past both age limits, shares with anyone but a partner.
  claim if result { not a.needs_own_room and not b.needs_own_room }
  claim if result and not are_partners(a, b) {
    a.partner is none
      and b.partner is none
      and are_both_under(max(@any_sex_under, @same_sex_under), a, b, on)
  }

  if a.needs_own_room or b.needs_own_room { return false }

  (first_born, last_born) = if a.born <= b.born { (a.born, b.born) } else { (b.born, a.born) }
  elder_age = age(first_born, on)
  if elder_age >= adult_from and age(last_born, on) < child_under { return false }

  if a.partner is not none or b.partner is not none {
    return a.partner == b.name and b.partner == a.name
  }

  if @age_gap_under is some(limit) and age(first_born, last_born) >= limit { return false }

  is_same_sex = a.sex is not none and a.sex == b.sex
  elder_age < @any_sex_under or (is_same_sex and elder_age < @same_sex_under)
}

// Puts the people in as few bedrooms as the rules allow.
//
// The eldest without a bed shares with the eldest who can join them. That never costs a room: if a
// best arrangement gave those two other roommates, the roommates could share with each other. This
// depends on the rules in `can_share`, so a new kind of rule may need a real search. If it does,
// the proof of `roommates_can_swap` will fail.
internal fn SharingRules.arrange(self, people: [Person], on: Date) -> List<Bedroom> {
  // Everyone has one bed, there are no other beds, and nobody shares against the rules. No other
  // such arrangement has fewer rooms, so a household isn't refused a home that it would fit.
  claim is_best_arrangement(self, result, people, on)

  var bedrooms = List<Bedroom>(), without_bed = people.sorted_by(person => person.born)

  // The loop uses `greedy_count` rooms, and no arrangement uses fewer.
  spec by_age = without_bed
  prove every other: List<Bedroom> {
    if is_arrangement(self, other, people, on) { greedy_count(self, by_age, on) <= other.size }
  } by {
    greedy_is_fewest(self, other, by_age, on)
  }

  while not without_bed.is_empty() {
    invariant bedrooms.size + greedy_count(self, without_bed, on) == greedy_count(self, by_age, on)
    invariant every person: Person {
      beds_for(bedrooms, person) + without_bed.count_of(person) == people.count_of(person)
    }

    eldest = without_bed.remove(0)
    bedrooms.push(match without_bed.find_where(other => @can_share(eldest, other, on)) {
      some(roommate) => :shared(eldest, without_bed.remove(roommate))
      none => :single(eldest)
    })
  }

  bedrooms
}
