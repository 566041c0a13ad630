// The words that the claims about bedrooms use. They're written from the rules in README.md and
// NOTES.md, and call none of the code that they judge.
import time { Date }
import ./bedrooms { Bedroom, Person, SharingRules }

// Writes 6 January 2027 as 20270106, so that the same day a year later is 10,000 more.
pub spec fn digits(date: Date) -> Int { date.year * 10_000 + date.month * 100 + date.day }

// Whether `on` comes before the birthday on which someone turns `years`.
pub spec fn is_under(years: Int, born: Date, on: Date) -> Bool {
  digits(on) < digits(born) + years * 10_000
}

pub spec fn are_both_under(years: Int, a: Person, b: Person, on: Date) -> Bool {
  is_under(years, a.born, on) and is_under(years, b.born, on)
}

pub spec fn are_born_within(years: Int, a: Person, b: Person) -> Bool {
  is_under(years, a.born, b.born) and is_under(years, b.born, a.born)
}

pub spec fn are_partners(a: Person, b: Person) -> Bool {
  a.partner == b.name and b.partner == a.name
}

pub spec fn are_same_sex(a: Person, b: Person) -> Bool {
  (a.sex == :female and b.sex == :female) or (a.sex == :male and b.sex == :male)
}

pub spec fn may_share(rules: SharingRules, a: Person, b: Person, on: Date) -> Bool {
  are_single = a.partner is none and b.partner is none
  are_young_enough = are_both_under(rules.any_sex_under, a, b, on)
    or (are_same_sex(a, b) and are_both_under(rules.same_sex_under, a, b, on))
  are_close_in_age = if rules.age_gap_under is some(years) {
    are_born_within(years, a, b)
  } else {
    true
  }

  has_child = is_under(16, a.born, on) or is_under(16, b.born, on)

  not a.needs_own_room
    and not b.needs_own_room
    and (not has_child or are_both_under(21, a, b, on))
    and (are_partners(a, b) or (are_single and are_young_enough and are_close_in_age))
}

pub spec fn beds_in(room: Bedroom, person: Person) -> Int {
  match room {
    :single(only) => Int(only == person)
    :shared(a, b) => Int(a == person) + Int(b == person)
  }
}

pub spec fn beds_for(rooms: [Bedroom], person: Person) -> Int {
  rooms.sum(room => beds_in(room, person))
}

// Each of the people has one bed, nobody else has any, and nobody shares against the rules.
pub spec fn is_arrangement(
  rules: SharingRules,
  rooms: [Bedroom],
  people: [Person],
  on: Date,
) -> Bool {
  (every person: Person { beds_for(rooms, person) == people.count_of(person) })
    and every room in rooms {
      if room is :shared(a, b) { may_share(rules, a, b, on) }
    }
}

// The rooms are an arrangement, and no other has fewer.
pub spec fn is_best_arrangement(
  rules: SharingRules,
  rooms: [Bedroom],
  people: [Person],
  on: Date,
) -> Bool {
  is_arrangement(rules, rooms, people, on) and every other: List<Bedroom> {
    if is_arrangement(rules, other, people, on) { rooms.size <= other.size }
  }
}

// Nobody under 16 shares the room with someone who's 21 or over, or is past both of the trust's age
// limits.
pub spec fn keeps_children_apart(rules: SharingRules, room: Bedroom, on: Date) -> Bool {
  :shared(a, b) = room else return true
  if is_under(16, a.born, on) or is_under(16, b.born, on) {
    are_both_under(21, a, b, on)
      and are_both_under(max(rules.any_sex_under, rules.same_sex_under), a, b, on)
  }
}

// Unless they're partners, two who aren't the same sex only share while they're under both limits.
pub spec fn keeps_sexes_apart(rules: SharingRules, room: Bedroom, on: Date) -> Bool {
  :shared(a, b) = room else return true
  are_partners(a, b)
    or are_same_sex(a, b)
    or are_both_under(min(rules.any_sex_under, rules.same_sex_under), a, b, on)
}
