// Why no arrangement has fewer bedrooms than the one that `arrange` finds.
part of bedrooms

spec fn is_eldest_first(people: [Person]) -> Bool {
  every i in 0..people.size {
    every j in 0..i { digits(people[j].born) <= digits(people[i].born) }
  }
}

// Who is left without a bed once the first person, and any roommate, has a room.
spec fn left_after_first(rules: SharingRules, people: [Person], on: Date) -> [Person] {
  require people.size > 0
  claim result.size < people.size

  others = people[1..]
  roommate = others.find_where(other => may_share(rules, people[0], other, on)) else return others
  others.without(roommate)
}

// How many rooms `arrange` uses for people who are in this order.
spec fn greedy_count(rules: SharingRules, people: [Person], on: Date) -> Int {
  decreases people.size

  if people.is_empty() {
    0
  } else {
    1 + greedy_count(rules, left_after_first(rules, people, on), on)
  }
}

// If the eldest takes their first choice, the roommates that those two give up can share instead.
proof fn roommates_can_swap(
  rules: SharingRules,
  eldest: Person,
  choice: Person,
  a: Person,
  b: Person,
  on: Date,
) {
  require digits(eldest.born) <= digits(choice.born) <= digits(a.born),
    digits(eldest.born) <= digits(b.born)
  require may_share(rules, eldest, choice, on)
  require may_share(rules, eldest, a, on), may_share(rules, choice, b, on)
  claim may_share(rules, a, b, on)
}

spec fn roommate_in(room: Bedroom, person: Person) -> Person? {
  :shared(a, b) = room else return none
  if a == person { b } else { a }
}

spec fn room_of(rooms: [Bedroom], person: Person) -> Int {
  require beds_for(rooms, person) > 0
  claim 0 <= result < rooms.size and beds_in(rooms[result], person) > 0

  rooms.find_where(room => beds_in(room, person) > 0) else 0
}

proof fn beds_without(rooms: [Bedroom], at: Int) {
  require 0 <= at < rooms.size
  claim every person: Person {
    beds_for(rooms.without(at), person) == beds_for(rooms, person) - beds_in(rooms[at], person)
  }
}

proof fn beds_with(rooms: [Bedroom], at: Int, room: Bedroom) {
  require 0 <= at < rooms.size
  claim every person: Person {
    beds_for(rooms.with_item_at(at, room), person)
      == beds_for(rooms, person) - beds_in(rooms[at], person) + beds_in(room, person)
  }
}

proof fn count_without(people: [Person], at: Int) {
  require 0 <= at < people.size
  claim every person: Person {
    people.without(at).count_of(person) == people.count_of(person) - Int(people[at] == person)
  }
}

// Turns any arrangement of the people into a smaller one of those who are left after the first.
spec fn exchange(rules: SharingRules, rooms: [Bedroom], people: [Person], on: Date) -> [Bedroom] {
  require people.size > 0, is_eldest_first(people), is_arrangement(rules, rooms, people, on)
  claim result.size < rooms.size
  claim is_arrangement(rules, result, left_after_first(rules, people, on), on)

  eldest = people[0]
  others = people[1..]
  prove people.count_of(eldest) > 0
  first = room_of(rooms, eldest)
  rest = rooms.without(first)
  proof beds_without(rooms, first)
  proof count_without(people, 0)
  prove people.without(0) == others
  given_up = roommate_in(rooms[first], eldest)
  if given_up is some(a) {
    prove may_share(rules, eldest, a, on)
    prove beds_for(rest, a) >= 0
    prove others.count_of(a) > 0
    prove others.has(a)
  }

  at = others.find_where(other => may_share(rules, eldest, other, on)) else return rest
  choice = others[at]
  proof count_without(others, at)
  if given_up == choice { return rest }

  // The eldest's choice leaves another room, and whoever the eldest gave up takes that bed.
  prove others.count_of(choice) > 0
  second = room_of(rest, choice)
  if given_up is some(a) and roommate_in(rest[second], choice) is some(b) {
    prove beds_for(rest, b) > 0
    prove people.count_of(b) > 0
    prove people.has(b)
    proof roommates_can_swap(rules, eldest, choice, a, b, on)
    proof beds_with(rest, second, :shared(a, b))
    return rest.with_item_at(second, :shared(a, b))
  }

  if (given_up else roommate_in(rest[second], choice)) is some(left) {
    proof beds_with(rest, second, :single(left))
    return rest.with_item_at(second, :single(left))
  }

  proof beds_without(rest, second)
  rest.without(second)
}

proof fn greedy_is_fewest(rules: SharingRules, rooms: [Bedroom], people: [Person], on: Date) {
  require is_eldest_first(people), is_arrangement(rules, rooms, people, on)
  decreases people.size
  claim greedy_count(rules, people, on) <= rooms.size

  if people.size > 0 {
    greedy_is_fewest(
      rules,
      exchange(rules, rooms, people, on),
      left_after_first(rules, people, on),
      on,
    )
  }
}
