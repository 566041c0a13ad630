import ./bedrooms { Person }
import ./samples {
  accepting, adult, applicant, date, occupied, offered, records_of, resident, today, vacant,
}

fn register_of(homes: [Home], households: [Household]) -> Register {
  Register(records_of(homes, households), today())
}

fn with_members(members: [Person]) -> Register {
  register_of([], [Household { ..applicant("Lee"), members }])
}

test "each entry has the household's current home and the bedrooms that it needs" {
  households = [applicant("Lee", bedrooms: 3), resident("Kay", "B")]
  entries = register_of([vacant("A"), occupied("B")], households).entries
  expect entries.map(entry => entry.bedrooms.size) == [3, 1]
  expect entries[0].current_home is none and entries[1].current_home == 1
}

test "needs follow the date of the plan" {
  girl = Person { name: "Jo", born: date("2017-01-07"), sex: :female }
  boy = Person { name: "Al", born: date("2020-01-01"), sex: :male }
  family = records_of([], [Household { ..applicant("Lee"), members: [adult("Di"), girl, boy] }])
  expect Register(family, date("2027-01-06")).entries[0].bedrooms.size == 2
  expect Register(family, date("2027-01-07")).entries[0].bedrooms.size == 3
}

test "nothing may be listed twice" {
  expect register_of([vacant("A"), occupied("A")], []) fails :repeated_home("A")
  expect register_of([], [applicant("Lee"), applicant("Lee")]) fails :repeated_household("Lee")
  expect with_members([adult("Di"), adult("Di")]) fails :repeated_member("Lee", "Di")
}

test "ids that differ only in their spaces or in the case of A to Z are listed twice" {
  alder = vacant("4 Alder Close")
  expect register_of([alder, vacant("4 Alder Close ")], []) fails :repeated_home("4 Alder Close ")
  expect register_of([alder, vacant("4  alder close")], []) fails :repeated_home("4  alder close")
  expect register_of([], [applicant("Kay"), applicant(" KAY")]) fails :repeated_household(" KAY")
  expect register_of([vacant("1 1 High St"), vacant("11 High St")], []).homes.size == 2
}

// A way in which two typings of an id may differ, at one point.
table Slip     | first: Str | second: Str {
  same         | "1"        | "1"
  capital_a    | "A"        | "a"
  capital_z    | "z"        | "Z"
  more_spaces  | " "        | "   "
  added_space  | ""         | " "
  lost_space   | " "        | ""
  other_letter | "a"        | "b"
  accent       | "É"        | "é"
  no_break     | "\u{a0}"   | " "
}

// Reads an id a character at a time.
fn plain_spelling(id: Str) -> Text {
  var spelling = "", is_after_space = false
  for char in id.chars {
    if char != ' ' {
      if is_after_space and not spelling.is_empty() { spelling.push(' ') }
      spelling.push_char(char.lower_ascii())
    }

    is_after_space = char == ' '
  }

  spelling
}

test "two ids are refused just if they're spelled alike" (before: [Slip?; 2], after: [Slip?; 2]) {
  slips = before.filter_map(slip => slip) + [Slip.same] + after.filter_map(slip => slip)
  first = slips.map(slip => slip.first).join("")
  second = slips.map(slip => slip.second).join("")
  homes = [vacant(first), vacant("Other"), occupied(second)]
  households = [applicant(first), applicant("Other"), applicant(second)]
  if plain_spelling(first) == plain_spelling(second) {
    expect register_of(homes, []) fails :repeated_home(_)
    expect register_of([], households) fails :repeated_household(_)
  } else {
    expect register_of(homes, households).homes[2].id == second
  }
}

test "a resident's home is listed, isn't vacant and isn't anyone else's" {
  lee = resident("Lee", "A")
  expect register_of([], [lee]) fails :unknown_home("Lee", "A")
  expect register_of([vacant("A")], [lee]) fails :lives_in_vacant_home("Lee", "A")
  expect register_of([occupied("A")], [lee, resident("Kay", "A")]) fails :lives_in_taken_home(
    "Kay",
    "A",
  )
}

test "a declined home is listed, so that a misspelled one isn't offered again" {
  lee = Household { ..applicant("Lee"), declined: Set.of(["a"]) }
  expect register_of([vacant("A")], [lee]) fails :unknown_home("Lee", "a")
}

test "an offer is of a listed home, matched exactly, and no home has two" {
  homes = [vacant("A"), occupied("B")]
  lee = offered(applicant("Lee"), "B")
  expect register_of(homes, [lee, applicant("Kay")]).entries.map(entry => entry.offered_home)
    == [some(1), none]
  expect register_of(homes, [offered(lee, "b")]) fails :unknown_home("Lee", "b")
  expect register_of(homes, [lee, accepting(applicant("Kay"), "B")]) fails :offered_twice("B")
}

test "partners name each other" {
  di = Person { ..adult("Di"), partner: "Ed" }
  expect with_members([di, Person { ..adult("Ed"), partner: "Di" }]).entries[0].bedrooms.size == 1
  expect with_members([di]) fails :unmatched_partner("Lee", "Di")
  expect with_members([di, adult("Ed")]) fails :unmatched_partner("Lee", "Di")
  expect with_members([Person { ..di, partner: "Di" }]) fails :unmatched_partner("Lee", "Di")
}

test "dates may be as late as the day of the plan, and no later" {
  baby = Person { name: "Jo", born: today() }
  newest = Household { ..applicant("Lee"), members: [baby], waiting_since: today() }
  expect register_of([], [newest]).entries.size == 1
  expect with_members([Person { ..baby, born: date("2027-01-07") }]) fails :not_yet_born(
    "Lee",
    "Jo",
  )
  expect register_of([], [applicant("Lee", since: 2028)]) fails :not_yet_waiting("Lee")
}

test "a partner who was born on 29 February is 16 on that day, and not the day before" {
  di = Person { ..adult("Di"), partner: "Ed" }
  ed = Person { name: "Ed", born: date("2012-02-29"), partner: "Di" }
  couple = records_of([], [Household { ..applicant("Lee"), members: [ed, di] }])
  expect Register(couple, date("2028-02-28")) fails :underage_partner("Lee", "Ed")
  expect Register(couple, date("2028-02-29")).entries[0].bedrooms.size == 1
}

test "a partner can't be shared, or be in another household" {
  di = Person { ..adult("Di"), partner: "Ed" }
  ed = Person { ..adult("Ed"), partner: "Di" }
  flo = Person { ..adult("Flo"), partner: "Ed" }
  expect with_members([di, ed, flo]) fails :unmatched_partner("Lee", "Flo")

  lee = Household { ..applicant("Lee"), members: [di] }
  kay = Household { ..applicant("Kay"), members: [ed] }
  expect register_of([], [lee, kay]) fails :unmatched_partner("Lee", "Di")
}

test "lives_in is matched exactly, and so are members' names" {
  expect register_of([occupied("A")], [resident("Lee", each("a", "A "))]) fails :unknown_home(
    "Lee",
    _,
  )
  expect with_members([adult("Di"), adult("di")]).entries[0].bedrooms.size == 2
}

fn message(problem: Problem) -> Text { problem.text() }

test message {
  :repeated_home("A")               => "home A is listed twice"
  :repeated_household("Lee")        => "household Lee is listed twice"
  :repeated_member("Lee", "Di")     => "household Lee lists Di twice"
  :unknown_home("Lee", "A")         => "household Lee names A, which isn't a listed home"
  :lives_in_vacant_home("Lee", "A") => "household Lee lives in A, which is marked vacant"
  :lives_in_taken_home("Lee", "A")  => "household Lee lives in A, and so does another"
  :unmatched_partner("Lee", "Di")   => "in household Lee, Di's partner must be another member who names Di too"
  :not_yet_born("Lee", "Jo")        => "in household Lee, Jo is born after the date of the plan"
  :not_yet_waiting("Lee")           => "household Lee starts waiting after the date of the plan"
  :underage_partner("Lee", "Jo")    => "in household Lee, Jo has a partner but is under 16"
  :waiting_before_birth("Lee")      => "household Lee starts waiting before its oldest member was born"
  :offered_twice("A")               => "home A is offered to two households"
  :sharing_ages_swapped(16, 10)     => "any_sex_under is 16, but can't be above same_sex_under, which is 10"
}
