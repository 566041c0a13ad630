import ./samples { date, today }
import ./sharing_model { PersonSketch, RulesSketch, family, fewest_rooms, years_between }

const usual = SharingRules { any_sex_under: 10, same_sex_under: 16 }

// Someone whose birthday was a few days ago.
fn aged(years: Int, sex: Sex?, name: Str = "Kim") -> Person {
  Person { name, born: date("{2027 - years}-01-01"), sex }
}

fn rooms_for(people: [Person], rules: SharingRules = usual) -> Int {
  rules.arrange(people, today()).size
}

test "partners share, unless one needs a room of their own" {
  ann = Person { ..aged(40, :female, "Ann"), partner: "Bo" }
  bo = Person { ..aged(41, :male, "Bo"), partner: "Ann" }
  expect usual.arrange([ann, bo], today()) == [:shared(bo, ann)]
  expect rooms_for([ann, Person { ..bo, needs_own_room: true }]) == 2
}

test "someone with a partner shares with nobody else, even if they're young enough to" {
  rules = SharingRules { ..usual, same_sex_under: 21 }
  ann = Person { ..aged(19, :female, "Ann"), partner: "Bo" }
  bo = Person { ..aged(18, :male, "Bo"), partner: "Ann" }
  sister = aged(each(20, 17), :female, "Cy")
  brother = aged(each(20, 16), :male, "Dan")

  // Ann with her sister and Bo with his brother would take only two rooms.
  expect rooms_for([ann, bo, sister, brother], rules) == 3
  expect rules.arrange([ann, bo, sister, brother], today()).has(:shared(ann, bo))
  expect rooms_for([ann, Person { ..bo, needs_own_room: true }, sister], rules) == 3
}

test "partners share across any age gap" {
  ann = Person { ..aged(40, :female, "Ann"), partner: "Bo" }
  bo = Person { ..aged(55, :male, "Bo"), partner: "Ann" }
  expect rooms_for([ann, bo], SharingRules { ..usual, age_gap_under: 5 }) == 1
}

test "other adults don't share, with each other or with a child" {
  expect rooms_for([aged(40, :female), aged(38, :female), aged(3, :female)]) == 3
}

test "young children share whatever their sex, and older ones only with the same sex" {
  expect rooms_for([aged(9, :female), aged(2, :male)]) == 1
  expect rooms_for([aged(10, :female), aged(2, :male)]) == 2
  expect rooms_for([aged(15, :male), aged(2, :male)]) == 1
  expect rooms_for([aged(16, :male), aged(15, :male)]) == 2
}

test "a sister of 16 to 20 can share with an adult or with a child, and saves a room either way" {
  rules = SharingRules { ..usual, same_sex_under: 100 }
  expect rooms_for([30, 20, 16, 5].map(years => aged(years, :female)), rules) == 2
  expect rooms_for([30, 25, 21, 5].map(years => aged(years, :female)), rules) == 3
}

test "a bedroom sleeps at most two" {
  expect rooms_for([aged(1, :male), aged(2, :male), aged(3, :male)]) == 2
}

test "children whose sex isn't given share only while any two could" {
  expect rooms_for([aged(9, none), aged(8, none)]) == 1
  expect rooms_for([aged(12, none), aged(11, none)]) == 2
}

test "the two youngest are split up if that saves a room" {
  expect rooms_for([aged(4, :male), aged(5, :female), aged(13, :male), aged(14, :female)]) == 2
}

test "an age gap is measured between the birth dates" {
  rules = SharingRules { ..usual, age_gap_under: 5 }
  elder = Person { name: "Al", born: date("2018-06-10") }
  expect rooms_for([elder, Person { name: "Bo", born: date("2023-06-09") }], rules) == 1
  expect rooms_for([elder, Person { name: "Bo", born: date("2023-06-10") }], rules) == 2
}

test "an age gap also keeps apart children of the same sex" {
  rules = SharingRules { ..usual, age_gap_under: 5 }
  sex = each(Sex.all)
  elder = each(9, 15)  // One is under both age limits, and the other only under the second.
  expect rooms_for([aged(elder, sex), aged(elder - 4, sex)], rules) == 1
  expect rooms_for([aged(elder, sex), aged(elder - 5, sex)], rules) == 2
}

test "twins share under any age gap but zero" {
  twins = [aged(3, :female), aged(3, :male)]
  expect rooms_for(twins, SharingRules { ..usual, age_gap_under: 1 }) == 1
  expect rooms_for(twins, SharingRules { ..usual, age_gap_under: 0 }) == 2
}

test "an age changes on the birthday" {
  expect age(date("2017-01-07"), today()) == 9
  expect age(date("2017-01-06"), today()) == 10
  expect age(date("2016-02-29"), date("2026-02-28")) == 9
  expect age(date("2016-02-29"), date("2026-03-01")) == 10
}

type DayOfLeapCycle = Int where 0 <= it <= 1461

test "an age is the whole years that the calendar counts" (offset: DayOfLeapCycle) {
  born = date("2015-03-01").plus_days(offset) else panic("that's a date")
  for on in date("2027-01-01").through(date("2028-12-31")) {
    expect age(born, on) == years_between(born, on)
  }
}

type ChildYears = Int where 0 <= it <= 18
type DaysOld = Int where 0 <= it <= 7000

test "no arrangement uses fewer bedrooms" (
  children: [(DaysOld, Sex?); 8],
  any_sex_under: ChildYears,
  same_sex_under: ChildYears,
  age_gap_under: ChildYears?,
) {
  rules = SharingRules { any_sex_under, same_sex_under, age_gap_under }
  people = children.map(((days_old, sex)) => {
    Person { name: "Kim", born: today().plus_days(-days_old) else panic("that's a date"), sex }
  })

  for size in 0..=people.size {
    expect rooms_for(people[..size], rules) == fewest_rooms(rules, people[..size])
  }
}

test "a family with couples, adults and own rooms gets the fewest bedrooms" (
  sketches: [PersonSketch; 7],
  rules_sketch: RulesSketch,
) {
  rules = rules_sketch.rules()
  for size in 1..=sketches.size {
    people = family(sketches[..size])
    expect rooms_for(people, rules) == fewest_rooms(rules, people)
  }
}
