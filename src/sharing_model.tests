// A slow, plain reading of the rules for bedrooms, which calls none of the code that it checks, and
// generated families to try it on.
import time { Date }
import ./bedrooms { Person, Sex, SharingRules }
import ./samples { today }

pub fn years_between(earlier: Date, later: Date) -> Int { earlier.months_until(later) / 12 }

fn are_roommates(rules: SharingRules, a: Person, b: Person) -> Bool {
  pair = [a, b]
  if pair.any(person => person.needs_own_room) { return false }

  ages = pair.map(person => years_between(person.born, today()))
  if ages.any(age => age < 16) and ages.any(age => age >= 21) { return false }
  if a.partner == b.name and b.partner == a.name { return true }
  if pair.any(person => person.partner is not none) { return false }

  limit = match (a.sex, b.sex) {
    (some(:female), some(:female)) | (some(:male), some(:male)) =>
      max(rules.any_sex_under, rules.same_sex_under)
    else => rules.any_sex_under
  }

  gap = years_between(min(a.born, b.born), max(a.born, b.born))
  ages.all(age => age < limit) and gap < (rules.age_gap_under else Int.max_value())
}

// Tries every way to pair people up.
pub fn fewest_rooms(rules: SharingRules, people: [Person]) -> Int {
  first = people.first() else return 0
  var fewest = 1 + fewest_rooms(rules, people[1..])
  for at in 1..people.size {
    if are_roommates(rules, first, people[at]) {
      var others = copy people[1..]
      _ = others.remove(at - 1)
      fewest = min(fewest, 1 + fewest_rooms(rules, others))
    }
  }

  fewest
}

// Ages and limits are multiples of four years, and each birthday is within a day of today. So
// people are often just under a limit or just past it, and so are the gaps between them.
type Stage = Int where 0 <= it <= 6
type Birthday = yesterday | this_day | tomorrow
type Role = alone | also_alone | still_alone | own_room | partner | partner_with_own_room

pub data RulesSketch { any_sex: Stage, same_sex: Stage, age_gap: Stage? }
pub data PersonSketch { stage: Stage, birthday: Birthday, sex: Sex?, role: Role }

pub fn RulesSketch.rules(self) -> SharingRules {
  SharingRules {
    any_sex_under: @any_sex * 4,
    same_sex_under: @same_sex * 4,
    age_gap_under: @age_gap.map(stage => stage * 4),
  }
}

fn PersonSketch.person(self, number: Int) -> Person {
  day = today().day + Int(@birthday) - 1
  born = Date.of(today().year - @stage * 4, today().month, day) else panic("that's a date")
  Person {
    name: "person {number}",
    born: min(born, today()),
    sex: @sex,
    needs_own_room: @role is :own_room | :partner_with_own_room,
  }
}

// Those who are sketched as partners are paired in order, and an odd one out stays single.
pub fn family(sketches: [PersonSketch]) -> List<Person> {
  var people = List<Person>(), unpaired: Int? = none
  for number, sketch in sketches {
    people.push(sketch.person(number))
    if sketch.role is not :partner | :partner_with_own_room { continue }
    if unpaired.take() is some(other) {
      people[number].partner = people[other].name
      people[other].partner = people[number].name
    } else {
      unpaired = number
    }
  }

  people
}
