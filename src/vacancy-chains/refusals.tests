// Records that every command refuses, and what it says of them.
import json
import vacancy_chains { Household, Person, Register }
import server/scenarios { CommandResult }
import ./main { example, run_tool }
import ../samples {
  accepting, applicant, date, occupied, offered, records_of, resident, today, vacant,
}

// Expects each command to refuse the input, and to print nothing else.
fn expect_refusal(input: Str, message: Str) {
  for command in ["plan", "next", "needs"] {
    expect run_tool("{command} - --on 2027-01-06", input)
      == CommandResult { exit_code: 1, stderr: "vacancy-chains: {message}\n" }
  }
}

test "a mistake in the records is reported, and no offers are printed" with scenarios {
  expect_refusal(example.replace("940.50", "-1"), `"homes[1].monthly_cost": must be at least 0`)
  expect_refusal(example.replace("Novak", "Okafor"), "household Okafor is listed twice")
}

test "only the first mistake is named" with scenarios {
  (mended, message) = each(
    (0, "any_sex_under is 16, but can't be above same_sex_under, which is 10"),
    (1, "home a is listed twice"),
    (2, "household Lee starts waiting after the date of the plan"),
    (3, "household Kay names Z, which isn't a listed home"),
  )
  var records = records_of([vacant("A")], [applicant("Lee"), resident("Kay", "Z")])
  if mended < 1 {
    swap(edit records.sharing.any_sex_under, edit records.sharing.same_sex_under)
  }

  if mended < 2 { records.homes.push(occupied("a")) }
  if mended < 3 { records.households[0] = applicant("Lee", 2028) }
  expect_refusal(json.encode(records), message)
}

test "a residents_first that isn't true or false is refused by name" with scenarios {
  value = each(`"yes"`, `"true"`, "null", "0", "1", "[]")
  reason = if value == "null" { "is null" } else { "must be true or false" }
  input = example.replace(`"sharing"`, `"residents_first": ` + value + `, "sharing"`)
  expect_refusal(input, `"residents_first": ` + reason)
}

test "an id or a name with a direction mark is refused for its invisible character" with scenarios {
  (name, path) = each(("Okafor", "households[0].id"), ("Ada", "households[0].members[0].name"))
  expect_refusal(
    example.replace("\"{name}\"", "\"{name}\u{200f}\""),
    "\"{path}\": has an invisible or control character",
  )
}

test "an item that's twice in a list is refused" with scenarios {
  (before, list, path) = each(
    (`"id": "Okafor"`, `"declined": ["9 Birch Row", "9 Birch Row"]`, "households[0].declined"),
    (`"id": "Okafor"`, `"access_needs": ["hoist", "hoist"]`, "households[0].access_needs"),
    (`"id": "4 Alder Close"`, `"adaptations": ["hoist", "hoist"]`, "homes[0].adaptations"),
  )
  expect_refusal(example.replace(before, "{before}, {list}"), "\"{path}[1]\": appears twice")
}

test "sharing ages that are the wrong way round are refused, and equal ones aren't" with scenarios {
  var records = records_of([vacant("A")], [applicant("Lee")])
  records.sharing.any_sex_under = 16
  records.sharing.same_sex_under = 10
  expect_refusal(
    json.encode(records),
    "any_sex_under is 16, but can't be above same_sex_under, which is 10",
  )
  expect Register(records, today()) fails :sharing_ages_swapped(16, 10)

  records.sharing.any_sex_under = 10
  expect Register(records, today()).entries.size == 1
}

test "a vacancy that's typed again with a space at the end is refused" with scenarios {
  homes = [vacant("4 Alder Close"), vacant("4 Alder Close ")]
  records = records_of(homes, [applicant("Lee"), applicant("Kay")])
  expect_refusal(json.encode(records), "home 4 Alder Close  is listed twice")
}

test "a partner is refused until their sixteenth birthday" with scenarios {
  al = Person { name: "Al", born: date("1980-05-01"), partner: "Bo" }
  bo = Person { name: "Bo", born: date("2011-01-07"), partner: "Al" }
  kay = Household { ..applicant("Kay"), members: [al, bo] }
  expect_refusal(
    json.encode(records_of([], [kay])),
    "in household Kay, Bo has a partner but is under 16",
  )

  of_age = Household { ..kay, members: [al, Person { ..bo, born: date("2011-01-06") }] }
  expect Register(records_of([], [of_age]), today()).entries[0].bedrooms.size == 1
}

test "a waiting date before the oldest member's birth is refused" with scenarios {
  bo = Person { name: "Bo", born: date("1985-01-01") }
  al = Person { name: "Al", born: date("1980-05-01") }
  kay = Household { ..applicant("Kay"), members: [bo, al], waiting_since: date("1980-04-30") }

  expect_refusal(
    json.encode(records_of([], [kay])),
    "household Kay starts waiting before its oldest member was born",
  )

  since_birth = Household { ..kay, waiting_since: al.born }
  expect Register(records_of([], [since_birth]), today()).entries.size == 1
}

test "two offers of one home, or one of an unlisted home, are refused" with scenarios {
  (households, message) = each(
    (
      [offered(applicant("Lee"), "A"), accepting(applicant("Kay"), "A")],
      "home A is offered to two households",
    ),
    (
      [offered(applicant("Lee"), "Z"), applicant("Kay")],
      "household Lee names Z, which isn't a listed home",
    ),
  )
  expect_refusal(json.encode(records_of([vacant("A")], households)), message)
}
