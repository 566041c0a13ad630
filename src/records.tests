import ./samples { date }

const example: Str = embed "../examples/trust.json"

fn read_with(original: Str, replacement: Str) -> Records {
  Records.from_json(example.replace(original, replacement))
}

test "the example is read" {
  records = Records.from_json(example)
  expect records.homes.map(home => home.vacant) == [true, false, false]
  expect records.homes[1].monthly_cost == 940.50
  expect records.households[0].waiting_since == date("2023-03-14")
  expect records.households[4].access_needs == Set.of([Adaptation.step_free, Adaptation.wheelchair])
}

test "a misspelled field or adaptation is refused" {
  expect read_with("access_needs", "acess_needs") fails json.Error { .. }
  expect read_with("wheelchair", "wheel chair") fails json.Error { .. }
}

test "a value that's out of range is refused" {
  expect read_with(`"bedrooms": 4`, `"bedrooms": 0`) fails json.Error {
    path: "homes[0].bedrooms",
    ..,
  }

  expect read_with("940.50", each("-1", "940.505")) fails json.Error {
    path: "homes[1].monthly_cost",
    ..,
  }

  expect read_with("2023-03-14", "2023-02-29") fails json.Error {
    path: "households[0].waiting_since",
    ..,
  }

  expect read_with("Okafor", each(" ", `a\nb`)) fails json.Error { path: "households[0].id", .. }
}
