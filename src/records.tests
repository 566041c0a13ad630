import ./samples { date }

const example: Str = embed "../examples/trust.json"

fn read_with(original: Str, replacement: Str) -> Records {
  Records.from_json(example.replace(original, replacement))
}

test "the example is read" {
  records = Records.from_json(example)
  expect records.homes.map(home => home.vacant) == [true, false, false]
  expect records.homes[1].monthly_cost == 940.50
  expect records.households[0].waiting_since == date("2023-03-14")
  expect records.households[4].access_needs == Set.of([Adaptation.step_free, Adaptation.wheelchair])
}

test "the fields that the example leaves out are read too" {
  with_gap = read_with(`"same_sex_under": 16`, `"same_sex_under": 16, "age_gap_under": 5`)
  expect with_gap.sharing
    == SharingRules { any_sex_under: 10, same_sex_under: 16, age_gap_under: 5 }

  with_refusal = read_with(`"id": "Haddad"`, `"id": "Haddad", "declined": ["9 Birch Row"]`)
  expect with_refusal.households[2].declined.keys() == ["9 Birch Row"]
  expect read_with(`"max_spare_bedrooms": 0,`, "").max_spare_bedrooms is none
}

test "residents_first is false unless it's given as true" {
  expect read_with(`"sharing"`, `"residents_first": true, "sharing"`).residents_first
  expect not read_with(`"sharing"`, `"residents_first": false, "sharing"`).residents_first
  expect not Records.from_json(example).residents_first
}

fn read_offer(offer: Str) -> RecordedOffer? {
  read_with(`"id": "Haddad"`, `"id": "Haddad", "offer": ` + offer).households[2].offer
}

test "an offer names a home, and has no answer unless it's accepted" {
  expect read_offer(each(`{"home": "A"}`, `{"home": "A", "accepted": false}`))
    == RecordedOffer { home: "A", accepted: false }
  expect read_offer(`{"home": "A", "accepted": true}`)
    == RecordedOffer { home: "A", accepted: true }
  expect read_offer(each(`{"accepted": true}`, `{"home": "A", "acepted": true}`)) fails json.Error {
    ..,
  }
}

test "a field that's given twice is refused, since either could hide a need" {
  expect read_with(`"id": "Reyes"`, `"id": "Reyes", "access_needs": []`) fails json.Error {
    path: "households[4].access_needs",
    ..,
  }
}

test "a negative limit is refused" {
  expect read_with(`"max_spare_bedrooms": 0`, `"max_spare_bedrooms": -1`) fails json.Error {
    path: "max_spare_bedrooms",
    ..,
  }

  expect read_with(`"any_sex_under": 10`, `"any_sex_under": -1`) fails json.Error {
    path: "sharing.any_sex_under",
    ..,
  }

  expect read_with(`"max_monthly_cost": 1200`, `"max_monthly_cost": -0.01`) fails json.Error {
    path: "households[0].max_monthly_cost",
    ..,
  }
}

test "a household with no members is refused, since it would need no bedroom" {
  nobody = `{"id": "Lee", "members": [], "waiting_since": "2020-01-01", "max_monthly_cost": 900},`
  expect read_with(`"households": [`, `"households": [` + nobody) fails json.Error {
    path: "households[0].members",
    ..,
  }
}

test "a misspelled field or adaptation is refused" {
  expect read_with("access_needs", "acess_needs") fails json.Error { .. }
  expect read_with("wheelchair", "wheel chair") fails json.Error { .. }
}

test "a value that's out of range is refused" {
  expect read_with(`"bedrooms": 4`, `"bedrooms": 0`) fails json.Error {
    path: "homes[0].bedrooms",
    ..,
  }

  expect read_with("940.50", each("-1", "940.505")) fails json.Error {
    path: "homes[1].monthly_cost",
    ..,
  }

  expect read_with("2023-03-14", "2023-02-29") fails json.Error {
    path: "households[0].waiting_since",
    ..,
  }

  expect read_with("Okafor", each(" ", `a\nb`)) fails json.Error { path: "households[0].id", .. }
}

fn refusal_of_id(id: Str) -> Text? {
  home = `{"id": ` + json.encode(id) + `, "bedrooms": 1, "monthly_cost": 0}`
  sharing = `{"any_sex_under": 0, "same_sex_under": 0}`
  _ = Records.from_json(
    `{"sharing": ` + sharing + `, "households": [], "homes": [` + home + `]}`
  ) catch e {
    return "{e.reason}"
  }

  none
}

test "whatever its characters, an id is only refused for what's true of it" {
  // These run past the last of the control characters, the direction marks and the spaces.
  for char in List.filled_by(0x3100, code => u32(code)).filter_map(code => Char.of(code)) {
    is_invisible = Int(char) is 0..=0x1f | 0x7f..=0x9f | 0x61c | 0x200e | 0x200f | 0x2028..=0x202e
      | 0x2066..=0x2069
    for id in ["{char}", "Kay{char}"] {
      expected: Text? = if id.is_blank() {
        "must be one line of text that isn't blank"
      } else if is_invisible {
        "has an invisible or control character"
      } else {
        none
      }

      expect refusal_of_id(id) == expected
    }
  }
}
