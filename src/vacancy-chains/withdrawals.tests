// The offers that `next` withdraws, and those that it puts back.
import vacancy_chains { Household, Person }
import server/scenarios
import ./main { output_of, steps }
import ../samples {
  accepting, adapted, adult, applicant, date, needing, occupied, offered, records_of, resident,
  vacant,
}

test "next withdraws a home that a family has outgrown" with scenarios {
  boy = Person { name: "Al", born: date("2017-01-07"), sex: :male }
  girl = Person { name: "Jo", born: date("2019-05-01"), sex: :female }
  lee = Household { ..resident("Lee", "B", 2019), members: [adult("Di"), boy, girl] }
  homes = [vacant("A", 2), occupied("B")]
  households = [accepting(lee, "A"), offered(applicant("Roy", 2021), "B")]
  withdrawn: List<Text> = ["Withdraw A from Lee: not eligible", "Withdraw B from Roy: not free"]
  expect output_of("next", records_of(homes, households))
    == steps(["Chain 1: wait for Roy to answer on B"])
  expect output_of("next", records_of(homes, households), "2027-01-07")
    == steps(["Chain 1: offer A to Roy"], withdrawn, "2027-01-07")
}

test "next withdraws the rest of a chain when a household pulls out" with scenarios {
  households = [
    Household { ..resident("Lee", "B", 2019), declined: Set.of(["A"]) },
    accepting(resident("Kay", "C", 2020), "B"),
    accepting(applicant("Roy", 2021), "C"),
  ]
  expect output_of("next", records_of([vacant("A"), occupied("B"), occupied("C")], households))
    == """
      Next steps on 2027-01-06

      Withdraw B from Kay: not free
      Withdraw C from Roy: not free

      Chain 1: offer A to Kay

      """
}

test "next withdraws a swap, since no home is vacant" with scenarios {
  households = [
    accepting(resident("Lee", "A", 2019), "B"),
    accepting(resident("Kay", "B", 2020), "A"),
  ]
  withdrawn: List<Text> = ["Withdraw B from Lee: not free", "Withdraw A from Kay: not free"]
  expect output_of("next", records_of([occupied("A"), occupied("B")], households))
    == steps(["No home is vacant."], withdrawn)
  expect output_of("next", records_of([], [])) == steps(["No home is vacant."])
}

test "next withdraws one hoist for a greater need, unless a third is vacant" with scenarios {
  homes = ["A", "B", "C"].map(id => adapted(vacant(id), [:hoist]))
  zed = accepting(applicant("Zed", 2019), "A")
  roy = needing(applicant("Roy", 2026), [:hoist])
  unanswered = [zed, offered(applicant("Kay", 2020), "B"), roy]
  accepted = [zed, accepting(applicant("Kay", 2020), "B"), roy]
  expect output_of("next", records_of(homes[..2], unanswered)) == steps(
    ["Chain 1: all accepted", "Chain 2: offer B to Roy"],
    ["Withdraw B from Kay: greater need"],
  )
  expect output_of("next", records_of(homes[..2], accepted)) == steps(
    ["Chain 1: offer A to Roy", "Chain 2: all accepted"],
    ["Withdraw A from Zed: greater need"],
  )
  expect output_of("next", records_of(homes, unanswered)) == steps([
    "Chain 1: all accepted",
    "Chain 2: wait for Kay to answer on B",
    "Chain 3: offer C to Roy",
  ])
  expect output_of("next", records_of(homes, accepted))
    == steps(["Chain 1: all accepted", "Chain 2: all accepted", "Chain 3: offer C to Roy"])
}

test "an accepted hoist is withdrawn and held while a greater need's own offer isn't sure"
    with scenarios {
  homes = [vacant("A"), vacant("C")] + ["B", "D"].map(id => adapted(occupied(id), [:hoist]))
  lee = resident("Lee", "B")
  others: List<Household> = [
    accepting(resident("Kay", "D"), "C"),
    accepting(applicant("Zed"), "D"),
    needing(applicant("Roy"), [:hoist]),
  ]
  expect output_of("next", records_of(homes, [offered(lee, "A")] + others)) == steps(
    ["Chain 1: wait for Lee to answer on A", "Chain 2: hold D for Roy"],
    ["Withdraw D from Zed: greater need"],
  )
  expect output_of("next", records_of(homes, [accepting(lee, "A")] + others))
    == steps(["Chain 1: offer B to Roy", "Chain 2: all accepted"])
}

test "the last offer in a chain gives way first, and removing it changes nothing else"
    with scenarios {
  homes = [adapted(vacant("A"), [:hoist]), adapted(occupied("B"), [:hoist])]
  lee = accepting(resident("Lee", "B"), "A")
  kay = applicant("Kay")
  roy = needing(applicant("Roy", 2026), [:hoist])
  expect output_of("next", records_of(homes, [lee, accepting(kay, "B"), roy]))
    == steps(["Chain 1: offer B to Roy"], ["Withdraw B from Kay: greater need"])
  expect output_of("next", records_of(homes, [lee, kay, roy])) == steps(["Chain 1: offer B to Roy"])
}

test "an offer that no other depends on gives way before an earlier one in the plan"
    with scenarios {
  homes = [adapted(vacant("A"), [:hoist]), adapted(vacant("B"), [:hoist]), occupied("C")]
  households = [
    accepting(resident("Lee", "C"), "A"),
    accepting(applicant("Ann"), "C"),
    accepting(applicant("Kay"), "B"),
    needing(applicant("Roy", 2026), [:hoist]),
  ]
  expect output_of("next", records_of(homes, households)) == steps(
    ["Chain 1: all accepted", "Chain 2: offer B to Roy"],
    ["Withdraw B from Kay: greater need"],
  )
}

test "an offer that gave way is put back when a later withdrawal makes room" with scenarios {
  homes = [adapted(vacant("A"), [:hoist, :wheelchair]), adapted(vacant("B"), [:hoist])]
  households = [
    accepting(applicant("Zed", 2021), "A"),
    offered(applicant("Kay", 2020), "B"),
    needing(applicant("Roy", 2026), [:hoist]),
    needing(applicant("Sam", 2026), [:wheelchair]),
    applicant("Ann", 2018),
  ]
  expect output_of("next", records_of(homes, households[..each(5, 4)])) == steps(
    ["Chain 1: offer A to Roy", "Chain 2: wait for Kay to answer on B"],
    ["Withdraw A from Zed: greater need"],
  )
}

test "a later offer that itself gave way to need doesn't return with the one that's put back"
    with scenarios {
  homes = [
    adapted(vacant("A"), [:hoist]),
    adapted(vacant("B"), [:hoist, :wheelchair]),
    adapted(occupied("C"), [:sensory]),
    occupied("D"),
  ]
  households = [
    accepting(resident("Kay", "C"), "A"),
    accepting(applicant("Ann"), "C"),
    accepting(resident("Zed", "D"), "B"),
    accepting(applicant("Val"), "D"),
    needing(applicant("Roy"), [:hoist]),
    needing(applicant("Sam"), [:wheelchair]),
    needing(applicant("Kim"), [:sensory]),
  ]
  expect output_of("next", records_of(homes, households)) == steps(
    ["Chain 1: offer C to Kim", "Chain 2: offer B to Roy"],
    [
      "Withdraw C from Ann: greater need",
      "Withdraw B from Zed: greater need",
      "Withdraw D from Val: not free",
    ],
  )
}
