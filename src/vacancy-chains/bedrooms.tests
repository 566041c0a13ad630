// The bedrooms that `needs` gives a household.
import vacancy_chains { Household, Person }
import server/scenarios
import ./main { output_of }
import ../samples { applicant, date, needing, paying, records_of }

test "nobody under 16 shares with anyone of 21 or over, whatever the trust's ages" with scenarios {
  (al_born, bo_born, bedrooms) = each(
    ("1980-05-01", "2021-05-01", "2: Al, Bo"),
    ("2006-01-06", "2011-01-07", "2: Al, Bo"),
    ("2006-01-07", "2011-01-07", "1: Al + Bo"),
    ("2006-01-06", "2011-01-06", "1: Al + Bo"),
  )
  al = Person { name: "Al", born: date(al_born), sex: :male }
  bo = Person { name: "Bo", born: date(bo_born), sex: :male }
  var records = records_of([], [Household { ..applicant("Lee"), members: [al, bo] }])
  records.sharing.same_sex_under = 100
  expect output_of("needs", records).ends_with("  {bedrooms}\n")
}

test "needs counts a birthday on 29 February from 1 March, in a year with no such day"
    with scenarios {
  members = [
    Person { name: "Di", born: date("2021-05-01"), sex: :female },
    Person { name: "Bo", born: date("2020-02-29"), sex: :male },
    Person { name: "Al", born: date("1980-05-01") },
  ]
  lee = Household { ..paying(needing(applicant("Lee"), [:sensory, :hoist]), 512.5), members }
  (on, bedrooms) = each(("2030-02-28", "2: Al, Bo + Di"), ("2030-03-01", "3: Al, Bo, Di"))
  expected = """
    Needs on {on}

    Household  Waiting since  Can pay  Access          Bedrooms
    Lee        2020-01-01      512.50  sensory, hoist  {bedrooms}

    """
  expect output_of("needs", records_of([], [lee]), on) == expected
}
