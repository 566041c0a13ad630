import ./records { Adaptation, Household, Records }
import ./samples { applicant, needing, records_of, today, vacant, adapted }

// Returns the household that's first in line for the home, or "nobody".
fn chosen(home: Home, households: [Household], max_spare_bedrooms: Int? = none) -> Text {
  register = Register(Records { ..records_of([home], households), max_spare_bedrooms }, today())
  position = next_in_line(register, 0, households.map(_ => true)) else return "nobody"
  households[position].id
}

test "the longest wait comes first, and a tie goes to whoever is listed first" {
  expect chosen(vacant("A"), [applicant("Lee", 2021), applicant("Kay", 2019)]) == "Kay"
  expect chosen(vacant("A"), [applicant("Lee", 2019), applicant("Kay", 2019)]) == "Lee"
  expect chosen(vacant("A"), []) == "nobody"
}

test "a home has enough bedrooms, and no more spare ones than the trust allows" {
  lee = applicant("Lee", bedrooms: 2)
  expect chosen(vacant("A", 1), [lee]) == "nobody"
  expect chosen(vacant("A", 2), [lee], max_spare_bedrooms: 0) == "Lee"
  expect chosen(vacant("A", 3), [lee], max_spare_bedrooms: 1) == "Lee"
  expect chosen(vacant("A", 4), [lee], max_spare_bedrooms: 1) == "nobody"
  expect chosen(vacant("A", 9), [lee]) == "Lee"
}

test "a home is affordable up to the cent" {
  expect chosen(vacant("A", cost: 1000), [applicant("Lee")]) == "Lee"
  expect chosen(vacant("A", cost: 1000.01), [applicant("Lee")]) == "nobody"
}

test "a home has every adaptation that the household needs" {
  lee = needing(applicant("Lee"), [:step_free, :hoist])
  expect chosen(adapted(vacant("A"), [:step_free, :sensory]), [lee]) == "nobody"
  expect chosen(adapted(vacant("A"), Adaptation.all), [lee]) == "Lee"
}

test "an adapted home goes to the greatest need, however long others have waited" {
  home = adapted(vacant("A"), [:step_free, :wheelchair])
  lee = applicant("Lee", 2001)
  kay = needing(applicant("Kay", 2010), [:step_free])
  roy = needing(applicant("Roy", 2027), [:step_free, :wheelchair])
  expect chosen(home, [lee, kay, roy]) == "Roy"
  expect chosen(home, [lee, kay]) == "Kay"
  expect chosen(home, [lee]) == "Lee"
  expect chosen(home, [lee, Household { ..roy, max_monthly_cost: 899 }]) == "Lee"
}

test "a declined home isn't offered again" {
  lee = Household { ..applicant("Lee", 2001), declined: Set.of(["A"]) }
  expect chosen(vacant("A"), [lee, applicant("Kay")]) == "Kay"
}
