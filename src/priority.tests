import ./chains { fallbacks, moves }
import ./records { Adaptation, Household, Records }
import ./samples {
  adapted, applicant, needing, occupied, paying, records_of, resident, today, vacant,
}

// Returns the household that's first in line for the home, or "nobody".
fn chosen(home: Home, households: [Household], max_spare_bedrooms: Int? = none) -> Text {
  register = Register(Records { ..records_of([home], households), max_spare_bedrooms }, today())
  position = next_in_line(register, 0, households.map(_ => true)) else return "nobody"
  households[position].id
}

test "the longest wait comes first, and a tie goes to whoever is listed first" {
  expect chosen(vacant("A"), [applicant("Lee", 2021), applicant("Kay", 2019)]) == "Kay"
  expect chosen(vacant("A"), [applicant("Lee", 2019), applicant("Kay", 2019)]) == "Lee"
  expect chosen(vacant("A"), []) == "nobody"
}

test "a home has enough bedrooms, and no more spare ones than the trust allows" {
  lee = applicant("Lee", bedrooms: 2)
  expect chosen(vacant("A", 1), [lee]) == "nobody"
  expect chosen(vacant("A", 2), [lee], max_spare_bedrooms: 0) == "Lee"
  expect chosen(vacant("A", 3), [lee], max_spare_bedrooms: 1) == "Lee"
  expect chosen(vacant("A", 4), [lee], max_spare_bedrooms: 1) == "nobody"
  expect chosen(vacant("A", 9), [lee]) == "Lee"
}

test "a home is affordable up to the cent" {
  expect chosen(vacant("A", cost: 1000), [applicant("Lee")]) == "Lee"
  expect chosen(vacant("A", cost: 1000.01), [applicant("Lee")]) == "nobody"
}

test "a home has every adaptation that the household needs" {
  lee = needing(applicant("Lee"), [:step_free, :hoist])
  expect chosen(adapted(vacant("A"), [:step_free, :sensory]), [lee]) == "nobody"
  expect chosen(adapted(vacant("A"), Adaptation.all), [lee]) == "Lee"
}

test "an adapted home goes to the greatest need, however long others have waited" {
  home = adapted(vacant("A"), [:step_free, :wheelchair])
  lee = applicant("Lee", 2001)
  kay = needing(applicant("Kay", 2010), [:step_free])
  roy = needing(applicant("Roy", 2027), [:step_free, :wheelchair])
  expect chosen(home, [lee, kay, roy]) == "Roy"
  expect chosen(home, [lee, kay]) == "Kay"
  expect chosen(home, [lee]) == "Lee"
  expect chosen(home, [lee, Household { ..roy, max_monthly_cost: 899 }]) == "Lee"
}

test "a declined home isn't offered again" {
  lee = Household { ..applicant("Lee", 2001), declined: Set.of(["A"]) }
  expect chosen(vacant("A"), [lee, applicant("Kay")]) == "Kay"
}

test "on equal dates residents come first, in the order listed" {
  homes = [vacant("A"), occupied("B"), occupied("C")]
  households = [applicant("Roy"), resident("Kay", "C"), resident("Lee", "B")]
  expect moves(homes, households, residents_first: true) == ["A: Kay, C: Lee, B: Roy"]
  expect fallbacks(homes, households, residents_first: true) == ["Lee, Roy, nobody"]
}

test "coming first makes no resident eligible" {
  homes = [vacant("A", cost: 600), occupied("B", cost: 500), occupied("C", cost: 500)]
  households = [
    paying(applicant("Roy", 2023), 600),
    paying(resident("Lee", "B", 2019), 500),
    Household { ..paying(resident("Kay", "C", 2020), 600), declined: Set.of(["A"]) },
  ]
  expect moves(homes, households, residents_first: true) == ["A: Roy"]
  expect fallbacks(homes, households, residents_first: true) == ["nobody"]
}

test "an applicant's greater need comes before a resident, for an offer and its fallback" {
  homes = [adapted(vacant("A"), [:hoist, :step_free]), occupied("B")]
  lee = resident("Lee", "B", 2001)
  households = [
    each(lee, needing(lee, [:step_free])),
    needing(applicant("Roy", 2025), [:hoist]),
    needing(applicant("Sam", 2026), [:hoist]),
  ]
  expect moves(homes, households, residents_first: true) == ["A: Roy"]
  expect fallbacks(homes, households, residents_first: true) == ["Sam"]
}

test "a resident comes first for an adapted home if the needs are equal, or there are none" {
  homes = [adapted(vacant("A"), [:hoist]), adapted(occupied("B"), [:hoist])]
  no_needs: List<Household> = [applicant("Roy", 2001), resident("Lee", "B", 2026)]
  households = each(no_needs, no_needs.map(household => needing(household, [:hoist])))
  expect moves(homes, households, residents_first: true) == ["A: Lee, B: Roy"]
  expect fallbacks(homes, households, residents_first: true) == ["Roy, nobody"]
}
