// What `residents_first` changes in a letting, and what it doesn't.
import vacancy_chains { Household, Records }
import server/scenarios
import ./main { output_of, steps }
import ../samples {
  accepting, applicant, occupied, offered, paying, putting_residents_first, resident, vacant,
}

// Both of its applicants have waited longer than both of its residents, who come first.
fn mixed_trust(
  roy: Household = applicant("Roy", 2018),
  lee: Household = resident("Lee", "B", 2021),
) -> Records {
  putting_residents_first(
    [vacant("A"), occupied("B"), occupied("C")],
    [roy, resident("Kay", "C", 2022), lee, applicant("Zed", 2019)],
  )
}

test "residents come first for each offer and fallback of a chain" with scenarios {
  expect output_of("next", mixed_trust()) == steps(["Chain 1: offer A to Lee"])
  expect output_of("plan", mixed_trust()) == """
    Offers on 2027-01-06

    Chain 1 houses 3 households
    Home  Offered to  Moving from  Fallback
    A     Lee         B            Kay
    B     Kay         C            Roy
    C     Roy         -            Zed

    """
}

test "without residents_first the longest wait ends that chain, and needs is the same"
    with scenarios {
  one_list = Records { ..mixed_trust(), residents_first: false }
  expect output_of("needs", one_list) == output_of("needs", mixed_trust())
  expect output_of("plan", one_list) == """
    Offers on 2027-01-06

    Chain 1 houses 1 household
    Home  Offered to  Moving from  Fallback
    A     Roy         -            Zed

    """
}

test "an applicant's standing offer takes its turn, though residents come first" with scenarios {
  records = mixed_trust(roy: offered(applicant("Roy", 2018), "A"))
  expect output_of("next", records) == steps(["Chain 1: wait for Roy to answer on A"])
  expect output_of("plan", records) == """
    Offers on 2027-01-06

    Chain 1 houses 1 household
    Home  Offered to  Moving from  Fallback
    A     Roy         -            Lee

    """
}

test "residents still come first after an applicant's no, or a resident's yes" with scenarios {
  declined = mixed_trust(roy: Household { ..applicant("Roy", 2018), declined: Set.of(["A"]) })
  accepted = mixed_trust(lee: accepting(resident("Lee", "B", 2021), "A"))
  expect output_of("plan", declined) == output_of("plan", mixed_trust())
  expect output_of("next", declined) == output_of("next", mixed_trust())
  expect output_of("plan", accepted) == output_of("plan", mixed_trust())
  expect output_of("next", accepted) == steps(["Chain 1: offer B to Kay"])
}

test "putting a resident first may leave a home empty, and an applicant with none" with scenarios {
  records = putting_residents_first(
    [vacant("A", cost: 500), occupied("B", cost: 900)],
    [paying(applicant("Roy", 2018), 500), paying(resident("Lee", "B", 2021), 500)],
  )
  expect output_of("plan", records).lines().last_items(2) == [
    "A     Lee         B            Roy",
    "B is left empty: no eligible household is without an offer.",
  ]
}
