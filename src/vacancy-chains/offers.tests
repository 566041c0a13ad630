// What `next` asks for as offers are made and answered.
import json
import vacancy_chains { Household }
import server/scenarios
import ./main { output_of, steps }
import ../samples {
  accepting, adapted, applicant, needing, occupied, offered, records_of, resident, vacant,
}

test "next follows a chain from its first offer to its last, and the plan stays the same"
    with scenarios {
  homes = [vacant("A"), occupied("B"), occupied("C")]
  lee = resident("Lee", "B", 2019)
  kay = resident("Kay", "C", 2020)
  roy = applicant("Roy", 2021)
  begun = [accepting(lee, "A"), offered(kay, "B"), roy]
  done = [accepting(lee, "A"), accepting(kay, "B"), accepting(roy, "C")]
  expect output_of("next", records_of(homes, [lee, kay, roy])) == steps(["Chain 1: offer A to Lee"])
  expect output_of("next", records_of(homes, begun))
    == steps(["Chain 1: wait for Kay to answer on B"])
  expect output_of("next", records_of(homes, done)) == steps(["Chain 1: all accepted"])
  expect output_of("next", records_of(homes, done[..2])) == steps(["Chain 1: nobody to offer C to"])
  expect output_of("plan", records_of(homes, begun))
    == output_of("plan", records_of(homes, [lee, kay, roy]))
  expect output_of("plan", records_of(homes, done))
    == output_of("plan", records_of(homes, [lee, kay, roy]))
}

test "next waits for a standing offer, which a refusal elsewhere doesn't move" with scenarios {
  homes = [vacant("A"), vacant("B")]
  households = [
    Household { ..applicant("Lee", 2019), declined: Set.of(["A"]) },
    offered(applicant("Kay", 2020), "B"),
    applicant("Zed", 2022),
  ]
  expect output_of("next", records_of(homes, households)) == """
    Next steps on 2027-01-06

    Chain 1: offer A to Zed
    Chain 2: wait for Kay to answer on B

    """
}

test "an offer that isn't accepted is waited for, even if it jumped the queue" with scenarios {
  homes = [vacant("A"), vacant("B")]
  households = [
    offered(applicant("Lee", 2010), "B"),
    offered(applicant("Kay", 2026), "A"),
    applicant("Roy", 2015),
  ]
  expect json.encode(records_of(homes, households))
    .contains(`"offer":{"home":"B","accepted":false}`)
  expect output_of("next", records_of(homes, households))
    == steps(["Chain 1: wait for Kay to answer on A", "Chain 2: wait for Lee to answer on B"])
  printed = output_of("plan", records_of(homes, households))
  expect printed.lines().filter(line => line.ends_with("Roy"))
    == ["A     Kay         -            Roy", "B     Lee         -            Roy"]
}

test "the order of listing adapted homes can decide whether a lesser need is housed"
    with scenarios {
  a = adapted(vacant("A"), [:hoist, :wheelchair])
  b = adapted(vacant("B"), [:hoist])
  households = [
    needing(applicant("Roy"), [:hoist]),
    needing(applicant("Sam"), [:wheelchair]),
    applicant("Ann"),
  ]
  expect output_of("next", records_of([a, b], households))
    == steps(["Chain 1: offer A to Roy", "Chain 2: offer B to Ann"])
  expect output_of("next", records_of([b, a], households))
    == steps(["Chain 1: offer B to Roy", "Chain 2: offer A to Sam"])
}
