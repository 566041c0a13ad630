#!/usr/bin/env python3
"""Runs `next` on very large trusts with recorded offers. Arguments set the two numbers of homes."""
import sys

from large_trusts import accepting, home, household, run

links, hoists = map(int, sys.argv[1:]) if len(sys.argv) > 1 else (5000, 500)


def next_steps(homes, households):
    return [line for line in run("next", homes, households)[1:] if line]


# One chain is accepted from end to end, and then its first household pulls out.
homes = [home(f"h{n}", vacant=n == 0) for n in range(links + 1)]
applicants = [household(f"a{n}") for n in range(links)]
residents = [accepting(f"r{n}", f"h{n}", lives_in=f"h{n + 1}") for n in range(links)]
assert next_steps(homes, residents + applicants) == [f"Chain 1: offer h{links} to a0"]

expected = [f"Withdraw h{n} from r{n}: not free" for n in range(1, links)] + ["Chain 1: offer h0 to r1"]
assert next_steps(homes, residents[1:] + applicants) == expected, "the chain isn't withdrawn"

# Every hoist gives way to a greater need, and each withdrawal means planning again.
homes = [home(f"h{n}", vacant=True, adaptations=["hoist"]) for n in range(hoists)]
households = [accepting(f"a{n}", f"h{n}") for n in range(hoists)]
households += [household(f"n{n}", access_needs=["hoist"]) for n in range(hoists)]
expected = [f"Withdraw h{n} from a{n}: greater need" for n in range(hoists)]
expected += [f"Chain {n + 1}: offer h{n} to n{n}" for n in range(hoists)]
assert next_steps(homes, households) == expected, "the hoists aren't withdrawn"

# Every offer is withdrawn, and then the unanswered half are put back one at a time.
pairs = hoists // 4
homes = [home(f"w{n}", vacant=True, adaptations=["hoist", "wheelchair"]) for n in range(pairs)]
homes += [home(f"h{n}", vacant=True, adaptations=["hoist"]) for n in range(pairs)]
households = [accepting(f"a{n}", f"w{n}") for n in range(pairs)]
households += [household(f"k{n}", offer={"home": f"h{n}"}) for n in range(pairs)]
households += [household(f"n{n}", access_needs=["hoist"]) for n in range(pairs)]
households += [household(f"s{n}", access_needs=["wheelchair"]) for n in range(pairs)]
expected = [f"Withdraw w{n} from a{n}: greater need" for n in range(pairs)]
expected += [f"Chain {n + 1}: offer w{n} to n{n}" for n in range(pairs)]
expected += [f"Chain {pairs + n + 1}: wait for k{n} to answer on h{n}" for n in range(pairs)]
assert next_steps(homes, households) == expected, "the hoists aren't put back"
