#!/usr/bin/env python3
"""Plans a very large trust with over a million holds. An argument sets the number of chains."""
import sys

from large_trusts import home, household, run

chains = int(sys.argv[1]) if len(sys.argv) > 1 else 2500
in_need = chains // 2

# Each chain frees a hoist. Half go to households that need one, and the rest are held for them all.
homes = [home(f"v{n}", vacant=True) for n in range(chains)]
homes += [home(f"h{n}", adaptations=["hoist"]) for n in range(chains)]
households = [household(f"r{n}", chains, lives_in=f"h{n}") for n in range(chains)]
households += [household(f"n{n}", n, access_needs=["hoist"]) for n in range(in_need)]
households += [household(f"a{n}") for n in range(chains)]

queue = ", ".join(f"n{n}" for n in reversed(range(in_need)))
expected = [f"Hold h{n} until these are sure of their own offers: {queue}" for n in range(in_need, chains)]
holds = [line for line in run("plan", homes, households) if line.startswith("Hold")]
assert holds == expected, "the holds aren't the expected ones"
