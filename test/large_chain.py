#!/usr/bin/env python3
"""Plans one chain through every home of a very large trust. An argument sets the number of homes."""
import sys

from large_trusts import home, household, run

size = int(sys.argv[1]) if len(sys.argv) > 1 else 5000


def expect_chain(households, **settings):
    """Everyone is eligible for every home, and each household should outrank all those listed before it."""
    homes = [home(f"h{n}", vacant=n == size) for n in range(1, size + 1)]
    queue = [each["id"] for each in reversed(households)]
    expected = [
        [f"h{size - at}", queue[at], f"h{size - at - 1}" if at < size - 1 else "-", queue[at + 1]]
        for at in range(size)
    ]
    lines = run("plan", homes, households, **settings)
    assert lines[2] == f"Chain 1 houses {size:,} households", lines[2]
    assert [line.split() for line in lines[4:]] == expected, "the chain isn't the expected one"


applicants = [household(f"a{n}", n) for n in range(1, size + 1)]
residents = [household(f"r{n}", size + n, lives_in=f"h{n}") for n in range(1, size)]
expect_chain(applicants + residents)

# These applicants have all waited longer than any resident.
early_applicants = [household(f"a{n}", 2 * size + n) for n in range(1, size + 1)]
expect_chain(early_applicants + residents, residents_first=True)
