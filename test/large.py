#!/usr/bin/env python3
"""Plans one chain through every home of a very large trust. An argument sets the number of homes."""
import datetime
import json
import os
import subprocess
import sys

size = int(sys.argv[1]) if len(sys.argv) > 1 else 5000


def household(name, days_waited, **fields):
    since = datetime.date(2027, 1, 6) - datetime.timedelta(days=days_waited)
    members = [{"name": "Kim", "born": str(min(since, datetime.date(1990, 5, 1)))}]
    return {"id": name, "members": members, "waiting_since": str(since), "max_monthly_cost": 900, **fields}


def expect_chain(households, **settings):
    """Everyone is eligible for every home, and each household should outrank all those listed before it."""
    homes = [{"id": f"h{n}", "bedrooms": 1, "monthly_cost": 900, "vacant": n == size} for n in range(1, size + 1)]
    sharing = {"any_sex_under": 10, "same_sex_under": 16}
    records = {"sharing": sharing, "homes": homes, "households": households, **settings}

    command = [os.environ["PROGRAM"], "plan", "-", "--on", "2027-01-06"]
    output = subprocess.run(command, input=json.dumps(records), stdout=subprocess.PIPE, text=True, check=True)

    queue = [each["id"] for each in reversed(households)]
    expected = [
        [f"h{size - at}", queue[at], f"h{size - at - 1}" if at < size - 1 else "-", queue[at + 1]]
        for at in range(size)
    ]
    lines = output.stdout.splitlines()
    assert lines[2] == f"Chain 1 houses {size:,} households", lines[2]
    assert [line.split() for line in lines[4:]] == expected, "the chain isn't the expected one"


applicants = [household(f"a{n}", n) for n in range(1, size + 1)]
residents = [household(f"r{n}", size + n, lives_in=f"h{n}") for n in range(1, size)]
expect_chain(applicants + residents)

# These applicants have all waited longer than any resident.
early_applicants = [household(f"a{n}", 2 * size + n) for n in range(1, size + 1)]
expect_chain(early_applicants + residents, residents_first=True)
