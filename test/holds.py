#!/usr/bin/env python3
"""Plans a very large trust with over a million holds. An argument sets the number of chains."""
import datetime
import json
import os
import subprocess
import sys

chains = int(sys.argv[1]) if len(sys.argv) > 1 else 2500
in_need = chains // 2


def household(name, days_waited, **fields):
    since = str(datetime.date(2027, 1, 6) - datetime.timedelta(days=days_waited))
    members = [{"name": "Kim", "born": "1900-05-01"}]
    return {"id": name, "members": members, "waiting_since": since, "max_monthly_cost": 900, **fields}


# Each chain frees a hoist. Half go to households that need one, and the rest are held for them all.
home = {"bedrooms": 1, "monthly_cost": 900}
homes = [{"id": f"v{n}", "vacant": True, **home} for n in range(chains)]
homes += [{"id": f"h{n}", "adaptations": ["hoist"], **home} for n in range(chains)]
households = [household(f"r{n}", chains, lives_in=f"h{n}") for n in range(chains)]
households += [household(f"n{n}", n, access_needs=["hoist"]) for n in range(in_need)]
households += [household(f"a{n}", 0) for n in range(chains)]
records = {"sharing": {"any_sex_under": 10, "same_sex_under": 16}, "homes": homes, "households": households}

command = [os.environ["PROGRAM"], "plan", "-", "--on", "2027-01-06"]
output = subprocess.run(command, input=json.dumps(records), stdout=subprocess.PIPE, text=True, check=True)

queue = ", ".join(f"n{n}" for n in reversed(range(in_need)))
expected = [f"Hold h{n} until these are sure of their own offers: {queue}" for n in range(in_need, chains)]
holds = [line for line in output.stdout.splitlines() if line.startswith("Hold")]
assert holds == expected, "the holds aren't the expected ones"
