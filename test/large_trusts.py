"""Builds very large trusts and runs the built command on them, for the other large_*.py scripts."""
import datetime
import json
import os
import subprocess

TODAY = datetime.date(2027, 1, 6)


def home(name, **fields):
    return {"id": name, "bedrooms": 1, "monthly_cost": 900, **fields}


def household(name, days_waited=0, **fields):
    """One adult, who can afford any home."""
    since = str(TODAY - datetime.timedelta(days=days_waited))
    members = [{"name": "Kim", "born": "1900-05-01"}]
    return {"id": name, "members": members, "waiting_since": since, "max_monthly_cost": 900, **fields}


def accepting(name, offered, **fields):
    return household(name, offer={"home": offered, "accepted": True}, **fields)


def run(command, homes, households, **settings):
    """Returns the lines that the command prints."""
    sharing = {"any_sex_under": 10, "same_sex_under": 16}
    records = {"sharing": sharing, "homes": homes, "households": households, **settings}
    arguments = [os.environ["PROGRAM"], command, "-", "--on", str(TODAY)]
    output = subprocess.run(arguments, input=json.dumps(records), stdout=subprocess.PIPE, text=True, check=True)
    return output.stdout.splitlines()
