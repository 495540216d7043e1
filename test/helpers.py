# What the long_*.py scripts share: the parts of a trip, and a run of the built program. A day is a
# number, counted from Monday 1 March 2027. This file has no #! line, so it isn't run by itself.
import datetime
import json
import os
import subprocess
import sys

# A day's meals and incidentals come to 50, in both cities.
RATES = {"lodging": 100, "breakfast": 8, "lunch": 12, "dinner": 25, "incidentals": 5,
         "with_friends": 30}
ALLOWANCES = {"Leeds": RATES, "York": RATES}


def length(default):
    """How long a trip to build, which a script's first argument can change."""
    return int(sys.argv[1]) if len(sys.argv) > 1 else default


def date(day):
    return str(datetime.date(2027, 3, 1) + datetime.timedelta(days=day))


def visit(name, city, arrive, leave, **more):
    return {"id": name, "city": city, "arrive": date(arrive), "leave": date(leave),
            "purpose": "business", **more}


def personal_stop(name, city, arrive, leave):
    return visit(name, city, arrive, leave, purpose="personal")


def fare(origin, destination, amount, day):
    return {"date": date(day), "from": origin, "to": destination, "amount": amount}


def ticket(name, amount, to):
    return {"id": name, "amount": amount, "type": "fare", "to": to}


def room(name, amount, night, **more):
    return {"id": name, "amount": amount, "type": "lodging", "night": date(night), **more}


def provided(meal, day):
    return {"date": date(day), "meal": meal}


def trip_of(plan, actual, fares=(), home="London", **more):
    return {"home": home, "advance": 0, "approved": {"stops": plan, "fares": fares},
            "actual": actual, **more}


def run(trip, *flags):
    for name, contents in [("trip.json", trip), ("allowances.json", ALLOWANCES)]:
        with open(name, "w") as file:
            json.dump(contents, file)

    command = [os.environ["PROGRAM"], "allowances.json", "trip.json", *flags]
    return subprocess.run(command, capture_output=True, text=True)


def output_of(trip, *flags):
    result = run(trip, *flags)
    assert result.returncode == 0, result.stderr
    return result.stdout


def settlement_of(trip):
    return json.loads(output_of(trip, "--json"))


def refusal(trip):
    result = run(trip, "--json")
    assert (result.returncode, result.stdout) == (1, ""), result.returncode
    return result.stderr
