#!/usr/bin/env python3
# Settles a very long trip with an approved weekend at home every week, with the built program. Then
# moves its last visit by a day, which leaves one night that wasn't approved.
import datetime
import json
import os
import subprocess
import sys

weeks = int(sys.argv[1]) if len(sys.argv) > 1 else 520


def date(week, weekday):
    return str(datetime.date(2027, 3, 1) + datetime.timedelta(weeks=week, days=weekday))


def visit(week, arrive):
    return {"id": f"visit {week}", "city": "Leeds", "arrive": date(week, arrive),
            "leave": date(week, 4), "purpose": "business"}


def run(actual):
    trip = {
        "home": "London",
        "advance": 0,
        "approved": {"stops": plan},
        "actual": actual,
        "provided_meals": [{"date": date(week, 5), "meal": "lunch"} for week in range(weeks - 1)],
    }
    leeds = {"lodging": 100, "breakfast": 8, "lunch": 12, "dinner": 25, "incidentals": 5}
    for name, contents in [("trip.json", trip), ("allowances.json", {"Leeds": leeds})]:
        with open(name, "w") as file:
            json.dump(contents, file)

    command = [os.environ["PROGRAM"], "allowances.json", "trip.json", "--json"]
    return subprocess.run(command, capture_output=True, text=True)


plan = [visit(week, 0) for week in range(weeks)]
settlement = json.loads(run(plan).stdout)
assert settlement["employer_pays"] == weeks * 5 * 50, settlement["employer_pays"]
labels = [day["entitlement"]["type"] for day in settlement["days"]]
assert labels == ((["business"] * 5 + ["between_stops"] * 2) * weeks)[:-2]

refused = run(plan[:-1] + [visit(weeks - 1, 1)])
assert (refused.returncode, refused.stdout) == (1, ""), refused.returncode
assert f"the night of {date(weeks - 1, 0)}," in refused.stderr, refused.stderr
