#!/usr/bin/env python3
# Settles one day that was split over and over, with the built program. Every visit was approved for
# the same day, and a personal night was put after each.
import datetime
import json
import os
import subprocess
import sys

visits = int(sys.argv[1]) if len(sys.argv) > 1 else 3650


def date(day):
    return str(datetime.date(2027, 3, 1) + datetime.timedelta(days=day))


def stop(name, arrive, leave, purpose):
    return {"id": name, "city": "Leeds", "arrive": date(arrive), "leave": date(leave),
            "purpose": purpose}


stops = []
for day in range(visits):
    stops.append(stop(f"visit {day}", day, day, "business"))
    stops.append(stop(f"family {day}", day, day + 1, "personal"))

trip = {
    "home": "Leeds",
    "advance": 0,
    "approved": {"stops": [stop(f"visit {day}", 0, 0, "business") for day in range(visits)]},
    "actual": stops,
    "provided_meals": [{"date": date(day), "meal": "lunch"} for day in range(visits - 1)],
}
allowances = {"Leeds": {"lodging": 100, "breakfast": 8, "lunch": 12, "dinner": 25, "incidentals": 5}}
for name, contents in [("trip.json", trip), ("allowances.json", allowances)]:
    with open(name, "w") as file:
        json.dump(contents, file)

command = [os.environ["PROGRAM"], "allowances.json", "trip.json", "--json"]
settlement = json.loads(subprocess.check_output(command))

# It pays one day, less one lunch, on the last visit's date.
assert settlement["employer_pays"] == 50 - 12, settlement["employer_pays"]
counted_with = [day["entitlement"].get("counted_with") for day in settlement["days"]]
assert counted_with == [date(visits - 1)] * (visits - 1) + [None, None]
