#!/usr/bin/env python3
# Settles a trip far longer than any real one with the built program, and checks its total. Each
# week has a visit from Monday to Friday, and then a personal weekend.
import datetime
import json
import os
import subprocess
import sys

weeks = int(sys.argv[1]) if len(sys.argv) > 1 else 520


def date(week, weekday):
    return str(datetime.date(2027, 3, 1) + datetime.timedelta(weeks=week, days=weekday))


def stop(name, city, week, arrive, leave, purpose):
    return {"id": name, "city": city, "arrive": date(week, arrive), "leave": date(week, leave),
            "purpose": purpose}


stops, receipts, meals = [], [], []
for week in range(weeks):
    stops.append(stop(f"visit {week}", "Leeds", week, 0, 4, "business"))
    stops.append(stop(f"family {week}", "York", week, 4, 7, "personal"))
    for made in stops[-2:]:
        receipts.append({"id": f"to {made['id']}", "amount": 75, "type": "fare", "to": made["id"]})
    for weekday in range(7):
        night = date(week, weekday)
        receipts.append({"id": f"room {night}", "amount": 110, "type": "lodging", "night": night,
                         "includes_breakfast": True})
    meals.append({"date": date(week, 1), "meal": "breakfast"})

trip = {
    "home": "London",
    "advance": 0,
    "approved": {"stops": stops[::2]},
    "actual": stops,
    "receipts": receipts,
    "provided_meals": meals,
    "fare_quotes": [{"date": date(0, 4), "from": "Leeds", "to": "London", "amount": 60}],
}
allowances = {"Leeds": {"lodging": 100, "breakfast": 8, "lunch": 12, "dinner": 25, "incidentals": 5}}
for name, contents in [("trip.json", trip), ("allowances.json", allowances)]:
    with open(name, "w") as file:
        json.dump(contents, file)

command = [os.environ["PROGRAM"], "allowances.json", "trip.json"]
settlement = json.loads(subprocess.check_output(command + ["--json"]))

# A week pays five days and four nights, less four breakfasts. The fares are the way out, and the
# direct fare home.
expected = weeks * (5 * 50 + 4 * 100 - 4 * 8) + 75 + 60
assert settlement["employer_pays"] == expected, settlement["employer_pays"]
assert subprocess.check_output(command, text=True).endswith(f"owes the employee {expected}.00.\n")
