#!/usr/bin/env python3
# Settles ten years of one-night stops with the built program. Every seventh is personal, and each
# night is listed as with friends, twice and out of order.
import datetime
import json
import os
import subprocess
import sys

nights = int(sys.argv[1]) if len(sys.argv) > 1 else 3650


def date(day):
    return str(datetime.date(2027, 3, 1) + datetime.timedelta(days=day))


stops = [{"id": f"stop {night}", "city": "Leeds", "arrive": date(night), "leave": date(night + 1),
          "purpose": "personal" if night % 7 == 6 else "business"} for night in range(nights)]
visits = [stop for stop in stops if stop["purpose"] == "business"]
trip = {
    "home": "Leeds",
    "advance": 0,
    "approved": {"stops": visits},
    "actual": stops,
    "nights_with_friends": [date(night) for night in reversed(range(nights))] * 2,
}
allowances = {"Leeds": {"lodging": 100, "breakfast": 8, "lunch": 12, "dinner": 25, "incidentals": 5,
                        "with_friends": 30}}
for name, contents in [("trip.json", trip), ("allowances.json", allowances)]:
    with open(name, "w") as file:
        json.dump(contents, file)

command = [os.environ["PROGRAM"], "allowances.json", "trip.json"]
statement = subprocess.check_output(command, text=True)

days = {visit[end] for visit in visits for end in ("arrive", "leave")}
expected = len(days) * 50 + len(visits) * 30
assert statement.endswith(f"owes the employee {expected}.00.\n"), statement[-200:]
assert statement.count("30.00  flat sum for a night with friends\n") == len(visits)
