#!/usr/bin/env python3
# Settles one ten-year visit with the built program. The employee took a personal night after each
# of its nights, so every part but the first is resumed, at a dearer room.
import datetime
import json
import os
import subprocess
import sys

nights = int(sys.argv[1]) if len(sys.argv) > 1 else 3650


def date(day):
    return str(datetime.date(2027, 3, 1) + datetime.timedelta(days=day))


def stop(name, arrive, leave, purpose, **more):
    return {"id": name, "city": "Leeds", "arrive": date(arrive), "leave": date(leave),
            "purpose": purpose, **more}


stops = [stop("visit", 0, 1, "business")]
receipts = [{"id": "room", "amount": 90, "type": "lodging", "night": date(0)},
            {"id": "back", "amount": 140, "type": "fare", "to": "home"}]
for night in range(1, nights):
    day = 2 * night
    stops.append(stop(f"family {night}", day - 1, day, "personal"))
    stops.append(stop(f"part {night}", day, day + 1, "business", resumes="visit",
                      moved_by="employee"))
    receipts.append({"id": f"room {night}", "amount": 99, "type": "lodging", "night": date(day)})

trip = {
    "home": "London",
    "advance": 0,
    "approved": {
        "stops": [stop("visit", 0, nights, "business", room_rate=90)],
        "fares": [{"date": date(nights), "from": "Leeds", "to": "London", "amount": 60}],
    },
    "actual": stops,
    "receipts": receipts,
    "fare_quotes": [{"date": stops[-1]["leave"], "from": "Leeds", "to": "London", "amount": 140}],
}
allowances = {"Leeds": {"lodging": 100, "breakfast": 8, "lunch": 12, "dinner": 25, "incidentals": 5}}
for name, contents in [("trip.json", trip), ("allowances.json", allowances)]:
    with open(name, "w") as file:
        json.dump(contents, file)

command = [os.environ["PROGRAM"], "allowances.json", "trip.json", "--json"]
settlement = json.loads(subprocess.check_output(command))

# It pays the approved days, rooms and fare home.
expected = (nights + 1) * 50 + nights * 90 + 60
assert settlement["employer_pays"] == expected, settlement["employer_pays"]
