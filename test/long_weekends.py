#!/usr/bin/env python3
# Settles ten years of approved weekends at home with the built program. The traveler goes home by
# way of Paris every week, and has a dear quote for each direct leg.
import datetime
import json
import os
import subprocess
import sys

weeks = int(sys.argv[1]) if len(sys.argv) > 1 else 520


def date(week, weekday):
    return str(datetime.date(2027, 3, 1) + datetime.timedelta(weeks=week, days=weekday))


def stop(name, city, arrive, leave, purpose):
    return {"id": name, "city": city, "arrive": arrive, "leave": leave, "purpose": purpose}


def fare(day, origin, destination, amount):
    return {"date": day, "from": origin, "to": destination, "amount": amount}


def ticket(name, amount, to):
    return {"id": name, "amount": amount, "type": "fare", "to": to}


def run():
    trip = {"home": "London", "advance": 0, "approved": {"stops": plan, "fares": fares},
            "actual": stops, "receipts": receipts, "fare_quotes": quotes}
    rates = {"lodging": 100, "breakfast": 8, "lunch": 12, "dinner": 25, "incidentals": 5}
    for name, contents in [("trip.json", trip), ("allowances.json", {"Leeds": rates, "York": rates})]:
        with open(name, "w") as file:
            json.dump(contents, file)

    command = [os.environ["PROGRAM"], "allowances.json", "trip.json", "--json"]
    return subprocess.run(command, capture_output=True, text=True)


plan, fares, stops, receipts, quotes = [], [], [], [], []
for week in range(weeks):
    city, next_city = ("Leeds", "York") if week % 2 == 0 else ("York", "Leeds")
    plan.append(stop(f"visit {week}", city, date(week, 0), date(week, 4), "business"))
    fares += [fare(date(week, 0), "London", city, 70), fare(date(week, 4), city, "London", 60)]
    stops += [plan[-1], stop(f"family {week}", "Paris", date(week, 4), date(week, 6), "personal")]
    quotes.append(fare(date(week, 4), city, next_city, 500))
    receipts += [ticket(f"out {week}", 70, f"visit {week}"),
                 ticket(f"to Paris {week}", 150, f"family {week}"),
                 ticket(f"back {week}", 400, f"visit {week + 1}" if week + 1 < weeks else "home")]

# It pays the approved days and fares.
settlement = json.loads(run().stdout)
assert settlement["employer_pays"] == weeks * (5 * 50 + 70 + 60), settlement["employer_pays"]

# Here the first ticket from Paris says `home` too.
receipts[2]["to"] = "home"
refused = run()
assert (refused.returncode, refused.stdout) == (1, ""), refused.returncode
assert "receipt 'back 0' " in refused.stderr, refused.stderr
