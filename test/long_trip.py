#!/usr/bin/env python3
# Settles a trip far longer than any real one with the built program, and checks its total. Each
# week has a visit from Monday to Friday, and then a personal weekend.
from helpers import (fare, length, output_of, personal_stop, provided, room, settlement_of, ticket,
                     trip_of, visit)

weeks = length(520)
plan, stops, receipts, meals = [], [], [], []
for week in range(weeks):
    monday = 7 * week
    work = visit(f"visit {week}", "Leeds", monday, monday + 4)
    weekend = personal_stop(f"family {week}", "York", monday + 4, monday + 7)
    plan.append(work)
    stops += [work, weekend]
    receipts += [ticket(f"to {stop['id']}", 75, stop["id"]) for stop in (work, weekend)]
    receipts += [room(f"room {night}", 110, night, includes_breakfast=True)
                 for night in range(monday, monday + 7)]
    meals.append(provided("breakfast", monday + 1))

trip = trip_of(plan, stops, receipts=receipts, provided_meals=meals,
               fare_quotes=[fare("Leeds", "London", 60, 4)])
settlement = settlement_of(trip)

# A week pays five days and four nights, less four breakfasts. The fares are the way out, and the
# direct fare home.
expected = weeks * (5 * 50 + 4 * 100 - 4 * 8) + 75 + 60
assert settlement["employer_pays"] == expected, settlement["employer_pays"]
assert output_of(trip).endswith(f"owes the employee {expected}.00.\n")
