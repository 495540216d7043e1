#!/usr/bin/env python3
# Settles a very long trip with an approved weekend at home every week, with the built program. Then
# moves its last visit by a day, which leaves one night that wasn't approved.
from helpers import date, length, provided, refusal, settlement_of, trip_of, visit

weeks = length(520)
plan = [visit(f"visit {week}", "Leeds", 7 * week, 7 * week + 4) for week in range(weeks)]
meals = [provided("lunch", 7 * week + 5) for week in range(weeks - 1)]

settlement = settlement_of(trip_of(plan, plan, provided_meals=meals))
assert settlement["employer_pays"] == weeks * 5 * 50, settlement["employer_pays"]
labels = [day["entitlement"]["type"] for day in settlement["days"]]
assert labels == ((["business"] * 5 + ["between_stops"] * 2) * weeks)[:-2]

last_monday = 7 * (weeks - 1)
late = {**plan[-1], "arrive": date(last_monday + 1)}
message = refusal(trip_of(plan, plan[:-1] + [late], provided_meals=meals))
assert f"the night of {date(last_monday)}," in message, message
