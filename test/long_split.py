#!/usr/bin/env python3
# Settles one day that was split over and over, with the built program. Every visit was approved for
# the same day, and a personal night was put after each.
from helpers import date, length, personal_stop, provided, settlement_of, trip_of, visit

visits = length(3650)
plan = [visit(f"visit {day}", "Leeds", 0, 0) for day in range(visits)]
stops = []
for day in range(visits):
    stops.append(visit(f"visit {day}", "Leeds", day, day))
    stops.append(personal_stop(f"family {day}", "Leeds", day, day + 1))

meals = [provided("lunch", day) for day in range(visits - 1)]
settlement = settlement_of(trip_of(plan, stops, home="Leeds", provided_meals=meals))

# It pays one day, less one lunch, on the last visit's date.
assert settlement["employer_pays"] == 50 - 12, settlement["employer_pays"]
counted_with = [day["entitlement"].get("counted_with") for day in settlement["days"]]
assert counted_with == [date(visits - 1)] * (visits - 1) + [None, None]
