#!/usr/bin/env python3
# Settles ten years of approved weekends at home with the built program. The traveler goes home by
# way of Paris every week, and has a dear quote for each direct leg.
from helpers import fare, length, personal_stop, refusal, settlement_of, ticket, trip_of, visit

weeks = length(520)
plan, fares, stops, receipts, quotes = [], [], [], [], []
for week in range(weeks):
    monday, friday = 7 * week, 7 * week + 4
    city, next_city = ("Leeds", "York") if week % 2 == 0 else ("York", "Leeds")
    plan.append(visit(f"visit {week}", city, monday, friday))
    fares += [fare("London", city, 70, monday), fare(city, "London", 60, friday)]
    stops += [plan[-1], personal_stop(f"family {week}", "Paris", friday, friday + 2)]
    quotes.append(fare(city, next_city, 500, friday))
    receipts += [ticket(f"out {week}", 70, f"visit {week}"),
                 ticket(f"to Paris {week}", 150, f"family {week}"),
                 ticket(f"back {week}", 400, f"visit {week + 1}" if week + 1 < weeks else "home")]

# It pays the approved days and fares.
trip = trip_of(plan, stops, fares=fares, receipts=receipts, fare_quotes=quotes)
settlement = settlement_of(trip)
assert settlement["employer_pays"] == weeks * (5 * 50 + 70 + 60), settlement["employer_pays"]

# Here the first ticket from Paris says `home` too.
early_home = [{**one, "to": "home"} if one["id"] == "back 0" else one for one in receipts]
message = refusal({**trip, "receipts": early_home})
assert "receipt 'back 0' " in message, message
