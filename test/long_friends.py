#!/usr/bin/env python3
# Settles ten years of one-night stops with the built program. Every seventh is personal, and each
# night is listed as with friends, twice and out of order.
from helpers import date, length, output_of, personal_stop, trip_of, visit

nights = length(3650)
stops = [(personal_stop if night % 7 == 6 else visit)(f"stop {night}", "Leeds", night, night + 1)
         for night in range(nights)]
visits = [stop for stop in stops if stop["purpose"] == "business"]
listed = [date(night) for night in reversed(range(nights))] * 2
statement = output_of(trip_of(visits, stops, home="Leeds", nights_with_friends=listed))

days = {stop[end] for stop in visits for end in ("arrive", "leave")}
expected = len(days) * 50 + len(visits) * 30
assert statement.endswith(f"owes the employee {expected}.00.\n"), statement[-200:]
assert statement.count("30.00  flat sum for a night with friends\n") == len(visits)
