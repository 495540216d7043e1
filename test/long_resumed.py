#!/usr/bin/env python3
# Settles one ten-year visit with the built program. The employee took a personal night after each
# of its nights, so every part but the first is resumed, at a dearer room.
from helpers import fare, length, personal_stop, room, settlement_of, ticket, trip_of, visit

nights = length(3650)
stops = [visit("visit", "Leeds", 0, 1)]
receipts = [room("room", 90, 0), ticket("back", 140, "home")]
for night in range(1, nights):
    day = 2 * night
    stops.append(personal_stop(f"family {night}", "Leeds", day - 1, day))
    stops.append(visit(f"part {night}", "Leeds", day, day + 1, resumes="visit",
                       moved_by="employee"))
    receipts.append(room(f"room {night}", 99, day))

settlement = settlement_of(trip_of(
    [visit("visit", "Leeds", 0, nights, room_rate=90)],
    stops,
    fares=[fare("Leeds", "London", 60, nights)],
    receipts=receipts,
    fare_quotes=[fare("Leeds", "London", 140, 2 * nights - 1)],
))

# It pays the approved days, rooms and fare home.
expected = (nights + 1) * 50 + nights * 90 + 60
assert settlement["employer_pays"] == expected, settlement["employer_pays"]
