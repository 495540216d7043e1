import ./itinerary { Cause }
import ./samples { allowances, march, personal, personal_stop, room, trip_of, visit }

// Leeds on the night of the 3rd, York on the 4th, and the family on the 5th.
fn lodging_with(take receipts: List<Receipt>, night: Int) -> Lodging? {
  stops = [visit("a", "Leeds", 3, 4), visit("b", "York", 4, 5), personal_stop("c", "York", 5, 6)]
  night_for(trip_of(copy stops, receipts), allowances(), march(night))?.lodging
}

test "a room is repaid up to the allowance of the city where the night is spent" {
  expect lodging_with([room("h", 95, 3)], 3)
    == Lodging { allowance: 100, receipt: "h", billed: 95, paid: 95 }
  expect lodging_with([room("h", 95, 4)], 4)
    == Lodging { allowance: 80, receipt: "h", billed: 95, paid: 80 }
}

test "of several rooms for one night, only the dearest business one is repaid" {
  rooms = [room("h", 30, 3), personal(room("i", 90, 3)), room("j", 40, 3), room("k", 40, 3)]
  expect lodging_with(copy rooms, 3)
    == Lodging { allowance: 100, receipt: "j", billed: 40, paid: 40 }
}

test "a night with no receipt repays nothing" {
  expect lodging_with([room("h", 95, 4)], 3)
    == Lodging { allowance: 100, receipt: none, billed: 0, paid: 0 }
}

test "a personal night, or one outside the trip, has no allowance" {
  night = each(2, 5, 6)
  expect lodging_with([room("h", 95, night)], night) is none
}

test "a city with no allowance is refused" {
  trip = trip_of([visit("a", "Atlantis", 3, 4)], [])
  expect night_for(trip, allowances(), march(3)) fails :no_allowance("Atlantis")
}

// York, whose allowance is 80, was moved from the night of the 1st to that of the 4th.
fn moved_night(mover: Cause?, room_rate: Amount?, rooms: [Receipt]) -> Lodging? {
  var trip = trip_of([Stop { ..visit("b", "York", 4, 5), moved_by: mover }], rooms)
  trip.approved.stops = [Stop { ..visit("b", "York", 1, 2), room_rate }]
  night_for(trip, allowances(), march(4))?.lodging
}

test "a night that the employee moved is repaid up to a room rate that's below the allowance" {
  (rate, paid): (Amount, Amount) = each((0, 0), (65, 65), (79.99, 75))
  expect moved_night(:employee, rate, [room("h", 75, 4)])
    == Lodging { allowance: 80, room_rate: rate, receipt: "h", billed: 75, paid }
  expect moved_night(:employee, rate, [])
    == Lodging { allowance: 80, room_rate: rate, receipt: none, billed: 0, paid: 0 }
}

test "the allowance alone caps it if the rate is no lower, or if anyone else moved the stop" {
  capped = Lodging { allowance: 80, receipt: "h", billed: 95, paid: 80 }
  rooms = [room("h", 95, 4)]
  expect moved_night(:employee, none, rooms) == capped
  expect moved_night(:employee, each(80, 90), rooms) == capped
  expect moved_night(each(Cause.employer, Cause.third_party), 65, rooms) == capped
  expect moved_night(none, 65, rooms) == capped
}
