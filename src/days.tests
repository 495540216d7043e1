import ./itinerary { Stop }
import ./samples { allowances, paid_by_day, personal_stop, room, trip_of, visit }

test "a day with several visits earns one allowance, at the last one's rate" {
  stops: List<Stop> = [
    visit("a", "York", 1, 2),
    visit("b", "York", 2, 2),
    visit("c", "Leeds", 2, 3),
  ]
  trip = trip_of(stops, [room("h", 70, 1), room("i", 120, 2)])
  expect paid_by_day(trip) == [(1, 40 + 70), (2, 50 + 100), (3, 50)]
}

test "a family weekend earns nothing, and doesn't change Friday's rate" {
  stops: List<Stop> = [visit("a", "York", 5, 5), personal_stop("family", "Leeds", 5, 7)]
  trip = trip_of(stops, [room("h", 70, 5), room("i", 70, 6)])
  expect paid_by_day(trip) == [(5, 40), (6, 0), (7, 0)]
  expect days_of(trip, allowances())[1].entitlement == :personal
}

test "a postponed trip lists the days that were approved, and not the wait between" {
  var trip = trip_of([visit("a", "York", 20, 20)], [])
  trip.approved.stops = [visit("a", "York", 1, 1)]
  expect paid_by_day(trip) == [(1, 0), (20, 40)]
  expect days_of(trip, allowances())[0].entitlement == :not_traveled
}

test "a day between two stops pays nothing, and is called that even if it was approved" {
  var trip = trip_of([visit("a", "Leeds", 4, 5), visit("b", "York", 8, 9)], [])
  trip.approved.stops = [visit("a", "Leeds", 4, 5), visit("b", "York", 5, 6)]
  expect paid_by_day(trip) == [(4, 50), (5, 50), (6, 0), (7, 0), (8, 40), (9, 40)]
  expect days_of(trip, allowances())[2..4].all(day => day.entitlement == :between_stops)
}

test "the calendar's first and last days can be settled" {
  date = Date.read(each("0000-01-01", "9999-12-31")) else panic("that's a date")
  trip = trip_of([Stop { ..visit("a", "Leeds", 1, 1), arrive: date, leave: date }], [])
  expect days_of(trip, allowances()).map(day => day.paid) == [50]
}
