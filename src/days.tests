import ./itinerary { Cause, Stop }
import ./meals { ProvidedMeal }
import ./money { Money }
import ./samples {
  allowances, at_rate, march, personal_stop, room, room_with_breakfast, trip_of, visit,
}

fn paid_by_day(trip: Trip) -> List<(Int, Amount)> {
  days_of(trip, allowances()).map(day => (Int(day.date.day), day.paid))
}

test "a day with several visits earns one allowance, at the last one's rate" {
  stops: List<Stop> = [
    visit("a", "York", 1, 2),
    visit("b", "York", 2, 2),
    visit("c", "Leeds", 2, 3),
  ]
  trip = trip_of(stops, [room("h", 70, 1), room("i", 120, 2)])
  expect paid_by_day(trip) == [(1, 40 + 70), (2, 50 + 100), (3, 50)]
}

test "a family weekend earns nothing, and doesn't change Friday's rate" {
  stops: List<Stop> = [visit("a", "York", 5, 5), personal_stop("family", "Leeds", 5, 7)]
  trip = trip_of(stops, [room("h", 70, 5), room("i", 70, 6)])
  expect paid_by_day(trip) == [(5, 40), (6, 0), (7, 0)]
  expect days_of(trip, allowances())[1].entitlement == :personal
}

test "a postponed trip lists the days that were approved, and not the wait between" {
  var trip = trip_of([visit("a", "York", 20, 20)], [])
  trip.approved.stops = [visit("a", "York", 1, 1)]
  expect paid_by_day(trip) == [(1, 0), (20, 40)]
  expect days_of(trip, allowances())[0].entitlement == :not_traveled
}

test "a day between two stops pays nothing, and is called that even if it was approved" {
  var trip = trip_of([visit("a", "Leeds", 4, 5), visit("b", "York", 8, 9)], [])
  trip.approved.stops = [visit("a", "Leeds", 4, 5), visit("b", "York", 5, 6)]
  expect paid_by_day(trip) == [(4, 50), (5, 50), (6, 0), (7, 0), (8, 40), (9, 40)]
  expect days_of(trip, allowances())[2..4].all(day => day.entitlement == :between_stops)
}

test "a hotel's breakfast is deducted the next morning, and once if a host gave one too" {
  var trip = trip_of([visit("a", "Leeds", 1, 2)], [room_with_breakfast("h", 90, 1)])
  expect paid_by_day(trip) == [(1, 50 + 90), (2, 42)]

  trip.provided_meals = [ProvidedMeal { date: march(2), meal: :breakfast }]
  expect paid_by_day(trip) == [(1, 50 + 90), (2, 42)]
}

test "a breakfast that the traveler paid for with a personal night isn't deducted" {
  stops: List<Stop> = [personal_stop("family", "Leeds", 7, 8), visit("a", "Leeds", 8, 8)]
  expect paid_by_day(trip_of(stops, [room_with_breakfast("h", 90, 7)])) == [(7, 0), (8, 50)]
}

// Prices this small are often 0.
type Hundredths = Int where 0 <= it <= 2

test "a room's breakfast is deducted just if the traveler didn't bear the room's whole cost" (
  cost: Hundredths,
  allowance: Hundredths,
  room_rate: Hundredths,
  moved_by: Cause?,
  is_split: Bool,
) {
  var rates = allowances(), trip = trip_of([Stop { ..visit("a", "Leeds", 2, 3), moved_by }], [])
  for _, edit rate in rates { rate.lodging = Money.units(allowance) }
  trip.approved.stops = [at_rate(Money.units(room_rate), visit("a", "Leeds", 1, 2))]
  if is_split {
    trip.approved.stops.push(visit("b", "Leeds", 2, 2))
    trip.actual.extend([personal_stop("family", "York", 3, 5), visit("b", "Leeds", 5, 5)])
  }

  without_receipt = days_of(trip, rates).sum(day => day.paid)
  trip.receipts = [room_with_breakfast("h", Money.units(cost), 2)]
  repaid = min(cost, if moved_by == :employee { min(allowance, room_rate) } else { allowance })
  breakfast: Money = if cost > 0 and repaid == 0 { 0 } else { 8 }
  expect days_of(trip, rates).sum(day => day.paid)
    == without_receipt + Money.units(repaid) - breakfast
}

test "the calendar's first and last days can be settled" {
  date = Date.read(each("0000-01-01", "9999-12-31")) else panic("that's a date")
  trip = trip_of([Stop { ..visit("a", "Leeds", 1, 1), arrive: date, leave: date }], [])
  expect days_of(trip, allowances()).map(day => day.paid) == [50]
}
