// Which meals count as provided, including a room's breakfast.
import time { Date }
import ./days { days_of }
import ./itinerary { Cause, Stop }
import ./meals { ProvidedMeal }
import ./money { Money }
import ./samples {
  allowances, at_rate, cancellation, expense, fare, leeds_trip, march, moved_by, paid_by_day,
  personal, personal_stop, receipt, refusal, room, room_with_breakfast, statement_of, ticket,
  trip_of, visit, weekend_trip,
}
import ./settlement { settle }
import ./trips { Trip }

test "a hotel's breakfast is deducted the next morning, and once if a host gave one too" {
  var trip = trip_of([visit("a", "Leeds", 1, 2)], [room_with_breakfast("h", 90, 1)])
  expect paid_by_day(trip) == [(1, 50 + 90), (2, 42)]

  trip.provided_meals = [ProvidedMeal { date: march(2), meal: :breakfast }]
  expect paid_by_day(trip) == [(1, 50 + 90), (2, 42)]
}

test "a breakfast that the traveler paid for with a personal night isn't deducted" {
  stops: List<Stop> = [personal_stop("family", "Leeds", 7, 8), visit("a", "Leeds", 8, 8)]
  expect paid_by_day(trip_of(stops, [room_with_breakfast("h", 90, 7)])) == [(7, 0), (8, 50)]
}

test "of two rooms for a night, only the one that's repaid provides a breakfast" {
  var trip = leeds_trip()
  trip.actual.push(personal_stop("family", "Whitby", 6, 7))
  trip.receipts = [
    ticket("T1", 60, "okafor"),
    ticket("T2", 20, "family"),
    ticket("T3", 75, "home"),
    room_with_breakfast("H1", 90, 4),
    room("H2", 90, 4),
    room_with_breakfast("H3", 60, 5),
    room("H4", 110, 5),
    room("H5", 70, 6),
    receipt("M1", 18, :meal),
    expense("E1", 9, 6),
    expense("E2", 14, 7),
    personal(cancellation("C1", 40, :employer)),
    cancellation("C2", 25, :employee),
  ]
  expect statement_of(trip) == """
    Changes to the approved trip
      personal  family  Whitby, 2027-03-06 to 2027-03-07

    Days
      2027-03-04  Leeds   50.00  meals and incidentals of 50.00
                          90.00  room H1
      2027-03-05  Leeds   42.00  meals and incidentals of 50.00, less 8.00 for a provided breakfast
                         100.00  room H4 cost 110.00, capped at the allowance
      2027-03-06  Leeds   50.00  meals and incidentals of 50.00
      2027-03-07           0.00  a personal day

    Fares
      2027-03-04  London to Leeds  60.00  T1
      2027-03-06  Leeds to London  60.00  T2 + T3 via Whitby cost 95.00, capped at the direct fare of 60.00

    Other receipts
      H2   0.00  90.00 not repaid: another room was repaid for that night
      H3   0.00  60.00 not repaid: another room was repaid for that night
      H5   0.00  70.00 not repaid: that night wasn't spent on business
      M1   0.00  18.00 not repaid: meals are covered by the daily allowance
      E1   9.00  a business expense
      E2   0.00  14.00 not repaid: there was no business that day
      C1  40.00  the employer caused the change
      C2   0.00  25.00 not repaid: the employee caused the change

    Totals
      Business-only trip  501.00
      Employer pays       501.00
      Advance             450.00

    The employer owes the employee 51.00.

    """
}

// Prices this small are often 0.
type Hundredths = Int where 0 <= it <= 2

test "a room's breakfast is deducted just if the traveler didn't bear the room's whole cost" (
  cost: Hundredths,
  allowance: Hundredths,
  room_rate: Hundredths,
  moved_by: Cause?,
  is_split: Bool,
) {
  var rates = allowances(), trip = trip_of([Stop { ..visit("a", "Leeds", 2, 3), moved_by }], [])
  for _, edit rate in rates { rate.lodging = Money.units(allowance) }
  trip.approved.stops = [at_rate(Money.units(room_rate), visit("a", "Leeds", 1, 2))]
  if is_split {
    trip.approved.stops.push(visit("b", "Leeds", 2, 2))
    trip.actual.extend([personal_stop("family", "York", 3, 5), visit("b", "Leeds", 5, 5)])
  }

  without_receipt = days_of(trip, rates).sum(day => day.paid)
  trip.receipts = [room_with_breakfast("h", Money.units(cost), 2)]
  repaid = min(cost, if moved_by == :employee { min(allowance, room_rate) } else { allowance })
  breakfast: Money = if cost > 0 and repaid == 0 { 0 } else { 8 }
  expect days_of(trip, rates).sum(day => day.paid)
    == without_receipt + Money.units(repaid) - breakfast
}

test "a room that cost something and is repaid nothing provides no breakfast, but a free one does" {
  var trip = trip_of(
    [personal_stop("family", "Leeds", 3, 4), moved_by(:employee, visit("okafor", "Leeds", 4, 6))],
    [
      ticket("T1", 60, "family"),
      ticket("T2", 60, "home"),
      room_with_breakfast("H1", 90, 4),
      room_with_breakfast("H2", 0, 5),
    ],
  )
  trip.advance = 270
  trip.approved.stops = [at_rate(0, visit("okafor", "Leeds", 3, 5))]
  trip.approved.fares = [fare("London", "Leeds", 60, 3), fare("Leeds", "London", 60, 5)]
  expect statement_of(trip) == """
    Changes to the approved trip
      personal  family  Leeds, 2027-03-03 to 2027-03-04
      moved     okafor  Leeds, 2027-03-04 to 2027-03-06 (approved: Leeds, 2027-03-03 to 2027-03-05), by the employee

    Days
      2027-03-03          0.00  a personal day
      2027-03-04  Leeds  50.00  meals and incidentals of 50.00
                          0.00  room H1 cost 90.00, capped at the approved rate
      2027-03-05  Leeds  50.00  meals and incidentals of 50.00
                          0.00  room H2
      2027-03-06  Leeds  42.00  meals and incidentals of 50.00, less 8.00 for a provided breakfast

    Fares
      2027-03-04  London to Leeds  60.00  T1 via Leeds cost 60.00, within the direct fare of 60.00 for 2027-03-03
      2027-03-06  Leeds to London  60.00  T2 cost 60.00, within the direct fare of 60.00 for 2027-03-05

    Totals
      Business-only trip  262.00
      Employer pays       262.00
      Advance             270.00

    The employee owes the employer 8.00.

    """
}

// This is a limit that README.md gives.
test "a room that's repaid less than its breakfast is worth still provides it" {
  var trip = trip_of(
    [personal_stop("family", "Leeds", 3, 4), moved_by(:employee, visit("okafor", "Leeds", 4, 5))],
    [ticket("T1", 60, "family"), ticket("T2", 60, "home"), room_with_breakfast("H1", 90, 4)],
  )
  trip.advance = 225
  trip.approved.stops = [at_rate(5, visit("okafor", "Leeds", 3, 4))]
  trip.approved.fares = [fare("London", "Leeds", 60, 3), fare("Leeds", "London", 60, 4)]
  expect statement_of(trip) == """
    Changes to the approved trip
      personal  family  Leeds, 2027-03-03 to 2027-03-04
      moved     okafor  Leeds, 2027-03-04 to 2027-03-05 (approved: Leeds, 2027-03-03 to 2027-03-04), by the employee

    Days
      2027-03-03          0.00  a personal day
      2027-03-04  Leeds  50.00  meals and incidentals of 50.00
                          5.00  room H1 cost 90.00, capped at the approved rate
      2027-03-05  Leeds  42.00  meals and incidentals of 50.00, less 8.00 for a provided breakfast

    Fares
      2027-03-04  London to Leeds  60.00  T1 via Leeds cost 60.00, within the direct fare of 60.00 for 2027-03-03
      2027-03-05  Leeds to London  60.00  T2 cost 60.00, within the direct fare of 60.00 for 2027-03-04

    Totals
      Business-only trip  217.00
      Employer pays       217.00
      Advance             225.00

    The employee owes the employer 8.00.

    """
}

fn with_dinner_on(date: Date, trip: Trip) -> Trip {
  Trip { ..trip, provided_meals: [ProvidedMeal { date, meal: :dinner }] }
}

test "a provided meal with the wrong year is refused" {
  mistyped = Date.of(2026, 3, 4) else panic("that's a date")
  expect refusal(with_dinner_on(mistyped, weekend_trip()))
    == "a provided meal is dated 2026-03-04, which isn't a date of the trip, "
      + "so correct the date or remove the meal"
  expect settle(with_dinner_on(march(4), weekend_trip()), allowances()).employer_pays == 445 - 25
}

test "a provided meal is ignored on a listed date with no business, and refused on any other" {
  // It was approved for the 2nd and 3rd, and put off until the 10th.
  var trip = trip_of([visit("a", "Leeds", 10, 10), personal_stop("p", "Leeds", 10, 11)], [])
  trip.approved.stops = [visit("a", "Leeds", 2, 3)]
  trip.fare_quotes = [fare("Leeds", "London", 60, 10)]
  for day in [2, 3, 11] {
    expect settle(with_dinner_on(march(day), trip), allowances()) == settle(trip, allowances())
  }

  for day in [1, 4, 9, 12] {
    expect refusal(with_dinner_on(march(day), trip)) is some(words)
      and words.contains("{march(day)}")
  }
}
