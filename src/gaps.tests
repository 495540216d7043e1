// Nights that no stop covers, and the fares to `home` of a plan that has such a night.
import json
import ./meals { ProvidedMeal }
import ./samples {
  allowances, by_way_of_paris, insert_after, march, personal, personal_stop, real_stop, refusal,
  remove_receipts, replace_receipts, room, statement_of, ticket, trip_of, visit, weekend_at_home,
  weekend_trip,
}
import ./settlement { settle, work_out }
import ./trips { Trip }

// Each visit has one night, with a room. The weekend has a personal room and a provided dinner.
fn weekend_with_rooms() -> Trip {
  var trip = Trip { ..weekend_at_home(nights: 1), advance: 610, fare_quotes: [] }
  trip.receipts.extend([room("H1", 90, 4), room("H2", 80, 8), personal(room("H3", 55, 6))])
  trip.provided_meals = [ProvidedMeal { date: march(6), meal: :dinner }]
  trip
}

test "an approved gap earns nothing, and its dates are listed" {
  expect statement_of(weekend_with_rooms()) == """
    Days
      2027-03-04  Leeds  50.00  meals and incidentals of 50.00
                         90.00  room H1
      2027-03-05  Leeds  50.00  meals and incidentals of 50.00
      2027-03-06          0.00  between two stops
      2027-03-07          0.00  between two stops
      2027-03-08  York   40.00  meals and incidentals of 40.00
                         80.00  room H2
      2027-03-09  York   40.00  meals and incidentals of 40.00

    Fares
      2027-03-04  London to Leeds   60.00  T1
      2027-03-05  Leeds to York    130.00  T2 + T3
      2027-03-09  York to London    70.00  T4

    Other receipts
      H3  0.00  55.00 not repaid: a personal cost

    Totals
      Business-only trip  610.00
      Employer pays       610.00
      Advance             610.00

    Nobody owes anything.

    """
}

test "a dropped visit's date is between two stops, if the traveler was away" {
  var trip = trip_of([visit("okafor", "Leeds", 5, 5), visit("brandt", "York", 7, 7)], [])
  trip.approved.stops = trip.actual
  insert_after(edit trip.approved.stops, "okafor", visit("silva", "Hull", 6, 6))
  settled = settle(trip, allowances())
  expect json.encode(settled)
    .contains(`{"date":"2027-03-06","entitlement":{"type":"between_stops"},"paid":0.00}`)
  expect settled.days.map(day => day.paid) == [50, 0, 40] and settled.employer_pays == 90
}

test "a weekend that wasn't entered is refused" {
  var trip = weekend_trip()
  trip.actual.retain(stop => stop.id != "family")
  replace_receipts(edit trip, [ticket("T2", 20, "brandt")])
  expect refusal(trip)
    == "no stop covers the night of 2027-03-05, between 'okafor' and 'brandt', "
      + "so extend a stop or add one"
}

test "the same trip without its weekend is refused, but still has a price to compare with" {
  var direct = weekend_trip()
  direct.actual.retain(stop => stop.id != "family")
  remove_receipts(edit direct, ["T2"])
  replace_receipts(edit direct, [ticket("T3", 15, "brandt")])
  expect settle(direct, allowances()) fails :unapproved_gap(_, "okafor", "brandt")

  // It keeps the real dates, so it pays the Friday that the weekend split.
  expect work_out(direct, allowances()).employer_pays
    == settle(weekend_trip(), allowances()).employer_pays + 50
}

test "a gap that outlasts the approved one is refused at its first unapproved night" {
  var trip = weekend_with_rooms()
  real_stop(edit trip, "brandt") = visit("brandt", "York", 9, 10)
  replace_receipts(edit trip, [room("H2", 80, 9)])
  expect refusal(trip)
    == "no stop covers the night of 2027-03-08, between 'okafor' and 'brandt', "
      + "so extend a stop or add one"
}

test "a room for a gap night is refused, even if the gap was approved" {
  var trip = trip_of(
    [visit("okafor", "Leeds", 4, 4), visit("brandt", "York", 5, 5)],
    [
      ticket("T1", 60, "okafor"),
      ticket("T2", 15, "brandt"),
      ticket("T3", 70, "home"),
      room("H1", 90, 4),
    ],
  )
  trip.approved.stops = trip.actual
  expect refusal(trip)
    == "receipt 'H1' is a room for the night of 2027-03-04, which no stop covers, "
      + "so extend a stop, add one, or mark the room personal"

  // With Leeds extended, the traveler has the 90.00.
  real_stop(edit trip, "okafor").leave = march(5)
  expect settle(trip, allowances()).employer_pays == 325
}

test "of several unapproved nights the earliest is named, with the nearest stop on each side" {
  var trip = trip_of(
    [
      visit("a", "Leeds", 1, 2),
      personal_stop("b", "Whitby", 2, 2),
      visit("c", "York", 7, 7),
      visit("d", "Hull", 7, 8),
      visit("e", "Hull", 10, 10),
    ],
    [],
  )
  trip.approved.stops = [
    visit("a", "Leeds", 1, 2),
    visit("c", "York", 4, 5),
    visit("d", "Hull", 6, 6),
  ]
  expect settle(trip, allowances()) fails :unapproved_gap(night, "b", "c") and night == march(4)
}

test "a night before or after the approved trip isn't an approved gap" {
  var trip = trip_of([visit("a", "Leeds", 4, 4), visit("b", "York", 5, 5)], [])
  trip.approved.stops = each([], [visit("a", "Leeds", 4, 4)], [visit("b", "York", 5, 5)])
  expect settle(trip, allowances()) fails :unapproved_gap(_, "a", "b")
}

test "a room before or after the real trip is in no gap, and is turned down as a line" {
  var trip = weekend_with_rooms()
  trip.receipts.push(room("H4", 70, each(3, 9)))
  expect settle(trip, allowances()).extras[1].reason == :not_a_business_night
}

test "a second fare to home is refused if the plan has a gap, and the first is named" {
  expect refusal(by_way_of_paris("home"))
    == "receipt 'T3' is one of several fares to 'home', which means the end of the trip, "
      + "so give it the next visit's id, or enter the last leg's tickets as one"
}

test "a fare to home that's marked personal is neither counted nor named" {
  var trip = weekend_at_home()
  trip.receipts.insert(0, personal(ticket("companion", 70, "home")))
  expect settle(trip, allowances()).employer_pays == 530

  trip.receipts.push(ticket("T5", 5, "home"))
  expect refusal(trip) is some(words) and words.starts_with("receipt 'T4' ")
}

test "with no gap in the plan, the last leg may have several tickets" {
  var trip = weekend_trip()
  trip.receipts.push(ticket("T5", 5, "home"))
  expect settle(trip, allowances()).employer_pays == 445 + 5
}

// This is a limit that README.md gives.
test "a lone ticket to home is on the last leg, whenever it was used" {
  var trip = by_way_of_paris("home")
  remove_receipts(edit trip, ["T5"])
  expect settle(trip, allowances()).legs[2].receipts == ["T3"]
}
