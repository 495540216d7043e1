// The cap on a leg across an approved gap, such as a weekend at home.
import ./fares { Fare }
import ./gaps { Gap }
import ./money { Amount, Money }
import ./samples {
  allowances, approved_fare, approved_stop, by_way_of_paris, fare, insert_after, march, moved_by,
  personal, personal_stop, real_stop, replace_receipts, resuming, statement_of, ticket, visit,
  weekend_at_home,
}
import ./settlement { settle }
import ./trips { Trip }

test "a detour on the way home is capped at the weekend's approved fares" {
  expect statement_of(by_way_of_paris("brandt")) == """
    Changes to the approved trip
      personal  family  Paris, 2027-03-05 to 2027-03-07

    Days
      2027-03-03  Leeds  50.00  meals and incidentals of 50.00
                          0.00  no room was claimed
      2027-03-04  Leeds  50.00  meals and incidentals of 50.00
                          0.00  no room was claimed
      2027-03-05  Leeds  50.00  meals and incidentals of 50.00
      2027-03-06          0.00  a personal day
      2027-03-07          0.00  a personal day
      2027-03-08  York   40.00  meals and incidentals of 40.00
                          0.00  no room was claimed
      2027-03-09  York   40.00  meals and incidentals of 40.00
                          0.00  no room was claimed
      2027-03-10  York   40.00  meals and incidentals of 40.00

    Fares
      2027-03-03  London to Leeds   60.00  T1
      2027-03-05  Leeds to York    130.00  T2 + T3 + T4 via Paris cost 620.00, capped at the direct fare of 130.00
      2027-03-10  York to London    70.00  T5

    Totals
      Business-only trip  530.00
      Employer pays       530.00
      Advance             530.00

    Nobody owes anything.

    """
}

test "staying one more night before the weekend loses none of its fares" {
  var trip = weekend_at_home()
  insert_after(edit trip.actual, "okafor", personal_stop("family", "Leeds", 5, 6))
  if each(false, true) { trip.fare_quotes.clear() }
  expect statement_of(trip) == """
    Changes to the approved trip
      personal  family  Leeds, 2027-03-05 to 2027-03-06

    Days
      2027-03-03  Leeds  50.00  meals and incidentals of 50.00
                          0.00  no room was claimed
      2027-03-04  Leeds  50.00  meals and incidentals of 50.00
                          0.00  no room was claimed
      2027-03-05  Leeds  50.00  meals and incidentals of 50.00
      2027-03-06          0.00  a personal day
      2027-03-07          0.00  between two stops
      2027-03-08  York   40.00  meals and incidentals of 40.00
                          0.00  no room was claimed
      2027-03-09  York   40.00  meals and incidentals of 40.00
                          0.00  no room was claimed
      2027-03-10  York   40.00  meals and incidentals of 40.00

    Fares
      2027-03-03  London to Leeds   60.00  T1
      2027-03-05  Leeds to York    130.00  T2 + T3 via Leeds cost 130.00, within the direct fare of 130.00
      2027-03-10  York to London    70.00  T4

    Totals
      Business-only trip  530.00
      Employer pays       530.00
      Advance             530.00

    Nobody owes anything.

    """
}

test "nor does moving the visit before it, though both visits are in one city" {
  var trip = Trip { ..weekend_at_home(), advance: 540, fare_quotes: [] }
  approved_stop(edit trip, "brandt").city = "Leeds"
  approved_fare(edit trip, "London", "York") = fare("London", "Leeds", 60, 8)
  approved_fare(edit trip, "York", "London") = fare("Leeds", "London", 60, 10)
  trip.actual = [
    personal_stop("family", "Leeds", 3, 4),
    moved_by(:employee, visit("okafor", "Leeds", 4, 6)),
    visit("brandt", "Leeds", 8, 10),
  ]
  trip.receipts = [
    ticket("T1", 60, "family"),
    ticket("T2", 60, "brandt"),
    ticket("T3", 60, "brandt"),
    ticket("T4", 60, "home"),
  ]
  expect statement_of(trip) == """
    Changes to the approved trip
      personal  family  Leeds, 2027-03-03 to 2027-03-04
      moved     okafor  Leeds, 2027-03-04 to 2027-03-06 (approved: Leeds, 2027-03-03 to 2027-03-05), by the employee

    Days
      2027-03-03          0.00  a personal day
      2027-03-04  Leeds  50.00  meals and incidentals of 50.00
                          0.00  no room was claimed
      2027-03-05  Leeds  50.00  meals and incidentals of 50.00
                          0.00  no room was claimed
      2027-03-06  Leeds  50.00  meals and incidentals of 50.00
      2027-03-07          0.00  between two stops
      2027-03-08  Leeds  50.00  meals and incidentals of 50.00
                          0.00  no room was claimed
      2027-03-09  Leeds  50.00  meals and incidentals of 50.00
                          0.00  no room was claimed
      2027-03-10  Leeds  50.00  meals and incidentals of 50.00

    Fares
      2027-03-04  London to Leeds   60.00  T1 via Leeds cost 60.00, within the direct fare of 60.00 for 2027-03-03
      2027-03-06  Leeds to Leeds   120.00  T2 + T3 cost 120.00, within the direct fare of 120.00 for 2027-03-05
      2027-03-10  Leeds to London   60.00  T4

    Totals
      Business-only trip  540.00
      Employer pays       540.00
      Advance             540.00

    Nobody owes anything.

    """
}

// The traveler goes from Leeds to York by way of Whitby, and leaves there on that day.
fn by_way_of_whitby(leave: Int) -> Trip {
  var trip = weekend_at_home()
  insert_after(edit trip.actual, "okafor", personal_stop("family", "Whitby", 5, leave))
  replace_receipts(edit trip, [ticket("T2", 30, "family"), ticket("T3", 30, "brandt")])
  trip
}

test "if the employer moved a visit into the weekend, a detour has the nearest direct fare" {
  var trip = by_way_of_whitby(5)
  real_stop(edit trip, "brandt") = moved_by(:employer, visit("brandt", "York", 5, 7))
  expect statement_of(trip) == """
    Changes to the approved trip
      personal  family  Whitby, 2027-03-05 to 2027-03-05
      moved     brandt  York, 2027-03-05 to 2027-03-07 (approved: York, 2027-03-08 to 2027-03-10), by the employer

    Days
      2027-03-03  Leeds  50.00  meals and incidentals of 50.00
                          0.00  no room was claimed
      2027-03-04  Leeds  50.00  meals and incidentals of 50.00
                          0.00  no room was claimed
      2027-03-05  York   40.00  meals and incidentals of 40.00
                          0.00  no room was claimed
      2027-03-06  York   40.00  meals and incidentals of 40.00
                          0.00  no room was claimed
      2027-03-07  York   40.00  meals and incidentals of 40.00
      2027-03-08          0.00  approved, but not traveled
      2027-03-09          0.00  approved, but not traveled
      2027-03-10          0.00  approved, but not traveled

    Fares
      2027-03-03  London to Leeds  60.00  T1
      2027-03-05  Leeds to York    15.00  T2 + T3 via Whitby cost 60.00, capped at the direct fare of 15.00
      2027-03-07  York to London   70.00  T4

    Totals
      Business-only trip  365.00
      Employer pays       365.00
      Advance             530.00

    The employee owes the employer 165.00.

    """
}

test "a detour that fills a gap is capped at the plan's fare, though a quote is nearer" {
  var trip = Trip { ..by_way_of_whitby(8), advance: 415 }
  trip.approved.fares = [
    fare("London", "Leeds", 60, 3),
    fare("Leeds", "York", 15, 8),
    fare("York", "London", 70, 10),
  ]
  trip.fare_quotes = [fare("Leeds", "York", 50, 5)]
  expect statement_of(trip) == """
    Changes to the approved trip
      personal  family  Whitby, 2027-03-05 to 2027-03-08

    Days
      2027-03-03  Leeds  50.00  meals and incidentals of 50.00
                          0.00  no room was claimed
      2027-03-04  Leeds  50.00  meals and incidentals of 50.00
                          0.00  no room was claimed
      2027-03-05  Leeds  50.00  meals and incidentals of 50.00
      2027-03-06          0.00  a personal day
      2027-03-07          0.00  a personal day
      2027-03-08  York   40.00  meals and incidentals of 40.00
                          0.00  no room was claimed
      2027-03-09  York   40.00  meals and incidentals of 40.00
                          0.00  no room was claimed
      2027-03-10  York   40.00  meals and incidentals of 40.00

    Fares
      2027-03-03  London to Leeds  60.00  T1
      2027-03-05  Leeds to York    15.00  T2 + T3 via Whitby cost 60.00, capped at the direct fare of 15.00
      2027-03-10  York to London   70.00  T4

    Totals
      Business-only trip  415.00
      Employer pays       415.00
      Advance             415.00

    Nobody owes anything.

    """
}

test "a gap's price takes no quote, no fare out on the day of the fare home, and no later fare" {
  var trip = weekend_at_home()
  insert_after(edit trip.actual, "okafor", personal_stop("family", "Paris", 5, 8))
  replace_receipts(edit trip, [ticket("T2", 150, "family"), ticket("T3", 180, "brandt")])
  trip.approved.fares.extend([
    fare("London", "York", 10, 5),
    fare("Leeds", "York", 120, 8),
    fare("Leeds", "York", 20, 9),
  ])
  expect statement_of(trip) == """
    Changes to the approved trip
      personal  family  Paris, 2027-03-05 to 2027-03-08

    Days
      2027-03-03  Leeds  50.00  meals and incidentals of 50.00
                          0.00  no room was claimed
      2027-03-04  Leeds  50.00  meals and incidentals of 50.00
                          0.00  no room was claimed
      2027-03-05  Leeds  50.00  meals and incidentals of 50.00
      2027-03-06          0.00  a personal day
      2027-03-07          0.00  a personal day
      2027-03-08  York   40.00  meals and incidentals of 40.00
                          0.00  no room was claimed
      2027-03-09  York   40.00  meals and incidentals of 40.00
                          0.00  no room was claimed
      2027-03-10  York   40.00  meals and incidentals of 40.00

    Fares
      2027-03-03  London to Leeds   60.00  T1
      2027-03-05  Leeds to York    120.00  T2 + T3 via Paris cost 330.00, capped at the direct fare of 120.00
      2027-03-10  York to London    70.00  T4

    Totals
      Business-only trip  520.00
      Employer pays       520.00
      Advance             530.00

    The employee owes the employer 10.00.

    """
}

// The cap on a detour through the weekend, with these fares in the plan and the quote of 15.
fn cap_with(take fares: List<Fare>) -> Amount? {
  var trip = by_way_of_whitby(8)
  trip.approved.fares = fares
  settle(trip, allowances()).legs[1].cap()
}

fn back(amount: Amount, day: Int) -> Fare { fare("Leeds", "London", amount, day) }
fn out(amount: Amount, day: Int) -> Fare { fare("London", "York", amount, day) }
fn straight(amount: Amount, day: Int) -> Fare { fare("Leeds", "York", amount, day) }

test "of several prices for a gap, the cheapest is taken" {
  expect cap_with([straight(40, 5), straight(30, 8)]) == 30
  expect cap_with([out(70, 8), straight(140, 5), back(60, 5)]) == 130
  expect cap_with([out(70, 8), straight(120, 5), back(60, 5)]) == 120
  expect cap_with([back(60, 5), out(20, 6), back(30, 7), out(70, 8)]) == 80
}

test "the fare out has to be later than the fare home, and both within the gap's dates" {
  (home_on, out_on) = each((6, 6), (7, 6), (4, 8), (5, 9))
  expect cap_with([back(60, home_on), out(70, out_on)]) == 15
  expect cap_with([straight(40, each(4, 9))]) == 15
}

test "a quote is no part of a gap's price, and nor is a fare within one city" {
  var trip = by_way_of_whitby(8)
  trip.approved.fares.retain(approved => approved != out(70, 8))
  trip.fare_quotes.push(out(70, 8))
  expect settle(trip, allowances()).legs[1].cap() == 15

  gap = gap_from(visit("a", "London", 5, 5), visit("b", "York", 8, 8)) else panic("it has one")
  expect gap.price([fare("London", "London", 0, 5), out(70, 8)], "London") == 70
  expect Gap { ..gap, to: "London" }.price([fare("London", "London", 9, 5)], "London") is none
}

test "a price that doesn't fit is refused, but only if it's the one to be used" {
  most = Money.units(Int.max_value())
  expect cap_with([back(most, 5), out(most, 8)]) fails :too_large
  expect cap_with([back(most, 5), out(most, 8), straight(40, 6)]) == 40
}

test "a stop that someone else moved keeps the gap's price just if it's still beside the gap" {
  var trip = by_way_of_whitby(8)
  real_stop(edit trip, "okafor") = moved_by(:employer, visit("okafor", "Leeds", 2, 5))
  real_stop(edit trip, "brandt") = visit("brandt", "York", 8, 11)
  expect settle(trip, allowances()).legs[1].cap() == 130

  trip.fare_quotes.extend([fare("Hull", "York", 15, 5), fare("Leeds", "Hull", 15, 5)])
  match each(0, 1, 2, 3) {
    0 => real_stop(edit trip, "okafor").city = "Hull"
    1 => real_stop(edit trip, "brandt").city = "Hull"
    2 => {
      real_stop(edit trip, "okafor").leave = march(6)
      real_stop(edit trip, "family").arrive = march(6)
    }
    else => {
      real_stop(edit trip, "family").leave = march(7)
      real_stop(edit trip, "brandt").arrive = march(7)
    }
  }

  expect settle(trip, allowances()).legs[1].cap() == 15
}

test "a resumed stop has its visit's gap, but a leg that skips a visit has none" {
  var trip = by_way_of_whitby(8)
  real_stop(edit trip, "okafor").leave = march(4)
  insert_after(edit trip.actual, "okafor", resuming("okafor", visit("okafor-2", "Leeds", 4, 5)))
  expect settle(trip, allowances()).legs[2].cap() == 130

  insert_after(edit trip.approved.stops, "okafor", visit("silva", "Leeds", 5, 5))
  expect settle(trip, allowances()).legs[2].cap() == 15
}

test "a direct leg that isn't held is repaid in full, even above the gap's price" {
  var trip = weekend_at_home()
  replace_receipts(edit trip, [ticket("T2", 90, "brandt")])
  expect settle(trip, allowances()).employer_pays == 530 + 30
}

// This is a limit that README.md gives.
test "a fare that was meant for a later leg prices a gap, if it has the route and the date" {
  var trip = by_way_of_whitby(8)
  trip.approved.stops = [
    visit("okafor", "Leeds", 3, 5),
    visit("brandt", "York", 8, 8),
    visit("silva", "Leeds", 8, 8),
    visit("tan", "York", 8, 10),
  ]
  family = real_stop(trip, "family")
  trip.actual = trip.approved.stops
  insert_after(edit trip.actual, "okafor", family)
  trip.approved.fares.push(straight(20, 8))
  expect settle(trip, allowances()).legs[1].cap() == 20
}
