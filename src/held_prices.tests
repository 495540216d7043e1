// The fares and rooms of a visit that moved, which keep their approved prices if the employee moved
// it.
import json
import ./itinerary { Cause }
import ./samples {
  allowances, approved_fare, approved_stop, at_rate, fare, march, moved_by, personal_stop,
  real_stop, refusal, replace_receipts, resumed_trip, room, statement_of, ticket, trip_of, visit,
  weekend_trip,
}
import ./settlement { settle }
import ./statement { statement }
import ./trips { Trip }

// On York's new dates, its room and the ticket home are dearer.
fn dear_weekend(mover: Cause) -> Trip {
  var trip = Trip { ..weekend_trip(), advance: 430 }
  approved_stop(edit trip, "okafor").room_rate = 85
  approved_stop(edit trip, "brandt").room_rate = 65
  real_stop(edit trip, "brandt").moved_by = mover
  replace_receipts(edit trip, [ticket("T4", 140, "home")])
  trip.fare_quotes = [fare("York", "London", 140, 9)]
  trip
}

test "a visit that the employee moved costs the employer what was approved" {
  expect statement_of(dear_weekend(:employee)) == """
    Changes to the approved trip
      personal  family  Whitby, 2027-03-05 to 2027-03-08
      moved     brandt  York, 2027-03-08 to 2027-03-09 (approved: York, 2027-03-05 to 2027-03-06), by the employee

    Days
      2027-03-04  Leeds  50.00  meals and incidentals of 50.00
                         90.00  room H1
      2027-03-05  Leeds   0.00  counted with 2027-03-08 as one day, which a personal detour split
      2027-03-06          0.00  a personal day
      2027-03-07          0.00  a personal day
      2027-03-08  York   40.00  meals and incidentals of 40.00
                         65.00  room H2 cost 80.00, capped at the approved rate
      2027-03-09  York   40.00  meals and incidentals of 40.00

    Fares
      2027-03-04  London to Leeds  60.00  T1
      2027-03-05  Leeds to York    15.00  T2 + T3 via Whitby cost 38.00, capped at the direct fare of 15.00
      2027-03-09  York to London   70.00  T4 cost 140.00, capped at the direct fare of 70.00 for 2027-03-06

    Totals
      Business-only trip  430.00
      Employer pays       430.00
      Advance             430.00

    Nobody owes anything.

    """
}

test "when a referee postpones, both dates and the new prices are paid" {
  expect statement_of(dear_weekend(:third_party)) == """
    Changes to the approved trip
      personal  family  Whitby, 2027-03-05 to 2027-03-08
      moved     brandt  York, 2027-03-08 to 2027-03-09 (approved: York, 2027-03-05 to 2027-03-06), by a third party

    Days
      2027-03-04  Leeds  50.00  meals and incidentals of 50.00
                         90.00  room H1
      2027-03-05  Leeds  50.00  meals and incidentals of 50.00
      2027-03-06          0.00  a personal day
      2027-03-07          0.00  a personal day
      2027-03-08  York   40.00  meals and incidentals of 40.00
                         80.00  room H2
      2027-03-09  York   40.00  meals and incidentals of 40.00

    Fares
      2027-03-04  London to Leeds   60.00  T1
      2027-03-05  Leeds to York     15.00  T2 + T3 via Whitby cost 38.00, capped at the direct fare of 15.00
      2027-03-09  York to London   140.00  T4

    Totals
      Business-only trip  565.00
      Employer pays       565.00
      Advance             430.00

    The employer owes the employee 135.00.

    """
}

test "setting out early holds the leg from home, and the detour" {
  var trip = weekend_trip()
  approved_stop(edit trip, "okafor").room_rate = 100
  trip.actual = [
    moved_by(:employee, visit("okafor", "Leeds", 1, 2)),
    personal_stop("family", "Whitby", 2, 5),
    visit("brandt", "York", 5, 6),
  ]
  replace_receipts(edit trip, [ticket("T1", 55, "okafor"), room("H1", 120, 1), room("H2", 80, 5)])
  trip.fare_quotes = [fare("Leeds", "York", 30, 2)]
  expect statement_of(trip) == """
    Changes to the approved trip
      moved     okafor  Leeds, 2027-03-01 to 2027-03-02 (approved: Leeds, 2027-03-04 to 2027-03-05), by the employee
      personal  family  Whitby, 2027-03-02 to 2027-03-05

    Days
      2027-03-01  Leeds   50.00  meals and incidentals of 50.00
                         100.00  room H1 cost 120.00, capped at the allowance
      2027-03-02  Leeds    0.00  counted with 2027-03-05 as one day, which a personal detour split
      2027-03-03           0.00  a personal day
      2027-03-04           0.00  a personal day
      2027-03-05  York    40.00  meals and incidentals of 40.00
                          80.00  room H2
      2027-03-06  York    40.00  meals and incidentals of 40.00

    Fares
      2027-03-01  London to Leeds  55.00  T1 cost 55.00, within the direct fare of 60.00 for 2027-03-04
      2027-03-02  Leeds to York    15.00  T2 + T3 via Whitby cost 38.00, capped at the direct fare of 15.00 for 2027-03-05
      2027-03-06  York to London   70.00  T4

    Totals
      Business-only trip  455.00
      Employer pays       450.00
      Advance             445.00

    The employer owes the employee 5.00.

    """
}

test "the employee cuts one visit short, and the employer extends the next" {
  var trip = Trip { ..weekend_trip(), advance: 585 }
  trip.approved.stops = [visit("okafor", "Leeds", 3, 5), at_rate(65, visit("brandt", "York", 5, 6))]
  approved_fare(edit trip, "London", "Leeds").date = march(3)
  trip.actual = [
    moved_by(:employee, visit("okafor", "Leeds", 3, 4)),
    personal_stop("family", "Whitby", 4, 5),
    moved_by(:employer, visit("brandt", "York", 5, 7)),
  ]
  replace_receipts(edit trip, [ticket("T4", 85, "home"), room("H1", 90, 3), room("H2", 80, 5)])
  trip.receipts.push(room("H3", 80, 6))
  expect statement_of(trip) == """
    Changes to the approved trip
      moved     okafor  Leeds, 2027-03-03 to 2027-03-04 (approved: Leeds, 2027-03-03 to 2027-03-05), by the employee
      personal  family  Whitby, 2027-03-04 to 2027-03-05
      moved     brandt  York, 2027-03-05 to 2027-03-07 (approved: York, 2027-03-05 to 2027-03-06), by the employer

    Days
      2027-03-03  Leeds  50.00  meals and incidentals of 50.00
                         90.00  room H1
      2027-03-04  Leeds   0.00  counted with 2027-03-05 as one day, which a personal detour split
      2027-03-05  York   40.00  meals and incidentals of 40.00
                         80.00  room H2
      2027-03-06  York   40.00  meals and incidentals of 40.00
                         80.00  room H3
      2027-03-07  York   40.00  meals and incidentals of 40.00

    Fares
      2027-03-03  London to Leeds  60.00  T1 cost 60.00, within the direct fare of 60.00 for 2027-03-03
      2027-03-04  Leeds to York    15.00  T2 + T3 via Whitby cost 38.00, capped at the direct fare of 15.00 for 2027-03-05
      2027-03-07  York to London   85.00  T4

    Totals
      Business-only trip  580.00
      Employer pays       580.00
      Advance             585.00

    The employee owes the employer 5.00.

    """
}

test "a held leg names its approved date, and no other leg does" {
  settled = settle(resumed_trip(), allowances())
  expect statement(settled).contains(
    "2027-03-09  Leeds to London  60.00  T4 cost 95.00, capped at the direct fare of 60.00 for 2027-03-06\n"
  )
  text = json.encode(settled)
  expect text.count("held") == 1
    and text.contains(`"held":{"date":"2027-03-06","direct_fare":60.00}`)
}

test "a resumed stop takes its visit's room rate, which only a night that's held to it names" {
  settled = settle(resumed_trip(), allowances())
  expect statement(settled).contains("90.00  room H2 cost 98.00, capped at the approved rate\n")
  expect json.encode(settled).contains(`{"allowance":100.00,"receipt":"H1",`)
  expect json.encode(settled).contains(`{"allowance":100.00,"room_rate":90.00,"receipt":"H2",`)
}

test "a held leg with no fare is refused, and the quote is asked for on its approved date" {
  var trip = trip_of(
    [personal_stop("family", "Leeds", 3, 5), moved_by(:employee, visit("okafor", "Leeds", 5, 6))],
    [ticket("T1", 60, "family"), ticket("T2", 95, "home")],
  )
  trip.advance = 220
  trip.approved.stops = [visit("okafor", "Leeds", 3, 4)]
  trip.approved.fares = [fare("London", "Leeds", 60, 3)]
  expect refusal(trip)
    == "to cap a detour, add a fare quote from 'Leeds' to 'London' for 2027-03-04"
}

// These two are limits that README.md gives.
test "a direct leg from a visit that didn't move is repaid in full, though the next came forward" {
  var trip = dear_weekend(:employee)
  approved_stop(edit trip, "brandt") = at_rate(65, visit("brandt", "York", 8, 9))
  trip.actual = [
    visit("okafor", "Leeds", 4, 5),
    moved_by(:employee, visit("brandt", "York", 6, 7)),
    personal_stop("family", "Whitby", 7, 9),
  ]
  trip.receipts = [ticket("T2", 45, "brandt")]
  leg = settle(trip, allowances()).legs[1]
  expect leg.held is none and leg.paid == 45
}

test "a quote caps a held leg if it's nearer to the approved date than the plan's fare" {
  var trip = dear_weekend(:employee)
  approved_fare(edit trip, "York", "London").date = march(1)
  expect settle(trip, allowances()).employer_pays == 430 + 70
}
