import ./extras { Reason }
import ./money { Money }
import ./samples {
  allowances, business, cancellation, expense, fare, leeds_trip, personal, personal_stop, receipt,
  room, statement_of, ticket, trip_of, visit,
}
import ./settlement { settle }
import ./trips { Trip }

test "a statement explains what wasn't claimed or traveled, and a cheap detour" {
  var trip =
    trip_of([visit("b", "York", 2, 3), personal_stop("p", "Hull", 3, 3)], [ticket("t", 30, "home")])
  trip.advance = 200
  trip.approved.stops = [visit("a", "Leeds", 1, 1)]
  trip.fare_quotes = [fare("York", "London", 72, 3)]
  expect statement_of(trip) == """
    Changes to the approved trip
      added     b  York, 2027-03-02 to 2027-03-03
      personal  p  Hull, 2027-03-03 to 2027-03-03
      dropped   a  Leeds, 2027-03-01 to 2027-03-01

    Days
      2027-03-01         0.00  approved, but not traveled
      2027-03-02  York  40.00  meals and incidentals of 40.00
                         0.00  no room was claimed
      2027-03-03  York  40.00  meals and incidentals of 40.00

    Fares
      2027-03-02  London to York   0.00  no fare was claimed
      2027-03-03  York to London  30.00  t via Hull cost 30.00, within the direct fare of 72.00

    Totals
      Business-only trip  152.00
      Employer pays       110.00
      Advance             200.00

    The employee owes the employer 90.00.

    """
}

test "a detour is called capped only if it cost more than the direct fare" {
  (cost, outcome) = each((72_00, "72.00, within"), (72_01, "72.01, capped at"))
  var trip = trip_of(
    [visit("b", "York", 2, 3), personal_stop("p", "Hull", 3, 3)],
    [ticket("t", Money.units(cost), "home")],
  )
  trip.fare_quotes = [fare("York", "London", 72, 3)]
  expect statement_of(trip).contains("72.00  t via Hull cost {outcome} the direct fare of 72.00\n")
}

test "each ruling on a receipt is given in its own words" {
  trip = trip_of(
    [visit("a", "York", 2, 3)],
    [
      cancellation("C1", 10, :employer),
      business(cancellation("C2", 11, :third_party)),
      cancellation("C3", 12, :employee),
      expense("E1", 13, 2),
      personal(expense("E2", 14, 2)),
      expense("E3", 15, 4),
      room("H1", 16, 3),
      room("H2", 17, 2),
      room("H3", 18, 2),
      receipt("M1", 19, :meal),
    ],
  )
  expect settle(trip, allowances()).extras.map(extra => extra.reason) == Reason.all
  expect statement_of(trip).contains("""
    Other receipts
      C1  10.00  the employer caused the change
      C2  11.00  a third party caused a change to the business trip
      C3   0.00  12.00 not repaid: the employee caused the change
      E1  13.00  a business expense
      E2   0.00  14.00 not repaid: a personal cost
      E3   0.00  15.00 not repaid: there was no business that day
      H1   0.00  16.00 not repaid: that night wasn't spent on business
      H2   0.00  17.00 not repaid: another room was repaid for that night
      M1   0.00  19.00 not repaid: meals are covered by the daily allowance
    """)
}

test "a trip that was called off has its approved days and its cancellations, but no fares" {
  receipts = [cancellation("C1", 120, :employer), personal(cancellation("C2", 30, :third_party))]
  expect statement_of(Trip { ..leeds_trip(), actual: [], receipts }) == """
    Changes to the approved trip
      dropped  okafor  Leeds, 2027-03-04 to 2027-03-06

    Days
      2027-03-04    0.00  approved, but not traveled
      2027-03-05    0.00  approved, but not traveled
      2027-03-06    0.00  approved, but not traveled

    Other receipts
      C1  120.00  the employer caused the change
      C2    0.00  30.00 not repaid: a personal cost

    Totals
      Business-only trip  120.00
      Employer pays       120.00
      Advance             450.00

    The employee owes the employer 330.00.

    """
}

test "an empty trip has only totals" {
  text = statement_of(trip_of([], []))
  expect text.starts_with("Totals\n") and text.ends_with("\nNobody owes anything.\n")
}

test "an id can't forge a line of the statement" {
  text = statement_of(trip_of([visit("a\nNobody owes anything.", "York", 2, 2)], []))
  expect not text.contains("\nNobody")
}
