import ./money { Money }
import ./samples { allowances, fare, personal_stop, ticket, trip_of, visit }
import ./settlement { settle }
import ./trips { Trip }

fn statement_of(trip: Trip) -> Text { statement(settle(trip, allowances())) }

test "a statement explains what wasn't claimed or traveled, and a cheap detour" {
  var trip =
    trip_of([visit("b", "York", 2, 3), personal_stop("p", "Hull", 3, 3)], [ticket("t", 30, "home")])
  trip.advance = 200
  trip.approved.stops = [visit("a", "Leeds", 1, 1)]
  trip.fare_quotes = [fare("York", "London", 72, 3)]
  expect statement_of(trip) == """
    Changes to the approved trip
      added     b  York, 2027-03-02 to 2027-03-03
      personal  p  Hull, 2027-03-03 to 2027-03-03
      dropped   a  Leeds, 2027-03-01 to 2027-03-01

    Days
      2027-03-01         0.00  approved, but not traveled
      2027-03-02  York  40.00  meals and incidentals of 40.00
                         0.00  no room was claimed
      2027-03-03  York  40.00  meals and incidentals of 40.00

    Fares
      2027-03-02  London to York   0.00  no fare was claimed
      2027-03-03  York to London  30.00  t via Hull cost 30.00, within the direct fare of 72.00

    Totals
      Business-only trip  152.00
      Employer pays       110.00
      Advance             200.00

    The employee owes the employer 90.00.

    """
}

test "a detour is called capped only if it cost more than the direct fare" {
  (cost, outcome) = each((72_00, "72.00, within"), (72_01, "72.01, capped at"))
  var trip = trip_of(
    [visit("b", "York", 2, 3), personal_stop("p", "Hull", 3, 3)],
    [ticket("t", Money.units(cost), "home")],
  )
  trip.fare_quotes = [fare("York", "London", 72, 3)]
  expect statement_of(trip).contains("72.00  t via Hull cost {outcome} the direct fare of 72.00\n")
}

test "an empty trip has only totals" {
  text = statement_of(trip_of([], []))
  expect text.starts_with("Totals\n") and text.ends_with("\nNobody owes anything.\n")
}

test "an id can't forge a line of the statement" {
  text = statement_of(trip_of([visit("a\nNobody owes anything.", "York", 2, 2)], []))
  expect not text.contains("\nNobody")
}
