// A personal detour between two visits that shared a day in the approved trip.
import ./samples { allowances, fare, personal_stop, room, ticket, trip_of, visit }
import ./settlement { settle }
import ./statement { statement }
import ./trips { Trip }

// Leeds and York were approved to share Friday the 5th, and a family weekend came between them.
fn weekend_trip() -> Trip {
  var trip = trip_of(
    [
      visit("okafor", "Leeds", 4, 5),
      personal_stop("family", "Whitby", 5, 8),
      visit("brandt", "York", 8, 9),
    ],
    [
      ticket("T1", 60, "okafor"),
      ticket("T2", 20, "family"),
      ticket("T3", 18, "brandt"),
      ticket("T4", 70, "home"),
      room("H1", 90, 4),
      room("H2", 80, 8),
    ],
  )
  trip.advance = 445
  trip.approved.stops = [visit("okafor", "Leeds", 4, 5), visit("brandt", "York", 5, 6)]
  trip.approved.fares = [
    fare("London", "Leeds", 60, 4),
    fare("Leeds", "York", 15, 5),
    fare("York", "London", 70, 6),
  ]
  trip
}

test "a weekend between two visits costs the employer no extra day" {
  expect statement(settle(weekend_trip(), allowances())) == """
    Changes to the approved trip
      personal  family  Whitby, 2027-03-05 to 2027-03-08
      moved     brandt  York, 2027-03-08 to 2027-03-09 (approved: York, 2027-03-05 to 2027-03-06)

    Days
      2027-03-04  Leeds  50.00  meals and incidentals of 50.00
                         90.00  room H1
      2027-03-05  Leeds   0.00  counted with 2027-03-08 as one day, which a personal detour split
      2027-03-06          0.00  a personal day
      2027-03-07          0.00  a personal day
      2027-03-08  York   40.00  meals and incidentals of 40.00
                         80.00  room H2
      2027-03-09  York   40.00  meals and incidentals of 40.00

    Fares
      2027-03-04  London to Leeds  60.00  T1
      2027-03-05  Leeds to York    15.00  T2 + T3 via Whitby cost 38.00, capped at the direct fare of 15.00
      2027-03-09  York to London   70.00  T4

    Totals
      Business-only trip  445.00
      Employer pays       445.00
      Advance             445.00

    Nobody owes anything.

    """
}
