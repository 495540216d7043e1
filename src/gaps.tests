// Whole trips whose plan has a gap between two visits.
import ./samples { allowances, fare, personal, personal_stop, ticket, trip_of, visit }
import ./settlement { settle }
import ./trips { Trip }

// The plan has a weekend at home between Leeds and York. Made as approved, it costs 530.
fn weekend_at_home() -> Trip {
  var trip = trip_of(
    [visit("okafor", "Leeds", 3, 5), visit("brandt", "York", 8, 10)],
    [
      ticket("T1", 60, "okafor"),
      ticket("T2", 60, "brandt"),
      ticket("T3", 70, "brandt"),
      ticket("T4", 70, "home"),
    ],
  )
  trip.advance = 530
  trip.approved.stops = trip.actual
  trip.approved.fares = [
    fare("London", "Leeds", 60, 3),
    fare("Leeds", "London", 60, 5),
    fare("London", "York", 70, 8),
    fare("York", "London", 70, 10),
  ]
  trip.fare_quotes = [fare("Leeds", "York", 15, 5)]
  trip
}

// The traveler goes home for the weekend by way of Paris, and T3 is the ticket from there.
fn by_way_of_paris(id_on_ticket: Str) -> Trip {
  var trip = weekend_at_home()
  trip.actual.insert(1, personal_stop("family", "Paris", 5, 7))
  trip.receipts = [
    ticket("T1", 60, "okafor"),
    ticket("T2", 150, "family"),
    ticket("T3", 400, id_on_ticket),
    ticket("T4", 70, "brandt"),
    ticket("T5", 70, "home"),
  ]
  trip
}

// The words that a trip is refused in, or none if it's settled.
fn refusal(trip: Trip) -> Text? {
  _ = settle(trip, allowances()) catch problem { return problem.text() }
  none
}

test "a second fare to home is refused if the plan has a gap, and the first is named" {
  expect refusal(by_way_of_paris("home"))
    == "receipt 'T3' is one of several fares to 'home', which means the end of the trip, "
      + "so give it the next visit's id, or enter the last leg's tickets as one"
}

test "a fare to home that's marked personal is neither counted nor named" {
  var trip = weekend_at_home()
  trip.receipts.insert(0, personal(ticket("companion", 70, "home")))
  expect settle(trip, allowances()).employer_pays == 530

  trip.receipts.push(ticket("T5", 5, "home"))
  expect refusal(trip) is some(words) and words.starts_with("receipt 'T4' ")
}

test "with no gap in the plan, the last leg may have several tickets" {
  var trip = samples.weekend_trip()
  trip.receipts.push(ticket("T5", 5, "home"))
  expect settle(trip, allowances()).employer_pays == 445 + 5
}
