import ./samples { fare, march, personal, personal_stop, ticket, trip_of, visit }

// The approved fares are 60 each way between London and Leeds.
fn trip_with(take stops: List<Stop>, take tickets: List<Receipt>) -> Trip {
  var trip = trip_of(stops, tickets)
  trip.approved.fares = [fare("London", "Leeds", 60, 3), fare("Leeds", "London", 60, 5)]
  trip
}

fn paid_by_leg(trip: Trip) -> List<Amount> { legs_of(trip).map(leg => leg.paid) }

test "a direct leg repays all of its tickets, but not a companion's" {
  tickets = [ticket("t", 50, "a"), ticket("u", 25, "a"), personal(ticket("v", 75, "a"))]
  expect paid_by_leg(trip_with([visit("a", "Leeds", 3, 5)], copy tickets)) == [75, 0]
}

test "a detour is repaid up to the direct fare" {
  trip = trip_with(
    [visit("a", "Leeds", 3, 5), personal_stop("family", "York", 5, 7)],
    [ticket("t", 15, "family"), ticket("u", 80, "home")],
  )
  expect legs_of(trip)[1] == Leg {
    date: march(5),
    from: "Leeds",
    to: "London",
    receipts: ["t", "u"],
    billed: 95,
    detour: Detour { via: ["York"], direct_fare: 60 },
    paid: 60,
  }
}

test "staying on in the same city is a detour too" {
  stops = [visit("a", "Leeds", 3, 5), personal_stop("family", "Leeds", 5, 7)]
  expect paid_by_leg(trip_with(copy stops, [ticket("t", 90, "home")])) == [0, 60]
}

test "a cheap detour doesn't pay for a dear one" {
  trip = trip_with(
    [personal_stop("p", "Hull", 1, 3), visit("a", "Leeds", 3, 5), personal_stop("q", "York", 5, 7)],
    [ticket("t", 20, "p"), ticket("u", 10, "a"), ticket("v", 90, "home")],
  )
  expect paid_by_leg(trip) == [30, 60]
}

test "a round trip from a business city repays nothing" {
  trip = trip_with(
    [visit("a", "Leeds", 3, 5), personal_stop("p", "York", 5, 8), visit("b", "Leeds", 8, 9)],
    [ticket("t", 15, "p"), ticket("u", 15, "b")],
  )
  expect paid_by_leg(trip) == [0, 0, 0]
}

test "a trip with no business repays no fares" {
  expect paid_by_leg(trip_with([], [])) == []
  expect paid_by_leg(trip_with([personal_stop("p", "Leeds", 3, 5)], [ticket("t", 60, "p")])) == [0]
}

test "a detour from an added visit needs a quote" {
  var trip = trip_with(
    [visit("b", "York", 3, 5), personal_stop("p", "Hull", 5, 7)],
    [ticket("t", 90, "home")],
  )
  expect legs_of(trip) fails :no_direct_fare("York", "London", _)

  trip.fare_quotes = [fare("York", "London", 72, 5)]
  expect paid_by_leg(trip) == [0, 72]
}
