import ./samples { personal_stop, ticket, trip_of, visit }

test "both itineraries are checked" {
  backward = [visit("a", "Leeds", 3, 2)]
  expect trip_of(copy backward, []).check() fails :leaves_before_arriving("a")

  var trip = trip_of([], [])
  trip.approved.stops = copy backward
  expect trip.check() fails :leaves_before_arriving("a")
}

test "the approved itinerary is business only" {
  var trip = trip_of([], [])
  trip.approved.stops = [personal_stop("family", "York", 6, 7)]
  expect trip.check() fails :personal_stop_approved("family")
}

test "a fare has to lead to a place where the traveler went" {
  trip_of([visit("a", "Leeds", 1, 2)], [ticket("t", 9, "a"), ticket("u", 9, "home")]).check()
  expect trip_of([visit("a", "Leeds", 1, 2)], [ticket("t", 9, "Leeds")])
    .check() fails :unknown_destination("t", "Leeds")
  expect trip_of([], [ticket("t", 9, "home")]).check() fails :unknown_destination("t", "home")
}
