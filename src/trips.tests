import ./samples {
  cancellation, march, personal_stop, real_stop, remove_receipts, replace_receipts, room, ticket,
  trip_of, visit, weekend_at_home,
}

test "both itineraries are checked" {
  backward = [visit("a", "Leeds", 3, 2)]
  expect trip_of(copy backward, []).check() fails :leaves_before_arriving("a")

  var trip = trip_of([], [])
  trip.approved.stops = copy backward
  expect trip.check() fails :leaves_before_arriving("a")
}

test "the approved itinerary is business only" {
  var trip = trip_of([], [])
  trip.approved.stops = [personal_stop("family", "York", 6, 7)]
  expect trip.check() fails :personal_stop_approved("family")
}

test "a fare has to lead to a place where the traveler went" {
  trip_of([visit("a", "Leeds", 1, 2)], [ticket("t", 9, "a"), ticket("u", 9, "home")]).check()
  expect trip_of([visit("a", "Leeds", 1, 2)], [ticket("t", 9, "Leeds")])
    .check() fails :unknown_destination("t", "Leeds")
  expect trip_of([], [ticket("t", 9, "home")]).check() fails :unknown_destination("t", "home")
}

test "of several mistakes, a receipt's is named first, then a meal's, friends' and a fare home's" {
  var trip = Trip { ..weekend_at_home(), fare_quotes: [], nights_with_friends: [march(7)] }
  trip.approved.fares.clear()
  replace_receipts(edit trip, [ticket("T2", 60, "home")])
  trip.receipts.extend([cancellation("C1", 30, :third_party), room("H1", 55, 6)])
  trip.provided_meals = [ProvidedMeal { date: march(20), meal: :lunch }]
  expect trip.check() fails :no_purpose("C1")

  // Among the receipts, it's whichever is listed first.
  remove_receipts(edit trip, ["C1"])
  trip.receipts.push(cancellation("C1", 30, :third_party))
  expect trip.check() fails :room_in_gap("H1", _)

  // An unapproved gap comes before them all.
  var late = copy trip
  real_stop(edit late, "brandt").arrive = march(9)
  expect late.check() fails :unapproved_gap(_, "okafor", "brandt")

  remove_receipts(edit trip, ["C1", "H1"])
  expect trip.check() fails :meal_outside_trip(_)

  trip.provided_meals.clear()
  expect trip.check() fails :friends_outside_stops(_)

  trip.nights_with_friends.clear()
  expect trip.check() fails :several_fares_home("T2")
}
