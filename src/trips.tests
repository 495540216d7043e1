import ./samples { expense, personal_stop, ticket, trip_of, visit }

test "a receipt can't be handed in twice" {
  expect trip_of([], [expense("e", 9, 1), expense("e", 9, 1)]).check() fails :repeated_receipt("e")
}

test "both itineraries are checked" {
  backward = [visit("a", "Leeds", 3, 2)]
  expect trip_of(copy backward, []).check() fails :leaves_before_arriving("a")

  var trip = trip_of([], [])
  trip.approved.stops = copy backward
  expect trip.check() fails :leaves_before_arriving("a")
}

test "the approved itinerary is business only" {
  var trip = trip_of([], [])
  trip.approved.stops = [personal_stop("family", "York", 6, 7)]
  expect trip.check() fails :personal_stop_approved("family")
}

test "a fare has to lead to a place where the traveler went" {
  trip_of([visit("a", "Leeds", 1, 2)], [ticket("t", 9, "a"), ticket("u", 9, "home")]).check()
  expect trip_of([visit("a", "Leeds", 1, 2)], [ticket("t", 9, "Leeds")])
    .check() fails :unknown_destination("t", "Leeds")
  expect trip_of([], [ticket("t", 9, "home")]).check() fails :unknown_destination("t", "home")
}

test "a receipt is read from one flat object, with nothing unknown or negative in it" {
  written = `{"id": "e", "amount": 9.50, "type": "expense", "date": "2027-03-01"}`
  expect json.decode_strict<Receipt>(written) == expense("e", 9.50, 1)
  slips = [
    ("9.50", "-1"),
    ("9.50", "9.505"),
    (`"id"`, `"purpse": "personal", "id"`),
    (`"id"`, `"purpose": null, "id"`),
  ]
  for (good, bad) in slips {
    expect json.decode_strict<Receipt>(written.replace(good, bad)) fails json.Error { .. }
  }
}
