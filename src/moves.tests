// What a stop may say about how it was moved.
import json
import ./itinerary { Cause }
import ./samples { allowances, moved_by, personal_stop, trip_of, visit, weekend_trip }
import ./settlement { settle }
import ./statement { statement }

fn check_trip(take approved: List<Stop>, take actual: List<Stop>) {
  var trip = trip_of(actual, [])
  trip.approved.stops = approved
  check_moves(trip)
}

fn a(arrive: Int, leave: Int) -> Stop { visit("a", "Leeds", arrive, leave) }

test "the statement says who moved a visit" {
  (mover, words) = each(
    (Cause.employer, "the employer"),
    (Cause.employee, "the employee"),
    (Cause.third_party, "a third party"),
  )
  var trip = weekend_trip()
  trip.actual[2].moved_by = mover
  expect statement(settle(trip, allowances()))
    .contains("(approved: York, 2027-03-05 to 2027-03-06), by {words}\n")
}

test "in JSON, a stop has just the fields that it was given, and none is null" {
  expect json.encode(a(4, 5)).ends_with(`"purpose":"business"}`)
  written = json.encode(moved_by(:third_party, a(4, 5)))
  expect written.ends_with(`"purpose":"business","moved_by":"third_party"}`)
  expect json.decode_strict<Stop>(written.replace(`"third_party"`, "null")) fails json.Error { .. }
}

test "a visit was moved if its city or either date changed" {
  made = each(a(3, 5), a(4, 4), visit("a", "York", 4, 5))
  check_trip([a(4, 5)], [moved_by(:employer, made)])
}

test "nobody moved a visit that went to plan, an added visit or a personal stop" {
  made = each(a(4, 5), visit("added", "Leeds", 8, 9), personal_stop("a", "Leeds", 8, 9))
  expect check_trip([a(4, 5)], [moved_by(each(Cause.all), made)]) fails :not_moved(id)
    and id == made.id
}

test "an approved stop can't say who moved it" {
  expect check_trip([moved_by(:employer, a(4, 5))], [a(8, 9)]) fails :not_for_approved_stop(
    "a",
    "moved_by",
  )
}
