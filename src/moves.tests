// What a stop may say about who moved it, and which visit it resumes.
import json
import ./itinerary { Cause }
import ./samples {
  allowances, at_rate, march, moved_by, personal_stop, real_stop, resumed_trip, resuming,
  statement_of, trip_of, visit, weekend_trip,
}
import ./settlement { settle }
import ./statement { statement }

fn check_trip(take approved: List<Stop>, take actual: List<Stop>) {
  var trip = trip_of(actual, [])
  trip.approved.stops = approved
  check_moves(trip)
}

fn a(arrive: Int, leave: Int) -> Stop { visit("a", "Leeds", arrive, leave) }

test "the statement says who moved a visit" {
  (mover, words) = each(
    (Cause.employer, "the employer"),
    (Cause.employee, "the employee"),
    (Cause.third_party, "a third party"),
  )
  var trip = weekend_trip()
  real_stop(edit trip, "brandt").moved_by = mover
  expect statement_of(trip).contains("(approved: York, 2027-03-05 to 2027-03-06), by {words}\n")
}

test "in JSON, a stop has just the fields that it was given, and none is null" {
  expect json.encode(a(4, 5)).ends_with(`"purpose":"business"}`)
  written = json.encode(moved_by(:third_party, a(4, 5)))
  expect written.ends_with(`"purpose":"business","moved_by":"third_party"}`)
  expect json.decode_strict<Stop>(written.replace(`"third_party"`, "null")) fails json.Error { .. }
}

test "a visit was moved if its city or either date changed" {
  made = each(a(3, 5), a(4, 4), visit("a", "York", 4, 5))
  check_trip([a(4, 5)], [moved_by(:employer, made)])
}

test "nobody moved a visit that went to plan, an added visit or a personal stop" {
  made = each(a(4, 5), visit("added", "Leeds", 8, 9), personal_stop("a", "Leeds", 8, 9))
  expect check_trip([a(4, 5)], [moved_by(each(Cause.all), made)]) fails :not_moved(id)
    and id == made.id
}

test "an approved stop can't say who moved it" {
  expect check_trip([moved_by(:employer, a(4, 5))], [a(8, 9)]) fails :not_for_approved_stop(
    "a",
    "moved_by",
  )
}

fn a_again(arrive: Int, leave: Int) -> Stop {
  resuming("a", visit("a-{arrive}", "Leeds", arrive, leave))
}

test "a stop that carries on a visit is listed as resumed, and not as added" {
  settled = settle(resumed_trip(), allowances())
  expect statement(settled).contains(
    "  resumed   okafor-2  Leeds, 2027-03-08 to 2027-03-09 (resumes okafor), by the employee\n"
  )
  expect json.encode(settled.changes[2])
    == `{"type":"resumed","id":"okafor-2","city":"Leeds","arrive":"2027-03-08","leave":"2027-03-09",`
      + `"purpose":"business","moved_by":"employee","resumes":"okafor"}`
}

test "a visit may be resumed twice, after another visit, or in the city that it was moved to" {
  check_trip([a(4, 6)], [a(4, 5), a_again(6, 6), visit("b", "York", 6, 8), a_again(8, 9)])
  check_trip([visit("a", "York", 4, 6)], [a(4, 5), moved_by(:employer, a_again(8, 9))])
}

test "an approved stop, a personal one and an approved visit can't resume anything" {
  b = visit("b", "Leeds", 8, 9)
  expect check_trip([a(4, 5), resuming("a", b)], []) fails :not_for_approved_stop("b", "resumes")
  expect check_trip(
    [a(4, 5)],
    [a(4, 5), resuming("a", personal_stop("p", "Leeds", 8, 9))],
  ) fails :personal_stop_resumes("p")
  expect check_trip(
    [a(4, 5), b],
    [a(4, 5), resuming(each("a", "b"), b)],
  ) fails :approved_visit_resumes("b")
}

test "only an approved visit that was begun earlier, on business and in that city, is resumed" {
  plan = [a(4, 6)]
  expect check_trip([], [a(4, 5), a_again(8, 9)]) fails :nothing_to_resume("a-8", "a")
  expect check_trip(plan, [a_again(8, 9)]) fails :nothing_to_resume("a-8", "a")
  expect check_trip(plan, [a_again(1, 2), a(4, 5)]) fails :nothing_to_resume("a-1", "a")

  begun = each(personal_stop("a", "Leeds", 4, 5), visit("a", "York", 4, 5))
  expect check_trip(plan, [begun, a_again(8, 9)]) fails :nothing_to_resume("a-8", "a")
  expect check_trip(plan, [
    a(4, 5),
    a_again(6, 6),
    resuming("a-6", visit("b", "Leeds", 8, 9)),
  ]) fails :nothing_to_resume("b", "a-6")
}

test "the employee can't move a visit, or a part of one, out of its approved city" {
  plan = [visit("a", "York", 4, 6)]
  expect check_trip(plan, [moved_by(:employee, a(4, 6))]) fails :moved_out_of_city("a", "York")
  expect check_trip(plan, [
    moved_by(:employer, a(4, 5)),
    moved_by(:employee, a_again(8, 9)),
  ]) fails :moved_out_of_city("a-8", "York")
}

test "a visit that the employee moved has no more nights in all than were approved" {
  plan = [a(4, 6)]
  check_trip(plan, [moved_by(:employee, a(8, each(8, 9, 10)))])
  check_trip(plan, [a(4, 5), moved_by(:employee, a_again(8, 9)), visit("added", "Leeds", 9, 10)])
  expect check_trip(plan, [moved_by(:employee, a(8, 11))]) fails :too_many_nights("a", "a")
  expect check_trip(plan, [a(4, 5), moved_by(:employee, a_again(8, 10))]) fails :too_many_nights(
    "a-8",
    "a",
  )
  expect check_trip(plan, [
    moved_by(:employee, a(1, 2)),
    moved_by(:employer, a_again(8, 10)),
  ]) fails :too_many_nights("a", "a")
}

test "a visit may grow if anyone else moved it, or if nobody is named" {
  mover: Cause? = each(none, some(Cause.employer), some(Cause.third_party))
  check_trip([a(4, 6)], [a(4, 5), Stop { ..a_again(8, 12), moved_by: mover }])
}

test "a real stop can't have a room rate" {
  expect check_trip([a(4, 5)], [at_rate(90, a(4, 5))]) fails :room_rate_on_actual_stop("a")
}

test "the employee can't add a night to a resumed visit" {
  var trip = resumed_trip()
  real_stop(edit trip, "okafor-2").leave = march(10)
  expect statement_of(trip) fails :too_many_nights("okafor-2", "okafor")
}

test "an added visit can't say who moved it" {
  var trip = weekend_trip()
  trip.approved.stops.retain(stop => stop.id != "brandt")
  real_stop(edit trip, "brandt").moved_by = :employee
  expect statement_of(trip) fails :not_moved("brandt")
}
