// A comparison would be proved just as well if no trip could meet its conditions. These trips do.
import ./samples {
  approved_stop, fare, insert_after, march, personal_stop, real_stop, remove_receipts, resumed_trip,
  room, ticket, visit,
}

test "a weekend within a visit, with a dearer room and ticket, only makes room" {
  trip = resumed_trip()
  receipts = [
    ticket("T1", 60, "okafor"),
    ticket("T4", 60, "home"),
    room("H1", 90, 4),
    room("H2", 90, 5),
  ]
  as_approved = Trip { ..trip, actual: trip.approved.stops, receipts }
  real = settle(trip, samples.allowances())
  plain = work_out(as_approved, samples.allowances())

  parts = [
    Part { visit: 0, arrive: march(4), leave: march(5) },
    Part { visit: 0, arrive: march(5), leave: march(6) },
  ]
  claim as_approved.is_valid()
    and only_makes_room(trip, parts)
    and each_move_says_employee(trip, parts)
  claim takes_meals_along(trip, parts, as_approved, samples.allowances())
  claim takes_rooms_along(trip, parts, as_approved)
  claim takes_friends_along(trip, parts, as_approved, samples.allowances())
  claim paid_approved_fares(plain.legs, trip)
    and kept_other_fares(real.legs, plain.legs, trip, parts)
  expect real.employer_pays == 450 and plain.employer_pays == 450
}

test "a visit that a referee postponed was moved only by others" {
  var trip = samples.weekend_trip()
  real_stop(edit trip, "brandt").moved_by = :third_party
  real = settle(trip, samples.allowances())
  claim only_others_moved(real.changes, trip)
  expect real.employer_pays == 445 + 50
}

test "nights with friends are compared with the same nights, or with rooms at the rate" {
  var trip = Trip { ..resumed_trip(), nights_with_friends: [march(4), march(8)] }
  remove_receipts(edit trip, ["H1", "H2"])
  approved_stop(edit trip, "okafor").room_rate = 20
  as_approved = Trip {
    ..trip,
    actual: trip.approved.stops,
    receipts: [ticket("T1", 60, "okafor"), ticket("T4", 60, "home"), room("H2", 20, 5)],
    nights_with_friends: [march(4)],
  }

  parts = [
    Part { visit: 0, arrive: march(4), leave: march(5) },
    Part { visit: 0, arrive: march(5), leave: march(6) },
  ]
  claim as_approved.is_valid() and only_makes_room(trip, parts)
  claim takes_rooms_along(trip, parts, as_approved)
  claim takes_friends_along(trip, parts, as_approved, samples.allowances())
  expect settle(trip, samples.allowances()).employer_pays == 320
  expect work_out(as_approved, samples.allowances()).employer_pays == 320
}

test "a detour in an approved weekend at home only makes room, though a dear quote is nearest" {
  var as_approved = samples.trip_of(
    [visit("a", "Leeds", 3, 5), visit("b", "York", 8, 8)],
    [ticket("T1", 60, "a"), ticket("T2", 60, "b"), ticket("T3", 70, "b"), ticket("T4", 70, "home")],
  )
  as_approved.approved.stops = as_approved.actual
  as_approved.approved.fares = [
    fare("London", "Leeds", 60, 3),
    fare("Leeds", "London", 60, 5),
    fare("London", "York", 70, 8),
    fare("York", "London", 70, 8),
  ]
  var trip = Trip { ..as_approved, fare_quotes: [fare("Leeds", "York", 500, 5)] }
  insert_after(edit trip.actual, "a", personal_stop("family", "Paris", 5, 7))
  trip.receipts.push(ticket("T5", 400, "family"))
  real = settle(trip, samples.allowances())
  plain = work_out(as_approved, samples.allowances())

  parts = [
    Part { visit: 0, arrive: march(3), leave: march(5) },
    Part { visit: 1, arrive: march(8), leave: march(8) },
  ]
  claim only_makes_room(trip, parts) and each_move_says_employee(trip, parts)
  claim paid_approved_fares(plain.legs, trip)
    and kept_other_fares(real.legs, plain.legs, trip, parts)
  expect real.employer_pays == 450 and plain.employer_pays == 450
}

test "a visit's two parts take no more dates if four were approved, but do if three were" {
  stops = resumed_trip().actual
  claim takes_no_more_dates(visit("okafor", "Leeds", 4, 7), stops)
  claim not takes_no_more_dates(visit("okafor", "Leeds", 4, 6), stops)
}
