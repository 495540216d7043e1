// A comparison would be proved just as well if no trip could meet its conditions. These trips do.
import ./samples { march, resumed_trip, room, ticket }

test "a weekend within a visit, with a dearer room and ticket, only makes room" {
  trip = resumed_trip()
  receipts = [
    ticket("T1", 60, "okafor"),
    ticket("T4", 60, "home"),
    room("H1", 90, 4),
    room("H2", 90, 5),
  ]
  as_approved = Trip { ..trip, actual: trip.approved.stops, receipts }
  real = settle(trip, samples.allowances())
  plain = work_out(as_approved, samples.allowances())

  parts = [
    Part { visit: 0, arrive: march(4), leave: march(5) },
    Part { visit: 0, arrive: march(5), leave: march(6) },
  ]
  claim as_approved.is_valid()
    and only_makes_room(trip, parts)
    and each_move_says_employee(trip, parts)
  claim takes_meals_along(trip, parts, as_approved, samples.allowances())
  claim takes_rooms_along(trip, parts, as_approved)
  claim takes_friends_along(trip, parts, as_approved, samples.allowances())
  claim paid_approved_fares(plain.legs, trip)
    and kept_other_fares(real.legs, plain.legs, trip, parts)
  expect real.employer_pays == 450 and plain.employer_pays == 450
}

test "a visit that a referee postponed was moved only by others" {
  var trip = samples.weekend_trip()
  trip.actual[2].moved_by = :third_party
  real = settle(trip, samples.allowances())
  claim only_others_moved(real.changes, trip)
  expect real.employer_pays == 445 + 50
}

test "nights with friends are compared with the same nights, or with rooms at the rate" {
  var trip = Trip { ..resumed_trip(), nights_with_friends: [march(4), march(8)] }
  trip.receipts.truncate(4)
  trip.approved.stops[0].room_rate = 20
  as_approved = Trip {
    ..trip,
    actual: trip.approved.stops,
    receipts: [ticket("T1", 60, "okafor"), ticket("T4", 60, "home"), room("H2", 20, 5)],
    nights_with_friends: [march(4)],
  }

  parts = [
    Part { visit: 0, arrive: march(4), leave: march(5) },
    Part { visit: 0, arrive: march(5), leave: march(6) },
  ]
  claim as_approved.is_valid() and only_makes_room(trip, parts)
  claim takes_rooms_along(trip, parts, as_approved)
  claim takes_friends_along(trip, parts, as_approved, samples.allowances())
  expect settle(trip, samples.allowances()).employer_pays == 320
  expect work_out(as_approved, samples.allowances()).employer_pays == 320
}
