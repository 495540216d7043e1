// Compares which generated trips are refused, and why, with a plain model. The model is written
// from the rules in README.md, and calls none of the library's.
import time { Date }
import ../problems { Problem }
import ../samples
import ../settlement { settle }
import ./sketches {
  Approval, DayOfMonth, Sketch, Stay, allowances, approved_stops_of, settled, stops_of, trip_of,
  unmarked,
}
import ./terms { business_fares_home, days_in, model_gaps, plan_for }

fn model_bad_resumption(sketch: Sketch, at: Size) -> Problem? {
  stay = sketch.stays[at]
  back = try stay.resumes
  if stay.purpose == :personal { return :personal_stop_resumes("stop {at}") }
  if stay.approval is not none { return :approved_visit_resumes("stop {at}") }
  if back > 0
      and sketch.stays.get(at - back) is some(begun)
      and begun.approval is not none
      and begun.purpose == :business
      and begun.city == stay.city {
    return none
  }

  :nothing_to_resume("stop {at}", "stop {at - back}")
}

fn model_bad_mover(sketch: Sketch, at: Size) -> Problem? {
  stops = stops_of(sketch)
  stop = stops[at]
  mover = try stop.moved_by
  planned = plan_for(sketch, stop) else return :not_moved(stop.id)
  if stop.resumes is none and stop.city == planned.city and days_in(stop) == days_in(planned) {
    return :not_moved(stop.id)
  }

  if mover != :employee { return none }
  if stop.city != planned.city { return :moved_out_of_city(stop.id, planned.city) }
  parts = stops.filter(one => plan_for(sketch, one) == planned)
  if parts.sum(one => days_in(one).size - 1) < days_in(planned).size { return none }
  :too_many_nights(stop.id, planned.id)
}

// Why each night with friends can't be settled, if it can't.
fn model_bad_friends(sketch: Sketch, night: DayOfMonth) -> List<Problem> {
  stop = stops_of(sketch).first_where(one => one.arrive.day <= night < one.leave.day)
    else return [:friends_outside_stops(samples.march(night))]
  var found = List<Problem>()
  for at, bill in sketch.bills {
    if stop.purpose == :personal or bill.purpose == :personal { continue }
    if bill.cost is :room(booked, _) and booked == night {
      found.push(:room_with_friends("bill {at}", samples.march(night)))
    }
  }

  found
}

// Any one of these may be the reason for refusing the trip.
fn model_mistakes(sketch: Sketch) -> List<Problem> {
  gaps = model_gaps(stops_of(sketch))
  approved_gaps = model_gaps(approved_stops_of(sketch))
  var found = List<Problem>()
  for night, (earlier, later) in gaps {
    if approved_gaps.has(night) { continue }
    found.push(:unapproved_gap(samples.march(night), earlier, later))
    break
  }

  if not approved_gaps.is_empty() and business_fares_home(sketch).size > 1 {
    found.push(:several_fares_home("fare home"))
  }

  for at, bill in sketch.bills {
    if bill.cost is :room(night, _) and gaps.has(night) and bill.purpose != :personal {
      found.push(:room_in_gap("bill {at}", samples.march(night)))
    }

    if bill.cost == :cancellation(:third_party) and bill.purpose is none {
      found.push(:no_purpose("bill {at}"))
    }
  }

  for at in 0..sketch.stays.size {
    if model_bad_resumption(sketch, at) is some(problem) { found.push(problem) }
    if model_bad_mover(sketch, at) is some(problem) { found.push(problem) }
  }

  var listed = Set<Date>()
  for stop in approved_stops_of(sketch) { listed.add_all(days_in(stop)) }
  stops = stops_of(sketch)
  if stops.first() is some(first) and stops.last() is some(last) {
    listed.extend(first.arrive.through(last.leave))
  }

  for (day, _) in sketch.meals {
    if not listed.has(samples.march(day)) { found.push(:meal_outside_trip(samples.march(day))) }
  }

  found + sketch.friends.flat_map(night => model_bad_friends(sketch, night))
}

// Few sketches say only what `settle` would accept of their moves. This one resumes a visit in its
// own city, and drops whatever else the model objects to.
pub fn with_sound_moves(drawn: Sketch) -> Sketch {
  var sketch = copy drawn
  for at, stay in drawn.stays {
    if stay.resumes is some(back) and 0 < back <= at and stay.purpose == :business {
      sketch.stays[at].approval = none
      sketch.stays[at].city = sketch.stays[at - back].city
    }
  }

  for at in 0..sketch.stays.size {
    if model_bad_resumption(sketch, at) is not none { sketch.stays[at].resumes = none }
  }

  for at in 0..sketch.stays.size {
    if model_bad_mover(sketch, at) is not none { sketch.stays[at].moved_by = none }
  }

  sketch
}

// Most lists of nights with friends have a mistake, which mustn't hide the trip's others. Nor must
// a second fare home.
fn expect_refusal_as_in_model(sketch: Sketch) {
  expect_same_refusal(sketch)
  friends = sketch.friends.filter(night => model_bad_friends(sketch, night).is_empty())
  expect_same_refusal(Sketch { ..sketch, friends })
  expect_same_refusal(Sketch { ..sketch, friends, second_fare_home: none })
}

fn expect_same_refusal(sketch: Sketch) {
  trip = trip_of(sketch)
  mistakes = model_mistakes(sketch)
  settlement = settle(trip, allowances()) catch problem {
    expect mistakes.has(problem)
    return
  }

  expect mistakes == []
  expect settlement == settled(trip)
}

test "a trip is refused just when the model finds a mistake, which is named" (sketch: Sketch) {
  expect_refusal_as_in_model(sketch)
  expect_refusal_as_in_model(unmarked(sketch))
}

// Few sketches have a gap that was approved, so this one approves each stay on its real dates.
test "so is a trip whose gaps were all approved" (drawn: Sketch) {
  var sketch = Sketch { ..drawn, approved_delay: 0 }
  for edit stay in sketch.stays {
    stay.approval = Approval { nights: stay.nights, follows_a_gap: stay.follows_a_gap, turn: 0 }
  }

  expect_refusal_as_in_model(sketch)
  expect_refusal_as_in_model(unmarked(sketch))
}

// Here nothing else is wrong with the trip, so that one stop's moves decide.
test "so is a trip in which one stop may have an unsound move" (drawn: Sketch, doubtful: u8) {
  var sketch = with_sound_moves(Sketch {
    ..drawn,
    stays: drawn.stays.map(stay => Stay { ..stay, follows_a_gap: false }),
    bills: [],
    meals: [],
    friends: [],
    second_fare_home: none,
  })

  expect model_mistakes(sketch) == []
  expect_refusal_as_in_model(sketch)

  if sketch.stays.is_empty() { return }
  at = Int(doubtful) % sketch.stays.size
  sketch.stays[at].moved_by = drawn.stays[at].moved_by
  expect_refusal_as_in_model(sketch)
  sketch.stays[at].resumes = drawn.stays[at].resumes
  expect_refusal_as_in_model(sketch)
}

test "so is a trip in which only a night with friends may be wrong" (drawn: Sketch) {
  stays = drawn.stays.map(stay => Stay { ..stay, follows_a_gap: false })
  bills = drawn.bills.filter(bill => bill.cost is :room(_, _))
  sketch = Sketch { ..drawn, stays, bills, meals: [], second_fare_home: none }
  for night in drawn.friends {
    expect_same_refusal(unmarked(Sketch { ..sketch, friends: [night] }))
  }
}
