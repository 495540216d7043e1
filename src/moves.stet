// Refuses a trip whose stops say something that doesn't fit the two itineraries. Otherwise a field
// in the wrong place would be ignored without a word, or would set a price that it shouldn't.
import time { days_between }
import ./changes { change_at }
import ./itinerary { Stop, have_own_ids }
import ./problems { Problem }
import ./trips { Trip }

spec fn is_moved(stop: Stop, approved: [Stop]) -> Bool {
  stop.purpose == :business and any planned in approved {
    planned.id == stop.id
      and (planned.city != stop.city
        or planned.arrive != stop.arrive
        or planned.leave != stop.leave)
  }
}

// If the stop at `at` resumes anything, it's business with an id of its own, and names an approved
// visit that an earlier business stop made in its city.
spec fn has_sound_resumption(trip: Trip, at: Int) -> Bool {
  stop = trip.actual.get(at) else return false
  visit = stop.resumes else return true
  stop.purpose == :business
    and (every planned in trip.approved.stops { planned.id != stop.id })
    and (any planned in trip.approved.stops { planned.id == visit })
    and any i, earlier in trip.actual {
      i < at and earlier.id == visit and earlier.purpose == :business and earlier.city == stop.city
    }
}

// The nights that all the parts of a visit took.
spec fn nights_at(planned: Stop, actual: [Stop]) -> Int {
  actual.filter(stop => stop.is_part_of(planned)).sum(stop => days_between(stop.arrive, stop.leave))
}

// A stop that names its mover was moved or resumed. If that's the employee, it's in its approved
// city, and its visit has no more nights than were approved.
spec fn has_sound_mover(stop: Stop, trip: Trip) -> Bool {
  plan = trip.approved.stops
  is_resumed = stop.purpose == :business and stop.resumes is not none
  (stop.moved_by is none or is_resumed or is_moved(stop, plan)) and every planned in plan {
    if stop.moved_by == :employee and stop.is_part_of(planned) {
      stop.city == planned.city
        and nights_at(planned, trip.actual) <= days_between(planned.arrive, planned.leave)
    }
  }
}

pub spec fn has_sound_moves(trip: Trip) -> Bool {
  (every planned in trip.approved.stops { planned.moved_by is none and planned.resumes is none })
    and every at, stop in trip.actual {
      stop.room_rate is none and has_sound_resumption(trip, at) and has_sound_mover(stop, trip)
    }
}

pub fn check_moves(trip: Trip) {
  claim if have_own_ids(trip.approved.stops) { succeeds == has_sound_moves(trip) }

  for planned in trip.approved.stops {
    if planned.moved_by is not none { fail Problem.not_for_approved_stop(planned.id, "moved_by") }
    if planned.resumes is not none { fail Problem.not_for_approved_stop(planned.id, "resumes") }
  }

  for at, stop in trip.actual {
    if stop.room_rate is not none { fail Problem.room_rate_on_actual_stop(stop.id) }
    check_resumption(trip, at)
  }

  for stop in trip.actual { check_mover(stop, trip) }
}

fn check_resumption(trip: Trip, at: Size) {
  require at < trip.actual.size
  claim succeeds == has_sound_resumption(trip, at)

  stop = trip.actual[at]
  approved = trip.approved.stops
  visit = stop.resumes else return
  if not stop.is_business() { fail Problem.personal_stop_resumes(stop.id) }
  if approved.any(planned => planned.id == stop.id) { fail Problem.approved_visit_resumes(stop.id) }

  was_begun = approved.any(planned => planned.id == visit)
    and trip.actual[..at].any(
      one => one.id == visit and one.is_business() and one.city == stop.city
    )
  if not was_begun { fail Problem.nothing_to_resume(stop.id, visit) }
}

fn check_mover(stop: Stop, trip: Trip) {
  claim if have_own_ids(trip.approved.stops) { succeeds == has_sound_mover(stop, trip) }

  if stop.moved_by is none { return }
  if change_at(stop, trip.approved.stops) is not some(:moved(_) | :resumed(_)) {
    fail Problem.not_moved(stop.id)
  }

  // Approved prices mean nothing in another city, or for nights that nobody approved.
  planned = stop.held_to(trip.approved.stops) else return
  if stop.city != planned.city { fail Problem.moved_out_of_city(stop.id, planned.city) }
  nights = trip.actual.sum(one => if one.is_part_of(planned) { i128(one.nights()) } else { 0 })
  if nights > planned.nights() { fail Problem.too_many_nights(stop.id, planned.id) }
}
