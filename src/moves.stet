// Refuses a trip whose stops say something that doesn't fit the two itineraries. Otherwise a field
// in the wrong place would be ignored without a word, or would set a price that it shouldn't.
import time { days_between }
import ./changes { change_at }
import ./itinerary { Stop, have_own_ids }
import ./problems { Problem }
import ./trips { Trip }

spec fn is_moved(stop: Stop, approved: [Stop]) -> Bool {
  stop.purpose == :business and any planned in approved {
    planned.id == stop.id
      and (planned.city != stop.city
        or planned.arrive != stop.arrive
        or planned.leave != stop.leave)
  }
}

// Whether the stop at `at` is business with an id of its own, and carries on an approved visit that
// an earlier business stop made in its city.
spec fn may_resume(trip: Trip, at: Int, visit: Str) -> Bool {
  stop = trip.actual.get(at) else return false
  stop.purpose == :business
    and (every planned in trip.approved.stops { planned.id != stop.id })
    and (any planned in trip.approved.stops { planned.id == visit })
    and any i, earlier in trip.actual {
      i < at and earlier.id == visit and earlier.purpose == :business and earlier.city == stop.city
    }
}

// The nights that all the parts of a visit took.
spec fn nights_at(planned: Stop, actual: [Stop]) -> Int {
  actual.filter(stop => stop.is_part_of(planned)).sum(stop => days_between(stop.arrive, stop.leave))
}

pub spec fn has_sound_moves(trip: Trip) -> Bool {
  plan = trip.approved.stops
  fields_are_in_place = (every stop in trip.actual { stop.room_rate is none })
    and every planned in plan { planned.moved_by is none and planned.resumes is none }

  visits_may_be_resumed = every at, stop in trip.actual {
    if stop.resumes is some(visit) { may_resume(trip, at, visit) }
  }

  movers_moved_something = every stop in trip.actual {
    stop.moved_by is none or stop.resumes is not none or is_moved(stop, plan)
  }

  employee_only_moved_dates = every stop in trip.actual {
    every planned in plan {
      if stop.moved_by == :employee and stop.is_part_of(planned) {
        stop.city == planned.city
          and nights_at(planned, trip.actual) <= days_between(planned.arrive, planned.leave)
      }
    }
  }

  fields_are_in_place
    and visits_may_be_resumed
    and movers_moved_something
    and employee_only_moved_dates
}

pub fn check_moves(trip: Trip) {
  claim if have_own_ids(trip.approved.stops) { succeeds == has_sound_moves(trip) }

  for planned in trip.approved.stops {
    if planned.moved_by is not none { fail Problem.not_for_approved_stop(planned.id, "moved_by") }
    if planned.resumes is not none { fail Problem.not_for_approved_stop(planned.id, "resumes") }
  }

  for at, stop in trip.actual {
    if stop.room_rate is not none { fail Problem.room_rate_on_actual_stop(stop.id) }
    check_resumption(stop, trip.actual[..at], trip.approved.stops)
  }

  for stop in trip.actual { check_mover(stop, trip) }
}

fn check_resumption(stop: Stop, earlier: [Stop], approved: [Stop]) {
  visit = stop.resumes else return
  if not stop.is_business() { fail Problem.personal_stop_resumes(stop.id) }
  if approved.any(planned => planned.id == stop.id) { fail Problem.approved_visit_resumes(stop.id) }

  was_begun = approved.any(planned => planned.id == visit)
    and earlier.any(one => one.id == visit and one.is_business() and one.city == stop.city)
  if not was_begun { fail Problem.nothing_to_resume(stop.id, visit) }
}

fn check_mover(stop: Stop, trip: Trip) {
  if stop.moved_by is none { return }
  if change_at(stop, trip.approved.stops) is not some(:moved(_) | :resumed(_)) {
    fail Problem.not_moved(stop.id)
  }

  // Approved prices mean nothing in another city, or for nights that nobody approved.
  planned = stop.held_to(trip.approved.stops) else return
  if stop.city != planned.city { fail Problem.moved_out_of_city(stop.id, planned.city) }
  nights = trip.actual.sum(one => if one.is_part_of(planned) { i128(one.nights()) } else { 0 })
  if nights > planned.nights() { fail Problem.too_many_nights(stop.id, planned.id) }
}
