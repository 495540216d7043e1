// Refuses a trip whose stops say something that doesn't fit the two itineraries. Otherwise a field
// in the wrong place would be ignored without a word, or would set a price that it shouldn't.
import ./changes { change_at }
import ./itinerary { Stop, have_own_ids }
import ./problems { Problem }
import ./trips { Trip }

spec fn is_moved(stop: Stop, approved: [Stop]) -> Bool {
  stop.purpose == :business and any planned in approved {
    planned.id == stop.id
      and (planned.city != stop.city
        or planned.arrive != stop.arrive
        or planned.leave != stop.leave)
  }
}

pub spec fn has_sound_moves(trip: Trip) -> Bool {
  plan = trip.approved.stops
  fields_are_in_place = every planned in plan { planned.moved_by is none }
  movers_moved_something = every stop in trip.actual {
    stop.moved_by is none or is_moved(stop, plan)
  }

  fields_are_in_place and movers_moved_something
}

pub fn check_moves(trip: Trip) {
  claim if have_own_ids(trip.approved.stops) { succeeds == has_sound_moves(trip) }

  for planned in trip.approved.stops {
    if planned.moved_by is not none { fail Problem.not_for_approved_stop(planned.id, "moved_by") }
  }

  for stop in trip.actual { check_mover(stop, trip) }
}

fn check_mover(stop: Stop, trip: Trip) {
  if stop.moved_by is none { return }
  if change_at(stop, trip.approved.stops) is not some(:moved(_)) { fail Problem.not_moved(stop.id) }
}
