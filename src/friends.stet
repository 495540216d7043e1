// Which nights a trip may list as with friends. nights.stet pays them.
import ./nights { is_business_night, is_room_for, repaid_room }
import ./problems { Problem }
import ./trips { Trip }

pub spec fn has_sound_nights_with_friends(trip: Trip) -> Bool {
  every night in trip.nights_with_friends {
    has_a_stop = any stop in trip.actual { stop.covers_night(night) }
    has_no_room = every receipt in trip.receipts { not is_room_for(receipt, night) }
    has_a_stop and (has_no_room or not is_business_night(trip, night))
  }
}

pub fn check_nights_with_friends(trip: Trip) {
  claim succeeds == has_sound_nights_with_friends(trip)

  for night in trip.nights_with_friends {
    // With no stop, the night has no city or purpose to say what it earns.
    if not trip.actual.any(stop => stop.covers_night(night)) {
      fail Problem.friends_outside_stops(night)
    }

    // A night gets one lodging allowance, and nothing says whether that's the room or the flat sum.
    if repaid_room(trip, night) is some(room) { fail Problem.room_with_friends(room.id, night) }
  }
}
