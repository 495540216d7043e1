// Refuses a trip that leaves out or mistypes something which its balance depends on. Such a trip
// could be priced, but only by guessing what was meant.
import time { Date }
import ./calendar { is_listed, should_list }
import ./gaps {
  check_fares_home, check_gaps, check_room_is_in_no_gap, gaps_in, home_ends_the_trip,
  is_unapproved_gap,
}
import ./itinerary { are_in_order, is_gap_night }
import ./nights { is_business_night, is_room_for, repaid_room }
import ./problems { Problem }
import ./receipts { Receipt }
import ./trips { Trip }

pub spec fn has_no_omissions(trip: Trip) -> Bool {
  gaps_are_approved = every night: Date { not is_unapproved_gap(trip, night) }
  rooms_have_stops = every receipt in trip.receipts {
    if receipt.item.value is :lodging(room) and is_gap_night(trip.actual, room.night) {
      receipt.purpose == :personal
    }
  }

  purposes_are_stated = every receipt in trip.receipts {
    if receipt.item.value is :cancellation(one) and one.caused_by == :third_party {
      receipt.purpose is not none
    }
  }

  meals_have_days = every provided in trip.provided_meals { is_listed(provided.date, trip) }
  friends_have_stops = every night in trip.nights_with_friends {
    any stop in trip.actual { stop.covers_night(night) }
  }

  friends_have_no_rooms = every night in trip.nights_with_friends {
    if is_business_night(trip, night) {
      every receipt in trip.receipts { not is_room_for(receipt, night) }
    }
  }

  gaps_are_approved
    and rooms_have_stops
    and purposes_are_stated
    and meals_have_days
    and friends_have_stops
    and friends_have_no_rooms
    and home_ends_the_trip(trip)
}

pub fn check_omissions(trip: Trip) {
  claim if are_in_order(trip.actual) and are_in_order(trip.approved.stops) {
    succeeds == has_no_omissions(trip)
  }

  check_gaps(trip)
  real_gaps = gaps_in(trip.actual)
  for receipt in trip.receipts {
    check_room_is_in_no_gap(receipt, real_gaps)
    check_purpose_is_stated(receipt)
  }

  // A meal with a mistyped date would never be deducted.
  for provided in trip.provided_meals {
    if not should_list(trip, provided.date) { fail Problem.meal_outside_trip(provided.date) }
  }

  for night in trip.nights_with_friends { check_night_with_friends(trip, night) }
  check_fares_home(trip)
}

fn check_night_with_friends(trip: Trip, night: Date) {
  // With no stop, the night has no city or purpose to say what it earns.
  if not trip.actual.any(stop => stop.covers_night(night)) {
    fail Problem.friends_outside_stops(night)
  }

  // A night gets one lodging allowance, and nothing says whether that's the room or the flat sum.
  if repaid_room(trip, night) is some(room) { fail Problem.room_with_friends(room.id, night) }
}

// A third party's cancellation is settled by its purpose alone, and has no date or stop to show
// that it's a detour's.
fn check_purpose_is_stated(receipt: Receipt) {
  :cancellation(one) = receipt.item.value else return
  if one.caused_by == :third_party and receipt.purpose is none {
    fail Problem.no_purpose(receipt.id)
  }
}
