// Refuses a trip that leaves out or mistypes something which its balance depends on. Such a trip
// could be priced, but only by guessing what was meant.
import time { Date }
import ./calendar { is_listed, should_list }
import ./itinerary { Stop, are_in_order, home_id, is_gap_night }
import ./nights { is_business_night, is_room_for, repaid_room }
import ./problems { Problem }
import ./receipts { Receipt }
import ./trips { Trip }

spec fn is_unapproved_gap(trip: Trip, night: Date) -> Bool {
  is_gap_night(trip.actual, night) and not is_gap_night(trip.approved.stops, night)
}

spec fn home_ends_the_trip(trip: Trip) -> Bool {
  trip.receipts.count(receipt => is_fare_home(receipt)) <= 1
    or every night: Date { not is_gap_night(trip.approved.stops, night) }
}

pub spec fn has_no_omissions(trip: Trip) -> Bool {
  gaps_are_approved = every night: Date { not is_unapproved_gap(trip, night) }
  rooms_have_stops = every receipt in trip.receipts {
    if receipt.item.value is :lodging(room) and is_gap_night(trip.actual, room.night) {
      receipt.purpose == :personal
    }
  }

  purposes_are_stated = every receipt in trip.receipts {
    if receipt.item.value is :cancellation(one) and one.caused_by == :third_party {
      receipt.purpose is not none
    }
  }

  meals_have_days = every provided in trip.provided_meals { is_listed(provided.date, trip) }
  friends_have_stops = every night in trip.nights_with_friends {
    any stop in trip.actual { stop.covers_night(night) }
  }

  friends_have_no_rooms = every night in trip.nights_with_friends {
    if is_business_night(trip, night) {
      every receipt in trip.receipts { not is_room_for(receipt, night) }
    }
  }

  gaps_are_approved
    and rooms_have_stops
    and purposes_are_stated
    and meals_have_days
    and friends_have_stops
    and friends_have_no_rooms
    and home_ends_the_trip(trip)
}

pub fn check_omissions(trip: Trip) {
  claim if are_in_order(trip.actual) and are_in_order(trip.approved.stops) {
    succeeds == has_no_omissions(trip)
  }

  check_gaps(trip)
  for receipt in trip.receipts { check_receipt(receipt, trip.actual) }

  // A meal with a mistyped date would never be deducted.
  for provided in trip.provided_meals {
    if not should_list(trip, provided.date) { fail Problem.meal_outside_trip(provided.date) }
  }

  for night in trip.nights_with_friends { check_night_with_friends(trip, night) }
  check_fares_home(trip)
}

fn is_fare_home(receipt: Receipt) -> Bool {
  receipt.purpose != :personal and receipt.item.value is :fare(ticket) and ticket.to == home_id
}

// Tickets have no dates. So if the plan has a gap, any of several to `home` may have been used in
// mid-trip, and would be settled with the last leg instead of its own.
fn check_fares_home(trip: Trip) {
  claim if are_in_order(trip.approved.stops) { succeeds == home_ends_the_trip(trip) }

  [first, _, ..] = trip.receipts.filter(receipt => is_fare_home(receipt)) else return
  plan = trip.approved.stops
  for at in 1..plan.size {
    invariant every night: Date {
      if are_in_order(plan) and at <= plan.size and night < plan[at - 1].leave {
        not is_gap_night(plan, night)
      }
    }

    if plan[at - 1].leave < plan[at].arrive { fail Problem.several_fares_home(first.id) }
  }
}

fn check_night_with_friends(trip: Trip, night: Date) {
  // With no stop, the night has no city or purpose to say what it earns.
  if not trip.actual.any(stop => stop.covers_night(night)) {
    fail Problem.friends_outside_stops(night)
  }

  // A night gets one lodging allowance, and nothing says whether that's the room or the flat sum.
  if repaid_room(trip, night) is some(room) { fail Problem.room_with_friends(room.id, night) }
}

fn check_receipt(receipt: Receipt, stops: [Stop]) {
  match receipt.item.value {
    // With no stop for its night, a room has no city to set its allowance.
    :lodging(room) => if receipt.purpose != :personal and is_in_a_gap(stops, room.night) {
      fail Problem.room_in_gap(receipt.id, room.night)
    }
    // Its purpose alone decides who pays, and it has no date or stop to show that it's a detour's.
    :cancellation(one) => if one.caused_by == :third_party and receipt.purpose is none {
      fail Problem.no_purpose(receipt.id)
    }
    :fare(_) | :meal | :expense(_) => {}
  }
}

fn is_in_a_gap(stops: [Stop], night: Date) -> Bool {
  claim result == is_gap_night(stops, night)

  stops.any(stop => stop.leave <= night)
    and stops.any(stop => night < stop.arrive)
    and not stops.any(stop => stop.covers_night(night))
}

// A gap that the plan doesn't have may be a detour, which would escape its cap and its split day.
fn check_gaps(trip: Trip) {
  claim if are_in_order(trip.actual) {
    succeeds == every night: Date { not is_unapproved_gap(trip, night) }
  }

  // It names the earliest such night, and the stops on either side.
  claim if are_in_order(trip.actual) and fails :unapproved_gap(night, earlier, later) {
    is_unapproved_gap(trip, night)
      and (every other: Date {
        if other < night { not is_unapproved_gap(trip, other) }
      })
      and any at in 1..trip.actual.size {
        trip.actual[at - 1].id == earlier
          and trip.actual[at].id == later
          and trip.actual[at - 1].leave <= night < trip.actual[at].arrive
      }
  }

  stops = trip.actual
  for at in 1..stops.size {
    invariant if are_in_order(stops) and at <= stops.size {
      every night: Date {
        if night < stops[at - 1].leave { not is_unapproved_gap(trip, night) }
      }
    }

    earlier = stops[at - 1]
    later = stops[at]
    dates = earlier.leave.through(later.arrive)
    unapproved = dates.first_where(
      night => night < later.arrive and not is_in_a_gap(trip.approved.stops, night)
    )
    if unapproved is some(night) { fail Problem.unapproved_gap(night, earlier.id, later.id) }
  }
}
