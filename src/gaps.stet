// Finds the gaps in an itinerary, which are the nights between two stops that none of them covers.
// A trip is refused where a gap could hide a detour, a room or a ticket from its cap.
part gap_prices

import time { Date }
import ./fares { Fare }
import ./itinerary { Stop, are_in_order, have_own_ids, home_id, is_gap_night }
import ./money { Amount, Money }
import ./problems { Problem }
import ./receipts { Receipt }
import ./trips { Trip }

// One stop ends in `from` on `first_day`, and the next begins in `to` on `last_day`, which is
// later.
pub data Gap {
  earlier_id: Text,
  from: Text,
  first_day: Date,
  later_id: Text,
  to: Text,
  last_day: Date,
}

pub fn gap_from(earlier: Stop, later: Stop) -> Gap? {
  if later.arrive <= earlier.leave { return none }
  Gap {
    earlier_id: earlier.id,
    from: earlier.city,
    first_day: earlier.leave,
    later_id: later.id,
    to: later.city,
    last_day: later.arrive,
  }
}

pub fn gaps_in(stops: [Stop]) -> List<Gap> {
  claim if are_in_order(stops) { are_gaps_of(result, stops) }

  var gaps = List<Gap>()
  for at in 1..stops.size {
    invariant if are_in_order(stops) and at <= stops.size {
      every night: Date {
        gaps.any(gap => gap.first_day <= night < gap.last_day)
          == (is_gap_night(stops, night) and night < stops[at - 1].leave)
      }
    }

    if gap_from(stops[at - 1], stops[at]) is some(gap) { gaps.push(gap) }
  }

  gaps
}

fn Gap.has_night(self, night: Date) -> Bool { @first_day <= night < @last_day }

fn is_in_a_gap(gaps: [Gap], night: Date) -> Bool { gaps.any(gap => gap.has_night(night)) }

// A gap that the plan doesn't have may be a detour, which would escape its cap and its split day.
pub fn check_gaps(trip: Trip) {
  spec are_ordered = are_in_order(trip.actual) and are_in_order(trip.approved.stops)

  claim if are_ordered {
    succeeds == every night: Date { not is_unapproved_gap(trip, night) }
  }

  claim if are_ordered and fails :unapproved_gap(night, earlier, later) {
    is_first_unapproved_gap(trip, night, earlier, later)
  }

  approved = gaps_in(trip.approved.stops)
  real = gaps_in(trip.actual)
  for at, gap in real {
    invariant if are_ordered {
      every night: Date {
        every i in 0..at {
          if real[i].has_night(night) { not is_unapproved_gap(trip, night) }
        }
      }
    }

    dates = gap.first_day.through(gap.last_day)
    unapproved =
      dates.first_where(night => gap.has_night(night) and not is_in_a_gap(approved, night))
    if unapproved is some(night) {
      fail Problem.unapproved_gap(night, gap.earlier_id, gap.later_id)
    }
  }
}

// With no stop for its night, a room has no city to set its allowance.
pub fn check_room_is_in_no_gap(receipt: Receipt, real: [Gap]) {
  :lodging(room) = receipt.item.value else return
  if receipt.purpose != :personal and is_in_a_gap(real, room.night) {
    fail Problem.room_in_gap(receipt.id, room.night)
  }
}

// Tickets have no dates. So if the plan has a gap, any of several to `home` may have been used in
// mid-trip, and would be settled with the last leg instead of its own.
pub fn check_fares_home(trip: Trip) {
  claim if are_in_order(trip.approved.stops) { succeeds == home_ends_the_trip(trip) }

  [first, _, ..] = trip.receipts.filter(receipt => is_fare_home(receipt)) else return
  if not gaps_in(trip.approved.stops).is_empty() { fail Problem.several_fares_home(first.id) }
}

fn is_fare_home(receipt: Receipt) -> Bool {
  receipt.purpose != :personal and receipt.item.value is :fare(ticket) and ticket.to == home_id
}

// Whether the gaps are in order, each lies between two stops in a row, and their nights are just
// the itinerary's gap nights.
spec fn are_gaps_of(gaps: [Gap], stops: [Stop]) -> Bool {
  are_between_stops = every gap in gaps {
    gap.first_day < gap.last_day and any at in 1..stops.size {
      stops[at - 1].id == gap.earlier_id
        and stops[at - 1].leave == gap.first_day
        and stops[at].id == gap.later_id
        and stops[at].arrive == gap.last_day
    }
  }

  are_rising = every j in 0..gaps.size {
    every i in 0..j { gaps[i].last_day <= gaps[j].first_day }
  }

  have_the_nights = every night: Date {
    is_gap_night(stops, night) == any gap in gaps { gap.first_day <= night < gap.last_day }
  }

  are_between_stops and are_rising and have_the_nights
}

// Whether a trip passes the three checks above.
pub spec fn has_sound_gaps(trip: Trip) -> Bool {
  (every night: Date { not is_unapproved_gap(trip, night) })
    and has_no_room_in_a_gap(trip)
    and home_ends_the_trip(trip)
}

pub spec fn has_no_room_in_a_gap(trip: Trip) -> Bool {
  every receipt in trip.receipts {
    if receipt.item.value is :lodging(room) and is_gap_night(trip.actual, room.night) {
      receipt.purpose == :personal
    }
  }
}

spec fn is_unapproved_gap(trip: Trip, night: Date) -> Bool {
  is_gap_night(trip.actual, night) and not is_gap_night(trip.approved.stops, night)
}

spec fn home_ends_the_trip(trip: Trip) -> Bool {
  trip.receipts.count(receipt => is_fare_home(receipt)) <= 1
    or every night: Date { not is_gap_night(trip.approved.stops, night) }
}

// Whether it's the earliest gap night that wasn't approved, and lies between the stops with those
// ids.
pub spec fn is_first_unapproved_gap(trip: Trip, night: Date, earlier: Str, later: Str) -> Bool {
  is_unapproved_gap(trip, night)
    and (every other: Date {
      if other < night { not is_unapproved_gap(trip, other) }
    })
    and any at in 1..trip.actual.size {
      trip.actual[at - 1].id == earlier
        and trip.actual[at].id == later
        and trip.actual[at - 1].leave <= night < trip.actual[at].arrive
    }
}
