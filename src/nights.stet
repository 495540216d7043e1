// Lodging. A night on business repays one room, up to the allowance of the city where it's spent.
// If the employee moved the stop, the approved room rate caps it too. A night with friends earns
// that city's flat sum instead, which is capped only where there's such a rate.
import json { Json }
import time { Date }
import ./allowances { Allowance, Allowances, allowance_in }
import ./itinerary { Stop, have_own_ids }
import ./money { Amount }
import ./problems { Problem }
import ./receipts { Receipt }
import ./trips { Trip }

// `receipt` is none if no room was claimed, as on a night with friends.
pub data Lodging {
  allowance: Amount,
  room_rate: Amount? = none,  // Only if the night is held to it, and it's below the allowance.
  receipt: Text?,
  billed: Amount,
  paid: Amount,
  with_friends: Bool = false,  // Whether what's paid is the flat sum.
  full_sum: Amount? = none,    // The city's flat sum, only if the night is held to less.
}

pub Lodging is Json { omits_defaults = true }

// A night on business. Callers of the library see only its `lodging`.
pub data Night { lodging: Lodging, provides_breakfast: Bool = false }

// Returns none if the night wasn't spent on business. `settle` refuses a night with both a room and
// friends, and here it gets just the room.
pub fn night_for(trip: Trip, allowances: Allowances, date: Date) -> Night? {
  claim if succeeds { is_right_lodging(result?.lodging, trip, allowances, date) }
  claim if succeeds and result is some(night) {
    is_one_allowance(night.lodging, trip, allowances, date)
  }

  claim if succeeds and result is some(night) and night.lodging.billed > 0 {
    (night.lodging.paid > 0) == pays_for_a_room(trip, allowances, date)
  }

  claim if succeeds {
    (result?.provides_breakfast else false) == has_repaid_breakfast(trip, allowances, date)
  }

  stop = try business_stop_at_night(trip, date)
  allowance = allowance_in(allowances, stop.city)
  cap = cap_at(stop, trip.approved.stops, allowance)
  room_rate: Amount? = if cap.amount < allowance.lodging { cap.amount } else { none }
  unclaimed = Lodging { allowance: allowance.lodging, room_rate, receipt: none, billed: 0, paid: 0 }

  if repaid_room(trip, date) is some(room) {
    paid = min(room.amount, cap.amount)
    return Night {
      lodging: Lodging { ..unclaimed, receipt: room.id, billed: room.amount, paid },
      provides_breakfast: provides_breakfast(room, paid),
    }
  }

  if not trip.nights_with_friends.has(date) { return Night { lodging: unclaimed } }
  flat_sum = allowance.with_friends else fail Problem.no_flat_sum(stop.city)

  // A flat sum may be above the allowance. But the employee's move mustn't cost more than the
  // approved room would have, so a held night has a room's cap, even if that's just the allowance.
  paid = if cap.is_held { min(flat_sum, cap.amount) } else { flat_sum }
  full_sum: Amount? = if paid < flat_sum { flat_sum } else { none }
  Night { lodging: Lodging { ..unclaimed, paid, with_friends: true, full_sum } }
}

// The most that a room is repaid for a night. The night is held if the employee moved its stop and
// that visit has an approved room rate, whether or not the rate is below the allowance.
data Cap { amount: Amount, is_held: Bool }

fn cap_at(stop: Stop, approved: [Stop], allowance: Allowance) -> Cap {
  rate = stop.held_to(approved)?.room_rate
    else return Cap { amount: allowance.lodging, is_held: false }
  Cap { amount: min(rate, allowance.lodging), is_held: true }
}

// If the room cost something and none of it is repaid, the traveler bought that breakfast.
fn provides_breakfast(room: Receipt, repaid: Amount) -> Bool {
  room.item.value is :lodging(booked)
    and booked.includes_breakfast
    and (room.amount == 0 or repaid > 0)
}

// The one room that's repaid for a night.
pub fn repaid_room(trip: Trip, night: Date) -> Receipt? {
  claim (result is not none)
    == (is_business_night(trip, night)
      and any receipt in trip.receipts { is_room_for(receipt, night) })
  claim if result is some(room) { is_best_room(room, trip.receipts, night) }

  if business_stop_at_night(trip, night) is none { return none }
  trip.receipts.filter(receipt => is_room_claimed_for(receipt, night)).max_by(room => room.amount)
}

fn business_stop_at_night(trip: Trip, night: Date) -> read Stop? {
  trip.actual.first_where(stop => stop.is_business() and stop.covers_night(night))
}

fn is_room_claimed_for(receipt: Receipt, night: Date) -> Bool {
  receipt.purpose != :personal and receipt.item.value is :lodging(room) and room.night == night
}

// The rest of this file is the terms of the claims above. It's never built, and states each rule
// again on purpose, so that a slip in the code can't hide in its own claim.

// The rate that a night at this stop is held to, where that's stricter than the allowance.
pub spec fn held_rate(stop: Stop, approved: [Stop], allowance: Amount) -> Amount? {
  claim if result is some(rate) { rate < allowance }
  claim if have_own_ids(approved) {
    every rate: Amount {
      (result == rate)
        == (stop.moved_by == :employee
          and rate < allowance
          and any planned in approved { stop.is_part_of(planned) and planned.room_rate == rate })
    }
  }

  rate = try stop.held_to(approved)?.room_rate
  if rate < allowance { rate } else { none }
}

// Whether a room would be repaid anything that night. It isn't if its allowance or its rate is 0.
pub spec fn pays_for_a_room(trip: Trip, allowances: Allowances, night: Date) -> Bool {
  business_stop_at_night(trip, night) is some(stop)
    and allowances.get(stop.city) is some(rates)
    and (held_rate(stop, trip.approved.stops, rates.lodging) else rates.lodging) > 0
}

pub spec fn is_business_night(trip: Trip, night: Date) -> Bool {
  any stop in trip.actual { stop.purpose == :business and stop.covers_night(night) }
}

pub spec fn is_room_for(receipt: Receipt, night: Date) -> Bool {
  :lodging(room) = receipt.item.value else return false
  room.night == night and receipt.purpose != :personal
}

// Of the business rooms for a night, the dearest is the one to repay, and the first in a tie.
pub spec fn is_best_room(receipt: Receipt, receipts: [Receipt], night: Date) -> Bool {
  is_room_for(receipt, night) and any i, listed in receipts {
    listed == receipt and every j, other in receipts {
      if is_room_for(other, night) {
        other.amount < receipt.amount or (other.amount == receipt.amount and i <= j)
      }
    }
  }
}

pub spec fn is_repaid_room(receipt: Receipt, trip: Trip) -> Bool {
  :lodging(room) = receipt.item.value else return false
  is_business_night(trip, room.night) and is_best_room(receipt, trip.receipts, room.night)
}

// Whether the room that's repaid for the night includes a breakfast, and was free or is repaid more
// than nothing.
pub spec fn has_repaid_breakfast(trip: Trip, allowances: Allowances, night: Date) -> Bool {
  any receipt in trip.receipts {
    receipt.item.value is :lodging(room)
      and room.includes_breakfast
      and room.night == night
      and is_repaid_room(receipt, trip)
      and (receipt.amount == 0 or pays_for_a_room(trip, allowances, night))
  }
}

// Whether `paid` is within the allowance of a city where that night was spent on business, and
// within a single business receipt for that night.
pub spec fn is_one_room(paid: Amount, trip: Trip, allowances: Allowances, night: Date) -> Bool {
  is_allowed = any stop in trip.actual {
    stop.purpose == :business
      and stop.arrive <= night
      and night < stop.leave
      and allowances.get(stop.city) is some(allowance)
      and paid <= allowance.lodging
  }

  is_receipted = any receipt in trip.receipts {
    receipt.purpose != :personal
      and paid <= receipt.amount
      and receipt.item.value is :lodging(room)
      and room.night == night
  }

  is_allowed and is_receipted
}

// Whether a night pays for no more than one room, or else for no room and at most one flat sum.
pub spec fn is_one_allowance(
  lodging: Lodging,
  trip: Trip,
  allowances: Allowances,
  night: Date,
) -> Bool {
  if not lodging.with_friends {
    return lodging.paid == 0 or is_one_room(lodging.paid, trip, allowances, night)
  }

  trip.nights_with_friends.has(night)
    and (every receipt in trip.receipts { not is_room_for(receipt, night) })
    and any stop in trip.actual {
      stop.purpose == :business
        and stop.arrive <= night
        and night < stop.leave
        and allowances.get(stop.city)?.with_friends is some(sum)
        and lodging.paid <= sum
    }
}

// Whether it pays the city's flat sum, or else the most that a room could earn, if that's less and
// the stop is held to a room rate.
spec fn pays_flat_sum(
  lodging: Lodging,
  stop: Stop,
  approved: [Stop],
  allowance: Allowance,
) -> Bool {
  sum = allowance.with_friends else return false
  cap = if stop.held_to(approved)?.room_rate is some(rate) {
    min(rate, allowance.lodging)
  } else {
    sum
  }

  lodging.paid == min(sum, cap)
    and if cap < sum { lodging.full_sum == sum } else { lodging.full_sum is none }
}

// Just the nights on business have lodging. It pays the whole of the best room, up to the allowance
// of the city where the night is spent, or to a lower rate that its stop is held to. A night with
// friends and no room pays the flat sum.
pub spec fn is_right_lodging(
  found: Lodging?,
  trip: Trip,
  allowances: Allowances,
  night: Date,
) -> Bool {
  lodging = found else return not is_business_night(trip, night)
  has_right_allowance = any stop in trip.actual {
    stop.purpose == :business
      and stop.covers_night(night)
      and allowances.get(stop.city) is some(allowance)
      and lodging.allowance == allowance.lodging
      and lodging.room_rate == held_rate(stop, trip.approved.stops, allowance.lodging)
      and (not lodging.with_friends or pays_flat_sum(lodging, stop, trip.approved.stops, allowance))
  }

  has_right_room = match lodging.receipt {
    none => lodging.billed == 0
      and every receipt in trip.receipts { not is_room_for(receipt, night) }
    some(id) => any receipt in trip.receipts {
      receipt.id == id
        and lodging.billed == receipt.amount
        and is_best_room(receipt, trip.receipts, night)
    }
  }

  cap = min(lodging.allowance, lodging.room_rate else lodging.allowance)
  has_right_allowance
    and has_right_room
    and lodging.with_friends == (trip.nights_with_friends.has(night) and lodging.receipt is none)
    and (lodging.with_friends
      or (lodging.paid == min(lodging.billed, cap) and lodging.full_sum is none))
}
