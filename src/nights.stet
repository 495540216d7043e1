// Lodging. A night on business repays one room, up to the allowance of the city where it's spent.
import time { Date }
import ./allowances { Allowances, allowance_in }
import ./itinerary { Stop }
import ./money { Amount }
import ./receipts { Receipt }
import ./trips { Trip }

// `receipt` is none if no room was claimed, as on a night with friends.
pub data Lodging { allowance: Amount, receipt: Text?, billed: Amount, paid: Amount }

pub fn business_stop_at_night(trip: Trip, night: Date) -> read Stop? {
  trip.actual.first_where(stop => stop.is_business() and stop.covers_night(night))
}

fn is_room_claimed_for(receipt: Receipt, night: Date) -> Bool {
  receipt.purpose == :business and receipt.item.value is :lodging(room) and room.night == night
}

// The one room that's repaid for a night. Of several, it's the dearest, and the first in a tie.
pub fn repaid_room(trip: Trip, night: Date) -> Receipt? {
  if business_stop_at_night(trip, night) is none { return none }
  trip.receipts.filter(receipt => is_room_claimed_for(receipt, night)).max_by(room => room.amount)
}

// Whether `paid` is within the allowance of a city where that night was spent on business, and
// within a single business receipt for that night.
pub spec fn is_one_room(paid: Amount, trip: Trip, allowances: Allowances, night: Date) -> Bool {
  is_allowed = any stop in trip.actual {
    stop.purpose == :business
      and stop.arrive <= night
      and night < stop.leave
      and allowances.get(stop.city) is some(allowance)
      and paid <= allowance.lodging
  }

  is_receipted = any receipt in trip.receipts {
    receipt.purpose == :business
      and paid <= receipt.amount
      and receipt.item.value is :lodging(room)
      and room.night == night
  }

  is_allowed and is_receipted
}

// Returns none if the night wasn't spent on business.
pub fn lodging_for(trip: Trip, allowances: Allowances, night: Date) -> Lodging? {
  claim if succeeds and result is some(lodging) {
    lodging.paid == 0 or is_one_room(lodging.paid, trip, allowances, night)
  }

  stop = try business_stop_at_night(trip, night)
  allowance = allowance_in(allowances, stop.city).lodging
  room = repaid_room(trip, night)
    else return Lodging { allowance, receipt: none, billed: 0, paid: 0 }
  Lodging { allowance, receipt: room.id, billed: room.amount, paid: min(room.amount, allowance) }
}
