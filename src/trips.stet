// All that's known about one trip, as it's handed in for settling.
import json { Json }
import time { Date }
import ./fares { Fare }
import ./friends { check_nights_with_friends, has_sound_nights_with_friends }
import ./gaps {
  check_fares_home, check_gaps, check_room_is_in_no_gap, gaps_in, has_no_room_in_a_gap,
  has_sound_gaps, is_first_unapproved_gap,
}
import ./itinerary { Stop, are_in_order, check_stops, home_id, is_day_away, is_itinerary }
import ./meals { ProvidedMeal }
import ./money { Amount }
import ./moves { check_moves, has_sound_moves }
import ./problems { Problem }
import ./provided_meals { check_meal_dates, has_meals_on_listed_dates }
import ./receipts {
  Receipt, are_distinct, check_purpose_is_stated, check_receipt_ids, have_needed_purposes,
  is_business_fare,
}

pub data Trip {
  home: Text,  // The city where the trip starts and ends.
  advance: Amount,
  approved: Plan,
  actual: List<Stop>,  // This is empty if the trip was called off.
  provided_meals: List<ProvidedMeal> = [],
  receipts: List<Receipt> = [],
  fare_quotes: List<Fare> = [],          // Direct fares for routes or dates that the plan lacks.
  nights_with_friends: List<Date> = [],  // The dates on which they began, in any order.
}

pub Trip is Json

pub data Plan { stops: List<Stop>, fares: List<Fare> = [] }

// Whether the trip's stops and receipts fit together, so that it can be priced.
pub spec fn Trip.is_valid(self) -> Bool {
  is_itinerary(@actual)
    and is_itinerary(@approved.stops)
    and (every stop in @approved.stops { stop.purpose == :business })
    and are_distinct(@receipts)
    and fares_lead_somewhere(self)
}

spec fn fares_lead_somewhere(trip: Trip) -> Bool {
  every receipt in trip.receipts {
    if receipt.item.value is :fare(ticket) {
      (ticket.to == home_id and trip.actual.size > 0)
        or any stop in trip.actual { stop.id == ticket.to }
    }
  }
}

// Whether the trip passes every check. It may still lack a price.
pub spec fn is_acceptable(trip: Trip) -> Bool {
  trip.is_valid()
    and has_sound_moves(trip)
    and has_sound_gaps(trip)
    and have_needed_purposes(trip.receipts)
    and has_meals_on_listed_dates(trip)
    and has_sound_nights_with_friends(trip)
}

pub fn Trip.check(self) fails Problem {
  claim succeeds == is_acceptable(self)
  claim if fails :unapproved_gap(night, earlier, later) {
    is_first_unapproved_gap(self, night, earlier, later)
  }

  // Each check is in the module of its subject. Their order here decides which of several mistakes
  // is named.
  check_stops(@approved.stops)
  check_stops(@actual)
  check_receipt_ids(@receipts)
  @check_plan_is_business()
  @check_destinations()
  check_moves(self)
  check_gaps(self)
  @check_rooms_and_cancellations()
  check_meal_dates(self)
  check_nights_with_friends(self)
  check_fares_home(self)
}

// Detours are measured against the approved trip, so it can't have any of its own.
fn Trip.check_plan_is_business(self) {
  claim succeeds == every stop in @approved.stops { stop.purpose == :business }

  for stop in @approved.stops {
    if not stop.is_business() { fail Problem.personal_stop_approved(stop.id) }
  }
}

// A fare that's on no leg would be lost without a word.
fn Trip.check_destinations(self) {
  claim succeeds == fares_lead_somewhere(self)

  for receipt in @receipts {
    if receipt.item.value is :fare(ticket) and not @went_to(ticket.to) {
      fail Problem.unknown_destination(receipt.id, ticket.to)
    }
  }
}

// Both kinds are checked in one pass, so that the first receipt with a mistake is the one named.
fn Trip.check_rooms_and_cancellations(self) {
  claim if are_in_order(@actual) {
    succeeds == (has_no_room_in_a_gap(self) and have_needed_purposes(@receipts))
  }

  gaps = gaps_in(@actual)
  for receipt in @receipts {
    check_room_is_in_no_gap(receipt, gaps)
    check_purpose_is_stated(receipt)
  }
}

fn Trip.went_to(self, id: Str) -> Bool {
  if id == home_id { not @actual.is_empty() } else { @actual.any(stop => stop.id == id) }
}

pub fn Trip.known_fares(self) -> List<Fare> { @approved.fares + @fare_quotes }

pub fn Trip.is_business_day(self, date: Date) -> Bool {
  claim result == any stop in @actual { stop.purpose == :business and stop.covers_day(date) }

  @actual.any(stop => stop.is_business() and stop.covers_day(date))
}

pub fn Trip.is_away_on(self, date: Date) -> Bool {
  claim result == is_day_away(@actual, date)

  @actual.any(stop => stop.arrive <= date) and @actual.any(stop => date <= stop.leave)
}

// What the traveler paid for business fares, in hundredths.
pub spec fn Trip.spent_on_fares(self) -> Int {
  @receipts.filter(receipt => is_business_fare(receipt)).sum(receipt => receipt.amount.units)
}
