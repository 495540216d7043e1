// All that's known about one trip, as it's handed in for settling.
import json { Json }
import time { Date }
import ./fares { Fare }
import ./itinerary { Stop, check_stops, home_id, is_day_away, is_itinerary }
import ./meals { ProvidedMeal }
import ./money { Amount }
import ./moves { check_moves, has_sound_moves }
import ./omissions { check_omissions, has_no_omissions }
import ./problems { Problem }
import ./receipts { Receipt, are_distinct, check_receipts, is_business_fare }

pub data Trip {
  home: Text,  // The city where the trip starts and ends.
  advance: Amount,
  approved: Plan,
  actual: List<Stop>,  // This is empty if the trip was called off.
  provided_meals: List<ProvidedMeal> = [],
  receipts: List<Receipt> = [],
  fare_quotes: List<Fare> = [],          // Direct fares for routes or dates that the plan lacks.
  nights_with_friends: List<Date> = [],  // The dates on which they began, in any order.
}

pub Trip is Json

pub data Plan { stops: List<Stop>, fares: List<Fare> = [] }

// Whether the trip's stops and receipts fit together, so that it can be priced.
pub spec fn Trip.is_valid(self) -> Bool {
  fares_lead_somewhere = every receipt in @receipts {
    if receipt.item.value is :fare(ticket) {
      (ticket.to == home_id and @actual.size > 0) or any stop in @actual { stop.id == ticket.to }
    }
  }

  is_itinerary(@actual)
    and is_itinerary(@approved.stops)
    and (every stop in @approved.stops { stop.purpose == :business })
    and are_distinct(@receipts)
    and fares_lead_somewhere
}

pub fn Trip.check(self) fails Problem {
  claim succeeds == (@is_valid() and has_sound_moves(self) and has_no_omissions(self))

  check_stops(@approved.stops)
  check_stops(@actual)
  check_receipts(@receipts)

  // Detours are measured against the approved trip, so it can't have any of its own.
  for stop in @approved.stops {
    if not stop.is_business() { fail Problem.personal_stop_approved(stop.id) }
  }

  // A fare that's on no leg would be lost without a word.
  for receipt in @receipts {
    if receipt.item.value is :fare(ticket) and not @went_to(ticket.to) {
      fail Problem.unknown_destination(receipt.id, ticket.to)
    }
  }

  check_moves(self)
  check_omissions(self)
}

fn Trip.went_to(self, id: Str) -> Bool {
  if id == home_id { not @actual.is_empty() } else { @actual.any(stop => stop.id == id) }
}

pub fn Trip.known_fares(self) -> List<Fare> { @approved.fares + @fare_quotes }

pub fn Trip.is_business_day(self, date: Date) -> Bool {
  claim result == any stop in @actual { stop.purpose == :business and stop.covers_day(date) }

  @actual.any(stop => stop.is_business() and stop.covers_day(date))
}

pub fn Trip.is_away_on(self, date: Date) -> Bool {
  claim result == is_day_away(@actual, date)

  @actual.any(stop => stop.arrive <= date) and @actual.any(stop => date <= stop.leave)
}

// What the traveler paid for business fares, in hundredths.
pub spec fn Trip.spent_on_fares(self) -> Int {
  @receipts.filter(receipt => is_business_fare(receipt)).sum(receipt => receipt.amount.units)
}
