// All that's known about one trip, as it's handed in for settling.
import json { Json }
import time { Date }
import ./fares { Fare }
import ./itinerary { Stop, are_in_order, check_stops, home_id }
import ./meals { ProvidedMeal }
import ./money { Amount }
import ./problems { Problem }
import ./receipts { Receipt, check_receipts }

pub data Trip {
  home: Text,  // The city where the trip starts and ends.
  advance: Amount,
  approved: Plan,
  actual: List<Stop>,  // This is empty if the trip was called off.
  provided_meals: List<ProvidedMeal> = [],
  receipts: List<Receipt> = [],
  fare_quotes: List<Fare> = [],  // Direct fares for routes or dates that the plan lacks.
}

pub Trip is Json

pub data Plan { stops: List<Stop>, fares: List<Fare> = [] }

pub fn Trip.check(self) {
  claim if succeeds { are_in_order(@actual) }

  check_stops(@approved.stops)
  check_stops(@actual)
  check_receipts(@receipts)

  // Detours are measured against the approved trip, so it can't have any of its own.
  for stop in @approved.stops {
    if not stop.is_business() { fail Problem.personal_stop_approved(stop.id) }
  }

  // A fare that's on no leg would be lost without a word.
  for receipt in @receipts {
    if receipt.item.value is :fare(ticket) and not @went_to(ticket.to) {
      fail Problem.unknown_destination(receipt.id, ticket.to)
    }
  }
}

fn Trip.went_to(self, id: Str) -> Bool {
  if id == home_id { not @actual.is_empty() } else { @actual.any(stop => stop.id == id) }
}

pub fn Trip.known_fares(self) -> List<Fare> { @approved.fares + @fare_quotes }

pub fn Trip.is_business_day(self, date: Date) -> Bool {
  @actual.any(stop => stop.is_business() and stop.covers_day(date))
}
