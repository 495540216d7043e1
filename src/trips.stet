// All that's known about one trip, as it's handed in for settling.
import json { Json }
import time { Date }
import ./itinerary { Stop, check_stops }
import ./meals { ProvidedMeal }
import ./money { Amount }
import ./problems { Problem }
import ./receipts { Receipt, check_receipts }

pub data Trip {
  home: Text,  // The city where the trip starts and ends.
  advance: Amount,
  approved: Plan,
  actual: List<Stop>,  // This is empty if the trip was called off.
  provided_meals: List<ProvidedMeal> = [],
  receipts: List<Receipt> = [],
}

pub Trip is Json

pub data Plan { stops: List<Stop> }

pub fn Trip.check(self) {
  check_stops(@approved.stops)
  check_stops(@actual)
  check_receipts(@receipts)

  // Detours are measured against the approved trip, so it can't have any of its own.
  for stop in @approved.stops {
    if not stop.is_business() { fail Problem.personal_stop_approved(stop.id) }
  }
}

pub fn Trip.is_business_day(self, date: Date) -> Bool {
  @actual.any(stop => stop.is_business() and stop.covers_day(date))
}
