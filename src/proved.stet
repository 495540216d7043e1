// Rules that compare the settlements of two trips. Nothing here is built.
part proofs/comparisons

import time { Date, epoch_day }
import ./allowances { Allowances, Meal }
import ./days { Day, are_right_days, dates_rise, is_last_city, is_right_day, was_provided }
import ./extras { Extra, are_right_extras, is_caused_by_employer, is_owed, stands_alone }
import ./legs { direct_legs_repay_every_fare }
import ./nights { is_best_room, is_business_night, is_room_for }
import ./receipts { Receipt }
import ./settlement { settle }
import ./splits { SplitDates, are_right_splits, split_dates }
import ./trips { Trip }

spec fn meals_paid(day: Day) -> Int {
  if day.entitlement is :business(business) { business.meals.paid.units } else { 0 }
}

spec fn room_paid(day: Day) -> Int {
  if day.entitlement is :business(business) and business.lodging is some(lodging) {
    lodging.paid.units
  } else {
    0
  }
}

// Whether a room, an expense or a cancellation would have been paid for on the `direct` trip too.
spec fn is_needed_on(receipt: Receipt, direct: Trip) -> Bool {
  is_caused_by_employer(receipt)
    or (receipt.purpose == :business and match receipt.item.value {
      :lodging(room) => any stop in direct.actual { stop.covers_night(room.night) }
      :expense(expense) => any stop in direct.actual { stop.covers_day(expense.date) }
      :cancellation(_) => true
      :fare(_) | :meal => false
    })
}

// Whether `direct` is `trip` with its personal stops taken out, and its visits left where they are.
// It has its own tickets, and may leave out whatever was bought or provided on a detour.
pub spec fn is_without_detours(direct: Trip, trip: Trip) -> Bool {
  has_same_meals = every date: Date {
    every meal: Meal {
      if direct.actual.any(stop => stop.covers_day(date)) {
        direct.provided_meals.any(one => one.date == date and one.meal == meal)
          == trip.provided_meals.any(one => one.date == date and one.meal == meal)
      }
    }
  }

  direct.actual == trip.actual.filter(stop => stop.purpose == :business)
    and direct.receipts.filter(receipt => is_needed_on(receipt, direct))
      == trip.receipts.filter(receipt => is_needed_on(receipt, direct))
    and has_same_meals
}

pub proof fn detours_add_nothing(trip: Trip, direct: Trip, allowances: Allowances) {
  require is_without_detours(direct, trip)

  // Detours add nothing to meals, and change nothing about rooms, expenses or cancellations.
  claim if settle(trip, allowances) returns real and settle(direct, allowances) returns plain {
    real.days.sum(meals_paid) <= plain.days.sum(meals_paid)
      and real.days.sum(room_paid) == plain.days.sum(room_paid)
      and real.extras.sum(extra => extra.paid) == plain.extras.sum(extra => extra.paid)
  }

  // Say that `direct` had the same tickets on each direct leg, and paid the direct fare for each
  // other. Then it costs the employer at least as much, and it costs just the business-only total
  // unless a day was split.
  claim if settle(trip, allowances) returns real
      and settle(direct, allowances) returns plain
      and direct.spent_on_fares() == real.legs.sum(leg => leg.business_only_cost().units) {
    real.employer_pays <= real.business_only_cost <= plain.employer_pays
      and (if split_dates(trip).is_empty() { real.business_only_cost == plain.employer_pays })
  }

  if settle(trip, allowances) returns real and settle(direct, allowances) returns plain {
    splits = split_dates(trip)
    no_splits = split_dates(direct)
    same_days_are_paid(real.days, plain.days, trip, direct, allowances, splits, no_splits)
    same_extras_are_paid(real.extras, plain.extras, trip, direct)
    direct_legs_repay_every_fare(plain.legs, direct)
    days_pay_meals_and_rooms(real.days, trip, allowances, splits)
    days_pay_meals_and_rooms(plain.days, direct, allowances, no_splits)
  }
}
