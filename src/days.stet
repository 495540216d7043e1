// What each listed day pays: its meals and its night, if it has a business stop that was really
// made, and otherwise nothing.
part proofs/days

import json { Json }
import time { Date }
import ./allowances { Allowances, allowance_in }
import ./calendar { dates_of, is_listed }
import ./itinerary { Stop, are_in_order, is_day_away }
import ./meals { Meals, are_right_meals, meals_for }
import ./money { Amount, add_up }
import ./nights {
  Lodging, has_repaid_breakfast, is_one_allowance, is_repaid_room, is_right_lodging, is_room_for,
  night_for,
}
import ./provided_meals { BreakfastNights, are_right_before, meals_had, meals_to_deduct }
import ./receipts { Receipt }
import ./splits { SplitDates, has_paying_dates, lead_forward, split_dates }
import ./trips { Trip }

pub data Day { date: Date, entitlement: Entitlement, paid: Amount }

pub type Entitlement =
  | business(BusinessDay)
  | personal
  | between_stops  // The traveler was away, but no real stop covers the day.
  | not_traveled   // An approved stop covers the day, and the traveler wasn't away.

pub Entitlement is Json { tag = :member("type") }

pub data BusinessDay {
  city: Text,
  meals: Meals,
  lodging: Lodging?,    // This is none unless the night that follows is spent on business.
  counted_with: Date?,  // If a detour split the day, the later date that pays for its meals.
}

// A day with no business stop pays nothing. It's personal if a real stop covers it, and otherwise
// between two stops if the traveler was away.
spec fn is_right_day_off(day: Day, trip: Trip) -> Bool {
  day.paid == 0
    and (every stop in trip.actual { stop.purpose == :personal or not stop.covers_day(day.date) })
    and (day.entitlement is :not_traveled) != is_day_away(trip.actual, day.date)
    and (day.entitlement is :personal) == any stop in trip.actual { stop.covers_day(day.date) }
}

// Whether `city` is that of the last business stop on that date.
pub spec fn is_last_city(city: Str, stops: [Stop], date: Date) -> Bool {
  any i, stop in stops {
    stop.purpose == :business
      and stop.covers_day(date)
      and stop.city == city
      and every j, other in stops {
        if other.purpose == :business and other.covers_day(date) { j <= i }
      }
  }
}

// A day on business pays its last city's meals, less those provided, and at most one room or
// flat sum. If a detour split it, only its last date pays the meals.
pub spec fn is_right_day(day: Day, trip: Trip, allowances: Allowances, splits: SplitDates) -> Bool {
  :business(business) = day.entitlement else return is_right_day_off(day, trip)

  has_right_meals = business.counted_with == splits.get(day.date)
    and if splits.has(day.date) {
      business.meals.paid == 0
        and business.meals.full_allowance == 0
        and business.meals.deductions.is_empty()
    } else {
      allowances.get(business.city) is some(allowance)
        and are_right_meals(
          business.meals,
          allowance,
          meals_had(trip, allowances, splits, day.date),
        )
    }

  has_right_total = match business.lodging {
    none => day.paid == business.meals.paid
    some(lodging) => day.paid == business.meals.paid + lodging.paid
      and is_one_allowance(lodging, trip, allowances, day.date)
  }

  is_last_city(business.city, trip.actual, day.date)
    and has_right_meals
    and is_right_lodging(business.lodging, trip, allowances, day.date)
    and has_right_total
}

fn day_off(trip: Trip, date: Date) -> Entitlement {
  if trip.actual.any(stop => stop.covers_day(date)) { return :personal }
  if trip.is_away_on(date) { :between_stops } else { :not_traveled }
}

// Adds the date to `breakfasts` if that night's room provides one.
fn day_for(
  trip: Trip,
  allowances: Allowances,
  splits: SplitDates,
  edit breakfasts: BreakfastNights,
  date: Date,
) -> Day {
  claim if has_allowances(trip, allowances) { succeeds or fails :too_large }
  claim if succeeds
      and are_right_before(date, old breakfasts, trip, allowances)
      and lead_forward(splits) {
    result.date == date and is_right_day(result, trip, allowances, splits)
  }

  claim if succeeds {
    every night: Date {
      breakfasts.has(night)
        == ((old breakfasts).has(night)
          or (night == date and has_repaid_breakfast(trip, allowances, date)))
    }
  }

  // The last stop of the day sets the rate, since that's where the night is spent.
  stop = trip.actual.last_where(one => one.is_business() and one.covers_day(date))
    else return Day { date, entitlement: day_off(trip, date), paid: 0 }

  counted_with = splits.get(date)
  meals = if counted_with is none {
    meals_for(allowance_in(allowances, stop.city), meals_to_deduct(trip, breakfasts, splits, date))
  } else {
    Meals { full_allowance: 0, deductions: [], paid: 0 }
  }

  night = night_for(trip, allowances, date)
  if night?.provides_breakfast == true { breakfasts.add(date) }
  paid = add_up([meals.paid, night?.lodging.paid else 0])
  business = BusinessDay { city: stop.city, meals, lodging: night?.lodging, counted_with }
  Day { date, entitlement: :business(business), paid }
}

// Those dates are listed once each, no other is, and each is paid rightly.
pub spec fn are_right_days(
  days: [Day],
  trip: Trip,
  allowances: Allowances,
  splits: SplitDates,
) -> Bool {
  is_in_order = every i in 1..days.size { days[i - 1].date < days[i].date }
  is_complete = every date: Date { days.any(day => day.date == date) == is_listed(date, trip) }

  is_in_order and is_complete and every day in days { is_right_day(day, trip, allowances, splits) }
}

// A date that's counted with another pays no meals. It names a later day on business, which pays
// its own, so a split day is paid neither twice nor never.
pub spec fn pays_split_days_once(days: [Day]) -> Bool {
  every day in days {
    if day.entitlement is :business(part) and part.counted_with is some(date) {
      part.meals.paid == 0 and day.date < date and any last in days {
        last.date == date and last.entitlement is :business(whole) and whole.counted_with is none
      }
    }
  }
}

// Whether what the day is called is true of it.
pub spec fn has_true_label(day: Day, trip: Trip) -> Bool {
  is_at_a_stop = any stop in trip.actual { stop.covers_day(day.date) }
  match day.entitlement {
    :business(_) => trip.is_business_day(day.date)
    :personal => is_at_a_stop and not trip.is_business_day(day.date)
    :between_stops => is_day_away(trip.actual, day.date) and not is_at_a_stop
    :not_traveled => not is_day_away(trip.actual, day.date)
      and any stop in trip.approved.stops { stop.covers_day(day.date) }
  }
}

// Whether the day's lodging is the receipt with this id.
pub spec fn Day.names_room(self, id: Str) -> Bool {
  @entitlement is :business(business)
    and business.lodging is some(lodging)
    and lodging.receipt == id
}

// What the day pays for a night with friends, if it has one.
pub spec fn Day.flat_sum(self) -> Amount? {
  :business(business) = @entitlement else return none
  lodging = try business.lodging
  if lodging.with_friends { lodging.paid } else { none }
}

// Whether the firm has an allowance for the city of each business stop, with a flat sum if one of
// the stop's nights is with friends.
pub spec fn has_allowances(trip: Trip, allowances: Allowances) -> Bool {
  every stop in trip.actual {
    stop.purpose == :personal
      or (allowances.get(stop.city) is some(allowance) and every night in trip.nights_with_friends {
        if stop.covers_night(night) { allowance.with_friends is not none }
      })
  }
}

pub fn days_of(trip: Trip, allowances: Allowances) -> List<Day> {
  claim if has_allowances(trip, allowances) { succeeds or fails :too_large }
  claim if succeeds { are_right_days(result, trip, allowances, split_dates(trip)) }
  claim if succeeds and are_in_order(trip.actual) { pays_split_days_once(result) }

  splits = split_dates(trip)
  dates = dates_of(trip)
  var days = List<Day>(), breakfasts = BreakfastNights()
  for at, date in dates {
    invariant days.size == at
    invariant every i, day in days {
      day.date == dates[i] and is_right_day(day, trip, allowances, splits)
    }

    invariant every night: Date {
      breakfasts.has(night)
        == (dates[..at].has(night) and has_repaid_breakfast(trip, allowances, night))
    }

    days.push(day_for(trip, allowances, splits, edit breakfasts, date))
  }

  prove if are_in_order(trip.actual) { pays_split_days_once(days) } by {
    each_split_has_a_paying_day(days, trip, splits)
  }

  days
}
