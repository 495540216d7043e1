// Which meals to deduct from a day: those that the trip lists, and the breakfast of the night
// before's room. A split day has those of all of its dates.
import time { Date }
import ./allowances { Allowances, Meal }
import ./calendar { is_listed, should_list }
import ./nights { has_repaid_breakfast }
import ./problems { Problem }
import ./splits { SplitDates, lead_forward }
import ./trips { Trip }

// The nights that have been settled so far, and whose rooms provide the next morning's breakfast.
pub type BreakfastNights = Set<Date>

// Whether that's right about each night before `date`.
pub spec fn are_right_before(
  date: Date,
  breakfasts: BreakfastNights,
  trip: Trip,
  allowances: Allowances,
) -> Bool {
  every night: Date {
    if night < date {
      breakfasts.has(night) == has_repaid_breakfast(trip, allowances, night)
    }
  }
}

pub spec fn was_provided(meal: Meal, trip: Trip, allowances: Allowances, date: Date) -> Bool {
  opaque

  (any provided in trip.provided_meals { provided.date == date and provided.meal == meal })
    or (meal == :breakfast
      and date.plus_days(-1) is some(night)
      and has_repaid_breakfast(trip, allowances, night))
}

// Whether the meal was provided on `date`, or on an earlier date that's counted with it.
pub spec fn is_deducted(
  meal: Meal,
  trip: Trip,
  allowances: Allowances,
  splits: SplitDates,
  date: Date,
) -> Bool {
  was_provided(meal, trip, allowances, date) or any earlier, last in splits {
    last == date and was_provided(meal, trip, allowances, earlier)
  }
}

pub spec fn meals_had(
  trip: Trip,
  allowances: Allowances,
  splits: SplitDates,
  date: Date,
) -> [Meal] {
  claim every meal: Meal {
    result.has(meal) == is_deducted(meal, trip, allowances, splits, date)
  }

  Meal.all.filter(meal => is_deducted(meal, trip, allowances, splits, date))
}

fn meals_provided_on(trip: Trip, breakfasts: BreakfastNights, date: Date) -> List<Meal> {
  claim every allowances: Allowances {
    if are_right_before(date, breakfasts, trip, allowances) {
      every meal: Meal {
        result.has(meal) == was_provided(meal, trip, allowances, date)
      }
    }
  }

  var provided = trip.provided_meals.filter(one => one.date == date).map(one => one.meal)
  if date.plus_days(-1) is some(night) and breakfasts.has(night) { provided.push(:breakfast) }
  provided
}

pub fn meals_to_deduct(
  trip: Trip,
  breakfasts: BreakfastNights,
  splits: SplitDates,
  date: Date,
) -> List<Meal> {
  claim every allowances: Allowances {
    if are_right_before(date, breakfasts, trip, allowances) and lead_forward(splits) {
      every meal: Meal {
        result.has(meal) == is_deducted(meal, trip, allowances, splits, date)
      }
    }
  }

  var provided = meals_provided_on(trip, breakfasts, date)
  for earlier, last in splits {
    invariant every allowances: Allowances {
      if are_right_before(date, breakfasts, trip, allowances) and lead_forward(splits) {
        every meal: Meal {
          provided.has(meal)
            == (was_provided(meal, trip, allowances, date) or any done, paid_on in splits {
              not _rest.has(done) and paid_on == date and was_provided(meal, trip, allowances, done)
            })
        }
      }
    }

    if last == date {
      provided.append(meals_provided_on(trip, breakfasts, earlier))
    }
  }

  provided
}

pub spec fn has_meals_on_listed_dates(trip: Trip) -> Bool {
  every provided in trip.provided_meals { is_listed(provided.date, trip) }
}

// A meal with a mistyped date would never be deducted.
pub fn check_meal_dates(trip: Trip) {
  claim succeeds == has_meals_on_listed_dates(trip)

  for provided in trip.provided_meals {
    if not should_list(trip, provided.date) { fail Problem.meal_outside_trip(provided.date) }
  }
}
