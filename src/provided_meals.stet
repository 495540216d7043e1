// Which meals to deduct from a day: those that the trip lists, and the breakfast of the night
// before's room. A split day has those of all of its dates.
import time { Date, days_between }
import ./allowances { Allowances, Meal }
import ./nights { is_repaid_room, pays_for_a_room, repaid_room }
import ./splits { SplitDates }
import ./trips { Trip }

// Whether the room that's repaid for the night before includes a breakfast, and was free or is
// repaid more than nothing.
spec fn has_repaid_breakfast(trip: Trip, allowances: Allowances, date: Date) -> Bool {
  any receipt in trip.receipts {
    receipt.item.value is :lodging(room)
      and room.includes_breakfast
      and days_between(room.night, date) == 1
      and is_repaid_room(receipt, trip)
      and (receipt.amount == 0 or pays_for_a_room(trip, allowances, room.night))
  }
}

pub spec fn was_provided(meal: Meal, trip: Trip, allowances: Allowances, date: Date) -> Bool {
  opaque

  (any provided in trip.provided_meals { provided.date == date and provided.meal == meal })
    or (meal == :breakfast and has_repaid_breakfast(trip, allowances, date))
}

// Whether the meal was provided on `date`, or on an earlier date that's counted with it.
pub spec fn is_deducted(
  meal: Meal,
  trip: Trip,
  allowances: Allowances,
  splits: SplitDates,
  date: Date,
) -> Bool {
  was_provided(meal, trip, allowances, date) or any earlier, last in splits {
    last == date and was_provided(meal, trip, allowances, earlier)
  }
}

pub spec fn meals_had(
  trip: Trip,
  allowances: Allowances,
  splits: SplitDates,
  date: Date,
) -> [Meal] {
  claim every meal: Meal {
    result.has(meal) == is_deducted(meal, trip, allowances, splits, date)
  }

  Meal.all.filter(meal => is_deducted(meal, trip, allowances, splits, date))
}

// A room's breakfast counts only if the employer repays some of that room, or it was free.
fn had_hotel_breakfast(trip: Trip, allowances: Allowances, date: Date) -> Bool {
  claim result == has_repaid_breakfast(trip, allowances, date)

  date.plus_days(-1) is some(night)
    and repaid_room(trip, night) is some(receipt)
    and receipt.item.value is :lodging(room)
    and room.includes_breakfast
    and (receipt.amount == 0 or pays_for_a_room(trip, allowances, night))
}

fn meals_provided_on(trip: Trip, allowances: Allowances, date: Date) -> List<Meal> {
  claim every meal: Meal {
    result.has(meal) == was_provided(meal, trip, allowances, date)
  }

  var provided = trip.provided_meals.filter(one => one.date == date).map(one => one.meal)
  if had_hotel_breakfast(trip, allowances, date) { provided.push(:breakfast) }
  provided
}

pub fn meals_to_deduct(
  trip: Trip,
  allowances: Allowances,
  splits: SplitDates,
  date: Date,
) -> List<Meal> {
  claim every meal: Meal {
    result.has(meal) == is_deducted(meal, trip, allowances, splits, date)
  }

  var provided = meals_provided_on(trip, allowances, date)
  for earlier, last in splits {
    if last == date {
      provided.append(meals_provided_on(trip, allowances, earlier))
    }
  }

  provided
}
