// A day's allowance for meals and incidentals, less the meals that were provided.
import json { Json }
import time { Date }
import ./allowances { Allowance, Meal }
import ./money { Amount, add_up }

// A meal that the traveler didn't have to buy. Several people may report the same one.
pub data ProvidedMeal { date: Date, meal: Meal }

pub ProvidedMeal is Json

pub data Deduction { meal: Meal, amount: Amount }

pub data Meals {
  full_allowance: Amount,  // It includes incidentals.
  deductions: List<Deduction>,
  paid: Amount,
}

// What's due for a day, in the owner's words: incidentals, and each meal that wasn't provided.
pub spec fn meals_due(allowance: Allowance, provided: [Meal]) -> Int {
  allowance.incidentals.units
    + (if provided.has(:breakfast) { 0 } else { allowance.breakfast.units })
    + (if provided.has(:lunch) { 0 } else { allowance.lunch.units })
    + (if provided.has(:dinner) { 0 } else { allowance.dinner.units })
}

// Whether `meals` pays what's due, and explains it by one deduction for each provided meal.
pub spec fn are_right_meals(meals: Meals, allowance: Allowance, provided: [Meal]) -> Bool {
  lists_each_once = every meal: Meal {
    meals.deductions.count(deduction => deduction.meal == meal) == Int(provided.has(meal))
  }

  has_right_amounts = every deduction in meals.deductions {
    deduction.amount == match deduction.meal {
      :breakfast => allowance.breakfast
      :lunch => allowance.lunch
      :dinner => allowance.dinner
    }
  }

  meals.paid.units == meals_due(allowance, provided)
    and meals.full_allowance.units == meals_due(allowance, [])
    and lists_each_once
    and has_right_amounts
}

pub fn meals_for(allowance: Allowance, provided: [Meal]) -> Meals {
  // A meal is deducted once, however often it's listed.
  claim if succeeds { are_right_meals(result, allowance, provided) }

  // Deductions never eat into the rest of the day's money.
  claim if succeeds {
    allowance.incidentals <= result.paid <= result.full_allowance
  }

  full_allowance =
    add_up([allowance.breakfast, allowance.lunch, allowance.dinner, allowance.incidentals])
  var deductions = List<Deduction>(), paid = full_allowance
  for meal in Meal.all {
    if not provided.has(meal) { continue }
    amount = allowance.for_meal(meal)
    deductions.push(Deduction { meal, amount })
    paid -= amount
  }

  Meals { full_allowance, deductions, paid }
}
