// The firm's daily allowances.
import json { Json }
import ./money { Amount }
import ./problems { Problem }

pub type Meal = breakfast | lunch | dinner

// Lodging is the most that's repaid for a night. Meals and incidentals are flat amounts for a day.
pub data Allowance {
  lodging: Amount,
  breakfast: Amount,
  lunch: Amount,
  dinner: Amount,
  incidentals: Amount,
  with_friends: Amount? = none,  // The flat sum for one night with friends.
}

pub Allowance is Json { null_is_none = false }

// The key is the city, spelled as the itineraries spell it.
pub type Allowances = Map<Text, Allowance>

pub fn allowance_in(allowances: Allowances, city: Str) -> Allowance {
  allowances.get(city) else fail Problem.no_allowance(city)
}

pub fn Allowance.for_meal(self, meal: Meal) -> Amount {
  match meal {
    :breakfast => @breakfast
    :lunch => @lunch
    :dinner => @dinner
  }
}
