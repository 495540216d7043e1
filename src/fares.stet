// The approved and quoted fares, and which of them is nearest to a date. That's a leg's direct fare
// unless the plan has a price for its gap, and legs.stet chooses between the two.
import json { Json }
import time { Date, days_between }
import ./money { Amount }
import ./problems { Problem }

// The price of going straight from one city to another on a date.
pub data Fare { date: Date, from: Text, to: Text, amount: Amount }

pub Fare is Json

// Whether `amount` is a listed fare for this route, and no other for it is nearer to `date`, or as
// near and cheaper. Staying in one city is free.
pub spec fn is_nearest_fare(amount: Amount, fares: [Fare], from: Str, to: Str, date: Date) -> Bool {
  if from == to { return amount == 0 }
  any fare in fares {
    fare.from == from and fare.to == to and fare.amount == amount and every other in fares {
      gap = days_between(date, fare.date).abs()
      other_gap = days_between(date, other.date).abs()
      if other.from == from and other.to == to {
        gap < other_gap or (gap == other_gap and amount <= other.amount)
      }
    }
  }
}

pub fn nearest_fare(fares: [Fare], from: Str, to: Str, date: Date) -> Amount {
  claim if succeeds { is_nearest_fare(result, fares, from, to, date) }
  claim fails == (from != to and not fares.any(fare => fare.from == from and fare.to == to))

  if from == to { return 0 }
  on_route = fares.filter(fare => fare.from == from and fare.to == to)
  nearest = on_route.min_by(fare => (days_between(date, fare.date).abs(), fare.amount))
    else fail Problem.no_direct_fare(from, to, date)
  nearest.amount
}
