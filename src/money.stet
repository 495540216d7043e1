// All of a trip's amounts are in one currency, exact to two places. Nothing is ever rounded.
import ./problems { Problem }

pub type Money = Decimal(2)
pub type Amount = Money where it >= 0

// Amounts come from outside and have no upper limit, so every sum goes through here.
pub fn add_up(amounts: [Amount]) -> Amount {
  claim if succeeds { result == amounts.sum() }
  claim fails == (amounts.sum().units > Int.max_value())
  claim succeeds or fails :too_large

  var total: Amount = 0
  for amount in amounts {
    total = Money.checked_add(total, amount) else fail Problem.too_large
  }

  total
}

test "a sum is exact, or else refused" {
  expect add_up([]) == 0
  expect add_up([0.10, 0.20]) == 0.30
  expect add_up([Money.units(Int.max_value()), 0.01]) fails :too_large
}
