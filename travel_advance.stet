// Settles a travel advance after the trip has changed. This is all that another project sees of the
// library: `settle`, and the types that it takes and returns.
pub module

import ./src/allowances
import ./src/changes
import ./src/days
import ./src/extras
import ./src/fares
import ./src/itinerary
import ./src/legs
import ./src/meals
import ./src/money
import ./src/nights
import ./src/problems
import ./src/receipts
import ./src/settlement
import ./src/trips

// Says who owes what, and why. Fails with a Problem if the input has a mistake, or leaves something
// out.
pub fn settle(trip: Trip, rates: Allowances) -> Settlement fails Problem uses nothing {
  // It adds nothing of its own, so what's proved of src/settlement.stet is true of it too.
  claim never panics
  claim succeeds == (settlement.settle(trip, rates) returns _)
  claim if succeeds {
    settlement.settle(trip, rates) returns settled and result == settled
  }

  settlement.settle(trip, rates)
}

pub type Money = money.Money
pub type Amount = money.Amount

// The firm's allowances.
pub type Allowances = allowances.Allowances
pub type Allowance = allowances.Allowance
pub type Meal = allowances.Meal

// A trip.
pub type Trip = trips.Trip
pub type Plan = trips.Plan
pub type Stop = itinerary.Stop
pub type Purpose = itinerary.Purpose
pub type Cause = itinerary.Cause
pub type Fare = fares.Fare
pub type ProvidedMeal = meals.ProvidedMeal
pub type Receipt = receipts.Receipt
pub type Item = receipts.Item
pub type Ticket = receipts.Ticket
pub type Room = receipts.Room
pub type Cancellation = receipts.Cancellation
pub type Expense = receipts.Expense

// Its settlement, or why it has none.
pub type Settlement = settlement.Settlement
pub type Balance = settlement.Balance
pub type Debtor = settlement.Debtor
pub type Change = changes.Change
pub type Move = changes.Move
pub type Day = days.Day
pub type Entitlement = days.Entitlement
pub type BusinessDay = days.BusinessDay
pub type Meals = meals.Meals
pub type Deduction = meals.Deduction
pub type Lodging = nights.Lodging
pub type Leg = legs.Leg
pub type Detour = legs.Detour
pub type Held = legs.Held
pub type Extra = extras.Extra
pub type Reason = extras.Reason
pub type Problem = problems.Problem
