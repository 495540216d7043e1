// The terms of `detours_add_nothing`: which trip a real one is compared with.
part of proved

// Whether `direct` is `trip` with its personal stops taken out, and its visits left where they are.
// It has its own tickets, and may leave out whatever was bought, provided or listed on a detour.
// If the employee moved a stop, it has the same plan to hold that stop to.
pub spec fn is_without_detours(direct: Trip, trip: Trip) -> Bool {
  has_same_meals = every date: Date {
    every meal: Meal {
      if direct.actual.any(stop => stop.covers_day(date)) {
        direct.provided_meals.any(one => one.date == date and one.meal == meal)
          == trip.provided_meals.any(one => one.date == date and one.meal == meal)
      }
    }
  }

  has_same_friends = every night: Date {
    if is_business_night(trip, night) {
      direct.nights_with_friends.has(night) == trip.nights_with_friends.has(night)
    }
  }

  direct.actual == trip.actual.filter(stop => stop.purpose == :business)
    and direct.receipts.filter(receipt => is_needed_on(receipt, direct))
      == trip.receipts.filter(receipt => is_needed_on(receipt, direct))
    and has_same_meals
    and has_same_friends
    and (direct.approved.stops == trip.approved.stops
      or every stop in trip.actual { stop.moved_by != :employee })
}

// Whether a room, an expense or a cancellation would have been paid for on the `direct` trip too.
spec fn is_needed_on(receipt: Receipt, direct: Trip) -> Bool {
  is_caused_by_employer(receipt)
    or (receipt.purpose != :personal and match receipt.item.value {
      :lodging(room) => any stop in direct.actual { stop.covers_night(room.night) }
      :expense(expense) => any stop in direct.actual { stop.covers_day(expense.date) }
      :cancellation(_) => true
      :fare(_) | :meal => false
    })
}

spec fn meals_paid(day: Day) -> Int {
  if day.entitlement is :business(business) { business.meals.paid.units } else { 0 }
}

// A flat sum counts as a room.
spec fn room_paid(day: Day) -> Int {
  if day.entitlement is :business(business) and business.lodging is some(lodging) {
    lodging.paid.units
  } else {
    0
  }
}
