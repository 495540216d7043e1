// What `settle` promises, in the order of its claims. Most of these rule out a harm in words of
// their own, so they still catch it if a rule and its code share a slip. Nothing here is built.
part of settlement

spec fn have_true_labels(days: [Day], trip: Trip) -> Bool {
  every day in days { has_true_label(day, trip) }
}

// Every night away is accounted for, so no detour hides in one that nobody approved.
spec fn hides_no_night(trip: Trip) -> Bool {
  every night: Date {
    if is_night_away(trip.actual, night) {
      trip.actual.any(stop => stop.covers_night(night)) or is_gap_night(trip.approved.stops, night)
    }
  }
}

// Nobody loses a room on the way for want of a stop.
spec fn loses_no_room_on_the_way(trip: Trip) -> Bool {
  every receipt in trip.receipts {
    if receipt.item.value is :lodging(room) and is_night_away(trip.actual, room.night) {
      receipt.purpose == :personal or trip.actual.any(stop => stop.covers_night(room.night))
    }
  }
}

// Each provided meal's date is listed, so it's deducted if that day earns any meals.
spec fn lose_no_provided_meal(days: [Day], trip: Trip) -> Bool {
  every provided in trip.provided_meals { days.any(day => day.date == provided.date) }
}

// A flat sum is paid for each listed night on business, and for no other.
spec fn pay_just_the_nights_with_friends(days: [Day], trip: Trip) -> Bool {
  every night: Date {
    days.any(day => day.date == night and day.flat_sum() is not none)
      == (trip.nights_with_friends.has(night) and is_business_night(trip, night))
  }
}

// It's the whole sum of that night's city, unless the employee moved the stop and its approved room
// would have earned less.
spec fn pay_whole_flat_sums_unless_held(days: [Day], trip: Trip, allowances: Allowances) -> Bool {
  every day in days {
    if day.flat_sum() is some(paid) {
      any stop in trip.actual {
        stop.covers_night(day.date)
          and allowances.get(stop.city) is some(allowance)
          and allowance.with_friends is some(sum)
          and (paid == sum
            or (paid < sum and stop.moved_by == :employee and any planned in trip.approved.stops {
              stop.is_part_of(planned)
                and planned.room_rate is some(rate)
                and paid == min(rate, allowance.lodging)
            }))
      }
    }
  }
}

// Where the plan lets the traveler go home in mid-trip, at most one ticket says `home`. So the last
// leg never has both its own ticket home and an earlier one.
spec fn has_one_ticket_home_if_a_gap(trip: Trip) -> Bool {
  tickets_home = trip.receipts.count(
    receipt => receipt.purpose != :personal
      and receipt.item.value is :fare(ticket)
      and ticket.to == home_id
  )
  tickets_home <= 1 or every night: Date { not is_gap_night(trip.approved.stops, night) }
}

// Nothing personal is repaid, unless the employer caused its cancellation.
spec fn repay_nothing_personal(extras: [Extra], trip: Trip) -> Bool {
  every extra in extras {
    any receipt in trip.receipts {
      is_due = receipt.purpose != :personal or is_caused_by_employer(receipt)
      receipt.id == extra.receipt and extra.paid <= (if is_due { receipt.amount } else { 0 })
    }
  }
}

// A cancellation that the employer caused is repaid in full.
spec fn repay_employers_cancellations(extras: [Extra], trip: Trip) -> Bool {
  every receipt in trip.receipts {
    if is_caused_by_employer(receipt) {
      extras.any(extra => extra.receipt == receipt.id and extra.paid == receipt.amount)
    }
  }
}

// One that a third party caused falls on whoever it's stated to be for, and never by a guess.
spec fn settle_third_parties_by_purpose(extras: [Extra], trip: Trip) -> Bool {
  every receipt in trip.receipts {
    if receipt.item.value is :cancellation(one) and one.caused_by == :third_party {
      receipt.purpose is some(stated) and any extra in extras {
        extra.receipt == receipt.id
          and extra.paid == (if stated == :business { receipt.amount } else { 0 })
      }
    }
  }
}

// The number of lines that name the receipt with this id.
pub spec fn Settlement.times_named(self, id: Text) -> Int {
  @days.count(day => day.names_room(id))
    + @legs.sum(leg => leg.receipts.count_of(id))
    + @extras.count(extra => extra.receipt == id)
}

// The totals are the sums of their lines, so no cap takes back part of a line.
spec fn totals_add_up(settled: Settlement) -> Bool {
  besides_fares = settled.days.sum(day => day.paid) + settled.extras.sum(extra => extra.paid)
  settled.employer_pays == besides_fares + settled.legs.sum(leg => leg.paid)
    and settled.business_only_cost
      == besides_fares + settled.legs.sum(leg => leg.business_only_cost())
}

// Once the balance is paid, the employee has had exactly what the employer pays.
spec fn squares_up(balance: Balance, advance: Amount, employer_pays: Amount) -> Bool {
  match balance.owed_by {
    :employer => balance.amount > 0 and advance + balance.amount == employer_pays
    :employee => balance.amount > 0 and advance - balance.amount == employer_pays
    :nobody => balance.amount == 0 and advance == employer_pays
  }
}
