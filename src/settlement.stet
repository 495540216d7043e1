// `settle` takes a trip and the firm's allowances, and says who owes what, and why. It uses no
// files, clock or network. Other projects reach it through travel_advance.stet.
import json { Json }
import time { Date }
import ./allowances { Allowances }
import ./changes { Change, are_right_changes, changes_between }
import ./days {
  Day, are_right_days, days_list_each_date_once, days_name_each_room_once, days_of, has_allowances,
  has_true_label, pays_split_days_once,
}
import ./extras {
  Extra, are_right_extras, extras_name_each_receipt_once, extras_of, is_caused_by_employer,
}
import ./itinerary { home_id, is_day_away, is_gap_night, is_night_away }
import ./legs { Leg, are_right_legs, has_direct_fares, legs_name_each_fare_once, legs_of }
import ./money { Amount, add_up }
import ./nights { is_business_night }
import ./splits { are_right_splits, split_dates }
import ./trips { Trip, is_acceptable }

// Each receipt is named once: by a day's lodging, by a leg, or in `extras`.
pub data Settlement {
  changes: List<Change>,
  days: List<Day>,
  legs: List<Leg>,
  extras: List<Extra>,
  business_only_cost: Amount,  // The total if each detour and held leg had cost its direct fare.
  employer_pays: Amount,
  advance: Amount,
  balance: Balance,
}

pub Settlement is Json

// The number of lines that name the receipt with this id.
pub spec fn Settlement.times_named(self, id: Text) -> Int {
  @days.count(day => day.names_room(id))
    + @legs.sum(leg => leg.receipts.count_of(id))
    + @extras.count(extra => extra.receipt == id)
}

pub data Balance { owed_by: Debtor, amount: Amount }
pub type Debtor = employer | employee | nobody

fn balance_of(employer_pays: Amount, advance: Amount) -> Balance {
  if employer_pays > advance {
    return Balance { owed_by: :employer, amount: employer_pays - advance }
  }

  if employer_pays < advance {
    return Balance { owed_by: :employee, amount: advance - employer_pays }
  }

  Balance { owed_by: :nobody, amount: 0 }
}

// Fails with a Problem if the input has a mistake, or leaves something out.
pub fn settle(trip: Trip, allowances: Allowances) -> Settlement uses nothing {
  claim never panics

  // A trip with a mistake or an omission is never settled.
  claim if succeeds { is_acceptable(trip) }

  // Any other is settled, unless a price is missing or its amounts are too large to add up.
  claim if is_acceptable(trip) and has_allowances(trip, allowances) and has_direct_fares(trip) {
    succeeds or fails :too_large
  }

  // The checks change no amount, so what's proved or tested of `work_out` is true of `settle` too.
  claim if succeeds {
    work_out(trip, allowances) returns worked_out and result == worked_out
  }

  // Whoever signs it off sees the advance, and each way in which the trip differs from the plan.
  claim if succeeds { result.advance == trip.advance }
  claim if succeeds {
    are_right_changes(result.changes, trip.approved.stops, trip.actual)
  }

  // They also see each date that the traveler was away, once, and no date has a false label.
  claim if succeeds {
    every date: Date {
      if is_day_away(trip.actual, date) { result.days.count(day => day.date == date) == 1 }
    }
  } by {
    days_list_each_date_once(result.days, date)
  }

  claim if succeeds {
    every day in result.days { has_true_label(day, trip) }
  }

  // Every night away is accounted for, so no detour hides in one that nobody approved.
  claim if succeeds {
    every night: Date {
      if is_night_away(trip.actual, night) {
        trip.actual.any(stop => stop.covers_night(night))
          or is_gap_night(trip.approved.stops, night)
      }
    }
  }

  // Nobody loses a room on the way for want of a stop.
  claim if succeeds {
    every receipt in trip.receipts {
      if receipt.item.value is :lodging(room) and is_night_away(trip.actual, room.night) {
        receipt.purpose == :personal or trip.actual.any(stop => stop.covers_night(room.night))
      }
    }
  }

  // Where the plan lets the traveler go home in mid-trip, at most one ticket says `home`. So the
  // last leg never has both its own ticket home and an earlier one.
  claim if succeeds and any night: Date { is_gap_night(trip.approved.stops, night) } {
    trip.receipts.count(
      receipt => receipt.purpose != :personal
        and receipt.item.value is :fare(ticket)
        and ticket.to == home_id
    ) <= 1
  }

  // No provided meal is lost. Its date is listed, so it's deducted if that day earns any meals.
  claim if succeeds {
    every provided in trip.provided_meals { result.days.any(day => day.date == provided.date) }
  }

  // No night has two lodging allowances, and no meal is deducted twice.
  claim if succeeds {
    are_right_days(result.days, trip, allowances, split_dates(trip))
  }

  // A flat sum is paid for each listed night on business, and for no other.
  claim if succeeds {
    every night: Date {
      result.days.any(day => day.date == night and day.flat_sum() is not none)
        == (trip.nights_with_friends.has(night) and is_business_night(trip, night))
    }
  }

  // It's the whole sum of that night's city, unless the employee moved the stop and its approved
  // room would have earned less.
  claim if succeeds {
    every day in result.days {
      if day.flat_sum() is some(paid) {
        any stop in trip.actual {
          stop.covers_night(day.date)
            and allowances.get(stop.city) is some(allowance)
            and allowance.with_friends is some(sum)
            and (paid == sum
              or (paid < sum and stop.moved_by == :employee and any planned in trip.approved.stops {
                stop.is_part_of(planned)
                  and planned.room_rate is some(rate)
                  and paid == min(rate, allowance.lodging)
              }))
        }
      }
    }
  }

  // Just the days that a detour split are counted as one, and each is paid exactly once.
  claim if succeeds {
    split_dates(trip) returns _ and are_right_splits(split_dates(trip), trip, 0)
  }

  claim if succeeds { pays_split_days_once(result.days) }

  // A detour's fares are capped. The two totals share their days and other receipts, so it's
  // proved.stet that compares those with a trip that has no detour.
  claim if succeeds { are_right_legs(result.legs, trip) }
  claim if succeeds { result.employer_pays <= result.business_only_cost }

  // Each other receipt gets one ruling, with a true reason.
  claim if succeeds { are_right_extras(result.extras, trip) }

  // No receipt is repaid twice, and none is dropped.
  claim if succeeds {
    every receipt in trip.receipts { result.times_named(receipt.id) == 1 }
  } by {
    days_name_each_room_once(result.days, trip, allowances, split_dates(trip), receipt)
    legs_name_each_fare_once(result.legs, trip, receipt)
    extras_name_each_receipt_once(result.extras, trip, receipt)
  }

  // A cancellation that the employer caused is repaid in full.
  claim if succeeds {
    every receipt in trip.receipts {
      if is_caused_by_employer(receipt) {
        result.extras.any(extra => extra.receipt == receipt.id and extra.paid == receipt.amount)
      }
    }
  }

  // One that a third party caused falls on whoever it's stated to be for, and never by a guess.
  claim if succeeds {
    every receipt in trip.receipts {
      if receipt.item.value is :cancellation(one) and one.caused_by == :third_party {
        receipt.purpose is some(stated) and any extra in result.extras {
          extra.receipt == receipt.id
            and extra.paid == (if stated == :business { receipt.amount } else { 0 })
        }
      }
    }
  }

  // Nothing personal is repaid, unless the employer caused its cancellation.
  claim if succeeds {
    every extra in result.extras {
      any receipt in trip.receipts {
        is_due = receipt.purpose != :personal or is_caused_by_employer(receipt)
        receipt.id == extra.receipt and extra.paid <= (if is_due { receipt.amount } else { 0 })
      }
    }
  }

  // The totals are the sums of their lines, so no cap takes back part of a line.
  claim if succeeds {
    besides_fares = result.days.sum(day => day.paid) + result.extras.sum(extra => extra.paid)
    result.employer_pays == besides_fares + result.legs.sum(leg => leg.paid)
      and result.business_only_cost
        == besides_fares + result.legs.sum(leg => leg.business_only_cost())
  }

  // Once the balance is paid, the employee has had exactly what the employer pays.
  claim if succeeds {
    amount = result.balance.amount
    match result.balance.owed_by {
      :employer => amount > 0 and trip.advance + amount == result.employer_pays
      :employee => amount > 0 and trip.advance - amount == result.employer_pays
      :nobody => amount == 0 and trip.advance == result.employer_pays
    }
  }

  trip.check()
  work_out(trip, allowances)
}

// The arithmetic of `settle`, without its checks. It also prices trips that nobody made or handed
// in, such as one with its detours taken out, so that a real trip can be compared with them.
pub fn work_out(trip: Trip, allowances: Allowances) -> Settlement uses nothing {
  claim if has_allowances(trip, allowances) and has_direct_fares(trip) {
    succeeds or fails :too_large
  }

  claim if succeeds and trip.is_valid() {
    split_dates(trip) returns _
      and are_right_splits(split_dates(trip), trip, 0)
      and are_right_days(result.days, trip, allowances, split_dates(trip))
      and are_right_legs(result.legs, trip)
      and are_right_extras(result.extras, trip)
  }

  claim if succeeds {
    besides_fares = result.days.sum(day => day.paid) + result.extras.sum(extra => extra.paid)
    result.employer_pays == besides_fares + result.legs.sum(leg => leg.paid)
      and result.business_only_cost
        == besides_fares + result.legs.sum(leg => leg.business_only_cost())
  }

  claim if succeeds { result.employer_pays <= result.business_only_cost }

  days = days_of(trip, allowances)
  legs = legs_of(trip)
  extras = extras_of(trip)

  for_days = add_up(days.map(day => day.paid))
  for_extras = add_up(extras.map(extra => extra.paid))
  for_legs = add_up(legs.map(leg => leg.paid))
  for_direct_legs = add_up(legs.map(leg => leg.business_only_cost()))
  prove for_legs <= for_direct_legs
  employer_pays = add_up([for_days, for_extras, for_legs])
  Settlement {
    changes: changes_between(trip.approved.stops, trip.actual),
    days,
    legs,
    extras,
    business_only_cost: add_up([for_days, for_extras, for_direct_legs]),
    employer_pays,
    advance: trip.advance,
    balance: balance_of(employer_pays, trip.advance),
  }
}
