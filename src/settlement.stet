// `settle` takes a trip and the firm's allowances, and says who owes what, and why. It uses no
// files, clock or network. Other projects reach it through travel_advance.stet.
part promises

import json { Json }
import time { Date }
import ./allowances { Allowances }
import ./changes { Change, are_right_changes, changes_between }
import ./days {
  Day, are_right_days, days_list_each_date_once, days_name_each_room_once, days_of, has_allowances,
  has_true_label, pays_split_days_once,
}
import ./extras {
  Extra, are_right_extras, extras_name_each_receipt_once, extras_of, is_caused_by_employer,
}
import ./itinerary { home_id, is_day_away, is_gap_night, is_night_away }
import ./legs { Leg, are_right_legs, has_direct_fares, legs_name_each_fare_once, legs_of }
import ./money { Amount, add_up }
import ./nights { is_business_night }
import ./splits { are_right_splits, split_dates }
import ./trips { Trip, is_acceptable }

// Each receipt is named once: by a day's lodging, by a leg, or in `extras`.
pub data Settlement {
  changes: List<Change>,
  days: List<Day>,
  legs: List<Leg>,
  extras: List<Extra>,
  business_only_cost: Amount,  // The total if each detour and held leg had cost its direct fare.
  employer_pays: Amount,
  advance: Amount,
  balance: Balance,
}

pub Settlement is Json

pub data Balance { owed_by: Debtor, amount: Amount }
pub type Debtor = employer | employee | nobody

fn balance_of(employer_pays: Amount, advance: Amount) -> Balance {
  if employer_pays > advance {
    return Balance { owed_by: :employer, amount: employer_pays - advance }
  }

  if employer_pays < advance {
    return Balance { owed_by: :employee, amount: advance - employer_pays }
  }

  Balance { owed_by: :nobody, amount: 0 }
}

// Fails with a Problem if the input has a mistake, or leaves something out. The claims are grouped
// by the rules in NOTES.md. Their terms are in promises.stet, or in the module of their subject.
pub fn settle(trip: Trip, allowances: Allowances) -> Settlement uses nothing {
  // WHICH TRIPS ARE SETTLED
  // One with a mistake never is. Any other is, unless a price is missing or its amounts are too
  // large to add up.
  claim never panics
  claim if succeeds { is_acceptable(trip) }
  claim if is_acceptable(trip) and has_allowances(trip, allowances) and has_direct_fares(trip) {
    succeeds or fails :too_large
  }

  // The checks change no amount, so what's proved or tested of `work_out` is true of `settle` too.
  claim if succeeds {
    work_out(trip, allowances) returns worked_out and result == worked_out
  }

  // EVERY DATE IS ACCOUNTED FOR
  // Whoever signs it off sees each way in which the trip differs from the plan, and each date that
  // the traveler was away, once and with a true label.
  claim if succeeds {
    are_right_changes(result.changes, trip.approved.stops, trip.actual)
  }

  claim if succeeds {
    every date: Date {
      if is_day_away(trip.actual, date) { result.days.count(day => day.date == date) == 1 }
    }
  } by {
    days_list_each_date_once(result.days, date)
  }

  claim if succeeds { have_true_labels(result.days, trip) }
  claim if succeeds { hides_no_night(trip) }

  // ONE ALLOWANCE A NIGHT, AND ONE DEDUCTION A MEAL
  claim if succeeds {
    are_right_days(result.days, trip, allowances, split_dates(trip))
  }

  claim if succeeds { loses_no_room_on_the_way(trip) }
  claim if succeeds { lose_no_provided_meal(result.days, trip) }
  claim if succeeds { pay_just_the_nights_with_friends(result.days, trip) }
  claim if succeeds {
    pay_whole_flat_sums_unless_held(result.days, trip, allowances)
  }

  // A SPLIT DAY IS PAID ONCE
  claim if succeeds {
    split_dates(trip) returns _ and are_right_splits(split_dates(trip), trip, 0)
  }

  claim if succeeds { pays_split_days_once(result.days) }

  // DETOURS COST THE EMPLOYER NOTHING
  // A detour's fares are capped. The two totals share their days and other receipts, so it's
  // proved.stet that compares those with a trip that has no detour.
  claim if succeeds { are_right_legs(result.legs, trip) }
  claim if succeeds { result.employer_pays <= result.business_only_cost }
  claim if succeeds { has_one_ticket_home_if_a_gap(trip) }
  claim if succeeds { repay_nothing_personal(result.extras, trip) }

  // THE EMPLOYER PAYS FOR ITS CHANGES
  claim if succeeds { repay_employers_cancellations(result.extras, trip) }
  claim if succeeds { settle_third_parties_by_purpose(result.extras, trip) }

  // EACH RECEIPT COUNTS ONCE
  // One that's on no leg or night gets one ruling, with a true reason.
  claim if succeeds { are_right_extras(result.extras, trip) }
  claim if succeeds {
    every receipt in trip.receipts { result.times_named(receipt.id) == 1 }
  } by {
    days_name_each_room_once(result.days, trip, allowances, split_dates(trip), receipt)
    legs_name_each_fare_once(result.legs, trip, receipt)
    extras_name_each_receipt_once(result.extras, trip, receipt)
  }

  // THE BALANCE IS EXACT
  claim if succeeds { totals_add_up(result) }
  claim if succeeds { result.advance == trip.advance }
  claim if succeeds {
    squares_up(result.balance, trip.advance, result.employer_pays)
  }

  trip.check()
  work_out(trip, allowances)
}

// The arithmetic of `settle`, without its checks. It also prices trips that nobody made or handed
// in, such as one with its detours taken out, so that a real trip can be compared with them.
pub fn work_out(trip: Trip, allowances: Allowances) -> Settlement uses nothing {
  claim if has_allowances(trip, allowances) and has_direct_fares(trip) {
    succeeds or fails :too_large
  }

  claim if succeeds and trip.is_valid() {
    split_dates(trip) returns _
      and are_right_splits(split_dates(trip), trip, 0)
      and are_right_days(result.days, trip, allowances, split_dates(trip))
      and are_right_legs(result.legs, trip)
      and are_right_extras(result.extras, trip)
  }

  claim if succeeds { totals_add_up(result) }
  claim if succeeds { result.employer_pays <= result.business_only_cost }

  days = days_of(trip, allowances)
  legs = legs_of(trip)
  extras = extras_of(trip)

  for_days = add_up(days.map(day => day.paid))
  for_extras = add_up(extras.map(extra => extra.paid))
  for_legs = add_up(legs.map(leg => leg.paid))
  for_direct_legs = add_up(legs.map(leg => leg.business_only_cost()))

  // Each of these is the sum of its lines, which the claim on the totals is about.
  prove for_days == days.sum(day => day.paid) and for_extras == extras.sum(extra => extra.paid)
  prove for_legs == legs.sum(leg => leg.paid)
  prove for_direct_legs == legs.sum(leg => leg.business_only_cost())
  prove for_legs <= for_direct_legs

  employer_pays = add_up([for_days, for_extras, for_legs])
  Settlement {
    changes: changes_between(trip.approved.stops, trip.actual),
    days,
    legs,
    extras,
    business_only_cost: add_up([for_days, for_extras, for_direct_legs]),
    employer_pays,
    advance: trip.advance,
    balance: balance_of(employer_pays, trip.advance),
  }
}
