// Lemmas for `detours_add_nothing`. Each day and receipt is matched with the same one on the trip
// without the detours.
part of proved

proof fn same_stops(trip: Trip, direct: Trip) {
  require is_without_detours(direct, trip)
  claim every date: Date { direct.is_business_day(date) == trip.is_business_day(date) }
  claim every date: Date {
    is_business_night(direct, date) == is_business_night(trip, date)
  }

  claim every stop in direct.actual { stop.purpose == :business }
}

proof fn filter_keeps_best_room(
  receipt: Receipt,
  receipts: [Receipt],
  night: Date,
  is_kept: fn(Receipt) -> Bool,
) {
  require every one in receipts {
    if is_room_for(one, night) { is_kept(one) }
  }

  claim is_best_room(receipt, receipts.filter(is_kept), night)
    == is_best_room(receipt, receipts, night)
}

proof fn filter_keeps_last_city(city: Str, trip: Trip, date: Date) {
  claim is_last_city(city, trip.actual.filter(stop => stop.purpose == :business), date)
    == is_last_city(city, trip.actual, date)
}

proof fn same_best_rooms(trip: Trip, direct: Trip, night: Date) {
  require is_without_detours(direct, trip), is_business_night(trip, night)
  claim every receipt: Receipt {
    is_best_room(receipt, direct.receipts, night) == is_best_room(receipt, trip.receipts, night)
  } by {
    filter_keeps_best_room(receipt, trip.receipts, night, one => is_needed_on(one, direct))

    // The same goes for `direct`, and the two trips keep the same receipts.
    filter_keeps_best_room(receipt, direct.receipts, night, one => is_needed_on(one, direct))
  }
}

proof fn same_rooms_are_paid_for(trip: Trip, direct: Trip, allowances: Allowances, night: Date) {
  require is_without_detours(direct, trip), trip.is_valid()
  claim pays_for_a_room(direct, allowances, night) == pays_for_a_room(trip, allowances, night)

  stop =
    trip.actual.first_where(one => one.purpose == :business and one.covers_night(night)) else return

  prove every one in direct.actual {
    if one.covers_night(night) { one == stop }
  }
}

proof fn same_meals(trip: Trip, direct: Trip, allowances: Allowances, date: Date) {
  require is_without_detours(direct, trip), trip.is_valid(), trip.is_business_day(date)
  claim every meal: Meal {
    was_provided(meal, direct, allowances, date) == was_provided(meal, trip, allowances, date)
  }

  same_stops(trip, direct)
  prove every night: Date {
    if is_business_night(trip, night) {
      every receipt: Receipt {
        is_best_room(receipt, direct.receipts, night) == is_best_room(receipt, trip.receipts, night)
      }
    }
  } by {
    same_best_rooms(trip, direct, night)
  }

  prove every night: Date {
    pays_for_a_room(direct, allowances, night) == pays_for_a_room(trip, allowances, night)
  } by {
    same_rooms_are_paid_for(trip, direct, allowances, night)
  }
}

proof fn same_room_is_paid(
  lodging: Lodging,
  found: Lodging?,
  trip: Trip,
  direct: Trip,
  allowances: Allowances,
  night: Date,
) {
  require is_without_detours(direct, trip), trip.is_valid()
  require is_right_lodging(lodging, trip, allowances, night),
    is_right_lodging(found, direct, allowances, night)
  claim found is some(plain) and lodging.paid == plain.paid

  same_best_rooms(trip, direct, night)
  stop =
    trip.actual.first_where(one => one.purpose == :business and one.covers_night(night)) else return
  prove every one in trip.actual {
    if one.covers_night(night) { one == stop }
  }

  prove every one in direct.actual {
    if one.covers_night(night) { one == stop }
  }
}

proof fn same_day_is_paid(
  day: Day,
  plain: Day,
  trip: Trip,
  direct: Trip,
  allowances: Allowances,
  splits: SplitDates,
  no_splits: SplitDates,
) {
  require is_without_detours(direct, trip), trip.is_valid(), day.date == plain.date
  require is_right_day(day, trip, allowances, splits),
    is_right_day(plain, direct, allowances, no_splits)
  require every date: Date { not no_splits.has(date) }
  claim room_paid(day) == room_paid(plain)
  claim meals_paid(day) <= meals_paid(plain)
  claim if splits.is_empty() { meals_paid(day) == meals_paid(plain) }

  same_stops(trip, direct)
  :business(business) = day.entitlement else return
  filter_keeps_last_city(business.city, trip, day.date)
  same_meals(trip, direct, allowances, day.date)
  if business.lodging is some(lodging) and plain.entitlement is :business(other) {
    same_room_is_paid(lodging, other.lodging, trip, direct, allowances, day.date)
  }
}

proof fn same_days_are_paid(
  days: [Day],
  plain: [Day],
  trip: Trip,
  direct: Trip,
  allowances: Allowances,
  splits: SplitDates,
  no_splits: SplitDates,
) {
  require is_without_detours(direct, trip), trip.is_valid()
  require are_right_days(days, trip, allowances, splits),
    are_right_days(plain, direct, allowances, no_splits)
  require are_right_splits(no_splits, direct, 0)
  claim days.sum(meals_paid) <= plain.sum(meals_paid)
  claim days.sum(room_paid) == plain.sum(room_paid)
  claim if splits.is_empty() { days.sum(meals_paid) == plain.sum(meals_paid) }

  same_stops(trip, direct)
  nothing_is_split(direct, no_splits)
  dates_rise(days)
  prove every day in days {
    every other in plain {
      if day.date == other.date {
        room_paid(day) == room_paid(other)
          and meals_paid(day) <= meals_paid(other)
          and (not splits.is_empty() or meals_paid(day) == meals_paid(other))
      }
    }
  } by {
    same_day_is_paid(day, other, trip, direct, allowances, splits, no_splits)
  }

  prove every day in days {
    if day.entitlement is :business(_) { plain.any(other => other.date == day.date) }
  }

  prove every other in plain {
    if other.entitlement is :business(_) { days.any(day => other.date == day.date) }
  }

  matched_days_pay_no_more(days, plain, meals_paid, day => epoch_day(day.date))
  matched_days_pay_no_more(days, plain, room_paid, day => epoch_day(day.date))
  matched_days_pay_no_more(plain, days, room_paid, day => epoch_day(day.date))
  if splits.is_empty() {
    matched_days_pay_no_more(plain, days, meals_paid, day => epoch_day(day.date))
  }
}

proof fn only_needed_receipts_are_owed(trip: Trip, direct: Trip) {
  require every date: Date { direct.is_business_day(date) == trip.is_business_day(date) }
  claim trip.receipts.sum(receipt => amount_owed(receipt, trip))
    == trip.receipts
      .filter(receipt => is_needed_on(receipt, direct))
      .sum(receipt => amount_owed(receipt, direct))
}

proof fn same_extras_are_paid(extras: [Extra], plain: [Extra], trip: Trip, direct: Trip) {
  require is_without_detours(direct, trip),
    are_right_extras(extras, trip),
    are_right_extras(plain, direct)
  claim extras.sum(extra => extra.paid.units) == plain.sum(extra => extra.paid.units)

  // Each side pays what's owed for its receipts.
  extras_pay_what_is_owed(extras, trip)
  extras_pay_what_is_owed(plain, direct)

  // Just those that `direct` needs are owed anything, and both sides have the same ones.
  only_needed_receipts_are_owed(trip, direct)
  only_needed_receipts_are_owed(direct, direct)
}

proof fn days_pay_meals_and_rooms(
  days: [Day],
  trip: Trip,
  allowances: Allowances,
  splits: SplitDates,
) {
  require are_right_days(days, trip, allowances, splits)
  claim days.sum(day => day.paid.units) == days.sum(meals_paid) + days.sum(room_paid)
}
