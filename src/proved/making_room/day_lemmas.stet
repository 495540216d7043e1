// Lemmas about days, for `making_room_adds_nothing`. Each real day that pays anything is matched
// with the approved date that moved to it, along with the day's last visit.
part of proved

spec fn parts_are_in_order(parts: [Part], count: Int) -> Bool {
  every j, later in parts {
    every i in 0..j {
      if j < count { parts[i].leave <= later.arrive }
    }
  }
}

proof fn parts_rise(plan: [Stop], parts: [Part], count: Int) {
  require are_in_order(plan), is_cut_into(plan, parts), count <= parts.size
  claim parts_are_in_order(parts, count)
  decreases count

  if count < 2 { return }
  parts_rise(plan, parts, count - 1)
}

// What the lemmas below need to know of the real trip.
spec fn are_days_comparable(trip: Trip, parts: [Part], splits: SplitDates) -> Bool {
  trip.is_valid()
    and has_sound_moves(trip)
    and only_makes_room(trip, parts)
    and parts_are_in_order(parts, parts.size)
    and are_right_splits(splits, trip, 0)
}

spec fn paid_on(date: Date, splits: SplitDates) -> Date { splits.get(date) else date }

// Whether visit number `k` is the last one that covers a real date.
spec fn is_last_visit(k: Int, trip: Trip, date: Date) -> Bool {
  visits = visits_in(trip.actual)
  0 <= k < visits.size
    and trip.actual[visits[k]].covers_day(date)
    and every j in k + 1..visits.size { not trip.actual[visits[j]].covers_day(date) }
}

// It's -1 on a date with no visit.
spec fn last_visit(trip: Trip, date: Date) -> Int {
  opaque

  claim if trip.is_business_day(date) { is_last_visit(result, trip, date) }

  visits_in(trip.actual).find_last_where(at => trip.actual[at].covers_day(date)) else -1
}

spec fn approved_date(trip: Trip, parts: [Part], date: Date) -> Date {
  opaque

  claim if only_makes_room(trip, parts) and trip.is_business_day(date) {
    moved_with(last_visit(trip, date), trip, parts, result, date)
  }

  k = last_visit(trip, date)
  part = parts.get(k) else return date
  at = visits_in(trip.actual).get(k) else return date
  date_of_epoch_day(epoch_day(part.arrive) + epoch_day(date) - epoch_day(trip.actual[at].arrive))
}

// Up to part number `k`, its visit covers at least as many dates as were approved.
proof fn earlier_parts_cover_their_dates(trip: Trip, parts: [Part], k: Int) {
  require are_in_order(trip.actual), only_makes_room(trip, parts), 0 <= k < parts.size
  claim trip.approved.stops.get(parts[k].visit) is some(planned)
    and dates_covered(planned, trip.actual, visits_in(trip.actual)[k] + 1)
      > days_between(planned.arrive, parts[k].leave)
  decreases k

  visits = visits_in(trip.actual)
  planned = trip.approved.stops[parts[k].visit]
  if k > 0 and parts[k - 1].visit == parts[k].visit {
    earlier_parts_cover_their_dates(trip, parts, k - 1)
    part_adds_its_dates(planned, trip.actual, visits[k - 1] + 1, visits[k])
  } else {
    part_adds_its_dates(planned, trip.actual, 0, visits[k])
  }
}

// After it, the visit adds a date for each approved night that's left.
proof fn later_parts_cover_their_dates(trip: Trip, parts: [Part], k: Int) {
  require are_in_order(trip.actual), only_makes_room(trip, parts), 0 <= k < parts.size
  claim trip.approved.stops.get(parts[k].visit) is some(planned)
    and dates_covered(planned, trip.actual, trip.actual.size)
      >= dates_covered(planned, trip.actual, visits_in(trip.actual)[k] + 1)
        + days_between(parts[k].leave, planned.leave)
  decreases parts.size - k

  visits = visits_in(trip.actual)
  planned = trip.approved.stops[parts[k].visit]
  if k + 1 < parts.size and parts[k + 1].visit == parts[k].visit {
    later_parts_cover_their_dates(trip, parts, k + 1)
    part_adds_its_dates(planned, trip.actual, visits[k] + 1, visits[k + 1])
  } else {
    dates_covered_grow(planned, trip.actual, visits[k] + 1, trip.actual.size)
  }
}

// A visit that keeps all of its nights, and takes one off between two parts, covers an extra date.
proof fn night_off_takes_an_extra_date(trip: Trip, parts: [Part], k: Int) {
  require are_in_order(trip.actual), only_makes_room(trip, parts), 0 <= k, k + 1 < parts.size
  require parts[k].visit == parts[k + 1].visit
  require trip.actual[visits_in(trip.actual)[k]].leave
    < trip.actual[visits_in(trip.actual)[k + 1]].arrive
  claim trip.approved.stops.get(parts[k].visit) is some(planned)
    and not takes_no_more_dates(planned, trip.actual)

  visits = visits_in(trip.actual)
  earlier_parts_cover_their_dates(trip, parts, k)
  prove every at in visits[k] + 1..visits[k + 1] { trip.actual[at].purpose == :personal }
  part_adds_its_dates(
    trip.approved.stops[parts[k].visit],
    trip.actual,
    visits[k] + 1,
    visits[k + 1],
  )
  later_parts_cover_their_dates(trip, parts, k + 1)
}

// Two parts in a row that were approved to share a day either still do, or that day is split.
proof fn shared_day_is_kept_or_split(
  trip: Trip,
  parts: [Part],
  splits: SplitDates,
  k: Int,
  first: Stop,
  second: Stop,
) {
  require are_days_comparable(trip, parts, splits), 0 <= k, k + 1 < parts.size
  require parts[k].leave == parts[k + 1].arrive
  require first == trip.actual[visits_in(trip.actual)[k]],
    second == trip.actual[visits_in(trip.actual)[k + 1]]
  claim first.leave == second.arrive or splits.get(first.leave) == paid_on(second.arrive, splits)

  if first.leave == second.arrive { return }
  visits = visits_in(trip.actual)
  first_planned = trip.approved.stops[parts[k].visit]
  second_planned = trip.approved.stops[parts[k + 1].visit]
  prove first.leave < second.arrive
  prove every at in visits[k] + 1..visits[k + 1] { trip.actual[at].purpose == :personal }
  prove first_planned.covers_day(parts[k].leave) and second_planned.covers_day(parts[k].leave)
  prove first.covers_day(first.arrive)
    and first.covers_day(first.leave)
    and second.covers_day(second.arrive)
    and second.covers_day(second.leave)

  // One of them moved, so it says `employee`, or it's a whole visit and has left its approved
  // dates.
  prove first.moved_by == :employee
    or second.moved_by == :employee
    or (first.moved_by is none
      and not (first_planned.covers_day(first.arrive) and first_planned.covers_day(first.leave)))
    or (second.moved_by is none
      and not (second_planned.covers_day(second.arrive)
        and second_planned.covers_day(second.leave)))
  if parts[k].visit == parts[k + 1].visit { night_off_takes_an_extra_date(trip, parts, k) }
  prove second.is_part_of(first_planned) == (parts[k].visit == parts[k + 1].visit)
  prove is_split_between(trip, visits[k], visits[k + 1])
}

// Wherever the visits of one approved date took it, it's paid on one real date.
proof fn one_date_pays(
  trip: Trip,
  parts: [Part],
  splits: SplitDates,
  j: Int,
  k: Int,
  approved: Date,
  earlier: Date,
  later: Date,
) {
  require are_days_comparable(trip, parts, splits), j <= k
  require moved_with(j, trip, parts, approved, earlier), moved_with(k, trip, parts, approved, later)
  claim paid_on(earlier, splits) == paid_on(later, splits)
  decreases k - j

  if j == k { return }
  visits = visits_in(trip.actual)
  first = trip.actual[visits[j]]
  second = trip.actual[visits[j + 1]]
  prove parts[j].leave == approved and parts[j + 1].arrive == approved
  prove first.leave == earlier
  shared_day_is_kept_or_split(trip, parts, splits, j, first, second)
  one_date_pays(trip, parts, splits, j + 1, k, approved, second.arrive, later)
}

// On a date that pays its own meals, the last visit was also the last on its approved date.
proof fn last_visit_was_last(trip: Trip, parts: [Part], splits: SplitDates, date: Date) {
  require are_days_comparable(trip, parts, splits), trip.is_business_day(date), not splits.has(date)
  claim every j, part in parts {
    if j > last_visit(trip, date) { approved_date(trip, parts, date) < part.arrive }
  }

  k = last_visit(trip, date)
  visits = visits_in(trip.actual)
  prove moved_with(k, trip, parts, approved_date(trip, parts, date), date)
  if k + 1 < parts.size and parts[k + 1].arrive <= approved_date(trip, parts, date) {
    prove parts[k].leave == approved_date(trip, parts, date)
      and parts[k + 1].arrive == parts[k].leave
    shared_day_is_kept_or_split(
      trip,
      parts,
      splits,
      k,
      trip.actual[visits[k]],
      trip.actual[visits[k + 1]],
    )
    prove trip.actual[visits[k + 1]].covers_day(date)
  }
}

proof fn approved_dates_rise(
  trip: Trip,
  parts: [Part],
  splits: SplitDates,
  earlier: Date,
  later: Date,
) {
  require are_days_comparable(trip, parts, splits), earlier < later, not splits.has(earlier)
  require trip.is_business_day(earlier), trip.is_business_day(later)
  claim approved_date(trip, parts, earlier) < approved_date(trip, parts, later)

  last_visit_was_last(trip, parts, splits, earlier)
  prove last_visit(trip, earlier) <= last_visit(trip, later)
}

proof fn same_city(
  trip: Trip,
  parts: [Part],
  splits: SplitDates,
  date: Date,
  city: Str,
  approved_city: Str,
) {
  require are_days_comparable(trip, parts, splits), trip.is_business_day(date), not splits.has(date)
  require is_last_city(city, trip.actual, date)
  require is_last_city(approved_city, trip.approved.stops, approved_date(trip, parts, date))
  claim city == approved_city

  last_visit_was_last(trip, parts, splits, date)
  k = last_visit(trip, date)
  prove city == trip.actual[visits_in(trip.actual)[k]].city
  approved = approved_date(trip, parts, date)
  plan = trip.approved.stops
  visit = parts[k].visit
  prove moved_with(k, trip, parts, approved, date)
  prove plan[visit].covers_day(approved)
  prove k + 1 == parts.size or approved < parts[k + 1].arrive
  prove visit + 1 == plan.size or approved < plan[visit + 1].arrive
  prove every j in visit + 1..plan.size { approved < plan[j].arrive }
}

proof fn provided_meal_is_deducted(
  trip: Trip,
  parts: [Part],
  as_approved: Trip,
  allowances: Allowances,
  splits: SplitDates,
  date: Date,
  meal: Meal,
) {
  require are_days_comparable(trip, parts, splits), trip.is_business_day(date), not splits.has(date)
  require as_approved.actual == trip.approved.stops,
    takes_meals_along(trip, parts, as_approved, allowances)
  require was_provided(meal, as_approved, allowances, approved_date(trip, parts, date))
  claim is_deducted(meal, trip, allowances, splits, date)

  approved = approved_date(trip, parts, date)
  last_visit_was_last(trip, parts, splits, date)
  prove moved_with(last_visit(trip, date), trip, parts, approved, date)
  prove trip.approved.stops[parts[last_visit(trip, date)].visit].covers_day(approved)
  prove as_approved.is_business_day(approved)
  prove every j in 0..parts.size {
    every real: Date {
      if moved_with(j, trip, parts, approved, real) { paid_on(real, splits) == date }
    }
  } by {
    one_date_pays(trip, parts, splits, j, last_visit(trip, date), approved, real, date)
  }

  prove any real: Date {
    paid_on(real, splits) == date and was_provided(meal, trip, allowances, real)
  }
}

proof fn moved_room_is_no_dearer(
  lodging: Lodging,
  found: Lodging?,
  trip: Trip,
  parts: [Part],
  as_approved: Trip,
  allowances: Allowances,
  date: Date,
) {
  require trip.is_valid(), only_makes_room(trip, parts), as_approved.actual == trip.approved.stops
  require has_sound_moves(trip)
  require takes_friends_along(trip, parts, as_approved, allowances)
  require takes_rooms_along(trip, parts, as_approved),
    is_right_lodging(lodging, trip, allowances, date)
  require is_right_lodging(found, as_approved, allowances, approved_date(trip, parts, date))
  claim found is some(plain) and lodging.paid <= plain.paid

  k = last_visit(trip, date)
  approved = approved_date(trip, parts, date)
  visit = trip.actual[visits_in(trip.actual)[k]]
  prove moved_with(k, trip, parts, approved, date)
  prove every stop in trip.actual {
    if stop.purpose == :business and stop.covers_night(date) { stop == visit }
  }

  planned = trip.approved.stops[parts[k].visit]
  prove approved < parts[k].leave
  prove every stop in as_approved.actual {
    if stop.covers_night(approved) { stop == planned }
  }

  prove found is some(plain) and lodging.allowance == plain.allowance
  prove found is some(plain) and plain.room_rate is none

  // However dear the real room was, the rate caps it.
  rate = rate_if_moved(k, trip, parts)
  prove if rate is some(limit) { lodging.paid <= limit }
  if lodging.with_friends { return }
  prove found is some(plain) and min(lodging.billed, rate else lodging.billed) <= plain.billed
}

proof fn earlier_date_pays_nothing(
  day: Day,
  trip: Trip,
  allowances: Allowances,
  splits: SplitDates,
) {
  require trip.is_valid(),
    are_right_splits(splits, trip, 0),
    is_right_day(day, trip, allowances, splits)
  claim if day.paid > 0 { trip.is_business_day(day.date) and not splits.has(day.date) }
}

proof fn moved_day_pays_no_more(
  day: Day,
  plain: Day,
  trip: Trip,
  parts: [Part],
  as_approved: Trip,
  allowances: Allowances,
  splits: SplitDates,
  no_splits: SplitDates,
) {
  require are_days_comparable(trip, parts, splits), as_approved.actual == trip.approved.stops
  require takes_meals_along(trip, parts, as_approved, allowances),
    takes_rooms_along(trip, parts, as_approved)
  require takes_friends_along(trip, parts, as_approved, allowances)
  require trip.is_business_day(day.date),
    not splits.has(day.date),
    plain.date == approved_date(trip, parts, day.date)
  require is_right_day(day, trip, allowances, splits),
    is_right_day(plain, as_approved, allowances, no_splits)
  require every date: Date { not no_splits.has(date) }
  claim day.paid <= plain.paid

  :business(real) = day.entitlement else return
  :business(approved) = plain.entitlement else return
  same_city(trip, parts, splits, day.date, real.city, approved.city)
  prove every meal: Meal {
    if was_provided(meal, as_approved, allowances, plain.date) {
      is_deducted(meal, trip, allowances, splits, day.date)
    }
  } by {
    provided_meal_is_deducted(trip, parts, as_approved, allowances, splits, day.date, meal)
  }

  if allowances.get(real.city) is some(allowance) {
    had = meals_had(trip, allowances, splits, day.date)
    had_as_approved = meals_had(as_approved, allowances, no_splits, plain.date)
    prove every meal: Meal {
      if had_as_approved.has(meal) { had.has(meal) }
    }
  }

  if real.lodging is some(lodging) {
    moved_room_is_no_dearer(
      lodging, approved.lodging, trip, parts, as_approved, allowances, day.date,
    )
  }
}

proof fn moved_days_pay_no_more(
  days: [Day],
  plain: [Day],
  trip: Trip,
  parts: [Part],
  as_approved: Trip,
  allowances: Allowances,
  splits: SplitDates,
  no_splits: SplitDates,
) {
  require are_days_comparable(trip, parts, splits), as_approved.actual == trip.approved.stops
  require takes_meals_along(trip, parts, as_approved, allowances),
    takes_rooms_along(trip, parts, as_approved)
  require takes_friends_along(trip, parts, as_approved, allowances)
  require are_right_days(days, trip, allowances, splits),
    are_right_days(plain, as_approved, allowances, no_splits)
  require every date: Date { not no_splits.has(date) }
  claim days.sum(day => day.paid.units) <= plain.sum(day => day.paid.units)

  dates_rise(days)
  prove every day in days {
    if day.paid > 0 { trip.is_business_day(day.date) and not splits.has(day.date) }
  } by {
    earlier_date_pays_nothing(day, trip, allowances, splits)
  }

  prove every j in 0..days.size {
    every i in 0..j {
      if days[i].paid > 0 and days[j].paid > 0 {
        approved_date(trip, parts, days[i].date) < approved_date(trip, parts, days[j].date)
      }
    }
  } by {
    approved_dates_rise(trip, parts, splits, days[i].date, days[j].date)
  }

  prove every day in days {
    if day.paid > 0 {
      any other in plain {
        other.date == approved_date(trip, parts, day.date) and day.paid <= other.paid
      }
    }
  } by {
    prove trip.approved.stops[parts[last_visit(trip, day.date)].visit].covers_day(
      approved_date(trip, parts, day.date)
    )
    if plain.first_where(one => one.date == approved_date(trip, parts, day.date)) is some(found) {
      moved_day_pays_no_more(day, found, trip, parts, as_approved, allowances, splits, no_splits)
    }
  }

  matched_days_pay_no_more(
    days,
    plain,
    day => day.paid.units,
    day => epoch_day(approved_date(trip, parts, day.date)),
  )
}
