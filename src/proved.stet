// Rules that compare the settlements of two trips, or that hold for one kind of trip. Nothing here
// is built. An Int that stands for an amount is in hundredths.
//
// The trip to compare with is priced by `work_out`. With `settle`, a rule would say nothing
// wherever that trip is refused.
part proofs/comparisons, proofs/held_fares, proofs/making_room, proofs/others

import time { Date, date_of_epoch_day, days_between, epoch_day }
import ./allowances { Allowances, Meal }
import ./changes { Change, Move, are_right_changes }
import ./days { Day, are_right_days, dates_rise, has_allowances, is_last_city, is_right_day }
import ./extras { Extra, are_right_extras, is_caused_by_employer, is_owed, stands_alone }
import ./fares { is_nearest_fare }
import ./gaps { Gap }
import ./itinerary { Stop, are_in_order, is_day_away }
import ./legs {
  Leg, Span, are_right_legs, are_within_holds, arrivals, direct_legs_repay_every_fare, direct_span,
  gap_on_leg, has_direct_fares, is_held_to, is_right_cap, is_right_leg,
}
import ./money { Amount }
import ./moves { has_sound_moves }
import ./nights {
  Lodging, held_rate, is_best_room, is_business_night, is_right_lodging, is_room_for,
  pays_for_a_room,
}
import ./provided_meals { is_deducted, meals_had, was_provided }
import ./receipts { Receipt }
import ./settlement { settle, work_out }
import ./splits {
  SplitDates, are_right_splits, dates_covered, dates_covered_grow, is_split_between,
  no_split_begins_that_day, part_adds_its_dates, split_dates, takes_no_more_dates,
}
import ./trips { Trip }

spec fn meals_paid(day: Day) -> Int {
  if day.entitlement is :business(business) { business.meals.paid.units } else { 0 }
}

// A flat sum counts as a room.
spec fn room_paid(day: Day) -> Int {
  if day.entitlement is :business(business) and business.lodging is some(lodging) {
    lodging.paid.units
  } else {
    0
  }
}

// What the employer owes for an expense or a cancellation.
spec fn amount_owed(receipt: Receipt, trip: Trip) -> Int {
  if is_owed(receipt, trip) { receipt.amount.units } else { 0 }
}

// Whether a room, an expense or a cancellation would have been paid for on the `direct` trip too.
spec fn is_needed_on(receipt: Receipt, direct: Trip) -> Bool {
  is_caused_by_employer(receipt)
    or (receipt.purpose != :personal and match receipt.item.value {
      :lodging(room) => any stop in direct.actual { stop.covers_night(room.night) }
      :expense(expense) => any stop in direct.actual { stop.covers_day(expense.date) }
      :cancellation(_) => true
      :fare(_) | :meal => false
    })
}

// Whether `direct` is `trip` with its personal stops taken out, and its visits left where they are.
// It has its own tickets, and may leave out whatever was bought, provided or listed on a detour.
// If the employee moved a stop, it has the same plan to hold that stop to.
pub spec fn is_without_detours(direct: Trip, trip: Trip) -> Bool {
  has_same_meals = every date: Date {
    every meal: Meal {
      if direct.actual.any(stop => stop.covers_day(date)) {
        direct.provided_meals.any(one => one.date == date and one.meal == meal)
          == trip.provided_meals.any(one => one.date == date and one.meal == meal)
      }
    }
  }

  has_same_friends = every night: Date {
    if is_business_night(trip, night) {
      direct.nights_with_friends.has(night) == trip.nights_with_friends.has(night)
    }
  }

  direct.actual == trip.actual.filter(stop => stop.purpose == :business)
    and direct.receipts.filter(receipt => is_needed_on(receipt, direct))
      == trip.receipts.filter(receipt => is_needed_on(receipt, direct))
    and has_same_meals
    and has_same_friends
    and (direct.approved.stops == trip.approved.stops
      or every stop in trip.actual { stop.moved_by != :employee })
}

pub proof fn detours_add_nothing(trip: Trip, direct: Trip, allowances: Allowances) {
  require is_without_detours(direct, trip), direct.is_valid()

  // There's always a price to compare with, whatever the detours leave behind them. Only a leg
  // that's held needs a direct fare.
  claim has_direct_fares(direct) or any stop in direct.actual { stop.moved_by == :employee }
  claim if has_allowances(direct, allowances) and has_direct_fares(direct) {
    work_out(direct, allowances) returns _ or work_out(direct, allowances) fails :too_large
  }

  // Detours add nothing to meals, and change nothing about rooms, expenses or cancellations.
  claim if settle(trip, allowances) returns real and work_out(direct, allowances) returns plain {
    real.days.sum(meals_paid) <= plain.days.sum(meals_paid)
      and real.days.sum(room_paid) == plain.days.sum(room_paid)
      and real.extras.sum(extra => extra.paid) == plain.extras.sum(extra => extra.paid)
  }

  // Say that `direct` had the same tickets on each direct leg, and paid the direct fare for each
  // detour and each held leg. Then it costs the employer at least as much, and it costs just the
  // business-only total unless a day was split.
  claim if settle(trip, allowances) returns real
      and work_out(direct, allowances) returns plain
      and are_within_holds(plain.legs)
      and direct.spent_on_fares() == real.legs.sum(leg => leg.business_only_cost().units) {
    real.employer_pays <= real.business_only_cost <= plain.employer_pays
      and (if split_dates(trip).is_empty() { real.business_only_cost == plain.employer_pays })
  }

  if settle(trip, allowances) returns real and work_out(direct, allowances) returns plain {
    splits = split_dates(trip)
    no_splits = split_dates(direct)
    same_days_are_paid(real.days, plain.days, trip, direct, allowances, splits, no_splits)
    same_extras_are_paid(real.extras, plain.extras, trip, direct)
    if are_within_holds(plain.legs) { direct_legs_repay_every_fare(plain.legs, direct) }
    days_pay_meals_and_rooms(real.days, trip, allowances, splits)
    days_pay_meals_and_rooms(plain.days, direct, allowances, no_splits)
  }
}

// The positions of the business stops.
spec fn visits_in(stops: [Stop]) -> [Int] {
  opaque

  claim every at in result { 0 <= at < stops.size and stops[at].purpose == :business }
  claim every at, stop in stops { stop.purpose == :personal or result.has(at) }
  claim every j in 0..result.size {
    every i in 0..j { result[i] < result[j] }
  }

  range_list(0, stops.size).filter(at => stops[at].purpose == :business)
}

// The approved dates of one real stop: all of the plan's visit number `visit`, or a stretch of it.
pub data Part { visit: Int, arrive: Date, leave: Date }

// Whether the parts make up the plan's visits, in order. Each ends its visit, or else ends on the
// day that the next part begins.
pub spec fn is_cut_into(plan: [Stop], parts: [Part]) -> Bool {
  parts.is_empty() == plan.is_empty() and every k, part in parts {
    is_first = k == 0 or parts[k - 1].visit != part.visit
    is_last = k + 1 == parts.size or parts[k + 1].visit != part.visit
    plan.get(part.visit) is some(planned)
      and planned.arrive <= part.arrive <= part.leave <= planned.leave
      and (if is_first {
        part.arrive == planned.arrive
          and part.visit == (if k == 0 { 0 } else { parts[k - 1].visit + 1 })
      })
      and part.leave == (if is_last { planned.leave } else { parts[k + 1].arrive })
      and (k + 1 < parts.size or part.visit + 1 == plan.size)
  }
}

// Whether the real trip makes just those parts, in their order, each in its city and for as long.
// Only a personal stop breaks a visit, or comes between two that shared a day. A stop that had to
// move says `employee`, though a whole visit may name nobody.
pub spec fn only_makes_room(trip: Trip, parts: [Part]) -> Bool {
  plan = trip.approved.stops
  visits = visits_in(trip.actual)
  is_cut_into(plan, parts) and visits.size == parts.size and every k, part in parts {
    stop = trip.actual[visits[k]]
    plan.get(part.visit) is some(planned)
      and stop.is_part_of(planned)
      and stop.city == planned.city
      and days_between(stop.arrive, stop.leave) == days_between(part.arrive, part.leave)
      and (stop.arrive == part.arrive
        or stop.moved_by == :employee
        or (stop.moved_by is none
          and part.arrive == planned.arrive
          and part.leave == planned.leave))
      and if k + 1 < parts.size and visits[k + 1] == visits[k] + 1 {
        parts[k + 1].visit != part.visit
          and (part.leave < parts[k + 1].arrive or stop.leave == trip.actual[visits[k + 1]].arrive)
      }
  }
}

// Whether `approved` is a date of part number `k`, and moved with that part to `real`.
spec fn moved_with(k: Int, trip: Trip, parts: [Part], approved: Date, real: Date) -> Bool {
  part = parts.get(k) else return false
  at = visits_in(trip.actual).get(k) else return false
  part.arrive <= approved <= part.leave
    and days_between(trip.actual[at].arrive, real) == days_between(part.arrive, approved)
}

// Whether each meal that `as_approved` provides on a visit is still provided when the visit moves.
pub spec fn takes_meals_along(
  trip: Trip,
  parts: [Part],
  as_approved: Trip,
  allowances: Allowances,
) -> Bool {
  every approved: Date {
    every meal: Meal {
      if as_approved.is_business_day(approved)
          and was_provided(meal, as_approved, allowances, approved) {
        any k in 0..parts.size {
          any real: Date {
            moved_with(k, trip, parts, approved, real)
              and was_provided(meal, trip, allowances, real)
          }
        }
      }
    }
  }
}

// The room rate of part number `k`, if its stop says that the employee moved it.
spec fn rate_if_moved(k: Int, trip: Trip, parts: [Part]) -> Amount? {
  at = try visits_in(trip.actual).get(k)
  planned = try trip.approved.stops.get((try parts.get(k)).visit)
  if trip.actual[at].moved_by == :employee { planned.room_rate } else { none }
}

// Whether `as_approved` has a room for each night of a visit that has one in `trip`. It costs as
// much as the real one, or else, where the employee moved the stop, as much as the room rate.
pub spec fn takes_rooms_along(trip: Trip, parts: [Part], as_approved: Trip) -> Bool {
  every k, part in parts {
    every approved: Date {
      every room in trip.receipts {
        if room.item.value is :lodging(booked)
            and room.purpose != :personal
            and approved < part.leave
            and moved_with(k, trip, parts, approved, booked.night) {
          any other in as_approved.receipts {
            is_room_for(other, approved)
              and min(room.amount, rate_if_moved(k, trip, parts) else room.amount) <= other.amount
          }
        }
      }
    }
  }
}

// Whether `as_approved` spends each of a visit's nights with friends the same way, or else in a
// room. That room earns as much as the flat sum, or, where the employee moved the stop, cost the
// room rate.
pub spec fn takes_friends_along(
  trip: Trip,
  parts: [Part],
  as_approved: Trip,
  allowances: Allowances,
) -> Bool {
  every k, part in parts {
    every approved: Date {
      every night in trip.nights_with_friends {
        if approved < part.leave and moved_with(k, trip, parts, approved, night) {
          (as_approved.nights_with_friends.has(approved)
              and every room in as_approved.receipts { not is_room_for(room, approved) })
            or any room in as_approved.receipts {
              is_room_for(room, approved) and covers_flat_sum(room, k, trip, parts, allowances)
            }
        }
      }
    }
  }
}

spec fn covers_flat_sum(
  room: Receipt,
  k: Int,
  trip: Trip,
  parts: [Part],
  allowances: Allowances,
) -> Bool {
  if rate_if_moved(k, trip, parts) is some(rate) and rate <= room.amount { return true }
  parts.get(k) is some(part)
    and trip.approved.stops.get(part.visit) is some(planned)
    and allowances.get(planned.city) is some(allowance)
    and allowance.with_friends is some(sum)
    and sum <= min(room.amount, allowance.lodging)
}

spec fn has_moved(k: Int, trip: Trip, parts: [Part]) -> Bool {
  visits_in(trip.actual).get(k) is some(at)
    and parts.get(k) is some(part)
    and trip.actual[at].arrive != part.arrive
}

pub spec fn each_move_says_employee(trip: Trip, parts: [Part]) -> Bool {
  every k, at in visits_in(trip.actual) {
    if has_moved(k, trip, parts) { trip.actual[at].moved_by == :employee }
  }
}

// The gap in the plan before its visit number `k`, if there is one.
spec fn gap_before(k: Int, plan: [Stop]) -> Gap? {
  earlier = try plan.get(k - 1)
  later = try plan.get(k)
  if later.arrive <= earlier.leave { return none }
  Gap {
    earlier_id: earlier.id,
    from: earlier.city,
    first_day: earlier.leave,
    later_id: later.id,
    to: later.city,
    last_day: later.arrive,
  }
}

// Whether approved leg number `k` cost at least the plan's price for its gap, or with no such
// price, a fare that the plan lists for its date.
spec fn paid_approved_fare(leg: Leg, k: Int, trip: Trip) -> Bool {
  fares = trip.approved.fares
  if gap_before(k, trip.approved.stops) is some(gap) and gap.has_price(fares, trip.home) {
    return gap.costs_at_most(leg.billed.units, fares, trip.home)
  }

  leg.from == leg.to or any fare in fares {
    fare.from == leg.from
      and fare.to == leg.to
      and fare.date == leg.date
      and fare.amount <= leg.billed
  }
}

pub spec fn paid_approved_fares(approved_legs: [Leg], trip: Trip) -> Bool {
  every k, leg in approved_legs { paid_approved_fare(leg, k, trip) }
}

// The number of the approved leg to the visit that real leg number `k` leads to, or to home.
spec fn approved_leg(k: Int, trip: Trip, parts: [Part]) -> Int {
  parts.get(k)?.visit else trip.approved.stops.size
}

// Whether each direct leg that's still on its approved date cost no more than on the approved trip.
pub spec fn kept_other_fares(legs: [Leg], approved_legs: [Leg], trip: Trip, parts: [Part]) -> Bool {
  every k, leg in legs {
    if leg.detour is none and not has_moved(max(k - 1, 0), trip, parts) {
      approved_legs.get(approved_leg(k, trip, parts)) is some(approved)
        and leg.billed <= approved.billed
    }
  }
}

pub proof fn making_room_adds_nothing(
  trip: Trip,
  parts: [Part],
  as_approved: Trip,
  allowances: Allowances,
) {
  require as_approved.actual == trip.approved.stops,
    as_approved.is_valid(),
    only_makes_room(trip, parts)
  require takes_meals_along(trip, parts, as_approved, allowances),
    takes_rooms_along(trip, parts, as_approved)
  require takes_friends_along(trip, parts, as_approved, allowances)

  // Meals, rooms and flat sums come to no more than on the approved trip.
  claim if settle(trip, allowances) returns real
      and work_out(as_approved, allowances) returns plain {
    real.days.sum(day => day.paid.units) <= plain.days.sum(day => day.paid.units)
  }

  // So the total is no higher either, unless the direct fares or the expenses have risen.
  claim if settle(trip, allowances) returns real
      and work_out(as_approved, allowances) returns plain
      and real.legs.sum(leg => leg.business_only_cost().units) <= as_approved.spent_on_fares()
      and trip.receipts.sum(one => amount_owed(one, trip))
        <= as_approved.receipts.sum(one => amount_owed(one, as_approved)) {
    real.employer_pays <= plain.employer_pays
  }

  // If each stop that moved says `employee`, the direct fares can't have risen. That's so whatever
  // was quoted, and whatever was paid for a detour or for a leg on a new date.
  claim if settle(trip, allowances) returns real
      and work_out(as_approved, allowances) returns plain
      and as_approved.home == trip.home
      and each_move_says_employee(trip, parts)
      and paid_approved_fares(plain.legs, trip)
      and kept_other_fares(real.legs, plain.legs, trip, parts)
      and trip.receipts.sum(one => amount_owed(one, trip))
        <= as_approved.receipts.sum(one => amount_owed(one, as_approved)) {
    real.employer_pays <= plain.employer_pays
  }

  if settle(trip, allowances) returns real and work_out(as_approved, allowances) returns plain {
    splits = split_dates(trip)
    no_splits = split_dates(as_approved)
    nothing_is_split(as_approved, no_splits)
    parts_rise(trip.approved.stops, parts, parts.size)
    moved_days_pay_no_more(
      real.days, plain.days, trip, parts, as_approved, allowances, splits, no_splits,
    )
    direct_legs_repay_every_fare(plain.legs, as_approved)
    if are_comparable(real.legs, plain.legs, trip, parts, as_approved) {
      moved_legs_cost_no_more(real.legs, plain.legs, trip, parts, as_approved)
    }

    // On both trips, the other receipts are repaid as they're owed.
    extras_pay_what_is_owed(real.extras, trip)
    extras_pay_what_is_owed(plain.extras, as_approved)
  }
}

// Whether each stop that's listed as moved or resumed says `employer` or `third_party`. A resumed
// one that names nobody didn't move if it's within its visit's approved dates.
spec fn only_others_moved(changes: [Change], trip: Trip) -> Bool {
  every change in changes {
    match change {
      :moved(move) => move.actual.moved_by is some(:employer | :third_party)
      :resumed(stop) => stop.moved_by is some(:employer | :third_party)
        or (stop.moved_by is none and every planned in trip.approved.stops {
          if stop.resumes == planned.id {
            planned.arrive <= stop.arrive and stop.leave <= planned.leave
          }
        })
      :added(_) | :dropped(_) | :personal(_) => true
    }
  }
}

pub proof fn others_moves_cost_the_traveler_nothing(trip: Trip, allowances: Allowances) {
  // No day is split, each room is repaid up to the whole allowance, and no flat sum is capped.
  claim if settle(trip, allowances) returns real and only_others_moved(real.changes, trip) {
    every day in real.days {
      if day.entitlement is :business(business) {
        business.counted_with is none
          and if business.lodging is some(lodging) {
            lodging.room_rate is none
              and if lodging.with_friends {
                lodging.full_sum is none
              } else {
                lodging.paid == min(lodging.billed, lodging.allowance)
              }
          }
      }
    }
  }

  // No leg is held, so each direct one is repaid in full.
  claim if settle(trip, allowances) returns real and only_others_moved(real.changes, trip) {
    every leg in real.legs {
      leg.held is none and (leg.detour is not none or leg.paid == leg.billed)
    }
  }

  if settle(trip, allowances) returns real and only_others_moved(real.changes, trip) {
    nobody_gave_way(real.changes, trip)
    prove every date: Date { not split_dates(trip).has(date) }
  }
}

// A visit that covers no more dates than were approved loses no day's meals to a detour between its
// parts. The date on which the detour begins is counted with no other, so it earns its own.
pub proof fn visit_keeps_its_meals(
  trip: Trip,
  allowances: Allowances,
  planned: Stop,
  i: Int,
  j: Int,
) {
  require trip.approved.stops.has(planned), takes_no_more_dates(planned, trip.actual)
  require 0 <= i < j < trip.actual.size, trip.actual[i].leave < trip.actual[j].arrive
  require trip.actual[i].is_part_of(planned), trip.actual[j].is_part_of(planned)
  require every at in i + 1..j { trip.actual[at].purpose == :personal }
  claim if settle(trip, allowances) returns real {
    any day in real.days {
      day.date == trip.actual[i].leave
        and day.entitlement is :business(business)
        and business.counted_with is none
    }
  }

  if settle(trip, allowances) returns real {
    stops = trip.actual
    prove every k in 0..stops.size {
      every m in 0..stops.size {
        if is_split_between(trip, k, m) { stops[k].leave != stops[i].leave }
      }
    } by {
      no_split_begins_that_day(trip, planned, i, j, k, m)
    }

    prove not split_dates(trip).has(stops[i].leave)
    prove trip.is_business_day(stops[i].leave) and is_day_away(stops, stops[i].leave)
    prove any day in real.days { day.date == stops[i].leave }
  }
}
