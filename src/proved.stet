// The theorems that compare the settlements of two trips, or that hold for one kind of trip. What's
// true of every trip is claimed on `settle`, in settlement.stet. Nothing here is built.
//
// This file has only the theorems. Each one's terms and lemmas are in a folder of proved/, which
// its comment names. To judge what a theorem says, read its `require` lines, its claims and their
// terms. The steps and lemmas only guide the prover. An Int for an amount is in hundredths.
//
// The trip to compare with is priced by `work_out`. With `settle`, a theorem would say nothing
// wherever that trip is refused.
part proved/shared
part proved/without_detours/terms, proved/without_detours/lemmas
part proved/making_room/terms, proved/making_room/day_lemmas, proved/making_room/leg_lemmas
part proved/others_moves/terms, proved/others_moves/lemmas

import time { Date, date_of_epoch_day, days_between, epoch_day }
import ./allowances { Allowances, Meal }
import ./changes { Change, Move, are_right_changes }
import ./days { Day, are_right_days, dates_rise, has_allowances, is_last_city, is_right_day }
import ./extras { Extra, are_right_extras, is_caused_by_employer, is_owed, stands_alone }
import ./fares { is_nearest_fare }
import ./gaps { Gap }
import ./itinerary { Stop, are_in_order, is_day_away }
import ./legs {
  Leg, Span, are_right_legs, are_within_holds, arrivals, direct_legs_repay_every_fare, direct_span,
  gap_on_leg, has_direct_fares, is_held_to, is_right_cap, is_right_leg,
}
import ./money { Amount }
import ./moves { has_sound_moves }
import ./nights {
  Lodging, held_rate, is_best_room, is_business_night, is_right_lodging, is_room_for,
  pays_for_a_room,
}
import ./provided_meals { is_deducted, meals_had, was_provided }
import ./receipts { Receipt }
import ./settlement { settle, work_out }
import ./splits {
  SplitDates, are_right_splits, dates_covered, dates_covered_grow, is_split_between,
  no_split_begins_that_day, part_adds_its_dates, split_dates, takes_no_more_dates,
}
import ./trips { Trip }

// A trip costs no more than the same visits on the same dates, without its personal stops. See
// proved/without_detours/.
pub proof fn detours_add_nothing(trip: Trip, direct: Trip, allowances: Allowances) {
  require is_without_detours(direct, trip), direct.is_valid()

  // There's always a price to compare with, whatever the detours leave behind them. Only a leg
  // that's held needs a direct fare.
  claim has_direct_fares(direct) or any stop in direct.actual { stop.moved_by == :employee }
  claim if has_allowances(direct, allowances) and has_direct_fares(direct) {
    work_out(direct, allowances) returns _ or work_out(direct, allowances) fails :too_large
  }

  // Detours add nothing to meals, and change nothing about rooms, expenses or cancellations.
  claim if settle(trip, allowances) returns real and work_out(direct, allowances) returns plain {
    real.days.sum(meals_paid) <= plain.days.sum(meals_paid)
      and real.days.sum(room_paid) == plain.days.sum(room_paid)
      and real.extras.sum(extra => extra.paid) == plain.extras.sum(extra => extra.paid)
  }

  // Say that `direct` had the same tickets on each direct leg, and paid the direct fare for each
  // detour and each held leg. Then it costs the employer at least as much, and it costs just the
  // business-only total unless a day was split.
  claim if settle(trip, allowances) returns real
      and work_out(direct, allowances) returns plain
      and are_within_holds(plain.legs)
      and direct.spent_on_fares() == real.legs.sum(leg => leg.business_only_cost().units) {
    real.employer_pays <= real.business_only_cost <= plain.employer_pays
      and (if split_dates(trip).is_empty() { real.business_only_cost == plain.employer_pays })
  }

  if settle(trip, allowances) returns real and work_out(direct, allowances) returns plain {
    splits = split_dates(trip)
    no_splits = split_dates(direct)
    same_days_are_paid(real.days, plain.days, trip, direct, allowances, splits, no_splits)
    same_extras_are_paid(real.extras, plain.extras, trip, direct)
    if are_within_holds(plain.legs) { direct_legs_repay_every_fare(plain.legs, direct) }
    days_pay_meals_and_rooms(real.days, trip, allowances, splits)
    days_pay_meals_and_rooms(plain.days, direct, allowances, no_splits)
  }
}

// A trip that moves its visits only to make room for personal stops costs no more than the trip as
// approved. See proved/making_room/.
pub proof fn making_room_adds_nothing(
  trip: Trip,
  parts: [Part],
  as_approved: Trip,
  allowances: Allowances,
) {
  require as_approved.actual == trip.approved.stops,
    as_approved.is_valid(),
    only_makes_room(trip, parts)
  require takes_meals_along(trip, parts, as_approved, allowances),
    takes_rooms_along(trip, parts, as_approved)
  require takes_friends_along(trip, parts, as_approved, allowances)

  // Meals, rooms and flat sums come to no more than on the approved trip.
  claim if settle(trip, allowances) returns real
      and work_out(as_approved, allowances) returns plain {
    real.days.sum(day => day.paid.units) <= plain.days.sum(day => day.paid.units)
  }

  // So the total is no higher either, unless the direct fares or the expenses have risen.
  claim if settle(trip, allowances) returns real
      and work_out(as_approved, allowances) returns plain
      and real.legs.sum(leg => leg.business_only_cost().units) <= as_approved.spent_on_fares()
      and trip.receipts.sum(one => amount_owed(one, trip))
        <= as_approved.receipts.sum(one => amount_owed(one, as_approved)) {
    real.employer_pays <= plain.employer_pays
  }

  // If each stop that moved says `employee`, the direct fares can't have risen. That's so whatever
  // was quoted, and whatever was paid for a detour or for a leg on a new date.
  claim if settle(trip, allowances) returns real
      and work_out(as_approved, allowances) returns plain
      and as_approved.home == trip.home
      and each_move_says_employee(trip, parts)
      and paid_approved_fares(plain.legs, trip)
      and kept_other_fares(real.legs, plain.legs, trip, parts)
      and trip.receipts.sum(one => amount_owed(one, trip))
        <= as_approved.receipts.sum(one => amount_owed(one, as_approved)) {
    real.employer_pays <= plain.employer_pays
  }

  if settle(trip, allowances) returns real and work_out(as_approved, allowances) returns plain {
    splits = split_dates(trip)
    no_splits = split_dates(as_approved)
    nothing_is_split(as_approved, no_splits)
    parts_rise(trip.approved.stops, parts, parts.size)
    moved_days_pay_no_more(
      real.days, plain.days, trip, parts, as_approved, allowances, splits, no_splits,
    )
    direct_legs_repay_every_fare(plain.legs, as_approved)
    if are_legs_comparable(real.legs, plain.legs, trip, parts, as_approved) {
      moved_legs_cost_no_more(real.legs, plain.legs, trip, parts, as_approved)
    }

    // On both trips, the other receipts are repaid as they're owed.
    extras_pay_what_is_owed(real.extras, trip)
    extras_pay_what_is_owed(plain.extras, as_approved)
  }
}

// Any plan can be left whole, so `making_room_adds_nothing` covers each trip that resumes nothing.
pub proof fn whole_visits_are_parts(plan: [Stop], parts: [Part]) {
  require are_in_order(plan), parts.size == plan.size
  require every k, part in parts {
    part.visit == k and part.arrive == plan[k].arrive and part.leave == plan[k].leave
  }

  claim is_cut_into(plan, parts)
}

// If only the employer or a third party moved any stop, the traveler loses nothing by it. See
// proved/others_moves/.
pub proof fn others_moves_cost_the_traveler_nothing(trip: Trip, allowances: Allowances) {
  // No day is split, each room is repaid up to the whole allowance, and no flat sum is capped.
  claim if settle(trip, allowances) returns real and only_others_moved(real.changes, trip) {
    every day in real.days {
      if day.entitlement is :business(business) {
        business.counted_with is none
          and if business.lodging is some(lodging) {
            lodging.room_rate is none
              and if lodging.with_friends {
                lodging.full_sum is none
              } else {
                lodging.paid == min(lodging.billed, lodging.allowance)
              }
          }
      }
    }
  }

  // No leg is held, so each direct one is repaid in full.
  claim if settle(trip, allowances) returns real and only_others_moved(real.changes, trip) {
    every leg in real.legs {
      leg.held is none and (leg.detour is not none or leg.paid == leg.billed)
    }
  }

  if settle(trip, allowances) returns real and only_others_moved(real.changes, trip) {
    nobody_gave_way(real.changes, trip)
    prove every date: Date { not split_dates(trip).has(date) }
  }
}

// A visit that covers no more dates than were approved loses no day's meals to a detour between its
// parts. The date on which the detour begins is counted with no other, so it earns its own.
// Its terms are in splits.stet, and its lemma in proofs/splits.stet.
pub proof fn visit_keeps_its_meals(
  trip: Trip,
  allowances: Allowances,
  planned: Stop,
  i: Int,
  j: Int,
) {
  require trip.approved.stops.has(planned), takes_no_more_dates(planned, trip.actual)
  require 0 <= i < j < trip.actual.size, trip.actual[i].leave < trip.actual[j].arrive
  require trip.actual[i].is_part_of(planned), trip.actual[j].is_part_of(planned)
  require every at in i + 1..j { trip.actual[at].purpose == :personal }
  claim if settle(trip, allowances) returns real {
    any day in real.days {
      day.date == trip.actual[i].leave
        and day.entitlement is :business(business)
        and business.counted_with is none
    }
  }

  if settle(trip, allowances) returns real {
    stops = trip.actual

    // No split begins on that date, so the date is counted with no other.
    prove every k in 0..stops.size {
      every m in 0..stops.size {
        if is_split_between(trip, k, m) { stops[k].leave != stops[i].leave }
      }
    } by {
      no_split_begins_that_day(trip, planned, i, j, k, m)
    }

    prove not split_dates(trip).has(stops[i].leave)
    prove trip.is_business_day(stops[i].leave) and is_day_away(stops, stops[i].leave)
    prove any day in real.days { day.date == stops[i].leave }
  }
}
