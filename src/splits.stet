// Finds the days that a personal detour split. Two visits that were approved to share a day take up
// two dates if a detour comes between them, and those dates still count as one day. So do two parts
// of one visit, if its parts cover more dates than were approved.
part proofs/splits

import time { Date, epoch_day }
import ./itinerary { Stop, are_in_order, have_own_ids }
import ./trips { Trip }

// Maps each earlier date of a split day to that day's last date, which is the one that pays.
pub type SplitDates = Map<Date, Date>

fn share_a_day(one: Stop, other: Stop) -> Bool {
  claim result == have_a_common_day(one, other)

  max(one.arrive, other.arrive) <= min(one.leave, other.leave)
}

// If the stop doesn't say who moved it, its dates decide.
fn counts_as_employees_move(visit: Stop, planned: Stop) -> Bool {
  claim if visit.arrive <= visit.leave { result == gave_way(visit, planned) }

  if visit.moved_by is some(mover) { return mover == :employee }
  visit.arrive < planned.arrive or planned.leave < visit.leave
}

fn takes_extra_dates(planned: Stop, stops: [Stop]) -> Bool {
  claim if are_in_order(stops) { result == not takes_no_more_dates(planned, stops) }

  var dates: i128 = 0, counted_to: Date? = none
  for at, stop in stops {
    invariant if are_in_order(stops) { dates == dates_covered(planned, stops, at) }
    invariant counted_to == stops[..at].last_where(one => one.is_part_of(planned))?.leave

    prove if are_in_order(stops) {
      dates_covered(planned, stops, at + 1)
        == dates_covered(planned, stops, at)
          + if stop.is_part_of(planned) {
            stop.nights() + Int(counted_to != stop.arrive)
          } else {
            0
          }
    } by {
      next_stop_adds_its_dates(planned, stops, at)
    }

    if not stop.is_part_of(planned) { continue }
    dates += stop.nights() + Int(counted_to != stop.arrive)
    counted_to = stop.leave
  }

  dates > planned.nights() + 1
}

// `first` and `second` are the visits on either side of a detour.
fn detour_splits_a_day(first: Stop, second: Stop, trip: Trip) -> Bool {
  claim if have_own_ids(trip.approved.stops)
      and are_in_order(trip.actual)
      and first.arrive <= first.leave
      and second.arrive <= second.leave {
    result == (first.leave < second.arrive and were_pulled_apart(first, second, trip))
  }

  first_planned = first.approved_visit(trip.approved.stops) else return false
  second_planned = second.approved_visit(trip.approved.stops) else return false
  share_a_day(first_planned, second_planned)
    and first.leave < second.arrive
    and (counts_as_employees_move(first, first_planned)
      or counts_as_employees_move(second, second_planned))
    and (first_planned.id != second_planned.id or takes_extra_dates(first_planned, trip.actual))
}

spec fn have_a_common_day(one: Stop, other: Stop) -> Bool {
  any date: Date { one.covers_day(date) and other.covers_day(date) }
}

spec fn has_an_unapproved_day(visit: Stop, planned: Stop) -> Bool {
  any date: Date { visit.covers_day(date) and not planned.covers_day(date) }
}

// The stop was moved by the employee, or names nobody and reaches outside its approved dates.
spec fn gave_way(visit: Stop, planned: Stop) -> Bool {
  visit.moved_by == :employee or (visit.moved_by is none and has_an_unapproved_day(visit, planned))
}

// The number of dates on which the first `count` stops make any part of the visit.
pub spec fn dates_covered(planned: Stop, stops: [Stop], count: Int) -> Int {
  opaque

  first = stops.first() else return 0
  last = stops.last() else return 0
  range_list(epoch_day(first.arrive), epoch_day(last.leave) + 1)
    .count(day => is_covered(day, planned, stops, count))
}

spec fn is_covered(day: Int, planned: Stop, stops: [Stop], count: Int) -> Bool {
  any at, stop in stops {
    at < count
      and stop.is_part_of(planned)
      and epoch_day(stop.arrive) <= day <= epoch_day(stop.leave)
  }
}

// Whether all of the visit's parts together cover no more dates than were approved.
pub spec fn takes_no_more_dates(planned: Stop, stops: [Stop]) -> Bool {
  dates_covered(planned, stops, stops.size) <= planned.nights() + 1
}

// Two real stops were pulled apart if all four of these hold:
// - They share no day.
// - Their visits share a day in the approved trip, as two parts of one visit always do.
// - At least one of them gave way.
// - They're of different visits, or else their visit covers more dates than were approved.
spec fn were_pulled_apart(first: Stop, second: Stop, trip: Trip) -> Bool {
  approved = trip.approved.stops
  not have_a_common_day(first, second) and any first_planned in approved {
    any second_planned in approved {
      first.is_part_of(first_planned)
        and second.is_part_of(second_planned)
        and have_a_common_day(first_planned, second_planned)
        and (gave_way(first, first_planned) or gave_way(second, second_planned))
        and (not second.is_part_of(first_planned)
          or not takes_no_more_dates(first_planned, trip.actual))
    }
  }
}

// Whether the stops at `i` and `j` are visits, with a detour between them that splits a day.
pub spec fn is_split_between(trip: Trip, i: Int, j: Int) -> Bool {
  stops = trip.actual
  0 <= i
    and i + 1 < j
    and j < stops.size
    and stops[i].purpose == :business
    and stops[j].purpose == :business
    and (every k in i + 1..j { stops[k].purpose == :personal })
    and were_pulled_apart(stops[i], stops[j], trip)
}

// Of the stops from `start` on, the first visit's last date at each split is paid with the second's
// first date, wherever that's paid. No other date is counted with another.
pub spec fn are_right_splits(splits: SplitDates, trip: Trip, start: Size) -> Bool {
  stops = trip.actual
  has_each = every i in start..stops.size {
    every j in 0..stops.size {
      if is_split_between(trip, i, j) {
        splits.get(stops[i].leave) == (splits.get(stops[j].arrive) else stops[j].arrive)
      }
    }
  }

  has_no_other = every earlier, _ in splits {
    any i in start..stops.size {
      stops[i].leave == earlier and any j in 0..stops.size { is_split_between(trip, i, j) }
    }
  }

  has_each and has_no_other
}

pub spec fn lead_forward(splits: SplitDates) -> Bool {
  every earlier, last in splits { earlier < last }
}

// Each earlier date leads to a later day on business, which isn't counted with another.
pub spec fn has_paying_dates(splits: SplitDates, trip: Trip) -> Bool {
  every earlier, last in splits {
    earlier < last
      and not splits.has(last)
      and any stop in trip.actual { stop.purpose == :business and stop.covers_day(last) }
  }
}

pub fn split_dates(trip: Trip) -> SplitDates {
  claim if trip.is_valid() { are_right_splits(result, trip, 0) }
  claim if are_in_order(trip.actual) { has_paying_dates(result, trip) }
  claim lead_forward(result)

  stops = trip.actual
  var splits = SplitDates(), next_visit: Size? = none

  // Going backward, it's already known whether the later date is split again.
  for at in reverse 0..stops.size {
    invariant every k in at..(next_visit else stops.size) { stops[k].purpose == :personal }
    invariant if next_visit is some(next) {
      at <= next < stops.size and stops[next].purpose == :business
    }

    invariant if are_in_order(stops) {
      every earlier, _ in splits { next_visit is some(next) and stops[next].arrive <= earlier }
    }

    invariant if trip.is_valid() { are_right_splits(splits, trip, at) }
    invariant if are_in_order(stops) { has_paying_dates(splits, trip) }

    if not stops[at].is_business() { continue }
    if next_visit is some(next)
        and next > at + 1
        and detour_splits_a_day(stops[at], stops[next], trip) {
      later = stops[next].arrive
      splits[stops[at].leave] = splits.get(later) else later
    }

    next_visit = at
  }

  splits
}
