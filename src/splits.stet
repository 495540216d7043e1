// Finds the days that a personal detour split. Two visits that were approved to share a day take up
// two dates if a detour comes between them, and those dates still count as one day.
import time { Date }
import ./itinerary { Stop }
import ./trips { Trip }

// Maps each earlier date of a split day to that day's last date, which is the one that pays.
pub type SplitDates = Map<Date, Date>

fn share_a_day(one: Stop, other: Stop) -> Bool {
  max(one.arrive, other.arrive) <= min(one.leave, other.leave)
}

fn reaches_outside(visit: Stop, planned: Stop) -> Bool {
  visit.arrive < planned.arrive or planned.leave < visit.leave
}

// `first` and `second` are the visits on either side of a detour.
fn detour_splits_a_day(first: Stop, second: Stop, approved: [Stop]) -> Bool {
  first_planned = approved.first_where(stop => stop.id == first.id) else return false
  second_planned = approved.first_where(stop => stop.id == second.id) else return false
  share_a_day(first_planned, second_planned)
    and not share_a_day(first, second)
    and (reaches_outside(first, first_planned) or reaches_outside(second, second_planned))
}

pub fn split_dates(trip: Trip) -> SplitDates {
  stops = trip.actual
  var splits = SplitDates(), next_visit: Size? = none

  // Going backward, it's already known whether the later date is split again.
  for at in reverse 0..stops.size {
    if not stops[at].is_business() { continue }
    if next_visit is some(next)
        and next > at + 1
        and detour_splits_a_day(stops[at], stops[next], trip.approved.stops) {
      later = stops[next].arrive
      splits[stops[at].leave] = splits.get(later) else later
    }

    next_visit = at
  }

  splits
}
