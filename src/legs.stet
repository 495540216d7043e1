// Takes the personal stops out of the journey. What's left are the legs of the business-only trip:
// from home to each business stop in turn, and home again. A leg that really went by way of
// personal stops is a detour, and is repaid only up to the direct fare. A leg that the employee
// moved is held, and is repaid only up to the direct fare for its approved date. Across an
// approved gap, the direct fare is the plan's price for that gap.
part proofs/legs

import time { Date }
import ./fares { direct_fare, is_direct_fare }
import ./gaps { Gap, gap_between }
import ./itinerary { Stop, have_own_ids, home_id }
import ./money { Amount, add_up }
import ./receipts { Receipt, are_distinct, chosen_ids_count_once, is_business_fare }
import ./trips { Trip }

pub data Leg {
  date: Date,  // When the business-only trip would make this leg.
  from: Text,
  to: Text,
  receipts: List<Text>,
  billed: Amount,
  detour: Detour?,
  held: Held? = none,
  paid: Amount,
}

// `via` has the cities of the personal stops.
pub data Detour { via: List<Text>, direct_fare: Amount }

// The leg's approved date, and its direct fare. If the leg is a detour too, it has the same fare.
pub data Held { date: Date, direct_fare: Amount }

// The most that's repaid. It's none for a direct leg that isn't held.
pub fn Leg.cap(self) -> Amount? { @held?.direct_fare else @detour?.direct_fare }

pub fn Leg.business_only_cost(self) -> Amount {
  claim result == match (@held, @detour) {
    (some(held), _) => held.direct_fare
    (none, some(detour)) => detour.direct_fare
    (none, none) => @billed
  }

  @cap() else @billed
}

// In this module a leg is a range of the actual stops. Those in `start..end` are personal, and the
// one at `end` is the business stop that it leads to. The position after the last stop is home.
fn is_ticket_for(receipt: Receipt, stops: [Stop], start: Size, end: Size) -> Bool {
  require start <= end <= stops.size
  claim result == is_on_leg(receipt, stops, start, end)

  :fare(ticket) = receipt.item.value else return false
  destination = stops.get(end)?.id else home_id
  receipt.purpose != :personal
    and (ticket.to == destination or stops[start..end].any(stop => stop.id == ticket.to))
}

// Whether the receipt is a business fare that leads to one of the positions from `start` to `end`.
spec fn is_on_leg(receipt: Receipt, stops: [Stop], start: Int, end: Int) -> Bool {
  :fare(ticket) = receipt.item.value else return false
  receipt.purpose != :personal
    and ((end == stops.size and ticket.to == home_id)
      or any at, stop in stops { start <= at <= end and stop.id == ticket.to })
}

// Whether the employee moved the stop that the leg leaves, whose visit was to end on `date`. From
// home, it's the visit that the leg leads to, which was to begin then.
pub spec fn is_held_to(date: Date, trip: Trip, start: Int, end: Int) -> Bool {
  stop = trip.actual.get(if start == 0 { end } else { start - 1 }) else return false
  stop.moved_by == :employee and any planned in trip.approved.stops {
    stop.is_part_of(planned) and date == (if start == 0 { planned.arrive } else { planned.leave })
  }
}

spec fn is_held(trip: Trip, start: Int, end: Int) -> Bool {
  any date: Date { is_held_to(date, trip, start, end) }
}

fn held_date(trip: Trip, start: Size, end: Size) -> Date? {
  require start <= end <= trip.actual.size
  claim if result is some(date) {
    is_held_to(date, trip, start, end)
  } else {
    not is_held(trip, start, end)
  }

  plan = trip.approved.stops
  if trip.actual.get(start - 1) is some(origin) { return origin.held_to(plan)?.leave }
  (try trip.actual.get(end)).held_to(plan)?.arrive
}

pub spec fn gap_on_leg(trip: Trip, start: Int, end: Int) -> Gap? {
  gap_between(try trip.actual.get(start - 1), try trip.actual.get(end), trip.approved.stops)
}

// The approved gap that a leg crosses, if the plan has a price for it.
spec fn priced_gap(trip: Trip, start: Int, end: Int) -> Gap? {
  gap = try gap_on_leg(trip, start, end)
  if gap.has_price(trip.approved.fares, trip.home) { gap } else { none }
}

// Whether `cap` is the plan's price for the leg's gap, whatever the quotes, or with no such price,
// the fare that's nearest to the leg's date, or to the date that it's held to.
pub spec fn is_right_cap(cap: Amount, leg: Leg, trip: Trip, start: Int, end: Int) -> Bool {
  if priced_gap(trip, start, end) is some(gap) {
    return gap.is_cheapest(cap, trip.approved.fares, trip.home)
  }

  fares = trip.approved.fares + trip.fare_quotes
  is_direct_fare(cap, fares, leg.from, leg.to, leg.held?.date else leg.date)
}

// A leg repays its own tickets. If it has a personal stop or is held, it repays no more than the
// direct fare.
pub spec fn is_right_leg(leg: Leg, trip: Trip, start: Int, end: Int) -> Bool {
  stops = trip.actual
  if not (0 <= start <= end <= stops.size) { return false }

  has_right_ends = leg.from == (if start == 0 { trip.home } else { stops[start - 1].city })
    and leg.to == (if end == stops.size { trip.home } else { stops[end].city })
    and (start == 0 or leg.date == stops[start - 1].leave)
    and (start > 0 or end == stops.size or leg.date == stops[end].arrive)
  tickets = trip.receipts.filter(receipt => is_on_leg(receipt, stops, start, end))
  has_right_tickets = leg.receipts == tickets.map(ticket => ticket.id)
    and leg.billed == tickets.map(ticket => ticket.amount).sum()
  has_right_hold = match leg.held {
    none => not is_held(trip, start, end)
    some(held) => is_held_to(held.date, trip, start, end)
      and is_right_cap(held.direct_fare, leg, trip, start, end)
      and leg.paid == min(leg.billed, held.direct_fare)
  }

  has_right_pay = match leg.detour {
    none => start == end and (leg.held is not none or leg.paid == leg.billed)
    some(detour) => start < end
      and detour.via == stops[start..end].map(stop => stop.city)
      and is_right_cap(detour.direct_fare, leg, trip, start, end)
      and leg.paid == min(leg.billed, detour.direct_fare)
  }

  has_right_ends and has_right_tickets and has_right_hold and has_right_pay
}

// Whether a leg needs no cap, stays in one city, or has a direct fare to be capped at.
spec fn has_direct_fare(trip: Trip, start: Size, end: Size) -> Bool {
  stops = trip.actual
  if not (start <= end <= stops.size) { return true }
  if start == end and not is_held(trip, start, end) { return true }

  from = if start == 0 { trip.home } else { stops[start - 1].city }
  to = if end == stops.size { trip.home } else { stops[end].city }
  from == to
    or priced_gap(trip, start, end) is not none
    or any fare in trip.approved.fares + trip.fare_quotes { fare.from == from and fare.to == to }
}

// Whether that's so for each leg, with its run of personal stops taken whole.
pub spec fn has_direct_fares(trip: Trip) -> Bool {
  stops = trip.actual
  every end in 0..=stops.size {
    every start in 0..=end {
      is_leg = (start == 0 or stops[start - 1].purpose == :business)
        and (end == stops.size or stops[end].purpose == :business)
        and every at in start..end { stops[at].purpose == :personal }
      if is_leg { has_direct_fare(trip, start, end) }
    }
  }
}

fn leg_for(trip: Trip, start: Size, end: Size) -> Leg {
  require start <= end <= trip.actual.size, trip.actual.size > 0
  claim if succeeds { is_right_leg(result, trip, start, end) }
  claim if has_direct_fare(trip, start, end) { succeeds or fails :too_large }

  stops = trip.actual
  origin = stops.get(start - 1)
  destination = stops.get(end)
  from = origin?.city else trip.home
  to = destination?.city else trip.home
  date = origin?.leave else destination?.arrive else stops[0].arrive

  tickets = trip.receipts.filter(receipt => is_ticket_for(receipt, stops, start, end))
  billed = add_up(tickets.map(ticket => ticket.amount))
  receipts = tickets.map(ticket => ticket.id)
  approved_date = held_date(trip, start, end)
  if start == end and approved_date is none {
    return Leg { date, from, to, receipts, billed, detour: none, paid: billed }
  }

  gap = if origin is some(first) and destination is some(second) {
    gap_between(first, second, trip.approved.stops)
  } else {
    none
  }

  cap = gap?.price(trip.approved.fares, trip.home)
    else direct_fare(trip.known_fares(), from, to, approved_date else date)
  via = stops[start..end].map(stop => stop.city)
  detour: Detour? = if start == end { none } else { Detour { via, direct_fare: cap } }
  held = approved_date.map(day => Held { date: day, direct_fare: cap })
  Leg { date, from, to, receipts, billed, detour, held, paid: min(billed, cap) }
}

// The positions at which the business-only trip arrives: each business stop, and then home.
pub spec fn arrivals(stops: [Stop], upto: Int) -> List<Int> {
  range_list(0, upto).filter(at => at >= stops.size or stops[at].purpose == :business)
}

// There's one leg for each arrival, which starts just after the arrival before it.
pub spec fn are_right_legs(legs: [Leg], trip: Trip) -> Bool {
  if trip.actual.is_empty() { return legs.is_empty() }
  are_legs_to(legs, trip, arrivals(trip.actual, trip.actual.size + 1))
}

spec fn are_legs_to(legs: [Leg], trip: Trip, ends: [Int]) -> Bool {
  legs.size == ends.size and every i, leg in legs {
    is_right_leg(leg, trip, if i == 0 { 0 } else { ends[i - 1] + 1 }, ends[i])
  }
}

pub spec fn are_within_holds(legs: [Leg]) -> Bool {
  every leg in legs {
    if leg.held is some(held) { leg.billed <= held.direct_fare }
  }
}

pub fn legs_of(trip: Trip) -> List<Leg> {
  claim if succeeds { are_right_legs(result, trip) }
  claim if has_direct_fares(trip) { succeeds or fails :too_large }

  // The employer never pays more for a leg than the business-only trip would have.
  claim if succeeds {
    every leg in result { leg.paid <= leg.business_only_cost() }
  }

  if trip.actual.is_empty() { return [] }
  var legs = List<Leg>(), start: Size = 0
  for end in 0..trip.actual.size + 1 {
    invariant are_legs_to(legs, trip, arrivals(trip.actual, end))
    invariant start == (arrivals(trip.actual, end).last() else -1) + 1
    invariant start <= end
      and (start == 0 or start > trip.actual.size or trip.actual[start - 1].purpose == :business)
    invariant every at in start..end {
      at < trip.actual.size and trip.actual[at].purpose == :personal
    }

    if trip.actual.get(end) is some(stop) and not stop.is_business() { continue }
    legs.push(leg_for(trip, start, end))
    start = end + 1
  }

  legs
}
