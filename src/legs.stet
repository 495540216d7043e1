// Takes the personal stops out of the journey. What's left are the legs of the business-only trip:
// from home to each business stop in turn, and home again. A leg that really went by way of
// personal stops is a detour, and is repaid only up to the direct fare. A leg that the employee
// moved is held, and is repaid only up to the direct fare for its approved date. Across an
// approved gap, the direct fare is the plan's price for that gap.
part proofs/legs

import time { Date }
import ./fares { nearest_fare, is_nearest_fare }
import ./gaps { Gap, gap_between }
import ./itinerary { Stop, have_own_ids, home_id }
import ./money { Amount, add_up }
import ./receipts { Receipt, are_distinct, chosen_ids_count_once, is_business_fare }
import ./trips { Trip }

pub data Leg {
  date: Date,  // When the business-only trip would make this leg.
  from: Text,
  to: Text,
  receipts: List<Text>,
  billed: Amount,
  detour: Detour?,
  held: Held? = none,
  paid: Amount,
}

// `via` has the cities of the personal stops.
pub data Detour { via: List<Text>, direct_fare: Amount }

// The leg's approved date, and its direct fare. If the leg is a detour too, it has the same fare.
pub data Held { date: Date, direct_fare: Amount }

// The most that's repaid. It's none for a direct leg that isn't held.
pub fn Leg.cap(self) -> Amount? { @held?.direct_fare else @detour?.direct_fare }

pub fn Leg.business_only_cost(self) -> Amount {
  claim result == match (@held, @detour) {
    (some(held), _) => held.direct_fare
    (none, some(detour)) => detour.direct_fare
    (none, none) => @billed
  }

  @cap() else @billed
}

// Where a leg lies among the actual stops. Those in `first..arrival` are its personal stops, and
// the one at `arrival` is the business stop that it leads to. It leaves the stop before `first`.
pub data Span { first: Int, arrival: Int }

fn Span.is_within(self, stops: [Stop]) -> Bool { 0 <= @first <= @arrival <= stops.size }

// It's none for the leg from home.
fn Span.origin(self, stops: [Stop]) -> read Stop? {
  require @is_within(stops)

  if @first == 0 { none } else { stops[@first - 1] }
}

// It's none for the leg home.
fn Span.destination(self, stops: [Stop]) -> read Stop? {
  require @is_within(stops)

  if @arrival == stops.size { none } else { stops[@arrival] }
}

fn Span.personal_stops(self, stops: [Stop]) -> [Stop] {
  require @is_within(stops)

  stops[@first..@arrival]
}

pub fn legs_of(trip: Trip) -> List<Leg> {
  claim if succeeds { are_right_legs(result, trip) }
  claim if has_direct_fares(trip) { succeeds or fails :too_large }

  // The employer never pays more for a leg than the business-only trip would have.
  claim if succeeds {
    every leg in result { leg.paid <= leg.business_only_cost() }
  }

  if trip.actual.is_empty() { return [] }
  var legs = List<Leg>(), first: Size = 0
  for arrival in 0..trip.actual.size + 1 {
    invariant are_legs_to(legs, trip, arrivals(trip.actual, arrival))
    invariant first == (arrivals(trip.actual, arrival).last() else -1) + 1
    invariant every at in first..arrival {
      at < trip.actual.size and trip.actual[at].purpose == :personal
    }

    if trip.actual.get(arrival) is some(stop) and not stop.is_business() { continue }
    legs.push(leg_for(trip, Span { first, arrival }))
    first = arrival + 1
  }

  legs
}

fn leg_for(trip: Trip, span: Span) -> Leg {
  require span.is_within(trip.actual), trip.actual.size > 0
  claim if succeeds { is_right_leg(result, trip, span) }
  claim if has_direct_fare(trip, span) { succeeds or fails :too_large }

  leg = leg_as_billed(trip, span)
  via = span.personal_stops(trip.actual).map(stop => stop.city)
  approved_date = held_date(trip, span)
  if via.is_empty() and approved_date is none { return leg }

  cap = gap_price(trip, span)
    else nearest_fare(trip.known_fares(), leg.from, leg.to, approved_date else leg.date)
  detour: Detour? = if via.is_empty() { none } else { Detour { via, direct_fare: cap } }
  held = approved_date.map(date => Held { date, direct_fare: cap })
  Leg { ..leg, detour, held, paid: min(leg.billed, cap) }
}

// The leg's ends, date and tickets, with no cap.
fn leg_as_billed(trip: Trip, span: Span) -> Leg {
  require span.is_within(trip.actual), trip.actual.size > 0

  origin = span.origin(trip.actual)
  destination = span.destination(trip.actual)
  tickets = trip.receipts.filter(receipt => is_ticket_for(receipt, trip.actual, span))
  billed = add_up(tickets.map(ticket => ticket.amount))
  Leg {
    // With no business stop, the one leg goes from home to home, on the trip's first date.
    date: origin?.leave else destination?.arrive else trip.actual[0].arrive,
    from: origin?.city else trip.home,
    to: destination?.city else trip.home,
    receipts: tickets.map(ticket => ticket.id),
    billed,
    detour: none,
    paid: billed,
  }
}

fn is_ticket_for(receipt: Receipt, stops: [Stop], span: Span) -> Bool {
  require span.is_within(stops)
  claim result == is_on_leg(receipt, stops, span)

  :fare(ticket) = receipt.item.value else return false
  destination = span.destination(stops)?.id else home_id
  receipt.purpose != :personal
    and (ticket.to == destination or span.personal_stops(stops).any(stop => stop.id == ticket.to))
}

// The leg's approved date, if it's held.
fn held_date(trip: Trip, span: Span) -> Date? {
  require span.is_within(trip.actual)
  claim if result is some(date) { is_held_to(date, trip, span) } else { not is_held(trip, span) }

  plan = trip.approved.stops
  if span.origin(trip.actual) is some(origin) { return origin.held_to(plan)?.leave }
  (try span.destination(trip.actual)).held_to(plan)?.arrive
}

// The plan's price for the approved gap that the leg crosses, if there's such a gap and price.
fn gap_price(trip: Trip, span: Span) -> Amount? {
  require span.is_within(trip.actual)

  origin = try span.origin(trip.actual)
  destination = try span.destination(trip.actual)
  gap = try gap_between(origin, destination, trip.approved.stops)
  gap.price(trip.approved.fares, trip.home)
}

// The rest of this file is the terms of the claims above. It's never built, and reads a Span for
// itself, so that a slip in the code can't hide in its own claim.

// Whether the receipt is a business fare that leads to a stop of the span, or to its arrival.
spec fn is_on_leg(receipt: Receipt, stops: [Stop], span: Span) -> Bool {
  :fare(ticket) = receipt.item.value else return false
  receipt.purpose != :personal
    and ((span.arrival == stops.size and ticket.to == home_id)
      or any at, stop in stops { span.first <= at <= span.arrival and stop.id == ticket.to })
}

// Whether the employee moved the stop that the leg leaves, whose visit was to end on `date`. From
// home, it's the visit that the leg leads to, which was to begin then.
pub spec fn is_held_to(date: Date, trip: Trip, span: Span) -> Bool {
  stop =
    trip.actual.get(if span.first == 0 { span.arrival } else { span.first - 1 }) else return false
  stop.moved_by == :employee and any planned in trip.approved.stops {
    stop.is_part_of(planned)
      and date == (if span.first == 0 { planned.arrive } else { planned.leave })
  }
}

spec fn is_held(trip: Trip, span: Span) -> Bool {
  any date: Date { is_held_to(date, trip, span) }
}

pub spec fn gap_on_leg(trip: Trip, span: Span) -> Gap? {
  is_from_or_to_home = span.first == 0 or span.arrival == trip.actual.size
  if is_from_or_to_home { return none }
  origin = try trip.actual.get(span.first - 1)
  gap_between(origin, try trip.actual.get(span.arrival), trip.approved.stops)
}

// The approved gap that a leg crosses, if the plan has a price for it.
spec fn priced_gap(trip: Trip, span: Span) -> Gap? {
  gap = try gap_on_leg(trip, span)
  if gap.has_price(trip.approved.fares, trip.home) { gap } else { none }
}

// Whether `cap` is the plan's price for the leg's gap, whatever the quotes, or with no such price,
// the fare that's nearest to the leg's date, or to the date that it's held to.
pub spec fn is_right_cap(cap: Amount, leg: Leg, trip: Trip, span: Span) -> Bool {
  if priced_gap(trip, span) is some(gap) {
    return gap.is_cheapest(cap, trip.approved.fares, trip.home)
  }

  fares = trip.approved.fares + trip.fare_quotes
  is_nearest_fare(cap, fares, leg.from, leg.to, leg.held?.date else leg.date)
}

// A leg repays its own tickets. If it has a personal stop or is held, it repays no more than the
// direct fare.
pub spec fn is_right_leg(leg: Leg, trip: Trip, span: Span) -> Bool {
  stops = trip.actual
  if not (0 <= span.first <= span.arrival <= stops.size) { return false }

  has_right_ends = leg.from
      == (if span.first == 0 { trip.home } else { stops[span.first - 1].city })
    and leg.to == (if span.arrival == stops.size { trip.home } else { stops[span.arrival].city })
    and (span.first == 0 or leg.date == stops[span.first - 1].leave)
    and (span.first > 0 or span.arrival == stops.size or leg.date == stops[span.arrival].arrive)
  tickets = trip.receipts.filter(receipt => is_on_leg(receipt, stops, span))
  has_right_tickets = leg.receipts == tickets.map(ticket => ticket.id)
    and leg.billed == tickets.map(ticket => ticket.amount).sum()
  has_right_hold = match leg.held {
    none => not is_held(trip, span)
    some(held) => is_held_to(held.date, trip, span)
      and is_right_cap(held.direct_fare, leg, trip, span)
      and leg.paid == min(leg.billed, held.direct_fare)
  }

  has_right_pay = match leg.detour {
    none => span.first == span.arrival and (leg.held is not none or leg.paid == leg.billed)
    some(detour) => span.first < span.arrival
      and detour.via == stops[span.first..span.arrival].map(stop => stop.city)
      and is_right_cap(detour.direct_fare, leg, trip, span)
      and leg.paid == min(leg.billed, detour.direct_fare)
  }

  has_right_ends and has_right_tickets and has_right_hold and has_right_pay
}

// Whether a leg needs no cap, stays in one city, or has a direct fare to be capped at.
spec fn has_direct_fare(trip: Trip, span: Span) -> Bool {
  stops = trip.actual
  if not (0 <= span.first <= span.arrival <= stops.size) { return true }
  if span.first == span.arrival and not is_held(trip, span) { return true }

  from = if span.first == 0 { trip.home } else { stops[span.first - 1].city }
  to = if span.arrival == stops.size { trip.home } else { stops[span.arrival].city }
  from == to
    or priced_gap(trip, span) is not none
    or any fare in trip.approved.fares + trip.fare_quotes { fare.from == from and fare.to == to }
}

// Whether that's so for each leg, with its run of personal stops taken whole.
pub spec fn has_direct_fares(trip: Trip) -> Bool {
  stops = trip.actual
  every arrival in 0..=stops.size {
    every first in 0..=arrival {
      is_leg = (first == 0 or stops[first - 1].purpose == :business)
        and (arrival == stops.size or stops[arrival].purpose == :business)
        and every at in first..arrival { stops[at].purpose == :personal }
      if is_leg { has_direct_fare(trip, Span { first, arrival }) }
    }
  }
}

// A leg with no personal stops.
pub spec fn direct_span(arrival: Size) -> Span { Span { first: arrival, arrival } }

// The positions at which the business-only trip arrives: each business stop, and then home.
pub spec fn arrivals(stops: [Stop], upto: Int) -> List<Int> {
  range_list(0, upto).filter(at => at >= stops.size or stops[at].purpose == :business)
}

// There's one leg for each arrival, which starts just after the arrival before it.
pub spec fn are_right_legs(legs: [Leg], trip: Trip) -> Bool {
  if trip.actual.is_empty() { return legs.is_empty() }
  are_legs_to(legs, trip, arrivals(trip.actual, trip.actual.size + 1))
}

spec fn are_legs_to(legs: [Leg], trip: Trip, ends: [Int]) -> Bool {
  legs.size == ends.size
    and (every end in ends { 0 <= end <= trip.actual.size })
    and every i, leg in legs {
      is_right_leg(leg, trip, Span {
        first: if i == 0 { 0 } else { ends[i - 1] + 1 },
        arrival: ends[i],
      })
    }
}

pub spec fn are_within_holds(legs: [Leg]) -> Bool {
  every leg in legs {
    if leg.held is some(held) { leg.billed <= held.direct_fare }
  }
}
