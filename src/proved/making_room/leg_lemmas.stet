// Lemmas about legs, for `making_room_adds_nothing`. A leg within a visit costs nothing, and each
// other is matched with the approved leg between the same two visits.
part of proved

// What the lemmas below need to know of the two trips.
spec fn are_legs_comparable(
  legs: [Leg],
  plain: [Leg],
  trip: Trip,
  parts: [Part],
  as_approved: Trip,
) -> Bool {
  trip.is_valid()
    and has_sound_moves(trip)
    and only_makes_room(trip, parts)
    and each_move_says_employee(trip, parts)
    and as_approved.actual == trip.approved.stops
    and as_approved.home == trip.home
    and paid_approved_fares(plain, trip)
    and kept_other_fares(legs, plain, trip, parts)
}

// Where real leg number `k` lies among the stops.
spec fn span_of(k: Int, trip: Trip) -> Span {
  visits = visits_in(trip.actual)
  Span { first: (visits.get(k - 1) else -1) + 1, arrival: visits.get(k) else trip.actual.size }
}

spec fn go_between_visits(legs: [Leg], trip: Trip) -> Bool {
  legs.size == visits_in(trip.actual).size + 1
    and every k, leg in legs { is_right_leg(leg, trip, span_of(k, trip)) }
}

spec fn go_between_stops(legs: [Leg], trip: Trip) -> Bool {
  legs.size == trip.actual.size + 1
    and every k, leg in legs { is_right_leg(leg, trip, direct_span(k)) }
}

proof fn legs_go_between_visits(legs: [Leg], trip: Trip) {
  require are_right_legs(legs, trip), not trip.actual.is_empty()
  claim go_between_visits(legs, trip)

  stops = trip.actual
  prove visits_in(stops) == arrivals(stops, stops.size) by { unfold visits_in(stops) }
}

proof fn direct_legs_go_between_stops(legs: [Leg], trip: Trip) {
  require are_right_legs(legs, trip), not trip.actual.is_empty()
  require every stop in trip.actual { stop.purpose == :business }
  claim go_between_stops(legs, trip)
}

spec fn is_within_a_visit(k: Int, parts: [Part]) -> Bool {
  0 < k < parts.size and parts[k - 1].visit == parts[k].visit
}

// A leg's cap is the direct fare for its approved date, whether it's held or didn't move.
proof fn leg_keeps_its_approved_date(
  leg: Leg,
  approved: Leg,
  trip: Trip,
  parts: [Part],
  as_approved: Trip,
  k: Int,
) {
  require trip.is_valid(), only_makes_room(trip, parts), each_move_says_employee(trip, parts)
  require as_approved.actual == trip.approved.stops, as_approved.home == trip.home
  require 0 <= k <= parts.size, not parts.is_empty(), not is_within_a_visit(k, parts)
  require is_right_leg(leg, trip, span_of(k, trip))
  require is_right_leg(approved, as_approved, direct_span(approved_leg(k, trip, parts)))
  claim leg.from == approved.from and leg.to == approved.to
  claim (leg.held?.date else leg.date) == approved.date
  claim leg.held is not none or not has_moved(max(k - 1, 0), trip, parts)

  part = parts[max(k - 1, 0)]
  stop = trip.actual[visits_in(trip.actual)[max(k - 1, 0)]]
  planned = trip.approved.stops[part.visit]
  prove stop.is_part_of(planned)
  prove every other in trip.approved.stops {
    if stop.is_part_of(other) { other == planned }
  }

  if k == 0 {
    prove part.visit == 0 and part.arrive == planned.arrive and approved.date == planned.arrive
  } else {
    prove approved_leg(k, trip, parts) == part.visit + 1
    prove part.leave == planned.leave and approved.date == planned.leave
  }
}

// A leg between two visits crosses whatever gap the plan has there.
proof fn leg_keeps_its_gap(trip: Trip, parts: [Part], k: Int) {
  require trip.is_valid(), only_makes_room(trip, parts), each_move_says_employee(trip, parts)
  require 0 <= k <= parts.size
  claim gap_on_leg(trip, span_of(k, trip))
    == if is_within_a_visit(k, parts) {
      none
    } else {
      gap_before(approved_leg(k, trip, parts), trip.approved.stops)
    }

  if k == 0 or k == parts.size { return }
  plan = trip.approved.stops
  first = trip.actual[visits_in(trip.actual)[k - 1]]
  second = trip.actual[visits_in(trip.actual)[k]]
  prove first.is_part_of(plan[parts[k - 1].visit]) and second.is_part_of(plan[parts[k].visit])
  if is_within_a_visit(k, parts) { return }
  prove first.moved_by == :employee or first.leave == plan[parts[k - 1].visit].leave
  prove second.moved_by == :employee or second.arrive == plan[parts[k].visit].arrive
}

proof fn moved_leg_costs_no_more(
  legs: [Leg],
  plain: [Leg],
  trip: Trip,
  parts: [Part],
  as_approved: Trip,
  k: Int,
) {
  require are_legs_comparable(legs, plain, trip, parts, as_approved),
    0 <= k < legs.size,
    not parts.is_empty()
  require go_between_visits(legs, trip), go_between_stops(plain, as_approved)
  claim 0 <= approved_leg(k, trip, parts) < plain.size
  claim legs[k].business_only_cost()
    <= if is_within_a_visit(k, parts) { 0 } else { plain[approved_leg(k, trip, parts)].billed }

  leg = legs[k]
  leg_keeps_its_gap(trip, parts, k)
  if is_within_a_visit(k, parts) {
    // It's a detour that ends in the city where it began.
    prove span_of(k, trip).first < span_of(k, trip).arrival and leg.from == leg.to
    return
  }

  approved = plain[approved_leg(k, trip, parts)]
  leg_keeps_its_approved_date(leg, approved, trip, parts, as_approved, k)
  if leg.held is none and leg.detour is none { return }
  prove is_right_cap(leg.business_only_cost(), leg, trip, span_of(k, trip))
  prove paid_approved_fare(approved, approved_leg(k, trip, parts), trip)

  // The cap is then the cheapest way across, and the approved trip paid for one of them.
  if gap_before(approved_leg(k, trip, parts), trip.approved.stops) is some(gap)
      and gap.has_price(trip.approved.fares, trip.home) {
    prove gap.is_cheapest(leg.business_only_cost(), trip.approved.fares, trip.home)
    return
  }

  fares = trip.approved.fares + trip.fare_quotes
  prove is_nearest_fare(leg.business_only_cost(), fares, approved.from, approved.to, approved.date)
  if approved.from == approved.to { return }
  prove any fare in fares {
    fare.from == approved.from
      and fare.to == approved.to
      and fare.date == approved.date
      and fare.amount <= approved.billed
  }
}

proof fn first_legs_cost_no_more(
  legs: [Leg],
  plain: [Leg],
  trip: Trip,
  parts: [Part],
  as_approved: Trip,
  last: Int,
) {
  require are_legs_comparable(legs, plain, trip, parts, as_approved),
    0 <= last < legs.size,
    not parts.is_empty()
  require go_between_visits(legs, trip), go_between_stops(plain, as_approved)
  claim 0 <= approved_leg(last, trip, parts) < plain.size
    and legs[..last + 1].sum(leg => leg.business_only_cost().units)
      <= plain[..approved_leg(last, trip, parts) + 1].sum(leg => leg.billed.units)

  moved_leg_costs_no_more(legs, plain, trip, parts, as_approved, last)
  if last == 0 { return }

  first_legs_cost_no_more(legs, plain, trip, parts, as_approved, last - 1)

  // Just the legs between visits move on to the next approved leg, so none is matched twice.
  prove approved_leg(last, trip, parts)
    == approved_leg(last - 1, trip, parts) + Int(not is_within_a_visit(last, parts))
}

proof fn moved_legs_cost_no_more(
  legs: [Leg],
  plain: [Leg],
  trip: Trip,
  parts: [Part],
  as_approved: Trip,
) {
  require are_legs_comparable(legs, plain, trip, parts, as_approved)
  require are_right_legs(legs, trip), are_right_legs(plain, as_approved)
  claim legs.sum(leg => leg.business_only_cost().units) <= plain.sum(leg => leg.paid.units)

  if trip.actual.is_empty() { return }
  legs_go_between_visits(legs, trip)

  // With no visits, the one leg goes from home to home.
  if parts.is_empty() {
    prove is_right_leg(legs[0], trip, Span { first: 0, arrival: trip.actual.size })
    prove legs[0].business_only_cost() == 0
    return
  }

  direct_legs_go_between_stops(plain, as_approved)
  first_legs_cost_no_more(legs, plain, trip, parts, as_approved, parts.size)
  prove every leg in plain { leg.paid == leg.billed }
}
