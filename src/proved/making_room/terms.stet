// The terms of `making_room_adds_nothing`: when a trip only makes room for personal stops, and what
// the approved trip has to have paid for the two to be compared.
part of proved

// The positions of the business stops.
spec fn visits_in(stops: [Stop]) -> [Int] {
  opaque

  claim every at in result { 0 <= at < stops.size and stops[at].purpose == :business }
  claim every at, stop in stops { stop.purpose == :personal or result.has(at) }
  claim every j in 0..result.size {
    every i in 0..j { result[i] < result[j] }
  }

  range_list(0, stops.size).filter(at => stops[at].purpose == :business)
}

// The approved dates of one real stop: all of the plan's visit number `visit`, or a stretch of it.
pub data Part { visit: Int, arrive: Date, leave: Date }

// Whether the parts make up the plan's visits, in order. Each ends its visit, or else ends on the
// day that the next part begins.
pub spec fn is_cut_into(plan: [Stop], parts: [Part]) -> Bool {
  parts.is_empty() == plan.is_empty() and every k, part in parts {
    is_first = k == 0 or parts[k - 1].visit != part.visit
    is_last = k + 1 == parts.size or parts[k + 1].visit != part.visit
    plan.get(part.visit) is some(planned)
      and planned.arrive <= part.arrive <= part.leave <= planned.leave
      and (if is_first {
        part.arrive == planned.arrive
          and part.visit == (if k == 0 { 0 } else { parts[k - 1].visit + 1 })
      })
      and part.leave == (if is_last { planned.leave } else { parts[k + 1].arrive })
      and (k + 1 < parts.size or part.visit + 1 == plan.size)
  }
}

// Whether the real trip makes just those parts, in their order, each in its city and for as long.
// Only a personal stop breaks a visit, or comes between two that shared a day. A stop that had to
// move says `employee`, though a whole visit may name nobody.
pub spec fn only_makes_room(trip: Trip, parts: [Part]) -> Bool {
  plan = trip.approved.stops
  visits = visits_in(trip.actual)
  is_cut_into(plan, parts) and visits.size == parts.size and every k, part in parts {
    stop = trip.actual[visits[k]]
    plan.get(part.visit) is some(planned)
      and stop.is_part_of(planned)
      and stop.city == planned.city
      and days_between(stop.arrive, stop.leave) == days_between(part.arrive, part.leave)
      and (stop.arrive == part.arrive
        or stop.moved_by == :employee
        or (stop.moved_by is none
          and part.arrive == planned.arrive
          and part.leave == planned.leave))
      and if k + 1 < parts.size and visits[k + 1] == visits[k] + 1 {
        parts[k + 1].visit != part.visit
          and (part.leave < parts[k + 1].arrive or stop.leave == trip.actual[visits[k + 1]].arrive)
      }
  }
}

// Whether `approved` is a date of part number `k`, and moved with that part to `real`.
spec fn moved_with(k: Int, trip: Trip, parts: [Part], approved: Date, real: Date) -> Bool {
  part = parts.get(k) else return false
  at = visits_in(trip.actual).get(k) else return false
  part.arrive <= approved <= part.leave
    and days_between(trip.actual[at].arrive, real) == days_between(part.arrive, approved)
}

// Whether each meal that `as_approved` provides on a visit is still provided when the visit moves.
pub spec fn takes_meals_along(
  trip: Trip,
  parts: [Part],
  as_approved: Trip,
  allowances: Allowances,
) -> Bool {
  every approved: Date {
    every meal: Meal {
      if as_approved.is_business_day(approved)
          and was_provided(meal, as_approved, allowances, approved) {
        any k in 0..parts.size {
          any real: Date {
            moved_with(k, trip, parts, approved, real)
              and was_provided(meal, trip, allowances, real)
          }
        }
      }
    }
  }
}

// The room rate of part number `k`, if its stop says that the employee moved it.
spec fn rate_if_moved(k: Int, trip: Trip, parts: [Part]) -> Amount? {
  at = try visits_in(trip.actual).get(k)
  planned = try trip.approved.stops.get((try parts.get(k)).visit)
  if trip.actual[at].moved_by == :employee { planned.room_rate } else { none }
}

// Whether `as_approved` has a room for each night of a visit that has one in `trip`. It costs as
// much as the real one, or else, where the employee moved the stop, as much as the room rate.
pub spec fn takes_rooms_along(trip: Trip, parts: [Part], as_approved: Trip) -> Bool {
  every k, part in parts {
    every approved: Date {
      every room in trip.receipts {
        if room.item.value is :lodging(booked)
            and room.purpose != :personal
            and approved < part.leave
            and moved_with(k, trip, parts, approved, booked.night) {
          any other in as_approved.receipts {
            is_room_for(other, approved)
              and min(room.amount, rate_if_moved(k, trip, parts) else room.amount) <= other.amount
          }
        }
      }
    }
  }
}

// Whether `as_approved` spends each of a visit's nights with friends the same way, or else in a
// room. That room earns as much as the flat sum, or, where the employee moved the stop, cost the
// room rate.
pub spec fn takes_friends_along(
  trip: Trip,
  parts: [Part],
  as_approved: Trip,
  allowances: Allowances,
) -> Bool {
  every k, part in parts {
    every approved: Date {
      every night in trip.nights_with_friends {
        if approved < part.leave and moved_with(k, trip, parts, approved, night) {
          (as_approved.nights_with_friends.has(approved)
              and every room in as_approved.receipts { not is_room_for(room, approved) })
            or any room in as_approved.receipts {
              is_room_for(room, approved) and covers_flat_sum(room, k, trip, parts, allowances)
            }
        }
      }
    }
  }
}

spec fn covers_flat_sum(
  room: Receipt,
  k: Int,
  trip: Trip,
  parts: [Part],
  allowances: Allowances,
) -> Bool {
  if rate_if_moved(k, trip, parts) is some(rate) and rate <= room.amount { return true }
  parts.get(k) is some(part)
    and trip.approved.stops.get(part.visit) is some(planned)
    and allowances.get(planned.city) is some(allowance)
    and allowance.with_friends is some(sum)
    and sum <= min(room.amount, allowance.lodging)
}

spec fn has_moved(k: Int, trip: Trip, parts: [Part]) -> Bool {
  visits_in(trip.actual).get(k) is some(at)
    and parts.get(k) is some(part)
    and trip.actual[at].arrive != part.arrive
}

pub spec fn each_move_says_employee(trip: Trip, parts: [Part]) -> Bool {
  every k, at in visits_in(trip.actual) {
    if has_moved(k, trip, parts) { trip.actual[at].moved_by == :employee }
  }
}

// The gap in the plan before its visit number `k`, if there is one.
spec fn gap_before(k: Int, plan: [Stop]) -> Gap? {
  earlier = try plan.get(k - 1)
  later = try plan.get(k)
  if later.arrive <= earlier.leave { return none }
  Gap {
    earlier_id: earlier.id,
    from: earlier.city,
    first_day: earlier.leave,
    later_id: later.id,
    to: later.city,
    last_day: later.arrive,
  }
}

// Whether approved leg number `k` cost at least the plan's price for its gap, or with no such
// price, a fare that the plan lists for its date.
spec fn paid_approved_fare(leg: Leg, k: Int, trip: Trip) -> Bool {
  fares = trip.approved.fares
  if gap_before(k, trip.approved.stops) is some(gap) and gap.has_price(fares, trip.home) {
    return gap.costs_at_most(leg.billed.units, fares, trip.home)
  }

  leg.from == leg.to or any fare in fares {
    fare.from == leg.from
      and fare.to == leg.to
      and fare.date == leg.date
      and fare.amount <= leg.billed
  }
}

pub spec fn paid_approved_fares(approved_legs: [Leg], trip: Trip) -> Bool {
  every k, leg in approved_legs { paid_approved_fare(leg, k, trip) }
}

// The number of the approved leg to the visit that real leg number `k` leads to, or to home.
spec fn approved_leg(k: Int, trip: Trip, parts: [Part]) -> Int {
  parts.get(k)?.visit else trip.approved.stops.size
}

// Whether each direct leg that's still on its approved date cost no more than on the approved trip.
pub spec fn kept_other_fares(legs: [Leg], approved_legs: [Leg], trip: Trip, parts: [Part]) -> Bool {
  every k, leg in legs {
    if leg.detour is none and not has_moved(max(k - 1, 0), trip, parts) {
      approved_legs.get(approved_leg(k, trip, parts)) is some(approved)
        and leg.billed <= approved.billed
    }
  }
}
