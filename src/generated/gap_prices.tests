// Generates plans with a gap between each visit and the next, and trips that take detours in those
// gaps and put their visits off. These tests know nothing of how a leg's cap is found.
import ../money { Amount, Money }
import ../samples { allowances, fare, moved_by, personal_stop, ticket, visit }
import ../settlement { settle }
import ../trips { Trip }

type Few = Int where 0 <= it <= 2
type Nights = Int where 1 <= it <= 3
type Price = Int where 0 <= it <= 150
type DayOfMonth = Int where 1 <= it <= 25

// A visit of two nights. If it's late, the employee takes a personal night first.
data Visit { is_in_york: Bool, is_late: Bool }

// The plan spends a gap at home, or else goes straight on.
data Gap {
  nights: Nights,
  fare_home: Price?,
  fare_on: Price,
  days_to_spare: Few,  // How long before the next visit the plan's fare to it is dated.
  detour: Detour?,
  surcharge: Price,  // What the real ticket to the next visit costs on top.
}

data Detour { nights: Few, fare: Price }

data Outline { first: Visit, rest: List<(Gap, Visit)>, quote: Price, quoted_for: DayOfMonth }
  where rest.size <= 4  // More might not fit in March.

fn Visit.city(self) -> Str {
  if @is_in_york { "York" } else { "Leeds" }
}

// Approves a visit, and makes it.
fn add_visit(edit trip: Trip, id: Str, one: Visit, day: Int) {
  trip.approved.stops.push(visit(id, one.city(), day, day + 2))
  if one.is_late {
    trip.actual.push(personal_stop("before {id}", one.city(), day, day + 1))
    trip.actual.push(moved_by(:employee, visit(id, one.city(), day + 1, day + 3)))
  } else {
    trip.actual.push(visit(id, one.city(), day, day + 2))
  }
}

// A ticket home in mid-trip leads to `home` if `says_home`, and otherwise to the next visit.
fn trip_of(outline: Outline, says_home: Bool = false) -> Trip {
  var trip = samples.trip_of([], [ticket("out", 60, "first")]), last = outline.first, day = 3
  trip.approved.fares.push(fare("London", last.city(), 60, 1))
  add_visit(edit trip, "first", last, 1)
  for at, (gap, next) in outline.rest {
    id = "visit {at}"
    due = day + gap.nights
    if gap.detour is some(detour) {
      start = day + Int(last.is_late)
      trip.actual.push(
        personal_stop("family {at}", "Paris", start, min(start + detour.nights, due))
      )
      trip.receipts.push(ticket("to family {at}", Money(detour.fare), "family {at}"))
    }

    if gap.fare_home is some(price) {
      trip.approved.fares.push(fare(last.city(), "London", Money(price), day))
      trip.receipts.push(ticket("home {at}", Money(price), if says_home { "home" } else { id }))
    }

    from = if gap.fare_home is none { last.city() } else { "London" }
    earliest = if gap.fare_home is none { day } else { day + 1 }
    trip.approved.fares.push(
      fare(from, next.city(), Money(gap.fare_on), max(earliest, due - gap.days_to_spare))
    )
    trip.receipts.push(ticket("to {id}", Money(gap.fare_on + gap.surcharge), id))
    add_visit(edit trip, id, next, due)
    last = next
    day = due + 2
  }

  trip.approved.fares.push(fare(last.city(), "London", 70, day))
  trip.receipts.push(ticket("back", 70, "home"))
  for (from, to) in [("Leeds", "York"), ("York", "Leeds")] {
    trip.fare_quotes.push(fare(from, to, Money(outline.quote), outline.quoted_for))
  }

  trip
}

test "a ticket home in mid-trip is settled with its own leg, or else named in a refusal" (
  outline: Outline,
) {
  expected = settle(trip_of(outline), allowances())
  settled = settle(trip_of(outline, says_home: true), allowances()) catch problem {
    at = outline.rest.find_where(((gap, _)) => gap.fare_home is not none)
      else panic("it was refused, though it never went home")
    expect problem.text().starts_with("receipt 'home {at}' ")
    return
  }

  expect settled == expected
}

test "a detour or held leg in a gap is repaid up to the plan's price for it, whatever the quote" (
  outline: Outline,
) {
  legs = settle(trip_of(outline), allowances()).legs
  var last = outline.first
  for at, (gap, next) in outline.rest {
    leg = legs[at + 1]
    is_within_one_city = gap.fare_home is none and last.city() == next.city()
    price = if is_within_one_city { 0 } else { (gap.fare_home else 0) + gap.fare_on }
    spent = (gap.detour?.fare else 0) + (gap.fare_home else 0) + gap.fare_on + gap.surcharge
    is_capped = gap.detour is not none or last.is_late or next.is_late
    expect leg.paid == Money(if is_capped { min(spent, price) } else { spent })
    expect leg.business_only_cost() == Money(if is_capped { price } else { spent })
    last = next
  }
}

test "detours and late visits never raise the total, and lose none of the approved tickets" (
  drawn: Outline,
) {
  // A ticket within one city isn't a fare that a detour keeps, so these plans have none.
  var outline = copy drawn, last = drawn.first
  for edit step in outline.rest {
    step.0.surcharge = 0
    if step.0.fare_home is none and step.1.city() == last.city() { step.0.fare_on = 0 }
    last = step.1
  }

  var as_approved = copy outline
  as_approved.first.is_late = false
  for edit step in as_approved.rest {
    step.0.detour = none
    step.1.is_late = false
  }

  real = settle(trip_of(outline), allowances())
  approved = settle(trip_of(as_approved), allowances())
  expect real.employer_pays <= approved.employer_pays
  expect real.legs.map(leg => leg.paid) == approved.legs.map(leg => leg.paid)
}
