// Puts personal stops into generated approved trips, and compares what the employer pays with and
// without them. These tests know nothing of how a day or a fare is worked out.
import ../allowances { Meal }
import ../meals { ProvidedMeal }
import ../money { Amount, Money }
import ../samples
import ../settlement { Settlement, work_out }
import ../trips { Trip }

type Few = Int where 0 <= it <= 2
type Price = Int where 0 <= it <= 150

data PersonalStay { nights: Few, fare: Price, room: Price }
type Detour = List<PersonalStay> where it.size <= 2

// A visit takes its rooms, friends, meals and expense along when it moves.
data Visit {
  is_in_york: Bool,
  nights: Few,
  follows_a_gap: Bool,  // Without a gap, it shares a day with the visit before it.
  room: Price,
  includes_breakfast: Bool,
  stays_with_friends: Bool,  // Then it has no room.
  meals_on_arriving: List<Meal>,
  meals_on_leaving: List<Meal>,
  expense: Price,
  detour_before: Detour,
}

data Outline {
  visits: List<Visit>,
  detour_home: Detour,
  days_early: Few,  // Room can be made by setting out sooner, as well as by coming back later.
} where visits.size <= 4  // More might not fit in March.

const approved_start = 3

fn direct_fare(from: Str, to: Str) -> Amount {
  if from == to { 0 } else { 30 }
}

// The city of the latest visit, or home.
fn last_city(trip: Trip) -> Text {
  trip.actual.last_where(stop => stop.is_business())?.city else trip.home
}

// Returns the day on which the detour ends.
fn add_detour(edit trip: Trip, detour: Detour, start: Int) -> Int {
  var day = start
  for stay in detour {
    id = "personal {trip.actual.size}"
    trip.actual.push(samples.personal_stop(id, "Leeds", day, day + stay.nights))
    trip.receipts.push(samples.ticket("to {id}", Money(stay.fare), id))
    for night in day..day + stay.nights {
      trip.nights_with_friends.push(samples.march(night))
      trip.receipts.push(samples.room_with_breakfast("room {night}", Money(stay.room), night))
    }

    day += stay.nights
  }

  day
}

fn add_visit(edit trip: Trip, id: Str, visit: Visit, arrive: Int) {
  leave = arrive + visit.nights
  city = if visit.is_in_york { "York" } else { "Leeds" }
  trip.receipts.push(samples.ticket("to {id}", direct_fare(last_city(trip), city), id))
  trip.actual.push(samples.visit(id, city, arrive, leave))
  trip.receipts.push(samples.expense("at {id}", Money(visit.expense), leave))
  for night in arrive..leave {
    if visit.stays_with_friends {
      trip.nights_with_friends.push(samples.march(night))
      continue
    }

    trip.receipts.push(
      if visit.includes_breakfast {
        samples.room_with_breakfast("room {night}", Money(visit.room), night)
      } else {
        samples.room("room {night}", Money(visit.room), night)
      }
    )
  }

  for meal in visit.meals_on_arriving {
    trip.provided_meals.push(ProvidedMeal { date: samples.march(arrive), meal })
  }

  for meal in visit.meals_on_leaving {
    trip.provided_meals.push(ProvidedMeal { date: samples.march(leave), meal })
  }
}

fn trip_of(outline: Outline) -> Trip {
  var trip = samples.trip_of([], []), day = approved_start - outline.days_early
  for at, visit in outline.visits {
    is_free_on = add_detour(edit trip, visit.detour_before, day)
    day = max(is_free_on, if visit.follows_a_gap { day + 1 } else { day })
    add_visit(edit trip, "visit {at}", visit, day)
    day += visit.nights
  }

  _ = add_detour(edit trip, outline.detour_home, day)
  if not trip.actual.is_empty() {
    trip.receipts.push(samples.ticket("back", direct_fare(last_city(trip), "London"), "home"))
  }

  cities = ["London", "Leeds", "York"]
  for from in cities {
    for to in cities {
      trip.fare_quotes.push(samples.fare(from, to, direct_fare(from, to), 1))
    }
  }

  trip
}

fn as_approved(outline: Outline) -> Trip {
  visits = outline.visits.map(visit => Visit { ..visit, detour_before: [] })
  trip_of(Outline { visits, detour_home: [], days_early: 0 })
}

// Prices a real trip against the outline's approved one. `settle` would refuse those in which a gap
// moved, and gives the same amounts for the rest.
fn settled(take real: Trip, outline: Outline) -> Settlement {
  real.approved.stops = as_approved(outline).actual
  work_out(real, samples.allowances())
}

test "personal stops never raise what the employer pays for an approved trip" (outline: Outline) {
  approved = settled(as_approved(outline), outline)
  real = settled(trip_of(outline), outline)
  expect real.employer_pays <= approved.employer_pays

  // Nor does the traveler lose any of the approved trip's allowances.
  expect real.business_only_cost == approved.employer_pays
}

// Here the real trip has no gaps, so visits that were approved for different days may share one.
test "nor do they when a gap in the approved trip makes room for them" (outline: Outline) {
  visits = outline.visits.map(visit => Visit { ..visit, follows_a_gap: false })
  expect settled(trip_of(Outline { ..outline, visits }), outline).employer_pays
    <= settled(as_approved(outline), outline).employer_pays
}
