// Puts personal stops between and within the visits of generated approved trips, and makes the
// fares and rooms dearer on every new date. These tests know nothing of how a price is held.
import ../allowances { Meal }
import ../fares { Fare }
import ../itinerary { Cause, Stop }
import ../meals { ProvidedMeal }
import ../money { Amount, Money }
import ../moves { check_moves }
import ../samples { at_rate, march, personal_stop, room, ticket, visit }
import ../settlement { Settlement, work_out }
import ../trips { Trip }

type Few = Int where 0 <= it <= 2
type Price = Int where 0 <= it <= 150

// A stretch of an approved visit, which becomes one real stop.
data Stretch {
  nights: Few,
  nights_off_before: Few?,  // The length of the personal stop before it, if there is one.
  carries_on: Bool,         // After a personal stop, it's more of the same visit.
  is_in_york: Bool,
  follows_a_gap: Bool,
  room_rate: Price,
  meals_on_leaving: List<Meal>,
  surcharge: Price,  // What its rooms and tickets cost on top, if they move.
}

data Outline { stretches: List<Stretch>, days_early: Few, ends_with_a_detour: Bool }
  where 1 <= stretches.size <= 5  // More might not fit in March.

const approved_start = 3

fn route_price(from: Str, to: Str) -> Amount {
  if from == to { 0 } else if to == "London" { 70 } else { 30 }
}

fn Outline.is_resumed(self, at: Size) -> Bool {
  at > 0 and @stretches[at].carries_on and @stretches[at].nights_off_before is not none
}

// Each stretch on its approved dates, with the id, city and room rate of its visit.
fn approved_parts(outline: Outline) -> List<Stop> {
  var parts = List<Stop>(), day = approved_start
  for at, stretch in outline.stretches {
    if outline.is_resumed(at) {
      parts.push(Stop { ..parts[at - 1], arrive: march(day), leave: march(day + stretch.nights) })
    } else {
      if stretch.follows_a_gap and at > 0 { day += 1 }
      city = if stretch.is_in_york { "York" } else { "Leeds" }
      parts.push(
        at_rate(Money(stretch.room_rate), visit("visit {at}", city, day, day + stretch.nights))
      )
    }

    day += stretch.nights
  }

  parts
}

fn add_rooms_and_meals(edit trip: Trip, stop: Stop, stretch: Stretch, price: Amount) {
  for night in Int(stop.arrive.day)..Int(stop.leave.day) {
    trip.receipts.push(room("room {night}", price, night))
  }

  for meal in stretch.meals_on_leaving {
    trip.provided_meals.push(ProvidedMeal { date: stop.leave, meal })
  }
}

// Buys the ticket for the leg that leads to `next`, or home, and returns the fare that it paid.
fn buy_ticket(edit trip: Trip, next: Stop?, surcharge: Price) -> Fare {
  origin = trip.actual.last_where(stop => stop.is_business())
  from = origin?.city else trip.home
  to = next?.city else trip.home
  date = origin?.leave else next?.arrive else panic("an outline has a visit")
  price = Fare { date, from, to, amount: route_price(from, to) + Money(surcharge) }
  trip.receipts.push(ticket("ticket {trip.receipts.size}", price.amount, next?.id else "home"))
  price
}

fn as_approved(outline: Outline) -> Trip {
  var trip = samples.trip_of([], [])
  for at, part in approved_parts(outline) {
    add_rooms_and_meals(
      edit trip,
      part,
      outline.stretches[at],
      part.room_rate else panic("it has one"),
    )
    if outline.is_resumed(at) {
      trip.actual[trip.actual.size - 1].leave = part.leave
    } else {
      price = buy_ticket(edit trip, part, 0)
      trip.approved.fares.push(price)
      trip.actual.push(part)
    }
  }

  price = buy_ticket(edit trip, none, 0)
  trip.approved.fares.push(price)
  trip.approved.stops = trip.actual
  trip
}

fn add_detour(edit trip: Trip, day: Int, nights: Few) {
  id = "family {trip.actual.size}"
  trip.actual.push(personal_stop(id, "Whitby", day, day + nights))
  trip.receipts.push(ticket("to {id}", 25, id))
}

// Each stop that had to move says that `mover` moved it. Each dearer fare is quoted too.
fn real_trip(outline: Outline, mover: Cause) -> Trip {
  var trip = Trip { ..samples.trip_of([], []), approved: as_approved(outline).approved }
  var day = approved_start - outline.days_early, last_surcharge: Price? = none
  parts = approved_parts(outline)
  for at, stretch in outline.stretches {
    if at > 0 and parts[at - 1].leave < parts[at].arrive { day += 1 }
    if stretch.nights_off_before is some(nights) {
      add_detour(edit trip, day, nights)
      day += nights
    }

    has_moved = march(day) != parts[at].arrive
    surcharge: Price = if has_moved { stretch.surcharge } else { 0 }
    var stop = visit("visit {at}", parts[at].city, day, day + stretch.nights)
    if has_moved { stop.moved_by = mover }
    if outline.is_resumed(at) { stop.resumes = parts[at].id }

    quote = buy_ticket(edit trip, stop, last_surcharge else surcharge)
    trip.fare_quotes.push(quote)
    add_rooms_and_meals(
      edit trip,
      stop,
      stretch,
      (parts[at].room_rate else panic("it has one")) + Money(surcharge),
    )
    trip.actual.push(stop)
    day += stretch.nights
    last_surcharge = surcharge
  }

  if outline.ends_with_a_detour { add_detour(edit trip, day, 2) }
  quote = buy_ticket(edit trip, none, last_surcharge else 0)
  trip.fare_quotes.push(quote)
  trip
}

// `settle` would refuse a trip in which a gap moved, and gives the same amounts for the rest.
fn settled(trip: Trip) -> Settlement {
  check_moves(trip)
  work_out(trip, samples.allowances())
}

test "if the employee made room, the employer pays just what the approved trip costs" (
  outline: Outline,
) {
  approved = work_out(as_approved(outline), samples.allowances())
  real = settled(real_trip(outline, :employee))
  expect real.employer_pays == approved.employer_pays
  expect real.business_only_cost == approved.employer_pays
}

test "nor does it pay more if the moved nights are spent with friends, whatever the flat sum" (
  outline: Outline,
  flat_sum: Price,
) {
  var rates = samples.allowances(), trip = real_trip(outline, :employee)
  for _, edit allowance in rates { allowance.with_friends = Money(flat_sum) }
  for stop in trip.actual.filter(one => one.moved_by == :employee) {
    for night in Int(stop.arrive.day)..Int(stop.leave.day) {
      trip.receipts.retain(receipt => receipt.id != "room {night}")
      trip.nights_with_friends.push(march(night))
    }
  }

  expect work_out(trip, rates).employer_pays <= work_out(as_approved(outline), rates).employer_pays
}

test "if others moved every stop, the trip is paid as if nothing had been approved" (
  outline: Outline,
) {
  var trip = real_trip(outline, each(Cause.employer, Cause.third_party))
  real = settled(trip)
  trip.approved.stops.clear()
  unplanned = work_out(trip, samples.allowances())
  expect real.legs == unplanned.legs
  expect real.days.filter(day => day.entitlement is :business(_))
    == unplanned.days.filter(day => day.entitlement is :business(_))
}
