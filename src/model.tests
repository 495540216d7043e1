// Settles generated trips, and compares the results with a plain model and with variations on the
// same trip. The model is written from the rules in README.md, and calls none of the library's.
import time { Date }
import ./allowances { Meal }
import ./itinerary { Purpose, Stop }
import ./meals { ProvidedMeal }
import ./money { Amount, Money }
import ./receipts { Cause, Receipt }
import ./samples
import ./settlement { Settlement, settle }
import ./trips { Trip }

// The ranges are small, so that stops, receipts and meals often fall on the same day.
type DayOfMonth = Int where 1 <= it <= 9
type Few = Int where 0 <= it <= 2
type Price = Int where 0 <= it <= 150

table City | text: Str {
  leeds    | "Leeds"
  york     | "York"
}

// How a stay was approved. A personal stay that has one is a visit that was dropped.
data Approval { nights: Few, follows_a_gap: Bool }

data Stay {
  city: City,
  purpose: Purpose,
  nights: Few,
  follows_a_gap: Bool,
  fare: Price,
  approval: Approval?,
}

type Cost =
  | room(night: DayOfMonth, includes_breakfast: Bool)
  | expense(day: DayOfMonth)
  | cancellation(Cause)
  | meal

data Bill { cost: Cost, price: Price, purpose: Purpose }

data Sketch {
  stays: List<Stay>,
  approved_delay: Few,  // How much later than the real trip the approved one sets out.
  fare_home: Price,
  bills: List<Bill>,
  meals: List<(DayOfMonth, Meal)>,
} where stays.size <= 8  // More might not fit in March.

fn direct_price(from: Str, to: Str) -> Int {
  if from == to { 0 } else if from == "London" { 60 } else if to == "London" { 70 } else { 15 }
}

fn stops_of(sketch: Sketch) -> List<Stop> {
  var stops = List<Stop>(), day = 1
  for at, stay in sketch.stays {
    if stay.follows_a_gap { day += 1 }
    visit = samples.visit("stop {at}", stay.city.text, day, day + stay.nights)
    stops.push(Stop { ..visit, purpose: stay.purpose })
    day += stay.nights
  }

  stops
}

fn approved_stops_of(sketch: Sketch) -> List<Stop> {
  var stops = List<Stop>(), day = 1 + sketch.approved_delay
  for at, stay in sketch.stays {
    approval = stay.approval else continue
    if approval.follows_a_gap { day += 1 }
    stops.push(samples.visit("stop {at}", stay.city.text, day, day + approval.nights))
    day += approval.nights
  }

  stops
}

fn receipt_of(bill: Bill, id: Str) -> Receipt {
  amount: Amount = Money(bill.price)
  receipt = match bill.cost {
    :room(night, false) => samples.room(id, amount, night)
    :room(night, true) => samples.room_with_breakfast(id, amount, night)
    :expense(day) => samples.expense(id, amount, day)
    :cancellation(cause) => samples.cancellation(id, amount, cause)
    :meal => samples.receipt(id, amount, :meal)
  }

  Receipt { ..receipt, purpose: bill.purpose }
}

fn trip_of(sketch: Sketch) -> Trip {
  var trip = samples.trip_of(stops_of(sketch), [])
  trip.approved.stops = approved_stops_of(sketch)
  for at, bill in sketch.bills { trip.receipts.push(receipt_of(bill, "bill {at}")) }
  for at, stay in sketch.stays {
    trip.receipts.push(samples.ticket("fare {at}", Money(stay.fare), "stop {at}"))
  }

  if not sketch.stays.is_empty() {
    trip.receipts.push(samples.ticket("fare home", Money(sketch.fare_home), "home"))
  }

  for (day, meal) in sketch.meals {
    trip.provided_meals.push(ProvidedMeal { date: samples.march(day), meal })
  }

  cities = ["London", "Leeds", "York"]
  for from in cities {
    for to in cities {
      trip.fare_quotes.push(samples.fare(from, to, Money(direct_price(from, to)), 1))
    }
  }

  trip
}

fn settled(trip: Trip) -> Settlement { settle(trip, samples.allowances()) }

// Walks the journey, and pays up at each business stop and at home.
fn model_fares(sketch: Sketch) -> Int {
  if sketch.stays.is_empty() { return 0 }
  var total = 0, spent = 0, from = "London", strayed = false
  for stay in sketch.stays {
    spent += stay.fare
    if stay.purpose == :personal {
      strayed = true
      continue
    }

    total += if strayed { min(spent, direct_price(from, stay.city.text)) } else { spent }
    spent = 0
    from = stay.city.text
    strayed = false
  }

  spent += sketch.fare_home
  total + if strayed { min(spent, direct_price(from, "London")) } else { spent }
}

fn days_in(stop: Stop) -> Set<Date> { Set.of(stop.arrive.through(stop.leave)) }

// The pairs of dates that count as one day, in order.
fn model_splits(sketch: Sketch) -> List<(Int, Int)> {
  stops = stops_of(sketch)
  approved_days = Map.of(approved_stops_of(sketch), stop => (stop.id, days_in(stop)))
  var splits = List<(Int, Int)>()
  for i, first in stops {
    for j, second in stops {
      if j < i + 2 or first.purpose == :personal or second.purpose == :personal { continue }
      if stops[i + 1..j].any(stop => stop.purpose == :business) { continue }
      first_plan = approved_days.get(first.id) else continue
      second_plan = approved_days.get(second.id) else continue
      if not first_plan.has_any(second_plan) or days_in(first).has_any(days_in(second)) { continue }
      if first_plan.has_all(days_in(first)) and second_plan.has_all(days_in(second)) { continue }
      splits.push((first.leave.day, second.arrive.day))
    }
  }

  splits
}

// Fills in a calendar, and then pays each day and each other bill.
fn model_rest(sketch: Sketch) -> Int {
  var day_in = Map<Int, Text>(), night_in = Map<Int, Text>()
  for stop in stops_of(sketch) {
    if stop.purpose == :personal { continue }
    for day in Int(stop.arrive.day)..=Int(stop.leave.day) { day_in[day] = stop.city }
    for night in Int(stop.arrive.day)..Int(stop.leave.day) { night_in[night] = stop.city }
  }

  var total = 0, provided = Set<(Int, Meal)>()
  for (day, meal) in sketch.meals { provided.add((day, meal)) }
  for night, city in night_in {
    var dearest = -1, has_breakfast = false
    for bill in sketch.bills {
      :room(booked, includes_breakfast) = bill.cost else continue
      if booked != night or bill.purpose == :personal or bill.price <= dearest { continue }
      dearest = bill.price
      has_breakfast = includes_breakfast
    }

    if dearest >= 0 {
      total += min(dearest, if city == "Leeds" { 100 } else { 80 })
    }

    if has_breakfast { provided.add((night + 1, :breakfast)) }
  }

  // A split day hands its meals on to the later date.
  var handed_on = Set<Int>()
  for (earlier, later) in model_splits(sketch) {
    handed_on.add(earlier)
    for meal in Meal.all {
      if provided.has((earlier, meal)) { provided.add((later, meal)) }
    }
  }

  for day, city in day_in {
    if handed_on.has(day) { continue }
    (breakfast, lunch, dinner, incidentals) = if city == "Leeds" {
      (8, 12, 25, 5)
    } else {
      (6, 10, 20, 4)
    }

    total += incidentals
    if not provided.has((day, :breakfast)) { total += breakfast }
    if not provided.has((day, :lunch)) { total += lunch }
    if not provided.has((day, :dinner)) { total += dinner }
  }

  for bill in sketch.bills {
    is_business = bill.purpose == :business
    is_paid = match bill.cost {
      :cancellation(cause) => cause == :employer or (cause == :third_party and is_business)
      :expense(day) => is_business and day_in.has(day)
      :room(_, _) | :meal => false
    }

    if is_paid { total += bill.price }
  }

  total
}

test "the total matches the model" (sketch: Sketch) {
  expect settled(trip_of(sketch)).employer_pays == Money(model_fares(sketch) + model_rest(sketch))
}

// Few sketches have a split day, so this one makes every other stay personal, and approves the
// rest.
test "the total matches the model when visits and detours take turns" (drawn: Sketch) {
  var sketch = copy drawn
  for at, edit stay in sketch.stays {
    stay.purpose = if at % 2 == 0 { :business } else { :personal }
    stay.approval = if at % 2 == 0 {
      stay.approval else Approval { nights: stay.nights, follows_a_gap: false }
    } else {
      none
    }
  }

  expect settled(trip_of(sketch)).employer_pays == Money(model_fares(sketch) + model_rest(sketch))
}

test "each receipt is named exactly once" (sketch: Sketch) {
  trip = trip_of(sketch)
  settlement = settled(trip)
  var named = settlement.extras.map(extra => extra.receipt)
  for leg in settlement.legs { named.extend(leg.receipts) }
  for day in settlement.days {
    if day.entitlement is :business(business) and business.lodging?.receipt is some(id) {
      named.push(id)
    }
  }

  expect named.sorted() == trip.receipts.map(receipt => receipt.id).sorted()
}

test "reporting every meal again changes nothing" (sketch: Sketch) {
  again = Sketch { ..sketch, meals: sketch.meals + sketch.meals }
  expect settled(trip_of(again)) == settled(trip_of(sketch))
}

// The trip as it would have gone with no personal stops: a direct ticket stands in for each
// detour's, and nothing personal was bought, apart from what the employer then canceled.
fn without_detours(sketch: Sketch) -> Trip {
  bills =
    sketch.bills.filter(bill => bill.purpose == :business or bill.cost == :cancellation(:employer))
  var trip = trip_of(Sketch { ..sketch, bills })
  trip.receipts.retain(receipt => receipt.item.value is not :fare(_))

  var from = "London", strayed = false
  for at, stay in sketch.stays {
    if stay.purpose == :business {
      price = if strayed { direct_price(from, stay.city.text) } else { stay.fare }
      trip.receipts.push(samples.ticket("fare {at}", Money(price), "stop {at}"))
      from = stay.city.text
    }

    strayed = stay.purpose == :personal
  }

  trip.actual.retain(stop => stop.purpose == :business)
  if not trip.actual.is_empty() {
    price = if strayed { direct_price(from, "London") } else { sketch.fare_home }
    trip.receipts.push(samples.ticket("fare home", Money(price), "home"))
  }

  trip
}

test "the employer pays no more than if the detours had never been made" (sketch: Sketch) {
  real = settled(trip_of(sketch))
  business_only = settled(without_detours(sketch))
  expect real.employer_pays <= business_only.employer_pays

  // `without_detours` keeps the real dates, so it pays both halves of a split day. The tests in
  // detours.tests compare such a trip with the approved one.
  if model_splits(sketch).is_empty() {
    expect real.business_only_cost == business_only.employer_pays
  }
}

test "the employer's cancellation adds its whole cost to any trip" (
  sketch: Sketch,
  price: Price,
  purpose: Purpose,
) {
  bills = sketch.bills + [Bill { cost: :cancellation(:employer), price, purpose }]
  expect settled(trip_of(Sketch { ..sketch, bills })).employer_pays
    == settled(trip_of(sketch)).employer_pays + Money(price)
}
