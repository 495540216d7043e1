// Settles generated trips, and compares the results with a plain model and with variations on the
// same trip. The model is written from the rules in README.md, and calls none of the library's.
// It counts in hundredths.
import json
import time { Date }
import ./allowances { Allowance, Allowances, Meal }
import ./fares { Fare }
import ./itinerary { Cause, Purpose, Stop }
import ./meals { ProvidedMeal }
import ./money { Amount, Money }
import ./problems { Problem }
import ./receipts { Receipt }
import ./samples
import ./settlement { Settlement, settle, work_out }
import ./statement { statement }
import ./trips { Trip }

// The ranges are small, so that stops, receipts and meals often fall on the same day.
type DayOfMonth = Int where 1 <= it <= 9
type Few = Int where 0 <= it <= 2

// Generated numbers lean small, so the two parts are drawn apart. That way rooms still tie, and
// prices still fall on either side of a cap.
data Price { whole: Whole, hundredths: Hundredths }
type Whole = Int where 0 <= it <= 150
type Hundredths = Int where 0 <= it <= 99

fn Price.units(self) -> Int { @whole * 100 + @hundredths }

table City | text: Str | lodging: Int | breakfast: Int | lunch: Int | dinner: Int | incidentals: Int
    | with_friends: Int {
  leeds | "Leeds" | 100_01 | 8_25 | 12_10 | 25_99 | 5_05 | 30_15
  york  | "York"  | 80_50  | 6_40 | 10_01 | 20_75 | 4_33 | 85_20
}

// How a stay was approved. A personal stay that has one is a visit that was dropped.
data Approval {
  nights: Few,
  follows_a_gap: Bool,
  turn: Few,  // The plan is in the order of these, so the real visits may be in another.
  room_rate: Price? = none,
}

// What every route costs on one day, on top of its base price.
data Tariff { day: DayOfMonth, surcharge: Price, is_approved: Bool }

data Stay {
  city: City,
  purpose: Purpose,
  nights: Few,
  follows_a_gap: Bool,
  fare: Price,
  approval: Approval?,
  moved_by: Cause?,
  resumes: Few?,  // How many stays back the visit is that it names. It may name itself, or nothing.
}

type Cost =
  | room(night: DayOfMonth, includes_breakfast: Bool)
  | expense(day: DayOfMonth)
  | cancellation(Cause)
  | meal

data Bill { cost: Cost, price: Price, purpose: Purpose? }

data Sketch {
  stays: List<Stay>,
  approved_delay: Few,  // How much later than the real trip the approved one sets out.
  fare_home: Price,
  second_fare_home: (Price, Purpose?)?,
  tariffs: List<Tariff>,
  bills: List<Bill>,
  meals: List<(DayOfMonth, Meal)>,
  friends: List<DayOfMonth>,
} where stays.size <= 8  // More might not fit in March.

// The same trip, with nothing said of who moved a stop or which visit it resumes.
fn unmarked(sketch: Sketch) -> Sketch {
  Sketch {
    ..sketch,
    stays: sketch.stays.map(stay => Stay { ..stay, moved_by: none, resumes: none }),
  }
}

fn amount_of(units: Int) -> Amount { Money.units(units) }

fn base_price(from: Str, to: Str) -> Int {
  if from == "London" {
    60_20
  } else if to == "London" {
    70_35
  } else if to == "York" {
    15_05
  } else {
    14_90
  }
}

// There's always a quote for the 1st, so that no detour lacks a direct fare.
fn tariffs_of(sketch: Sketch) -> List<Tariff> {
  sketch.tariffs
    + [Tariff { day: 1, surcharge: Price { whole: 5, hundredths: 0 }, is_approved: false }]
}

fn fares_of(tariff: Tariff) -> List<Fare> {
  cities = ["London", "Leeds", "York"]
  cities.flat_map(from => cities.map(to => {
    samples.fare(from, to, amount_of(base_price(from, to) + tariff.surcharge.units()), tariff.day)
  }))
}

fn stops_of(sketch: Sketch) -> List<Stop> {
  var stops = List<Stop>(), day = 1
  for at, stay in sketch.stays {
    if stay.follows_a_gap { day += 1 }
    visit = samples.visit("stop {at}", stay.city.text, day, day + stay.nights)
    resumes = stay.resumes.map(back => "stop {at - back}")
    stops.push(Stop { ..visit, purpose: stay.purpose, moved_by: stay.moved_by, resumes })
    day += stay.nights
  }

  stops
}

fn approved_stops_of(sketch: Sketch) -> List<Stop> {
  var stops = List<Stop>(), day = 1 + sketch.approved_delay
  positions = List.filled_by(sketch.stays.size, at => at)
  for at in positions.sorted_by(one => sketch.stays[one].approval?.turn else 0) {
    stay = sketch.stays[at]
    approval = stay.approval else continue
    if approval.follows_a_gap { day += 1 }
    visit = samples.visit("stop {at}", stay.city.text, day, day + approval.nights)
    stops.push(Stop { ..visit, room_rate: approval.room_rate.map(rate => amount_of(rate.units())) })
    day += approval.nights
  }

  stops
}

// The approved visit that a real stop makes or carries on.
fn plan_for(sketch: Sketch, stop: Stop) -> Stop? {
  if stop.purpose == :personal { return none }
  Map.of(approved_stops_of(sketch), one => (one.id, one)).get(stop.resumes else stop.id)
}

fn receipt_of(bill: Bill, id: Str) -> Receipt {
  amount = amount_of(bill.price.units())
  receipt = match bill.cost {
    :room(night, false) => samples.room(id, amount, night)
    :room(night, true) => samples.room_with_breakfast(id, amount, night)
    :expense(day) => samples.expense(id, amount, day)
    :cancellation(cause) => samples.cancellation(id, amount, cause)
    :meal => samples.receipt(id, amount, :meal)
  }

  Receipt { ..receipt, purpose: bill.purpose }
}

fn trip_of(sketch: Sketch) -> Trip {
  var trip = samples.trip_of(stops_of(sketch), [])
  trip.approved.stops = approved_stops_of(sketch)
  for at, bill in sketch.bills { trip.receipts.push(receipt_of(bill, "bill {at}")) }
  for at, stay in sketch.stays {
    trip.receipts.push(samples.ticket("fare {at}", amount_of(stay.fare.units()), "stop {at}"))
  }

  if not sketch.stays.is_empty() {
    trip.receipts.push(samples.ticket("fare home", amount_of(sketch.fare_home.units()), "home"))
    if sketch.second_fare_home is some((price, purpose)) {
      second = samples.ticket("second fare", amount_of(price.units()), "home")
      trip.receipts.push(Receipt { ..second, purpose })
    }
  }

  for (day, meal) in sketch.meals {
    trip.provided_meals.push(ProvidedMeal { date: samples.march(day), meal })
  }

  trip.nights_with_friends = sketch.friends.map(night => samples.march(night))
  for tariff in tariffs_of(sketch) {
    edit fares = if tariff.is_approved { trip.approved.fares } else { trip.fare_quotes }
    fares.append(fares_of(tariff))
  }

  trip
}

fn allowance_of(city: City) -> Allowance {
  Allowance {
    lodging: amount_of(city.lodging),
    breakfast: amount_of(city.breakfast),
    lunch: amount_of(city.lunch),
    dinner: amount_of(city.dinner),
    incidentals: amount_of(city.incidentals),
    with_friends: amount_of(city.with_friends),
  }
}

fn allowances() -> Allowances {
  Map.of(City.all, city => ("{city.text}", allowance_of(city)))
}

// Many sketches have an omission, and their amounts are still worth comparing. So this skips the
// checks, and `expect_refusal_as_in_model` tries those.
fn settled(trip: Trip) -> Settlement { work_out(trip, allowances()) }

// Looks further and further from `day`, and takes the cheapest of the first fares that it finds.
fn direct_price(sketch: Sketch, from: Str, to: Str, day: Int) -> Int {
  if from == to { return 0 }
  for gap in 0..31 {
    found = tariffs_of(sketch).filter(tariff => tariff.day == day - gap or tariff.day == day + gap)
    if found.map(tariff => tariff.surcharge.units()).min() is some(surcharge) {
      return base_price(from, to) + surcharge
    }
  }

  panic("there's a quote for the 1st")
}

// The plan's price for the gap between two real stops, if it has one that applies to them.
fn model_gap_price(sketch: Sketch, first: Stop, second: Stop) -> Int? {
  plan = approved_stops_of(sketch)
  earlier = try plan_for(sketch, first)
  later = try plan_for(sketch, second)
  if not model_gaps(plan).values().has((earlier.id, later.id)) { return none }
  for (stop, planned, has_its_date) in [
    (first, earlier, first.leave == earlier.leave),
    (second, later, second.arrive == later.arrive),
  ] {
    if stop.moved_by != :employee and not (stop.city == planned.city and has_its_date) {
      return none
    }
  }

  tariffs = sketch.tariffs.filter(
    tariff => tariff.is_approved and earlier.leave.day <= tariff.day <= later.arrive.day
  )
  var prices = List<Int>()
  for one in tariffs {
    if earlier.city != later.city {
      prices.push(base_price(earlier.city, later.city) + one.surcharge.units())
    }

    for other in tariffs.filter(tariff => tariff.day > one.day) {
      home = base_price(earlier.city, "London") + one.surcharge.units()
      prices.push(home + base_price("London", later.city) + other.surcharge.units())
    }
  }

  prices.min()
}

// `direct` is what was spent, if the leg had no personal stop and wasn't held.
data ModelLeg { to: Text, spent: Int, direct: Int }

// The approved visit of a stop that the employee moved.
fn plan_held_to(sketch: Sketch, stop: Stop) -> Stop? {
  if stop.moved_by == :employee { plan_for(sketch, stop) } else { none }
}

fn business_fares_home(sketch: Sketch) -> List<Int> {
  var fares: List<Int> = [sketch.fare_home.units()]
  if sketch.second_fare_home is some((price, purpose)) and purpose != :personal {
    fares.push(price.units())
  }

  fares
}

// Walks the journey, and ends a leg at each business stop and at home.
fn model_legs(sketch: Sketch) -> List<ModelLeg> {
  if sketch.stays.is_empty() { return [] }
  var legs = List<ModelLeg>(), spent = 0, from = "London", left_on: Int? = none, is_capped = false
  for at, stop in stops_of(sketch) {
    spent += sketch.stays[at].fare.units()
    if stop.purpose == :personal {
      is_capped = true
      continue
    }

    planned = plan_held_to(sketch, stop)
    if left_on is none and planned is not none { is_capped = true }
    day = left_on else (planned else stop).arrive.day
    origin = stops_of(sketch)[..at].last_where(one => one.purpose == :business)
    for_gap = if origin is some(first) { model_gap_price(sketch, first, stop) } else { none }
    direct = if is_capped { for_gap else direct_price(sketch, from, stop.city, day) } else { spent }
    legs.push(ModelLeg { to: stop.id, spent, direct })
    spent = 0
    from = stop.city
    left_on = Int((planned else stop).leave.day)
    is_capped = planned is not none
  }

  spent += business_fares_home(sketch).sum()
  direct = if is_capped { direct_price(sketch, from, "London", left_on else 1) } else { spent }
  legs + [ModelLeg { to: "home", spent, direct }]
}

fn days_in(stop: Stop) -> Set<Date> { Set.of(stop.arrive.through(stop.leave)) }

fn model_gave_way(stop: Stop, planned: Stop) -> Bool {
  match stop.moved_by {
    none => not days_in(planned).has_all(days_in(stop))
    some(:employee) => true
    some(:employer | :third_party) => false
  }
}

// The pairs of dates that count as one day, in order.
fn model_splits(sketch: Sketch) -> List<(Int, Int)> {
  stops = stops_of(sketch)
  var splits = List<(Int, Int)>()
  for i, first in stops {
    for j, second in stops {
      if j < i + 2 or first.purpose == :personal or second.purpose == :personal { continue }
      if stops[i + 1..j].any(stop => stop.purpose == :business) { continue }
      first_plan = plan_for(sketch, first) else continue
      second_plan = plan_for(sketch, second) else continue
      shared_a_day = first_plan == second_plan or days_in(first_plan).has_any(days_in(second_plan))
      if not shared_a_day or days_in(first).has_any(days_in(second)) { continue }
      if not model_gave_way(first, first_plan) and not model_gave_way(second, second_plan) {
        continue
      }

      dates = Set.of(
        stops
          .filter(one => plan_for(sketch, one) == first_plan)
          .flat_map(one => days_in(one).keys())
      )
      if first_plan == second_plan and dates.size <= days_in(first_plan).size { continue }
      splits.push((first.leave.day, second.arrive.day))
    }
  }

  splits
}

// The city of each business day's last visit.
fn model_business_days(sketch: Sketch) -> Map<Int, City> {
  var cities = Map<Int, City>()
  for at, stop in stops_of(sketch) {
    if stop.purpose == :personal { continue }
    for day in Int(stop.arrive.day)..=Int(stop.leave.day) { cities[day] = sketch.stays[at].city }
  }

  cities
}

// The price of the night's dearest business room, or the first in a tie, and whether it has a
// breakfast.
fn model_room(sketch: Sketch, night: Int) -> (Int, Bool)? {
  var dearest: (Int, Bool)? = none
  for bill in sketch.bills {
    :room(booked, includes_breakfast) = bill.cost else continue
    if booked != night or bill.purpose == :personal { continue }
    if dearest is some((price, _)) and bill.price.units() <= price { continue }
    dearest = (bill.price.units(), includes_breakfast)
  }

  dearest
}

data ModelNight { paid: Int, has_breakfast: Bool = false }

// Pays each night on business its room, or else its flat sum.
fn model_nights(sketch: Sketch) -> Map<Int, ModelNight> {
  var nights = Map<Int, ModelNight>()
  for at, stop in stops_of(sketch) {
    if stop.purpose == :personal { continue }
    city = sketch.stays[at].city
    rate = plan_held_to(sketch, stop)?.room_rate?.units
    cap = min(city.lodging, rate else city.lodging)
    flat_sum = if rate is none { city.with_friends } else { min(city.with_friends, cap) }
    for night in Int(stop.arrive.day)..Int(stop.leave.day) {
      if model_room(sketch, night) is some((price, includes_breakfast)) {
        has_breakfast = includes_breakfast and (price == 0 or cap > 0)
        nights[night] = ModelNight { paid: min(price, cap), has_breakfast }
      } else if sketch.friends.any(listed => listed == night) {
        nights[night] = ModelNight { paid: flat_sum }
      }
    }
  }

  nights
}

// Pays each business day its incidentals, and each meal that wasn't provided.
fn model_meals(sketch: Sketch) -> Int {
  var provided = Set<(Int, Meal)>()
  for (day, meal) in sketch.meals { provided.add((day, meal)) }
  for date, night in model_nights(sketch) {
    if night.has_breakfast { provided.add((date + 1, :breakfast)) }
  }

  // A split day hands its meals on to the later date.
  var handed_on = Set<Int>()
  for (earlier, later) in model_splits(sketch) {
    handed_on.add(earlier)
    for meal in Meal.all {
      if provided.has((earlier, meal)) { provided.add((later, meal)) }
    }
  }

  var total = 0
  for day, city in model_business_days(sketch) {
    if handed_on.has(day) { continue }
    total += city.incidentals
    if not provided.has((day, :breakfast)) { total += city.breakfast }
    if not provided.has((day, :lunch)) { total += city.lunch }
    if not provided.has((day, :dinner)) { total += city.dinner }
  }

  total
}

fn model_expenses_and_cancellations(sketch: Sketch) -> Int {
  business_days = model_business_days(sketch)
  var total = 0
  for bill in sketch.bills {
    is_business = bill.purpose != :personal
    is_paid = match bill.cost {
      :cancellation(cause) => cause == :employer or (cause == :third_party and is_business)
      :expense(day) => is_business and business_days.has(day)
      :room(_, _) | :meal => false
    }

    if is_paid { total += bill.price.units() }
  }

  total
}

fn expect_as_in_model(sketch: Sketch) {
  settlement = settled(trip_of(sketch))
  legs = model_legs(sketch)
  fares = legs.map(leg => min(leg.spent, leg.direct))
  besides_fares = model_nights(sketch).values().sum(night => night.paid)
    + model_meals(sketch)
    + model_expenses_and_cancellations(sketch)
  expect settlement.legs.map(leg => leg.paid.units) == fares
  expect settlement.employer_pays.units == fares.sum() + besides_fares
  expect settlement.business_only_cost.units == legs.sum(leg => leg.direct) + besides_fares
}

test "the total matches the model" (sketch: Sketch) {
  expect_as_in_model(sketch)
  expect_as_in_model(unmarked(sketch))
}

// Few sketches have a split day, so this one makes every other stay personal, and approves the
// rest.
test "the total matches the model when visits and detours take turns" (drawn: Sketch) {
  var sketch = copy drawn
  for at, edit stay in sketch.stays {
    stay.purpose = if at % 2 == 0 { :business } else { :personal }
    stay.approval = if at % 2 == 0 {
      stay.approval else Approval { nights: stay.nights, follows_a_gap: false, turn: 1 }
    } else {
      none
    }
  }

  expect_as_in_model(sketch)
  expect_as_in_model(unmarked(sketch))
}

// Few sketches have a detour in a gap that the plan prices. Here each visit is approved on its real
// dates, or just off them, so each personal stop leaves a gap in the plan.
test "the total matches the model when the plan has fares for its gaps" (drawn: Sketch) {
  var sketch = Sketch { ..drawn, approved_delay: drawn.approved_delay / 2 }
  for edit tariff in sketch.tariffs { tariff.is_approved = tariff.surcharge.whole % 4 != 3 }
  for at, edit stay in sketch.stays {
    stay.resumes = none
    if at % 2 == 0 {
      stay.purpose = :business
      stay.follows_a_gap = false
      stay.approval = Approval { nights: stay.nights, follows_a_gap: at > 0, turn: 0 }
    } else {
      stay = Stay { ..stay, purpose: :personal, nights: 1, follows_a_gap: false, approval: none }
    }
  }

  expect_as_in_model(sketch)
  expect_as_in_model(unmarked(sketch))
}

// Few sketches say only what `settle` would accept of their moves. This one resumes a visit in its
// own city, and drops whatever else the model objects to.
fn with_sound_moves(drawn: Sketch) -> Sketch {
  var sketch = copy drawn
  for at, stay in drawn.stays {
    if stay.resumes is some(back) and 0 < back <= at and stay.purpose == :business {
      sketch.stays[at].approval = none
      sketch.stays[at].city = sketch.stays[at - back].city
    }
  }

  for at in 0..sketch.stays.size {
    if model_bad_resumption(sketch, at) is not none { sketch.stays[at].resumes = none }
  }

  for at in 0..sketch.stays.size {
    if model_bad_mover(sketch, at) is not none { sketch.stays[at].moved_by = none }
  }

  sketch
}

test "the total matches the model when the moves are sound" (sketch: Sketch) {
  expect_as_in_model(with_sound_moves(sketch))
}

fn model_bad_resumption(sketch: Sketch, at: Size) -> Problem? {
  stay = sketch.stays[at]
  back = try stay.resumes
  if stay.purpose == :personal { return :personal_stop_resumes("stop {at}") }
  if stay.approval is not none { return :approved_visit_resumes("stop {at}") }
  if back > 0
      and sketch.stays.get(at - back) is some(begun)
      and begun.approval is not none
      and begun.purpose == :business
      and begun.city == stay.city {
    return none
  }

  :nothing_to_resume("stop {at}", "stop {at - back}")
}

fn model_bad_mover(sketch: Sketch, at: Size) -> Problem? {
  stops = stops_of(sketch)
  stop = stops[at]
  mover = try stop.moved_by
  planned = plan_for(sketch, stop) else return :not_moved(stop.id)
  if stop.resumes is none and stop.city == planned.city and days_in(stop) == days_in(planned) {
    return :not_moved(stop.id)
  }

  if mover != :employee { return none }
  if stop.city != planned.city { return :moved_out_of_city(stop.id, planned.city) }
  parts = stops.filter(one => plan_for(sketch, one) == planned)
  if parts.sum(one => days_in(one).size - 1) < days_in(planned).size { return none }
  :too_many_nights(stop.id, planned.id)
}

// Each night that's left between one stop and the next, in order, with the ids of those stops.
fn model_gaps(stops: [Stop]) -> Map<Int, (Text, Text)> {
  var gaps = Map<Int, (Text, Text)>()
  for at in 1..stops.size {
    for night in Int(stops[at - 1].leave.day)..Int(stops[at].arrive.day) {
      gaps[night] = (stops[at - 1].id, stops[at].id)
    }
  }

  gaps
}

// Why each night with friends can't be settled, if it can't.
fn model_bad_friends(sketch: Sketch, night: DayOfMonth) -> List<Problem> {
  stop = stops_of(sketch).first_where(one => one.arrive.day <= night < one.leave.day)
    else return [:friends_outside_stops(samples.march(night))]
  var found = List<Problem>()
  for at, bill in sketch.bills {
    if stop.purpose == :personal or bill.purpose == :personal { continue }
    if bill.cost is :room(booked, _) and booked == night {
      found.push(:room_with_friends("bill {at}", samples.march(night)))
    }
  }

  found
}

// Any one of these may be the reason for refusing the trip.
fn model_omissions(sketch: Sketch) -> List<Problem> {
  gaps = model_gaps(stops_of(sketch))
  approved_gaps = model_gaps(approved_stops_of(sketch))
  var found = List<Problem>()
  for night, (earlier, later) in gaps {
    if approved_gaps.has(night) { continue }
    found.push(:unapproved_gap(samples.march(night), earlier, later))
    break
  }

  if not approved_gaps.is_empty() and business_fares_home(sketch).size > 1 {
    found.push(:several_fares_home("fare home"))
  }

  for at, bill in sketch.bills {
    if bill.cost is :room(night, _) and gaps.has(night) and bill.purpose != :personal {
      found.push(:room_in_gap("bill {at}", samples.march(night)))
    }

    if bill.cost == :cancellation(:third_party) and bill.purpose is none {
      found.push(:no_purpose("bill {at}"))
    }
  }

  for at in 0..sketch.stays.size {
    if model_bad_resumption(sketch, at) is some(problem) { found.push(problem) }
    if model_bad_mover(sketch, at) is some(problem) { found.push(problem) }
  }

  var listed = Set<Date>()
  for stop in approved_stops_of(sketch) { listed.add_all(days_in(stop)) }
  stops = stops_of(sketch)
  if stops.first() is some(first) and stops.last() is some(last) {
    listed.extend(first.arrive.through(last.leave))
  }

  for (day, _) in sketch.meals {
    if not listed.has(samples.march(day)) { found.push(:meal_outside_trip(samples.march(day))) }
  }

  found + sketch.friends.flat_map(night => model_bad_friends(sketch, night))
}

// Most lists of nights with friends have a mistake, which mustn't hide the trip's others. Nor must
// a second fare home.
fn expect_refusal_as_in_model(sketch: Sketch) {
  expect_same_refusal(sketch)
  friends = sketch.friends.filter(night => model_bad_friends(sketch, night).is_empty())
  expect_same_refusal(Sketch { ..sketch, friends })
  expect_same_refusal(Sketch { ..sketch, friends, second_fare_home: none })
}

fn expect_same_refusal(sketch: Sketch) {
  trip = trip_of(sketch)
  omissions = model_omissions(sketch)
  settlement = settle(trip, allowances()) catch problem {
    expect omissions.has(problem)
    return
  }

  expect omissions == []
  expect settlement == settled(trip)
}

test "a trip is refused just when the model finds an omission, which is named" (sketch: Sketch) {
  expect_refusal_as_in_model(sketch)
  expect_refusal_as_in_model(unmarked(sketch))
}

// Few sketches have a gap that was approved, so this one approves each stay on its real dates.
test "so is a trip whose gaps were all approved" (drawn: Sketch) {
  var sketch = Sketch { ..drawn, approved_delay: 0 }
  for edit stay in sketch.stays {
    stay.approval = Approval { nights: stay.nights, follows_a_gap: stay.follows_a_gap, turn: 0 }
  }

  expect_refusal_as_in_model(sketch)
  expect_refusal_as_in_model(unmarked(sketch))
}

// Here nothing else is wrong with the trip, so that one stop's moves decide.
test "so is a trip in which one stop may have an unsound move" (drawn: Sketch, doubtful: u8) {
  var sketch = with_sound_moves(Sketch {
    ..drawn,
    stays: drawn.stays.map(stay => Stay { ..stay, follows_a_gap: false }),
    bills: [],
    meals: [],
    friends: [],
    second_fare_home: none,
  })

  expect model_omissions(sketch) == []
  expect_refusal_as_in_model(sketch)

  if sketch.stays.is_empty() { return }
  at = Int(doubtful) % sketch.stays.size
  sketch.stays[at].moved_by = drawn.stays[at].moved_by
  expect_refusal_as_in_model(sketch)
  sketch.stays[at].resumes = drawn.stays[at].resumes
  expect_refusal_as_in_model(sketch)
}

test "so is a trip in which only a night with friends may be wrong" (drawn: Sketch) {
  stays = drawn.stays.map(stay => Stay { ..stay, follows_a_gap: false })
  bills = drawn.bills.filter(bill => bill.cost is :room(_, _))
  sketch = Sketch { ..drawn, stays, bills, meals: [], second_fare_home: none }
  for night in drawn.friends {
    expect_same_refusal(unmarked(Sketch { ..sketch, friends: [night] }))
  }
}

test "each receipt is named exactly once" (sketch: Sketch) {
  trip = trip_of(sketch)
  settlement = settled(trip)
  var named = settlement.extras.map(extra => extra.receipt)
  for leg in settlement.legs { named.extend(leg.receipts) }
  for day in settlement.days {
    if day.entitlement is :business(business) and business.lodging?.receipt is some(id) {
      named.push(id)
    }
  }

  expect named.sorted() == trip.receipts.map(receipt => receipt.id).sorted()
}

// A line's first amount is what it pays. Any others are part of its reason.
fn first_amount(line: Str) -> Money? {
  Money.read(try line.words().first_where(word => word.contains(".")))
}

test "the statement's lines add up to its total, and it names each receipt" (sketch: Sketch) {
  trip = trip_of(sketch)
  settlement = settled(trip)
  (lines, some(totals)) = statement(settlement).cut_text("Totals\n") else panic("it has totals")
  expect lines.lines().filter_map(first_amount).sum() == settlement.employer_pays
  expect totals.lines().first_items(2).filter_map(first_amount)
    == [settlement.business_only_cost, settlement.employer_pays]
  for receipt in trip.receipts { expect lines.replace("\n", " ").count(" {receipt.id} ") == 1 }
}

test "the statement shows each flat sum, and only for a listed night on business" (sketch: Sketch) {
  roomless = Sketch { ..sketch, bills: sketch.bills.filter(bill => bill.cost is not :room(_, _)) }
  trip = trip_of(roomless)
  lines = statement(settled(trip)).lines()
  var nights = List<Text>(), shown: Money = 0
  for at, line in lines {
    if not line.contains("flat sum for a night with friends") { continue }
    nights.push(lines[at - 1].words().first() else panic("the day's line begins with its date"))
    shown += first_amount(line) else panic("it has an amount")
  }

  on_business = trip.nights_with_friends.filter(
    night => trip.actual.any(
      stop => stop.purpose == :business and stop.arrive <= night < stop.leave
    )
  )
  expect nights == Set.of(on_business).keys().sorted().map(night => "{night}")
  expect settled(trip).employer_pays
    == settled(Trip { ..trip, nights_with_friends: [] }).employer_pays + shown
}

test "flat sums change nothing for a trip that lists no night with friends" (sketch: Sketch) {
  trip = trip_of(Sketch { ..sketch, friends: [] })
  var rates = allowances()
  for _, edit allowance in rates { allowance.with_friends = none }
  expect settled(trip) == work_out(trip, rates)
  expect not json.encode(settled(trip)).contains("friends")
}

test "a trip and its settlement lose nothing in JSON" (sketch: Sketch) {
  trip = trip_of(sketch)
  settlement = settled(trip)
  expect json.decode_strict<Trip>(json.encode(trip)) == trip
  expect json.decode_strict<Settlement>(json.encode(settlement)) == settlement
}

test "reporting every meal again changes nothing" (sketch: Sketch) {
  again = Sketch { ..sketch, meals: sketch.meals + sketch.meals }
  expect settled(trip_of(again)) == settled(trip_of(sketch))
}

// The trip as it would have gone with no personal stops: a direct ticket stands in for each
// detour's, and nothing personal was bought, apart from what the employer then canceled.
fn without_detours(sketch: Sketch) -> Trip {
  bills =
    sketch.bills.filter(bill => bill.purpose != :personal or bill.cost == :cancellation(:employer))
  var trip = trip_of(Sketch { ..sketch, bills })
  trip.receipts.retain(receipt => receipt.item.value is not :fare(_))
  trip.actual.retain(stop => stop.purpose == :business)
  if trip.actual.is_empty() { return trip }
  for leg in model_legs(sketch) {
    trip.receipts.push(samples.ticket("to {leg.to}", amount_of(leg.direct), leg.to))
  }

  trip
}

test "the employer pays no more than if the detours had never been made" (sketch: Sketch) {
  real = settled(trip_of(sketch))
  business_only = settled(without_detours(sketch))
  expect real.employer_pays <= business_only.employer_pays

  // `without_detours` keeps the real dates, so it pays both halves of a split day. The tests in
  // generated/detours.tests compare such a trip with the approved one.
  if model_splits(sketch).is_empty() {
    expect real.business_only_cost == business_only.employer_pays
  }
}

test "the employer's cancellation adds its whole cost to any trip" (
  sketch: Sketch,
  price: Price,
  purpose: Purpose?,
) {
  bills = sketch.bills + [Bill { cost: :cancellation(:employer), price, purpose }]
  expect settled(trip_of(Sketch { ..sketch, bills })).employer_pays
    == settled(trip_of(sketch)).employer_pays + amount_of(price.units())
}
