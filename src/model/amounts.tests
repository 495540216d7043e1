// Compares what's paid for generated trips with a plain model. The model is written from the rules
// in README.md, and calls none of the library's. It counts in hundredths.
import ../allowances { Meal }
import ../itinerary { Stop }
import ./refusals { with_sound_moves }
import ./sketches {
  Approval, City, Sketch, Stay, approved_stops_of, base_price, settled, stops_of, tariffs_of,
  trip_of, unmarked,
}
import ./terms { business_fares_home, days_in, model_gaps, plan_for, plan_held_to }

// Looks further and further from `day`, and takes the cheapest of the first fares that it finds.
fn direct_price(sketch: Sketch, from: Str, to: Str, day: Int) -> Int {
  if from == to { return 0 }
  for gap in 0..31 {
    found = tariffs_of(sketch).filter(tariff => tariff.day == day - gap or tariff.day == day + gap)
    if found.map(tariff => tariff.surcharge.units()).min() is some(surcharge) {
      return base_price(from, to) + surcharge
    }
  }

  panic("there's a quote for the 1st")
}

// The plan's price for the gap between two real stops, if it has one that applies to them.
fn model_gap_price(sketch: Sketch, first: Stop, second: Stop) -> Int? {
  plan = approved_stops_of(sketch)
  earlier = try plan_for(sketch, first)
  later = try plan_for(sketch, second)
  if not model_gaps(plan).values().has((earlier.id, later.id)) { return none }
  for (stop, planned, has_its_date) in [
    (first, earlier, first.leave == earlier.leave),
    (second, later, second.arrive == later.arrive),
  ] {
    if stop.moved_by != :employee and not (stop.city == planned.city and has_its_date) {
      return none
    }
  }

  tariffs = sketch.tariffs.filter(
    tariff => tariff.is_approved and earlier.leave.day <= tariff.day <= later.arrive.day
  )
  var prices = List<Int>()
  for one in tariffs {
    if earlier.city != later.city {
      prices.push(base_price(earlier.city, later.city) + one.surcharge.units())
    }

    for other in tariffs.filter(tariff => tariff.day > one.day) {
      home = base_price(earlier.city, "London") + one.surcharge.units()
      prices.push(home + base_price("London", later.city) + other.surcharge.units())
    }
  }

  prices.min()
}

// `direct` is what was spent, if the leg had no personal stop and wasn't held.
pub data ModelLeg { to: Text, spent: Int, direct: Int }

// Walks the journey, and ends a leg at each business stop and at home.
pub fn model_legs(sketch: Sketch) -> List<ModelLeg> {
  if sketch.stays.is_empty() { return [] }
  var legs = List<ModelLeg>(), spent = 0, from = "London", left_on: Int? = none, is_capped = false
  for at, stop in stops_of(sketch) {
    spent += sketch.stays[at].fare.units()
    if stop.purpose == :personal {
      is_capped = true
      continue
    }

    planned = plan_held_to(sketch, stop)
    if left_on is none and planned is not none { is_capped = true }
    day = left_on else (planned else stop).arrive.day
    origin = stops_of(sketch)[..at].last_where(one => one.purpose == :business)
    for_gap = if origin is some(first) { model_gap_price(sketch, first, stop) } else { none }
    direct = if is_capped { for_gap else direct_price(sketch, from, stop.city, day) } else { spent }
    legs.push(ModelLeg { to: stop.id, spent, direct })
    spent = 0
    from = stop.city
    left_on = Int((planned else stop).leave.day)
    is_capped = planned is not none
  }

  spent += business_fares_home(sketch).sum()
  direct = if is_capped { direct_price(sketch, from, "London", left_on else 1) } else { spent }
  legs + [ModelLeg { to: "home", spent, direct }]
}

fn model_gave_way(stop: Stop, planned: Stop) -> Bool {
  match stop.moved_by {
    none => not days_in(planned).has_all(days_in(stop))
    some(:employee) => true
    some(:employer | :third_party) => false
  }
}

// The pairs of dates that count as one day, in order.
pub fn model_splits(sketch: Sketch) -> List<(Int, Int)> {
  stops = stops_of(sketch)
  var splits = List<(Int, Int)>()
  for i, first in stops {
    for j, second in stops {
      if j < i + 2 or first.purpose == :personal or second.purpose == :personal { continue }
      if stops[i + 1..j].any(stop => stop.purpose == :business) { continue }
      first_plan = plan_for(sketch, first) else continue
      second_plan = plan_for(sketch, second) else continue
      shared_a_day = first_plan == second_plan or days_in(first_plan).has_any(days_in(second_plan))
      if not shared_a_day or days_in(first).has_any(days_in(second)) { continue }
      if not model_gave_way(first, first_plan) and not model_gave_way(second, second_plan) {
        continue
      }

      dates = Set.of(
        stops
          .filter(one => plan_for(sketch, one) == first_plan)
          .flat_map(one => days_in(one).keys())
      )
      if first_plan == second_plan and dates.size <= days_in(first_plan).size { continue }
      splits.push((first.leave.day, second.arrive.day))
    }
  }

  splits
}

// The city of each business day's last visit.
fn model_business_days(sketch: Sketch) -> Map<Int, City> {
  var cities = Map<Int, City>()
  for at, stop in stops_of(sketch) {
    if stop.purpose == :personal { continue }
    for day in Int(stop.arrive.day)..=Int(stop.leave.day) { cities[day] = sketch.stays[at].city }
  }

  cities
}

// The price of the night's dearest business room, or the first in a tie, and whether it has a
// breakfast.
fn model_room(sketch: Sketch, night: Int) -> (Int, Bool)? {
  var dearest: (Int, Bool)? = none
  for bill in sketch.bills {
    :room(booked, includes_breakfast) = bill.cost else continue
    if booked != night or bill.purpose == :personal { continue }
    if dearest is some((price, _)) and bill.price.units() <= price { continue }
    dearest = (bill.price.units(), includes_breakfast)
  }

  dearest
}

data ModelNight { paid: Int, has_breakfast: Bool = false }

// Pays each night on business its room, or else its flat sum.
fn model_nights(sketch: Sketch) -> Map<Int, ModelNight> {
  var nights = Map<Int, ModelNight>()
  for at, stop in stops_of(sketch) {
    if stop.purpose == :personal { continue }
    city = sketch.stays[at].city
    rate = plan_held_to(sketch, stop)?.room_rate?.units
    cap = min(city.lodging, rate else city.lodging)
    flat_sum = if rate is none { city.with_friends } else { min(city.with_friends, cap) }
    for night in Int(stop.arrive.day)..Int(stop.leave.day) {
      if model_room(sketch, night) is some((price, includes_breakfast)) {
        has_breakfast = includes_breakfast and (price == 0 or cap > 0)
        nights[night] = ModelNight { paid: min(price, cap), has_breakfast }
      } else if sketch.friends.any(listed => listed == night) {
        nights[night] = ModelNight { paid: flat_sum }
      }
    }
  }

  nights
}

// Pays each business day its incidentals, and each meal that wasn't provided.
fn model_meals(sketch: Sketch) -> Int {
  var provided = Set<(Int, Meal)>()
  for (day, meal) in sketch.meals { provided.add((day, meal)) }
  for date, night in model_nights(sketch) {
    if night.has_breakfast { provided.add((date + 1, :breakfast)) }
  }

  // A split day hands its meals on to the later date.
  var handed_on = Set<Int>()
  for (earlier, later) in model_splits(sketch) {
    handed_on.add(earlier)
    for meal in Meal.all {
      if provided.has((earlier, meal)) { provided.add((later, meal)) }
    }
  }

  var total = 0
  for day, city in model_business_days(sketch) {
    if handed_on.has(day) { continue }
    total += city.incidentals
    if not provided.has((day, :breakfast)) { total += city.breakfast }
    if not provided.has((day, :lunch)) { total += city.lunch }
    if not provided.has((day, :dinner)) { total += city.dinner }
  }

  total
}

fn model_expenses_and_cancellations(sketch: Sketch) -> Int {
  business_days = model_business_days(sketch)
  var total = 0
  for bill in sketch.bills {
    is_business = bill.purpose != :personal
    is_paid = match bill.cost {
      :cancellation(cause) => cause == :employer or (cause == :third_party and is_business)
      :expense(day) => is_business and business_days.has(day)
      :room(_, _) | :meal => false
    }

    if is_paid { total += bill.price.units() }
  }

  total
}

fn expect_as_in_model(sketch: Sketch) {
  settlement = settled(trip_of(sketch))
  legs = model_legs(sketch)
  fares = legs.map(leg => min(leg.spent, leg.direct))
  besides_fares = model_nights(sketch).values().sum(night => night.paid)
    + model_meals(sketch)
    + model_expenses_and_cancellations(sketch)
  expect settlement.legs.map(leg => leg.paid.units) == fares
  expect settlement.employer_pays.units == fares.sum() + besides_fares
  expect settlement.business_only_cost.units == legs.sum(leg => leg.direct) + besides_fares
}

test "the total matches the model" (sketch: Sketch) {
  expect_as_in_model(sketch)
  expect_as_in_model(unmarked(sketch))
}

// Few sketches have a split day, so this one makes every other stay personal, and approves the
// rest.
test "the total matches the model when visits and detours take turns" (drawn: Sketch) {
  var sketch = copy drawn
  for at, edit stay in sketch.stays {
    stay.purpose = if at % 2 == 0 { :business } else { :personal }
    stay.approval = if at % 2 == 0 {
      stay.approval else Approval { nights: stay.nights, follows_a_gap: false, turn: 1 }
    } else {
      none
    }
  }

  expect_as_in_model(sketch)
  expect_as_in_model(unmarked(sketch))
}

// Few sketches have a detour in a gap that the plan prices. Here each visit is approved on its real
// dates, or just off them, so each personal stop leaves a gap in the plan.
test "the total matches the model when the plan has fares for its gaps" (drawn: Sketch) {
  var sketch = Sketch { ..drawn, approved_delay: drawn.approved_delay / 2 }
  for edit tariff in sketch.tariffs { tariff.is_approved = tariff.surcharge.whole % 4 != 3 }
  for at, edit stay in sketch.stays {
    stay.resumes = none
    if at % 2 == 0 {
      stay.purpose = :business
      stay.follows_a_gap = false
      stay.approval = Approval { nights: stay.nights, follows_a_gap: at > 0, turn: 0 }
    } else {
      stay = Stay { ..stay, purpose: :personal, nights: 1, follows_a_gap: false, approval: none }
    }
  }

  expect_as_in_model(sketch)
  expect_as_in_model(unmarked(sketch))
}

test "the total matches the model when the moves are sound" (sketch: Sketch) {
  expect_as_in_model(with_sound_moves(sketch))
}
