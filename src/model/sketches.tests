// Generates trips for the other files in this folder. A Sketch is what's drawn, and `trip_of` turns
// it into a Trip. Prices are in hundredths.
import ../allowances { Allowance, Allowances, Meal }
import ../fares { Fare }
import ../itinerary { Cause, Purpose, Stop }
import ../meals { ProvidedMeal }
import ../money { Amount, Money }
import ../receipts { Receipt }
import ../samples
import ../settlement { Settlement, work_out }
import ../trips { Trip }

// The ranges are small, so that stops, receipts and meals often fall on the same day.
pub type DayOfMonth = Int where 1 <= it <= 9
pub type Few = Int where 0 <= it <= 2

// Generated numbers lean small, so the two parts are drawn apart. That way rooms still tie, and
// prices still fall on either side of a cap.
pub data Price { whole: Whole, hundredths: Hundredths }
pub type Whole = Int where 0 <= it <= 150
pub type Hundredths = Int where 0 <= it <= 99

pub fn Price.units(self) -> Int { @whole * 100 + @hundredths }

pub table City | text: Str | lodging: Int | breakfast: Int | lunch: Int | dinner: Int
    | incidentals: Int | with_friends: Int {
  leeds | "Leeds" | 100_01 | 8_25 | 12_10 | 25_99 | 5_05 | 30_15
  york  | "York"  | 80_50  | 6_40 | 10_01 | 20_75 | 4_33 | 85_20
}

// How a stay was approved. A personal stay that has one is a visit that was dropped.
pub data Approval {
  nights: Few,
  follows_a_gap: Bool,
  turn: Few,  // The plan is in the order of these, so the real visits may be in another.
  room_rate: Price? = none,
}

// What every route costs on one day, on top of its base price.
pub data Tariff { day: DayOfMonth, surcharge: Price, is_approved: Bool }

pub data Stay {
  city: City,
  purpose: Purpose,
  nights: Few,
  follows_a_gap: Bool,
  fare: Price,
  approval: Approval?,
  moved_by: Cause?,
  resumes: Few?,  // How many stays back the visit is that it names. It may name itself, or nothing.
}

pub type Cost =
  | room(night: DayOfMonth, includes_breakfast: Bool)
  | expense(day: DayOfMonth)
  | cancellation(Cause)
  | meal

pub data Bill { cost: Cost, price: Price, purpose: Purpose? }

pub data Sketch {
  stays: List<Stay>,
  approved_delay: Few,  // How much later than the real trip the approved one sets out.
  fare_home: Price,
  second_fare_home: (Price, Purpose?)?,
  tariffs: List<Tariff>,
  bills: List<Bill>,
  meals: List<(DayOfMonth, Meal)>,
  friends: List<DayOfMonth>,
} where stays.size <= 8  // More might not fit in March.

// The same trip, with nothing said of who moved a stop or which visit it resumes.
pub fn unmarked(sketch: Sketch) -> Sketch {
  Sketch {
    ..sketch,
    stays: sketch.stays.map(stay => Stay { ..stay, moved_by: none, resumes: none }),
  }
}

pub fn amount_of(units: Int) -> Amount { Money.units(units) }

pub fn base_price(from: Str, to: Str) -> Int {
  if from == "London" {
    60_20
  } else if to == "London" {
    70_35
  } else if to == "York" {
    15_05
  } else {
    14_90
  }
}

// There's always a quote for the 1st, so that no detour lacks a direct fare.
pub fn tariffs_of(sketch: Sketch) -> List<Tariff> {
  sketch.tariffs
    + [Tariff { day: 1, surcharge: Price { whole: 5, hundredths: 0 }, is_approved: false }]
}

fn fares_of(tariff: Tariff) -> List<Fare> {
  cities = ["London", "Leeds", "York"]
  cities.flat_map(from => cities.map(to => {
    samples.fare(from, to, amount_of(base_price(from, to) + tariff.surcharge.units()), tariff.day)
  }))
}

pub fn stops_of(sketch: Sketch) -> List<Stop> {
  var stops = List<Stop>(), day = 1
  for at, stay in sketch.stays {
    if stay.follows_a_gap { day += 1 }
    visit = samples.visit("stop {at}", stay.city.text, day, day + stay.nights)
    resumes = stay.resumes.map(back => "stop {at - back}")
    stops.push(Stop { ..visit, purpose: stay.purpose, moved_by: stay.moved_by, resumes })
    day += stay.nights
  }

  stops
}

pub fn approved_stops_of(sketch: Sketch) -> List<Stop> {
  var stops = List<Stop>(), day = 1 + sketch.approved_delay
  positions = List.filled_by(sketch.stays.size, at => at)
  for at in positions.sorted_by(one => sketch.stays[one].approval?.turn else 0) {
    stay = sketch.stays[at]
    approval = stay.approval else continue
    if approval.follows_a_gap { day += 1 }
    visit = samples.visit("stop {at}", stay.city.text, day, day + approval.nights)
    stops.push(Stop { ..visit, room_rate: approval.room_rate.map(rate => amount_of(rate.units())) })
    day += approval.nights
  }

  stops
}

fn receipt_of(bill: Bill, id: Str) -> Receipt {
  amount = amount_of(bill.price.units())
  receipt = match bill.cost {
    :room(night, false) => samples.room(id, amount, night)
    :room(night, true) => samples.room_with_breakfast(id, amount, night)
    :expense(day) => samples.expense(id, amount, day)
    :cancellation(cause) => samples.cancellation(id, amount, cause)
    :meal => samples.receipt(id, amount, :meal)
  }

  Receipt { ..receipt, purpose: bill.purpose }
}

pub fn trip_of(sketch: Sketch) -> Trip {
  var trip = samples.trip_of(stops_of(sketch), [])
  trip.approved.stops = approved_stops_of(sketch)
  for at, bill in sketch.bills { trip.receipts.push(receipt_of(bill, "bill {at}")) }
  for at, stay in sketch.stays {
    trip.receipts.push(samples.ticket("fare {at}", amount_of(stay.fare.units()), "stop {at}"))
  }

  if not sketch.stays.is_empty() {
    trip.receipts.push(samples.ticket("fare home", amount_of(sketch.fare_home.units()), "home"))
    if sketch.second_fare_home is some((price, purpose)) {
      second = samples.ticket("second fare", amount_of(price.units()), "home")
      trip.receipts.push(Receipt { ..second, purpose })
    }
  }

  for (day, meal) in sketch.meals {
    trip.provided_meals.push(ProvidedMeal { date: samples.march(day), meal })
  }

  trip.nights_with_friends = sketch.friends.map(night => samples.march(night))
  for tariff in tariffs_of(sketch) {
    edit fares = if tariff.is_approved { trip.approved.fares } else { trip.fare_quotes }
    fares.append(fares_of(tariff))
  }

  trip
}

fn allowance_of(city: City) -> Allowance {
  Allowance {
    lodging: amount_of(city.lodging),
    breakfast: amount_of(city.breakfast),
    lunch: amount_of(city.lunch),
    dinner: amount_of(city.dinner),
    incidentals: amount_of(city.incidentals),
    with_friends: amount_of(city.with_friends),
  }
}

pub fn allowances() -> Allowances {
  Map.of(City.all, city => ("{city.text}", allowance_of(city)))
}

// Many sketches have a mistake, and their amounts are still worth comparing. So this skips the
// checks, and refusals.tests tries those.
pub fn settled(trip: Trip) -> Settlement { work_out(trip, allowances()) }
