// Short ways to write, edit and settle a trip, for the other tests. Every date is a day in March
// 2027, whose 1st is a Monday.
import format { Flat }
import time { Date }
import ./allowances { Allowance, Allowances }
import ./days { days_of }
import ./fares { Fare }
import ./itinerary { Cause, Stop }
import ./money { Amount }
import ./receipts { Cancellation, Expense, Item, Receipt, Room, Ticket }
import ./settlement { settle }
import ./statement { statement }
import ./trips { Plan, Trip }

// A day's meals and incidentals come to 50.
pub const leeds = Allowance {
  lodging: 100,
  breakfast: 8,
  lunch: 12,
  dinner: 25,
  incidentals: 5,
  with_friends: 30,
}

// Here they come to 40.
const york = Allowance {
  lodging: 80,
  breakfast: 6,
  lunch: 10,
  dinner: 20,
  incidentals: 4,
  with_friends: 22.50,
}

// And here to 35. There's no flat sum for a night with friends.
const hull = Allowance { lodging: 70, breakfast: 5, lunch: 9, dinner: 18, incidentals: 3 }

pub fn allowances() -> Allowances {
  Map.of_pairs([("Leeds", leeds), ("York", york), ("Hull", hull)])
}

pub fn march(day: Int) -> Date { Date.of(2027, 3, day) else panic("March has no day {day}") }

pub fn visit(id: Str, city: Str, arrive: Int, leave: Int) -> Stop {
  Stop { id, city, arrive: march(arrive), leave: march(leave), purpose: :business }
}

pub fn personal_stop(id: Str, city: Str, arrive: Int, leave: Int) -> Stop {
  Stop { ..visit(id, city, arrive, leave), purpose: :personal }
}

pub fn moved_by(mover: Cause, take stop: Stop) -> Stop { Stop { ..stop, moved_by: mover } }

pub fn resuming(id: Str, take stop: Stop) -> Stop { Stop { ..stop, resumes: id } }

pub fn at_rate(room_rate: Amount, take stop: Stop) -> Stop { Stop { ..stop, room_rate } }

pub fn receipt(id: Str, amount: Amount, take item: Item) -> Receipt {
  Receipt { id, amount, item: Flat(item) }
}

pub fn business(take paid_for: Receipt) -> Receipt { Receipt { ..paid_for, purpose: :business } }

pub fn personal(take paid_for: Receipt) -> Receipt { Receipt { ..paid_for, purpose: :personal } }

pub fn expense(id: Str, amount: Amount, day: Int) -> Receipt {
  receipt(id, amount, :expense(Expense { date: march(day) }))
}

pub fn cancellation(id: Str, amount: Amount, caused_by: Cause) -> Receipt {
  receipt(id, amount, :cancellation(Cancellation { caused_by }))
}

// A trip from London, with no advance and nothing approved.
pub fn trip_of(take actual: List<Stop>, take receipts: List<Receipt>) -> Trip {
  Trip { home: "London", advance: 0, approved: Plan { stops: [] }, actual, receipts }
}

pub fn room(id: Str, amount: Amount, night: Int) -> Receipt {
  receipt(id, amount, :lodging(Room { night: march(night) }))
}

pub fn room_with_breakfast(id: Str, amount: Amount, night: Int) -> Receipt {
  receipt(id, amount, :lodging(Room { night: march(night), includes_breakfast: true }))
}

pub fn fare(from: Str, to: Str, amount: Amount, day: Int) -> Fare {
  Fare { date: march(day), from, to, amount }
}

pub fn ticket(id: Str, amount: Amount, to: Str) -> Receipt {
  receipt(id, amount, :fare(Ticket { to }))
}

// Two nights in Leeds as approved, with a room for the first.
pub fn leeds_trip() -> Trip {
  var trip = trip_of(
    [visit("okafor", "Leeds", 4, 6)],
    [ticket("T1", 60, "okafor"), ticket("T2", 60, "home"), room("H1", 90, 4)],
  )
  trip.advance = 450
  trip.approved.stops = trip.actual
  trip.approved.fares = [fare("London", "Leeds", 60, 4), fare("Leeds", "London", 60, 6)]
  trip
}

// Leeds and York were approved to share Friday the 5th, and a family weekend came between them.
pub fn weekend_trip() -> Trip {
  var trip = trip_of(
    [
      visit("okafor", "Leeds", 4, 5),
      personal_stop("family", "Whitby", 5, 8),
      visit("brandt", "York", 8, 9),
    ],
    [
      ticket("T1", 60, "okafor"),
      ticket("T2", 20, "family"),
      ticket("T3", 18, "brandt"),
      ticket("T4", 70, "home"),
      room("H1", 90, 4),
      room("H2", 80, 8),
    ],
  )
  trip.advance = 445
  trip.approved.stops = [visit("okafor", "Leeds", 4, 5), visit("brandt", "York", 5, 6)]
  trip.approved.fares = [
    fare("London", "Leeds", 60, 4),
    fare("Leeds", "York", 15, 5),
    fare("York", "London", 70, 6),
  ]
  trip
}

// Leeds was approved for 4 to 6 March, and is resumed after a family weekend.
pub fn resumed_trip() -> Trip {
  var trip = trip_of(
    [
      visit("okafor", "Leeds", 4, 5),
      personal_stop("family", "Whitby", 5, 8),
      moved_by(:employee, resuming("okafor", visit("okafor-2", "Leeds", 8, 9))),
    ],
    [
      ticket("T1", 60, "okafor"),
      ticket("T2", 20, "family"),
      ticket("T3", 20, "okafor-2"),
      ticket("T4", 95, "home"),
      room("H1", 90, 4),
      room("H2", 98, 8),
    ],
  )
  trip.advance = 450
  trip.approved.stops = [at_rate(90, visit("okafor", "Leeds", 4, 6))]
  trip.approved.fares = [fare("London", "Leeds", 60, 4), fare("Leeds", "London", 60, 6)]
  trip
}

// The plan has a weekend at home between Leeds and York, and the trip goes as approved. With two
// nights at each visit, it costs 530.
pub fn weekend_at_home(nights: Int = 2) -> Trip {
  var trip = trip_of(
    [visit("okafor", "Leeds", 5 - nights, 5), visit("brandt", "York", 8, 8 + nights)],
    [
      ticket("T1", 60, "okafor"),
      ticket("T2", 60, "brandt"),
      ticket("T3", 70, "brandt"),
      ticket("T4", 70, "home"),
    ],
  )
  trip.advance = 530
  trip.approved.stops = trip.actual
  trip.approved.fares = [
    fare("London", "Leeds", 60, 5 - nights),
    fare("Leeds", "London", 60, 5),
    fare("London", "York", 70, 8),
    fare("York", "London", 70, 8 + nights),
  ]
  trip.fare_quotes = [fare("Leeds", "York", 15, 5)]
  trip
}

// The traveler goes home for the weekend by way of Paris, and T3 is the ticket from there.
pub fn by_way_of_paris(id_on_ticket: Str) -> Trip {
  var trip = weekend_at_home()
  insert_after(edit trip.actual, "okafor", personal_stop("family", "Paris", 5, 7))
  trip.receipts = [
    ticket("T1", 60, "okafor"),
    ticket("T2", 150, "family"),
    ticket("T3", 400, id_on_ticket),
    ticket("T4", 70, "brandt"),
    ticket("T5", 70, "home"),
  ]
  trip
}

// These find what to edit by its id or its route, so that a reader needn't count.
pub fn real_stop(trip: Trip, id: Str) -> edit Stop {
  trip.actual.first_where(stop => stop.id == id) else panic("no real stop is called {id}")
}

pub fn approved_stop(trip: Trip, id: Str) -> edit Stop {
  trip.approved.stops.first_where(stop => stop.id == id) else panic("{id} wasn't approved")
}

pub fn approved_fare(trip: Trip, from: Str, to: Str) -> edit Fare {
  trip.approved.fares.first_where(one => one.from == from and one.to == to)
    else panic("the plan has no fare from {from} to {to}")
}

pub fn insert_after(edit stops: List<Stop>, id: Str, take stop: Stop) {
  at = stops.find_where(one => one.id == id) else panic("no stop is called {id}")
  stops.insert(at + 1, stop)
}

// Each of these takes the place of the receipt with its id.
pub fn replace_receipts(edit trip: Trip, receipts: [Receipt]) {
  for replacement in receipts {
    trip.receipts[position_of(replacement.id, trip)] = replacement
  }
}

pub fn remove_receipts(edit trip: Trip, ids: [Str]) {
  for id in ids { _ = trip.receipts.remove(position_of(id, trip)) }
}

fn position_of(id: Str, trip: Trip) -> Size {
  trip.receipts.find_where(one => one.id == id) else panic("no receipt is called {id}")
}

pub fn statement_of(trip: Trip) -> Text { statement(settle(trip, allowances())) }

// The words that a trip is refused in, or none if it's settled.
pub fn refusal(trip: Trip) -> Text? {
  _ = settle(trip, allowances()) catch problem { return problem.text() }
  none
}

// Each listed day of March, with what it pays.
pub fn paid_by_day(trip: Trip) -> List<(Int, Amount)> {
  days_of(trip, allowances()).map(day => (Int(day.date.day), day.paid))
}
