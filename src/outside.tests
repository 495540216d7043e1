// Uses the library as another project would, with only what travel_advance.stet shows.
import format { Flat }
import time { Date }
import travel_advance {
  Allowance, Amount, Balance, Cancellation, Expense, Fare, Held, Item, Plan, ProvidedMeal, Receipt,
  Room, Settlement, Stop, Ticket, Trip, settle,
}

fn march(day: Int) -> Date { Date.of(2027, 3, day) else panic("March has no day {day}") }

fn stop(id: Str, arrive: Int, leave: Int) -> Stop {
  Stop { id, city: "Leeds", arrive: march(arrive), leave: march(leave), purpose: :business }
}

fn receipt(id: Str, amount: Amount, take item: Item) -> Receipt {
  Receipt { id, amount, item: Flat(item) }
}

// It has every kind of input.
fn full_trip() -> Trip {
  Trip {
    home: "London",
    advance: 300,
    approved: Plan {
      stops: [stop("okafor", 3, 5)],
      fares: [Fare { date: march(5), from: "Leeds", to: "London", amount: 60 }],
    },
    actual: [stop("okafor", 4, 5), Stop { ..stop("family", 5, 6), purpose: :personal }],
    provided_meals: [ProvidedMeal { date: march(4), meal: :lunch }],
    receipts: [
      receipt("T1", 90, :fare(Ticket { to: "home" })),
      receipt("H1", 110, :lodging(Room { night: march(4) })),
      receipt("C1", 46, :cancellation(Cancellation { caused_by: :employer })),
      receipt("E1", 11.20, :expense(Expense { date: march(4) })),
      receipt("M1", 20, :meal),
    ],
  }
}

fn settled(trip: Trip) -> Settlement {
  leeds = Allowance {
    lodging: 100,
    breakfast: 8,
    lunch: 12,
    dinner: 25,
    incidentals: 5,
    with_friends: 30,
  }

  settle(trip, Map.of_pairs([("Leeds", leeds)]))
}

test "a caller can build a trip without JSON, and read each part of its settlement" {
  settlement = settled(full_trip())
  expect settlement.changes[0] is :moved(move) and move.approved.arrive == march(3)
  expect settlement.days[1].entitlement is :business(day)
    and day.meals.deductions[0].amount == 12
    and day.lodging?.paid == 100
  expect settlement.legs[1].detour?.direct_fare == 60
  expect settlement.extras.map(extra => extra.reason)
    == [:canceled_by_employer, :business_expense, :covered_by_allowance]
  expect settlement.balance == Balance { owed_by: :employer, amount: 5.20 }
}

test "a caller can tell why a trip was refused" {
  var trip = full_trip()
  trip.approved.fares.clear()
  expect settled(trip) fails :no_direct_fare("Leeds", "London", _)
}

test "a caller can say who moved a visit and what it resumes, and read the prices that were held" {
  var trip = full_trip()
  trip.approved.stops = [Stop { ..stop("okafor", 3, 5), room_rate: 85 }]
  again = Stop { ..stop("again", 6, 7), resumes: "okafor", moved_by: :employee }
  trip.actual.push(again)
  settlement = settled(trip)
  expect settlement.changes[2] == :resumed(again)
  expect settlement.days[3].entitlement is :business(day) and day.lodging?.room_rate == 85
  expect settlement.legs[2].held == Held { date: march(5), direct_fare: 60 }
}

test "a caller can list a night with friends, and read its flat sum" {
  var trip = Trip { ..full_trip(), nights_with_friends: [march(4)] }
  expect settled(trip) fails :room_with_friends("H1", _)

  trip.receipts.retain(one => one.id != "H1")
  expect settled(trip).days[1].entitlement is :business(day)
    and day.lodging is some(lodging)
    and lodging.with_friends
    and lodging.paid == 30
}
