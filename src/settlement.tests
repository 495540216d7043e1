import ./money { Money }
import ./samples {
  allowances, cancellation, expense, fare, march, personal_stop, room, ticket, trip_of, visit,
}

// Two days and a night in Leeds, which come to 310.
fn short_trip() -> Trip {
  var trip = trip_of(
    [visit("a", "Leeds", 4, 5)],
    [ticket("out", 60, "a"), room("hotel", 90, 4), ticket("back", 60, "home")],
  )
  trip.approved.stops = trip.actual
  trip.approved.fares = [fare("London", "Leeds", 60, 4), fare("Leeds", "London", 60, 5)]
  trip
}

fn balance_after(advance: Amount) -> Balance {
  settle(Trip { ..short_trip(), advance }, allowances()).balance
}

test "the balance goes either way" {
  expect balance_after(309.99) == Balance { owed_by: :employer, amount: 0.01 }
  expect balance_after(310) == Balance { owed_by: :nobody, amount: 0 }
  expect balance_after(400) == Balance { owed_by: :employee, amount: 90 }
}

test "a family weekend costs the employer nothing" {
  var trip = short_trip()
  trip.actual.push(personal_stop("family", "York", 5, 7))
  trip.receipts.extend([ticket("on", 15, "family"), room("inn", 70, 5), expense("taxi", 9, 6)])
  settlement = settle(trip, allowances())
  expect settlement.employer_pays == 310 and settlement.business_only_cost == 310
}

test "a detour's cap doesn't take back the employer's cancellation" {
  var trip = short_trip()
  trip.actual.push(personal_stop("family", "York", 5, 7))
  trip.receipts.extend([ticket("on", 500, "family"), cancellation("fee", 45, :employer)])
  expect settle(trip, allowances()).employer_pays == 355
}

test "if the employer calls off the trip, the advance comes back less what was lost" {
  trip = Trip {
    ..short_trip(),
    advance: 300,
    actual: [],
    receipts: [cancellation("train", 120, :employer)],
  }

  expect settle(trip, allowances()).balance == Balance { owed_by: :employee, amount: 180 }
}

test "a total is accepted up to the last hundredth that fits" {
  var trip = short_trip()
  trip.receipts.push(expense("e", Money.units(Int.max_value()) - 310, 4))
  expect settle(trip, allowances()).employer_pays == Money.units(Int.max_value())

  trip.receipts.push(expense("f", 0.01, 4))
  expect settle(trip, allowances()) fails :too_large
}

test "a trip with a mistake, or a total that doesn't fit, is refused" {
  var trip = short_trip()
  trip.receipts.push(expense("e", Money.units(Int.max_value()), 4))
  expect settle(trip, allowances()) fails :too_large

  trip.receipts.push(expense("e", 1, 4))
  expect settle(trip, allowances()) fails :repeated_receipt("e")
}

test "of several missing prices, the earliest day's is named, and a day's before a leg's" {
  trip = trip_of(
    [visit("a", "Hull", 1, 2), visit("b", "Paris", 2, 3), personal_stop("p", "York", 3, 4)],
    [],
  )
  expect settle(Trip { ..trip, nights_with_friends: [march(1)] }, allowances()) fails :no_flat_sum(
    "Hull"
  )
  expect settle(trip, allowances()) fails :no_allowance("Paris")
}
