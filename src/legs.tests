import ./itinerary { Cause }
import ./samples {
  fare, march, moved_by, personal, personal_stop, real_stop, remove_receipts, resumed_trip, ticket,
  trip_of, visit,
}

// The approved fares are 60 each way between London and Leeds.
fn trip_with(take stops: List<Stop>, take tickets: List<Receipt>) -> Trip {
  var trip = trip_of(stops, tickets)
  trip.approved.fares = [fare("London", "Leeds", 60, 3), fare("Leeds", "London", 60, 5)]
  trip
}

fn paid_by_leg(trip: Trip) -> List<Amount> { legs_of(trip).map(leg => leg.paid) }

test "a direct leg repays all of its tickets, but not a companion's" {
  tickets = [ticket("t", 50, "a"), ticket("u", 25, "a"), personal(ticket("v", 75, "a"))]
  expect paid_by_leg(trip_with([visit("a", "Leeds", 3, 5)], copy tickets)) == [75, 0]
}

test "a detour is repaid up to the direct fare" {
  trip = trip_with(
    [visit("a", "Leeds", 3, 5), personal_stop("family", "York", 5, 7)],
    [ticket("t", 15, "family"), ticket("u", 80, "home")],
  )
  expect legs_of(trip)[1] == Leg {
    date: march(5),
    from: "Leeds",
    to: "London",
    receipts: ["t", "u"],
    billed: 95,
    detour: Detour { via: ["York"], direct_fare: 60 },
    paid: 60,
  }
}

test "staying on in the same city is a detour too" {
  stops = [visit("a", "Leeds", 3, 5), personal_stop("family", "Leeds", 5, 7)]
  expect paid_by_leg(trip_with(copy stops, [ticket("t", 90, "home")])) == [0, 60]
}

test "a cheap detour doesn't pay for a dear one" {
  trip = trip_with(
    [personal_stop("p", "Hull", 1, 3), visit("a", "Leeds", 3, 5), personal_stop("q", "York", 5, 7)],
    [ticket("t", 20, "p"), ticket("u", 10, "a"), ticket("v", 90, "home")],
  )
  expect paid_by_leg(trip) == [30, 60]
}

test "a round trip from a business city repays nothing" {
  trip = trip_with(
    [visit("a", "Leeds", 3, 5), personal_stop("p", "York", 5, 8), visit("b", "Leeds", 8, 9)],
    [ticket("t", 15, "p"), ticket("u", 15, "b")],
  )
  expect paid_by_leg(trip) == [0, 0, 0]
}

test "a trip with no business repays no fares" {
  expect paid_by_leg(trip_with([], [])) == []
  expect paid_by_leg(trip_with([personal_stop("p", "Leeds", 3, 5)], [ticket("t", 60, "p")])) == [0]
}

test "a detour from an added visit needs a quote" {
  var trip = trip_with(
    [visit("b", "York", 3, 5), personal_stop("p", "Hull", 5, 7)],
    [ticket("t", 90, "home")],
  )
  expect legs_of(trip) fails :no_direct_fare("York", "London", _)

  trip.fare_quotes = [fare("York", "London", 72, 5)]
  expect paid_by_leg(trip) == [0, 72]
}

// Leeds was approved for 3 to 5 March and took place on 8 to 10, when every fare is 90.
fn postponed_by(mover: Cause) -> Trip {
  var trip = trip_with(
    [moved_by(mover, visit("a", "Leeds", 8, 10))],
    [ticket("t", 55, "a"), ticket("u", 90, "home")],
  )
  trip.approved.stops = [visit("a", "Leeds", 3, 5)]
  trip.fare_quotes = [fare("London", "Leeds", 90, 8), fare("Leeds", "London", 90, 10)]
  trip
}

test "the legs from home and from a visit that the employee moved are held to their approved dates" {
  legs = legs_of(postponed_by(:employee))
  expect legs.map(leg => (leg.date, leg.paid, leg.business_only_cost()))
    == [(march(8), 55, 60), (march(10), 60, 60)]
  expect legs[0].held == Held { date: march(3), direct_fare: 60 }
  expect legs[1].held == Held { date: march(5), direct_fare: 60 }
}

test "no leg is held if someone else moved the visit" {
  trip = postponed_by(each(Cause.employer, Cause.third_party))
  expect paid_by_leg(trip) == [55, 90]
  expect legs_of(trip).all(leg => leg.held is none)
}

test "a held detour has the fare for the approved date, whether that's cheaper or dearer" {
  var trip = postponed_by(:employee)
  trip.actual.push(personal_stop("p", "York", 10, 12))
  trip.fare_quotes = [fare("London", "Leeds", 90, 8), fare("Leeds", "London", each(40, 90), 10)]
  leg = legs_of(trip)[1]
  expect leg.paid == 60 and leg.detour == Detour { via: ["York"], direct_fare: 60 }
}

test "a leg between two visits is held by the one that it leaves, and not by the other" {
  var trip = postponed_by(:employee)
  trip.approved.stops.insert(0, visit("b", "York", 2, 3))
  trip.actual.insert(0, moved_by(:employer, visit("b", "York", 7, 8)))
  expect legs_of(trip).map(leg => leg.held?.date) == [none, none, march(5)]
}

test "a resumed stop is held to the end of its visit, and a held leg within one city repays nothing" {
  var trip = resumed_trip()
  expect legs_of(trip)[2].held == Held { date: march(6), direct_fare: 60 }

  trip.actual = [moved_by(:employee, visit("okafor", "Leeds", 7, 8)), real_stop(trip, "okafor-2")]
  expect legs_of(trip)[1].billed == 20 and paid_by_leg(trip) == [60, 0, 60]
}

test "a held leg needs a direct fare, even if it has no ticket" {
  var trip = postponed_by(:employee)
  trip.approved.fares = [fare("London", "Leeds", 60, 3)]
  trip.fare_quotes.clear()
  if each(true, false) { remove_receipts(edit trip, ["u"]) }
  expect legs_of(trip) fails :no_direct_fare("Leeds", "London", date) and date == march(5)
}
