// Nights with friends, from the trip to its statement and its JSON.
import json
import ./allowances { Allowance }
import ./itinerary { Cause }
import ./meals { ProvidedMeal }
import ./money { Amount }
import ./samples {
  approved_fare, approved_stop, at_rate, cancellation, fare, leeds_trip, march, moved_by, personal,
  personal_stop, real_stop, remove_receipts, replace_receipts, resumed_trip, room,
  room_with_breakfast, statement_of, ticket, trip_of, visit, weekend_trip,
}
import ./settlement { settle }
import ./statement { statement }
import ./trips { Trip }

fn with_friends_on(nights: [Int], take trip: Trip) -> Trip {
  Trip { ..trip, nights_with_friends: nights.map(march) }
}

test "a night with friends earns the flat sum, with no receipt" {
  expect statement_of(with_friends_on([5], leeds_trip())) == """
    Days
      2027-03-04  Leeds  50.00  meals and incidentals of 50.00
                         90.00  room H1
      2027-03-05  Leeds  50.00  meals and incidentals of 50.00
                         30.00  flat sum for a night with friends
      2027-03-06  Leeds  50.00  meals and incidentals of 50.00

    Fares
      2027-03-04  London to Leeds  60.00  T1
      2027-03-06  Leeds to London  60.00  T2

    Totals
      Business-only trip  390.00
      Employer pays       390.00
      Advance             450.00

    The employee owes the employer 60.00.

    """
}

test "it earns the sum of the city where it's spent, and provides no breakfast" {
  var trip = trip_of(
    [visit("okafor", "Leeds", 4, 5), visit("brandt", "York", 5, 7)],
    [
      ticket("T1", 60, "okafor"),
      ticket("T2", 15, "brandt"),
      ticket("T3", 70, "home"),
      room_with_breakfast("H1", 90, 4),
    ],
  )
  trip.advance = 400
  trip.approved.stops = trip.actual
  trip.provided_meals = [ProvidedMeal { date: march(6), meal: :dinner }]
  expect statement_of(with_friends_on([6, 5], trip)) == """
    Days
      2027-03-04  Leeds  50.00  meals and incidentals of 50.00
                         90.00  room H1
      2027-03-05  York   34.00  meals and incidentals of 40.00, less 6.00 for a provided breakfast
                         22.50  flat sum for a night with friends
      2027-03-06  York   20.00  meals and incidentals of 40.00, less 20.00 for a provided dinner
                         22.50  flat sum for a night with friends
      2027-03-07  York   40.00  meals and incidentals of 40.00

    Fares
      2027-03-04  London to Leeds  60.00  T1
      2027-03-05  Leeds to York    15.00  T2
      2027-03-07  York to London   70.00  T3

    Totals
      Business-only trip  424.00
      Employer pays       424.00
      Advance             400.00

    The employer owes the employee 24.00.

    """
}

test "at a personal stop it earns nothing, and needs no flat sum" {
  var trip = leeds_trip()
  trip.actual.extend([
    personal_stop("sister", "Leeds", 6, 7),
    personal_stop("family", "Whitby", 7, 8),
  ])
  trip.receipts = [
    ticket("T1", 60, "okafor"),
    ticket("T2", 20, "family"),
    ticket("T3", 75, "home"),
    cancellation("C1", 15, :employee),
  ]
  expect statement_of(with_friends_on([5, 6, 7], trip)) == """
    Changes to the approved trip
      personal  sister  Leeds, 2027-03-06 to 2027-03-07
      personal  family  Whitby, 2027-03-07 to 2027-03-08

    Days
      2027-03-04  Leeds  50.00  meals and incidentals of 50.00
                          0.00  no room was claimed
      2027-03-05  Leeds  50.00  meals and incidentals of 50.00
                         30.00  flat sum for a night with friends
      2027-03-06  Leeds  50.00  meals and incidentals of 50.00
      2027-03-07          0.00  a personal day
      2027-03-08          0.00  a personal day

    Fares
      2027-03-04  London to Leeds  60.00  T1
      2027-03-06  Leeds to London  60.00  T2 + T3 via Leeds, Whitby cost 95.00, capped at the direct fare of 60.00

    Other receipts
      C1  0.00  15.00 not repaid: the employee caused the change

    Totals
      Business-only trip  300.00
      Employer pays       300.00
      Advance             450.00

    The employee owes the employer 150.00.

    """
}

// A family weekend moved two nights in York, which have a room for the second.
fn moved_trip() -> Trip {
  var trip = Trip { ..weekend_trip(), advance: 442.50 }
  approved_stop(edit trip, "brandt").leave = march(7)
  approved_fare(edit trip, "York", "London").date = march(7)
  real_stop(edit trip, "brandt") = moved_by(:employee, visit("brandt", "York", 8, 10))
  replace_receipts(edit trip, [ticket("T4", 95, "home"), room("H1", 75, 9)])
  remove_receipts(edit trip, ["H2"])
  trip
}

test "it's paid on either side of a split day, and at a stop that the employee moved" {
  expect statement_of(with_friends_on([4, 8], moved_trip())) == """
    Changes to the approved trip
      personal  family  Whitby, 2027-03-05 to 2027-03-08
      moved     brandt  York, 2027-03-08 to 2027-03-10 (approved: York, 2027-03-05 to 2027-03-07), by the employee

    Days
      2027-03-04  Leeds  50.00  meals and incidentals of 50.00
                         30.00  flat sum for a night with friends
      2027-03-05  Leeds   0.00  counted with 2027-03-08 as one day, which a personal detour split
      2027-03-06          0.00  a personal day
      2027-03-07          0.00  a personal day
      2027-03-08  York   40.00  meals and incidentals of 40.00
                         22.50  flat sum for a night with friends
      2027-03-09  York   40.00  meals and incidentals of 40.00
                         75.00  room H1
      2027-03-10  York   40.00  meals and incidentals of 40.00

    Fares
      2027-03-04  London to Leeds  60.00  T1
      2027-03-05  Leeds to York    15.00  T2 + T3 via Whitby cost 38.00, capped at the direct fare of 15.00
      2027-03-10  York to London   70.00  T4 cost 95.00, capped at the direct fare of 70.00 for 2027-03-07

    Totals
      Business-only trip  442.50
      Employer pays       442.50
      Advance             442.50

    Nobody owes anything.

    """
}

// A night in Leeds and one in Hull as approved, with no room yet.
fn hull_trip() -> Trip {
  var trip = trip_of(
    [visit("okafor", "Leeds", 4, 5), visit("ward", "Hull", 5, 6)],
    [ticket("T1", 60, "okafor"), ticket("T2", 20, "ward"), ticket("T3", 65, "home")],
  )
  trip.advance = 400
  trip.approved.stops = trip.actual
  trip
}

test "a city needs a flat sum only for a night that's listed there" {
  var trip = hull_trip()
  trip.receipts.push(room("H1", 65, 5))
  expect statement_of(with_friends_on([4], trip)) == """
    Days
      2027-03-04  Leeds  50.00  meals and incidentals of 50.00
                         30.00  flat sum for a night with friends
      2027-03-05  Hull   35.00  meals and incidentals of 35.00
                         65.00  room H1
      2027-03-06  Hull   35.00  meals and incidentals of 35.00

    Fares
      2027-03-04  London to Leeds  60.00  T1
      2027-03-05  Leeds to Hull    20.00  T2
      2027-03-06  Hull to London   65.00  T3

    Totals
      Business-only trip  360.00
      Employer pays       360.00
      Advance             400.00

    The employee owes the employer 40.00.

    """

  replace_receipts(edit trip, [room("H1", 90, 4)])
  expect statement_of(with_friends_on([5], trip)) fails :no_flat_sum("Hull")
}

test "a night that's listed twice is paid once" {
  expect statement_of(with_friends_on([5, 5], leeds_trip()))
    == statement_of(with_friends_on([5], leeds_trip()))
}

test "in JSON, only a night with friends has the field" {
  text = json.encode(settle(with_friends_on([5], leeds_trip()), samples.allowances()))
  expect text.contains(
    `{"allowance":100.00,"billed":0.00,"paid":30.00,"with_friends":true}},"paid":80.00}`
  )
  expect text.count("with_friends") == 1
  expect json.encode(settle(leeds_trip(), samples.allowances()))
    .contains(`{"allowance":100.00,"billed":0.00,"paid":0.00}},"paid":50.00}`)
}

test "a flat sum is read as any other amount is" {
  written = json.encode(Allowance { ..samples.leeds, with_friends: 22.50 })
  expect written.ends_with(`"with_friends":22.50}`)
  expect json.decode_strict<Allowance>(
    written.replace("22.50", each("-1", "22.505", "null"))
  ) fails json.Error { .. }
}

const resumed_with_friends: [u8] = embed "golden/resumed_with_friends.json"

test "the whole JSON of a resumed visit, with a split day, a capped flat sum and a held fare" {
  var trip = Trip { ..with_friends_on([8], resumed_trip()), advance: 400 }
  trip.approved.stops = [at_rate(28, visit("okafor", "Leeds", 4, 7))]
  approved_fare(edit trip, "Leeds", "London").date = march(7)
  real_stop(edit trip, "okafor-2").leave = march(10)
  replace_receipts(edit trip, [room("H1", 28, 4), room("H2", 98, 9)])
  trip.receipts.push(cancellation("C1", 15, :employer))
  trip.provided_meals = [ProvidedMeal { date: march(5), meal: :lunch }]
  expect json.pretty(json.encode(settle(trip, samples.allowances()))) + "\n"
    == resumed_with_friends.utf8_lossy()
}

test "a listed night that no real stop covers is refused" {
  night = each(3, 6, 31)
  expect statement_of(with_friends_on([5, night], leeds_trip())) fails :friends_outside_stops(named)
    and named == march(night)
}

test "so is one in an approved gap, or on a trip that was called off" {
  var trip = with_friends_on([5], hull_trip())
  real_stop(edit trip, "ward") = visit("ward", "Hull", 6, 7)
  trip.approved.stops = trip.actual
  expect statement_of(trip) fails :friends_outside_stops(_)

  called_off = Trip { ..with_friends_on([5], leeds_trip()), actual: [], receipts: [] }
  expect statement_of(called_off) fails :friends_outside_stops(_)
}

test "a night can't have both the flat sum and a room, whichever is dearer" {
  var trip = with_friends_on([4], leeds_trip())
  replace_receipts(edit trip, [room_with_breakfast("H1", each(0, 20, 90), 4)])
  expect statement_of(trip) fails :room_with_friends("H1", night) and night == march(4)
}

test "a room that wouldn't be repaid is no obstacle, and nor is one that was canceled" {
  var trip = with_friends_on([5, 6], leeds_trip())
  trip.actual.push(personal_stop("sister", "Leeds", 6, 7))
  trip.receipts.extend([
    personal(room_with_breakfast("H2", 70, 5)),
    room("H3", 70, 6),
    cancellation("C1", 15, :employer),
  ])
  settled = settle(trip, samples.allowances())
  expect settled.extras.map(extra => extra.reason)
    == [:personal, :not_a_business_night, :canceled_by_employer]
  expect settled.employer_pays == 390 + 15
}

// York was moved, and its first night is with friends. Its lodging allowance is 80.
fn moved_night(mover: Cause?, room_rate: Amount?, flat_sum: Amount) -> Text {
  var trip = with_friends_on([8], moved_trip()), rates = samples.allowances()
  real_stop(edit trip, "brandt").moved_by = mover
  approved_stop(edit trip, "brandt").room_rate = room_rate
  edit york = rates.get("York") else panic("the samples have York")
  york.with_friends = flat_sum
  text = statement(settle(trip, rates))
  text.lines().first_where(line => line.contains("friends"))?.trim() else panic("it's shown")
}

test "a night that the employee moved earns no more than its approved room would have" {
  expect moved_night(:employee, 22.49, 22.50)
    == "22.49  flat sum for a night with friends is 22.50, capped at the approved rate"
  expect moved_night(:employee, 0, 22.50)
    == "0.00  flat sum for a night with friends is 22.50, capped at the approved rate"
  expect moved_night(:employee, each(80, 100), 90)
    == "80.00  flat sum for a night with friends is 90.00, capped at the allowance"
}

test "any other night earns the whole sum, even one of nothing or one above the allowance" {
  expect moved_night(:employee, each(22.50, 65), 22.50)
    == "22.50  flat sum for a night with friends"
  expect moved_night(:employee, 65, 0) == "0.00  flat sum for a night with friends"

  whole = "90.00  flat sum for a night with friends"
  expect moved_night(:employee, none, 90) == whole
  expect moved_night(each(Cause.employer, Cause.third_party), 20, 90) == whole
  expect moved_night(none, 20, 90) == whole
}

test "in JSON, a sum that was capped is given in full too" {
  var trip = with_friends_on([8], moved_trip())
  approved_stop(edit trip, "brandt").room_rate = 20
  expect json.encode(settle(trip, samples.allowances()))
    .contains(`"room_rate":20.00,"billed":0.00,"paid":20.00,"with_friends":true,"full_sum":22.50}`)
}
