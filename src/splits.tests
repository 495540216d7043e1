// A personal detour between two visits that shared a day in the approved trip.
import json
import ./itinerary { Cause }
import ./meals { ProvidedMeal }
import ./money { Amount }
import ./samples {
  allowances, approved_fare, approved_stop, expense, fare, insert_after, march, moved_by,
  personal_stop, replace_receipts, resuming, room, room_with_breakfast, statement_of, ticket,
  trip_of, visit, weekend_trip,
}
import ./settlement { settle }

// Each earlier date of a split day, with the date that pays for it.
fn splits_of(take approved: List<Stop>, take actual: List<Stop>) -> List<(Int, Int)> {
  var trip = trip_of(actual, [])
  trip.approved.stops = approved
  split_dates(trip).map((earlier, last) => (Int(earlier.day), Int(last.day))).sorted()
}

fn a(arrive: Int, leave: Int) -> Stop { visit("a", "Leeds", arrive, leave) }
fn b(arrive: Int, leave: Int) -> Stop { visit("b", "York", arrive, leave) }
fn c(arrive: Int, leave: Int) -> Stop { visit("c", "Leeds", arrive, leave) }
fn away(arrive: Int, leave: Int) -> Stop { personal_stop("away {arrive}", "Whitby", arrive, leave) }

test "a detour splits a shared day if either visit reaches outside its approved dates" {
  plan = [a(4, 5), b(5, 7)]
  expect splits_of(plan, [a(4, 5), away(5, 8), b(8, 10)]) == [(5, 8)]
  expect splits_of(plan, [a(1, 2), away(2, 5), b(5, 7)]) == [(2, 5)]
  expect splits_of(plan, [a(3, 5), away(5, 6), b(6, 7)]) == [(5, 6)]
  expect splits_of(plan, [a(4, 5), away(5, 6), b(6, 8)]) == [(5, 6)]
}

test "a detour may have several stops and gaps, and the visits may swap places" {
  plan = [a(4, 5), b(5, 6)]
  expect splits_of(plan, [a(4, 5), away(6, 7), away(7, 7), b(9, 10)]) == [(5, 9)]
  expect splits_of(plan, [b(5, 6), away(6, 8), a(8, 9)]) == [(6, 8)]
}

test "a visit that was dropped from between the two makes no difference" {
  expect splits_of([a(4, 5), c(5, 5), b(5, 6)], [a(4, 5), away(5, 8), b(8, 9)]) == [(5, 8)]
}

test "nothing is split without a detour, or while the visits still share a day" {
  plan = [a(4, 5), b(5, 6)]
  expect splits_of(plan, [a(4, 5), b(8, 9)]) == []
  expect splits_of(plan, [a(7, 8), away(8, 8), b(8, 9)]) == []
}

test "nothing is split if the visits were only cut short, or were approved for different days" {
  expect splits_of([a(3, 5), b(5, 7)], [a(3, 4), away(4, 6), b(6, 7)]) == []
  expect splits_of([a(4, 5), b(6, 7)], [a(4, 5), away(5, 8), b(8, 9)]) == []
}

test "nothing is split beside an added visit, or beside home" {
  plan = [a(4, 5), b(5, 6)]
  expect splits_of(plan, [a(4, 5), c(5, 5), away(5, 8), b(8, 9)]) == []
  expect splits_of(plan, [a(4, 5), away(5, 8), c(8, 8), b(8, 9)]) == []
  expect splits_of(plan, [away(1, 7), a(7, 8), b(8, 9), away(9, 12)]) == []
}

test "a later date that's split again joins the same day, and any other date starts a new one" {
  again = [a(4, 5), away(5, 8), c(8, 8), away(8, 10), b(10, 11)]
  expect splits_of([a(4, 5), c(5, 5), b(5, 6)], again) == [(5, 10), (8, 10)]

  apart = [a(4, 5), away(5, 8), c(8, 9), away(9, 11), b(11, 12)]
  expect splits_of([a(4, 5), c(5, 6), b(6, 7)], apart) == [(5, 8), (9, 11)]
}

test "a stop that the employee moved splits the day, even within its approved dates" {
  plan = [a(3, 5), b(5, 7)]
  expect splits_of(plan, [moved_by(:employee, a(3, 4)), away(4, 5), b(5, 7)]) == [(4, 5)]
  expect splits_of(plan, [a(3, 5), away(5, 6), moved_by(:employee, b(6, 7))]) == [(5, 6)]
}

test "a stop that someone else moved splits nothing, though the other stop may" {
  plan = [a(4, 5), b(5, 6)]
  postponed = moved_by(each(Cause.employer, Cause.third_party), b(8, 9))
  expect splits_of(plan, [a(4, 5), away(5, 8), postponed]) == []
  expect splits_of(plan, [a(3, 4), away(4, 8), postponed]) == [(4, 8)]
  expect splits_of(plan, [moved_by(:employee, a(4, 4)), away(4, 8), postponed]) == [(4, 8)]
}

test "two parts of one visit count as sharing a day, and each has the visit's approved dates" {
  again = resuming("a", c(8, 9))
  expect splits_of([a(4, 6)], [a(4, 5), away(5, 8), again]) == [(5, 8)]
  expect splits_of([a(4, 9)], [a(4, 5), away(5, 8), again]) == []
  expect splits_of([a(4, 9)], [a(4, 5), away(5, 8), moved_by(:employee, again)]) == []
  expect splits_of([a(4, 6), b(6, 7)], [a(4, 5), away(5, 8), again, away(9, 11), b(11, 12)])
    == [(5, 8), (9, 11)]
}

test "two parts split a day only if all of the visit's parts cover more dates than were approved" {
  again = moved_by(:employee, resuming("a", c(8, 9)))
  expect splits_of([a(4, 7)], [a(4, 5), away(5, 8), again]) == []

  // A third part counts too, but not for a date that it shares with another.
  last = resuming("a", visit("last", "Leeds", 9, 9))
  expect splits_of([a(4, 7)], [a(4, 5), away(5, 8), again, last]) == []
  expect splits_of([a(4, 7)], [a(4, 5), away(5, 8), again, Stop { ..last, leave: march(10) }])
    == [(5, 8)]
}

test "a visit that covers no extra dates may still split a day with the next" {
  again = moved_by(:employee, resuming("a", c(6, 6)))
  expect splits_of([a(4, 5), b(5, 6)], [a(4, 4), away(4, 6), again, away(6, 8), b(8, 9)])
    == [(6, 8)]
}

test "a weekend between two visits costs the employer no extra day" {
  expect statement_of(weekend_trip()) == """
    Changes to the approved trip
      personal  family  Whitby, 2027-03-05 to 2027-03-08
      moved     brandt  York, 2027-03-08 to 2027-03-09 (approved: York, 2027-03-05 to 2027-03-06)

    Days
      2027-03-04  Leeds  50.00  meals and incidentals of 50.00
                         90.00  room H1
      2027-03-05  Leeds   0.00  counted with 2027-03-08 as one day, which a personal detour split
      2027-03-06          0.00  a personal day
      2027-03-07          0.00  a personal day
      2027-03-08  York   40.00  meals and incidentals of 40.00
                         80.00  room H2
      2027-03-09  York   40.00  meals and incidentals of 40.00

    Fares
      2027-03-04  London to Leeds  60.00  T1
      2027-03-05  Leeds to York    15.00  T2 + T3 via Whitby cost 38.00, capped at the direct fare of 15.00
      2027-03-09  York to London   70.00  T4

    Totals
      Business-only trip  445.00
      Employer pays       445.00
      Advance             445.00

    Nobody owes anything.

    """
}

// Checks the days that pay anything, rooms included, and both totals.
fn expect_pay(trip: Trip, by_day: [(Int, Amount)], total: Amount) {
  settled = settle(trip, allowances())
  expect settled.days.filter(day => day.paid > 0).map(day => (Int(day.date.day), day.paid))
    == by_day
  expect settled.employer_pays == total and settled.business_only_cost == total
}

test "a meal provided on either date is deducted once, and the earlier date's expense is repaid" {
  var trip = weekend_trip()
  replace_receipts(edit trip, [room_with_breakfast("H1", 90, 4)])
  trip.receipts.push(expense("E1", 11.20, 5))
  trip.provided_meals = [
    ProvidedMeal { date: march(5), meal: :lunch },
    ProvidedMeal { date: march(8), meal: :lunch },
    ProvidedMeal { date: march(6), meal: :dinner },
  ]
  expect_pay(trip, [(4, 50 + 90), (8, 24 + 80), (9, 40)], 440.20)
  expect statement_of(trip).contains(
    "2027-03-08  York   24.00  meals and incidentals of 40.00, "
      + "less 6.00 for a provided breakfast, less 10.00 for a provided lunch\n"
  )
}

test "making the first visit earlier splits the day too" {
  var trip = weekend_trip()
  trip.actual = [
    visit("okafor", "Leeds", 1, 2),
    personal_stop("family", "Whitby", 2, 5),
    visit("brandt", "York", 5, 6),
  ]
  replace_receipts(edit trip, [room("H1", 90, 1), room("H2", 80, 5)])
  expect_pay(trip, [(1, 50 + 90), (5, 40 + 80), (6, 40)], 445)
  expect statement_of(trip).contains("2027-03-02  Leeds   0.00  counted with 2027-03-05 as one day")
}

test "a day that's split twice is paid on its last date" {
  var trip = weekend_trip()
  insert_after(edit trip.approved.stops, "okafor", visit("silva", "Hull", 5, 5))
  approved_fare(edit trip, "Leeds", "York") = fare("Leeds", "Hull", 12, 5)
  trip.approved.fares.push(fare("Hull", "York", 13, 5))
  trip.actual.retain(stop => stop.id != "brandt")
  trip.actual.extend([
    visit("silva", "Hull", 8, 8),
    personal_stop("friends", "Beverley", 8, 10),
    visit("brandt", "York", 10, 11),
  ])
  replace_receipts(edit trip, [ticket("T3", 18, "silva"), room("H2", 80, 10)])
  trip.receipts.push(ticket("T5", 16, "brandt"))
  trip.provided_meals = [ProvidedMeal { date: march(5), meal: :dinner }]
  expect_pay(trip, [(4, 50 + 90), (10, 20 + 80), (11, 40)], 435)

  text = statement_of(trip)
  expect text.contains("2027-03-05  Leeds   0.00  counted with 2027-03-10 as one day")
  expect text.contains("2027-03-08  Hull    0.00  counted with 2027-03-10 as one day")

  // Hull's rate is never used, just as in the approved trip.
  var without_hull = allowances()
  without_hull.retain((city, _) => city != "Hull")
  expect settle(trip, without_hull).employer_pays == 435
}

test "both dates are paid if the first visit was only cut short" {
  var trip = weekend_trip()
  approved_stop(edit trip, "okafor") = visit("okafor", "Leeds", 3, 5)
  trip.actual = [
    visit("okafor", "Leeds", 3, 4),
    personal_stop("family", "Whitby", 4, 5),
    visit("brandt", "York", 5, 6),
  ]
  replace_receipts(edit trip, [room("H1", 90, 3), room("H2", 80, 5)])
  expect_pay(trip, [(3, 50 + 90), (4, 50), (5, 40 + 80), (6, 40)], 495)
}

test "both dates are paid if the second visit was added, or was approved for another day" {
  var trip = weekend_trip()
  trip.approved.stops.retain(stop => stop.id != "brandt")
  if each(false, true) { trip.approved.stops.push(visit("brandt", "York", 7, 8)) }
  expect_pay(trip, [(4, 50 + 90), (5, 50), (8, 40 + 80), (9, 40)], 495)
}

test "a dearer ticket on a moved visit's new date is repaid, though the detour moved it" {
  var trip = weekend_trip()
  replace_receipts(edit trip, [ticket("T4", 120, "home")])
  expect settle(trip, allowances()).employer_pays == 445 + 50
}

// What a trip with no receipts pays.
fn meals_of(take approved: List<Stop>, take actual: List<Stop>) -> Amount {
  var trip = Trip { ..weekend_trip(), actual, receipts: [] }
  trip.approved.stops = approved
  settle(trip, allowances()).employer_pays
}

test "a visit that's carried on after a detour earns both dates, unless it's said to be resumed" {
  plan = [a(4, 6)]
  expect meals_of(plan, plan) == 150
  expect meals_of(plan, [a(4, 5), away(5, 8), c(8, 9)]) == 200
  expect meals_of(plan, [a(4, 5), away(5, 8), resuming("a", c(8, 9))]) == 150
}

test "a split day adds nothing on a date that earns meals for another visit" {
  later = visit("later", "York", 8, 9)
  plan = [a(4, 5), b(5, 5), later]
  expect meals_of(plan, plan) == 170
  expect meals_of(plan, [a(4, 5), away(5, 8), b(8, 8), later]) == 130
}

test "a move that closes an approved gap pays the shared date once" {
  plan = [a(3, 5), b(6, 8)]
  expect meals_of(plan, plan) == 270
  expect meals_of(plan, [away(3, 4), moved_by(:employee, a(4, 6)), b(6, 8)]) == 220
}

test "with one date more than was approved, every night off within a visit splits a day again" {
  var actual: List<Stop> = [a(1, 1)]
  for day in 2..=6 {
    part = resuming("a", visit("part {day}", "Leeds", day, day))
    actual.extend([away(day - 1, day), moved_by(:employee, part)])
  }

  expect splits_of([a(1, 6)], actual) == []
  expect splits_of([a(1, 5)], actual) == [(1, 6), (2, 6), (3, 6), (4, 6), (5, 6)]
}

test "JSON has counted_with on the earlier date alone" {
  text = json.encode(settle(weekend_trip(), allowances()))
  expect text.count("counted_with") == 1
  expect json.parse(text).at("days").item(1).at("entitlement").at("counted_with").text()
    == "2027-03-08"
}
