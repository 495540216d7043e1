// A personal detour between two visits that shared a day in the approved trip.
import ./samples { allowances, fare, personal_stop, room, ticket, trip_of, visit }
import ./settlement { settle }
import ./statement { statement }

// Each earlier date of a split day, with the date that pays for it.
fn splits_of(take approved: List<Stop>, take actual: List<Stop>) -> List<(Int, Int)> {
  var trip = trip_of(actual, [])
  trip.approved.stops = approved
  split_dates(trip).map((earlier, last) => (Int(earlier.day), Int(last.day))).sorted()
}

fn a(arrive: Int, leave: Int) -> Stop { visit("a", "Leeds", arrive, leave) }
fn b(arrive: Int, leave: Int) -> Stop { visit("b", "York", arrive, leave) }
fn c(arrive: Int, leave: Int) -> Stop { visit("c", "Leeds", arrive, leave) }
fn away(arrive: Int, leave: Int) -> Stop { personal_stop("away {arrive}", "Whitby", arrive, leave) }

test "a detour splits a shared day if either visit reaches outside its approved dates" {
  plan = [a(4, 5), b(5, 7)]
  expect splits_of(plan, [a(4, 5), away(5, 8), b(8, 10)]) == [(5, 8)]
  expect splits_of(plan, [a(1, 2), away(2, 5), b(5, 7)]) == [(2, 5)]
  expect splits_of(plan, [a(3, 5), away(5, 6), b(6, 7)]) == [(5, 6)]
  expect splits_of(plan, [a(4, 5), away(5, 6), b(6, 8)]) == [(5, 6)]
}

test "a detour may have several stops and gaps, and the visits may swap places" {
  plan = [a(4, 5), b(5, 6)]
  expect splits_of(plan, [a(4, 5), away(6, 7), away(7, 7), b(9, 10)]) == [(5, 9)]
  expect splits_of(plan, [b(5, 6), away(6, 8), a(8, 9)]) == [(6, 8)]
}

test "a visit that was dropped from between the two makes no difference" {
  expect splits_of([a(4, 5), c(5, 5), b(5, 6)], [a(4, 5), away(5, 8), b(8, 9)]) == [(5, 8)]
}

test "nothing is split without a detour, or while the visits still share a day" {
  plan = [a(4, 5), b(5, 6)]
  expect splits_of(plan, [a(4, 5), b(8, 9)]) == []
  expect splits_of(plan, [a(7, 8), away(8, 8), b(8, 9)]) == []
}

test "nothing is split if the visits were only cut short, or were approved for different days" {
  expect splits_of([a(3, 5), b(5, 7)], [a(3, 4), away(4, 6), b(6, 7)]) == []
  expect splits_of([a(4, 5), b(6, 7)], [a(4, 5), away(5, 8), b(8, 9)]) == []
}

test "nothing is split beside an added visit, or beside home" {
  plan = [a(4, 5), b(5, 6)]
  expect splits_of(plan, [a(4, 5), c(5, 5), away(5, 8), b(8, 9)]) == []
  expect splits_of(plan, [a(4, 5), away(5, 8), c(8, 8), b(8, 9)]) == []
  expect splits_of(plan, [away(1, 7), a(7, 8), b(8, 9), away(9, 12)]) == []
}

test "a later date that's split again joins the same day, and any other date starts a new one" {
  again = [a(4, 5), away(5, 8), c(8, 8), away(8, 10), b(10, 11)]
  expect splits_of([a(4, 5), c(5, 5), b(5, 6)], again) == [(5, 10), (8, 10)]

  apart = [a(4, 5), away(5, 8), c(8, 9), away(9, 11), b(11, 12)]
  expect splits_of([a(4, 5), c(5, 6), b(6, 7)], apart) == [(5, 8), (9, 11)]
}

// Leeds and York were approved to share Friday the 5th, and a family weekend came between them.
fn weekend_trip() -> Trip {
  var trip = trip_of(
    [
      visit("okafor", "Leeds", 4, 5),
      personal_stop("family", "Whitby", 5, 8),
      visit("brandt", "York", 8, 9),
    ],
    [
      ticket("T1", 60, "okafor"),
      ticket("T2", 20, "family"),
      ticket("T3", 18, "brandt"),
      ticket("T4", 70, "home"),
      room("H1", 90, 4),
      room("H2", 80, 8),
    ],
  )
  trip.advance = 445
  trip.approved.stops = [visit("okafor", "Leeds", 4, 5), visit("brandt", "York", 5, 6)]
  trip.approved.fares = [
    fare("London", "Leeds", 60, 4),
    fare("Leeds", "York", 15, 5),
    fare("York", "London", 70, 6),
  ]
  trip
}

test "a weekend between two visits costs the employer no extra day" {
  expect statement(settle(weekend_trip(), allowances())) == """
    Changes to the approved trip
      personal  family  Whitby, 2027-03-05 to 2027-03-08
      moved     brandt  York, 2027-03-08 to 2027-03-09 (approved: York, 2027-03-05 to 2027-03-06)

    Days
      2027-03-04  Leeds  50.00  meals and incidentals of 50.00
                         90.00  room H1
      2027-03-05  Leeds   0.00  counted with 2027-03-08 as one day, which a personal detour split
      2027-03-06          0.00  a personal day
      2027-03-07          0.00  a personal day
      2027-03-08  York   40.00  meals and incidentals of 40.00
                         80.00  room H2
      2027-03-09  York   40.00  meals and incidentals of 40.00

    Fares
      2027-03-04  London to Leeds  60.00  T1
      2027-03-05  Leeds to York    15.00  T2 + T3 via Whitby cost 38.00, capped at the direct fare of 15.00
      2027-03-09  York to London   70.00  T4

    Totals
      Business-only trip  445.00
      Employer pays       445.00
      Advance             445.00

    Nobody owes anything.

    """
}
