// A visit that a personal stop breaks into parts.
import ./meals { ProvidedMeal }
import ./samples {
  allowances, approved_fare, at_rate, fare, march, moved_by, personal, personal_stop, real_stop,
  resumed_trip, resuming, room, statement_of, ticket, trip_of, visit,
}
import ./settlement { settle }
import ./trips { Trip }

test "a weekend within one visit earns no extra day" {
  var trip = resumed_trip()
  trip.provided_meals = [
    ProvidedMeal { date: march(5), meal: :lunch },
    ProvidedMeal { date: march(8), meal: :lunch },
  ]
  expect statement_of(trip) == """
    Changes to the approved trip
      moved     okafor    Leeds, 2027-03-04 to 2027-03-05 (approved: Leeds, 2027-03-04 to 2027-03-06)
      personal  family    Whitby, 2027-03-05 to 2027-03-08
      resumed   okafor-2  Leeds, 2027-03-08 to 2027-03-09 (resumes okafor), by the employee

    Days
      2027-03-04  Leeds  50.00  meals and incidentals of 50.00
                         90.00  room H1
      2027-03-05  Leeds   0.00  counted with 2027-03-08 as one day, which a personal detour split
      2027-03-06          0.00  a personal day
      2027-03-07          0.00  a personal day
      2027-03-08  Leeds  38.00  meals and incidentals of 50.00, less 12.00 for a provided lunch
                         90.00  room H2 cost 98.00, capped at the approved rate
      2027-03-09  Leeds  50.00  meals and incidentals of 50.00

    Fares
      2027-03-04  London to Leeds  60.00  T1
      2027-03-05  Leeds to Leeds    0.00  T2 + T3 via Whitby cost 40.00, capped at the direct fare of 0.00
      2027-03-09  Leeds to London  60.00  T4 cost 95.00, capped at the direct fare of 60.00 for 2027-03-06

    Totals
      Business-only trip  438.00
      Employer pays       438.00
      Advance             450.00

    The employee owes the employer 12.00.

    """
}

test "a visit that's resumed within its approved dates, and names nobody, is paid as it went" {
  var trip = Trip { ..resumed_trip(), advance: 870 }
  trip.approved.stops = [at_rate(90, visit("okafor", "Leeds", 4, 9))]
  approved_fare(edit trip, "Leeds", "London").date = march(9)
  real_stop(edit trip, "okafor-2").moved_by = none
  expect statement_of(trip) == """
    Changes to the approved trip
      moved     okafor    Leeds, 2027-03-04 to 2027-03-05 (approved: Leeds, 2027-03-04 to 2027-03-09)
      personal  family    Whitby, 2027-03-05 to 2027-03-08
      resumed   okafor-2  Leeds, 2027-03-08 to 2027-03-09 (resumes okafor)

    Days
      2027-03-04  Leeds  50.00  meals and incidentals of 50.00
                         90.00  room H1
      2027-03-05  Leeds  50.00  meals and incidentals of 50.00
      2027-03-06          0.00  a personal day
      2027-03-07          0.00  a personal day
      2027-03-08  Leeds  50.00  meals and incidentals of 50.00
                         98.00  room H2
      2027-03-09  Leeds  50.00  meals and incidentals of 50.00

    Fares
      2027-03-04  London to Leeds  60.00  T1
      2027-03-05  Leeds to Leeds    0.00  T2 + T3 via Whitby cost 40.00, capped at the direct fare of 0.00
      2027-03-09  Leeds to London  95.00  T4

    Totals
      Business-only trip  543.00
      Employer pays       543.00
      Advance             870.00

    The employee owes the employer 327.00.

    """
}

// Leeds was approved for 1 to 5 March. The traveler works from the 1st, with each night at family.
fn commuting_until(last_day: Int) -> Trip {
  var trip = trip_of(
    [moved_by(:employee, visit("okafor", "Leeds", 1, 1))],
    [ticket("T1", 60, "okafor"), ticket("T2", 60, "home")],
  )
  trip.advance = 370
  trip.approved.stops = [visit("okafor", "Leeds", 1, 5)]
  trip.approved.fares = [fare("London", "Leeds", 60, 1), fare("Leeds", "London", 60, 5)]
  for day in 2..=last_day {
    trip.actual.push(personal_stop("family-{day - 1}", "Whitby", day - 1, day))
    trip.actual.push(
      moved_by(:employee, resuming("okafor", visit("okafor-{day}", "Leeds", day, day)))
    )
  }

  trip
}

test "working every approved date earns every day's meals, though each night is with family" {
  expect statement_of(commuting_until(5)) == """
    Changes to the approved trip
      moved     okafor    Leeds, 2027-03-01 to 2027-03-01 (approved: Leeds, 2027-03-01 to 2027-03-05), by the employee
      personal  family-1  Whitby, 2027-03-01 to 2027-03-02
      resumed   okafor-2  Leeds, 2027-03-02 to 2027-03-02 (resumes okafor), by the employee
      personal  family-2  Whitby, 2027-03-02 to 2027-03-03
      resumed   okafor-3  Leeds, 2027-03-03 to 2027-03-03 (resumes okafor), by the employee
      personal  family-3  Whitby, 2027-03-03 to 2027-03-04
      resumed   okafor-4  Leeds, 2027-03-04 to 2027-03-04 (resumes okafor), by the employee
      personal  family-4  Whitby, 2027-03-04 to 2027-03-05
      resumed   okafor-5  Leeds, 2027-03-05 to 2027-03-05 (resumes okafor), by the employee

    Days
      2027-03-01  Leeds  50.00  meals and incidentals of 50.00
      2027-03-02  Leeds  50.00  meals and incidentals of 50.00
      2027-03-03  Leeds  50.00  meals and incidentals of 50.00
      2027-03-04  Leeds  50.00  meals and incidentals of 50.00
      2027-03-05  Leeds  50.00  meals and incidentals of 50.00

    Fares
      2027-03-01  London to Leeds  60.00  T1 cost 60.00, within the direct fare of 60.00 for 2027-03-01
      2027-03-01  Leeds to Leeds    0.00  no fare was claimed
      2027-03-02  Leeds to Leeds    0.00  no fare was claimed
      2027-03-03  Leeds to Leeds    0.00  no fare was claimed
      2027-03-04  Leeds to Leeds    0.00  no fare was claimed
      2027-03-05  Leeds to London  60.00  T2 cost 60.00, within the direct fare of 60.00 for 2027-03-05

    Totals
      Business-only trip  370.00
      Employer pays       370.00
      Advance             370.00

    Nobody owes anything.

    """
}

// This is a limit that README.md gives.
test "with one date more, every night splits a day, and the six dates earn one day's meals" {
  expect statement_of(commuting_until(6)) == """
    Changes to the approved trip
      moved     okafor    Leeds, 2027-03-01 to 2027-03-01 (approved: Leeds, 2027-03-01 to 2027-03-05), by the employee
      personal  family-1  Whitby, 2027-03-01 to 2027-03-02
      resumed   okafor-2  Leeds, 2027-03-02 to 2027-03-02 (resumes okafor), by the employee
      personal  family-2  Whitby, 2027-03-02 to 2027-03-03
      resumed   okafor-3  Leeds, 2027-03-03 to 2027-03-03 (resumes okafor), by the employee
      personal  family-3  Whitby, 2027-03-03 to 2027-03-04
      resumed   okafor-4  Leeds, 2027-03-04 to 2027-03-04 (resumes okafor), by the employee
      personal  family-4  Whitby, 2027-03-04 to 2027-03-05
      resumed   okafor-5  Leeds, 2027-03-05 to 2027-03-05 (resumes okafor), by the employee
      personal  family-5  Whitby, 2027-03-05 to 2027-03-06
      resumed   okafor-6  Leeds, 2027-03-06 to 2027-03-06 (resumes okafor), by the employee

    Days
      2027-03-01  Leeds   0.00  counted with 2027-03-06 as one day, which a personal detour split
      2027-03-02  Leeds   0.00  counted with 2027-03-06 as one day, which a personal detour split
      2027-03-03  Leeds   0.00  counted with 2027-03-06 as one day, which a personal detour split
      2027-03-04  Leeds   0.00  counted with 2027-03-06 as one day, which a personal detour split
      2027-03-05  Leeds   0.00  counted with 2027-03-06 as one day, which a personal detour split
      2027-03-06  Leeds  50.00  meals and incidentals of 50.00

    Fares
      2027-03-01  London to Leeds  60.00  T1 cost 60.00, within the direct fare of 60.00 for 2027-03-01
      2027-03-01  Leeds to Leeds    0.00  no fare was claimed
      2027-03-02  Leeds to Leeds    0.00  no fare was claimed
      2027-03-03  Leeds to Leeds    0.00  no fare was claimed
      2027-03-04  Leeds to Leeds    0.00  no fare was claimed
      2027-03-05  Leeds to Leeds    0.00  no fare was claimed
      2027-03-06  Leeds to London  60.00  T2 cost 60.00, within the direct fare of 60.00 for 2027-03-05

    Totals
      Business-only trip  170.00
      Employer pays       170.00
      Advance             370.00

    The employee owes the employer 200.00.

    """
}

test "entered as an added visit, the sixth date earns its meals, and so do the other five" {
  var trip = commuting_until(6)
  real_stop(edit trip, "okafor-6") = visit("extra", "Leeds", 6, 6)
  expect settle(trip, allowances()).days.sum(day => day.paid) == 300
}
