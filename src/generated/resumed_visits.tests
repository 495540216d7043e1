// Breaks one approved visit into generated parts, with a personal stop between each and the next.
// These tests know nothing of when a day is split.
import ../itinerary { Cause }
import ../money { Money }
import ../samples { allowances, fare, personal_stop, visit }
import ../settlement { settle }

type Few = Int where 0 <= it <= 2

data Part { nights_off_before: Few, nights: Few, moved_by: Cause? }
data Outline { parts: List<Part>, dates_to_spare: Few } where 1 <= parts.size <= 5

test "a visit that covers no more dates than were approved earns meals on each of them" (
  outline: Outline,
) {
  // No part has the approved dates, so any of them may say who moved it.
  var trip = samples.trip_of([], []), worked = Set<Int>(), day = 2
  for at, part in outline.parts {
    trip.actual.push(personal_stop("family {at}", "Whitby", day, day + part.nights_off_before))
    day += part.nights_off_before
    var stop = visit("part {at}", "Leeds", day, day + part.nights)
    stop.moved_by = part.moved_by
    if at > 0 { stop.resumes = "part 0" }
    trip.actual.push(stop)
    for date in day..=day + part.nights { worked.add(date) }
    day += part.nights
  }

  trip.approved.stops = [visit("part 0", "Leeds", 1, worked.size + outline.dates_to_spare)]
  trip.approved.fares = [fare("London", "Leeds", 60, 1), fare("Leeds", "London", 60, 1)]
  expect settle(trip, allowances()).employer_pays == Money(50 * worked.size)
}
