// Which dates a settlement lists.
import time { Date }
import ./itinerary { is_day_away }
import ./trips { Trip }

// A settlement lists the dates on which the traveler was away, and those of the approved stops.
pub spec fn is_listed(date: Date, trip: Trip) -> Bool {
  is_day_away(trip.actual, date) or any stop in trip.approved.stops { stop.covers_day(date) }
}

pub fn should_list(trip: Trip, date: Date) -> Bool {
  claim result == is_listed(date, trip)

  trip.is_away_on(date) or trip.approved.stops.any(stop => stop.covers_day(date))
}

pub fn dates_of(trip: Trip) -> List<Date> {
  claim every i in 1..result.size { result[i - 1] < result[i] }
  claim every date: Date { result.has(date) == is_listed(date, trip) }

  stops = trip.actual + trip.approved.stops
  first = stops.map(stop => stop.arrive).min() else return []
  last = stops.map(stop => stop.leave).max() else return []
  first.through(last).filter(date => should_list(trip, date))
}
