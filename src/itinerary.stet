// An itinerary is a list of stops, in the order that they're made. The traveler sets out from home
// for the first one, and goes home after the last.
import json { Json }
import time { Date, days_between }
import ./money { Amount }
import ./problems { Problem }

// A fare names the stop that it leads to. This is the name for the way home.
pub const home_id = "home"

pub type Purpose = business | personal

// Who moved a visit, or caused a cancellation.
pub type Cause = employer | employee | third_party

// A stop covers the days from `arrive` to `leave`, and the nights between them. A visit has the
// same id in the approved itinerary and the actual one.
pub data Stop {
  id: Text,
  city: Text,
  arrive: Date,
  leave: Date,
  purpose: Purpose,
  moved_by: Cause? = none,    // Only on a real stop.
  resumes: Text? = none,      // Only on a real stop: the id of the visit that it carries on.
  room_rate: Amount? = none,  // Only on an approved stop: the price of one night.
}

pub Stop is Json { null_is_none = false }

pub fn Stop.is_business(self) -> Bool { @purpose == :business }

// Whether this real stop makes the visit that was `planned`, or a part of it.
pub fn Stop.is_part_of(self, planned: Stop) -> Bool {
  claim result
    == (@purpose == :business
      and (@resumes == planned.id or (@resumes is none and @id == planned.id)))

  @is_business() and if @resumes is some(visit) { visit == planned.id } else { @id == planned.id }
}

// The visit from which a real stop takes its approved city, dates and room rate.
pub fn Stop.approved_visit(self, approved: [Stop]) -> read Stop? {
  approved.first_where(planned => @is_part_of(planned))
}

// The same, but only for a stop that the employee moved, which is held to that visit's prices.
pub fn Stop.held_to(self, approved: [Stop]) -> read Stop? {
  if @moved_by == :employee { @approved_visit(approved) } else { none }
}

pub fn Stop.nights(self) -> Int { days_between(@arrive, @leave) }

pub fn Stop.covers_day(self, date: Date) -> Bool {
  claim result == (@arrive <= date and date <= @leave)

  @arrive <= date <= @leave
}

// A night has the date of the evening on which it begins.
pub fn Stop.covers_night(self, date: Date) -> Bool {
  claim result == (@arrive <= date and date < @leave)

  @arrive <= date < @leave
}

// Whether the date is one of those from the first stop to the last.
pub spec fn is_day_away(stops: [Stop], date: Date) -> Bool {
  (any stop in stops { stop.arrive <= date }) and any stop in stops { date <= stop.leave }
}

// Whether the night is one of those from the first stop to the last.
pub spec fn is_night_away(stops: [Stop], night: Date) -> Bool {
  (any stop in stops { stop.arrive <= night }) and any stop in stops { night < stop.leave }
}

// Whether the night is between two of the stops, and none of them covers it.
pub spec fn is_gap_night(stops: [Stop], night: Date) -> Bool {
  (any stop in stops { stop.leave <= night })
    and (any stop in stops { night < stop.arrive })
    and every stop in stops { not stop.covers_night(night) }
}

pub spec fn are_in_order(stops: [Stop]) -> Bool {
  every i in 0..stops.size {
    stops[i].arrive <= stops[i].leave and every j in 0..i { stops[j].leave <= stops[i].arrive }
  }
}

// An id names one place on the way.
pub spec fn have_own_ids(stops: [Stop]) -> Bool {
  every i in 0..stops.size {
    stops[i].id != home_id and every j in 0..i { stops[j].id != stops[i].id }
  }
}

pub spec fn is_itinerary(stops: [Stop]) -> Bool { are_in_order(stops) and have_own_ids(stops) }

// Stops may share a day, but not a night, since nobody sleeps in two cities.
pub fn check_stops(stops: [Stop]) {
  claim succeeds == is_itinerary(stops)

  var ids = Set<Text>()
  for at, stop in stops {
    if stop.id == home_id { fail Problem.reserved_stop_id }
    if not ids.add(stop.id) { fail Problem.repeated_stop(stop.id) }
    if stop.leave < stop.arrive { fail Problem.leaves_before_arriving(stop.id) }
    if at > 0 and stop.arrive < stops[at - 1].leave {
      fail Problem.stops_overlap(stops[at - 1].id, stop.id)
    }
  }
}
