// Lemmas for counting the dates that a visit's parts cover.
part of splits

proof fn count_gains_a_run(
  low: Int,
  high: Int,
  first: Int,
  last: Int,
  was_counted: fn(Int) -> Bool,
  is_counted: fn(Int) -> Bool,
) {
  require low <= first,
    every day in low..high {
      Int(is_counted(day)) == Int(was_counted(day)) + Int(first <= day <= last)
    }

  claim range_list(low, high).count(is_counted)
    == range_list(low, high).count(was_counted) + max(0, min(last + 1, high) - first)
  decreases high - low

  if high <= low { return }
  count_gains_a_run(low, high - 1, first, last, was_counted, is_counted)
}

// A part adds a date for each of its nights, and one more unless another part ended on its first.
proof fn next_stop_adds_its_dates(planned: Stop, stops: [Stop], at: Int) {
  require are_in_order(stops), 0 <= at < stops.size
  claim dates_covered(planned, stops, at + 1)
    == dates_covered(planned, stops, at)
      + if stops[at].is_part_of(planned) {
        stops[at].nights() + Int(not is_covered(epoch_day(stops[at].arrive), planned, stops, at))
      } else {
        0
      }

  stop = stops[at]
  first = epoch_day(stop.arrive) + Int(is_covered(epoch_day(stop.arrive), planned, stops, at))
  last = if stop.is_part_of(planned) { epoch_day(stop.leave) } else { first - 1 }
  count_gains_a_run(
    epoch_day(stops[0].arrive),
    epoch_day(stops[stops.size - 1].leave) + 1,
    first,
    last,
    day => is_covered(day, planned, stops, at),
    day => is_covered(day, planned, stops, at + 1),
  )
}

pub proof fn dates_covered_grow(planned: Stop, stops: [Stop], fewer: Int, more: Int) {
  require are_in_order(stops), 0 <= fewer <= more <= stops.size
  claim dates_covered(planned, stops, fewer) <= dates_covered(planned, stops, more)
  decreases more

  if fewer == more { return }
  dates_covered_grow(planned, stops, fewer, more - 1)
}

pub proof fn part_adds_its_dates(planned: Stop, stops: [Stop], fewer: Int, at: Int) {
  require are_in_order(stops), 0 <= fewer <= at < stops.size, stops[at].is_part_of(planned)
  claim dates_covered(planned, stops, at + 1) > stops[at].nights()
  claim dates_covered(planned, stops, at + 1)
    >= dates_covered(planned, stops, fewer)
      + stops[at].nights()
      + Int(every earlier in stops[..at] {
        earlier.purpose == :personal or earlier.leave < stops[at].arrive
      })

  dates_covered_grow(planned, stops, fewer, at)
  next_stop_adds_its_dates(planned, stops, at)

  start = epoch_day(stops[0].arrive)
  days = range_list(start, epoch_day(stops[stops.size - 1].leave) + 1)
  day = epoch_day(stops[at].arrive)
  prove days[day - start] == day

  // If another part has this one's first date, that date has been counted already.
  prove dates_covered(planned, stops, at) >= Int(is_covered(day, planned, stops, at))
}

// Within a visit that takes no more dates, no split begins on the date that a detour does.
pub proof fn no_split_begins_that_day(trip: Trip, planned: Stop, i: Int, j: Int, k: Int, m: Int) {
  require trip.is_valid(), is_split_between(trip, k, m)
  require trip.approved.stops.has(planned), takes_no_more_dates(planned, trip.actual)
  require 0 <= i < j < trip.actual.size, trip.actual[i].leave < trip.actual[j].arrive
  require trip.actual[i].is_part_of(planned), trip.actual[j].is_part_of(planned)
  require every at in i + 1..j { trip.actual[at].purpose == :personal }
  claim trip.actual[k].leave != trip.actual[i].leave
}
