// Compares the approved itinerary with the actual one. The changes explain a settlement to whoever
// signs it off. They don't set any amount.
import json { Json }
import ./itinerary { Stop, have_own_ids }

pub type Change = added(Stop) | moved(Move) | dropped(Stop) | personal(Stop) | resumed(Stop)

pub Change is Json { tag = :member("type") }

// A visit that was made in another city, or on other dates.
pub data Move { approved: Stop, actual: Stop }

spec fn is_real_change(change: Change, approved: [Stop], actual: [Stop]) -> Bool {
  match change {
    :personal(stop) => actual.has(stop) and stop.purpose == :personal
    :resumed(stop) => actual.has(stop) and stop.purpose == :business and stop.resumes is not none
    :added(stop) => actual.has(stop)
      and stop.purpose == :business
      and stop.resumes is none
      and every planned in approved { planned.id != stop.id }
    :moved(move) => approved.has(move.approved)
      and actual.has(move.actual)
      and move.actual.purpose == :business
      and move.actual.resumes is none
      and move.actual.id == move.approved.id
      and (move.actual.city != move.approved.city
        or move.actual.arrive != move.approved.arrive
        or move.actual.leave != move.approved.leave)
    :dropped(planned) => approved.has(planned)
      and every stop in actual { stop.id != planned.id or stop.purpose == :personal }
  }
}

// Every real change is listed, and nothing else.
pub spec fn are_right_changes(changes: [Change], approved: [Stop], actual: [Stop]) -> Bool {
  every change: Change {
    changes.has(change) == is_real_change(change, approved, actual)
  }
}

// Lists the changes in the order of the real trip, and then the visits that weren't made.
pub fn changes_between(approved: [Stop], actual: [Stop]) -> List<Change> {
  claim if have_own_ids(approved) { are_right_changes(result, approved, actual) }

  var changes = actual.filter_map(stop => change_at(stop, approved))
  for at, planned in approved {
    invariant if have_own_ids(approved) {
      every change: Change {
        is_reached = if change is :dropped(stop) { approved[..at].has(stop) } else { true }
        changes.has(change) == (is_reached and is_real_change(change, approved, actual))
      }
    }

    was_made = actual.any(stop => stop.id == planned.id and stop.is_business())
    if not was_made { changes.push(:dropped(planned)) }
  }

  changes
}

pub fn change_at(stop: Stop, approved: [Stop]) -> Change? {
  if not stop.is_business() { return :personal(stop) }
  if stop.resumes is not none { return :resumed(stop) }
  planned = approved.first_where(one => one.id == stop.id) else return :added(stop)
  is_as_planned =
    planned.city == stop.city and planned.arrive == stop.arrive and planned.leave == stop.leave
  if is_as_planned { none } else { :moved(Move { approved: planned, actual: stop }) }
}
