// Compares the approved itinerary with the actual one. The changes explain a settlement to whoever
// signs it off. They don't set any amount.
import json { Json }
import ./itinerary { Stop }

pub type Change = added(Stop) | moved(Move) | dropped(Stop) | personal(Stop)

pub Change is Json { tag = :member("type") }

// A visit that was made in another city, or on other dates.
pub data Move { approved: Stop, actual: Stop }

// Lists the changes in the order of the real trip, and then the visits that weren't made.
pub fn changes_between(approved: [Stop], actual: [Stop]) -> List<Change> {
  var changes = actual.filter_map(stop => change_at(stop, approved))
  for planned in approved {
    was_made = actual.any(stop => stop.id == planned.id and stop.is_business())
    if not was_made { changes.push(:dropped(planned)) }
  }

  changes
}

fn change_at(stop: Stop, approved: [Stop]) -> Change? {
  if not stop.is_business() { return :personal(stop) }
  planned = approved.first_where(one => one.id == stop.id) else return :added(stop)
  if planned == stop { none } else { :moved(Move { approved: planned, actual: stop }) }
}
