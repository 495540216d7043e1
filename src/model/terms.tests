// What the two models, of amounts and of refusals, both read from a sketch. Like them, it calls
// none of the library's rules.
import time { Date }
import ../itinerary { Stop }
import ./sketches { Sketch, approved_stops_of }

// The approved visit that a real stop makes or carries on.
pub fn plan_for(sketch: Sketch, stop: Stop) -> Stop? {
  if stop.purpose == :personal { return none }
  Map.of(approved_stops_of(sketch), one => (one.id, one)).get(stop.resumes else stop.id)
}

// The approved visit of a stop that the employee moved.
pub fn plan_held_to(sketch: Sketch, stop: Stop) -> Stop? {
  if stop.moved_by == :employee { plan_for(sketch, stop) } else { none }
}

pub fn days_in(stop: Stop) -> Set<Date> { Set.of(stop.arrive.through(stop.leave)) }

// Each night that's left between one stop and the next, in order, with the ids of those stops.
pub fn model_gaps(stops: [Stop]) -> Map<Int, (Text, Text)> {
  var gaps = Map<Int, (Text, Text)>()
  for at in 1..stops.size {
    for night in Int(stops[at - 1].leave.day)..Int(stops[at].arrive.day) {
      gaps[night] = (stops[at - 1].id, stops[at].id)
    }
  }

  gaps
}

pub fn business_fares_home(sketch: Sketch) -> List<Int> {
  var fares: List<Int> = [sketch.fare_home.units()]
  if sketch.second_fare_home is some((price, purpose)) and purpose != :personal {
    fares.push(price.units())
  }

  fares
}
