// Short ways to write a trip, for the other tests. Every date is a day in March 2027, whose 1st is
// a Monday.
import time { Date }
import ./itinerary { Stop }

pub fn march(day: Int) -> Date { Date.of(2027, 3, day) else panic("March has no day {day}") }

pub fn visit(id: Str, city: Str, arrive: Int, leave: Int) -> Stop {
  Stop { id, city, arrive: march(arrive), leave: march(leave), purpose: :business }
}

pub fn personal_stop(id: Str, city: Str, arrive: Int, leave: Int) -> Stop {
  Stop { ..visit(id, city, arrive, leave), purpose: :personal }
}
