// Short ways to write a trip, for the other tests. Every date is a day in March 2027, whose 1st is
// a Monday.
import time { Date }
import ./allowances { Allowance }
import ./itinerary { Stop }

// A day's meals and incidentals come to 50.
pub const leeds = Allowance { lodging: 100, breakfast: 8, lunch: 12, dinner: 25, incidentals: 5 }

pub fn march(day: Int) -> Date { Date.of(2027, 3, day) else panic("March has no day {day}") }

pub fn visit(id: Str, city: Str, arrive: Int, leave: Int) -> Stop {
  Stop { id, city, arrive: march(arrive), leave: march(leave), purpose: :business }
}

pub fn personal_stop(id: Str, city: Str, arrive: Int, leave: Int) -> Stop {
  Stop { ..visit(id, city, arrive, leave), purpose: :personal }
}
