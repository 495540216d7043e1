import json
import ./samples { expense, refusal, statement_of, trip_of, weekend_trip }
import ./trips { Trip }

test "a receipt can't be handed in twice" {
  expect trip_of([], [expense("e", 9, 1), expense("e", 9, 1)]).check() fails :repeated_receipt("e")
}

test "a receipt is read from one flat object, with nothing unknown or negative in it" {
  written = `{"id": "e", "amount": 9.50, "type": "expense", "date": "2027-03-01"}`
  expect json.decode_strict<Receipt>(written) == expense("e", 9.50, 1)
  slips = [
    ("9.50", "-1"),
    ("9.50", "9.505"),
    (`"id"`, `"purpse": "personal", "id"`),
    (`"id"`, `"purpose": null, "id"`),
  ]
  for (good, bad) in slips {
    expect json.decode_strict<Receipt>(written.replace(good, bad)) fails json.Error { .. }
  }
}

// The family weekend, with more receipts. They're in JSON, as a traveler would hand them in.
fn weekend_with(receipts: Str) -> Trip {
  var trip = weekend_trip()
  trip.receipts.append(json.decode_strict<List<Receipt>>("[{receipts}]"))
  trip
}

test "a cancellation that a third party caused is refused if it states no purpose" {
  trip =
    weekend_with(`{"id": "C1", "amount": 96, "type": "cancellation", "caused_by": "third_party"}`)
  expect refusal(trip)
    == "receipt 'C1' is a cancellation that a third party caused, "
      + "so give its purpose as 'business' or 'personal'"
}

test "it's settled by the purpose that it states, and no other cancellation needs one" {
  trip = weekend_with(`
    {"id": "C1", "amount": 96, "type": "cancellation", "caused_by": "third_party",
      "purpose": "personal"},
    {"id": "C2", "amount": 30, "type": "cancellation", "caused_by": "third_party",
      "purpose": "business"},
    {"id": "C3", "amount": 12, "type": "cancellation", "caused_by": "employer"},
    {"id": "C4", "amount": 7, "type": "cancellation", "caused_by": "employee"}
    `)
  expect statement_of(trip).ends_with("""
    Other receipts
      C1   0.00  96.00 not repaid: a personal cost
      C2  30.00  a third party caused a change to the business trip
      C3  12.00  the employer caused the change
      C4   0.00  7.00 not repaid: the employee caused the change

    Totals
      Business-only trip  487.00
      Employer pays       487.00
      Advance             445.00

    The employer owes the employee 42.00.

    """)
}
