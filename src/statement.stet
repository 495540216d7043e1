// Writes a settlement for people to read, with the reason beside each amount. All text from the
// input goes through `format_table`, which keeps control characters off the terminal.
import unicode { Align, format_table }
import ./changes { Change }
import ./days { BusinessDay, Day }
import ./extras { Extra }
import ./itinerary { Cause, Stop }
import ./legs { Leg }
import ./nights { Lodging }
import ./settlement { Balance, Settlement }

pub fn statement(settlement: Settlement) -> Text {
  totals: List<List<Text>> = [
    ["Business-only trip", "{settlement.business_only_cost}"],
    ["Employer pays", "{settlement.employer_pays}"],
    ["Advance", "{settlement.advance}"],
  ]
  section("Changes to the approved trip", settlement.changes.map(change_row), [])
    + section("Days", settlement.days.flat_map(day_rows), [:left, :left, :right])
    + section("Fares", settlement.legs.map(leg_row), [:left, :left, :right])
    + section("Other receipts", settlement.extras.map(extra_row), [:left, :right])
    + section("Totals", totals, [:left, :right])
    + "{verdict(settlement.balance)}\n"
}

fn section(title: Str, rows: [List<Text>], alignments: [Align]) -> Text {
  if rows.is_empty() { return "" }
  var text = "{title}\n"
  for line in format_table(rows, alignments).lines() { text.add("  {line}\n") }
  text + "\n"
}

fn change_row(change: Change) -> List<Text> {
  match change {
    :added(stop) => ["added", stop.id, where_and_when(stop)]
    :dropped(stop) => ["dropped", stop.id, where_and_when(stop)]
    :personal(stop) => ["personal", stop.id, where_and_when(stop)]
    :resumed(stop) => [
      "resumed",
      stop.id,
      where_and_when(stop) + what_it_resumes(stop) + by_whom(stop.moved_by),
    ]
    :moved(move) => [
      "moved",
      move.actual.id,
      "{where_and_when(move.actual)} (approved: {where_and_when(move.approved)})"
        + by_whom(move.actual.moved_by),
    ]
  }
}

fn where_and_when(stop: Stop) -> Text { "{stop.city}, {stop.arrive} to {stop.leave}" }

fn what_it_resumes(stop: Stop) -> Text {
  if stop.resumes is some(visit) { " (resumes {visit})" } else { "" }
}

fn by_whom(mover: Cause?) -> Str {
  match mover {
    none => ""
    some(:employer) => ", by the employer"
    some(:employee) => ", by the employee"
    some(:third_party) => ", by a third party"
  }
}

fn day_rows(day: Day) -> List<List<Text>> {
  match day.entitlement {
    :business(business) => business_day_rows("{day.date}", business)
    :personal => [["{day.date}", "", "{day.paid}", "a personal day"]]
    :between_stops => [["{day.date}", "", "{day.paid}", "between two stops"]]
    :not_traveled => [["{day.date}", "", "{day.paid}", "approved, but not traveled"]]
  }
}

fn business_day_rows(date: Str, day: BusinessDay) -> List<List<Text>> {
  var rows: List<List<Text>> = [[date, day.city, "{day.meals.paid}", meals_reason(day)]]
  if day.lodging is some(lodging) {
    rows.push(["", "", "{lodging.paid}", lodging_reason(lodging)])
  }

  rows
}

fn meals_reason(day: BusinessDay) -> Text {
  if day.counted_with is some(last) {
    return "counted with {last} as one day, which a personal detour split"
  }

  var reason = "meals and incidentals of {day.meals.full_allowance}"
  for deduction in day.meals.deductions {
    reason.add(", less {deduction.amount} for a provided {deduction.meal}")
  }

  reason
}

fn lodging_reason(lodging: Lodging) -> Text {
  cap = if lodging.room_rate is none { "allowance" } else { "approved rate" }
  if lodging.with_friends {
    capped = if lodging.full_sum is some(sum) { " is {sum}, capped at the {cap}" } else { "" }
    return "flat sum for a night with friends{capped}"
  }

  receipt = lodging.receipt else return "no room was claimed"
  if lodging.paid == lodging.billed { return "room {receipt}" }
  "room {receipt} cost {lodging.billed}, capped at the {cap}"
}

fn leg_row(leg: Leg) -> List<Text> {
  ["{leg.date}", "{leg.from} to {leg.to}", "{leg.paid}", leg_reason(leg)]
}

fn leg_reason(leg: Leg) -> Text {
  if leg.receipts.is_empty() { return "no fare was claimed" }
  tickets = leg.receipts.join(" + ")
  cap = leg.cap() else return tickets
  outcome = if leg.paid < leg.billed { "capped at" } else { "within" }
  via = if leg.detour is some(detour) { " via {detour.via.join(", ")}" } else { "" }
  when = if leg.held is some(held) { " for {held.date}" } else { "" }
  "{tickets}{via} cost {leg.billed}, {outcome} the direct fare of {cap}{when}"
}

fn extra_row(extra: Extra) -> List<Text> {
  refusal = if extra.reason.is_paid { "" } else { "{extra.billed} not repaid: " }
  [extra.receipt, "{extra.paid}", "{refusal}{extra.reason.text}"]
}

fn verdict(balance: Balance) -> Text {
  match balance.owed_by {
    :employer => "The employer owes the employee {balance.amount}."
    :employee => "The employee owes the employer {balance.amount}."
    :nobody => "Nobody owes anything."
  }
}
