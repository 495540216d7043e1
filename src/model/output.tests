// What the statement and the JSON show of generated trips.
import json
import ../money { Money }
import ../settlement { Settlement }
import ../statement { statement }
import ../trips { Trip }
import ./sketches { Sketch, settled, trip_of }

test "each receipt is named exactly once" (sketch: Sketch) {
  trip = trip_of(sketch)
  settlement = settled(trip)
  var named = settlement.extras.map(extra => extra.receipt)
  for leg in settlement.legs { named.extend(leg.receipts) }
  for day in settlement.days {
    if day.entitlement is :business(business) and business.lodging?.receipt is some(id) {
      named.push(id)
    }
  }

  expect named.sorted() == trip.receipts.map(receipt => receipt.id).sorted()
}

// A line's first amount is what it pays. Any others are part of its reason.
fn first_amount(line: Str) -> Money? {
  Money.read(try line.words().first_where(word => word.contains(".")))
}

test "the statement's lines add up to its total, and it names each receipt" (sketch: Sketch) {
  trip = trip_of(sketch)
  settlement = settled(trip)
  (lines, some(totals)) = statement(settlement).cut_text("Totals\n") else panic("it has totals")
  expect lines.lines().filter_map(first_amount).sum() == settlement.employer_pays
  expect totals.lines().first_items(2).filter_map(first_amount)
    == [settlement.business_only_cost, settlement.employer_pays]
  for receipt in trip.receipts { expect lines.replace("\n", " ").count(" {receipt.id} ") == 1 }
}

test "the statement shows each flat sum, and only for a listed night on business" (sketch: Sketch) {
  roomless = Sketch { ..sketch, bills: sketch.bills.filter(bill => bill.cost is not :room(_, _)) }
  trip = trip_of(roomless)
  lines = statement(settled(trip)).lines()
  var nights = List<Text>(), shown: Money = 0
  for at, line in lines {
    if not line.contains("flat sum for a night with friends") { continue }
    nights.push(lines[at - 1].words().first() else panic("the day's line begins with its date"))
    shown += first_amount(line) else panic("it has an amount")
  }

  on_business = trip.nights_with_friends.filter(
    night => trip.actual.any(
      stop => stop.purpose == :business and stop.arrive <= night < stop.leave
    )
  )
  expect nights == Set.of(on_business).keys().sorted().map(night => "{night}")
  expect settled(trip).employer_pays
    == settled(Trip { ..trip, nights_with_friends: [] }).employer_pays + shown
}

test "a trip and its settlement lose nothing in JSON" (sketch: Sketch) {
  trip = trip_of(sketch)
  settlement = settled(trip)
  expect json.decode_strict<Trip>(json.encode(trip)) == trip
  expect json.decode_strict<Settlement>(json.encode(settlement)) == settlement
}
