// Changes one thing about a generated trip, and compares the two settlements.
import json
import ../itinerary { Purpose }
import ../samples
import ../settlement { work_out }
import ../trips { Trip }
import ./amounts { model_legs, model_splits }
import ./sketches { Bill, Price, Sketch, allowances, amount_of, settled, trip_of }

test "reporting every meal again changes nothing" (sketch: Sketch) {
  again = Sketch { ..sketch, meals: sketch.meals + sketch.meals }
  expect settled(trip_of(again)) == settled(trip_of(sketch))
}

test "flat sums change nothing for a trip that lists no night with friends" (sketch: Sketch) {
  trip = trip_of(Sketch { ..sketch, friends: [] })
  var rates = allowances()
  for _, edit allowance in rates { allowance.with_friends = none }
  expect settled(trip) == work_out(trip, rates)
  expect not json.encode(settled(trip)).contains("friends")
}

// The trip as it would have gone with no personal stops: a direct ticket stands in for each
// detour's, and nothing personal was bought, apart from what the employer then canceled.
fn without_detours(sketch: Sketch) -> Trip {
  bills =
    sketch.bills.filter(bill => bill.purpose != :personal or bill.cost == :cancellation(:employer))
  var trip = trip_of(Sketch { ..sketch, bills })
  trip.receipts.retain(receipt => receipt.item.value is not :fare(_))
  trip.actual.retain(stop => stop.purpose == :business)
  if trip.actual.is_empty() { return trip }
  for leg in model_legs(sketch) {
    trip.receipts.push(samples.ticket("to {leg.to}", amount_of(leg.direct), leg.to))
  }

  trip
}

test "the employer pays no more than if the detours had never been made" (sketch: Sketch) {
  real = settled(trip_of(sketch))
  business_only = settled(without_detours(sketch))
  expect real.employer_pays <= business_only.employer_pays

  // `without_detours` keeps the real dates, so it pays both halves of a split day. The tests in
  // generated/detours.tests compare such a trip with the approved one.
  if model_splits(sketch).is_empty() {
    expect real.business_only_cost == business_only.employer_pays
  }
}

test "the employer's cancellation adds its whole cost to any trip" (
  sketch: Sketch,
  price: Price,
  purpose: Purpose?,
) {
  bills = sketch.bills + [Bill { cost: :cancellation(:employer), price, purpose }]
  expect settled(trip_of(Sketch { ..sketch, bills })).employer_pays
    == settled(trip_of(sketch)).employer_pays + amount_of(price.units())
}
