// Shows that the legs share out the business fares, so that none is on two legs or on none.
part of legs

pub proof fn legs_name_each_fare_once(legs: [Leg], trip: Trip, receipt: Receipt) {
  require trip.is_valid(), are_right_legs(legs, trip), trip.receipts.has(receipt)
  claim legs.sum(leg => leg.receipts.count_of(receipt.id)) == Int(is_business_fare(receipt))

  if trip.actual.is_empty() { return }
  ends = arrivals(trip.actual, trip.actual.size + 1)
  first_legs_name_each_fare_once(legs, trip, ends, receipt, legs.size)
}

proof fn first_legs_name_each_fare_once(
  legs: [Leg],
  trip: Trip,
  ends: [Int],
  receipt: Receipt,
  count: Int,
) {
  require have_own_ids(trip.actual), are_distinct(trip.receipts), trip.receipts.has(receipt)
  require are_legs_to(legs, trip, ends), 0 <= count <= legs.size
  claim legs[..count].sum(leg => leg.receipts.count_of(receipt.id)) == Int(
    count > 0 and is_on_leg(receipt, trip.actual, Span { first: 0, arrival: ends[count - 1] })
  )

  if count == 0 { return }
  first_legs_name_each_fare_once(legs, trip, ends, receipt, count - 1)
  span = Span { first: if count == 1 { 0 } else { ends[count - 2] + 1 }, arrival: ends[count - 1] }
  chosen_ids_count_once(trip.receipts, receipt, one => is_on_leg(one, trip.actual, span))
}

// On a trip with no personal stops, the legs repay every business fare in full, unless one that's
// held cost more than its direct fare.
pub proof fn direct_legs_repay_every_fare(legs: [Leg], trip: Trip) {
  require trip.is_valid(), are_right_legs(legs, trip)
  require every stop in trip.actual { stop.purpose == :business }, are_within_holds(legs)
  claim legs.sum(leg => leg.paid.units) == trip.spent_on_fares()

  if trip.actual.is_empty() { return }

  ends = arrivals(trip.actual, trip.actual.size + 1)
  prove ends == range_list(0, trip.actual.size + 1)
  first_direct_legs_repay_their_fares(legs, trip, legs.size)
  filter_same(
    trip.receipts,
    one => is_on_leg(one, trip.actual, Span { first: 0, arrival: trip.actual.size }),
    one => is_business_fare(one),
  )
}

proof fn first_direct_legs_repay_their_fares(legs: [Leg], trip: Trip, count: Int) {
  require have_own_ids(trip.actual), 0 <= count <= legs.size, legs.size == trip.actual.size + 1
  require every i, leg in legs { is_right_leg(leg, trip, direct_span(i)) }, are_within_holds(legs)
  claim legs[..count].sum(leg => leg.paid.units)
    == trip.receipts
      .filter(one => is_on_leg(one, trip.actual, Span { first: 0, arrival: count - 1 }))
      .sum(one => one.amount.units)

  if count == 0 { return }
  first_direct_legs_repay_their_fares(legs, trip, count - 1)
  prove is_right_leg(legs[count - 1], trip, direct_span(count - 1))
  leg = legs[count - 1]
  prove leg.paid == leg.billed
}
