import ./samples {
  business, cancellation, expense, personal, personal_stop, receipt, room, trip_of, visit,
}

fn ruling(submitted: Receipt) -> (Amount, Reason) {
  trip = trip_of([visit("a", "Leeds", 4, 5), personal_stop("family", "York", 5, 7)], [submitted])
  extra = extra_for(trip, submitted) else panic("the receipt stands alone")
  (extra.paid, extra.reason)
}

test "the employer pays for any cancellation that it caused" {
  expect ruling(cancellation("c", 40, :employer)) == (40, :canceled_by_employer)
  expect ruling(personal(cancellation("c", 40, :employer))) == (40, :canceled_by_employer)
}

test "the employee pays for their own change of mind" {
  expect ruling(cancellation("c", 40, :employee)) == (0, :canceled_by_employee)
}

test "a third party's cancellation falls on whoever the booking was for" {
  expect ruling(business(cancellation("c", 40, :third_party))) == (40, :canceled_by_third_party)
  expect ruling(personal(cancellation("c", 40, :third_party))) == (0, :personal)
}

test "an expense is repaid only if it's for business, on a business day" {
  expect ruling(expense("e", 9, 5)) == (9, :business_expense)
  expect ruling(personal(expense("e", 9, 5))) == (0, :personal)
  expect ruling(expense("e", 9, each(3, 6, 8))) == (0, :not_a_business_day)
}

test "a meal isn't paid for on top of the allowance" {
  expect ruling(receipt("m", 20, :meal)) == (0, :covered_by_allowance)
}

test "a room that isn't repaid with its night says why" {
  rooms = [room("h", 90, 4), room("i", 60, 4), room("j", 90, 5), personal(room("k", 99, 4))]
  trip = trip_of([visit("a", "Leeds", 4, 5)], copy rooms)
  expect extra_for(trip, rooms[0]) is none
  expect rooms.filter_map(one => extra_for(trip, one)).map(extra => (extra.paid, extra.reason))
    == [(0, :second_room), (0, :not_a_business_night), (0, :personal)]
}
