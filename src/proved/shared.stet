// The terms and lemmas that `detours_add_nothing` and `making_room_adds_nothing` share.
part of proved

// What the employer owes for an expense or a cancellation.
spec fn amount_owed(receipt: Receipt, trip: Trip) -> Int {
  if is_owed(receipt, trip) { receipt.amount.units } else { 0 }
}

// If each day that pays has its own match among the `others`, which pays as much, so does the sum.
proof fn matched_days_pay_no_more(
  days: [Day],
  others: [Day],
  pay: fn(Day) -> Int,
  matched: fn(Day) -> Int,
) {
  require every j in 0..others.size {
    every i in 0..j { epoch_day(others[i].date) < epoch_day(others[j].date) }
  }

  require every other in others { pay(other) >= 0 }
  require every j in 0..days.size {
    every i in 0..j {
      if pay(days[i]) > 0 and pay(days[j]) > 0 { matched(days[i]) < matched(days[j]) }
    }
  }

  require every day in days {
    pay(day) <= 0 or any other in others {
      epoch_day(other.date) == matched(day) and pay(day) <= pay(other)
    }
  }

  claim days.sum(pay) <= others.sum(pay)

  last = days.last() else return
  rest = days[..days.size - 1]
  if pay(last) > 0
      and others.find_where(other => epoch_day(other.date) == matched(last)) is some(at) {
    matched_days_pay_no_more(rest, others[..at], pay, matched)
  } else {
    matched_days_pay_no_more(rest, others, pay, matched)
  }
}

proof fn nothing_is_split(direct: Trip, splits: SplitDates) {
  require are_right_splits(splits, direct, 0),
    every stop in direct.actual { stop.purpose == :business }
  claim every date: Date { not splits.has(date) }
}

proof fn extras_pay_what_is_owed(extras: [Extra], trip: Trip) {
  require are_right_extras(extras, trip)
  claim extras.sum(extra => extra.paid.units)
    == trip.receipts.sum(receipt => amount_owed(receipt, trip))

  alone = trip.receipts.filter(receipt => stands_alone(receipt, trip))
  prove extras.sum(extra => extra.paid.units) == alone.sum(receipt => amount_owed(receipt, trip))
}
