// Lemmas about a whole list of days.
part of days

proof fn each_split_has_a_paying_day(days: [Day], trip: Trip, splits: SplitDates) {
  require has_paying_dates(splits, trip)
  require every _, last in splits { days.any(day => day.date == last) }
  require every day in days {
    if day.entitlement is :business(business) {
      business.counted_with == splits.get(day.date)
        and (business.counted_with is none or business.meals.paid == 0)
    } else {
      not trip.is_business_day(day.date)
    }
  }

  claim pays_split_days_once(days)
}

pub proof fn dates_rise(days: [Day]) {
  require every i in 1..days.size { days[i - 1].date < days[i].date }
  claim every j in 0..days.size {
    every i in 0..j { days[i].date < days[j].date }
  }

  if days.size > 1 { dates_rise(days[..days.size - 1]) }
}

pub proof fn days_name_each_room_once(
  days: [Day],
  trip: Trip,
  allowances: Allowances,
  splits: SplitDates,
  receipt: Receipt,
) {
  require trip.is_valid(),
    are_right_days(days, trip, allowances, splits),
    trip.receipts.has(receipt)
  claim days.count(day => day.names_room(receipt.id)) == Int(is_repaid_room(receipt, trip))

  dates_rise(days)
  prove every day in days {
    day.names_room(receipt.id) == (is_repaid_room(receipt, trip) and is_room_for(receipt, day.date))
  }
}

pub proof fn days_list_each_date_once(days: [Day], date: Date) {
  require every i in 1..days.size { days[i - 1].date < days[i].date }
  claim days.count(day => day.date == date) == Int(days.any(day => day.date == date))

  dates_rise(days)
}
