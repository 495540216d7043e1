// Rules on the receipts that stand alone, outside the daily allowances and the legs of the journey.
import ./itinerary { Cause, Purpose }
import ./money { Amount }
import ./nights { is_business_night, is_repaid_room, is_room_for, repaid_room }
import ./receipts { Receipt, are_distinct, is_business_fare }
import ./trips { Trip }

pub table Reason          | is_paid: Bool | text: Str {
  canceled_by_employer    | true          | "the employer caused the change"
  canceled_by_third_party | true          | "a third party caused a change to the business trip"
  canceled_by_employee    | false         | "the employee caused the change"
  business_expense        | true          | "a business expense"
  personal                | false         | "a personal cost"
  not_a_business_day      | false         | "there was no business that day"
  not_a_business_night    | false         | "that night wasn't spent on business"
  second_room             | false         | "another room was repaid for that night"
  covered_by_allowance    | false         | "meals are covered by the daily allowance"
}

pub data Extra { receipt: Text, billed: Amount, paid: Amount, reason: Reason }

table cancellation_reason(cause: Cause, booking: Purpose) -> Reason {
  :employer    | _         => :canceled_by_employer
  :employee    | _         => :canceled_by_employee
  :third_party | :business => :canceled_by_third_party
  :third_party | :personal => :personal
}

fn reason_for(trip: Trip, receipt: Receipt) -> Reason? {
  match receipt.item.value {
    :cancellation(cancellation) =>
      cancellation_reason(cancellation.caused_by, receipt.purpose else :business)
    _ if receipt.purpose == :personal => :personal
    :fare(_) => none
    :lodging(room) => match repaid_room(trip, room.night) {
      none => :not_a_business_night
      some(repaid) if repaid.id == receipt.id => none
      some(_) => :second_room
    }
    :meal => :covered_by_allowance
    :expense(expense) if trip.is_business_day(expense.date) => :business_expense
    :expense(_) => :not_a_business_day
  }
}

pub spec fn is_caused_by_employer(receipt: Receipt) -> Bool {
  receipt.item.value is :cancellation(cancellation) and cancellation.caused_by == :employer
}

// Whether the receipt is neither a business fare, which goes with its leg, nor its night's room.
pub spec fn stands_alone(receipt: Receipt, trip: Trip) -> Bool {
  not is_business_fare(receipt) and not is_repaid_room(receipt, trip)
}

// Whether it's a cancellation or an expense that the employer owes.
pub spec fn is_owed(receipt: Receipt, trip: Trip) -> Bool {
  is_for_business = receipt.purpose != :personal
  match receipt.item.value {
    :cancellation(cancellation) => cancellation.caused_by == :employer
      or (cancellation.caused_by == :third_party and is_for_business)
    :expense(expense) => is_for_business and trip.is_business_day(expense.date)
    :fare(_) | :lodging(_) | :meal => false
  }
}

// Whether what the reason says is true of the receipt.
spec fn is_true_of(reason: Reason, receipt: Receipt, trip: Trip) -> Bool {
  item = receipt.item.value
  match reason {
    :canceled_by_employer => item is :cancellation(one) and one.caused_by == :employer
    :canceled_by_third_party => item is :cancellation(one) and one.caused_by == :third_party
    :canceled_by_employee => item is :cancellation(one) and one.caused_by == :employee
    :business_expense => item is :expense(_) and receipt.purpose != :personal
    :personal => receipt.purpose == :personal
    :not_a_business_day => item is :expense(expense) and not trip.is_business_day(expense.date)
    :not_a_business_night => item is :lodging(room) and not is_business_night(trip, room.night)
    :second_room => item is :lodging(room) and any other in trip.receipts {
      other.id != receipt.id and is_room_for(other, room.night) and is_repaid_room(other, trip)
    }
    :covered_by_allowance => item is :meal
  }
}

// A receipt is repaid in full if it's owed, and otherwise not at all.
spec fn pays_what_is_owed(extra: Extra, receipt: Receipt, trip: Trip) -> Bool {
  extra.receipt == receipt.id
    and extra.billed == receipt.amount
    and extra.paid == (if is_owed(receipt, trip) { receipt.amount } else { 0 })
    and extra.reason.is_paid == is_owed(receipt, trip)
}

pub spec fn is_right_extra(extra: Extra, receipt: Receipt, trip: Trip) -> Bool {
  pays_what_is_owed(extra, receipt, trip) and is_true_of(extra.reason, receipt, trip)
}

// There's one line for each receipt that stands alone, in their order, and no other.
pub spec fn are_right_extras(extras: [Extra], trip: Trip) -> Bool {
  receipts = trip.receipts.filter(receipt => stands_alone(receipt, trip))
  extras.size == receipts.size
    and every i, extra in extras { is_right_extra(extra, receipts[i], trip) }
}

pub fn extras_of(trip: Trip) -> List<Extra> {
  claim if are_distinct(trip.receipts) { are_right_extras(result, trip) }

  trip.receipts.filter_map(receipt => extra_for(trip, receipt))
}

// Returns none for a receipt that's settled with its night or its leg.
fn extra_for(trip: Trip, receipt: Receipt) -> Extra? {
  claim if result is some(extra) {
    pays_what_is_owed(extra, receipt, trip)
      and if trip.receipts.has(receipt) { is_true_of(extra.reason, receipt, trip) }
  } else {
    not is_owed(receipt, trip)
  }

  claim if are_distinct(trip.receipts) and trip.receipts.has(receipt) {
    (result is not none) == stands_alone(receipt, trip)
  }

  reason = try reason_for(trip, receipt)
  paid: Amount = if reason.is_paid { receipt.amount } else { 0 }
  Extra { receipt: receipt.id, billed: receipt.amount, paid, reason }
}

pub proof fn extras_name_each_receipt_once(extras: [Extra], trip: Trip, receipt: Receipt) {
  require are_distinct(trip.receipts), are_right_extras(extras, trip), trip.receipts.has(receipt)
  claim extras.count(extra => extra.receipt == receipt.id) == Int(stands_alone(receipt, trip))

  prove extras.map(extra => extra.receipt)
    == trip.receipts.filter(one => stands_alone(one, trip)).map(one => one.id)
}
