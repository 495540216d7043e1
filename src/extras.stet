// Rules on the receipts that stand alone, outside the daily allowances and the legs of the journey.
import ./itinerary { Purpose }
import ./money { Amount }
import ./nights { repaid_room }
import ./receipts { Cause, Receipt }
import ./trips { Trip }

pub table Reason          | is_paid: Bool | text: Str {
  canceled_by_employer    | true          | "the employer caused the change"
  canceled_by_third_party | true          | "a third party caused a change to the business trip"
  canceled_by_employee    | false         | "the employee caused the change"
  business_expense        | true          | "a business expense"
  personal                | false         | "a personal cost"
  not_a_business_day      | false         | "there was no business that day"
  not_a_business_night    | false         | "that night wasn't spent on business"
  second_room             | false         | "another room was repaid for that night"
  covered_by_allowance    | false         | "meals are covered by the daily allowance"
}

pub data Extra { receipt: Text, billed: Amount, paid: Amount, reason: Reason }

table cancellation_reason(cause: Cause, booking: Purpose) -> Reason {
  :employer    | _         => :canceled_by_employer
  :employee    | _         => :canceled_by_employee
  :third_party | :business => :canceled_by_third_party
  :third_party | :personal => :personal
}

fn reason_for(trip: Trip, receipt: Receipt) -> Reason? {
  match receipt.item.value {
    :cancellation(cancellation) => cancellation_reason(cancellation.caused_by, receipt.purpose)
    _ if receipt.purpose == :personal => :personal
    :fare(_) => none
    :lodging(room) => match repaid_room(trip, room.night) {
      none => :not_a_business_night
      some(repaid) if repaid.id == receipt.id => none
      some(_) => :second_room
    }
    :meal => :covered_by_allowance
    :expense(expense) if trip.is_business_day(expense.date) => :business_expense
    :expense(_) => :not_a_business_day
  }
}

pub spec fn is_caused_by_employer(receipt: Receipt) -> Bool {
  receipt.item.value is :cancellation(cancellation) and cancellation.caused_by == :employer
}

// Returns none for a receipt that's settled with its night or its leg.
pub fn extra_for(trip: Trip, receipt: Receipt) -> Extra? {
  claim if is_caused_by_employer(receipt) { result is some(extra) and extra.paid == receipt.amount }
  claim if result is some(extra) { extra.receipt == receipt.id and extra.paid <= receipt.amount }
  claim if result is some(extra) and extra.paid > 0 {
    is_caused_by_employer(receipt)
      or (receipt.purpose == :business and receipt.item.value is :cancellation(_) | :expense(_))
  }

  reason = try reason_for(trip, receipt)
  paid: Amount = if reason.is_paid { receipt.amount } else { 0 }
  Extra { receipt: receipt.id, billed: receipt.amount, paid, reason }
}
