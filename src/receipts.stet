// What the traveler paid for. A bill that covers several nights or legs is entered as one receipt
// for each, since an average would let a dear personal night raise the price of a business one.
import format { Flat }
import json { Json }
import time { Date }
import ./itinerary { Cause, Purpose }
import ./money { Amount }
import ./problems { Problem }

// `purpose` is none if it wasn't stated. Such a receipt counts as business, so compare it with
// `:personal` and not with `:business`. A cancellation that a third party caused has to state one.
pub data Receipt { id: Text, amount: Amount, purpose: Purpose? = none, item: Flat<Item> }

pub Receipt is Json { null_is_none = false }

pub type Item =
  | fare(Ticket)  // One that was used. An unused ticket is a cancellation.
  | lodging(Room)
  | cancellation(Cancellation)  // What wasn't refunded of a booking, or a fee to change it.
  | meal
  | expense(Expense)  // Anything else, such as a taxi or a records fee.

pub Item is Json { tag = :member("type") }

pub data Ticket { to: Text }  // The id of the stop that it led to, or `home_id`.
pub data Room { night: Date, includes_breakfast: Bool = false }
pub data Cancellation { caused_by: Cause }
pub data Expense { date: Date }

pub spec fn is_business_fare(receipt: Receipt) -> Bool {
  receipt.purpose != :personal and receipt.item.value is :fare(_)
}

pub spec fn are_distinct(receipts: [Receipt]) -> Bool {
  every i in 0..receipts.size {
    every j in 0..i { receipts[j].id != receipts[i].id }
  }
}

pub fn check_receipt_ids(receipts: [Receipt]) {
  claim succeeds == are_distinct(receipts)

  var ids = Set<Text>()
  for receipt in receipts {
    if not ids.add(receipt.id) { fail Problem.repeated_receipt(receipt.id) }
  }
}

pub spec fn have_needed_purposes(receipts: [Receipt]) -> Bool {
  every receipt in receipts {
    if receipt.item.value is :cancellation(one) and one.caused_by == :third_party {
      receipt.purpose is not none
    }
  }
}

// A third party's cancellation is settled by its purpose alone, and has no date or stop to show
// that it's a detour's.
pub fn check_purpose_is_stated(receipt: Receipt) {
  :cancellation(one) = receipt.item.value else return
  if one.caused_by == :third_party and receipt.purpose is none {
    fail Problem.no_purpose(receipt.id)
  }
}

// Among the receipts that pass some test, an id is there once if its receipt passes.
pub proof fn chosen_ids_count_once(
  receipts: [Receipt],
  receipt: Receipt,
  is_chosen: fn(Receipt) -> Bool,
) {
  require are_distinct(receipts), receipts.has(receipt)
  claim receipts.filter(is_chosen).map(one => one.id).count_of(receipt.id)
    == Int(is_chosen(receipt))
}
