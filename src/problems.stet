// The reasons why a trip can't be settled. Each is a mistake or an omission in the input, where a
// guess could pay the wrong amount.
import time { Date }

pub type Problem =
  | reserved_stop_id
  | repeated_stop(id: Text)
  | leaves_before_arriving(id: Text)
  | stops_overlap(earlier: Text, later: Text)
  | no_allowance(city: Text)
  | personal_stop_approved(id: Text)
  | repeated_receipt(id: Text)
  | no_direct_fare(from: Text, to: Text, date: Date)
  | unknown_destination(receipt: Text, to: Text)
  | unapproved_gap(night: Date, earlier: Text, later: Text)
  | room_in_gap(receipt: Text, night: Date)
  | no_purpose(receipt: Text)
  | meal_outside_trip(date: Date)
  | not_for_approved_stop(id: Text, field: Text)
  | room_rate_on_actual_stop(id: Text)
  | not_moved(id: Text)
  | personal_stop_resumes(id: Text)
  | approved_visit_resumes(id: Text)
  | nothing_to_resume(id: Text, visit: Text)
  | moved_out_of_city(id: Text, approved_city: Text)
  | too_many_nights(id: Text, visit: Text)
  | no_flat_sum(city: Text)
  | friends_outside_stops(night: Date)
  | room_with_friends(receipt: Text, night: Date)
  | several_fares_home(first_receipt: Text)
  | too_large

pub Problem is Shown {
  fn text(self) -> Text {
    match self {
      :reserved_stop_id => "a stop can't have the id 'home', which stands for the way home"
      :repeated_stop(id) => "two stops in one itinerary have the id '{id}'"
      :leaves_before_arriving(id) => "stop '{id}' ends before it begins"
      :stops_overlap(earlier, later) => "stop '{later}' begins before stop '{earlier}' ends"
      :no_allowance(city) => "the firm has no daily allowance for '{city}'"
      :personal_stop_approved(id) =>
        "stop '{id}' is personal, but the approved trip is business only"
      :repeated_receipt(id) => "two receipts have the id '{id}'"
      :no_direct_fare(from, to, date) =>
        "to cap a detour, add a fare quote from '{from}' to '{to}' for {date}"
      :unknown_destination(receipt, to) =>
        "receipt '{receipt}' is a fare to '{to}', which isn't on the actual itinerary"
      :unapproved_gap(night, earlier, later) =>
        "no stop covers the night of {night}, between '{earlier}' and '{later}', "
          + "so extend a stop or add one"
      :room_in_gap(receipt, night) =>
        "receipt '{receipt}' is a room for the night of {night}, which no stop covers, "
          + "so extend a stop, add one, or mark the room personal"
      :no_purpose(receipt) => "receipt '{receipt}' is a cancellation that a third party caused, "
        + "so give its purpose as 'business' or 'personal'"
      :meal_outside_trip(date) =>
        "a provided meal is dated {date}, which isn't a date of the trip, "
          + "so correct the date or remove the meal"
      :not_for_approved_stop(id, field) =>
        "approved stop '{id}' has '{field}', so put that on the actual stop or remove it"
      :room_rate_on_actual_stop(id) =>
        "actual stop '{id}' has 'room_rate', so put that on the approved stop or remove it"
      :not_moved(id) => "stop '{id}' is neither an approved visit that moved nor a resumed one, "
        + "so remove its 'moved_by'"
      :personal_stop_resumes(id) =>
        "stop '{id}' is personal, so remove its 'resumes' or mark it as business"
      :approved_visit_resumes(id) =>
        "stop '{id}' is an approved visit of its own, so remove its 'resumes' or give it a new id"
      :nothing_to_resume(id, visit) =>
        "stop '{id}' resumes '{visit}', which isn't an approved visit that an earlier business "
          + "stop made in the same city, so correct or remove its 'resumes'"
      :moved_out_of_city(id, approved_city) =>
        "the employee moved stop '{id}' outside its approved city of '{approved_city}', "
          + "so correct its city, or enter its nights as a separate stop with a new id"
      :too_many_nights(id, visit) =>
        "the employee moved stop '{id}', and visit '{visit}' has more nights in all than were "
          + "approved, so enter the extra nights as a separate stop"
      :no_flat_sum(city) => "the firm has no flat sum for a night with friends in '{city}', "
        + "so add 'with_friends' to that city's allowances or take the night off the list"
      :friends_outside_stops(night) =>
        "the night of {night} is listed as with friends, but no stop covers it, "
          + "so correct the date, take it off the list, or extend or add a stop"
      :room_with_friends(receipt, night) =>
        "receipt '{receipt}' is a room for the night of {night}, which is listed as with friends, "
          + "so take the night off the list, mark the room personal, or enter it as a cancellation"
      :several_fares_home(receipt) =>
        "receipt '{receipt}' is one of several fares to 'home', which means the end of the trip, "
          + "so give it the next visit's id, or enter the last leg's tickets as one"
      :too_large => "the amounts are too large to add up"
    }
  }
}
