# Notes

## Open questions for the owner
1. Should one extra date cost a visit more than one day's meals? Leeds is approved for five dates,
   and the traveler works six, with each night at family and each part saying `employee`. Every
   night then splits a day, so the six dates earn 50.00, where five would earn 250.00.
2. Should a room that's repaid less than its breakfast is worth still provide it? Today it does, so
   handing in a room that's repaid 5.00, with a breakfast of 8.00, costs the traveler 3.00.

## Rules that must always hold
1. No night gets more than one lodging allowance. A flat sum for a night with friends is one.
2. A meal that was provided is deducted once, however often it's reported, even on two dates
   of a split day.
3. A personal detour never makes the employer pay more than the business-only trip would have cost.
   When the employer cancels a personal booking, its change caused that cost and the detour didn't.
   The business-only trip has the real dates and visits, with approved prices only where the employee
   is said to have moved a stop, or rule 14 applies. So without `moved_by` and `resumes`, a detour
   that moves a visit to dearer fares or rooms, or breaks one visit in two, can raise what the
   employer pays.
4. If the employer caused a change, the employer pays all of its cancellation costs, whether or not
   they state a purpose.
5. No receipt is repaid twice, or for more than it says, and none is dropped without a reason.
6. The balance is exactly what the employer pays less the advance, and only one side owes.
7. Putting personal stops into an approved trip, and moving its visits only to make room, never
   increases what the employer pays, with three limits. Without `moved_by`, fares and rooms are paid
   at their prices on the new dates. Without `resumes`, a visit that's carried on after a detour
   earns meals as an added one. A move that loses a provided meal, or a room's breakfast, pays that
   meal. Rule 10 has only the last of these.
8. A day that a detour split is paid exactly once. README.md says when a day is split.
9. In a settled trip, every night away is in a real stop or is an approved gap night, and every date
   away is listed once, with a true label.
10. Personal stops that only make room, between visits or within one, never raise what the employer
    pays above the trip as approved, however dear the new fares and rooms, if each stop that they
    move says `employee` and has a room rate. There are three limits. A direct leg from a visit that
    didn't move isn't held, even beside an approved gap. A held leg takes the nearest fare, whether
    approved or quoted, unless rule 14 gives it a price. A move that loses a provided meal, or a
    room's breakfast, pays that meal.
11. If every stop that moved says `employer` or `third_party`, no day is split and no price is held.
12. A flat sum is paid only for a listed night on business, and the statement shows every one that's
    paid.
13. A trip that lists no night with friends gives the same output, whatever flat sums the firm has.
14. Where the plan has a price for the gap that a detour or held leg crosses, that leg is repaid its
    tickets up to exactly that price, whatever the quotes. README.md says when the plan has one.
15. A visit that covers no more dates than were approved loses no day's meals to a detour between
    its parts.

## Other rules
- All amounts are in one currency, with two decimal places, and none is negative or rounded.
- Receipts are what the employee paid. Leave out anything that the firm paid for directly.
- A day with any business earns a whole day's meals, at the rate of its last business stop. A split
  day earns them on its last date, so its earlier dates need no allowance for their cities.
- The visits on either side of a detour may split a day even if the plan had them in the other
  order, or had another visit between them.
- A night on business with no receipt earns nothing, unless it's listed as with friends.
- A night with friends earns one flat sum, however often it's listed. It may be above the city's
  `lodging`, unless the employee moved the stop and it has a room rate.
- Of several rooms for one night, the dearest is repaid, and the first listed in a tie.
- A provided meal on a listed date with no business is ignored.
- A room's breakfast is deducted the next day, and only if that room is the one that's repaid.
- Unless it's the plan's price for a gap, the direct fare is the approved or quoted fare for that
  route and direction whose date is nearest to the leg's, or to a held leg's approved date, and the
  cheaper in a tie. Quotes are trusted, so they should come from the firm.
- A leg's date is the day on which its business stop ends, or from home, the day the next one begins.
- A fare on a direct leg is repaid even if it's above the approved fare, unless the leg is held.
- A held leg needs its direct fare, and adds it to the business-only total, even if no ticket was
  claimed. If it's also a detour, the detour's `direct_fare` is the held one.
- A visit that the employer or a third party moved to another city is resumed in that city.
- A visit's nights are counted over all of its parts, whoever moved them, once the employee has
  moved any one.
- A saving never pays for a detour. Each leg between business stops has its own cap, and hotel
  nights or meals that a detour saves don't raise it.
- The employer pays if it cancels part of a personal detour, as when someone is called back from a
  family weekend and loses the hotel deposit. No other personal booking is ever repaid.
- A cancellation that neither side caused, such as a strike or a referee who calls off, falls on the
  employer if the booking was for business, and on the employee if it was personal.
- An added visit needs no approval of its own. A stop that's marked as business is paid as business,
  and the settlement lists it as a change for whoever signs it off.
- Cities and ids are matched by their exact spelling.
- Nothing is guessed. A trip is refused if it needs an allowance or a direct fare that isn't given,
  if stops are out of order or share a night, if an id is repeated, if a fare leads to a stop that
  wasn't made, or if a total doesn't fit. The command also refuses a field that it doesn't know,
  and a null for `purpose`, `moved_by`, `resumes`, `room_rate`, `with_friends` or
  `nights_with_friends`.
