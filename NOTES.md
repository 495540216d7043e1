# Notes

## Open questions for the owner
None.

## Rules that must always hold
1. No night gets more than one lodging allowance.
2. A meal that was provided is deducted once, however often it's reported, even on two dates
   of a split day.
3. A personal detour never makes the employer pay more than the business-only trip would have cost.
   When the employer cancels a personal booking, its change caused that cost and the detour didn't.
   The business-only trip has the real dates and visits, so a detour that moves a visit to dearer
   fares or rooms, or breaks one visit in two, can raise what the employer pays.
4. If the employer caused a change, the employer pays all of its cancellation costs, whether or not
   they state a purpose.
5. No receipt is repaid twice, or for more than it says, and none is dropped without a reason.
6. The balance is exactly what the employer pays less the advance, and only one side owes.
7. Putting personal stops into an approved trip, and moving its visits only to make room, never
   increases what the employer pays, with two limits. Fares and rooms are paid at their prices on
   the new dates, and a visit that's resumed after a detour earns meals as an added one. Both can
   raise what the employer pays, while the input can't say who moved a visit or which visit a stop
   resumes.
8. A day that a detour split is paid exactly once. README.md says when a day is split.
9. In a settled trip, every night away is in a real stop or is an approved gap night, and every date
   away is listed once, with a true label.

## Other rules
- All amounts are in one currency, with two decimal places, and none is negative or rounded.
- Receipts are what the employee paid. Leave out anything that the firm paid for directly.
- A day with any business earns a whole day's meals, at the rate of its last business stop. A split
  day earns them on its last date, so its earlier dates need no allowance for their cities.
- The visits on either side of a detour may split a day even if the plan had them in the other
  order, or had another visit between them.
- A night on business with no receipt repays nothing.
- Of several rooms for one night, the dearest is repaid, and the first listed in a tie.
- A provided meal on a listed date with no business is ignored.
- A room's breakfast is deducted the next day, and only if that room is the one that's repaid.
- The direct fare is the approved or quoted fare for that route and direction whose date is nearest
  to the leg's, and the cheaper in a tie. Quotes are trusted, so they should come from the firm.
- A leg's date is the day on which its business stop ends, or from home, the day the next one begins.
- A fare on a direct leg is repaid even if it's above the approved fare.
- A saving never pays for a detour. Each leg between business stops has its own cap, and hotel
  nights or meals that a detour saves don't raise it.
- The employer pays if it cancels part of a personal detour, as when someone is called back from a
  family weekend and loses the hotel deposit. No other personal booking is ever repaid.
- A cancellation that neither side caused, such as a strike or a referee who calls off, falls on the
  employer if the booking was for business, and on the employee if it was personal.
- An added visit needs no approval of its own. A stop that's marked as business is paid as business,
  and the settlement lists it as a change for whoever signs it off.
- Cities and ids are matched by their exact spelling.
- Nothing is guessed. A trip is refused if it needs an allowance or a direct fare that isn't given,
  if stops are out of order or share a night, if an id is repeated, if a fare leads to a stop that
  wasn't made, or if a total doesn't fit. The command also refuses a field that it doesn't know.
