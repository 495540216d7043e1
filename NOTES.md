# Notes

## Open questions for the owner
The figures use examples/allowances.json. In the first two, a detour does raise what's paid.

1. **Should a visit that moved to make room for a detour be held to its approved prices?** Today it
   isn't, since the rule for split days leaves rooms and fares as they were. A direct leg is repaid
   in full, a detour's cap is the fare nearest to the leg's new date, and a room is repaid up to the
   allowance. If a weekend moves the ticket home from 70.00 to a day when it's 120.00, the employer
   pays 50.00 more. Capping moved legs at their approved fares would stop that, but the traveler
   would lose the difference when it was the firm that moved the visit.
2. **Should a weekend in the middle of one visit split a day too?** Leeds on 4–6 March earns 150.00
   for meals. Made on 4–5 and 8–9 March, around a personal stop, it earns 200.00, since the second
   part counts as an added visit. To pay 150.00, a stop would have to name the visit that it resumes.
3. **Should a split day be paid if its last date already earns meals for another visit?** Leeds on
   4–5 March, and York on the 5th and on 8–9 March, earn 170.00. If a weekend moves the first York
   visit to the 8th, they earn 130.00, for four dates of work. That's the rule as it was given. The
   alternative is to pay both dates.
4. **Should a detour within one city be capped at a fare that's listed for that city?** Today its
   cap is nothing. If 8.00 was approved between two visits in Leeds, a personal stop between them
   loses the traveler the 8.00, unless it's entered as an expense. Using the listed fare would also
   pay it toward a weekend away from one visit there, since a fare doesn't name its leg.

## Rules that must always hold
1. No night gets more than one lodging allowance.
2. A meal that was provided is deducted once, however often it's reported, even on two dates
   of a split day.
3. A personal detour never makes the employer pay more than the business-only trip would have cost.
   When the employer cancels a personal booking, its change caused that cost and the detour didn't.
4. If the employer caused a change, the employer pays all of its cancellation costs, whether or not
   they state a purpose.
5. No receipt is repaid twice, or for more than it says, and none is dropped without a reason.
6. The balance is exactly what the employer pays less the advance, and only one side owes.
7. Putting personal stops into an approved trip, and moving its visits only to make room, never
   increases what the employer pays. Open questions 1 and 2 have the limits on this and on rule 3.
8. A day that a detour split is paid exactly once. README.md says when a day is split.
9. In a settled trip, every night away is in a real stop or is an approved gap night, and every date
   away is listed once, with a true label.

## Other rules
- All amounts are in one currency, with two decimal places, and none is negative or rounded.
- Receipts are what the employee paid. Leave out anything that the firm paid for directly.
- A day with any business earns a whole day's meals, at the rate of its last business stop. A split
  day earns them on its last date, so its earlier dates need no allowance for their cities.
- The visits on either side of a detour may split a day even if the plan had them in the other
  order, or had another visit between them.
- A night on business with no receipt repays nothing.
- Of several rooms for one night, the dearest is repaid, and the first listed in a tie.
- A provided meal on a listed date with no business is ignored.
- A room's breakfast is deducted the next day, and only if that room is the one that's repaid.
- The direct fare is the approved or quoted fare for that route and direction whose date is nearest
  to the leg's, and the cheaper in a tie. Quotes are trusted, so they should come from the firm.
- A leg's date is the day on which its business stop ends, or from home, the day the next one begins.
- A detour that ends in the city where it began has a direct fare of nothing, even if one is listed.
- A fare on a direct leg is repaid even if it's above the approved fare.
- A saving never pays for a detour. Each leg between business stops has its own cap, and hotel
  nights or meals that a detour saves don't raise it.
- The employer pays if it cancels part of a personal detour, as when someone is called back from a
  family weekend and loses the hotel deposit. No other personal booking is ever repaid.
- A cancellation that neither side caused, such as a strike or a referee who calls off, falls on the
  employer if the booking was for business, and on the employee if it was personal.
- An added visit needs no approval of its own. A stop that's marked as business is paid as business,
  and the settlement lists it as a change for whoever signs it off.
- Cities and ids are matched by their exact spelling.
- Nothing is guessed. A trip is refused if it needs an allowance or a direct fare that isn't given,
  if stops are out of order or share a night, if an id is repeated, if a fare leads to a stop that
  wasn't made, or if a total doesn't fit. The command also refuses a field that it doesn't know.
