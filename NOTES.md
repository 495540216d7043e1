# Notes

## Rules that must always hold
README.md explains the words that these use, and gives the limits of each rule.

- **One allowance a night.** No night gets more than one lodging allowance. A flat sum for a night
  with friends is one. It's paid only for a listed night on business, and the statement shows it.
- **One deduction a meal.** A meal that was provided is deducted once, however often it's reported,
  even on two dates of a split day.
- **A split day is paid once.** A day that a detour split is paid exactly once. A visit that covers
  no more dates than were approved loses no day's meals to a detour between its parts.
- **Detours cost the employer nothing.** A personal detour never makes the employer pay more than
  the business-only trip, which has the real visits on their real dates. Nor do personal stops raise
  the total above the trip as approved, however dear the new fares and rooms, if visits move only to
  make room for them and the trip says so by `moved_by`, `resumes` and `room_rate`. README.md's
  limits name the exceptions.
- **A gap costs what the plan says.** Where the plan has a price for the gap that a detour or held
  leg crosses, that leg is repaid its tickets up to exactly that price, whatever the quotes.
- **Others' moves cost the traveler nothing.** If every stop that moved says `employer` or
  `third_party`, no day is split and no price is held.
- **The employer pays for its changes.** If the employer caused a change, it pays all of the
  cancellation costs, whatever purpose they state or leave out. That includes a personal booking,
  since the employer's change caused that cost and the detour didn't.
- **Each receipt counts once.** No receipt is repaid twice, or for more than it says, and none is
  dropped without a reason.
- **Every date is accounted for.** In a settled trip, every night away is in a real stop or is an
  approved gap night, and every date away is listed once, with a true label.
- **The balance is exact.** It's what the employer pays less the advance, and only one side owes.

## Other rules
- A split day's earlier dates need no allowance for their cities.
- The visits on either side of a detour may split a day even if the plan had them in the other
  order, or had another visit between them.
- A night on business with no receipt earns nothing, unless it's listed as with friends.
- A night with friends earns one flat sum, however often it's listed.
- A provided meal on a listed date with no business is ignored.
- A leg's date is the day on which its business stop ends, or from home, the day the next one begins.
- A held leg needs its direct fare, and adds it to the business-only total, even if no ticket was
  claimed. If it's also a detour, the detour's `direct_fare` is the held one.
- A visit that the employer or a third party moved to another city is resumed in that city.
- A saving never pays for a detour. Each leg between business stops has its own cap, and hotel
  nights or meals that a detour saves don't raise it.
- An added visit needs no approval of its own. A stop that's marked as business is paid as business,
  and the settlement lists it as a change for whoever signs it off.
- Cities and ids are matched by their exact spelling.
- The command refuses a field that it doesn't know, and a null for `purpose`, `moved_by`, `resumes`,
  `room_rate`, `with_friends` or `nights_with_friends`.
