# Travel Advance Settled

A library that settles a travel advance after the trip has changed, and a small command that drives
it. From the approved itinerary, the actual one, the receipts and the firm's allowances, it rebuilds
each day's entitlement, caps personal detours, and says who owes what, and why.

## The command
    stet build
    tmp/main examples/allowances.json examples/trip.json
    tmp/main examples/allowances.json examples/trip.json --json

The first run prints [examples/statement.txt](examples/statement.txt), which ends with "The employer
owes the employee 39.70." The exit code is 1 for a mistake in the input, 2 for a wrong command line
or a file that can't be read, and 3 if output was lost.

## The library
`settle` in src/settlement.stet does no input or output. It returns a `Settlement`, which is what
`--json` prints, or fails with a `Problem` from src/problems.stet. From another module in src/:

```stet
import json
import ./allowances { Allowances }
import ./settlement { Balance, settle }
import ./trips { Trip }

pub fn balance_for(trip_json: Str, allowances: Allowances) -> Balance {
  settle(json.decode_strict<Trip>(trip_json), allowances).balance
}
```

## The input
[Allowances](examples/allowances.json) map each city to its `lodging`, `breakfast`, `lunch`, `dinner`
and `incidentals`. [A trip](examples/trip.json) has these fields, of which the last three are optional.

| Field | What it holds |
|-|-|
| `home`, `advance` | The city where the trip starts and ends, and the amount that was advanced |
| `approved` | The plan's `stops`, which are all business, and its `fares`: `date`, `from`, `to`, `amount` |
| `actual` | The stops that were made, in order: `id`, `city`, `arrive`, `leave`, and a `purpose` of `business` or `personal`. A visit keeps its id from the plan. To stay on in a city, add a personal stop there |
| `fare_quotes` | Direct fares that the plan lacks, in the same form as its `fares` |
| `provided_meals` | Each has a `date`, and a `meal` of `breakfast`, `lunch` or `dinner` |
| `receipts` | Each has an `id`, an `amount` and a `type`. Enter one for each night or leg of a bill |

| Receipt `type` | Its fields | What's repaid |
|-|-|-|
| `fare` | `to`: a stop's id, or `home` | All of it on a direct leg. By way of personal stops, the leg's fares together get at most the direct fare |
| `lodging` | `night`, and optionally `includes_breakfast` | One room for each night on business, up to that city's allowance |
| `cancellation` | `caused_by`: `employer`, `employee` or `third_party` | All of it if the employer caused it, or if a third party did and the booking was for business |
| `expense` | `date` | All of it, on a day with business |
| `meal` | | Nothing. Each day with business earns flat amounts for incidentals and for each meal that wasn't provided |

A receipt with `"purpose": "personal"`, such as a companion's ticket, isn't repaid, unless it's a
cancellation that the employer caused. So leave that off the traveler's own fares on a detour, and
they count toward the direct fare. [NOTES.md](NOTES.md) has the finer rules and an open question.

A day between two stops, which neither of them covers, earns nothing. If an approved stop covers it,
it's listed as "approved, but not traveled", and otherwise it's left out. So with Leeds on 4–5 March
and York on 8–9 March, 7 March isn't listed unless it was approved. To have such a day listed, or
paid, enter a stop that covers it.

## A day that a detour splits
Say that Leeds and York were approved to share a Friday, and a family weekend moves York to Monday.
Friday and Monday then count as one day. A detour splits a day when the business visits on either
side of it share a day in the approved trip, share none in the real one, and at least one now
reaches outside its approved dates.

- The first visit's last date and the second's first date earn one day's meals and incidentals, paid
  on the later date at that date's rate. If that date is split again, all are paid on the last.
- Each meal that was provided on any of the dates, including a repaid room's breakfast, is deducted
  once. Rooms, fares, cancellations and expenses are settled as on any other date.
- An earlier date shows 0.00 and names the date that pays. In JSON that's `counted_with`, beside the
  day's `city`, and no other day has it.

**The rule's limit.** The input can't always say why a visit moved, so the rule goes by dates alone.
If the firm or a referee moved the visit and the traveler filled the wait with a personal stop, the
day is still split, and the traveler gets one day's meals for two dates of work. The other way
round, a detour splits nothing if it's beside an added visit, or if both visits stay within their
approved dates. Both dates are then paid, even if the detour was the cause. A visit that's resumed
after a detour has a new id, so it counts as added. And a ticket or a room that's dearer on a moved
visit's new date is repaid by the usual rules, so it can still raise the total.

## What's proved
For every trip that `settle` accepts:
- Each date that a stop of either itinerary covers is listed once, and no other date is. A day with
  no business stop earns no allowance.
- A night's lodging is at most one receipt and one allowance, for a city where it was spent on
  business. Choosing the room, and paying all that's due for it, are only tested.
- A day's meals are the allowance of a city visited on business that day, less each provided meal
  once. Choosing the city, and noticing a hotel's breakfast, are only tested.
- A split day counts as one: its meals are paid just on its last date, less each meal provided on
  any of its dates. Only the dates on either side of a detour that splits a day are counted
  together. Judging a detour by the rule's three conditions is only tested.
- A leg with a personal stop repays the lesser of its tickets and the direct fare, so the total is
  never above the settlement's business-only cost. Matching tickets to legs is only tested, and so
  is that this cost equals a real settlement of the same trip without its detours, and with any
  split day made whole.
- Every cancellation that the employer caused is repaid in full. No other stand-alone receipt that's
  marked as personal is repaid.
- The total is the sum of its lines, and the balance is exactly its difference from the advance.

## What's only tested
Besides the above: which trips are accepted, that each receipt is counted exactly once, the rulings
on other expenses and cancellations, the list of changes, and reading and printing. Totals are
compared with a plain model on generated trips. Generated trips also test that putting personal
stops into an approved trip never raises what the employer pays, at the same prices. Sums are
checked for overflow on every call.
