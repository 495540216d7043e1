# Travel Advance Settled

A library that settles a travel advance after the trip has changed, and a small command that drives
it. From the approved itinerary, the actual one, the receipts and the firm's allowances, it rebuilds
each day's entitlement, caps personal detours, and says who owes what, and why.

## The command
    stet build
    tmp/main examples/allowances.json examples/trip.json
    tmp/main examples/allowances.json examples/trip.json --json

The first run prints [examples/statement.txt](examples/statement.txt), which ends with "The employer
owes the employee 39.70." The exit code is 1 for a mistake in the input, 2 for a wrong command line
or a file that can't be read, and 3 if output was lost.

## The library
`settle` does no input or output. It returns a `Settlement`, which is what `--json` prints, or fails
with a `Problem`. [travel_advance.stet](travel_advance.stet) lists its types. In your own project,
run `stet add DIR firm/travel_advance`, where DIR is this folder, and then:

```stet
import json
import firm/travel_advance { Allowances, Balance, Trip, settle }

pub fn balance_for(trip_json: Str, allowances: Allowances) -> Balance {
  settle(json.decode_strict<Trip>(trip_json), allowances).balance
}
```

## The input
[Allowances](examples/allowances.json) map each city to its `lodging`, `breakfast`, `lunch`, `dinner`
and `incidentals`, and optionally `with_friends`. [A trip](examples/trip.json) has these fields, of
which the last four are optional.

| Field | What it holds |
|-|-|
| `home`, `advance` | The city where the trip starts and ends, and the amount that was advanced |
| `approved` | The plan's `stops`, which are all business, and its `fares`: `date`, `from`, `to`, `amount`. A stop may have a `room_rate` |
| `actual` | The stops that were made, in order: `id`, `city`, `arrive`, `leave`, and a `purpose` of `business` or `personal`. A visit keeps its id from the plan. To stay on in a city, add a personal stop there. A stop may have `moved_by` and `resumes` |
| `fare_quotes` | Direct fares that the plan lacks, in the same form as its `fares` |
| `provided_meals` | Each has a `date`, and a `meal` of `breakfast`, `lunch` or `dinner`. A date that the statement wouldn't list is refused |
| `receipts` | Each has an `id`, an `amount` and a `type`. Enter one for each night or leg of a bill |
| `nights_with_friends` | The dates on which those nights began, in any order |

| Receipt `type` | Its fields | What's repaid |
|-|-|-|
| `fare` | `to`: a stop's id, or `home` | All of it on a direct leg. By way of personal stops, or if the leg is held, its fares together get at most the direct fare |
| `lodging` | `night`, and optionally `includes_breakfast` | One room for each night on business, up to that city's allowance, and to the room rate if the employee moved the stop |
| `cancellation` | `caused_by`: `employer`, `employee` or `third_party` | All of it if the employer caused it, or if a third party did and the booking was for business |
| `expense` | `date` | All of it, on a day with business |
| `meal` | | Nothing. Each day with business earns flat amounts for incidentals and for each meal that wasn't provided |

A receipt with `"purpose": "personal"`, such as a companion's ticket, isn't repaid, unless it's a
cancellation that the employer caused. So leave that off the traveler's own fares on a detour, and
they count toward the direct fare. A receipt with no `purpose` counts as business, except that a
cancellation that a third party caused, as by a strike, is refused unless it states one. A detour's
unused ticket is `personal`. Marked `business`, it's repaid in full on top of the direct fare.

A room's breakfast is deducted from the next day's meals. A room that cost something and is repaid
0.00 provides no breakfast, but a free room does. One that's repaid anything provides it, even if
the breakfast is worth more.

A detour that ends in the city where it began has a direct fare of nothing, even if one is listed,
unless the plan has fares home and out again for a gap there. So enter travel within a city as an
`expense`. [NOTES.md](NOTES.md) has the finer rules.

## Who moved a visit, and which visit a stop resumes
| Optional field | Where it goes | What it says |
|-|-|-|
| `moved_by` | A real stop that's listed as moved or resumed | `employer`, `employee` or `third_party` |
| `resumes` | A real business stop whose own id isn't approved | The approved visit that it carries on, which an earlier business stop made in the same city. The stop takes that visit's approved city, dates and room rate |
| `room_rate` | An approved stop | The approved price of one night. It never makes a visit count as moved |

In [examples/weekend.json](examples/weekend.json), Leeds was approved for 4–6 March, with a
`room_rate` of 90. The traveler spends a family weekend in the middle of it:

```json
"actual": [
  {"id": "okafor", "city": "Leeds", "arrive": "2027-03-04", "leave": "2027-03-05", "purpose": "business"},
  {"id": "family", "city": "Whitby", "arrive": "2027-03-05", "leave": "2027-03-08", "purpose": "personal"},
  {"id": "okafor-2", "city": "Leeds", "arrive": "2027-03-08", "leave": "2027-03-09", "purpose": "business", "resumes": "okafor", "moved_by": "employee"}
]
```

The 5th and the 8th count as one day. Monday's room of 98.00 is repaid at 90.00, and the ticket home
of 95.00 at the approved 60.00. So the employer pays 450.00, as it would have without the weekend.

- **Fares.** A leg is *held* if the employee moved the stop that it leaves, or from home, the visit
  that it leads to. It's repaid up to the direct fare for the day that visit was to end, or from
  home, to begin. That's nothing within one city, and the trip is refused if there's no such fare.
  Across an approved gap, the plan's price for the gap comes first. The leg shows its real date, and
  the business-only total counts that fare. In JSON the leg has `held`, with the approved `date` and
  its `direct_fare`.
- **Rooms.** A night at a stop that the employee moved is repaid up to the lesser of the allowance
  and the room rate. If the rate is the lower, the night's `lodging` has `room_rate` in JSON.
- **Refusals.** A field is refused anywhere but where the table puts it. So is a stop that the
  employee moved, if it's outside its approved city, or if its visit's parts together have more
  nights than were approved. Enter the extra nights as a separate stop.
- **Added visits.** An added visit can't say who moved it. If the traveler put one off, put it in the
  plan on the dates that the firm wanted, and have its real stop say `employee`.

## A night with friends
A city's `with_friends` is its flat sum for one night, as in `"with_friends": 30`. A trip lists such
nights, as in `"nights_with_friends": ["2027-03-05"]`.

Each listed night at a business stop earns the sum of the city where it's spent. It needs no
receipt, provides no breakfast, and counts in both totals. The statement calls it a "flat sum for a
night with friends". In JSON, its `lodging` has `"with_friends": true`, the sum as `paid`, and 0 as
`billed`. A listed night at a personal stop earns nothing, and needs no flat sum.

- **Refusals.** A trip is refused if no real stop covers a listed night. So it is if a listed night
  on business is in a city with no flat sum, or also has a room that isn't marked personal, since a
  night gets one lodging allowance. Enter a room that went unused as a `cancellation`.
- **At a stop that the employee moved,** if it has a `room_rate`, the night earns no more than a
  room could: the lesser of that rate and the `lodging` allowance. If that cuts the sum, the
  statement says so, and in JSON the `lodging` has the city's sum as `full_sum`.

## Nights that no stop covers
A *gap night* is a night between two stops of an itinerary that none of them covers. A trip is
refused if it has one that isn't also a gap night of the approved itinerary, since a detour could
hide there. The message names the earliest, and the stops on either side. Extend a stop, or add one.

An approved gap night, such as on a night train or a weekend at home, is accepted and earns nothing.
A room for any real gap night is refused, unless it's marked personal.

The statement lists every date from the first real stop to the last. One that no real stop covers
shows 0.00 and "between two stops" (`between_stops` in JSON), even if an approved stop covers it.
An approved stop's date before or after the real trip is listed as "approved, but not traveled".

**The rule's limit.** It goes by dates. So a gap that moved needs a stop, a trip with an unapproved
return home is settled as two trips, and a detour that's left out within an approved gap isn't seen.

## Fares across an approved gap
A fare to `home` means the end of the trip, so a ticket home in mid-trip takes the next visit's id.
If the plan has a gap night, a trip is refused if more than one fare that isn't marked personal
leads to `home`. The message names the first listed. Give it the next visit's id, or enter the last
leg's tickets as one.

Take a leg from one approved visit to the plan's next, with an approved gap night between them. If
each of its two stops says `employee`, or keeps its approved city and its approved date beside the
gap, the leg's direct fare is *the plan's price for the gap*.

- That's one approved fare straight there, or two added together: one home, and one out on a later
  date. Of several such prices, it's the cheapest.
- Only fares dated from the first visit's approved last day to the second's approved first day
  count. Quotes and fares within one city don't.
- With no such price, the direct fare is the nearest one, as on any other leg. Either way, only a
  detour or a held leg is capped.

**The rules' limits.** Tickets have no dates, so a lone ticket to `home` is on the last leg, whenever
it was used. The plan's fares are matched by route and date alone, so one that was meant for another
leg can price a gap, if it has the route and one of the gap's dates.

## A day that a detour splits
Say that Leeds and York were approved to share a Friday, and a family weekend moves York to Monday.
Friday and Monday then count as one day. A detour splits a day when the business visits on either
side of it share a day in the approved trip, share none in the real one, and at least one was
moved by the employee, or has no `moved_by` and reaches outside its approved dates. Two parts of one
visit count as sharing a day in the approved trip. But a detour between them splits no day if all of
that visit's parts together cover no more dates than were approved, whoever moved them.

- The first visit's last date and the second's first date earn one day's meals and incidentals, paid
  on the later date at that date's rate. If that date is split again, all are paid on the last.
- Each meal that was provided on any of the dates, including a repaid room's breakfast, is deducted
  once. Rooms, fares, cancellations and expenses are settled as on any other date.
- An earlier date shows 0.00 and names the date that pays. In JSON that's `counted_with`, beside the
  day's `city`, and no other day has it.

**The rule's limit.** Without `moved_by`, the rule goes by dates alone. If the firm or a referee
moved the visit and the traveler filled the wait with a personal stop, the day is then still split,
and the traveler gets one day's meals for two dates of work. The other way round, a detour splits
nothing if it's beside an added visit, or if both visits stay within their approved dates and
neither says `employee`. Both dates are then paid, even if the detour was the cause.

A date earns meals only once, so a split day adds nothing if its last date already earns them for
another visit. Leeds on 4–5 March, and York on the 5th and on 8–9 March, earn 170.00. If a weekend
moves the first York visit to the 8th, they earn 130.00, for four dates of work. Likewise, a move
that closes an approved gap pays the shared date once. Leeds on 3–5 March and York on 6–8 March earn
270.00, and 220.00 if Leeds moves to 4–6 March.

Once a visit covers even one date more than was approved, each detour between its parts may split a
day, so its meals can come to less than those of the approved dates. Six dates of work on a
five-date visit to Leeds, with a personal stop each night and each part saying `employee`, earn
50.00. If the sixth date was extra work, entering it as an added visit earns 300.00.

## Where a detour can raise what the employer pays
The three fields are trusted, and nothing requires them. Whoever signs off should check who is said
to have moved each visit. Besides the limits above, these let a personal detour make the employer
pay more than for the approved trip. [REVIEWS.md](REVIEWS.md) has figures for the known limits.

- **Unless a stop says `employee`, dearer prices on its new dates are paid.** A direct leg is repaid
  in full, a detour's cap is the fare nearest to the leg's new date, and a room is repaid up to the
  allowance, as it is with no `room_rate`. If a weekend moves the ticket home from 70.00 to a day
  when it's 120.00, the employer pays 50.00 more.
- **Without `resumes`, a visit that's carried on after a detour counts as added,** since it has a
  new id, so no day is split. Leeds on 4–6 March earns 150.00 for meals. On 4–5 and 8–9 March,
  around a personal stop, it earns 200.00.
- **A direct leg from a visit that didn't move isn't held,** even if the employee brought the next
  visit forward into an approved gap.
- **A held leg's cap may be a quote,** if the plan has no fare for that route on the approved date,
  and no price for its gap. It takes the nearest fare, whether approved or quoted.
- **Only prices are held.** If the move loses a provided meal, or a room's breakfast, that meal is
  paid. Expenses and cancellations are settled as on any trip.

## What's proved
The proofs are about `settle`, and stop at the `Trip` that it's given and the `Settlement` that it
returns. They take the input's word for what was business, who caused a change or moved a
stop, which visit a stop resumes, which nights were with friends, and what a fare costs.

They also take its word for where a ticket led. So a lone ticket to `home` that was really used in
mid-trip is settled with the last leg, and can escape its own leg's cap.

`settle` never panics. It refuses every trip that has any of these:
- stops out of order, a repeated or reserved id, a personal stop in the plan, or a fare that leads
  nowhere;
- an unapproved gap night, or a room for a gap night that isn't marked personal;
- a gap night in the plan, and more than one fare to `home` that isn't marked personal;
- a third party's cancellation with no purpose, or a provided meal on an unlisted date;
- a `moved_by`, `resumes` or `room_rate` where it doesn't belong, or a stop that the employee moved
  to another city or with extra nights;
- a night with friends that has no real stop, or that's on business and has a business room.

Any other trip is settled, unless it's called too large to add up or a price is missing. It needs an
allowance for each business city, a flat sum for each night with friends on business, and a direct
fare for each detour and held leg.

For every trip that it accepts (the claims in src/settlement.stet):
- Each date from the first real stop to the last is listed once, and so is each date of an approved
  stop. No other date is, and each has a true label. A day with no business stop earns no allowance.
- Every night away is in a real stop, or is an approved gap night. Any room for a gap night was
  marked personal.
- A night on business repays its dearest business room, or the first in a tie, in full up to the
  allowance of the city where it's spent, or to a lower room rate if the employee moved its stop. No
  other room is repaid.
- A flat sum is paid for each night with friends on business, and for no other night. That night
  repays no room. It earns its city's whole sum, even above the lodging allowance, unless the
  employee moved the stop and it has a room rate. Then that rate and the allowance both cap it.
- A day's meals are the allowance of its last business stop's city, less each provided meal once.
  That includes the breakfast of the room that was repaid for the night before, unless it cost
  something and was repaid 0.00, and of no other. Every provided meal is on a listed date.
- A day is split exactly as "A day that a detour splits" says. Its meals are paid just on its last
  date, less each meal provided on any of its dates. A visit that covers no more dates than were
  approved loses no day's meals to a detour between its parts, which is claimed in src/proved.stet.
- A leg has just the business tickets that lead to its stops. It's held exactly when the employee
  moved the stop that it leaves, or from home, the visit that it leads to. A leg that's held or has
  a personal stop repays its tickets up to the direct fare, and any other repays them in full.
- Where the plan has a price for a leg's gap, the direct fare is exactly that price, whatever the
  quotes. Otherwise it's the nearest fare to the leg's date, or to the approved date if it's held.
- Every other receipt is repaid in full or not at all, as the table above says, with a reason that's
  true of it. So every cancellation that the employer caused is repaid in full, whether or not it
  states a purpose. One that a third party caused always states its purpose, and is settled by that.
- Each receipt is named on exactly one line, so none is repaid twice or dropped. A bill that's
  entered under two ids counts as two receipts.
- Every personal stop and every added, moved, resumed or dropped visit is listed as a change, and
  nothing else.
- The total is the sum of its lines, and the balance is exactly its difference from the advance.
- If every stop that's listed as moved or resumed says `employer` or `third_party`, no day is split
  and no fare, room or flat sum is held. A resumed stop may also name nobody, if it's within its
  visit's approved dates. This claim is in src/proved.stet.

Three more rules compare a trip that it accepts with another that has the same allowances
(src/proved.stet). In them, a flat sum counts as a room. The other trip is priced by the same code,
but without the checks on its input, so it isn't refused for the gap that a detour leaves when it's
taken out. It gets a total unless a price is missing or it's called too large to add up.
- **Against the same dates without the personal stops,** a trip pays no more for meals, and the same
  for rooms, expenses and cancellations.
  - The other trip may drop what was bought on a detour, but not all of it. It keeps each
    cancellation that the employer caused. Unless they're marked personal, it also keeps every other
    cancellation, and every expense on a day with business, even one that was for the detour. Room
    rates and nights with friends on business are the same on both trips.
  - If the other trip paid the direct fare in place of the tickets of each detour and held leg, it
    costs at least as much in all. Unless a day was split, it costs exactly the business-only total.
- **Against the approved trip,** putting in personal stops never raises what's paid for meals and
  rooms. Nor does it raise the total, unless expenses, cancellations or the cost of going direct
  rose. This is proved only where all of these hold:
  - The trip makes just the approved visits, in order, each in its city and for as long in all. None
    is added, dropped or cut short.
  - Only a personal stop breaks a visit, or parts two that shared a day.
  - Each stop that moved says `employee`, though a visit that moved in one piece may name nobody.
  - The meals that would have been provided still are, including a room's breakfast.
  - No room is dearer than on the approved trip, except where the employee moved the stop and the
    approved trip paid its room rate.
  - Each night with friends was with friends on the approved trip too, or in a room that earned at
    least the flat sum. Where the employee moved the stop, a room that cost the room rate will do.
- **If each stop that such a trip moved says `employee`,** the total is no higher than the approved
  trip's, however dear its detours, its quotes and the tickets on its held legs are. This is proved
  only where these hold too:
  - The approved trip paid the plan's price for each gap that has one. For each other leg between two
    cities, the plan lists a fare on that leg's date, and the approved trip paid it. Between two
    visits, that date is the day on which the first ends.
  - Expenses and cancellations cost no more than they would have. Nor does a direct leg from a visit
    that didn't move, even if it leads to one that did, or from home to a visit that didn't move.

## What's only tested or checked
- Reading and writing JSON, the statement, the messages and the exit codes are only tested. On
  generated trips, the statement's lines add up to the total, name each receipt once, and show each
  flat sum that's paid. That flat sums change nothing for a trip that lists no night is tested too.
- Sums are checked for overflow on every call. That a trip is called too large only when a total
  doesn't fit is only tested, and so are which `Problem` a refusal names and that the changes are
  listed once each, in order.
- Each leg and both totals are also compared with a plain model, on generated trips that have
  hundredths, several fares for each route, visits out of their approved order, moved and resumed
  stops, priced gaps, and nights with friends. So is whether a trip is refused for what it leaves
  out or says of its moves or its friends, and which night, stops, receipt or date is named.
- That a traveler who only made room loses none of the approved trip's allowances is only tested.
  There are three exceptions: a flat sum that's above a moved stop's room rate or allowance, a split
  day whose last date already earns meals for another visit, and a move that closes an approved gap,
  which pays the shared date once.
- Time isn't proved. It grows with the square of a trip's length, and scripts settle ten-year trips.
