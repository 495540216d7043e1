# Travel Advance Settled

A firm sends an employee on a trip, with an advance that's based on an approved plan. Then the trip
changes: a visit is added, a host provides lunch, or the traveler stays on for a family weekend.
This program works out what the firm should pay for the trip that really happened, leaves the
personal costs to the traveler, and says who owes what, and why. It's a library, with a small
command.

Start with [Settle a trip](#settle-a-trip). After that come [the input](#describe-a-trip),
[the rules](#how-a-trip-is-paid), [their limits](#limits), [what's proved](#whats-proved) and
[what's only tested](#whats-only-tested-or-checked).

## Settle a trip
The command reads two JSON files: [the firm's allowances](examples/allowances.json) and
[a trip](examples/trip.json). In this example, two nights in Leeds were approved. The traveler left
a day early for an added visit in York, and then spent the weekend with family in Whitby. From this
folder, run:

```sh
stet build
tmp/main examples/allowances.json examples/trip.json
```

The second command prints this statement:

```text
Changes to the approved trip
  moved     okafor  Leeds, 2027-03-03 to 2027-03-04 (approved: Leeds, 2027-03-03 to 2027-03-05)
  added     brandt  York, 2027-03-04 to 2027-03-05
  personal  family  Whitby, 2027-03-05 to 2027-03-07

Days
  2027-03-03  Leeds  50.00  meals and incidentals of 50.00
                     92.00  room H1
  2027-03-04  York   34.00  meals and incidentals of 40.00, less 6.00 for a provided breakfast
                     80.00  room H2 cost 88.00, capped at the allowance
  2027-03-05  York   30.00  meals and incidentals of 40.00, less 10.00 for a provided lunch
  2027-03-06          0.00  a personal day
  2027-03-07          0.00  a personal day

Fares
  2027-03-03  London to Leeds  60.00  T1
  2027-03-04  Leeds to York    14.50  T2
  2027-03-05  York to London   72.00  T3 + T4 via Whitby cost 115.00, capped at the direct fare of 72.00

Other receipts
  H3   0.00  75.00 not repaid: that night wasn't spent on business
  C1  46.00  the employer caused the change
  E1  11.20  a business expense

Totals
  Business-only trip  489.70
  Employer pays       489.70
  Advance             450.00

The employer owes the employee 39.70.
```

Add `--json` to get the same settlement as JSON. The exit code is 0 if the trip was settled, 1 if
the input has a mistake, 2 for a wrong command line or a file that can't be read, and 3 if output
was lost.

### From your own program
The library's `settle` does no input or output. It returns a `Settlement`, which is what `--json`
prints, or fails with a `Problem`. [travel_advance.stet](travel_advance.stet) lists its types. In
your project, run `stet add DIR firm/travel_advance`, where DIR is this folder, and then write:

```stet
import json
import firm/travel_advance { Allowances, Balance, Trip, settle }

pub fn balance_for(trip_json: Str, allowances: Allowances) -> Balance {
  settle(json.decode_strict<Trip>(trip_json), allowances).balance
}
```

## The words that this page uses
- A *stop* is a stay in one city, and a *visit* is a stop on business. The *plan* has the stops and
  fares that were approved. A night has the date on which it begins.
- A *leg* is the journey from home to the first visit, from one visit to the next, or from the last
  one home. If it goes by way of personal stops, it's a *detour*, and otherwise it's *direct*.
- A leg's *direct fare* is what it would cost to go straight there, by the plan or by a quote.
- A price is *held* if it's limited to what was approved, because the employee moved a stop.
- A *gap night* is a night between two stops that none of them covers, as on a night train or a
  weekend at home. A *gap* is a run of such nights.
- A day is *split* if a detour spread it over two or more dates, which then count as one day.
- The *business-only trip* has the real visits on their real dates, and costs the direct fare for
  each detour and held leg. The statement gives its total beside what the employer pays.

## Describe a trip
All amounts are in one currency, with up to two decimal places, and none is negative or rounded.

The allowances map each city to its `lodging`, `breakfast`, `lunch`, `dinner` and `incidentals`. A
city may also have `with_friends`, which is a flat sum for a night with friends.

A trip has these fields, of which the last four are optional.

| Field | What it holds |
|-|-|
| `home` | The city where the trip starts and ends. |
| `advance` | The amount that was advanced. |
| `approved` | The plan's `stops`, which are all business, and its `fares`. Each fare has a `date`, `from`, `to` and `amount`. |
| `actual` | The stops that were made, in order. The list is empty if the trip was called off. |
| `fare_quotes` | Direct fares that the plan lacks, in the same form as its `fares`. |
| `provided_meals` | Each has a `date`, and a `meal` of `breakfast`, `lunch` or `dinner`. |
| `receipts` | What the employee paid, leaving out anything that the firm paid for directly. |
| `nights_with_friends` | The dates on which those nights began, in any order. |

### Stops
A stop has an `id`, a `city`, the dates `arrive` and `leave`, and a `purpose` of `business` or
`personal`. A visit keeps its id from the plan. To stay on in a city, add a personal stop there. A
stop may also have these fields.

| Field | Where it goes | What it says |
|-|-|-|
| `moved_by` | On the real stop of an approved visit whose city or dates changed, or on one that has `resumes`. | Who moved it: `employer`, `employee` or `third_party`. |
| `resumes` | On a real business stop whose own id isn't approved. | The approved visit that it carries on, which an earlier business stop made in the same city. Both stops are *parts* of that visit, and take its approved city, dates and room rate. |
| `room_rate` | On an approved stop. | The approved price of one night. It never makes a visit count as moved. |

### Receipts
A receipt has an `id`, an `amount` and a `type`. Enter one for each night or leg of a bill.

| `type` | Its other fields |
|-|-|
| `fare` | `to` is the id of the stop that the ticket led to, or `home` at the end of the trip. A ticket home in mid-trip takes the next visit's id. |
| `lodging` | `night` is its date, and `includes_breakfast` is optional. |
| `cancellation` | `caused_by` is `employer`, `employee` or `third_party`. Use this type for any ticket or room that went unused. |
| `expense` | `date` is the day of a taxi, a records fee or the like. Use this type for travel within a city. |
| `meal` | It has none. |

A receipt may have a `purpose`, and counts as `business` without one. Mark it `personal` if it's a
private cost, such as a companion's ticket or a detour's unused one. Don't mark the tickets that the
traveler used on a detour, since they count toward that leg's direct fare.

## How a trip is paid
[NOTES.md](NOTES.md) lists the rules that must always hold, and a few finer ones.

### Meals
Each day with any business earns a whole day's meals and incidentals, at the rate of its last
business stop's city. Each meal that was provided is deducted once. A `meal` receipt earns nothing.

The breakfast of the room that's repaid for a night counts as provided the next day. A room that
cost something and is repaid 0.00 provides no breakfast, but a free room does.

The statement lists every date from the first real stop to the last. One that no real stop covers
shows 0.00 and "between two stops" (`between_stops` in JSON), even if an approved stop covers it. An
approved stop's date before or after the real trip is listed as "approved, but not traveled".

### Nights
Each night on business repays one room, up to the `lodging` of the city where it's spent. Of several
rooms, that's the dearest, or the first listed in a tie. A gap night earns nothing.

A listed night with friends earns the city's flat sum instead, even if that's above its `lodging`.
It needs no receipt, provides no breakfast, and counts in both totals. At a personal stop it earns
nothing. In JSON, its `lodging` has `"with_friends": true`, the sum as `paid`, and 0 as `billed`.

A night is held if the employee moved its stop, and that visit has a `room_rate`. Its room or flat
sum then earns at most the lesser of that rate and the allowance. In JSON, its `lodging` has
`room_rate` if the rate is the lower, and has the city's sum as `full_sum` if that was cut.

### Fares
A direct leg's tickets are repaid in full, even above the approved fare, unless the leg is held. The
tickets of a detour or a held leg are together repaid up to the direct fare.

A leg is held if the employee moved the stop that it leaves, or from home, the visit that it leads
to. Its approved date is the day on which that visit was to end, or from home, to begin. The
statement shows its real date too. In JSON, the leg has `held`, with the approved `date` and its
`direct_fare`.

The direct fare is the first of these that applies:
1. It's the plan's price for the gap, if the leg crosses an approved gap that has one.
2. It's nothing, if the leg ends in the city where it began, even if a fare is listed.
3. It's the approved or quoted fare for that route and direction whose date is nearest to the leg's,
   or to a held leg's approved date. In a tie, it's the cheaper.

A leg crosses an approved gap if it goes from one approved visit to the plan's next, with a gap
night between them, and each of its two stops says `employee` or keeps its approved city and its
approved date beside the gap. The plan's price for the gap is one approved fare straight there, or
two added together: one home, and one out on a later date. Of several such prices, it's the
cheapest. Only fares dated from the first visit's approved last day to the second's approved first
day count, and quotes and fares within one city don't.

### Expenses and cancellations
An expense is repaid in full on a day with business. A cancellation is repaid in full if the
employer caused it, or if a third party did, as by a strike, and the booking was for business. A
receipt that's marked personal is never repaid, unless it's a cancellation that the employer caused.

### A day that a detour splits
Say that Leeds and York were approved to share a Friday, and a family weekend moves York to Monday.
Friday and Monday then count as one day. A detour splits a day if all four of these are true of the
business stops on either side of it:
- They share no day in the real trip.
- Their visits share a day in the plan, as two parts of one visit always do.
- At least one says `employee`, or has no `moved_by` and reaches outside its approved dates.
- They're of different visits, or else all of their visit's parts together cover more dates than
  were approved.

The first stop's last date and the second's first date then earn one day's meals and incidentals,
paid on the later date at that date's rate. If that date is split again, all are paid on the last.
Each meal that was provided on any of the dates is deducted once. Rooms, fares, cancellations and
expenses are settled as on any other date. An earlier date shows 0.00 and names the date that pays.
In JSON that's `counted_with`, beside the day's `city`, and no other day has it.

[examples/weekend.json](examples/weekend.json) shows a split day and held prices together. Leeds was
approved for 4–6 March, with a `room_rate` of 90, and the traveler breaks the visit for a family
weekend. The 5th and the 8th count as one day. Monday's room of 98.00 is repaid at 90.00, and the
ticket home of 95.00 at the approved 60.00. So the employer pays 450.00, as it would have without
the weekend.

### When a trip is refused
Nothing is guessed. The message names one mistake, and a trip is refused for any of these:
- Its stops are out of order or share a night, an id is repeated, a stop is called `home`, the plan
  has a personal stop, or a fare leads to a stop that wasn't made.
- It has a `moved_by`, `resumes` or `room_rate` anywhere but where the table of stops puts it.
- A stop that the employee moved is outside its approved city, or its visit's parts together have
  more nights than were approved. Enter the extra nights as a separate stop.
- It has a gap night that isn't also one in the plan, since a detour could hide there. The message
  names the earliest, and the stops on either side. Extend a stop, or add one.
- It has a room for a gap night that isn't marked personal.
- The plan has a gap night, and more than one fare that isn't marked personal leads to `home`. The
  message names the first listed. Give it the next visit's id, or enter the last leg's tickets as
  one.
- A cancellation that a third party caused states no `purpose`.
- A provided meal has a date that the statement wouldn't list.
- A night with friends has no real stop, or is on business and also has a room that isn't marked
  personal.
- A price is missing, or a total is too large to add up. A trip may need an allowance for each city
  with business, a flat sum for each night with friends on business, and a direct fare for each
  detour and held leg.

## Limits
The rules give these answers on purpose, though each can cost someone money. The figures use
[the example's allowances](examples/allowances.json).

### The input is trusted
Whoever signs off should check these, since the program can't.
- **Nothing requires `moved_by`, `resumes` or `room_rate`, or checks who is said to have moved a
  visit.** The next two lists say what leaving them out costs.
- **A detour's other costs are repaid unless they're marked personal.** That's so of an expense on a
  day that also has business, and of an unused ticket that a third party canceled and that says
  `business`. Such a ticket is repaid in full, on top of the direct fare.
- **A detour that's left out within an approved gap isn't seen,** so its tickets are repaid in full.
- **Tickets have no dates.** A lone ticket to `home` is settled with the last leg, whenever it was
  used, so it can escape its own leg's cap.
- **A bill that's entered under two ids counts as two receipts,** so one ticket can be repaid twice.
- **Quotes set the cap on a detour,** so they should come from the firm.
- **A flat sum isn't checked against `lodging`.** If 300 is typed for 30, it's paid in full.

### The employer can pay more than for the approved trip
- **Unless a stop says `employee`, dearer prices on its new dates are paid.** A direct leg is repaid
  in full, a detour's cap is the fare nearest to the leg's new date, and a room is repaid up to the
  allowance, as it is with no `room_rate`. If a weekend moves the ticket home from 70.00 to a day
  when it's 120.00, the employer pays 50.00 more.
- **Without `resumes`, a visit that's carried on after a detour counts as added,** so no day is
  split. Leeds on 4–6 March earns 150.00 for meals. On 4–5 and 8–9 March, it earns 200.00.
- **An added visit can't say who moved it.** So a weekend before it splits no day and holds no fare.
  If the traveler put one off, put it in the plan on the dates that the firm wanted, and have its
  real stop say `employee`.
- **A detour splits no day if both visits stay within their approved dates and neither says
  `employee`.** Both dates are then paid, even if the detour was the cause.
- **A direct leg from a visit that didn't move isn't held,** even if the employee brought the next
  visit forward into an approved gap.
- **A held leg's cap may be a quote,** if the plan has no fare for that route on the approved date,
  and no price for its gap.
- **Only prices are held.** If a move loses a provided meal, or a room's breakfast, that meal is
  paid. Expenses and cancellations are settled as on any trip.

### The traveler can get less than the work or the plan suggests
- **One extra date can cost a visit most of its meals,** since each detour between its parts may
  then split a day. Six dates of work on a five-date visit to Leeds, with a personal stop each night
  and each part saying `employee`, earn 50.00. If the sixth date was extra work, entering it as an
  added visit earns 300.00.
- **Without `moved_by`, a day is split by the dates alone.** If the firm or a referee moved a visit
  and the traveler filled the wait with a personal stop, two dates of work earn one day's meals.
- **A date earns meals only once,** so a split day adds nothing if its last date already earns them
  for another visit. Leeds on 4–5 March, and York on the 5th and on 8–9 March, earn 170.00. If a
  weekend moves the first York visit to the 8th, they earn 130.00.
- **A move that closes an approved gap pays the shared date once.** Leeds on 3–5 March and York on
  6–8 March earn 270.00, and 220.00 if Leeds moves to 4–6 March.
- **A room that's repaid anything provides its breakfast, even if the breakfast is worth more.** If
  it's repaid 5.00 and the breakfast is 8.00, handing it in costs the traveler 3.00.
- **A held night's flat sum is capped even if that night was always to be with friends.** With a
  `room_rate` of 0, it earns nothing once the employee moves the visit.
- **The plan's fares are matched by route and date alone.** So one that was meant for another leg
  can price a gap, and if the plan has a route twice on one date, the cheaper fare caps a detour on
  either.
- **Someone who's called back from a weekend to the city that they left gets none of that fare,** as
  the detour's direct fare is nothing.
- **If the firm calls off the only visit after the traveler went there early, the tickets earn
  nothing.** They were used, so they aren't cancellations, and there's no business leg.
- **A business expense on a day with no business isn't repaid,** such as a fee on the day before the
  trip.

### Some trips have to be entered another way
- **Gaps go by dates, so one that moved needs a stop.** If the firm postpones a visit and sends the
  traveler home, settle it as two trips. The message only suggests a stop, but a personal stop at
  home would make those tickets a detour, and cap them at the direct fare.
- **A night on business with both friends and a room stops the whole settlement.** Take the night
  off the list, mark the room personal, or enter it as a cancellation.

## What's proved
The proofs are about `settle`. They begin at the `Trip` that it's given, and end at the `Settlement`
that it returns. They take the input's word for what was business, who caused a change or moved a
stop, which visit a stop resumes, which nights were with friends, where a ticket led and what it
cost.

`settle` never panics. It refuses every trip that has one of the mistakes in
[When a trip is refused](#when-a-trip-is-refused), other than the last. It settles any other trip,
unless a price is missing or it's called too large to add up.

### Of every trip that's settled
These are the claims on `settle`, in [src/settlement.stet](src/settlement.stet).
- Each date from the first real stop to the last is listed once, and so is each date of an approved
  stop. No other date is, and each has a true label. A day with no business stop earns no allowance.
- Every night away is in a real stop, or is an approved gap night. Any room for a gap night was
  marked personal.
- Every personal stop and every added, moved, resumed or dropped visit is listed as a change, and
  nothing else is.
- Meals and nights are paid exactly as [Meals](#meals) and [Nights](#nights) say. So no night gets
  two lodging allowances, and no meal is deducted twice. Every provided meal is on a listed date.
- A day is split exactly as [A day that a detour splits](#a-day-that-a-detour-splits) says. Its
  meals are paid just on its last date, less each meal that was provided on any of its dates.
- A leg has just the business tickets that lead to its stops. It's held, capped and repaid exactly
  as [Fares](#fares) says, so a quote never changes the plan's price for a gap.
- Every other receipt is repaid in full or not at all, as
  [Expenses and cancellations](#expenses-and-cancellations) says, with a reason that's true of it.
  So every cancellation that the employer caused is repaid in full, whether or not it states a
  purpose.
- Each receipt is named on exactly one line, so none is repaid twice or dropped.
- The total is the sum of its lines, and is no more than the business-only total. The balance is
  exactly the total's difference from the advance.

### Of visits that moved
These two theorems, and the comparisons below, are in [src/proved.stet](src/proved.stet).
- If every stop that's listed as moved or resumed says `employer` or `third_party`, no day is split
  and no fare, room or flat sum is held. A resumed stop may also name nobody, if it's within its
  visit's approved dates.
- A visit that covers no more dates than were approved loses no day's meals to a detour between its
  parts.

### That detours cost the employer nothing
These compare a settled trip with another that has the same allowances. In them, a flat sum counts
as a room. The other trip is priced by the same code, but without the checks on its input, so it
isn't refused for the gap that a detour leaves when it's taken out. It gets a total unless a price
is missing or it's called too large to add up.

**Against the same dates without the personal stops,** a trip pays no more for meals, and the same
for rooms, expenses and cancellations.
- The other trip may drop what was bought on a detour, but not all of it. It keeps each cancellation
  that the employer caused. Unless they're marked personal, it also keeps every other cancellation,
  and every expense on a day with business, even one that was for the detour. Room rates and nights
  with friends on business are the same on both trips.
- If the other trip paid the direct fare in place of the tickets of each detour and held leg, it
  costs at least as much in all. Unless a day was split, it costs exactly the business-only total.

**Against the approved trip,** putting in personal stops never raises what's paid for meals and
rooms. Nor does it raise the total, unless expenses, cancellations or the cost of going direct rose.
This is proved only where all of these hold:
- The trip makes just the approved visits, in order, each in its city and for as long in all. None
  is added, dropped or cut short.
- Only a personal stop breaks a visit, or parts two that shared a day.
- Each stop that moved says `employee`, though a visit that moved in one piece may name nobody.
- The meals that would have been provided still are, including a room's breakfast.
- No room is dearer than on the approved trip, except where the employee moved the stop and the
  approved trip paid its room rate.
- Each night with friends was with friends on the approved trip too, or in a room that earned at
  least the flat sum. Where the employee moved the stop, a room that cost the room rate will do.

**If each stop that such a trip moved says `employee`,** the total is no higher than the approved
trip's, however dear its detours, its quotes and the tickets on its held legs are. This is proved
only where these hold too:
- The approved trip paid the plan's price for each gap that has one. For each other leg between two
  cities, the plan lists a fare on that leg's date, and the approved trip paid it. Between two
  visits, that date is the day on which the first ends.
- Expenses and cancellations cost no more than they would have. Nor does a direct leg from a visit
  that didn't move, even if it leads to one that did, or from home to a visit that didn't move.

## What's only tested or checked
- Reading and writing JSON, the statement, the messages and the exit codes are only tested. On
  generated trips, the statement's lines add up to the total, name each receipt once, and show each
  flat sum that's paid. That flat sums change nothing for a trip that lists no night is tested too.
- Sums are checked for overflow on every call. That a trip is called too large only when a total
  doesn't fit is only tested, and so are which mistake a refusal names and that the changes are
  listed once each, in order.
- Each leg and both totals are also compared with a plain model, on generated trips that have
  hundredths, several fares for each route, visits out of their approved order, moved and resumed
  stops, priced gaps, and nights with friends. So is whether a trip is refused, and which night,
  stops, receipt or date is named.
- That a traveler who only made room for personal stops loses none of the approved trip's allowances
  is only tested. [Limits](#limits) gives the three exceptions: a held night's flat sum, a split day
  whose last date already earns meals, and a move that closes an approved gap.
- Time isn't proved. It grows with the square of a trip's length, and scripts settle ten-year trips.

## Find your way in the code
Run `stet prove` for the proofs, and `stet test --scripts` for the tests.

| To see | Read |
|-|-|
| How a trip is settled | src/settlement.stet, and then days.stet, nights.stet, legs.stet and extras.stet beside it. |
| Why a trip is refused | `Trip.check` in src/trips.stet, which calls each check in order. |
| What's proved | The claims on `settle`, with their terms in src/promises.stet, and the theorems in src/proved.stet. |
| Examples of each rule | The src/*.tests files, which are named by subject and share src/samples.tests. |
| Tests on generated trips | src/model/, which has the plain model, and src/generated/, which tries one kind of trip in each file. |
| The built program at work | The scripts in test/. |
