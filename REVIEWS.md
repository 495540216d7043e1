# Reviews

Each review describes the commit that it names. Since then, bugs 1 to 4 and the gap "Five days of
work can earn one day's meals" have been fixed. The owner kept bug 5 and the other gaps as limits.

## 2027-01-09, of commit 84a18e0

**Tried,** all through the built command. The 30 given cases pass. On 5,000 random trips with moves,
resumed visits, split days, ties and nights with friends, the total matched a separate model of
README.md. About 50 odd or broken inputs (repeated keys, nulls, misspelled fields, huge amounts, bad
dates, control characters, cut files) were each refused or read rightly. A ten-year trip of 1,200
stops took 0.1 s, and a stop that runs to the year 9999 took 7 s. Detours in and beside an approved
gap turned up the three bugs below. I found none in the nights with friends.

### Bugs
All three use examples/allowances.json, and exit with 0. They start from this trip, which has an
approved weekend at home. As it stands, the employer rightly pays 530.00.

```json
{"home": "London", "advance": 0,
 "approved": {
  "stops": [
   {"id": "a", "city": "Leeds", "arrive": "2027-03-03", "leave": "2027-03-05", "purpose": "business"},
   {"id": "b", "city": "York", "arrive": "2027-03-08", "leave": "2027-03-10", "purpose": "business"}],
  "fares": [
   {"date": "2027-03-03", "from": "London", "to": "Leeds", "amount": 60},
   {"date": "2027-03-05", "from": "Leeds", "to": "London", "amount": 60},
   {"date": "2027-03-08", "from": "London", "to": "York", "amount": 70},
   {"date": "2027-03-10", "from": "York", "to": "London", "amount": 70}]},
 "actual": [
  {"id": "a", "city": "Leeds", "arrive": "2027-03-03", "leave": "2027-03-05", "purpose": "business"},
  {"id": "b", "city": "York", "arrive": "2027-03-08", "leave": "2027-03-10", "purpose": "business"}],
 "fare_quotes": [{"date": "2027-03-05", "from": "Leeds", "to": "York", "amount": 15}],
 "receipts": [
  {"id": "T1", "amount": 60, "type": "fare", "to": "a"},
  {"id": "T2", "amount": 60, "type": "fare", "to": "home"},
  {"id": "T3", "amount": 70, "type": "fare", "to": "b"},
  {"id": "T4", "amount": 70, "type": "fare", "to": "home"}]}
```

**1. A ticket home for an approved weekend is settled with the trip's last leg, so a detour can
escape its cap, or a business ticket go unpaid.** README.md accepts a weekend at home, and gives
`home` as the `to` of a fare that leads there.
- *Input:* the traveler goes home by way of Paris. Between `a` and `b`, add the personal stop `f` in
  Paris, 5–7 March, and a fare of 150 to `f`. T2, now from Paris to home, costs 400.
  - *Right:* at most 530.00. SPEC.md says "A personal detour never increases what the employer pays",
    as do rules 3, 7 and 10 in NOTES.md.
  - *Got:* **815.00**, which it also calls the business-only total. The ticket from Paris is repaid
    in full, on the line `2027-03-10  York to London  470.00  T2 + T4`.
- *Input:* the traveler stays on at the end instead. After `b`, add a personal stop in York,
  10–11 March. No ticket changes.
  - *Right:* 530.00, since each ticket is an approved one at its approved price.
  - *Got:* **470.00**, with `T2 + T4 via York cost 130.00, capped at the direct fare of 70.00`. The
    ticket of 5 March is lost to a detour on the 10th. It's lost too if the last leg is held.

**2. A personal stop in an approved weekend at home costs the traveler that weekend's approved
fares.**
- *Input:* the traveler stays one more night in Leeds, and then goes home as planned. Between `a`
  and `b`, add a personal stop in Leeds, 5–6 March. To keep clear of bug 1, give T2 `"to": "b"`.
- *Right:* 530.00. SPEC.md caps a detour "at the cost of the business-only trip". Without the
  personal stop, the program itself pays these same four tickets in full, and gives 530.00 as that
  cost.
- *Got:* **415.00**, with `T2 + T3 via Leeds cost 130.00, capped at the direct fare of 15.00`. That
  journey from Leeds to York was neither approved nor made. Without the quote, the trip is refused
  until one is added. With T2 left as `"to": "home"`, it pays 475.00.

**3. A detour that fills an approved gap can raise the total, though no visit moved.** This one is
small.
- *Input:* the plan goes straight on. In place of its two middle fares, it has Leeds to York on
  8 March for 15. The quote for 5 March is 50. Made as approved, with one ticket of 15 to `b` in
  place of T2 and T3, the trip costs 415.00. Now add a personal stop in Whitby, 5–8 March, with
  tickets of 30 to it and 30 on to `b` in place of that one.
- *Right:* 415.00, by rules 7 and 10. Neither of rule 10's two limits applies, as this leg is neither
  direct nor held. NOTES.md's finer rule on the nearest fare does give the program's answer, so the
  owner may prefer to make this a third limit.
- *Got:* **450.00**, with the detour `capped at the direct fare of 50.00`.

### Known gaps, for the owner to decide
README.md or NOTES.md names each of these. I tried each, and it can cost someone money.

The employer pays more:
- **A move that loses a meal.** Two rooms approved with breakfast and moved by the employee to rooms
  without: 450.00 against 434.00. README.md says so, but rules 7 and 10 don't give it as a limit.
- **A field left out.** Against 450.00 as approved, a moved visit with no `moved_by` paid 530.00, and
  one carried on with no `resumes` paid 500.00.
- **Rule 10's two limits.** A visit brought forward into an approved gap, and a held leg with a
  nearer quote, each paid 450.00 against 415.00.
- **A detour left out within an approved gap.** Its 550.00 of tickets were repaid for a 15.00 leg.
- **A detour's costs that aren't marked personal.** An expense with no `purpose`, on the day that the
  detour begins, is repaid. So is its unused ticket, if a third party canceled it and it says
  `business`.
- **A flat sum above `lodging`,** such as 300 typed for 30, is paid in full.

The traveler gets less:
- **The cap on a flat sum** (open question 2) also cuts a night that was always to be with friends.
  With a `room_rate` of 0, two such nights earn 60.00 as approved, and nothing once the employee
  moves the visit. The ticket has no such cap.
- **A night with both friends and a room** (open question 1) stops the whole settlement. The ticket
  lists no such refusal.
- **A visit that the firm moved, with no `moved_by`,** splits a day if a personal stop fills the
  wait: 130.00 for meals, against 180.00 when it says `employer`.
- **A split day whose last date has another visit** earns nothing: 130.00 against 170.00.
- **Someone called back from a weekend to the city that they left** gets none of the fare back, as
  that detour's direct fare is nothing.

## 2027-01-09, second review, of commit 0eb6369

**Tried,** where the first review didn't look:
- **The library,** from a separate project, with trips built in code and read from JSON. Trips,
  allowances and settlements all came back equal from their JSON.
- **4,000 random trips that only make room,** with dear new fares and rooms, each against the trip as
  approved. Half could have approved gaps. The plans dated each fare on its leg's date and had no
  ticket home in mid-trip, which keeps clear of bugs 1 to 3. None cost the employer more. 348 paid
  the traveler less, and each of those had bug 5 or the tie of fares below.
- **The same trips with mixed movers, meals and other receipts.** The statement and the JSON were
  byte for byte those of the program before nights with friends, as the ticket requires. The
  statement's lines added up. Shuffling the lists, repeating meals and quotes, and shifting the dates
  over a new year or a leap day changed no total.
- **Files and sizes.** Links, pipes, odd names, a byte-order mark, UTF-16, a doubled file, its own
  output as input and a full disk were each handled rightly. A year's trip with 200,000 quotes took
  about 1 s, as did a year mistyped as 0027.

I found two small bugs, numbered on from the first review's, and another way into bug 2. Bugs 1 to 3
are still open.

### Bugs
Each trip has `"home": "London"` and `"advance": 0`, uses examples/allowances.json, and exits with 0.

**2, again. The weekend's fares are also lost when there's no personal stop in the weekend.** It's
enough that the employee moved the visit before it.
- *Input:* the first review's trip, with T2 `"to": "b"`. Add a personal stop in Leeds on 3–4 March,
  before `a`. Move `a` to 4–6 March, with `"moved_by": "employee"`. No ticket changes.
- *Right:* 530.00, since each ticket is an approved one at its approved price.
- *Got:* **415.00**, with `T2 + T3 cost 130.00, capped at the direct fare of 15.00 for 2027-03-05`.
  If both visits are in Leeds, and all four fares are 60, no quote is asked for, and the weekend's
  tickets are capped at 0.00. That pays 420.00 against 540.00.

**4. A room for which nothing is repaid still has its breakfast deducted.** So handing in the
receipt leaves the traveler worse off.
- *Input:* a night that was approved at no cost is moved, and the traveler pays for a hotel.
  ```json
  {"home": "London", "advance": 0,
   "approved": {
    "stops": [{"id": "a", "city": "Leeds", "arrive": "2027-03-03", "leave": "2027-03-04", "purpose": "business", "room_rate": 0}],
    "fares": [
     {"date": "2027-03-03", "from": "London", "to": "Leeds", "amount": 60},
     {"date": "2027-03-04", "from": "Leeds", "to": "London", "amount": 60}]},
   "actual": [
    {"id": "f", "city": "Leeds", "arrive": "2027-03-03", "leave": "2027-03-04", "purpose": "personal"},
    {"id": "a", "city": "Leeds", "arrive": "2027-03-04", "leave": "2027-03-05", "purpose": "business", "moved_by": "employee"}],
   "receipts": [
    {"id": "T1", "amount": 60, "type": "fare", "to": "f"},
    {"id": "T2", "amount": 60, "type": "fare", "to": "home"},
    {"id": "H1", "amount": 90, "type": "lodging", "night": "2027-03-04", "includes_breakfast": true}]}
  ```
- *Right:* 220.00, which the program pays if H1 is left out or marked personal. The traveler bought
  that breakfast, and README.md and NOTES.md deduct a room's breakfast only if the room is repaid.
- *Got:* **212.00**. The room's line pays 0.00, and the next day is `less 8.00 for a provided
  breakfast`. The same happens with no move, in a city whose `lodging` is 0.

**5. A traveler who only made room loses a day's meals, if the move closes an approved gap.**
- *Input:* Leeds is approved for 3–5 March and York for 6–8 March, with a night train between. The
  plan has London to Leeds on the 3rd for 60, Leeds to York on the 5th for 15, and York to London on
  the 8th for 70. There are no receipts, and as approved it pays 270.00. Add a personal stop in Leeds
  on 3–4 March, and move the Leeds visit to 4–6 March, with `"moved_by": "employee"`.
- *Right:* 270.00, by README.md, which says that such a traveler "loses none of the approved trip's
  allowances". Neither of its two exceptions applies, as there's no flat sum and no day is split.
- *Got:* **220.00**, since both visits now use the 6th. That's fair for five dates of work, so the
  owner may prefer to make it a third exception.

### More known gaps, for the owner to decide
README.md or NOTES.md gives each of these answers, and the first review didn't list them.

The traveler gets less:
- **Five days of work can earn one day's meals.** Leeds is approved for 1–5 March. The traveler works
  on each of those dates, and spends each night with family in Whitby, entered as a personal stop.
  If each resumed part says `employee`, all five dates count as one split day, and earn 50.00. With
  no `moved_by` they earn 250.00, as approved. One such night costs 50.00. Should a day be split
  when both stops stay within their approved dates?
- **The firm postpones a visit and sends the traveler home.** The trip is refused, with "extend a
  stop or add one". Adding a personal stop at home then repays 15.00 of 130.00 in tickets. README.md
  says to settle it as two trips, but the message doesn't.
- **The firm calls off the only visit,** after the traveler went there early for a family weekend.
  The two approved tickets, of 120.00 in all, were used, so they aren't cancellations, and earn 0.00.
- **A tie of fares.** The plan has York to Leeds twice on one date, for 45 and later for 15. A
  personal stop in York on the first of those legs caps its approved 45.00 ticket at 15.00.
- **A business expense on the day before the trip,** such as a 40.00 records fee, isn't repaid.

The employer pays more:
- **A weekend before an added visit.** An added visit can't say `moved_by`, so no day is split and
  no fare is held. With York added after Leeds, the trip costs 325.00. With a weekend between them,
  and the ticket home at 120 in place of 70, it costs 425.00, which is also called the business-only
  total. SPEC.md's own story has both an added visit and a family weekend.
- **One ticket entered under two ids,** on a direct leg, is repaid twice: 120.00 for a 60.00 fare.
