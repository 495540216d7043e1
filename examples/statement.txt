Changes to the approved trip
  moved     okafor  Leeds, 2027-03-03 to 2027-03-04 (approved: Leeds, 2027-03-03 to 2027-03-05)
  added     brandt  York, 2027-03-04 to 2027-03-05
  personal  family  Whitby, 2027-03-05 to 2027-03-07

Days
  2027-03-03  Leeds  50.00  meals and incidentals of 50.00
                     92.00  room H1
  2027-03-04  York   34.00  meals and incidentals of 40.00, less 6.00 for a provided breakfast
                     80.00  room H2 cost 88.00, capped at the allowance
  2027-03-05  York   30.00  meals and incidentals of 40.00, less 10.00 for a provided lunch
  2027-03-06          0.00  a personal day
  2027-03-07          0.00  a personal day

Fares
  2027-03-03  London to Leeds  60.00  T1
  2027-03-04  Leeds to York    14.50  T2
  2027-03-05  York to London   72.00  T3 + T4 via Whitby cost 115.00, capped at the direct fare of 72.00

Other receipts
  H3   0.00  75.00 not repaid: that night wasn't spent on business
  C1  46.00  the employer caused the change
  E1  11.20  a business expense

Totals
  Business-only trip  489.70
  Employer pays       489.70
  Advance             450.00

The employer owes the employee 39.70.
