#!/bin/sh
# Runs the built program, $PROGRAM, in an empty folder.
set -eu

cat > allowances.json <<'END'
{"Leeds": {"lodging": 100, "breakfast": 8, "lunch": 12, "dinner": 25, "incidentals": 5}}
END

cat > trip.json <<'END'
{"home": "London", "advance": 200, "approved": {"stops": []}, "actual": [
  {"id": "a", "city": "Leeds", "arrive": "2027-03-03", "leave": "2027-03-04", "purpose": "business"}
]}
END

"$PROGRAM" allowances.json trip.json > out
test "$(tail -n 1 out)" = "The employee owes the employer 100.00."

code=0
"$PROGRAM" allowances.json allowances.json > out 2> err || code=$?
test "$code" = 1
test ! -s out
grep -q '^settle: allowances.json: ' err

# Output that can't be written isn't reported as a success.
code=0
"$PROGRAM" allowances.json trip.json > /dev/full 2> err || code=$?
test "$code" = 3
grep -q '^settle: the output is incomplete: ' err
