#!/bin/sh
# Adds the library to a new project, as its users would, and settles the example trip from there.
set -eu

library=$(dirname "$0")/..
stet new . tool empty
stet add "$library" firm/travel_advance
cp "$library/examples/allowances.json" "$library/examples/trip.json" src

cat > src/main.stet <<'END'
import json
import firm/travel_advance { Allowances, Balance, Trip, settle }

const example_allowances: [u8] = embed "allowances.json"
const example_trip: [u8] = embed "trip.json"

fn balance_for(trip_json: [u8], allowances: Allowances) -> Balance {
  settle(json.decode_strict<Trip>(trip_json), allowances).balance
}

fn main() {
  balance = balance_for(example_trip, json.decode_strict<Allowances>(example_allowances))
  Console.print("{balance.owed_by} {balance.amount}")
}
END

stet build --dev -o caller
test "$(./caller)" = "employer 39.70"
