// These tests run the real main on a simulated machine.
import server/scenarios { CommandResult, run_command, write_file }
import ./settlement { Settlement }

const example_allowances: [u8] = embed "../examples/allowances.json"
const example_trip: [u8] = embed "../examples/trip.json"
const example_statement: [u8] = embed "../examples/statement.txt"
const example_weekend: [u8] = embed "../examples/weekend.json"
const readme: [u8] = embed "../README.md"

fn with_example(scene: fn()) {
  files = [("rates", example_allowances), ("trip", example_trip)]
  scenarios.run(main, autostart: false, files: files, scene)
}

fn run_with_edit(before: Str, after: Str) -> CommandResult {
  write_file("edited", example_trip.replace(before, after))
  run_command("rates edited")
}

fn refused_with(message: Str) -> CommandResult {
  CommandResult { exit_code: 1, stderr: "settle: {message}\n" }
}

test "the example is settled" with scenarios {
  with_example(() => {
    expect run_command("rates trip") == CommandResult { stdout: example_statement.utf8_lossy() }
  })
}

test "README.md shows the example's statement" { expect readme.contains(example_statement) }

test "--json prints what the library returns" with scenarios {
  trip = json.decode<Trip>(example_trip)
  expected = settle(trip, json.decode<Allowances>(example_allowances))
  with_example(() => {
    printed = run_command("rates trip --json").stdout
    expect json.decode_strict<Settlement>(printed) == expected
    expect json.parse(printed).at("balance").at("owed_by").text() == "employer"
    expect printed.contains(`"amount": 39.70`)
  })
}

test "a mistake in the input exits with 1, and prints no settlement" with scenarios {
  with_example(() => {
    expect run_with_edit("46.00", "-46.00")
      == refused_with(`edited: "receipts[7].amount": must be at least 0`)
    expect run_with_edit(`"from": "York"`, `"from": "Hull"`)
      == refused_with("to cap a detour, add a fare quote from 'York' to 'London' for 2027-03-05")
    expect run_with_edit(`"city": "York"`, `"city": "Hull"`)
      == refused_with("the firm has no daily allowance for 'Hull'")
    expect run_with_edit(`"H2"`, `"H1"`) == refused_with("two receipts have the id 'H1'")
    expect run_with_edit("46.00", "92233720368547758.07")
      == refused_with("the amounts are too large to add up")
    expect run_with_edit("provided_meals", "provided_meal").exit_code == 1
  })
}

test "a mistake in an itinerary is refused, in words that name it" with scenarios {
  with_example(() => {
    expect run_with_edit(`"id": "family"`, `"id": "home"`)
      == refused_with("a stop can't have the id 'home', which stands for the way home")
    expect run_with_edit(`"id": "family"`, `"id": "brandt"`)
      == refused_with("two stops in one itinerary have the id 'brandt'")
    expect run_with_edit(`"leave": "2027-03-07"`, `"leave": "2027-03-04"`)
      == refused_with("stop 'family' ends before it begins")
    expect run_with_edit(`"arrive": "2027-03-05"`, `"arrive": "2027-03-04"`)
      == refused_with("stop 'family' begins before stop 'brandt' ends")
    expect run_with_edit(`"purpose": "business"`, `"purpose": "personal"`)
      == refused_with("stop 'okafor' is personal, but the approved trip is business only")
    expect run_with_edit(`"to": "family"`, `"to": "Whitby"`)
      == refused_with("receipt 'T3' is a fare to 'Whitby', which isn't on the actual itinerary")
  })
}

test "a trip that leaves something out exits with 1, and prints no settlement" with scenarios {
  with_example(() => {
    (before, after, named) = each(
      (
        `"arrive": "2027-03-05"`,
        `"arrive": "2027-03-06"`,
        "2027-03-05, between 'brandt' and 'family'",
      ),
      (`"employer"`, `"third_party"`, "receipt 'C1'"),
      (`"2027-03-05", "meal"`, `"2026-03-05", "meal"`, "2026-03-05"),
    )
    result = run_with_edit(before, after)
    expect result.exit_code == 1 and result.stdout == "" and result.stderr.contains(named)
  })
}

fn run_weekend_with(before: Str, after: Str) -> CommandResult {
  write_file("edited", example_weekend.replace(before, after))
  run_command("rates edited")
}

test "the example weekend costs the employer just the advance" with scenarios {
  with_example(() => {
    write_file("weekend", example_weekend)
    expect run_command("rates weekend").stdout.ends_with("  450.00\n\nNobody owes anything.\n")
  })
}

test "a field on the wrong stop is refused, in words that say what to put right" with scenarios {
  with_example(() => {
    expect run_weekend_with(`"room_rate": 90`, `"moved_by": "employer"`) == refused_with(
      "approved stop 'okafor' has 'moved_by', so put that on the actual stop or remove it"
    )
    expect run_weekend_with(`"moved_by": "employee"`, `"room_rate": 90`) == refused_with(
      "actual stop 'okafor-2' has 'room_rate', so put that on the approved stop or remove it"
    )
    expect run_weekend_with(`"resumes": "okafor", `, "") == refused_with(
      "stop 'okafor-2' is neither an approved visit that moved nor a resumed one, "
        + "so remove its 'moved_by'"
    )
    expect run_weekend_with(`"personal"`, `"personal", "resumes": "okafor"`)
      == refused_with("stop 'family' is personal, so remove its 'resumes' or mark it as business")
    expect run_weekend_with(`"business"}`, `"business", "resumes": "okafor"}`) == refused_with(
      "stop 'okafor' is an approved visit of its own, so remove its 'resumes' or give it a new id"
    )
    expect run_weekend_with(`"resumes": "okafor"`, `"resumes": "family"`) == refused_with(
      "stop 'okafor-2' resumes 'family', which isn't an approved visit that an earlier "
        + "business stop made in the same city, so correct or remove its 'resumes'"
    )
  })
}

test "so is a move that the employee can't make" with scenarios {
  with_example(() => {
    expect run_weekend_with(`"leave": "2027-03-09"`, `"leave": "2027-03-10"`) == refused_with(
      "the employee moved stop 'okafor-2', and visit 'okafor' has more nights in all than were "
        + "approved, so enter the extra nights as a separate stop"
    )

    approved = `"Leeds", "arrive": "2027-03-04", "leave": "2027-03-06"`
    expect run_weekend_with(approved, approved.replace("Leeds", "York")) == refused_with(
      "the employee moved stop 'okafor-2' outside its approved city of 'York', "
        + "so correct its city, or enter its nights as a separate stop with a new id"
    )
  })
}

fn run_with_friends_on(nights: Str) -> CommandResult {
  run_with_edit(`"receipts"`, `"nights_with_friends": ` + nights + `, "receipts"`)
}

test "a night with friends that can't be settled is refused, in words that say why" with scenarios {
  with_example(() => {
    expect run_with_friends_on(`["2027-03-07"]`) == refused_with(
      "the night of 2027-03-07 is listed as with friends, but no stop covers it, "
        + "so correct the date, take it off the list, or extend or add a stop"
    )
    expect run_with_friends_on(`["2027-03-03"]`) == refused_with(
      "receipt 'H1' is a room for the night of 2027-03-03, which is listed as with friends, "
        + "so take the night off the list, mark the room personal, or enter it as a cancellation"
    )
    expect run_with_friends_on("null").exit_code == 1

    // Here York's room is for a personal night.
    listed = example_trip.replace(`"receipts"`, `"nights_with_friends": ["2027-03-04"], "receipts"`)
    write_file("listed", listed.replace(`"night": "2027-03-04"`, `"night": "2027-03-06"`))
    expect run_command("rates listed") == refused_with(
      "the firm has no flat sum for a night with friends in 'York', "
        + "so add 'with_friends' to that city's allowances or take the night off the list"
    )
  })
}

test "a city can't have two allowances" with scenarios {
  with_example(() => {
    write_file("twice", example_allowances.replace("York", "Leeds"))
    result = run_command("twice trip")
    expect result.exit_code == 1 and result.stderr.starts_with("settle: twice: ")
  })
}

test "a missing file or operand exits with 2" with scenarios {
  with_example(() => {
    expect run_command("rates x")
      == CommandResult { exit_code: 2, stderr: "settle: \"x\": no such file or folder\n" }
    expect run_command("rates").exit_code == 2
  })
}

test "a damaged trip is settled or refused, and never panics" (
  position: u16,
  digit: Bool,
  byte: u8,
) {
  var input = copy example_trip
  input[Int(position) % input.size] = if digit { '0' + byte % 10 } else { byte }
  trip = json.decode_strict<Trip>(input) catch _ { return }
  settled = settle(trip, json.decode<Allowances>(example_allowances)) catch _ { return }
  expect settled.employer_pays <= settled.business_only_cost
}
