// The command that drives the library. It reads two JSON files, and prints the settlement.
import cli
import io
import json { Json }
import system
import ./allowances { Allowances }
import ./settlement { settle }
import ./statement { statement }
import ./trips { Trip }

// Settles a travel advance, given the firm's allowances and a trip.
data Options {
  allowances: cli.File,
  trip: cli.File,
  json: Bool,  // print the settlement as JSON
}

Options is cli.Cli { allowances as "ALLOWANCES", trip as "TRIP" }

// Each case holds the message for the user.
type Failure = invalid_input(Text) | read_failed(Text) | write_failed(Text)

// Reading is strict, because a misspelled "purpose" would turn a personal cost into a business one.
fn load<T: Json + Owned>(file: cli.File) -> T {
  contents = io.read(file.path()) catch e { fail Failure.read_failed("{e}") }
  json.decode_strict<T>(contents) catch e { fail Failure.invalid_input("{file}: {e}") }
}

fn run(options: Options) {
  allowances = load<Allowances>(options.allowances)
  trip = load<Trip>(options.trip)
  settled = settle(trip, allowances) catch problem { fail Failure.invalid_input(problem.text()) }
  output = if options.json { "{json.pretty(json.encode(settled))}\n" } else { statement(settled) }
  io.with_stdout(add => add(output)) catch e {
    fail Failure.write_failed("the output is incomplete: {e.text()}")
  }
}

// Prints the message on standard error, with any control characters escaped, and returns the code.
fn report_error(exit_code: u8, message: Str) -> u8 {
  io.report(exit_code, "settle: {system.unquoted_line(message)}")
}

fn main() -> u8 {
  options = cli.read<Options>("settle") catch e { return cli.report(e) }
  run(options) catch failure {
    return match failure {
      :invalid_input(message) => report_error(1, message)
      :read_failed(message) => report_error(2, message)
      :write_failed(message) => report_error(3, message)
    }
  }

  0
}
