// turnaround [--json] TARIFF VISIT
import cli
import io
import json { Json }
import system
import turnaround { Tariff, Visit }

// Prints the invoice for one aircraft visit.
data Options {
  tariff: cli.File,  // the airport's tariff, in JSON
  visit: cli.File,   // the visit's records, in JSON
  json: Bool,        // print the invoice as JSON
}

Options is cli.Cli { tariff as "TARIFF", visit as "VISIT" }

data Failure { exit_code: u8, message: Text }

// Unknown names are refused, since a misspelled one would silently change the bill.
fn load<T: Json + Owned>(file: cli.File, what: Str) -> T {
  contents = io.read(file.path()) catch e { fail Failure { exit_code: 2, message: "{e}" } }
  json.decode_strict<T>(contents) catch e {
    fail Failure { exit_code: 1, message: "invalid {what}: {e}" }
  }
}

fn run(options: Options) {
  prices = load<Tariff>(options.tariff, "tariff")
  records = load<Visit>(options.visit, "visit")
  invoice = turnaround.bill(prices, records) catch e {
    fail Failure { exit_code: 1, message: "can't bill this visit: {e}" }
  }

  output = if options.json { turnaround.to_json(invoice) } else { turnaround.to_text(invoice) }
  io.with_stdout(add => add(output)) catch e {
    fail Failure { exit_code: 3, message: "the invoice is incomplete: {e}" }
  }
}

fn main() -> u8 {
  options = cli.read<Options>("turnaround") catch e { return cli.report(e) }
  run(options) catch failure {
    return io.report(failure.exit_code, "turnaround: {system.unquoted_line(failure.message)}")
  }

  0
}
