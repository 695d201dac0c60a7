// turnaround [--json] TARIFF VISIT
// turnaround [--json] --run TARIFF VISITS
import cli
import io
import json { Json }
import system
import turnaround { Refused, Tariff, TooLarge, Visit }

// Prints the invoice for one aircraft visit, or each airline's statement for a run of them.
data Options {
  tariff: cli.File,  // the airport's tariff, in JSON
  visit: cli.File,   // the visit's records in JSON, or with --run a list of visits
  json: Bool,        // print JSON
  run: Bool,         // bill a list of visits together
}

Options is cli.Cli { tariff as "TARIFF", visit as "VISIT" }

data Failure { exit_code: u8, messages: List<Text> }

fn Failure.new(exit_code: u8, message: Str) -> Failure {
  Failure { exit_code, messages: [message] }
}

// Unknown names are refused, since a misspelled one would silently change the bill.
fn load<T: Json + Owned>(file: cli.File, what: Str) -> T {
  contents = io.read(file.path()) catch e { fail Failure(2, "{e}") }
  json.decode_strict<T>(contents) catch e { fail Failure(1, "invalid {what}: {explain(e)}") }
}

// Valid JSON is read at any size. Only the search for a syntax error's place has a limit.
fn explain(error: json.Error) -> Text {
  if error.cause is :too_large {
    return "must be JSON in UTF-8, but is malformed or cut short"
  }

  "{error}"
}

fn print(output: Str, what: Str) {
  io.with_stdout(add => add(output)) catch e { fail Failure(3, "the {what} is incomplete: {e}") }
}

fn print_invoice(prices: Tariff, options: Options) {
  records = load<Visit>(options.visit, "visit")
  invoice = turnaround.bill(prices, records) catch e {
    fail Failure(1, "can't bill this visit: {e}")
  }

  output = if options.json { turnaround.to_json(invoice) } else { turnaround.to_text(invoice) }
  print(output, "invoice")
}

fn print_run(prices: Tariff, options: Options) {
  visits = load<List<Visit>>(options.visit, "visits")
  run = turnaround.bill_run(prices, visits) catch e {
    fail match e {
      Refused(refused) => Failure { exit_code: 1, messages: refused.faults.map(fault => "{fault}") }
      TooLarge(too_large) => Failure(1, "can't bill this run: {too_large}")
    }
  }

  output = if options.json { turnaround.run_to_json(run) } else { turnaround.run_to_text(run) }
  print(output, "run")
}

fn carry_out(options: Options) {
  prices = load<Tariff>(options.tariff, "tariff")
  if options.run { print_run(prices, options) } else { print_invoice(prices, options) }
}

fn main() -> u8 {
  options = cli.read<Options>("turnaround") catch e { return cli.report(e) }
  carry_out(options) catch failure {
    for message in failure.messages { Log.line("turnaround: {system.unquoted_line(message)}") }
    return failure.exit_code
  }

  0
}
