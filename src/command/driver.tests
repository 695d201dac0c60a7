// What the command's tests share. They run the real command on a simulated machine, on the files in
// examples/ with a field or two changed.
import json { Tree }
import server/scenarios { CommandResult, run_command }
import ../main
import ../samples { tariff_json, visit_json, visits_json }

// Runs the command in a folder that has just these files.
pub fn run_with_files(arguments: Str, files: [(Str, Str)]) -> CommandResult {
  var outcome = CommandResult {}
  scenarios.run(
    main.main,
    autostart: false,
    files: files.map(file => (file.0, file.1.bytes)),
    () => { outcome = run_command(arguments) },
  )

  outcome
}

pub fn bill(
  tariff: Str = tariff_json,
  visit: Str = visit_json,
  options: Str = "",
) -> CommandResult {
  run_with_files("{options} tariff.json visit.json", [
    ("tariff.json", tariff),
    ("visit.json", visit),
  ])
}

pub fn bill_run(
  tariff: Str = tariff_json,
  visits: Str = visits_json,
  options: Str = "",
) -> CommandResult {
  run_with_files("{options} --run tariff.json visits.json", [
    ("tariff.json", tariff),
    ("visits.json", visits),
  ])
}

// Adds or replaces one field. Its path is written as a refusal gives it, such as
// `stands[0].on_blocks`, and its value is JSON.
pub fn with_field(document: Str, path: Str, value: Str) -> Text {
  var tree = parse(document)
  expect tree.put_at(steps(path), parse(value))
  json.pretty(tree.json())
}

pub fn without_field(document: Str, path: Str) -> Text {
  var tree = parse(document)
  expect tree.remove_at(steps(path)) is not none
  json.pretty(tree.json())
}

// Adds an item to the end of the list at `path`.
pub fn with_item(document: Str, path: Str, item: Str) -> Text {
  var tree = parse(document)
  expect tree.push_at(steps(path), parse(item))
  json.pretty(tree.json())
}

pub fn tariff_with(path: Str, value: Str) -> Text { with_field(tariff_json, path, value) }
pub fn visit_with(path: Str, value: Str) -> Text { with_field(visit_json, path, value) }

pub fn quoted(text: Str) -> Text { json.encode(text) }

fn parse(text: Str) -> Tree { Tree.read_json(text) else panic("that's JSON") }

const separators = ascii_set(".[]")

fn steps(path: Str) -> List<Str> {
  path.split_in(separators).filter(step => not step.is_empty())
}

// How the command ends when it refuses its input, with a line for each reason.
pub fn refusal(reasons: Str) -> CommandResult {
  lines = reasons.lines().map(reason => "turnaround: {reason}\n")
  CommandResult { exit_code: 1, stderr: lines.join("") }
}

// The total that ends a printed invoice or run.
pub fn total_of(outcome: CommandResult) -> Text {
  expect outcome.exit_code == 0
  outcome.stdout.words().last() else panic("something was printed")
}

// What was printed, with one space between its columns and none around them.
pub fn rows_of(printed: Str) -> Text {
  printed.lines().map(line => line.words().list().join(" ")).join("\n")
}

// The text without any spaces or line breaks, for looking into JSON.
pub fn compact(written: Str) -> Text { written.words().list().join("") }
