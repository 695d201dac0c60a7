// These tests run the real command on a simulated machine.
import json
import server/scenarios { CommandResult, run_command, write_file }
import ./invoice { Invoice }
import ./money
import ./runs { Run }
import ./samples {
  busy_visits, invoice_json, invoice_text, run_text, sample_tariff, sample_visit, second_visit,
  tariff_json, visit_json, visits_json,
}
import ./billing

fn with_tool(scene: fn()) {
  files = [("tariff.json", tariff_json), ("visit.json", visit_json)]
  scenarios.run(main, autostart: false, files: files.map(x => (x.0, x.1.bytes)), scene)
}

// Bills the sample after replacing some text in one of its files.
fn run_edited(file: Str, before: Str, after: Str) -> CommandResult {
  original = if file == "tariff.json" { tariff_json } else { visit_json }
  expect original.contains(before)
  write_file(file, original.replace(before, after))
  outcome = run_command("tariff.json visit.json")
  write_file(file, original)
  outcome
}

fn expect_invalid(what: Str, before: Str, after: Str, message: Str) {
  expect run_edited("{what}.json", before, after)
    == CommandResult { exit_code: 1, stderr: "turnaround: invalid {what}: {message}\n" }
}

fn expect_total(outcome: CommandResult, total: Str) {
  expect outcome.exit_code == 0
  expect outcome.stdout.words().last() == total
}

test "the sample's invoice" with scenarios {
  with_tool(() => {
    expect run_command("tariff.json visit.json") == CommandResult { stdout: invoice_text }
    expect run_command("--json tariff.json visit.json") == CommandResult { stdout: invoice_json }
  })
}

test "the JSON invoice reads back whole, but not once an amount has been changed" with scenarios {
  with_tool(() => {
    printed = run_command("--json tariff.json visit.json").stdout
    expect json.parse(printed).at("total").decode<money.Euro>() == 2249.34
    expect json.decode_strict<Invoice>(printed) == billing.bill(sample_tariff(), sample_visit())

    amount = each("37.93", "-592.04", "2249.34")
    expect json.try_decode<Invoice>(printed.replace(amount, "1.00")) is none
  })
}

test "a wrong command line or a missing file exits with 2" with scenarios {
  with_tool(() => {
    expect run_command("tariff.json").exit_code == 2
    expect run_command("tariff.json x")
      == CommandResult { exit_code: 2, stderr: "turnaround: \"x\": no such file or folder\n" }
  })
}

test "a rebate that makes no sense is refused" with scenarios {
  with_tool(() => {
    expect_invalid(
      "tariff",
      "2027-10-30",
      "2027-03-27",
      `"new_routes[0]": last_day can't be before first_day`,
    )
    expect_invalid(
      "tariff",
      ": 25 }",
      each(": -0.01 }", ": 100.01 }", ": 101 }"),
      `"new_routes[1].offer.percent": must be 0 to 100`,
    )
  })
}

// Bills the sample with its rebate on passengers listed again, for these days.
fn run_with_copy(
  percent: Int,
  first_day: Str,
  last_day: Str,
  name: Str = "New route TLL",
) -> CommandResult {
  again = """
    \{ "name": "{name}", "airline": "KL", "airport": "TLL", "applies_to": "passengers",
      "first_day": "{first_day}", "last_day": "{last_day}", "offer": \{ "percent": {percent} } }
    """
  run_edited("tariff.json", "\n  ]", ", {again}]")
}

fn each_spelling() -> Text { each("New route TLL", "New route TLL ", "new-route tll") }

test "a rebate that's listed twice for a day is refused, even if it's not earned" with scenarios {
  with_tool(() => {
    message = "two rebates overlap: they have the same name, airline, airport and applies_to, and share a day"
    refusal = CommandResult {
      exit_code: 1,
      stderr: "turnaround: invalid tariff: \"new_routes\": {message}\n",
    }

    write_file("visit.json", visit_json.replace("TLL", each("TLL", "RIX")))
    expect run_with_copy(25, "2027-03-28", "2027-10-30", each_spelling()) == refusal
    expect run_with_copy(10, "2027-10-30", "2028-03-25") == refusal
    expect run_with_copy(10, "2026-10-25", "2027-03-28") == refusal
  })
}

test "a rebate may be listed again for the days before or after it" with scenarios {
  with_tool(() => {
    expect_total(run_with_copy(10, "2027-10-31", "2028-03-25"), "2,249.34")
    expect_total(run_with_copy(10, "2026-10-25", "2027-03-27"), "2,249.34")
    expect_total(run_with_copy(25, "2027-10-31", "2028-03-25", each_spelling()), "2,249.34")
  })
}

test "a digit makes it another rebate, whose name is shown as written" with scenarios {
  with_tool(() => {
    outcome = run_with_copy(25, "2027-03-28", "2027-10-30", "New route TLL 2")
    expect_total(outcome, "1,657.30")
    expect outcome.stdout.contains("New route TLL 2: 25%")
  })
}

fn run_list(list_json: Str, options: Str = "--run") -> CommandResult {
  write_file("visits.json", list_json)
  run_command("{options} tariff.json visits.json")
}

fn refusal_with(messages: [Str]) -> CommandResult {
  CommandResult {
    exit_code: 1,
    stderr: messages.map(message => "turnaround: {message}\n").join(""),
  }
}

test "the sample run, printed and as JSON" with scenarios {
  with_tool(() => {
    expect run_list(visits_json) == CommandResult { stdout: run_text }

    printed = run_list(visits_json, "--json --run").stdout
    expect json.decode_strict<Run>(printed)
      == runs.bill(sample_tariff(), json.decode_strict<List<Visit>>(visits_json))

    compact = printed.words().list().join("")
    expect compact.starts_with(`{"statements":[{"airline":"HV",`)
    expect compact.contains(`{"airline":"KL","runway":778.39,"passengers":2464.15,"bags":7.25,`)
    expect compact.contains(`"parking":25.90,"rebates":-1029.10,"total":2246.59,"invoices":[{`)
    expect compact.ends_with(
      `"unmatched_bags":[{"reference":"2027-000412","tag":"0074310003"}],"total":5520.13}`
    )
  })
}

test "an empty run has no statements, and comes to 0.00" with scenarios {
  with_tool(() => {
    expect run_list("[]") == CommandResult { stdout: "No unmatched bags\n\nRun total  EUR 0.00\n" }
    expect run_list("[]", "--json --run").stdout.words().list().join("")
      == `{"statements":[],"unmatched_bags":[],"total":0.00}`
  })
}

test "a refused run gets a line for each visit at fault, and no statements" with scenarios {
  with_tool(() => {
    var third = Visit { ..second_visit(), reference: "2027-000414", stands: [] }
    third.aircraft.registration = "PH-HXB"
    visits: List<Visit> = [sample_visit(), second_visit(), third, sample_visit()]
    expect run_list(json.encode(visits), each("--run", "--json --run")) == refusal_with([
      "visit 1 (2027-000412): visit 4 has the same reference",
      "visit 3 (2027-000414): no stand is recorded",
      "visit 4 (2027-000412): visit 1 has the same reference",
    ])

    expect run_list(visits_json.replace("PH-HXA", "phbxa")) == refusal_with([
      "visit 1 (2027-000412): the aircraft is on visit 2 at the same time",
      "visit 2 (2027-000413): the aircraft is on visit 1 at the same time",
    ])
  })
}

test "a visit that's handed in twice is refused, however its registration is written"
    with scenarios {
  with_tool(() => {
    registration = each(`PH\u2011BXA`, `PH-BXA\t`, `PH-BXA\u00a0`, "ph.bxa")
    again = visit_json.replace("2027-000412", "2027-000412 ").replace("PH-BXA", registration)
    expect run_list("[{visit_json}, {again}]") == refusal_with([
      "visit 1 (2027-000412): the aircraft is on visit 2 at the same time",
      `visit 2 ("2027-000412 "): the aircraft is on visit 1 at the same time`,
    ])
  })
}

test "a later visit or another aircraft is billed, with its registration as written"
    with scenarios {
  with_tool(() => {
    (later, registration) = each((435m, "PH\u{2011}BXA"), (2h, "PH\u{2011}BXA2"))
    var second = second_visit(later)
    second.aircraft.registration = registration
    outcome = run_list(json.encode([sample_visit(), second]))
    expect_total(outcome, "5,517.78")
    expect outcome.stdout.count(registration) == 2  // in its row, and on its invoice
  })
}

test "a run stops at the first invalid value" with scenarios {
  with_tool(() => {
    expect run_list(visits_json.replace("73708", "74"))
      == refusal_with([`invalid visits: "[0].aircraft.max_takeoff_kg": must be at least 600`])
    expect run_list(visits_json.replace("73708", "73708000"))
      == refusal_with([`invalid visits: "[0].aircraft.max_takeoff_kg": must be at most 700000`])
    expect run_list(visit_json) == refusal_with(["invalid visits: must be a list"])
    expect run_list("[") == refusal_with(["invalid visits: must be JSON, but ends too soon"])
  })
}

test "the tariff may give the bags' window, in whole minutes from 0" with scenarios {
  with_tool(() => {
    field = `3.20, "bag_window_minutes":`
    expect_invalid("tariff", "3.20", "{field} -1", `"bag_window_minutes": can't be negative`)
    expect_invalid("tariff", "3.20", "{field} 0.5", `"bag_window_minutes": must be a whole number`)

    write_file("tariff.json", tariff_json.replace("3.20", "{field} 0"))
    expect_total(run_list(visits_json), "5,522.88")
    expect run_command("tariff.json visit.json") == CommandResult { stdout: invoice_text }
  })
}

fn offer_volume_rebate(terms: Str) {
  write_file("tariff.json", tariff_json.replace("3.20", `3.20, "volume_rebate": ` + terms))
}

test "a volume rebate needs a whole number of visits from 0, and a price" with scenarios {
  with_tool(() => {
    (terms, field, message) = each(
      (`{"after_visits": -1, "per_visit": 150}`, ".after_visits", "can't be negative"),
      (`{"after_visits": 1.5, "per_visit": 150}`, ".after_visits", "must be a whole number"),
      (`{"per_visit": 150}`, ".after_visits", "is needed"),
      (`{"after_visits": 1, "per_visit": -0.01}`, ".per_visit", "can't be negative"),
      (
        `{"after_visits": 1, "per_visit": 0.005}`,
        ".per_visit",
        "must have at most 2 digits after the point",
      ),
      (`{"after_visits": 1}`, ".per_visit", "is needed"),
      (
        `{"after_visits": 1, "per_visit": 150, "airline": "KL"}`,
        "",
        "line 27: the name at column 80 isn't allowed here",
      ),
      ("[1, 150]", "", "must be an object"),
      ("null", "", "is null"),
    )
    offer_volume_rebate(terms)
    refusal = refusal_with(["invalid tariff: \"volume_rebate{field}\": {message}"])
    expect run_list(visits_json) == refusal
    expect run_command("tariff.json visit.json") == refusal
  })
}

test "a visit that's billed outside a run earns no volume rebate" with scenarios {
  with_tool(() => {
    offer_volume_rebate(`{"after_visits": 0, "per_visit": 150.00}`)
    expect run_command("tariff.json visit.json") == CommandResult { stdout: invoice_text }
    expect run_command("--json tariff.json visit.json") == CommandResult { stdout: invoice_json }
  })
}

fn run_with_volume_rebate(after_visits: Int, per_visit: Str, options: Str = "--run") -> Text {
  offer_volume_rebate("\{\"after_visits\": {after_visits}, \"per_visit\": {per_visit}}")
  outcome = run_list(json.encode(busy_visits()), options)
  expect outcome.exit_code == 0
  outcome.stdout
}

test "a volume rebate is printed with its basis, between Rebates and Total" with scenarios {
  with_tool(() => {
    limit = "with 2 limited to the runway charges left (682.66 in all)"
    (after_visits, per_visit, rebate, total, run_total) = each(
      (1, "150.00", "2 visits x 150.00 -300.00", "6,428.02", "9,696.46"),
      (2, "150.00", "1 visit x 150.00 -150.00", "6,578.02", "9,846.46"),
      (1, "0.00", "2 visits x 0.00 0.00", "6,728.02", "9,996.46"),
      (1, "1000", "2 visits x 1,000.00, {limit} -682.66", "6,045.36", "9,313.80"),
    )
    printed = run_with_volume_rebate(after_visits, per_visit)
    rows = printed.lines().map(line => line.words().list().join(" ")).join("\n")
    expect rows.contains("\nRebates -3,087.30\nVolume rebate {rebate}\nTotal {total}\n")
    expect rows.count("Volume rebate") == 1
    expect rows.ends_with("Run total EUR {run_total}")
  })
}

test "a statement that earns no volume rebate is the same to the byte" with scenarios {
  with_tool(() => {
    options = each("--run", "--json --run")
    without = run_list(json.encode(busy_visits()), options).stdout
    expect run_with_volume_rebate(3, "150.00", options) == without

    (through_hv, some(_)) = without.cut_text("KL") else panic("KL's statement follows HV's")
    expect run_with_volume_rebate(1, "150.00", options).starts_with(through_hv)
  })
}

test "a volume rebate in JSON reads back, but not once its basis has been changed" with scenarios {
  with_tool(() => {
    printed = run_with_volume_rebate(1, "150.00", "--json --run")
    expect printed.words()
      .list()
      .join("")
      .contains(
        `"rebates":-3087.30,"volume_rebate":{"visits":2,"per_visit":150.00,`
          + `"limited_visits":0,"limited_to":0.00,"amount":-300.00},"total":6428.02,`
      )
    expect turnaround.run_to_json(json.decode_strict<Run>(printed)) == printed
    expect json.try_decode<Run>(printed.replace("150.00", "151.00")) is none
  })
}
