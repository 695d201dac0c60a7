// These tests run the real command on a simulated machine.
import json
import server/scenarios { CommandResult, run_command, write_file }
import ./samples {
  busy_visits, invoice_json, invoice_text, run_text, sample_tariff, sample_visit, second_visit,
  tariff_json, visit_json, visits_json,
}

fn with_tool(scene: fn()) {
  files = [("tariff.json", tariff_json), ("visit.json", visit_json)]
  scenarios.run(main, autostart: false, files: files.map(x => (x.0, x.1.bytes)), scene)
}

test "the sample's invoice" with scenarios {
  with_tool(() => {
    expect run_command("tariff.json visit.json") == CommandResult { stdout: invoice_text }
    expect run_command("--json tariff.json visit.json") == CommandResult { stdout: invoice_json }
  })
}

test "a wrong command line or a missing file exits with 2" with scenarios {
  with_tool(() => {
    expect run_command("tariff.json").exit_code == 2
    expect run_command("tariff.json x")
      == CommandResult { exit_code: 2, stderr: "turnaround: \"x\": no such file or folder\n" }
  })
}

fn run_list(list_json: Str, options: Str = "--run") -> CommandResult {
  write_file("visits.json", list_json)
  run_command("{options} tariff.json visits.json")
}

fn refusal_with(messages: [Str]) -> CommandResult {
  CommandResult {
    exit_code: 1,
    stderr: messages.map(message => "turnaround: {message}\n").join(""),
  }
}

fn offer_volume_rebate(terms: Str) {
  write_file("tariff.json", tariff_json.replace("3.20", `3.20, "volume_rebate": ` + terms))
}

test "a volume rebate needs a whole number of visits from 0, and a price" with scenarios {
  with_tool(() => {
    (terms, field, message) = each(
      (`{"after_visits": -1, "per_visit": 150}`, ".after_visits", "can't be negative"),
      (`{"after_visits": 1.5, "per_visit": 150}`, ".after_visits", "must be a whole number"),
      (`{"per_visit": 150}`, ".after_visits", "is needed"),
      (`{"after_visits": 1, "per_visit": -0.01}`, ".per_visit", "can't be negative"),
      (
        `{"after_visits": 1, "per_visit": 0.005}`,
        ".per_visit",
        "must have at most 2 digits after the point",
      ),
      (`{"after_visits": 1}`, ".per_visit", "is needed"),
      (
        `{"after_visits": 1, "per_visit": 150, "airline": "KL"}`,
        "",
        "line 27: the name at column 80 isn't allowed here",
      ),
      ("[1, 150]", "", "must be an object"),
      ("null", "", "is null"),
    )
    offer_volume_rebate(terms)
    refusal = refusal_with(["invalid tariff: \"volume_rebate{field}\": {message}"])
    expect run_list(visits_json) == refusal
    expect run_command("tariff.json visit.json") == refusal
  })
}

test "a visit that's billed outside a run earns no volume rebate" with scenarios {
  with_tool(() => {
    offer_volume_rebate(`{"after_visits": 0, "per_visit": 150.00}`)
    expect run_command("tariff.json visit.json") == CommandResult { stdout: invoice_text }
    expect run_command("--json tariff.json visit.json") == CommandResult { stdout: invoice_json }
  })
}

fn run_with_volume_rebate(after_visits: Int, per_visit: Str, options: Str = "--run") -> Text {
  offer_volume_rebate("\{\"after_visits\": {after_visits}, \"per_visit\": {per_visit}}")
  outcome = run_list(json.encode(busy_visits()), options)
  expect outcome.exit_code == 0
  outcome.stdout
}

test "a volume rebate is printed with its basis, between Rebates and Total" with scenarios {
  with_tool(() => {
    limit = "with 2 limited to the runway charges left (682.66 in all)"
    (after_visits, per_visit, rebate, total, run_total) = each(
      (1, "150.00", "2 visits x 150.00 -300.00", "6,428.02", "9,696.46"),
      (2, "150.00", "1 visit x 150.00 -150.00", "6,578.02", "9,846.46"),
      (1, "0.00", "2 visits x 0.00 0.00", "6,728.02", "9,996.46"),
      (1, "1000", "2 visits x 1,000.00, {limit} -682.66", "6,045.36", "9,313.80"),
    )
    printed = run_with_volume_rebate(after_visits, per_visit)
    rows = printed.lines().map(line => line.words().list().join(" ")).join("\n")
    expect rows.contains("\nRebates -3,087.30\nVolume rebate {rebate}\nTotal {total}\n")
    expect rows.count("Volume rebate") == 1
    expect rows.ends_with("Run total EUR {run_total}")
  })
}

test "a statement that earns no volume rebate is the same to the byte" with scenarios {
  with_tool(() => {
    options = each("--run", "--json --run")
    without = run_list(json.encode(busy_visits()), options).stdout
    expect run_with_volume_rebate(3, "150.00", options) == without

    (through_hv, some(_)) = without.cut_text("KL") else panic("KL's statement follows HV's")
    expect run_with_volume_rebate(1, "150.00", options).starts_with(through_hv)
  })
}

test "a volume rebate in JSON has its basis, between rebates and total" with scenarios {
  with_tool(() => {
    printed = run_with_volume_rebate(1, "150.00", "--json --run")
    expect printed.words()
      .list()
      .join("")
      .contains(
        `"rebates":-3087.30,"volume_rebate":{"visits":2,"per_visit":150.00,`
          + `"limited_visits":0,"limited_to":0.00,"amount":-300.00},"total":6428.02,`
      )
  })
}
