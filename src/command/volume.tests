// The volume rebate's terms in the tariff, and its line on a statement.
import json
import server/scenarios { CommandResult }
import ../samples { busy_visits, invoice_json, invoice_text, tariff_json }
import ./driver { bill, bill_run, compact, refusal, rows_of, tariff_with }

fn offering(after_visits: Int, per_visit: Str = "150.00") -> Text {
  tariff_with("volume_rebate", "\{\"after_visits\": {after_visits}, \"per_visit\": {per_visit}}")
}

// What's printed for three visits by KL and one by HV.
fn busy_run(tariff: Str, options: Str = "") -> Text {
  outcome = bill_run(tariff, json.encode(busy_visits()), options)
  expect outcome.exit_code == 0
  outcome.stdout
}

test "a volume rebate needs a whole number of visits from 0, and a price" with scenarios {
  (terms, field, reason) = each(
    (`{"after_visits": -1, "per_visit": 150}`, ".after_visits", "can't be negative"),
    (`{"after_visits": 1.5, "per_visit": 150}`, ".after_visits", "must be a whole number"),
    (`{"per_visit": 150}`, ".after_visits", "is needed"),
    (`{"after_visits": 1, "per_visit": -0.01}`, ".per_visit", "can't be negative"),
    (
      `{"after_visits": 1, "per_visit": 0.005}`,
      ".per_visit",
      "must have at most 2 digits after the point",
    ),
    (`{"after_visits": 1}`, ".per_visit", "is needed"),
    (
      `{"after_visits": 1, "per_visit": 150, "airline": "KL"}`,
      "",
      "line 1: the name at column 57 isn't allowed here",
    ),
    ("[1, 150]", "", "must be an object"),
    ("null", "", "is null"),
  )

  // The terms go first, just as they're written, since one refusal gives a line and a column.
  tariff = `{"volume_rebate": ` + terms + "," + tariff_json.trim_prefix(`{`)
  refused = refusal("invalid tariff: \"volume_rebate{field}\": {reason}")
  expect bill_run(tariff) == refused
  expect bill(tariff) == refused
}

test "a visit that's billed outside a run earns no volume rebate" with scenarios {
  expect bill(offering(0)) == CommandResult { stdout: invoice_text }
  expect bill(offering(0), options: "--json") == CommandResult { stdout: invoice_json }
}

test "a volume rebate is printed with its basis, between Rebates and Total" with scenarios {
  limit = "with 2 limited to the runway charges left (682.66 in all)"
  (after_visits, per_visit, rebate, total, run_total) = each(
    (1, "150.00", "2 visits x 150.00 -300.00", "6,428.02", "9,696.46"),
    (2, "150.00", "1 visit x 150.00 -150.00", "6,578.02", "9,846.46"),
    (1, "0.00", "2 visits x 0.00 0.00", "6,728.02", "9,996.46"),
    (1, "1000", "2 visits x 1,000.00, {limit} -682.66", "6,045.36", "9,313.80"),
  )
  rows = rows_of(busy_run(offering(after_visits, per_visit)))
  expect rows.contains("\nRebates -3,087.30\nVolume rebate {rebate}\nTotal {total}\n")
  expect rows.count("Volume rebate") == 1
  expect rows.ends_with("Run total EUR {run_total}")
}

test "a volume rebate in JSON has its basis, between rebates and total" with scenarios {
  expect compact(busy_run(offering(1), "--json")).contains(
    `"rebates":-3087.30,"volume_rebate":{"visits":2,"per_visit":150.00,`
      + `"limited_visits":0,"limited_to":0.00,"amount":-300.00},"total":6428.02,`
  )
}

test "a statement that earns no volume rebate is the same to the byte" with scenarios {
  options = each("", "--json")
  without = busy_run(tariff_json, options)
  expect busy_run(offering(3), options) == without

  (through_hv, some(_)) = without.cut_text("KL") else panic("KL's statement follows HV's")
  expect busy_run(offering(1), options).starts_with(through_hv)
}
