// Reopening the JSON of an invoice or a run. test/reopen.py does that from a released program.
import json
import server/scenarios
import ./bags { BagCounts }
import ./billing
import ./command/driver { bill, bill_run, tariff_with }
import ./invoice { Invoice }
import ./model { World }
import ./money { Euro }
import ./printing { audit, run_to_json, run_to_text, to_json, to_text }
import ./run_model { Month }
import ./runs { Run }
import ./samples {
  busy_visits, invoice_json, invoice_text, sample_tariff, sample_visit, visits_json,
}
import ./tariff { VolumeTerms }
import ./visit { Visit }

// What the library writes today.

test "the JSON holds the whole invoice" (world: World) {
  billed = world.invoice()
  expect json.decode_strict<Invoice>(to_json(billed)) == billed
}

test "the JSON holds the bags that a later flight pays for" {
  handled = each(BagCounts { arriving_later: 2 }, BagCounts { departing_later: 2 })
  billed = billing.bill_with_bags(sample_tariff(), sample_visit(), handled)
  expect json.decode_strict<Invoice>(to_json(billed)) == billed
}

test "the JSON holds the whole run" (month: Month, volume_rebate: VolumeTerms?) {
  run = month.run(volume_rebate)
  expect json.decode_strict<Run>(run_to_json(run)) == run
}

// What the command prints.

test "the JSON invoice reads back whole, but not once an amount has been changed" with scenarios {
  printed = bill(options: "--json").stdout
  expect json.parse(printed).at("total").decode<Euro>() == 2249.34
  expect json.decode_strict<Invoice>(printed) == billing.bill(sample_tariff(), sample_visit())

  // The arrival's noise charge, the rebate on passengers, and the total.
  amount = each("37.93", "-592.04", "2249.34")
  expect json.try_decode<Invoice>(printed.replace(amount, "1.00")) is none
}

test "the JSON run reads back whole" with scenarios {
  expect json.decode_strict<Run>(bill_run(options: "--json").stdout)
    == runs.bill(sample_tariff(), json.decode_strict<List<Visit>>(visits_json))
}

test "a volume rebate in JSON reads back, but not once its basis has been changed" with scenarios {
  offered = tariff_with("volume_rebate", `{"after_visits": 1, "per_visit": 150.00}`)
  outcome = bill_run(offered, json.encode(busy_visits()), "--json")
  expect outcome.exit_code == 0
  expect run_to_json(json.decode_strict<Run>(outcome.stdout)) == outcome.stdout

  changed = outcome.stdout.replace(`"per_visit": 150.00`, `"per_visit": 151.00`)
  expect json.try_decode<Run>(changed) is none
}

// What earlier versions wrote.

test "an earlier invoice still opens, even if its weight would now be refused" {
  too_light = invoice_json.replace(`"max_takeoff_kg": 73708`, `"max_takeoff_kg": 74`)
  earlier = json.decode_strict<Invoice>(too_light)
  expect to_text(earlier).contains("certified 74 kg")
}

// As the library wrote it before a weight or a passenger count had an upper limit.
const before_limits: Str = embed "saved/before_limits.json"

test "an earlier invoice or run still opens, even if it's too heavy and too full to be billed now" {
  earlier = json.decode_strict<Invoice>(before_limits)
  expect to_json(earlier) == before_limits
  expect audit(to_text(earlier)) == 94_232_354

  run = json.decode_strict<Run>("""
    \{ "statements": [\{ "airline": "KL", "runway": 775316.03, "passengers": 188900.95,
      "bags": 10.00, "parking": 25797.80, "rebates": -47701.24, "total": 942323.54,
      "invoices": [{before_limits}] }], "unmatched_bags": [], "total": 942323.54 }
    """)
  expect run_to_text(run).contains(to_text(earlier))
}

test "an earlier invoice without runway times still opens, and is printed as it was" {
  without_times = invoice_json.lines().filter(line => not line.contains("runway_time"))
  earlier = json.decode_strict<Invoice>(without_times.join("\n"))
  expect to_json(earlier).lines() == without_times
  expect to_text(earlier).lines() == invoice_text.lines()
    .filter(line => not line.contains("landed") and not line.contains("took off"))
}
