// Runs: what they print, what refuses them, and the window for following a bag.
import json
import server/scenarios { CommandResult }
import ../samples { invoice_text, run_text, sample_visit, second_visit, visit_json, visits_json }
import ../visit { Visit }
import ./driver { bill, bill_run, compact, refusal, tariff_with, total_of, visit_with, with_field }

test "the sample run, printed and as JSON" with scenarios {
  expect bill_run() == CommandResult { stdout: run_text }

  written = compact(bill_run(options: "--json").stdout)
  expect written.starts_with(`{"statements":[{"airline":"HV",`)
  expect written.contains(`{"airline":"KL","runway":778.39,"passengers":2464.15,"bags":7.25,`)
  expect written.contains(`"parking":25.90,"rebates":-1029.10,"total":2246.59,"invoices":[{`)
  expect written.ends_with(
    `"unmatched_bags":[{"reference":"2027-000412","tag":"0074310003"}],"total":5520.13}`
  )
}

test "an empty run has no statements, and comes to 0.00" with scenarios {
  expect bill_run(visits: "[]")
    == CommandResult { stdout: "No unmatched bags\n\nRun total  EUR 0.00\n" }
  expect compact(bill_run(visits: "[]", options: "--json").stdout)
    == `{"statements":[],"unmatched_bags":[],"total":0.00}`
}

test "a run stops at the first invalid value" with scenarios {
  (kilograms, reason) = each(("74", "must be at least 600"), ("73708000", "must be at most 700000"))
  var visits: Text = visits_json
  for at in 0..2 {
    visits = with_field(visits, "[{at}].aircraft.max_takeoff_kg", kilograms)
  }

  expect bill_run(visits: visits)
    == refusal(`invalid visits: "[0].aircraft.max_takeoff_kg": ` + reason)
}

test "a run has to be a whole list" with scenarios {
  expect bill_run(visits: visit_json) == refusal("invalid visits: must be a list")
  expect bill_run(visits: "[") == refusal("invalid visits: must be JSON, but ends too soon")
}

test "a refused run gets a line for each visit at fault, and no statements" with scenarios {
  var third = Visit { ..second_visit(), reference: "2027-000414", stands: [] }
  third.aircraft.registration = "PH-HXB"
  visits: List<Visit> = [sample_visit(), second_visit(), third, sample_visit()]
  expect bill_run(visits: json.encode(visits), options: each("", "--json")) == refusal("""
    visit 1 (2027-000412): visit 4 has the same reference
    visit 3 (2027-000414): no stand is recorded
    visit 4 (2027-000412): visit 1 has the same reference
    """)

  expect bill_run(visits: with_field(visits_json, "[1].aircraft.registration", `"phbxa"`))
    == refusal("""
      visit 1 (2027-000412): the aircraft is on visit 2 at the same time
      visit 2 (2027-000413): the aircraft is on visit 1 at the same time
      """)
}

test "a visit that's handed in twice is refused, however its registration is written"
    with scenarios {
  // This is replaced as text, so that the escapes reach the command as they're written.
  registration = each(`PH\u2011BXA`, `PH-BXA\t`, `PH-BXA\u00a0`, "ph.bxa")
  again = visit_with("reference", `"2027-000412 "`).replace("PH-BXA", registration)
  expect bill_run(visits: "[{visit_json}, {again}]") == refusal("""
    visit 1 (2027-000412): the aircraft is on visit 2 at the same time
    visit 2 ("2027-000412 "): the aircraft is on visit 1 at the same time
    """)
}

test "a later visit or another aircraft is billed, with its registration as written"
    with scenarios {
  (later, registration) = each((435m, "PH\u{2011}BXA"), (2h, "PH\u{2011}BXA2"))
  var second = second_visit(later)
  second.aircraft.registration = registration
  outcome = bill_run(visits: json.encode([sample_visit(), second]))
  expect total_of(outcome) == "5,517.78"
  expect outcome.stdout.count(registration) == 2  // in its row, and on its invoice
}

test "the tariff may give the bags' window, in whole minutes from 0" with scenarios {
  no_window = tariff_with("bag_window_minutes", "0")
  expect total_of(bill_run(no_window)) == "5,522.88"
  expect bill(no_window) == CommandResult { stdout: invoice_text }

  (minutes, reason) = each(("-1", "can't be negative"), ("0.5", "must be a whole number"))
  expect bill(tariff_with("bag_window_minutes", minutes))
    == refusal(`invalid tariff: "bag_window_minutes": ` + reason)
}
