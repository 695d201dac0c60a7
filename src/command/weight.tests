// The aircraft's certified weight, and the minimums.
import server/scenarios
import ../samples { tariff_json }
import ./driver { bill, refusal, total_of, visit_with, without_field }

fn weighing(kilograms: Int) -> Text { visit_with("aircraft.max_takeoff_kg", "{kilograms}") }

test "a weight below 600 kg is refused, since it may be in tonnes" with scenarios {
  expect bill(visit: weighing(each(0, 74, 599)))
    == refusal(`invalid visit: "aircraft.max_takeoff_kg": must be at least 600`)
  expect total_of(bill(visit: weighing(600))) == "1,989.11"
}

test "a weight above 700,000 kg is refused, since it may be in grams" with scenarios {
  expect bill(visit: weighing(each(700_001, 73_708_000)))
    == refusal(`invalid visit: "aircraft.max_takeoff_kg": must be at most 700000`)
  expect total_of(bill(visit: weighing(700_000))) == "8,990.24"
}

test "the minimums and the rebates may be left out, and then there are none" with scenarios {
  var tariff: Text = tariff_json
  for field in [
    "minimum_tonnes", "arrival.minimum_charge", "departure.minimum_charge", "new_routes",
  ] {
    tariff = without_field(tariff, field)
  }

  printed = bill(tariff, weighing(600)).stdout
  expect printed.count(" 1 t x") == 3
  expect not printed.contains(each("Minimum", "Rebate"))
}
