// How codes, tags and names may be written.
import server/scenarios
import ../samples { visit_json, visits_json }
import ./driver { bill, bill_run, quoted, refusal, tariff_with, visit_with, with_field }

test "a misspelled airport is refused, so that it can't miss its rebate" with scenarios {
  code = quoted(each("tll", "T1L", "TL ", "EETN"))
  reason = "must be an IATA airport code, such as OSL"
  expect bill(visit: visit_with("departure.airport", code))
    == refusal(`invalid visit: "departure.airport": ` + reason)
  expect bill(tariff_with("new_routes[0].airport", code))
    == refusal(`invalid tariff: "new_routes[0].airport": ` + reason)
}

test "a misspelled airline is refused, so that it can't miss its rebate" with scenarios {
  code = quoted(each("kl", "74"))
  reason = "must be an IATA airline code, such as KL"
  expect bill(visit: visit_with("airline", code)) == refusal(`invalid visit: "airline": ` + reason)
  expect bill(tariff_with("new_routes[0].airline", code))
    == refusal(`invalid tariff: "new_routes[0].airline": ` + reason)
}

test "an airline that's given twice is refused, and neither is chosen" with scenarios {
  twice = visit_json.replace(`"airline": "KL"`, `"airline": "KL", "airline": "BT"`)
  expect bill(visit: twice) == refusal(`invalid visit: "airline": appears twice`)
}

test "a tag's short form is refused, so that it can't count as a second bag" with scenarios {
  tag = quoted(each("KL310001", "  KL310001", "00KL310001"))
  expect bill(visit: visit_with("arrival.bag_scans[0].tag", tag))
    == refusal(`invalid visit: "arrival.bag_scans[0].tag": must be the tag's 10 digits`)
}

test "a blank name is refused" with scenarios {
  expect bill(visit: visit_with("aircraft.registration", `" "`))
    == refusal(`invalid visit: "aircraft.registration": can't be blank`)
}

test "a name can't forge a line of the invoice" with scenarios {
  printed = bill(visit: visit_with("arrival.number", `"KL1142\nTotal 0.00"`)).stdout
  expect printed.lines().count(line => line.starts_with("Total")) == 1
}

test "a reference can't forge a line of a run or of its refusal" with scenarios {
  forged = with_field(visits_json, "[0].reference", `"1\nRun total"`)
  expect bill_run(visits: forged).stdout.lines().count(line => line.starts_with("Run total")) == 1

  on_one_aircraft = with_field(forged, "[1].aircraft.registration", `"PH-BXA"`)
  expect bill_run(visits: on_one_aircraft).stderr.lines().size == 2
}
