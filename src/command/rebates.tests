// The tariff's new-route rebates.
//
// The example has two, both named "New route TLL", for 2027-03-28 through 2027-10-30. The second
// takes 25% off the passenger charges.
import server/scenarios
import ../samples { tariff_json }
import ./driver {
  bill, quoted, refusal, rows_of, tariff_with, total_of, visit_with, with_field, with_item,
}

// The example tariff, with a third rebate that's the same as the second unless it's told otherwise.
fn listed_again(
  name: Str = "New route TLL",
  first_day: Str = "2027-03-28",
  last_day: Str = "2027-10-30",
  percent: Int = 25,
) -> Text {
  again = """
    \{ "name": {quoted(name)}, "airline": "KL", "airport": "TLL", "applies_to": "passengers",
      "first_day": "{first_day}", "last_day": "{last_day}", "offer": \{ "percent": {percent} } }
    """
  with_item(tariff_json, "new_routes", again)
}

fn each_spelling() -> Text { each("New route TLL", "New route TLL ", "new-route tll") }

const overlap = `invalid tariff: "new_routes": two rebates overlap: `
  + "they have the same name, airline, airport and applies_to, and share a day"

test "each flight earns rebates by its own day, even on the night that the clocks go back"
    with scenarios {
  var visit = visit_with("arrival.airport", `"TLL"`)
  visit = with_field(visit, "arrival.runway_time", `"2027-10-30T23:30:00+02:00"`)
  visit = with_field(visit, "departure.runway_time", `"2027-10-31T06:00:00+01:00"`)
  visit = with_field(
    visit,
    "stands",
    """
      [\{ "stand": "D7",
        "on_blocks": "2027-10-30T23:40:00+02:00", "off_blocks": "2027-10-31T05:45:00+01:00" }]
      """,
  )

  outcome = bill(visit: visit)
  rows = rows_of(outcome.stdout)
  (arrival, some(rest)) = rows.cut_text("Departure") else panic("there are two flights")
  expect arrival.contains(" -341.33\n") and arrival.contains(" -24.00\n")
  expect arrival.contains("\nSubtotal 73.70\n")
  expect not rest.contains("Rebate") and rest.contains("\nSubtotal 2,813.51\n")
  expect rest.contains(" 51.80\nparked 425 min,")
  expect total_of(outcome) == "2,939.01"
}

test "the visit's airline earns the rebates, whatever its flights' numbers" with scenarios {
  partners_number = bill(visit: visit_with("departure.number", `"BT6953"`))
  expect partners_number.stdout.contains("BT6953 to TLL")
  expect total_of(partners_number) == "2,249.34"

  other_airline = bill(visit: visit_with("airline", `"BT"`))
  expect not other_airline.stdout.contains("Rebate")
  expect total_of(other_airline) == "3,278.44"
}

test "a rebate can't end before it begins" with scenarios {
  expect bill(tariff_with("new_routes[0].last_day", `"2027-03-27"`))
    == refusal(`invalid tariff: "new_routes[0]": last_day can't be before first_day`)
}

test "a rebate's percent is from 0 to 100" with scenarios {
  expect bill(tariff_with("new_routes[1].offer.percent", each("-0.01", "100.01", "101")))
    == refusal(`invalid tariff: "new_routes[1].offer.percent": must be 0 to 100`)
}

test "a rebate that's listed twice for a day is refused, even if it's not earned" with scenarios {
  visit = visit_with("departure.airport", quoted(each("TLL", "RIX")))
  expect bill(listed_again(each_spelling()), visit) == refusal(overlap)

  (first_day, last_day) = each(("2027-10-30", "2028-03-25"), ("2026-10-25", "2027-03-28"))
  expect bill(listed_again(first_day: first_day, last_day: last_day, percent: 10), visit)
    == refusal(overlap)
}

test "a rebate may be listed again for the days before or after it" with scenarios {
  tariff = each(
    listed_again(first_day: "2026-10-25", last_day: "2027-03-27", percent: 10),
    listed_again(first_day: "2027-10-31", last_day: "2028-03-25", percent: 10),
    listed_again(each_spelling(), first_day: "2027-10-31", last_day: "2028-03-25"),
  )
  expect total_of(bill(tariff)) == "2,249.34"
}

test "a digit makes it another rebate, whose name is shown as written" with scenarios {
  outcome = bill(listed_again("New route TLL 2"))
  expect total_of(outcome) == "1,657.30"
  expect outcome.stdout.contains("New route TLL 2: 25%")
}

// The example tariff, with its second rebate listed under each of these names.
fn named_twice(first: Str, second: Str) -> Text {
  with_field(listed_again(second), "new_routes[1].name", quoted(first))
}

test "a letter outside A to Z is left out of a name's match, and not taken for another"
    with scenarios {
  expect total_of(bill(named_twice("Malmö", "Malmo"))) == "1,657.30"
  expect bill(named_twice("Malmö", "Malm")) == refusal(overlap)
  expect bill(named_twice("Αθήνα", "Ρόδος")) == refusal(overlap)
}
