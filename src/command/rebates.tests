// The tariff's new-route rebates.
//
// The example has two, both named "New route TLL", for 2027-03-28 through 2027-10-30. The second
// takes 25% off the passenger charges.
import server/scenarios
import ../samples { tariff_json }
import ./driver { bill, quoted, refusal, tariff_with, total_of, visit_with, with_item }

// The example tariff, with a third rebate that's the same as the second unless it's told otherwise.
fn listed_again(
  name: Str = "New route TLL",
  first_day: Str = "2027-03-28",
  last_day: Str = "2027-10-30",
  percent: Int = 25,
) -> Text {
  again = """
    \{ "name": {quoted(name)}, "airline": "KL", "airport": "TLL", "applies_to": "passengers",
      "first_day": "{first_day}", "last_day": "{last_day}", "offer": \{ "percent": {percent} } }
    """
  with_item(tariff_json, "new_routes", again)
}

fn each_spelling() -> Text { each("New route TLL", "New route TLL ", "new-route tll") }

const overlap = `invalid tariff: "new_routes": two rebates overlap: `
  + "they have the same name, airline, airport and applies_to, and share a day"

test "a rebate can't end before it begins" with scenarios {
  expect bill(tariff_with("new_routes[0].last_day", `"2027-03-27"`))
    == refusal(`invalid tariff: "new_routes[0]": last_day can't be before first_day`)
}

test "a rebate's percent is from 0 to 100" with scenarios {
  expect bill(tariff_with("new_routes[1].offer.percent", each("-0.01", "100.01", "101")))
    == refusal(`invalid tariff: "new_routes[1].offer.percent": must be 0 to 100`)
}

test "a rebate that's listed twice for a day is refused, even if it's not earned" with scenarios {
  visit = visit_with("departure.airport", quoted(each("TLL", "RIX")))
  expect bill(listed_again(each_spelling()), visit) == refusal(overlap)

  (first_day, last_day) = each(("2027-10-30", "2028-03-25"), ("2026-10-25", "2027-03-28"))
  expect bill(listed_again(first_day: first_day, last_day: last_day, percent: 10), visit)
    == refusal(overlap)
}

test "a rebate may be listed again for the days before or after it" with scenarios {
  tariff = each(
    listed_again(first_day: "2026-10-25", last_day: "2027-03-27", percent: 10),
    listed_again(first_day: "2027-10-31", last_day: "2028-03-25", percent: 10),
    listed_again(each_spelling(), first_day: "2027-10-31", last_day: "2028-03-25"),
  )
  expect total_of(bill(tariff)) == "2,249.34"
}

test "a digit makes it another rebate, whose name is shown as written" with scenarios {
  outcome = bill(listed_again("New route TLL 2"))
  expect total_of(outcome) == "1,657.30"
  expect outcome.stdout.contains("New route TLL 2: 25%")
}
