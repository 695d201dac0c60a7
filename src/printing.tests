// Checks a printed invoice as an airline would, from the page alone.
import ./bags { BagCounts }
import ./billing { bill }
import ./model { World }
import ./samples { invoice_json, invoice_text, sample_tariff, sample_visit, visit_json }
import ./tariff { RouteRebate }
import ./visit { Visit }

// Reads a number such as 2,368.15, 74 or -12.5% in hundredths.
fn hundredths(word: Str) -> Int? {
  plain = word.replace(",", "").replace("%", "")
  (whole, fraction) = plain.cut('.')
  "{whole}{(fraction else "").pad_end(2, '0')}".to_int()
}

fn percent_of(cents: Int, percent: Int) -> Int {
  (cents * percent.abs() + 5000) / 10_000 * percent.sign()
}

// The cents that a basis comes to.
fn work_out(label: Str, basis: Str) -> Int {
  (before, after_name) = basis.cut(':')
  numbers = (after_name else before).words().filter_map(word => hundredths(word))
  match (label, numbers[..]) {
    ("Weight", [tonnes, price, _]) => tonnes / 100 * price
    ("Noise", [percent, weight_charge]) => percent_of(weight_charge, percent)
    ("Minimum", [charged, minimum]) => minimum - charged
    ("Passengers" | "Bags", [count, price]) => count / 100 * price
    ("Bags", [_]) if basis.ends_with("billed to the onward flight") => 0
    ("Bags", [_]) if basis.ends_with("billed to a later flight") => 0
    ("Parking", [periods, _, tonnes, price]) => periods / 100 * (tonnes / 100) * price
    ("Rebate", [percent, charged, limit]) if basis.contains("% of") =>
      -min(percent_of(charged, percent), limit)
    ("Rebate", [passengers, price, limit]) => -min(passengers / 100 * price, limit)
    ("Rebate", [price, limit]) => -min(price, limit)
    else => panic("can't follow {label}: {basis}")
  }
}

// Works out every line, subtotal and total again, and returns the total.
pub fn audit(printed: Str) -> Int {
  var subtotal = 0, total = 0, stated_totals = List<Int?>()
  for row in printed.lines() {
    cells = row.split_text("  ").map(cell => cell.trim()).filter(cell => not cell.is_empty())
    match cells[..] {
      ["Charge", "Basis", "EUR"] => {}
      [label, basis, amount] => {
        cents = work_out(label, basis)
        expect hundredths(amount) == cents
        subtotal += cents
        total += cents
      }
      ["Subtotal", amount] => {
        expect hundredths(amount) == subtotal
        subtotal = 0
      }
      ["Total", amount] => stated_totals.push(hundredths(amount))
      else => {}  // a heading, or a line of times
    }
  }

  expect stated_totals == [total]
  total
}

expect audit(invoice_text) == 224_934

test "every printed amount follows from the basis that's printed beside it" (world: World) {
  billed = world.invoice()
  expect audit(to_text(billed)) == billed.total.units
}

test "a rebate shows all of the passengers, and what earlier rebates have left" {
  var prices = sample_tariff()
  route = prices.new_routes[1]
  prices.new_routes.push(RouteRebate { ..route, name: "Second", offer: :per_passenger(10) })
  prices.new_routes.push(RouteRebate { ..route, name: "Third" })
  prices.new_routes.push(RouteRebate { ..route, name: "Fourth" })

  printed = to_text(bill(prices, sample_visit()))
  expect printed.contains("25% of 2,368.15, at most 2,368.15")
  expect printed.contains("141 passengers x 10.00, at most 1,776.11")
  expect printed.contains("25% of 2,368.15, at most 366.11")
  expect printed.contains("25% of 2,368.15, at most 0.00")
  expect audit(printed) == 47_323
}

test "a runway time is printed by the Dutch clock, and is in UTC in the JSON" {
  var records = json.decode_strict<Visit>(visit_json.replace("2027-04-06", "2027-01-06"))
  records.arrival.runway_time += 250ms
  billed = bill(sample_tariff(), records)
  expect to_text(billed).contains(" landed 2027-01-06 07:05:00.250 CET\n")
  expect to_json(billed).contains(`"runway_time": "2027-01-06T06:05:00.250Z"`)
}

test "bags that a later flight pays for get a line of 0.00, if there are any" {
  handled = each(BagCounts { arriving_later: 2 }, BagCounts { departing_later: 2 })
  billed = billing.bill_with_bags(sample_tariff(), sample_visit(), handled)
  printed = to_text(billed)
  expect printed.count("later flight") == 1 and printed.contains(" 2 billed to a later flight ")
  expect audit(printed) == 223_934
}
