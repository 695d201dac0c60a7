import ./billing { bill }
import ./samples { sample_tariff, sample_visit, second_visit }
import ./visit { Visit }

fn invoice_of(airline: AirlineCode, reference: Name, later: Duration) -> Invoice {
  bill(sample_tariff(), Visit { ..second_visit(later), airline, reference })
}

test "a statement adds up each kind of charge before rebates, and then the rebates" {
  invoices: List<Invoice> = [bill(sample_tariff(), sample_visit()), invoice_of("KL", "2", 2h)]
  [only] = by_airline(invoices, none) else panic("there's one airline")
  expect [only.runway, only.passengers, only.bags, only.parking, only.rebates, only.total]
    == [1556.78, 4928.30, 10.00, 51.80, -2058.20, 4488.68]
}

test "airlines are in order of their codes, and visits by take-off and then reference" {
  invoices: List<Invoice> = [
    invoice_of("KL", "a", 0h),
    invoice_of("U2", "1", 0h),
    invoice_of("KL", "0", 1us),
    invoice_of("KL", "9", 0h),
    invoice_of("9W", "2", 5h),
    invoice_of("KL", "B", 0h),
    invoice_of("KL", "10", 0h),
  ]

  statements = by_airline(invoices, none)
  expect statements.map(statement => statement.airline) == ["9W", "KL", "U2"]
  expect statements[1].rows().map(row => row.reference) == ["10", "9", "B", "a", "0"]
}

test "a row has the day of the take-off by the Dutch clock" {
  to_midnight = 8h + 40m
  (later, day) = each((to_midnight - 1us, "2027-04-06"), (to_midnight, "2027-04-07"))
  row = by_airline([invoice_of("HV", "1", later)], none)[0].rows()[0]
  expect "{row.reference} {row.registration} {row.takeoff_day} {row.total}"
    == "1 PH-HXA {day} 3268.44"
}

test "a sum that doesn't fit is refused, even if rebates bring the total down" {
  var prices = sample_tariff()
  prices.departure.minimum_charge = 50_000_000_000_000_000
  prices.new_routes[0].offer = :percent(100)
  billed = bill(prices, sample_visit())
  expect by_airline([billed], none)[0].total == 2249.34
  expect by_airline([billed, billed], none) fails money.TooLarge {}
}
