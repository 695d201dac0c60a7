// The tariff's prices, and amounts that are too large to bill.
import server/scenarios
import ./driver { bill, bill_run, quoted, refusal, tariff_with, with_field }

test "a negative price is refused by name" with scenarios {
  (path, price) = each(("arrival.per_tonne", "-4.10"), ("parking.per_tonne", "-0.01"))
  expect bill(tariff_with(path, price))
    == refusal("invalid tariff: {quoted(path)}: can't be negative")
}

test "a fraction of a cent is refused, and not rounded" with scenarios {
  expect bill(tariff_with("arrival.per_tonne", "4.105"))
    == refusal(`invalid tariff: "arrival.per_tonne": must have at most 2 digits after the point`)
}

test "an amount that doesn't fit gets no invoice" with scenarios {
  path = each("noise.classes[2].percent", "departure.local_passenger")
  expect bill(tariff_with(path, "90000000000000000"))
    == refusal("can't bill this visit: an amount is too large to bill")
}

test "an amount that doesn't fit names its visit, and a sum names none" with scenarios {
  expect bill_run(tariff_with("transfer_bag", "50000000000000000"))
    == refusal("visit 1 (2027-000412): an amount is too large to bill")

  // A visit's two flights fit at this price, but the run's four don't.
  price = "30000000000000000"
  tariff =
    with_field(tariff_with("arrival.minimum_charge", price), "departure.minimum_charge", price)
  expect bill_run(tariff) == refusal("can't bill this run: an amount is too large to bill")
}
