import ./billing
import ./runs { Run }
import ./samples { busy_visits, sample_tariff, sample_visit }
import ./tariff { RouteRebate, Tariff }

fn offering(after_visits: Count, per_visit: Price = 150) -> Tariff {
  Tariff { ..sample_tariff(), volume_rebate: VolumeTerms { after_visits, per_visit } }
}

fn in_full(visits: Count, per_visit: Price, amount: Euro) -> VolumeRebate {
  VolumeRebate { visits, per_visit, limited_visits: 0, limited_to: 0, amount }
}

fn Run.totals(self) -> List<Euro> { @statements.map(statement => statement.total) }

test "later visits earn a rebate, which changes only the totals of the statement and the run" {
  run = runs.bill(offering(1), busy_visits())
  [hv, kl] = run.statements else panic("there are two airlines")
  expect kl.rows().map(row => row.total) == [2249.34, 2239.34, 2239.34]
  expect [kl.runway, kl.passengers, kl.bags, kl.parking, kl.rebates]
    == [2335.17, 7392.45, 10.00, 77.70, -3087.30]
  expect kl.invoices == runs.bill(sample_tariff(), busy_visits()).statements[1].invoices
  expect kl.volume_rebate == in_full(2, 150, -300)
  expect hv.volume_rebate is none
  expect run.totals() == [3268.44, 6428.02] and run.total == 9696.46
}

test "it takes one visit more than after_visits to earn anything" {
  kl = runs.bill(offering(2), busy_visits()).statements[1]
  expect kl.volume_rebate == in_full(1, 150, -150) and kl.total == 6578.02

  run = runs.bill(offering(each(3, Int.max_value())), busy_visits())
  expect run == runs.bill(sample_tariff(), busy_visits()) and run.total == 9996.46
}

test "after 0 visits, every visit in a run earns it" {
  run = runs.bill(offering(0), busy_visits())
  expect run.totals() == [3118.44, 6278.02] and run.total == 9396.46

  empty = runs.bill(offering(0), [])
  expect empty.statements.is_empty() and empty.total == 0
}

test "a run of one visit earns it on the statement, and not on the invoice or its row" {
  alone = billing.bill(offering(0), sample_visit())
  kl = runs.bill(offering(0), [sample_visit()]).statements[0]
  expect alone.total == 2249.34 and kl.invoices == [alone] and kl.rows()[0].total == 2249.34
  expect kl.total == 2099.34
}

test "a rebate of 0.00 a visit is still earned" {
  kl = runs.bill(offering(1, 0), busy_visits()).statements[1]
  expect kl.volume_rebate == in_full(2, 0, 0) and kl.total == 6728.02
}

// Of the sample's 778.39 of runway charges, its new route leaves 341.33.
test "a visit gets no more than new-route rebates have left of its runway charges" {
  expect runs.bill(offering(1, 341.33), busy_visits()).statements[1].volume_rebate
    == in_full(2, 341.33, -682.66)

  per_visit = Euro.units(each(34_134, 1_000_000, Int.max_value()))
  kl = runs.bill(offering(1, per_visit), busy_visits()).statements[1]
  expect kl.volume_rebate
    == VolumeRebate { visits: 2, per_visit, limited_visits: 2, limited_to: 682.66, amount: -682.66 }
  expect kl.total == 6045.36
}

test "the rows' order decides which visits earn it, and none draws on another's charges" {
  // The list has KL's last take-off at 0, and its first at 2.
  (off_the_new_route, cents) = each((0, -74_133), (2, -68_266))
  var visits = busy_visits()
  visits[0].reference = "1"
  visits[off_the_new_route].departure.airport = "RIX"
  expect runs.bill(offering(1, 400), visits).statements[1].volume_rebate?.amount
    == Euro.units(cents)
}

test "a visit with no runway charges left is counted, and gets nothing" {
  var prices = offering(1)
  prices.new_routes.push(RouteRebate { ..prices.new_routes[0], airport: "OSL" })
  expect runs.bill(prices, busy_visits()).statements[1].volume_rebate
    == VolumeRebate { visits: 2, per_visit: 150, limited_visits: 2, limited_to: 0, amount: 0 }
}
