import ./printing
import ./samples { sample_after, sample_tariff, sample_visit, scan, second_visit }
import ./tariff { RouteRebate }

fn with_sample(second: Visit) -> Run { bill(sample_tariff(), [sample_visit(), second]) }

// The sample is KL's, so its statement follows that of the second visit, which is HV's.
fn Run.sample(self) -> Invoice { @statements[1].invoices[0] }
fn Run.second(self) -> Invoice { @statements[0].invoices[0] }
fn Run.totals(self) -> (Euro, Euro) { (@sample().total, @second().total) }

// The bases of the printed bag lines, with the arrival's first.
fn bag_lines(billed: Invoice) -> List<Text> {
  printed = printing.to_text(billed)
  printed.lines().filter(line => line.starts_with("  Bags")).map(line => {
    words = line.words().list()
    words[1..words.size - 1].join(" ")
  })
}

fn left_behind() -> UnmatchedBag { UnmatchedBag { reference: "2027-000412", tag: "0074310003" } }

test "each airline gets a statement, and a transfer that never leaves is unmatched" {
  run = with_sample(second_visit())
  [hv, kl] = run.statements else panic("there are two airlines")
  expect hv.airline == "HV" and hv.total == 3268.44
  expect [kl.runway, kl.passengers, kl.bags, kl.parking, kl.rebates, kl.total]
    == [778.39, 2464.15, 10.00, 25.90, -1029.10, 2249.34]
  expect run.total == 5517.78
  expect run.unmatched_bags == [left_behind()]
  expect run.sample() == billing.bill(sample_tariff(), sample_visit())
}

test "an empty run comes to nothing" {
  expect bill(sample_tariff(), []) == Run { statements: [], unmatched_bags: [], total: 0 }
}

fn changing_aircraft() -> List<Visit> {
  [
    sample_visit(),
    second_visit(outbound: [scan(:transfer, "0074310001"), scan(:local, "0074310003")]),
  ]
}

test "bags that change aircraft within the window are billed to the departure" {
  prices = each(sample_tariff(), Tariff { ..sample_tariff(), bag_window_minutes: 555 })
  run = bill(prices, changing_aircraft())
  expect bag_lines(run.sample())[..2]
    == ["1 local x 0.85", "2 transfer, billed to the onward flight"]
  expect bag_lines(run.second())[2..] == ["0 local x 1.90", "2 transfer x 3.20"]
  expect run.totals() == (2248.49, 3274.84)
  expect run.unmatched_bags.is_empty()
}

test "beyond the window, a tag is another bag" {
  run = bill(Tariff { ..sample_tariff(), bag_window_minutes: each(554, 0) }, changing_aircraft())
  expect run.totals() == (2249.34, 3273.54)
  expect run.unmatched_bags == [left_behind()]
}

// A copy of the sample, with all of its scans, and then the sample.
fn with_copy(later: Duration) -> Run {
  again = Visit { ..sample_after(later), reference: "2027-000414" }
  bill(sample_tariff(), [again, sample_visit()])
}

test "a tag is unmatched once for each of its bags that never leaves" {
  on_copy = UnmatchedBag { ..left_behind(), reference: "2027-000414" }

  two_bags = with_copy(72h)
  expect two_bags.unmatched_bags == [left_behind(), on_copy]
  expect two_bags.total == 4498.68

  one_bag = with_copy(24h)
  expect one_bag.unmatched_bags == [on_copy]
  expect one_bag.statements[0].invoices[0].heading.reference == "2027-000412"
  expect one_bag.statements[0].invoices[0].total == 2242.54
  expect one_bag.total == 4491.88
}

test "the window is two days if the tariff leaves it out" {
  expect sample_tariff().bag_window_minutes == 2880
}

fn taking_offloaded(later: Duration) -> Visit {
  second_visit(later, outbound: [scan(:local, "0074520001"), scan(:local, "0006880417")])
}

test "offloaded bags are billed to the later departure, or at a tie to the higher reference" {
  visits = each([sample_visit(), taking_offloaded(2h)], [taking_offloaded(0h), sample_visit()])
  run = bill(sample_tariff(), visits)
  expect bag_lines(run.sample())[2..]
    == ["0 local x 1.90", "1 transfer x 3.20", "2 billed to a later flight"]
  expect bag_lines(run.second())[2..] == ["1 local x 1.90", "1 transfer x 3.20"]
  expect run.totals() == (2244.24, 3273.54)
}

test "a rebate on bags applies to what the flight pays in the run" {
  var prices = sample_tariff()
  prices.new_routes.push(RouteRebate {
    ..prices.new_routes[0],
    applies_to: :bags,
    offer: :per_flight(5),
  })

  billed = bill(prices, [sample_visit(), taking_offloaded(2h)]).sample()
  expect billed.departure.bags.rebates.map(line => line.amount) == [-3.20]
  expect billed.total == 2241.04
}

test "a local bag that's on two arrivals is billed to the later one" {
  run = with_sample(second_visit(inbound: [scan(:local, "0074310002")]))
  expect bag_lines(run.sample())[..3]
    == ["1 local x 0.85", "1 transfer, billed to the onward flight", "1 billed to a later flight"]
  expect run.totals() == (2248.49, 3269.29)
}

test "of two flights at one time, the higher reference by character code pays" {
  (low, high) = each(("10", "9"), ("Z", "a"), ("1", "1 "))
  second = Visit { ..second_visit(0h, [scan(:local, "0074310002")]), reference: high }
  run = bill(sample_tariff(), [second, Visit { ..sample_visit(), reference: low }])
  expect bag_lines(run.sample())[2] == "1 billed to a later flight"
  expect run.totals() == (2248.49, 3269.29)
}

test "a tag that lands after it took off is a new bag" {
  expect with_sample(second_visit(8h, [scan(:local, "0074520001")])).totals() == (2249.34, 3269.29)
}

test "an aircraft can't be on two visits at once, but may land as it takes off" {
  var at_once = second_visit(), just_after = second_visit(435m)
  at_once.aircraft.registration = "phbxa"
  just_after.aircraft.registration = "phbxa"
  expect with_sample(just_after).total == 5517.78
  expect with_sample(at_once) fails Refused {
    faults: [
      Fault { place: 1, reference: "2027-000412", reason: :same_aircraft(2) },
      Fault { place: 2, reference: "2027-000413", reason: :same_aircraft(1) },
    ],
  }
}

test "a visit that's too large alone is at fault, even if a later flight would pay for its bags" {
  prices = Tariff { ..sample_tariff(), transfer_bag: 50_000_000_000_000_000 }
  expect bill(prices, [sample_visit(), taking_offloaded(2h)]) fails Refused {
    faults: [Fault { place: 1, reference: "2027-000412", reason: :too_large }],
  }
}

test "an amount that's too large only in the run refuses it" {
  var prices = sample_tariff()
  prices.arrival.minimum_charge = 50_000_000_000_000_000
  expect bill(prices, [sample_visit(), second_visit()]) fails money.TooLarge {}

  scans = [scan(:local, "0074000001"), scan(:local, "0074000002")]
  brought = Visit { ..second_visit(-8h, inbound: scans), reference: "1" }
  dear_transfers = Tariff { ..sample_tariff(), transfer_bag: 50_000_000_000_000_000 }
  expect bill(dear_transfers, [brought, second_visit(outbound: scans)]) fails money.TooLarge {}
}
