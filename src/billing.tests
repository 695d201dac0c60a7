import ./money
import ./printing
import ./samples { sample_tariff, sample_visit, scan }
import ./visit { Routing }

test "arrival and departure are priced separately" {
  billed = bill(sample_tariff(), sample_visit())
  expect billed.arrival.runway.charges[0].amount == 303.40
  expect billed.departure.runway.charges[0].amount == 388.50
}

test "an amount that doesn't fit is refused" {
  var prices = sample_tariff()
  prices.arrival.per_tonne = 90_000_000_000_000_000
  expect bill(prices, sample_visit()) fails money.TooLarge {}
}

test "an aircraft without noise figures pays the default class's surcharge on both flights" {
  var records = sample_visit()
  records.aircraft.noise = none
  billed = bill(sample_tariff(), records)
  expect billed.arrival.runway.charged == 485.44
  expect billed.departure.runway.charged == 621.60
  expect printing.to_text(billed).contains("class D (the default: no noise figures)")
}

test "a light aircraft pays for the minimum weight, and then at least the minimum charge" {
  var records = sample_visit()
  records.aircraft.max_takeoff_kg = 5700
  billed = bill(sample_tariff(), records)
  expect billed.arrival.runway.charges.map(line => line.amount) == [82.00, 10.25, 7.75]
  expect billed.departure.runway.charges.map(line => line.amount) == [105.00, 13.13]

  printed = printing.to_text(billed)
  expect printed.contains("20 t x 4.10 (minimum weight; certified 5,700 kg)")
  expect printed.contains("raises 92.25 to 100.00")
}

test "a noise discount can't take a charge below the minimum" {
  var prices = sample_tariff()
  prices.noise.classes[2].percent = -100
  expect bill(prices, sample_visit()).arrival.runway.total == 100.00
}

test "local and transferring passengers have their own rates on each flight" {
  billed = bill(sample_tariff(), sample_visit())
  expect billed.arrival.passengers.charges.map(line => line.amount) == [96.00, 0.00]
  expect billed.departure.passengers.charges.map(line => line.amount) == [1883.20, 484.95]
}

test "the printed times show a fraction of a second that begins a period" {
  var records = sample_visit()
  records.stands[2].off_blocks = records.stands[0].on_blocks + 6h + 1ms
  printed = printing.to_text(bill(sample_tariff(), records))
  expect printed.contains("1 period of 60 min")
  expect printed.contains("parked 361 min, first 360 min free")
  expect printed.contains("2027-04-06 08:14:00 CEST to 2027-04-06 14:14:00.001 CEST")
}

// What one more bag adds to two invoices, if the first aircraft brings it and the second takes it.
fn cost_of_changing_aircraft(inbound: [Routing], outbound: [Routing]) -> (money.Euro, money.Euro) {
  var first = sample_visit(), second = sample_visit()
  for routing in inbound { first.arrival.bag_scans.push(scan(routing)) }

  for routing in outbound { second.departure.bag_scans.push(scan(routing)) }

  without = bill(sample_tariff(), sample_visit()).total
  (bill(sample_tariff(), first).total - without, bill(sample_tariff(), second).total - without)
}

// Every way to scan a bag up to three times, of which at least one says that it transfers.
fn each_transfer() -> List<Routing> {
  var scans = List.filled_by(each(0..3), _ => each(Routing.all))
  scans.insert(each(0..=scans.size), :transfer)
  scans
}

test "a bag that changes aircraft is billed once over both invoices, whatever its other scans say" {
  expect cost_of_changing_aircraft(each_transfer(), each_transfer()) == (0, 3.20)
}

// These three are the limit that README.md gives: one visit can't show what another billed.
test "a transfer that only the inbound scans show is billed once, as a local bag" {
  expect cost_of_changing_aircraft(each_transfer(), [:local, :local]) == (0, 1.90)
}

test "a transfer that no inbound scan shows is billed on both invoices" {
  expect cost_of_changing_aircraft([:local, :local], each_transfer()) == (0.85, 3.20)
}

test "a transfer that's also scanned for the first aircraft's departure is billed on both invoices" {
  var first = sample_visit(), second = sample_visit()
  first.arrival.bag_scans.push(scan(:transfer))
  first.departure.bag_scans.push(scan(:transfer))
  second.departure.bag_scans.push(scan(:transfer))

  without = bill(sample_tariff(), sample_visit()).total
  expect bill(sample_tariff(), each(first, second)).total - without == 3.20
}
