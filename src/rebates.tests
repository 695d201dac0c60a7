import ./billing { bill }
import ./invoice { Invoice }
import ./samples { moment, sample_tariff, sample_visit }
import ./tariff { Offer, Tariff }

// The sample's departure is charged 437.06 for the runway, 2,368.15 for 141 passengers and 8.30 for
// bags.
fn bill_with(kind: ChargeKind, offers: [Offer]) -> Invoice {
  route = sample_tariff().new_routes[0]
  new_routes = List.filled_by(offers.size, at => RouteRebate {
    ..route,
    name: "Offer {at}",
    applies_to: kind,
    offer: offers[at],
  })

  bill(Tariff { ..sample_tariff(), new_routes }, sample_visit())
}

test "each kind of offer" {
  expect bill_with(:runway, [:percent(25)]).departure.runway.total == 327.79
  expect bill_with(:runway, [:per_flight(400)]).departure.runway.total == 37.06
  expect bill_with(:passengers, [:per_passenger(10)]).departure.passengers.total == 958.15
}

test "what's over the charges is lost, and doesn't spill into other charges" {
  offer: Offer = each(:per_flight(8.31), :per_passenger(90_000_000_000_000_000), :percent(100))
  billed = bill_with(:bags, [offer])
  expect billed.departure.bags.rebates.map(line => line.amount) == [-8.30]
  expect billed.total == bill_with(:bags, []).total - 8.30
}

test "rebates add up until the charges are used up" {
  billed = bill_with(:runway, [:percent(60), :percent(30), :percent(30), :per_flight(1)])
  expect billed.departure.runway.rebates.map(line => line.amount) == [-262.24, -131.12, -43.70, 0]
}

test "rebates with different names combine" {
  var prices = sample_tariff()
  prices.new_routes.push(RouteRebate {
    ..prices.new_routes[1],
    name: "Launch bonus",
    offer: :percent(10),
  })

  billed = bill(prices, sample_visit())
  expect billed.departure.passengers.rebates.map(line => line.amount) == [-592.04, -236.82]
  expect billed.total == 2012.52
}

test "only the airline's flights on that route earn it" {
  var records = sample_visit()
  expect bill(sample_tariff(), records).arrival.runway.rebates.is_empty()
  records.arrival.airport = "TLL"
  expect bill(sample_tariff(), records).arrival.runway.rebates.size == 1
  records.airline = "BT"
  expect bill(sample_tariff(), records).arrival.runway.rebates.is_empty()
}

fn earns_at(runway_time: Str) -> Bool {
  flight = Flight { ..sample_visit().departure, runway_time: moment(runway_time) }
  not earned_by(flight, "KL", sample_tariff().new_routes).rebates.is_empty()
}

test "the first and last days count, by the Dutch clock in winter and in summer" {
  expect not earns_at("2027-03-27T22:59:59Z")
  expect earns_at("2027-03-27T23:00:00Z")
  expect earns_at("2027-10-30T21:59:59Z")
  expect not earns_at("2027-10-30T22:00:00Z")
}
