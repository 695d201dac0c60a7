// Puts the charges for one visit together into its invoice. The terms in its claims are defined
// in src/billing_rules.stet.
part billing_rules

import time
import ./bags { BagCounts }
import ./contradictions { Contradiction }
import ./dutch_time
import ./invoice { FlightBill, Heading, Invoice, Section }
import ./lines { Tonnes }
import ./money
import ./noise { NoiseClass }
import ./parking
import ./passengers
import ./rebates
import ./runway
import ./tariff { FlightRates, RouteRebate, Tariff }
import ./visit { AirlineCode, Flight, Kilograms, Visit }

// Fails with a `Contradiction` if the records disagree, or with `money.TooLarge`.
pub fn bill(prices: Tariff, records: Visit) -> Invoice uses nothing {
  // Bags are charged by the tag, and not by the scan.
  spec tags = bags.identify(records.arrival.bag_scans, records.departure.bag_scans)
  spec handled = BagCounts {
    arriving_local: tags.arriving_local.size,
    onward: tags.onward.size,
    departing_local: tags.departing_local.size,
    departing_transfer: tags.departing_transfer.size,
  }

  // These carry the claims of `bill_with_bags` over to this function.
  claim succeeds
    == (is_consistent(prices, records) and (bill_with_bags(prices, records, handled) succeeds))
  claim if succeeds { result == bill_with_bags(prices, records, handled) }
  claim (fails Contradiction(_)) == not is_consistent(prices, records)
  claim never panics except [dutch_time.netherlands]

  if contradictions.find(records, prices.parking.max_taxi_minutes) is some(contradiction) {
    fail contradiction
  }

  found = bags.identify(records.arrival.bag_scans, records.departure.bag_scans)
  bill_with_bags(prices, records, found.counts())
}

// Bills for the bags in `handled`, and doesn't look at the visit's scans.
pub fn bill_with_bags(prices: Tariff, records: Visit, handled: BagCounts) -> Invoice uses nothing {
  proved require is_consistent(prices, records)

  claim never panics except [dutch_time.netherlands]
  claim if charges_fit(prices, records, handled) { succeeds }

  // Each part of the invoice follows its rule.
  claim if succeeds { shows_the_visit(result, prices, records) }
  claim if succeeds { has_right_runway_charges(result, prices, records) }
  claim if succeeds { has_right_passenger_charges(result, prices, records) }
  claim if succeeds { has_right_bag_charges(result, prices, handled) }
  claim if succeeds { has_right_parking_charge(result, prices, records) }
  claim if succeeds { has_right_rebates(result, prices, records) }

  // Whatever those rules say, neither the airline nor the airport is wronged in these ways.
  claim if succeeds { has_plausible_weights_and_passengers(result) }
  claim if succeeds { leaves_only_taxis_off_parking(result, prices, records) }
  claim if succeeds { grants_no_rebate_twice(result) }
  claim if succeeds { rebates_only_listed_airlines(result, prices, records) }

  aircraft = records.aircraft
  rating = noise.rate(prices.noise, aircraft.noise)
  tonnes = runway.billed_tonnes(aircraft.max_takeoff_kg, prices.minimum_tonnes)
  arrival_bags = handled.arrival_charges(prices.arrival.local_bag)
  departure_bags = handled.departure_charges(prices.departure.local_bag, prices.transfer_bag)

  both = BothFlights {
    airline: records.airline,
    max_takeoff_kg: aircraft.max_takeoff_kg,
    tonnes,
    class: rating.class,
    new_routes: prices.new_routes,
  }

  arrival = both.bill_flight(records.arrival, prices.arrival, arrival_bags)
  departure = both.bill_flight(records.departure, prices.departure, departure_bags)

  heading = Heading {
    reference: records.reference,
    airline: records.airline,
    registration: aircraft.registration,
    tariff: prices.name,
    noise: rating,
  }

  Invoice(heading, arrival, departure, parking.charges(records.stands, tonnes, prices.parking))
}

// What the arrival and the departure have in common.
data BothFlights {
  airline: AirlineCode,
  max_takeoff_kg: Kilograms,
  tonnes: Tonnes,
  class: NoiseClass,
  new_routes: [RouteRebate],
}

fn BothFlights.bill_flight(
  self,
  flight: Flight,
  rates: FlightRates,
  take bag_charges: Section,
) -> FlightBill {
  proved require bag_charges.rebates.is_empty()

  spec gross = gross_cents(flight, @tonnes, @class, rates) + (old bag_charges).charged.units

  // These are one flight's share of what `bill_with_bags` claims, in the same order.
  claim if money.fits(gross) { succeeds and result.total.units <= gross }
  claim if succeeds { shows_the_flight(result, flight) }
  claim if succeeds {
    result.runway.charged.units == runway.cents_owed(@tonnes, @class, rates)
      and runway.is_shown(result.runway, @max_takeoff_kg, @tonnes, @class, rates)
  }

  claim if succeeds {
    passengers.are_billed(result.passengers, flight.passengers, rates)
  }

  claim if succeeds {
    result.bags.charged == (old bag_charges).charged
      and result.bags.charges == (old bag_charges).charges
  }

  claim if succeeds {
    has_its_rebates(result, flight, dutch_time.date(flight.runway_time), @airline, @new_routes)
  }

  claim if succeeds and tariff.are_apart(@new_routes) { has_no_rebate_twice(result) }
  claim if succeeds and @new_routes.all(rebate => rebate.airline != @airline) {
    is_paid_in_full(result)
  }

  earned = rebates.earned_by(flight, @airline, @new_routes)

  // This step shortens the search.
  prove if @new_routes.all(rebate => rebate.airline != @airline) { earned.is_empty() }

  FlightBill(
    flight,
    earned.deduct(:runway, runway.charges(@max_takeoff_kg, @tonnes, @class, rates)),
    earned.deduct(:passengers, passengers.charges(flight.passengers, rates)),
    earned.deduct(:bags, bag_charges),
  )
}

// A volume rebate comes off a statement, and never off an invoice.
pub proof fn volume_rebate_changes_no_invoice(prices: Tariff, records: Visit, handled: BagCounts) {
  require is_consistent(prices, records)

  claim if bill_with_bags(prices, records, handled) returns offered
      and bill_with_bags(Tariff { ..prices, volume_rebate: none }, records, handled) returns plain {
    offered == plain
  }
}
