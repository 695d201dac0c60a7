// Puts the charges for one visit together into its invoice.
import time
import ./bags { BagCounts }
import ./dutch_time
import ./invoice { FlightBill, Heading, Invoice, Section }
import ./lines { Tonnes }
import ./money
import ./noise { NoiseClass }
import ./parking
import ./passengers
import ./rebates
import ./runway
import ./tariff { FlightRates, RouteRebate, Tariff }
import ./visit { AirlineCode, Flight, Kilograms, Visit }

// True if the flight has the rebates that it earned on `day`, each on its own kind of charge.
spec fn has_its_rebates(
  billed: FlightBill,
  flight: Flight,
  day: time.Date,
  airline: AirlineCode,
  offered: [RouteRebate],
) -> Bool {
  opaque
  earned = rebates.due(offered, airline, flight.airport, day)
  rebates.are_deducted(earned, flight.passengers, :runway, billed.runway)
    and rebates.are_deducted(earned, flight.passengers, :passengers, billed.passengers)
    and rebates.are_deducted(earned, flight.passengers, :bags, billed.bags)
}

spec fn has_no_rebate_twice(billed: FlightBill) -> Bool {
  rebates.have_distinct_names(billed.runway)
    and rebates.have_distinct_names(billed.passengers)
    and rebates.have_distinct_names(billed.bags)
}

spec fn is_within_limits(billed: FlightBill) -> Bool {
  billed.runway.bases() is [:weight(weight), ..]
    and weight.max_takeoff_kg <= 700_000
    and billed.passengers.bases() is [:passengers(local), :passengers(transfer)]
    and local.count + transfer.count <= 1000
}

spec fn names(billed: FlightBill, flight: Flight) -> Bool {
  billed.number == flight.number
    and billed.airport == flight.airport
    and billed.runway_time == flight.runway_time
}

spec fn is_paid_in_full(billed: FlightBill) -> Bool {
  billed.total.units
    == billed.runway.charged.units + billed.passengers.charged.units + billed.bags.charged.units
}

// What a flight's landing or take-off and its passengers cost before any discount or rebate.
spec fn gross_cents(flight: Flight, tonnes: Tonnes, class: NoiseClass, rates: FlightRates) -> Int {
  opaque

  claim result >= 0

  runway.cents_before_discount(tonnes, class, rates)
    + passengers.cents_owed(flight.passengers, rates)
}

pub spec fn is_consistent(prices: Tariff, records: Visit) -> Bool {
  visit.is_possible(records) and visit.taxis_within(records, prices.parking.max_taxi_minutes)
}

// Fails with a `visit.Contradiction` if the records disagree, or with `money.TooLarge`.
pub fn bill(prices: Tariff, records: Visit) -> Invoice uses nothing {
  // Bags are charged by the tag, and not by the scan.
  spec tags = bags.identify(records.arrival.bag_scans, records.departure.bag_scans)
  spec handled = BagCounts {
    arriving_local: tags.arriving_local.size,
    onward: tags.onward.size,
    departing_local: tags.departing_local.size,
    departing_transfer: tags.departing_transfer.size,
  }

  // These carry the claims of `bill_with_bags` over to this function.
  claim succeeds
    == (is_consistent(prices, records) and (bill_with_bags(prices, records, handled) succeeds))
  claim if succeeds { result == bill_with_bags(prices, records, handled) }
  claim (fails visit.Contradiction(_))
    == not (visit.is_possible(records)
      and visit.taxis_within(records, prices.parking.max_taxi_minutes))
  claim never panics except [dutch_time.netherlands]

  if records.contradiction() is some(contradiction) { fail contradiction }
  if records.long_taxi(prices.parking.max_taxi_minutes) is some(too_long) { fail too_long }

  found = bags.identify(records.arrival.bag_scans, records.departure.bag_scans)
  bill_with_bags(prices, records, found.counts())
}

// Bills for the bags in `handled`, and doesn't look at the visit's scans.
pub fn bill_with_bags(prices: Tariff, records: Visit, handled: BagCounts) -> Invoice uses nothing {
  proved require is_consistent(prices, records)

  claim never panics except [dutch_time.netherlands]

  // Every such visit is billed, unless its charges together don't fit in 64 bits of cents.
  claim every from: Moment, until: Moment {
    weight = runway.billed_tonnes(records.aircraft.max_takeoff_kg, prices.minimum_tonnes)
    class = noise.rate(prices.noise, records.aircraft.noise).class
    gross = gross_cents(records.arrival, weight, class, prices.arrival)
      + gross_cents(records.departure, weight, class, prices.departure)
      + handled.arriving_local * prices.arrival.local_bag.units
      + handled.departing_local * prices.departure.local_bag.units
      + handled.departing_transfer * prices.transfer_bag.units
      + parking.periods_owed(until - from, prices.parking) * weight * prices.parking.per_tonne.units
    if parking.spans(records.stands, from, until) and money.fits(gross) { succeeds }
  }

  // Both flights are priced by the right class, each at its own rates.
  claim if succeeds {
    class = result.heading.noise.class
    weight = runway.billed_tonnes(records.aircraft.max_takeoff_kg, prices.minimum_tonnes)
    noise.is_right_class(class, prices.noise, records.aircraft.noise)
      and result.arrival.runway.charged.units == runway.cents_owed(weight, class, prices.arrival)
      and result.departure.runway.charged.units
        == runway.cents_owed(weight, class, prices.departure)
  }

  // Each flight's passengers are billed at that flight's rates.
  claim if succeeds {
    passengers.are_billed(result.arrival.passengers, records.arrival.passengers, prices.arrival)
      and passengers.are_billed(
        result.departure.passengers, records.departure.passengers, prices.departure,
      )
  }

  // No airline pays for a heavier or a fuller aircraft than any that flies.
  claim if succeeds {
    is_within_limits(result.arrival) and is_within_limits(result.departure)
  }

  // Each flight pays for just its own local and transfer bags.
  claim if succeeds {
    result.arrival.bags.charged.units == handled.arriving_local * prices.arrival.local_bag.units
      and result.departure.bags.charged.units
        == handled.departing_local * prices.departure.local_bag.units
          + handled.departing_transfer * prices.transfer_bag.units
  }

  // Parking depends on when it began and ended, and not on the stands in between.
  claim if succeeds {
    weight = runway.billed_tonnes(records.aircraft.max_takeoff_kg, prices.minimum_tonnes)
    every from: Moment, until: Moment {
      if parking.spans(records.stands, from, until) {
        result.parking.total.units
          == parking.periods_owed(until - from, prices.parking) * weight
            * prices.parking.per_tonne.units
      }
    }
  }

  // No more than the longest taxi is left off either end of the parking clock.
  claim if succeeds {
    longest = prices.parking.max_taxi_minutes * 60_000_000
    result.parking.bases() is [:parking(clock)]
      and 0 <= (clock.from - records.arrival.runway_time).micros() <= longest
      and 0 <= (records.departure.runway_time - clock.until).micros() <= longest
  }

  // Each flight gets the rebates for its own route and day, and parking gets none.
  claim if succeeds {
    Visit { airline, arrival, departure, .. } = records
    landed = dutch_time.date(arrival.runway_time)
    took_off = dutch_time.date(departure.runway_time)
    has_its_rebates(result.arrival, arrival, landed, airline, prices.new_routes)
      and has_its_rebates(result.departure, departure, took_off, airline, prices.new_routes)
      and result.parking.rebates.is_empty()
  }

  // No flight gets two rebates of one name, however it's written, on the same kind of charge.
  claim if succeeds {
    has_no_rebate_twice(result.arrival) and has_no_rebate_twice(result.departure)
  }

  // The heading and each basis show the records' facts and the tariff's rates.
  claim if succeeds {
    heading = result.heading
    heading.reference == records.reference
      and heading.airline == records.airline
      and heading.registration == records.aircraft.registration
      and heading.tariff == prices.name
      and noise.is_right_margin(heading.noise.margin, records.aircraft.noise)
      and names(result.arrival, records.arrival)
      and names(result.departure, records.departure)
  }

  claim if succeeds {
    kilograms = records.aircraft.max_takeoff_kg
    weight = runway.billed_tonnes(kilograms, prices.minimum_tonnes)
    class = result.heading.noise.class
    runway.is_shown(result.arrival.runway, kilograms, weight, class, prices.arrival)
      and runway.is_shown(result.departure.runway, kilograms, weight, class, prices.departure)
      and parking.is_shown(result.parking, records.stands, weight, prices.parking)
  }

  claim if succeeds {
    result.arrival.bags.bases() == handled.arrival_bases(prices.arrival.local_bag)
      and result.departure.bags.bases()
        == handled.departure_bases(prices.departure.local_bag, prices.transfer_bag)
  }

  // No money goes to an airline that the tariff offers nothing.
  claim if succeeds and prices.new_routes.all(rebate => rebate.airline != records.airline) {
    is_paid_in_full(result.arrival) and is_paid_in_full(result.departure)
  }

  aircraft = records.aircraft
  rating = noise.rate(prices.noise, aircraft.noise)
  tonnes = runway.billed_tonnes(aircraft.max_takeoff_kg, prices.minimum_tonnes)
  arrival_bags = handled.arrival_charges(prices.arrival.local_bag)
  departure_bags = handled.departure_charges(prices.departure.local_bag, prices.transfer_bag)

  terms = Terms {
    airline: records.airline,
    max_takeoff_kg: aircraft.max_takeoff_kg,
    tonnes,
    class: rating.class,
    new_routes: prices.new_routes,
  }

  arrival = terms.bill_flight(records.arrival, prices.arrival, arrival_bags)
  departure = terms.bill_flight(records.departure, prices.departure, departure_bags)

  heading = Heading {
    reference: records.reference,
    airline: records.airline,
    registration: aircraft.registration,
    tariff: prices.name,
    noise: rating,
  }

  Invoice(heading, arrival, departure, parking.charges(records.stands, tonnes, prices.parking))
}

pub proof fn volume_rebate_changes_no_invoice(prices: Tariff, records: Visit, handled: BagCounts) {
  require is_consistent(prices, records)

  claim if bill_with_bags(prices, records, handled) returns offered
      and bill_with_bags(Tariff { ..prices, volume_rebate: none }, records, handled) returns plain {
    offered == plain
  }
}

// What the arrival and the departure have in common.
data Terms {
  airline: AirlineCode,
  max_takeoff_kg: Kilograms,
  tonnes: Tonnes,
  class: NoiseClass,
  new_routes: [RouteRebate],
}

fn Terms.bill_flight(
  self,
  flight: Flight,
  rates: FlightRates,
  take bag_charges: Section,
) -> FlightBill {
  proved require bag_charges.rebates.is_empty()

  spec gross = gross_cents(flight, @tonnes, @class, rates) + (old bag_charges).charged.units

  claim if money.fits(gross) { succeeds and result.total.units <= gross }
  claim if succeeds {
    has_its_rebates(result, flight, dutch_time.date(flight.runway_time), @airline, @new_routes)
  }

  claim if succeeds and tariff.are_apart(@new_routes) { has_no_rebate_twice(result) }

  claim if succeeds and @new_routes.all(rebate => rebate.airline != @airline) {
    is_paid_in_full(result)
  }

  claim if succeeds {
    result.runway.charged.units == runway.cents_owed(@tonnes, @class, rates)
  }

  claim if succeeds {
    passengers.are_billed(result.passengers, flight.passengers, rates)
  }

  claim if succeeds { result.bags.charged == (old bag_charges).charged }
  claim if succeeds {
    names(result, flight)
      and runway.is_shown(result.runway, @max_takeoff_kg, @tonnes, @class, rates)
      and result.bags.charges == (old bag_charges).charges
  }

  earned = rebates.earned_by(flight, @airline, @new_routes)

  // This step shortens the search.
  prove if @new_routes.all(rebate => rebate.airline != @airline) { earned.is_empty() }

  FlightBill(
    flight,
    earned.deduct(:runway, runway.charges(@max_takeoff_kg, @tonnes, @class, rates)),
    earned.deduct(:passengers, passengers.charges(flight.passengers, rates)),
    earned.deduct(:bags, bag_charges),
  )
}
