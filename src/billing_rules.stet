// What the claims in src/billing.stet mean. None of this runs.
part of billing

// True if an aircraft could have done what the records say, and neither taxi is too long.
pub spec fn is_consistent(prices: Tariff, records: Visit) -> Bool {
  contradictions.is_possible(records)
    and contradictions.taxis_within(records, prices.parking.max_taxi_minutes)
}

spec fn tonnes_owed(prices: Tariff, records: Visit) -> Tonnes {
  runway.billed_tonnes(records.aircraft.max_takeoff_kg, prices.minimum_tonnes)
}

// True if all of the visit's charges, before any discount or rebate, fit in 64 bits of cents.
spec fn charges_fit(prices: Tariff, records: Visit, handled: BagCounts) -> Bool {
  tonnes = tonnes_owed(prices, records)
  class = noise.rate(prices.noise, records.aircraft.noise).class
  any from: Moment, until: Moment {
    gross = gross_cents(records.arrival, tonnes, class, prices.arrival)
      + gross_cents(records.departure, tonnes, class, prices.departure)
      + handled.arriving_local * prices.arrival.local_bag.units
      + handled.departing_local * prices.departure.local_bag.units
      + handled.departing_transfer * prices.transfer_bag.units
      + parking.periods_owed(until - from, prices.parking) * tonnes * prices.parking.per_tonne.units
    parking.spans(records.stands, from, until) and money.fits(gross)
  }
}

// What a flight's landing or take-off and its passengers cost before any discount or rebate.
spec fn gross_cents(flight: Flight, tonnes: Tonnes, class: NoiseClass, rates: FlightRates) -> Int {
  opaque

  claim result >= 0

  runway.cents_before_discount(tonnes, class, rates)
    + passengers.cents_owed(flight.passengers, rates)
}

// The rules for each part of an invoice. Each covers both its amounts and the bases that it shows.

// The heading and both flights have the records' facts.
spec fn shows_the_visit(billed: Invoice, prices: Tariff, records: Visit) -> Bool {
  heading = billed.heading
  heading.reference == records.reference
    and heading.airline == records.airline
    and heading.registration == records.aircraft.registration
    and heading.tariff == prices.name
    and noise.is_right_margin(heading.noise.margin, records.aircraft.noise)
    and shows_the_flight(billed.arrival, records.arrival)
    and shows_the_flight(billed.departure, records.departure)
}

spec fn shows_the_flight(billed: FlightBill, flight: Flight) -> Bool {
  billed.number == flight.number
    and billed.airport == flight.airport
    and billed.runway_time == flight.runway_time
}

// Both flights are priced by the aircraft's weight and its right class, each at its own rates.
spec fn has_right_runway_charges(billed: Invoice, prices: Tariff, records: Visit) -> Bool {
  kilograms = records.aircraft.max_takeoff_kg
  tonnes = tonnes_owed(prices, records)
  class = billed.heading.noise.class
  noise.is_right_class(class, prices.noise, records.aircraft.noise)
    and billed.arrival.runway.charged.units == runway.cents_owed(tonnes, class, prices.arrival)
    and billed.departure.runway.charged.units == runway.cents_owed(tonnes, class, prices.departure)
    and runway.is_shown(billed.arrival.runway, kilograms, tonnes, class, prices.arrival)
    and runway.is_shown(billed.departure.runway, kilograms, tonnes, class, prices.departure)
}

// Each flight's passengers are billed at that flight's rates.
spec fn has_right_passenger_charges(billed: Invoice, prices: Tariff, records: Visit) -> Bool {
  Visit { arrival, departure, .. } = records
  passengers.are_billed(billed.arrival.passengers, arrival.passengers, prices.arrival)
    and passengers.are_billed(billed.departure.passengers, departure.passengers, prices.departure)
}

// Each flight pays for just its own local and transfer bags.
spec fn has_right_bag_charges(billed: Invoice, prices: Tariff, handled: BagCounts) -> Bool {
  billed.arrival.bags.charged.units == handled.arriving_local * prices.arrival.local_bag.units
    and billed.departure.bags.charged.units
      == handled.departing_local * prices.departure.local_bag.units
        + handled.departing_transfer * prices.transfer_bag.units
    and billed.arrival.bags.bases() == handled.arrival_bases(prices.arrival.local_bag)
    and billed.departure.bags.bases()
      == handled.departure_bases(prices.departure.local_bag, prices.transfer_bag)
}

// Parking depends on when it began and ended, and not on the stands in between.
spec fn has_right_parking_charge(billed: Invoice, prices: Tariff, records: Visit) -> Bool {
  rates = prices.parking
  tonnes = tonnes_owed(prices, records)
  parking.is_shown(billed.parking, records.stands, tonnes, rates)
    and every from: Moment, until: Moment {
      if parking.spans(records.stands, from, until) {
        billed.parking.total.units
          == parking.periods_owed(until - from, rates) * tonnes * rates.per_tonne.units
      }
    }
}

// Each flight gets the rebates for its own route and day, and parking gets none.
spec fn has_right_rebates(billed: Invoice, prices: Tariff, records: Visit) -> Bool {
  Visit { airline, arrival, departure, .. } = records
  landed = dutch_time.date(arrival.runway_time)
  took_off = dutch_time.date(departure.runway_time)
  has_its_rebates(billed.arrival, arrival, landed, airline, prices.new_routes)
    and has_its_rebates(billed.departure, departure, took_off, airline, prices.new_routes)
    and billed.parking.rebates.is_empty()
}

// True if the flight has the rebates that it earned on `day`, each on its own kind of charge.
spec fn has_its_rebates(
  billed: FlightBill,
  flight: Flight,
  day: time.Date,
  airline: AirlineCode,
  offered: [RouteRebate],
) -> Bool {
  opaque
  earned = rebates.due(offered, airline, flight.airport, day)
  rebates.are_deducted(earned, flight.passengers, :runway, billed.runway)
    and rebates.are_deducted(earned, flight.passengers, :passengers, billed.passengers)
    and rebates.are_deducted(earned, flight.passengers, :bags, billed.bags)
}

// The rest rule out harm. They use none of the rules above, so they don't share a mistake in one.

// No airline pays for a heavier or a fuller aircraft than any that flies.
spec fn has_plausible_weights_and_passengers(billed: Invoice) -> Bool {
  is_not_too_heavy_or_full(billed.arrival) and is_not_too_heavy_or_full(billed.departure)
}

spec fn is_not_too_heavy_or_full(billed: FlightBill) -> Bool {
  billed.runway.bases() is [:weight(weight), ..]
    and weight.max_takeoff_kg <= 700_000
    and billed.passengers.bases() is [:passengers(local), :passengers(transfer)]
    and local.count + transfer.count <= 1000
}

// No more than the longest taxi is left off either end of the parking clock.
spec fn leaves_only_taxis_off_parking(billed: Invoice, prices: Tariff, records: Visit) -> Bool {
  longest = prices.parking.max_taxi_minutes * 60_000_000
  billed.parking.bases() is [:parking(clock)]
    and 0 <= (clock.from - records.arrival.runway_time).micros() <= longest
    and 0 <= (records.departure.runway_time - clock.until).micros() <= longest
}

// No flight gets two rebates of one name, however it's written, on the same kind of charge.
spec fn grants_no_rebate_twice(billed: Invoice) -> Bool {
  has_no_rebate_twice(billed.arrival) and has_no_rebate_twice(billed.departure)
}

spec fn has_no_rebate_twice(billed: FlightBill) -> Bool {
  rebates.have_distinct_names(billed.runway)
    and rebates.have_distinct_names(billed.passengers)
    and rebates.have_distinct_names(billed.bags)
}

// No money goes to an airline that the tariff offers nothing. `has_its_rebates` implies that too,
// but only as long as `rebates.due` and `rebates.are_deducted` are right.
spec fn rebates_only_listed_airlines(billed: Invoice, prices: Tariff, records: Visit) -> Bool {
  prices.new_routes.any(rebate => rebate.airline == records.airline)
    or (is_paid_in_full(billed.arrival) and is_paid_in_full(billed.departure))
}

spec fn is_paid_in_full(billed: FlightBill) -> Bool {
  billed.total.units
    == billed.runway.charged.units + billed.passengers.charged.units + billed.bags.charged.units
}
