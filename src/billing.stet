// The library's entry point. It reads no files and no clock, so the same records and tariff always
// give the same invoice.
import ./invoice { FlightBill, Heading, Invoice }
import ./noise { NoiseClass }
import ./runway
import ./tariff { FlightRates, Tariff }
import ./visit { Flight, Visit }

// Fails with a `visit.Contradiction` if the records disagree, or with `money.TooLarge`.
pub fn bill(prices: Tariff, records: Visit) -> Invoice uses nothing {
  claim if succeeds {
    noise.is_right_class(result.heading.noise.class, prices.noise, records.aircraft.noise)
  }

  if records.contradiction() is some(contradiction) { fail contradiction }

  rating = noise.rate(prices.noise, records.aircraft.noise)
  heading = Heading {
    reference: records.reference,
    airline: records.airline,
    registration: records.aircraft.registration,
    tariff: prices.name,
    noise: rating,
  }

  Invoice(
    heading,
    bill_flight(records, records.arrival, prices.arrival, rating.class),
    bill_flight(records, records.departure, prices.departure, rating.class),
  )
}

fn bill_flight(
  records: Visit,
  flight: Flight,
  rates: FlightRates,
  class: NoiseClass,
) -> FlightBill {
  FlightBill(flight, runway.charges(records.aircraft.max_takeoff_kg, class, rates))
}
