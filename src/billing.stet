// The library's entry point. It reads no files and no clock, so the same records and tariff always
// give the same invoice.
import ./invoice { FlightBill, Heading, Invoice }
import ./runway
import ./tariff { FlightRates, Tariff }
import ./visit { Flight, Visit }

// Fails with a `visit.Contradiction` if the records disagree, or with `money.TooLarge`.
pub fn bill(prices: Tariff, records: Visit) -> Invoice uses nothing {
  if records.contradiction() is some(contradiction) { fail contradiction }

  heading = Heading {
    reference: records.reference,
    airline: records.airline,
    registration: records.aircraft.registration,
    tariff: prices.name,
  }

  Invoice(
    heading,
    bill_flight(records, records.arrival, prices.arrival),
    bill_flight(records, records.departure, prices.departure),
  )
}

fn bill_flight(records: Visit, flight: Flight, rates: FlightRates) -> FlightBill {
  FlightBill(flight, runway.charges(records.aircraft.max_takeoff_kg, rates))
}
