// The library's entry point. It reads no files and no clock, so the same records and tariff always
// give the same invoice.
import ./bags
import ./invoice { FlightBill, Heading, Invoice }
import ./noise
import ./parking
import ./passengers
import ./runway
import ./tariff { Tariff }
import ./visit { Visit }

// Fails with a `visit.Contradiction` if the records disagree, or with `money.TooLarge`.
pub fn bill(prices: Tariff, records: Visit) -> Invoice uses nothing {
  claim (fails visit.Contradiction(_)) == not visit.is_possible(records)
  claim if succeeds {
    noise.is_right_class(result.heading.noise.class, prices.noise, records.aircraft.noise)
  }

  if records.contradiction() is some(contradiction) { fail contradiction }

  aircraft = records.aircraft
  rating = noise.rate(prices.noise, aircraft.noise)
  tonnes = runway.billed_tonnes(aircraft.max_takeoff_kg, prices.minimum_tonnes)
  handled = bags.identify(records.arrival.bag_scans, records.departure.bag_scans)

  arrival = FlightBill(
    records.arrival,
    runway.charges(aircraft.max_takeoff_kg, tonnes, rating.class, prices.arrival),
    passengers.charges(records.arrival.passengers, prices.arrival),
    handled.arrival_charges(prices.arrival.local_bag),
  )

  departure = FlightBill(
    records.departure,
    runway.charges(aircraft.max_takeoff_kg, tonnes, rating.class, prices.departure),
    passengers.charges(records.departure.passengers, prices.departure),
    handled.departure_charges(prices.departure.local_bag, prices.transfer_bag),
  )

  heading = Heading {
    reference: records.reference,
    airline: records.airline,
    registration: aircraft.registration,
    tariff: prices.name,
    noise: rating,
  }

  Invoice(heading, arrival, departure, parking.charges(records.stands, tonnes, prices.parking))
}
