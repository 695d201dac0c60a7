// The charges for one flight's passengers.
import ./invoice { Section }
import ./lines { Items, Line }
import ./tariff { FlightRates }
import ./visit { PassengerCounts }

pub fn charges(counts: PassengerCounts, rates: FlightRates) -> Section {
  claim if succeeds {
    result.charged.units
      == counts.local * rates.local_passenger.units
        + counts.transfer * rates.transfer_passenger.units
  }

  local = Items { routing: :local, count: counts.local, price: rates.local_passenger }
  transfer = Items { routing: :transfer, count: counts.transfer, price: rates.transfer_passenger }
  Section([Line(:passengers(local)), Line(:passengers(transfer))])
}
