// The charges for one flight's passengers.
import ./invoice { Section }
import ./lines { Items, Line }
import ./money
import ./tariff { FlightRates }
import ./visit { PassengerCounts }

pub spec fn cents_owed(counts: PassengerCounts, rates: FlightRates) -> Int {
  counts.local * rates.local_passenger.units + counts.transfer * rates.transfer_passenger.units
}

// True if the section shows these counts, each at its own rate, and charges for nothing else.
pub spec fn are_billed(section: Section, counts: PassengerCounts, rates: FlightRates) -> Bool {
  section.charged.units == cents_owed(counts, rates)
    and section.bases() == [
      :passengers(Items { routing: :local, count: counts.local, price: rates.local_passenger }),
      :passengers(Items {
        routing: :transfer,
        count: counts.transfer,
        price: rates.transfer_passenger,
      }),
    ]
}

pub fn charges(counts: PassengerCounts, rates: FlightRates) -> Section {
  claim succeeds == money.fits(cents_owed(counts, rates))
  claim if succeeds { are_billed(result, counts, rates) }

  local = Items { routing: :local, count: counts.local, price: rates.local_passenger }
  transfer = Items { routing: :transfer, count: counts.transfer, price: rates.transfer_passenger }
  Section([Line(:passengers(local)), Line(:passengers(transfer))])
}
