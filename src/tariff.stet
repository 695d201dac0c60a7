// The airport's prices.
import json { Json }
import ./money { Count, Price }
import ./noise { NoiseTariff }
import ./visit { Name }

pub data Tariff {
  name: Name,
  minimum_tonnes: Count = 0,
  noise: NoiseTariff,
  arrival: FlightRates,
  departure: FlightRates,
  transfer_bag: Price,  // for the whole transfer, and billed to the departure
  parking: ParkingRates,
}

pub Tariff is Json

// Arrivals and departures each have their own rates.
pub data FlightRates {
  per_tonne: Price,
  minimum_charge: Price = 0,  // for weight and noise together
  local_passenger: Price,
  transfer_passenger: Price,
  local_bag: Price,
}

pub data ParkingRates {
  free_minutes: Count,
  period_minutes: PeriodMinutes,
  per_tonne: Price,  // for each period that's begun after the free time
}

pub type PeriodMinutes = Int where it >= 1, "must be at least 1"
