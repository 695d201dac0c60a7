// The airport's prices.
import json { Json }
import time
import ./money { Count, Percent, Price }
import ./noise { NoiseTariff }
import ./visit { AirlineCode, AirportCode, Name }

pub data Tariff {
  name: Name,
  minimum_tonnes: Count = 0,
  noise: NoiseTariff,
  arrival: FlightRates,
  departure: FlightRates,
  transfer_bag: Price,  // for the whole transfer, and billed to the departure
  parking: ParkingRates,
  new_routes: List<RouteRebate> = [],
}

pub Tariff is Json

// Arrivals and departures each have their own rates.
pub data FlightRates {
  per_tonne: Price,
  minimum_charge: Price = 0,  // for weight and noise together
  local_passenger: Price,
  transfer_passenger: Price,
  local_bag: Price,
}

pub data ParkingRates {
  free_minutes: Count,
  period_minutes: PeriodMinutes,
  per_tonne: Price,              // for each period that's begun after the free time
  max_taxi_minutes: Count = 90,  // between the runway and the first or the last stand
}

pub type PeriodMinutes = Int where it >= 1, "must be at least 1"

// A rebate on one airline's flights to and from one airport.
pub data RouteRebate {
  name: Name,
  airline: AirlineCode,
  airport: AirportCode,
  first_day: time.Date,
  last_day: time.Date,
  applies_to: ChargeKind,
  offer: Offer,
} where first_day <= last_day, "last_day can't be before first_day"

// Parking isn't among these, since it belongs to neither flight's route.
pub type ChargeKind = runway | passengers | bags

pub type Offer = percent(RebatePercent) | per_passenger(Price) | per_flight(Price)
pub type RebatePercent = Percent where 0 <= it <= 100, "must be 0 to 100"
