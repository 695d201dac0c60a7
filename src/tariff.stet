// The airport's prices.
import json { Json }
import ./money { Price }
import ./visit { Name }

pub data Tariff { name: Name, arrival: FlightRates, departure: FlightRates }

pub Tariff is Json

// Arrivals and departures each have their own rates.
pub data FlightRates { per_tonne: Price }
