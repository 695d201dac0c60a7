// The airport's prices.
import json { Json }
import ./money { Price }
import ./noise { NoiseTariff }
import ./visit { Name }

pub data Tariff { name: Name, noise: NoiseTariff, arrival: FlightRates, departure: FlightRates }

pub Tariff is Json

// Arrivals and departures each have their own rates.
pub data FlightRates { per_tonne: Price }
