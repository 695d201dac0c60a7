// The charges for one landing or one take-off.
import ./invoice { Section }
import ./lines { Line, Noise, Weight }
import ./money { Count }
import ./noise { NoiseClass }
import ./tariff { FlightRates }
import ./visit { Kilograms }

// Every tonne that's begun counts in full.
pub fn billed_tonnes(max_takeoff_kg: Kilograms) -> Count {
  claim (result - 1) * 1000 < max_takeoff_kg <= result * 1000

  max_takeoff_kg.ceil_div(1000)
}

pub fn charges(max_takeoff_kg: Kilograms, class: NoiseClass, rates: FlightRates) -> Section {
  tonnes = billed_tonnes(max_takeoff_kg)
  weight = Line(:weight(Weight { max_takeoff_kg, tonnes, per_tonne: rates.per_tonne }))
  adjustment =
    Line(:noise(Noise { class: class.name, percent: class.percent, weight_charge: weight.amount }))
  Section([weight, adjustment])
}

expect billed_tonnes(79_000) == 79
expect billed_tonnes(79_001) == 80
