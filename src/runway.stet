// The charges for one landing or one take-off.
import ./invoice { Section }
import ./lines { Line, Minimum, Noise, Tonnes, Weight }
import ./money { Count }
import ./noise { NoiseClass }
import ./tariff { FlightRates }
import ./visit { Kilograms }

// Every tonne that's begun counts in full.
pub fn billed_tonnes(max_takeoff_kg: Kilograms, minimum_tonnes: Count) -> Tonnes {
  claim result >= minimum_tonnes and result * 1000 >= max_takeoff_kg
  claim result == minimum_tonnes or (result - 1) * 1000 < max_takeoff_kg

  max(max_takeoff_kg.ceil_div(1000), minimum_tonnes)
}

// The minimum is a floor, and never adds to a charge that has reached it.
pub spec fn cents_owed(tonnes: Int, class: NoiseClass, rates: FlightRates) -> Int {
  by_weight = rates.per_tonne.units * tonnes
  max(by_weight + money.cents_in_share(by_weight, class.percent), rates.minimum_charge.units)
}

// True if the section shows this weight and class, and a minimum only where that adds something.
pub spec fn is_shown(
  section: Section,
  max_takeoff_kg: Kilograms,
  tonnes: Tonnes,
  class: NoiseClass,
  rates: FlightRates,
) -> Bool {
  opaque
  bases = section.bases()
  [:weight(weight), :noise(noise), ..] = bases else return false
  by_weight = rates.per_tonne.units * tonnes
  adjusted = by_weight + money.cents_in_share(by_weight, class.percent)
  weight == Weight { max_takeoff_kg, tonnes, per_tonne: rates.per_tonne }
    and noise.class == class.name
    and noise.percent == class.percent
    and noise.weight_charge.units == by_weight
    and if adjusted >= rates.minimum_charge.units {
      bases.size == 2
    } else {
      bases is [_, _, :minimum(top_up)]
        and top_up.minimum == rates.minimum_charge
        and top_up.charged.units == adjusted
    }
}

// A noise discount comes off a weight charge that has to fit first.
pub spec fn cents_before_discount(tonnes: Int, class: NoiseClass, rates: FlightRates) -> Int {
  max(rates.per_tonne.units * tonnes, cents_owed(tonnes, class, rates))
}

pub fn charges(
  max_takeoff_kg: Kilograms,
  tonnes: Tonnes,
  class: NoiseClass,
  rates: FlightRates,
) -> Section {
  claim succeeds == money.fits(cents_before_discount(tonnes, class, rates))
  claim if succeeds { result.charged.units == cents_owed(tonnes, class, rates) }
  claim if succeeds { is_shown(result, max_takeoff_kg, tonnes, class, rates) }

  weight = Line(:weight(Weight { max_takeoff_kg, tonnes, per_tonne: rates.per_tonne }))
  adjustment =
    Line(:noise(Noise { class: class.name, percent: class.percent, weight_charge: weight.amount }))
  charged = money.add(weight.amount, adjustment.amount)
  if charged >= rates.minimum_charge { return Section([weight, adjustment]) }

  top_up = Line(:minimum(Minimum { minimum: rates.minimum_charge, charged }))
  Section([weight, adjustment, top_up])
}

expect billed_tonnes(79_000, 20) == 79
expect billed_tonnes(79_001, 20) == 80
expect billed_tonnes(5_700, 20) == 20
