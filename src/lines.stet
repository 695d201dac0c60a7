// The lines of an invoice. A line's amount can only be worked out from its basis, so the two can't
// disagree.
import json { Json }
import ./money { Count, Euro, Percent, Price }
import ./tariff { Offer }
import ./visit { Name, PassengerCounts, Routing }

pub type Basis =
  | weight(Weight)
  | noise(Noise)
  | minimum(Minimum)
  | passengers(Items)
  | bags(Items)
  | onward_bags(OnwardBags)  // listed so that every bag is accounted for, but not billed
  | later_bags(LaterBags)    // likewise, for a flight's other bags that a later flight pays for
  | parking(Parking)
  | rebate(Rebate)

pub Basis is Json { tag = :member("type") }

pub type Tonnes = Int where it >= 1

// Wider than a visit's weight, so that invoices from before its limits can still be read.
pub type InvoicedKilograms = Int where it >= 1, "must be at least 1"

pub data Weight { max_takeoff_kg: InvoicedKilograms, tonnes: Tonnes, per_tonne: Price }
pub data Noise { class: Name, percent: Percent, weight_charge: Price }
pub data Minimum { minimum: Price, charged: Price }
pub data Items { routing: Routing, count: Count, price: Price }
pub data OnwardBags { count: Count }
pub data LaterBags { count: Count }

pub data Parking {
  from: Moment,
  until: Moment,
  minutes: Count,
  free_minutes: Count,
  period_minutes: Count,
  periods: Count,
  tonnes: Tonnes,
  per_tonne: Price,
}

pub data Rebate {
  name: Name,
  offer: Offer,
  passengers: PassengerCounts,
  charged: Price,  // the charges that it applies to
  limit: Price,    // what earlier rebates have left of them
}

pub spec fn cents_offered(offer: Offer, passengers: PassengerCounts, charged: Price) -> Int {
  match offer {
    :percent(percent) => money.cents_in_share(charged.units, percent)
    :per_passenger(price) => (passengers.local + passengers.transfer) * price.units
    :per_flight(price) => price.units
  }
}

// What an airline gets when it checks a line by hand.
pub spec fn cents_for(basis: Basis) -> Int {
  match basis {
    :weight(weight) => weight.tonnes * weight.per_tonne.units
    :noise(noise) => money.cents_in_share(noise.weight_charge.units, noise.percent)
    :minimum(top_up) => top_up.minimum.units - top_up.charged.units
    :passengers(items) | :bags(items) => items.count * items.price.units
    :onward_bags(_) | :later_bags(_) => 0
    :parking(parking) => parking.periods * parking.tonnes * parking.per_tonne.units
    // A reader of JSON runs this, and can't be built with a negation that it can't show to fit.
    :rebate(rebate) =>
      0 - min(cents_offered(rebate.offer, rebate.passengers, rebate.charged), rebate.limit.units)
  }
}

pub type Line { pub readonly basis: Basis, pub readonly amount: Euro }
  claim @amount.units == cents_for(@basis)

pub Line is Json

internal fn Line.new(take basis: Basis) -> Line {
  claim succeeds == money.fits(cents_for(old basis))
  claim if succeeds { result.basis == old basis }

  amount: Euro = match basis {
    :weight(weight) => money.times(weight.per_tonne, weight.tonnes)
    :noise(noise) => money.share(noise.weight_charge, noise.percent)
    :minimum(top_up) => top_up.minimum - top_up.charged
    :passengers(items) | :bags(items) => money.times(items.price, items.count)
    :onward_bags(_) | :later_bags(_) => 0
    :parking(parking) =>
      money.times(money.times(parking.per_tonne, parking.periods), parking.tonnes)
    :rebate(rebate) => -rebate.granted()
  }

  Line { basis, amount }
}

fn Rebate.granted(self) -> Price {
  offered: i128 = match @offer {
    :percent(percent) => money.share(@charged, percent).units
    :per_passenger(price) => @passengers.total() * price.units
    :per_flight(price) => price.units
  }

  if offered < @limit.units { Euro.units(Int(offered)) } else { @limit }
}
