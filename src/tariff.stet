// The airport's prices.
import json { Json }
import time
import ./matching { NameKey, name_key }
import ./money { Count, Percent, Price }
import ./noise { NoiseTariff }
import ./visit { AirlineCode, AirportCode, Name }

pub data Tariff {
  name: Name,
  minimum_tonnes: Count = 0,
  noise: NoiseTariff,
  arrival: FlightRates,
  departure: FlightRates,
  transfer_bag: Price,               // for the whole transfer, and billed to the departure
  bag_window_minutes: Count = 2880,  // in a run, how far apart two flights of one bag may be
  parking: ParkingRates,
  new_routes: RouteRebates = [],
  volume_rebate: VolumeTerms? = none,
}

// A volume rebate is either given in full or left out. This refuses a null there, which would
// silently bill without the rebate. It doesn't reach inner records, so `min_margin` may be null.
pub Tariff is Json { null_is_none = false }

// Arrivals and departures each have their own rates.
pub data FlightRates {
  per_tonne: Price,
  minimum_charge: Price = 0,  // for weight and noise together
  local_passenger: Price,
  transfer_passenger: Price,
  local_bag: Price,
}

pub data ParkingRates {
  free_minutes: Count,
  period_minutes: PeriodMinutes,
  per_tonne: Price,              // for each period that's begun after the free time
  max_taxi_minutes: Count = 90,  // between the runway and the first or the last stand
}

pub type PeriodMinutes = Int where it >= 1, "must be at least 1"

// In a run, each of an airline's visits after its first `after_visits` earns `per_visit` off its
// runway charges.
pub data VolumeTerms { after_visits: Count, per_visit: Price }

// A rebate on one airline's flights to and from one airport.
pub data RouteRebate {
  name: Name,
  airline: AirlineCode,
  airport: AirportCode,
  first_day: time.Date,
  last_day: time.Date,
  applies_to: ChargeKind,
  offer: Offer,
} where first_day <= last_day, "last_day can't be before first_day"

// Parking isn't among these, since it belongs to neither flight's route.
pub type ChargeKind = runway | passengers | bags

pub type Offer = percent(RebatePercent) | per_passenger(Price) | per_flight(Price)
pub type RebatePercent = Percent where 0 <= it <= 100, "must be 0 to 100"

// A rebate that was listed twice would be granted twice.
pub type RouteRebates = List<RouteRebate>
  where not has_overlap(it),
    "two rebates overlap: they have the same name, airline, airport and applies_to, and share a day"

spec fn overlap(a: RouteRebate, b: RouteRebate) -> Bool {
  name_key(a.name) == name_key(b.name)
    and a.airline == b.airline
    and a.airport == b.airport
    and a.applies_to == b.applies_to
    and a.first_day <= b.last_day
    and b.first_day <= a.last_day
}

pub spec fn are_apart(rebates: [RouteRebate]) -> Bool {
  every later in 0..rebates.size {
    every earlier in 0..later { not overlap(rebates[earlier], rebates[later]) }
  }
}

// Goes through the calendar once, since comparing every pair would be slow for a long tariff.
fn has_overlap(rebates: [RouteRebate]) -> Bool {
  claim result == not are_apart(rebates)

  by_start = rebates.sorted_by(rebate => rebate.first_day)
  proof permutation_all_pairs(rebates, by_start, (a, b) => not overlap(a, b))

  var last_days = Map<RebateKey, time.Date>()
  for at, rebate in by_start {
    invariant every earlier in 0..at {
      last_days.get(by_start[earlier].key()) is some(last_day)
        and by_start[earlier].last_day <= last_day
    }

    invariant every key, last_day in last_days {
      by_start[..at].any(earlier => earlier.key() == key and earlier.last_day == last_day)
    }

    invariant are_apart(by_start[..at])

    key = rebate.key()
    if last_days.get(key) is some(last_day) and rebate.first_day <= last_day { return true }
    last_days[key] = rebate.last_day
  }

  false
}

type RebateKey = (NameKey, Text, Text, ChargeKind)

fn RouteRebate.key(self) -> RebateKey { (name_key(@name), @airline, @airport, @applies_to) }
