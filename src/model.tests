// Compares `bill` with a slow, plain model of README.md's rules, which counts in whole cents and
// calls none of the library. The values are few and small, so that ties and repeats are common.
import time
import ./billing { bill }
import ./invoice { Invoice }
import ./money { Euro, Percent }
import ./noise { NoiseClass, NoiseTariff }
import ./samples { moment }
import ./tariff { ChargeKind, FlightRates, Offer, ParkingRates, RouteRebate, Tariff }
import ./visit {
  Aircraft, Decibels, Flight, NoiseFigures, NoisePoint, PassengerCounts, Routing, Scan, Stay, Visit,
}

type Few = Int where 0 <= it <= 3
type Hundred = Int where 0 <= it <= 100
type Cents = Int where 0 <= it <= 2000

data Rates { tonne: Cents, minimum: Cents, local: Cents, transfer: Cents, bag: Cents }

data Leg {
  is_new_route: Bool,
  local: Hundred,
  transfer: Hundred,
  scans: List<(Few, Bool)>,
  rates: Rates,
}

data Stop { parked: Hundred, towed: Few }  // in minutes
type Deal = percent(Hundred) | per_passenger(Cents) | per_flight(Cents)
data Scheme { is_rival: Bool, first_day: Few, extra_days: Few, kind: ChargeKind, deal: Deal }

pub type World {
  quarter_tonnes: Hundred,
  minimum_tonnes: Few,
  margin: Few?,
  default_class: Few,
  arrival: Leg,
  departure: Leg,
  transfer_bag: Cents,
  first_stop: Stop,
  later_stops: List<Stop>,
  free_minutes: Hundred,
  period_quarters: Few,
  parking_rate: Cents,
  schemes: List<Scheme>,
}

// Class n needs a margin of n, apart from class 0, which takes the rest.
const class_percents = [55, 0, -15, -100]

// The aircraft lands at 23:00 on day 1, so many visits end on another day.
const landing_minute = 23 * 60

fn World.kilograms(self) -> Int { max(@quarter_tonnes * 250, 1) }
fn World.period_minutes(self) -> Int { (@period_quarters + 1) * 15 }
fn World.stops(self) -> List<Stop> { [@first_stop] + @later_stops }

// Taxiing in and out takes a minute each.
fn World.visit_minutes(self) -> Int { 2 + @stops().sum(stop => stop.parked + stop.towed) }

fn World.tonnes(self) -> Int {
  var tonnes: Int = @minimum_tonnes
  while tonnes * 1000 < @kilograms() { tonnes += 1 }
  tonnes
}

fn percent_of(cents: Int, percent: Int) -> Int {
  (cents * percent.abs() + 50) / 100 * percent.sign()
}

fn World.runway_cents(self, rates: Rates) -> Int {
  by_weight = @tonnes() * rates.tonne
  class = @margin else @default_class
  max(by_weight + percent_of(by_weight, class_percents[class]), rates.minimum)
}

fn World.bag_cents(self) -> (Int, Int) {
  var arriving = 0, departing = 0
  for bag in 0..=3 {
    came = @arrival.scans.any(scan => scan.0 == bag)
    left = @departure.scans.any(scan => scan.0 == bag)
    is_marked = (@arrival.scans + @departure.scans).any(scan => scan.0 == bag and scan.1)
    if left {
      departing += if came or is_marked { @transfer_bag } else { @departure.rates.bag }
    } else if came and not is_marked {
      arriving += @arrival.rates.bag
    }
  }

  (arriving, departing)
}

fn World.parking_cents(self) -> Int {
  stops = @stops()
  minutes = stops.sum(stop => stop.parked + stop.towed) - stops[stops.size - 1].towed
  var covered: Int = @free_minutes, cents = 0
  while covered < minutes {
    covered += @period_minutes()
    cents += @tonnes() * @parking_rate
  }

  cents
}

fn World.after_rebates(self, leg: Leg, day: Int, kind: ChargeKind, cents: Int) -> Int {
  var left = cents
  for scheme in @schemes {
    is_current = scheme.first_day <= day <= scheme.first_day + scheme.extra_days
    if scheme.is_rival or scheme.kind != kind or not leg.is_new_route or not is_current { continue }
    left -= match scheme.deal {
      :percent(percent) => percent_of(cents, percent)
      :per_passenger(each_one) => each_one * (leg.local + leg.transfer)
      :per_flight(amount) => amount
    }
  }

  max(left, 0)
}

fn World.flight_cents(self, leg: Leg, day: Int, bag_cents: Int) -> Int {
  passenger_cents = leg.local * leg.rates.local + leg.transfer * leg.rates.transfer
  @after_rebates(leg, day, :runway, @runway_cents(leg.rates))
    + @after_rebates(leg, day, :passengers, passenger_cents)
    + @after_rebates(leg, day, :bags, bag_cents)
}

// The rest turns a World into the library's input.

fn date(day: Int) -> time.Date { time.Date.of(2027, 6, 10 + day) else panic("that's a date") }

fn Rates.to_input(self) -> FlightRates {
  FlightRates {
    per_tonne: Euro.units(@tonne),
    minimum_charge: Euro.units(@minimum),
    local_passenger: Euro.units(@local),
    transfer_passenger: Euro.units(@transfer),
    local_bag: Euro.units(@bag),
  }
}

fn Scheme.to_input(self) -> RouteRebate {
  offer: Offer = match @deal {
    :percent(percent) => :percent(Percent(percent))
    :per_passenger(cents) => :per_passenger(Euro.units(cents))
    :per_flight(cents) => :per_flight(Euro.units(cents))
  }

  RouteRebate {
    name: "New route",
    airline: if @is_rival { "BT" } else { "KL" },
    airport: "TLL",
    first_day: date(@first_day),
    last_day: date(@first_day + @extra_days),
    applies_to: @kind,
    offer,
  }
}

fn World.to_tariff(self) -> Tariff {
  classes = [3, 2, 1, 0].map(n => NoiseClass {
    name: "{n}",
    min_margin: if n == 0 { none } else { Decibels(n) },
    percent: Percent(class_percents[n]),
  })

  Tariff {
    name: "Model",
    minimum_tonnes: @minimum_tonnes,
    noise: NoiseTariff { classes, default_class: "{@default_class}" },
    arrival: @arrival.rates.to_input(),
    departure: @departure.rates.to_input(),
    transfer_bag: Euro.units(@transfer_bag),
    parking: ParkingRates {
      free_minutes: @free_minutes,
      period_minutes: @period_minutes(),
      per_tonne: Euro.units(@parking_rate),
    },
    new_routes: @schemes.map(scheme => scheme.to_input()),
  }
}

fn Leg.to_input(self, runway_time: Moment) -> Flight {
  Flight {
    number: "KL1",
    airport: if @is_new_route { "TLL" } else { "OSL" },
    runway_time,
    passengers: PassengerCounts { local: @local, transfer: @transfer },
    bag_scans: @scans.map(((bag, is_marked)) => Scan {
      tag: "007400000{bag}",
      routing: if is_marked { Routing.transfer } else { Routing.local },
    }),
  }
}

fn figures(margin: Few) -> NoiseFigures {
  NoiseFigures {
    lateral: NoisePoint { level: 90, limit: 92 },
    flyover: NoisePoint { level: 87, limit: 85 },
    approach: NoisePoint { level: Decibels(100 - margin), limit: 100 },
  }
}

fn World.to_visit(self, lists_stands_backward: Bool) -> Visit {
  landing = moment("{date(1)}T00:00:00+02:00") + landing_minute * 1m
  var stands = List<Stay>(), now = landing + 1m
  for at, stop in @stops() {
    stands.push(Stay { stand: "D{at}", on_blocks: now, off_blocks: now + stop.parked * 1m })
    now += (stop.parked + stop.towed) * 1m
  }

  if lists_stands_backward { stands.reverse() }

  Visit {
    reference: "1",
    airline: "KL",
    aircraft: Aircraft {
      registration: "PH-BXA",
      max_takeoff_kg: @kilograms(),
      noise: @margin.map(margin => figures(margin)),
    },
    arrival: @arrival.to_input(landing),
    departure: @departure.to_input(landing + @visit_minutes() * 1m),
    stands,
  }
}

// An invoice for other tests to look at.
pub fn World.invoice(self) -> Invoice { bill(@to_tariff(), @to_visit(false)) }

test "the invoice agrees with a plain model" (world: World, lists_stands_backward: Bool) {
  departure_day = 1 + (landing_minute + world.visit_minutes()) / (24 * 60)
  (arriving_bags, departing_bags) = world.bag_cents()
  arrival = world.flight_cents(world.arrival, 1, arriving_bags)
  departure = world.flight_cents(world.departure, departure_day, departing_bags)

  billed = bill(world.to_tariff(), world.to_visit(lists_stands_backward))
  expect billed.arrival.total.units == arrival
  expect billed.departure.total.units == departure
  expect billed.total.units == arrival + departure + world.parking_cents()
}
