// Compares `bill` with a slow, plain model of README.md's rules, which counts in whole cents and
// calls none of the library. The values are few and small, so that ties and repeats are common.
import time
import ./billing { bill }
import ./invoice { Invoice }
import ./money { Euro, Percent }
import ./noise { NoiseClass, NoiseTariff }
import ./printing
import ./samples { moment }
import ./spellings { Spelling, respell }
import ./tariff { ChargeKind, FlightRates, Offer, ParkingRates, RouteRebate, RouteRebates, Tariff }
import ./visit {
  Aircraft, Decibels, Flight, NoiseFigures, NoisePoint, PassengerCounts, Routing, Scan, Stay, Visit,
}

type Few = Int where 0 <= it <= 3
type Hundred = Int where 0 <= it <= 100
type Seconds = Int where 0 <= it < 60
type Margin = Int where -3 <= it <= 3
type Cents = Int where 0 <= it <= 2000

data Rates { tonne: Cents, minimum: Cents, local: Cents, transfer: Cents, bag: Cents }

data Leg {
  is_new_route: Bool,
  local: Hundred,
  transfer: Hundred,
  scans: List<(Few, Bool)>,
  rates: Rates,
}

data Stop { parked: Hundred, towed: Few }  // in minutes
type Deal = percent(Hundred) | per_passenger(Cents) | per_flight(Cents)
data Scheme { is_rival: Bool, first_day: Few, extra_days: Few, kind: ChargeKind, deal: Deal }

pub type World {
  quarter_tonnes: Hundred,
  minimum_tonnes: Few,
  margin: Margin?,
  default_class: Few,
  arrival: Leg,
  departure: Leg,
  transfer_bag: Cents,
  first_stop: Stop,
  later_stops: List<Stop>,
  odd_seconds: Seconds,  // added to the last stop
  free_minutes: Hundred,
  period_quarters: Few,
  parking_rate: Cents,
  schemes: List<Scheme>,
}

// Class n needs a margin of n, apart from class 0, which takes the rest.
const class_percents = [55, 0, -15, -100]

// The aircraft lands at 23:00 on day 1, so many visits end on another day.
const landing_minute = 23 * 60

fn World.kilograms(self) -> Int { max(@quarter_tonnes * 250, 600) }
fn World.period_minutes(self) -> Int { (@period_quarters + 1) * 15 }
fn World.stops(self) -> List<Stop> { [@first_stop] + @later_stops }

// Taxiing in and out takes a minute each.
fn World.visit_minutes(self) -> Int { 2 + @stops().sum(stop => stop.parked + stop.towed) }

fn World.departure_day(self) -> Int { 1 + (landing_minute + @visit_minutes()) / (24 * 60) }

fn World.tonnes(self) -> Int {
  var tonnes: Int = @minimum_tonnes
  while tonnes * 1000 < @kilograms() { tonnes += 1 }
  tonnes
}

fn percent_of(cents: Int, percent: Int) -> Int {
  (cents * percent.abs() + 50) / 100 * percent.sign()
}

fn World.class(self) -> Int { max(@margin else @default_class, 0) }

fn World.runway_cents(self, rates: Rates) -> Int {
  by_weight = @tonnes() * rates.tonne
  max(by_weight + percent_of(by_weight, class_percents[@class()]), rates.minimum)
}

data BagCounts { arriving: Int = 0, onward: Int = 0, departing: Int = 0, transfer: Int = 0 }

fn World.bag_counts(self) -> BagCounts {
  var counts = BagCounts {}
  for bag in 0..=3 {
    came = @arrival.scans.any(scan => scan.0 == bag)
    left = @departure.scans.any(scan => scan.0 == bag)
    is_marked = (@arrival.scans + @departure.scans).any(scan => scan.0 == bag and scan.1)
    if left {
      if came or is_marked { counts.transfer += 1 } else { counts.departing += 1 }
    } else if came {
      if is_marked { counts.onward += 1 } else { counts.arriving += 1 }
    }
  }

  counts
}

fn World.bag_cents(self) -> (Int, Int) {
  counts = @bag_counts()
  departing = counts.departing * @departure.rates.bag + counts.transfer * @transfer_bag
  (counts.arriving * @arrival.rates.bag, departing)
}

fn World.parked_seconds(self) -> Int {
  stops = @stops()
  (stops.sum(stop => stop.parked + stop.towed) - stops[stops.size - 1].towed) * 60 + @odd_seconds
}

fn World.periods(self) -> Int {
  var periods = 0
  while (@free_minutes + periods * @period_minutes()) * 60 < @parked_seconds() { periods += 1 }
  periods
}

fn World.parking_cents(self) -> Int { @periods() * @tonnes() * @parking_rate }

fn Scheme.is_current(self, day: Int) -> Bool { @first_day <= day <= @first_day + @extra_days }

fn Scheme.applies(self, leg: Leg, day: Int, kind: ChargeKind) -> Bool {
  not @is_rival and @kind == kind and leg.is_new_route and @is_current(day)
}

fn Scheme.clashes(self, other: Scheme) -> Bool {
  @is_rival == other.is_rival
    and @kind == other.kind
    and any day in 0..=6 { @is_current(day) and other.is_current(day) }
}

// Schemes share one name wherever a tariff allows that.
fn World.scheme_name(self, at: Int) -> Text {
  if @schemes[..at].any(earlier => earlier.clashes(@schemes[at])) { "Route-{at}" } else { "Route" }
}

fn Scheme.offered(self, leg: Leg, charged: Int) -> Int {
  match @deal {
    :percent(percent) => percent_of(charged, percent)
    :per_passenger(each_one) => each_one * (leg.local + leg.transfer)
    :per_flight(amount) => amount
  }
}

fn World.after_rebates(self, leg: Leg, day: Int, kind: ChargeKind, cents: Int) -> Int {
  earned = @schemes.filter(scheme => scheme.applies(leg, day, kind))
  max(cents - earned.sum(scheme => scheme.offered(leg, cents)), 0)
}

fn Leg.passenger_cents(self) -> Int { @local * @rates.local + @transfer * @rates.transfer }

fn World.flight_cents(self, leg: Leg, day: Int, bag_cents: Int) -> Int {
  @after_rebates(leg, day, :runway, @runway_cents(leg.rates))
    + @after_rebates(leg, day, :passengers, leg.passenger_cents())
    + @after_rebates(leg, day, :bags, bag_cents)
}

// What the printed invoice should say, with one space between columns and without the amounts,
// which printing.tests works out from these bases.

fn euros(cents: Int) -> Text { "{(cents / 100).with_commas()}.{(cents % 100).zero_pad(2)}" }

fn World.rebate_rows(self, leg: Leg, day: Int, kind: ChargeKind, charged: Int) -> List<Text> {
  var rows = List<Text>(), left = charged
  for at, scheme in @schemes {
    if not scheme.applies(leg, day, kind) { continue }

    offer = match scheme.deal {
      :percent(percent) => "{percent}% of {euros(charged)}"
      :per_passenger(cents) => "{leg.local + leg.transfer} passengers x {euros(cents)}"
      :per_flight(cents) => "{euros(cents)} a flight"
    }

    rows.push("Rebate {@scheme_name(at)}: {offer}, at most {euros(left)}")
    left = max(left - scheme.offered(leg, charged), 0)
  }

  rows
}

fn World.runway_and_passenger_rows(self, leg: Leg, day: Int) -> List<Text> {
  rates = leg.rates
  by_weight = @tonnes() * rates.tonne
  percent = class_percents[@class()]
  adjusted = by_weight + percent_of(by_weight, percent)
  raised = if (@tonnes() - 1) * 1000 >= @kilograms() { "minimum weight; " } else { "" }
  var rows: List<Text> = [
    "Weight {@tonnes()} t x {euros(rates.tonne)} ({raised}certified {@kilograms().with_commas()} kg)",
    "Noise class {@class()}: {percent}% of {euros(by_weight)}",
  ]

  if adjusted < rates.minimum {
    rows.push("Minimum raises {euros(adjusted)} to {euros(rates.minimum)}")
  }

  rows += @rebate_rows(leg, day, :runway, @runway_cents(rates))
  rows.push("Passengers {leg.local} local x {euros(rates.local)}")
  rows.push("Passengers {leg.transfer} transfer x {euros(rates.transfer)}")
  rows + @rebate_rows(leg, day, :passengers, leg.passenger_cents())
}

fn World.rows(self) -> List<Text> {
  reason = if @margin is some(margin) {
    "cumulative margin {margin}.0 EPNdB"
  } else {
    "the default: no noise figures"
  }

  var rows: List<Text> = [
    "Invoice 1",
    "Airline KL",
    "Aircraft PH-BXA",
    "Noise class {@class()} ({reason})",
  ]
  rows += ["Tariff Model", "", "Charge Basis", ""]

  counts = @bag_counts()
  (arriving_bags, departing_bags) = @bag_cents()
  rows.push("Arrival KL1 from {@arrival.airport()}")
  rows.push("landed {clock_after_landing(0)}")
  rows += @runway_and_passenger_rows(@arrival, 1)
  rows.push("Bags {counts.arriving} local x {euros(@arrival.rates.bag)}")
  rows.push("Bags {counts.onward} transfer, billed to the onward flight")
  rows += @rebate_rows(@arrival, 1, :bags, arriving_bags)

  rows += ["Subtotal", "", "Departure KL2 to {@departure.airport()}"]
  rows.push("took off {clock_after_landing(@visit_minutes() * 60)}")
  rows += @runway_and_passenger_rows(@departure, @departure_day())
  rows.push("Bags {counts.departing} local x {euros(@departure.rates.bag)}")
  rows.push("Bags {counts.transfer} transfer x {euros(@transfer_bag)}")
  rows += @rebate_rows(@departure, @departure_day(), :bags, departing_bags)

  periods = if @periods() == 1 { "1 period" } else { "{@periods().with_commas()} periods" }
  rows += ["Subtotal", "", "On the ground"]
  rows.push("Parking {periods} of {@period_minutes()} min x {@tonnes()} t x {euros(@parking_rate)}")
  rows.push("parked {(@parked_seconds() + 59) / 60} min, first {@free_minutes} min free")
  rows.push("{clock_after_landing(60)} to {clock_after_landing(60 + @parked_seconds())}")
  rows + ["", "Total"]
}

fn clock_after_landing(seconds: Int) -> Text {
  at = landing_minute * 60 + seconds
  clock = [at / 3600 % 24, at / 60 % 60, at % 60].map(part => part.zero_pad(2)).join(":")
  "{date(1 + at / 86_400)} {clock} CEST"
}

// The rest turns a World into the library's input.

fn date(day: Int) -> time.Date {
  time.Date.of(2027, 6, 10)?.plus_days(day) else panic("that's a date")
}

fn Rates.to_input(self) -> FlightRates {
  FlightRates {
    per_tonne: Euro.units(@tonne),
    minimum_charge: Euro.units(@minimum),
    local_passenger: Euro.units(@local),
    transfer_passenger: Euro.units(@transfer),
    local_bag: Euro.units(@bag),
  }
}

fn Leg.airport(self) -> Text {
  if @is_new_route { "TLL" } else { "OSL" }
}

fn Scheme.to_input(self, name: Str) -> RouteRebate {
  offer: Offer = match @deal {
    :percent(percent) => :percent(Percent(percent))
    :per_passenger(cents) => :per_passenger(Euro.units(cents))
    :per_flight(cents) => :per_flight(Euro.units(cents))
  }

  RouteRebate {
    name,
    airline: if @is_rival { "BT" } else { "KL" },
    airport: "TLL",
    first_day: date(@first_day),
    last_day: date(@first_day + @extra_days),
    applies_to: @kind,
    offer,
  }
}

fn World.to_tariff(self) -> Tariff {
  classes = [3, 2, 1, 0].map(n => NoiseClass {
    name: "{n}",
    min_margin: if n == 0 { none } else { Decibels(n) },
    percent: Percent(class_percents[n]),
  })

  Tariff {
    name: "Model",
    minimum_tonnes: @minimum_tonnes,
    noise: NoiseTariff { classes, default_class: "{@default_class}" },
    arrival: @arrival.rates.to_input(),
    departure: @departure.rates.to_input(),
    transfer_bag: Euro.units(@transfer_bag),
    parking: ParkingRates {
      free_minutes: @free_minutes,
      period_minutes: @period_minutes(),
      per_tonne: Euro.units(@parking_rate),
    },
    new_routes: List.filled_by(@schemes.size, at => @schemes[at].to_input(@scheme_name(at))),
  }
}

fn Leg.to_input(self, number: Str, runway_time: Moment) -> Flight {
  Flight {
    number,
    airport: @airport(),
    runway_time,
    passengers: PassengerCounts { local: @local, transfer: @transfer },
    bag_scans: @scans.map(((bag, is_marked)) => Scan {
      tag: "007400000{bag}",
      routing: if is_marked { Routing.transfer } else { Routing.local },
    }),
  }
}

fn figures(margin: Margin) -> NoiseFigures {
  NoiseFigures {
    lateral: NoisePoint { level: 90, limit: 92 },
    flyover: NoisePoint { level: 87, limit: 85 },
    approach: NoisePoint { level: Decibels(100 - margin), limit: 100 },
  }
}

fn World.to_visit(self, lists_stands_backward: Bool) -> Visit {
  landing = moment("{date(1)}T00:00:00+02:00") + landing_minute * 1m
  var stands = List<Stay>(), now = landing + 1m
  for at, stop in @stops() {
    stands.push(Stay { stand: "D{at}", on_blocks: now, off_blocks: now + stop.parked * 1m })
    now += (stop.parked + stop.towed) * 1m
  }

  stands[stands.size - 1].off_blocks += @odd_seconds * 1s
  if lists_stands_backward { stands.reverse() }

  Visit {
    reference: "1",
    airline: "KL",
    aircraft: Aircraft {
      registration: "PH-BXA",
      max_takeoff_kg: @kilograms(),
      noise: @margin.map(margin => figures(margin)),
    },
    arrival: @arrival.to_input("KL1", landing),
    departure: @departure.to_input("KL2", landing + @visit_minutes() * 1m),
    stands,
  }
}

// An invoice for other tests to look at.
pub fn World.invoice(self) -> Invoice { bill(@to_tariff(), @to_visit(false)) }

test "the invoice agrees with a plain model" (world: World, lists_stands_backward: Bool) {
  (arriving_bags, departing_bags) = world.bag_cents()
  arrival = world.flight_cents(world.arrival, 1, arriving_bags)
  departure = world.flight_cents(world.departure, world.departure_day(), departing_bags)

  billed = bill(world.to_tariff(), world.to_visit(lists_stands_backward))
  expect billed.arrival.total.units == arrival
  expect billed.departure.total.units == departure
  expect billed.total.units == arrival + departure + world.parking_cents()
}

// The last column is right-aligned, so only the rows that have an amount reach the table's edge.
fn without_amounts(printed: Str) -> List<Text> {
  edge = printed.lines().first_where(row => row.ends_with("EUR"))?.size
  printed.lines().map(row => {
    words = row.words().list()
    words[..words.size - if row.size == edge { 1 } else { 0 }].join(" ")
  })
}

test "every printed fact agrees with the model" (world: World) {
  expect without_amounts(printing.to_text(world.invoice())) == world.rows()
}

test "rebates are refused just when two of one name clash, however it's written" (
  named: List<(Few, Scheme, Spelling)>,
) {
  has_clash = any later in 0..named.size {
    named[..later].any(
      ((name, scheme, _)) => name == named[later].0 and scheme.clashes(named[later].1)
    )
  }

  rebates =
    named.map(((name, scheme, spelling)) => scheme.to_input(respell("Route-{name}", spelling)))
  expect (RouteRebates.of(rebates) is none) == has_clash
}
