// What the billing office has gathered about one visit of one aircraft.
import json { Json }
import time
import ./durations
import ./money { Count }

// Codes are compared as text, so each has only one spelling. Any other would miss its rebates.
pub type AirlineCode = Text where is_airline_code(it), "must be an IATA airline code, such as KL"
pub type AirportCode = Text where is_airport_code(it), "must be an IATA airport code, such as OSL"

// One of the two may be a digit, as in U2 or 9W.
fn is_airline_code(text: Str) -> Bool {
  text.size == 2
    and text.bytes.all(byte => byte is 'A'..='Z' | '0'..='9')
    and text.bytes.any(byte => byte is 'A'..='Z')
}

fn is_airport_code(text: Str) -> Bool {
  text.size == 3 and text.bytes.all(byte => byte is 'A'..='Z')
}

pub type Name = Text where not it.is_blank(), "can't be blank"

// A maximum take-off weight. Anything lighter was probably given in tonnes, or heavier in grams.
pub type Kilograms = Int
  where it >= 600, "must be at least 600", it <= 700_000, "must be at most 700000"

// The Dutch clock can't show a later or an earlier time, so the invoice would misstate it.
pub type Time = Moment
  where time.min_millis <= it.ms() <= time.max_millis - 3_600_000, "must be in the years 0 to 9999"

pub data Visit {
  reference: Name,
  airline: AirlineCode,
  aircraft: Aircraft,
  arrival: Flight,
  departure: Flight,
  stands: List<Stay>,  // in any order
}

pub Visit is Json

pub data Aircraft { registration: Name, max_takeoff_kg: Kilograms, noise: NoiseFigures? }

// The three measuring points on a noise certificate.
pub data NoiseFigures { lateral: NoisePoint, flyover: NoisePoint, approach: NoisePoint }
pub data NoisePoint { level: NoiseLevel, limit: NoiseLevel }

pub type Decibels = Decimal(1)  // in EPNdB

// A misplaced decimal point, or a 0 that stood for "unknown", would change the aircraft's class.
pub type NoiseLevel = Decibels where 50 <= it <= 130, "must be 50 to 130"

pub data Flight {
  number: Name,
  airport: AirportCode,  // where an arrival came from, or where a departure goes
  runway_time: Time,
  passengers: FlightPassengers,
  bag_scans: List<Scan>,
}

// A local journey begins or ends at this airport, and a transfer changes flights here.
pub type Routing = local | transfer

// As counted at the gate.
pub data PassengerCounts { local: Count, transfer: Count }

pub fn PassengerCounts.total(self) -> i128 { i128(@local) + @transfer }

// PassengerCounts has no limit itself, since a saved invoice may be older than this limit.
pub type FlightPassengers = PassengerCounts
  where it.local + it.transfer <= 1000, "must be at most 1000, local and transfer together"

// One reading of a tag in the baggage hall. A bag may be read any number of times.
pub data Scan { tag: BagTag, routing: Routing }

// Only IATA's ten digits are accepted. A tag also has a short form, such as KL123456, and a bag
// that was read both ways would be billed twice.
pub type BagTag = Text
  where it.size == 10 and it.bytes.all(byte => byte.is_digit()), "must be the tag's 10 digits"

// The time that the aircraft spent on one stand. Between two stays, it was under tow.
pub data Stay { stand: Name, on_blocks: Time, off_blocks: Time }

// The ways in which a visit's records can disagree with each other.
pub type Contradiction =
  | departs_before_arrival
  | no_stand
  | stay_runs_backward(stand: Text)
  | stay_outside_visit(stand: Text)
  | stays_overlap(first: Text, second: Text)
  | taxi_in_too_long(minutes: Count, limit: Count)
  | taxi_out_too_long(minutes: Count, limit: Count)

Contradiction is Shown {
  fn text(self) -> LogLine {
    match self {
      :departs_before_arrival => "the take-off isn't after the landing"
      :no_stand => "no stand is recorded"
      :stay_runs_backward(stand) => "off-blocks is before on-blocks at stand {stand}"
      :stay_outside_visit(stand) => "the stay at stand {stand} isn't between landing and take-off"
      :stays_overlap(first, second) => "the stays at stands {first} and {second} overlap"
      :taxi_in_too_long(minutes, limit) => "taxi in {explain_long_taxi(minutes, limit)}"
      :taxi_out_too_long(minutes, limit) => "taxi out {explain_long_taxi(minutes, limit)}"
    }
  }
}

fn explain_long_taxi(minutes: Count, limit: Count) -> LogLine {
  taken: LogLine = if minutes == 1 { "1 minute" } else { "{minutes} minutes" }
  "took {taken} (limit {limit}): a stay may be missing"
}

expect explain_long_taxi(1, 0) == "took 1 minute (limit 0): a stay may be missing"

// True if an aircraft could have done what the records say.
pub spec fn is_possible(records: Visit) -> Bool {
  landing = records.arrival.runway_time
  takeoff = records.departure.runway_time
  stays = records.stands
  landing < takeoff
    and stays.size > 0
    and stays.all(stay => landing <= stay.on_blocks <= stay.off_blocks <= takeoff)
    and every later in 0..stays.size {
      every earlier in 0..later {
        stays[earlier] != stays[later]
          and (stays[earlier].off_blocks <= stays[later].on_blocks
            or stays[later].off_blocks <= stays[earlier].on_blocks)
      }
    }
}

pub fn Visit.contradiction(self) -> Contradiction? {
  claim (result is none) == is_possible(self)

  if @departure.runway_time <= @arrival.runway_time { return :departs_before_arrival }
  if @stands.is_empty() { return :no_stand }

  for at, stay in @stands {
    if stay.off_blocks < stay.on_blocks { return :stay_runs_backward(stay.stand) }
    if stay.on_blocks < @arrival.runway_time or stay.off_blocks > @departure.runway_time {
      return :stay_outside_visit(stay.stand)
    }

    // An aircraft uses only a few stands, so every pair can be compared.
    if @stands[..at].first_where(other => other.overlaps(stay)) is some(other) {
      return :stays_overlap(other.stand, stay.stand)
    }
  }

  none
}

// A stay overlaps itself even if it took no time.
fn Stay.overlaps(self, other: Stay) -> Bool {
  self == other or (@on_blocks < other.off_blocks and other.on_blocks < @off_blocks)
}

// True if a stay begins within `limit` minutes of the landing, and one ends within that of the
// take-off.
pub spec fn taxis_within(records: Visit, limit: Int) -> Bool {
  landing = records.arrival.runway_time
  takeoff = records.departure.runway_time
  records.stands.any(stay => (stay.on_blocks - landing).micros() <= limit * 60_000_000)
    and records.stands.any(stay => (takeoff - stay.off_blocks).micros() <= limit * 60_000_000)
}

// Taxiing is free, so if the first or the last stay were missing, its parking would be lost.
internal fn Visit.long_taxi(self, limit: Count) -> Contradiction? {
  proved require @stands.size > 0

  claim (result is none) == taxis_within(self, limit)

  first = @stands.min_by(stay => stay.on_blocks) else never
  taxi_in = durations.started_minutes(first.on_blocks - @arrival.runway_time)
  if taxi_in > limit { return :taxi_in_too_long(taxi_in, limit) }

  last = @stands.max_by(stay => stay.off_blocks) else never
  taxi_out = durations.started_minutes(@departure.runway_time - last.off_blocks)
  if taxi_out > limit { return :taxi_out_too_long(taxi_out, limit) }

  none
}
