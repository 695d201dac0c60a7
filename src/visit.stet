// What the billing office has gathered about one visit of one aircraft.
import json { Json }
import time
import ./contradictions { Contradiction }
import ./money { Count }

// Codes are compared as text, so each has only one spelling. Any other would miss its rebates.
pub type AirlineCode = Text where is_airline_code(it), "must be an IATA airline code, such as KL"
pub type AirportCode = Text where is_airport_code(it), "must be an IATA airport code, such as OSL"

// One of the two may be a digit, as in U2 or 9W.
fn is_airline_code(text: Str) -> Bool {
  text.size == 2
    and text.bytes.all(byte => byte is 'A'..='Z' | '0'..='9')
    and text.bytes.any(byte => byte is 'A'..='Z')
}

fn is_airport_code(text: Str) -> Bool {
  text.size == 3 and text.bytes.all(byte => byte is 'A'..='Z')
}

pub type Name = Text where not it.is_blank(), "can't be blank"

// A maximum take-off weight. Anything lighter was probably given in tonnes, or heavier in grams.
pub type Kilograms = Int
  where it >= 600, "must be at least 600", it <= 700_000, "must be at most 700000"

// The Dutch clock can't show a later or an earlier time, so the invoice would misstate it.
pub type Time = Moment
  where time.min_millis <= it.ms() <= time.max_millis - 3_600_000, "must be in the years 0 to 9999"

pub data Visit {
  reference: Name,
  airline: AirlineCode,
  aircraft: Aircraft,
  arrival: Flight,
  departure: Flight,
  stands: List<Stay>,  // in any order
}

pub Visit is Json

// Other projects can call this without a tariff, so it leaves out the limit on a taxi.
pub fn Visit.contradiction(self) -> Contradiction? {
  claim (result is none) == contradictions.is_possible(self)

  contradictions.find_impossible(self)
}

pub data Aircraft { registration: Name, max_takeoff_kg: Kilograms, noise: NoiseFigures? }

// The three measuring points on a noise certificate.
pub data NoiseFigures { lateral: NoisePoint, flyover: NoisePoint, approach: NoisePoint }
pub data NoisePoint { level: NoiseLevel, limit: NoiseLevel }

pub type Decibels = Decimal(1)  // in EPNdB

// A misplaced decimal point, or a 0 that stood for "unknown", would change the aircraft's class.
pub type NoiseLevel = Decibels where 50 <= it <= 130, "must be 50 to 130"

pub data Flight {
  number: Name,
  airport: AirportCode,  // where an arrival came from, or where a departure goes
  runway_time: Time,
  passengers: FlightPassengers,
  bag_scans: List<Scan>,
}

// A local journey begins or ends at this airport, and a transfer changes flights here.
pub type Routing = local | transfer

// As counted at the gate.
pub data PassengerCounts { local: Count, transfer: Count }

pub fn PassengerCounts.total(self) -> i128 { i128(@local) + @transfer }

// PassengerCounts has no limit itself, since a saved invoice may be older than this limit.
pub type FlightPassengers = PassengerCounts
  where it.local + it.transfer <= 1000, "must be at most 1000, local and transfer together"

// One reading of a tag in the baggage hall. A bag may be read any number of times.
pub data Scan { tag: BagTag, routing: Routing }

// Only IATA's ten digits are accepted. A tag also has a short form, such as KL123456, and a bag
// that was read both ways would be billed twice.
pub type BagTag = Text
  where it.size == 10 and it.bytes.all(byte => byte.is_digit()), "must be the tag's 10 digits"

// The time that the aircraft spent on one stand. Between two stays, it was under tow.
pub data Stay { stand: Name, on_blocks: Time, off_blocks: Time }
