// What the billing office has gathered about one visit of one aircraft.
import json { Json }

// Codes are compared as text, so each has only one spelling.
pub type AirlineCode = Text where is_code(it, 2), "must be an IATA airline code, such as KL"
pub type AirportCode = Text where is_code(it, 3), "must be an IATA airport code, such as OSL"

fn is_code(text: Str, size: Int) -> Bool {
  text.size == size and text.bytes.all(byte => byte is 'A'..='Z' | '0'..='9')
}

pub type Name = Text where not it.is_blank(), "can't be blank"
pub type Kilograms = Int where it >= 1, "must be at least 1"

pub data Visit {
  reference: Name,
  airline: AirlineCode,
  aircraft: Aircraft,
  arrival: Flight,
  departure: Flight,
}

pub Visit is Json

pub data Aircraft { registration: Name, max_takeoff_kg: Kilograms }

pub data Flight {
  number: Name,
  airport: AirportCode,  // where an arrival came from, or where a departure goes
  runway_time: Moment,
}

// The ways in which a visit's records can disagree with each other.
pub type Contradiction = departs_before_arrival

Contradiction is Shown {
  fn text(self) -> LogLine {
    match self {
      :departs_before_arrival => "the take-off isn't after the landing"
    }
  }
}

pub fn Visit.contradiction(self) -> Contradiction? {
  if @departure.runway_time <= @arrival.runway_time { return :departs_before_arrival }
  none
}
