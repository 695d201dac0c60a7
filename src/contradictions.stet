// Finds where a visit's times disagree with each other, so that it's never billed by a guess.
import ./durations
import ./money { Count }
import ./parking
import ./visit { Stay, Visit }

// The ways in which a visit's records can disagree with each other.
pub type Contradiction =
  | departs_before_arrival
  | no_stand
  | stay_runs_backward(stand: Text)
  | stay_outside_visit(stand: Text)
  | stays_overlap(first: Text, second: Text)
  | taxi_in_too_long(minutes: Count, limit: Count)
  | taxi_out_too_long(minutes: Count, limit: Count)

Contradiction is Shown {
  fn text(self) -> LogLine {
    match self {
      :departs_before_arrival => "the take-off isn't after the landing"
      :no_stand => "no stand is recorded"
      :stay_runs_backward(stand) => "off-blocks is before on-blocks at stand {stand}"
      :stay_outside_visit(stand) => "the stay at stand {stand} isn't between landing and take-off"
      :stays_overlap(first, second) => "the stays at stands {first} and {second} overlap"
      :taxi_in_too_long(minutes, limit) => "taxi in {explain_long_taxi(minutes, limit)}"
      :taxi_out_too_long(minutes, limit) => "taxi out {explain_long_taxi(minutes, limit)}"
    }
  }
}

fn explain_long_taxi(minutes: Count, limit: Count) -> LogLine {
  taken: LogLine = if minutes == 1 { "1 minute" } else { "{minutes} minutes" }
  "took {taken} (limit {limit}): a stay may be missing"
}

expect explain_long_taxi(1, 0) == "took 1 minute (limit 0): a stay may be missing"

// True if an aircraft could have done what the records say.
pub spec fn is_possible(records: Visit) -> Bool {
  landing = records.arrival.runway_time
  takeoff = records.departure.runway_time
  stays = records.stands
  landing < takeoff
    and stays.size > 0
    and stays.all(stay => landing <= stay.on_blocks <= stay.off_blocks <= takeoff)
    and every later in 0..stays.size {
      every earlier in 0..later {
        stays[earlier] != stays[later]
          and (stays[earlier].off_blocks <= stays[later].on_blocks
            or stays[later].off_blocks <= stays[earlier].on_blocks)
      }
    }
}

// True if a stay begins within `limit` minutes of the landing, and one ends within that of the
// take-off.
pub spec fn taxis_within(records: Visit, limit: Int) -> Bool {
  landing = records.arrival.runway_time
  takeoff = records.departure.runway_time
  records.stands.any(stay => (stay.on_blocks - landing).micros() <= limit * 60_000_000)
    and records.stands.any(stay => (takeoff - stay.off_blocks).micros() <= limit * 60_000_000)
}

// A long taxi is named only if nothing else is wrong.
pub fn find(records: Visit, max_taxi_minutes: Count) -> Contradiction? {
  claim (result is none) == (is_possible(records) and taxis_within(records, max_taxi_minutes))

  find_impossible(records) else find_long_taxi(records, max_taxi_minutes)
}

pub fn find_impossible(records: Visit) -> Contradiction? {
  claim (result is none) == is_possible(records)

  landing = records.arrival.runway_time
  takeoff = records.departure.runway_time
  if takeoff <= landing { return :departs_before_arrival }
  if records.stands.is_empty() { return :no_stand }

  for at, stay in records.stands {
    if stay.off_blocks < stay.on_blocks { return :stay_runs_backward(stay.stand) }
    if stay.on_blocks < landing or stay.off_blocks > takeoff {
      return :stay_outside_visit(stay.stand)
    }

    // An aircraft uses only a few stands, so every pair can be compared.
    if records.stands[..at].first_where(other => overlap(other, stay)) is some(other) {
      return :stays_overlap(other.stand, stay.stand)
    }
  }

  none
}

// A stay overlaps itself even if it took no time.
fn overlap(a: Stay, b: Stay) -> Bool {
  a == b or (a.on_blocks < b.off_blocks and b.on_blocks < a.off_blocks)
}

// Taxiing is free, so if the first or the last stay were missing, its parking would be lost.
fn find_long_taxi(records: Visit, limit: Count) -> Contradiction? {
  proved require records.stands.size > 0

  claim (result is none) == taxis_within(records, limit)

  parked = parking.span(records.stands)
  taxi_in = durations.started_minutes(parked.from - records.arrival.runway_time)
  if taxi_in > limit { return :taxi_in_too_long(taxi_in, limit) }

  taxi_out = durations.started_minutes(records.departure.runway_time - parked.until)
  if taxi_out > limit { return :taxi_out_too_long(taxi_out, limit) }

  none
}
