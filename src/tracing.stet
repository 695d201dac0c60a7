// Follows each tag through the flights of a run, to find its bags and who pays for each.
import ./bags { BagCounts }
import ./money { Count }
import ./visit { BagTag, Flight, Name, Visit }

// A transferring bag that no flight of the run takes away, so that nobody pays for it.
pub data UnmatchedBag { reference: Name, tag: BagTag }

pub data Traced {
  counts: List<BagCounts>,        // for each visit
  unmatched: List<UnmatchedBag>,  // by reference, and then by tag
}

// One flight's scans of one tag.
data Sighting {
  tag: Int,     // as a number, since there are millions to sort
  visit: Size,  // an index into the run's visits
  is_arrival: Bool,
  runway_time: Moment,
  is_marked: Bool,  // a scan says that it transfers
}

// What a flight's invoice does with a bag.
type Fate =
  | arriving_local
  | onward
  | unmatched     // shown as onward, and listed at the end of the run
  | stays_aboard  // left for the same visit's departure to show
  | arriving_later
  | departing_local
  | departing_transfer
  | departing_later

data Outcome { tag: Int, visit: Size, fate: Fate }

// The visits come in order of reference, which settles a tie between their flights.
pub fn trace(visits: [Visit], window_minutes: Count) -> Traced {
  proved require every later in 1..visits.size {
    visits[later - 1].reference < visits[later].reference
  }

  claim result.counts.size == visits.size

  sightings = sightings_by_tag(visits)
  outcomes = split_into_bags(sightings, window_minutes).flat_map(bag => settle(bag))
  Traced { counts: tally(outcomes, visits.size), unmatched: list_unmatched(outcomes, visits) }
}

// Each tag's flights are in order of runway time, with take-offs and then lower references first.
fn sightings_by_tag(visits: [Visit]) -> List<Sighting> {
  var flights = List<(Moment, Bool, Size)>()
  for at, records in visits {
    flights.push((records.arrival.runway_time, true, at))
    flights.push((records.departure.runway_time, false, at))
  }

  flights.sort()
  var sightings = flights.flat_map(((_, is_arrival, at)) => {
    sightings_on(if is_arrival { visits[at].arrival } else { visits[at].departure }, at, is_arrival)
  })

  sightings.sort_by_int(sighting => sighting.tag)  // This keeps the flights' order within a tag.
  sightings
}

fn sightings_on(flight: Flight, at: Size, is_arrival: Bool) -> List<Sighting> {
  marked = bags.transfer_tags(flight.bag_scans)
  bags.tags(flight.bag_scans).map(tag => Sighting {
    tag: tag.parse_digits(10) else panic("a tag is ten digits"),
    visit: at,
    is_arrival,
    runway_time: flight.runway_time,
    is_marked: marked.has(tag),
  })
}

// True if this flight has the same bag as the flight just before it.
fn Sighting.continues(self, before: Sighting, window_minutes: Count) -> Bool {
  if @tag != before.tag or (@is_arrival and not before.is_arrival) { return false }
  @visit == before.visit
    or visit.started_minutes(@runway_time - before.runway_time) <= window_minutes
}

fn split_into_bags(sightings: [Sighting], window_minutes: Count) -> List<[Sighting]> {
  var found = List<[Sighting]>(), start = 0
  for at, sighting in sightings {
    if sightings.get(at + 1) is some(next) and next.continues(sighting, window_minutes) { continue }

    found.push(sightings[start..at + 1])
    start = at + 1
  }

  found
}

// Gives an outcome for each of one bag's flights. Only the last can pay.
fn settle(bag: [Sighting]) -> List<Outcome> {
  var departures = Set<Size>()
  for flight in bag {
    if not flight.is_arrival { departures.add(flight.visit) }
  }

  transfers =
    bag.any(flight => flight.is_marked or (flight.is_arrival and not departures.is_empty()))
  List.filled_by(bag.size, at => {
    flight = bag[at]
    fate = fate_of(flight.is_arrival, transfers, at == bag.size - 1, departures.has(flight.visit))
    Outcome { tag: flight.tag, visit: flight.visit, fate }
  })
}

table fate_of(is_arrival: Bool, transfers: Bool, is_last: Bool, is_on_own_departure: Bool) -> Fate {
  true  | false | true  | _     => :arriving_local
  true  | false | false | _     => :arriving_later
  true  | true  | true  | _     => :unmatched
  true  | true  | false | false => :onward
  true  | true  | false | true  => :stays_aboard
  false | false | true  | _     => :departing_local
  false | true  | true  | _     => :departing_transfer
  false | _     | false | _     => :departing_later
}

fn tally(outcomes: [Outcome], visit_count: Size) -> List<BagCounts> {
  var all = List.filled(visit_count, BagCounts {})
  for outcome in outcomes {
    edit counts = all[outcome.visit]
    match outcome.fate {
      :arriving_local => counts.arriving_local += 1
      :onward | :unmatched => counts.onward += 1
      :stays_aboard => {}
      :arriving_later => counts.arriving_later += 1
      :departing_local => counts.departing_local += 1
      :departing_transfer => counts.departing_transfer += 1
      :departing_later => counts.departing_later += 1
    }
  }

  all
}

fn list_unmatched(outcomes: [Outcome], visits: [Visit]) -> List<UnmatchedBag> {
  unmatched = outcomes.filter(outcome => outcome.fate == :unmatched).map(outcome => UnmatchedBag {
    reference: visits[outcome.visit].reference,
    tag: outcome.tag.zero_pad(10),
  })

  unmatched.sorted_by(bag => (bag.reference[..], bag.tag[..]))
}
