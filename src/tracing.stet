// Follows each tag through the flights of a run, to find its bags and who pays for each.
//
// A visit that's billed by itself has its bags found by `identify`, in src/bags.stet, which also
// prices the counts from here. The last claim of `trace` proves that the two agree on a visit that
// shares no tag with another.
part tracing_rules, proofs/tracing

import ./bags { BagCounts }
import ./durations
import ./money { Count }
import ./visit { BagTag, Flight, Name, Scan, Visit }

// A transferring bag that no flight of the run takes away, so that nobody pays for it.
pub data UnmatchedBag { reference: Name, tag: BagTag }

pub data Traced {
  counts: List<BagCounts>,        // for each visit
  unmatched: List<UnmatchedBag>,  // by reference, and then by tag
}

// One flight's scans of one tag.
data Sighting {
  tag: Int,     // as a number, since there are millions to sort
  visit: Size,  // an index into the run's visits
  is_arrival: Bool,
  runway_time: Moment,
  is_marked: Bool,  // a scan says that it transfers
}

// What a flight's invoice does with a bag.
type Fate =
  | arriving_local
  | onward
  | unmatched     // shown as onward, and listed at the end of the run
  | stays_aboard  // left for the same visit's departure to show
  | arriving_later
  | departing_local
  | departing_transfer
  | departing_later

data Outcome { tag: Int, visit: Size, fate: Fate }

// The visits come in order of reference, which settles a tie between their flights.
pub fn trace(visits: [Visit], window_minutes: Count) -> Traced {
  proved require every later in 1..visits.size {
    visits[later - 1].reference < visits[later].reference
  }

  spec found = split_into_bags(sightings_by_tag(visits), window_minutes)

  claim result.counts.size == visits.size
  claim every at, counts in result.counts {
    is_tally(counts, found.flat_map(bag => right_outcomes(bag)), at)
  }

  claim every bag in found { is_billed_once(bag) }

  // Over the whole run, there's one charge for each bag that leaves or whose journey ends here.
  claim bags_paid_for(result.counts) == found.count(bag => leaves(bag) or not is_transfer(bag))

  // A visit that shares no tag has the bags that it has alone.
  claim every at, records in visits {
    if shares_no_tag(visits, at) and records.arrival.runway_time < records.departure.runway_time {
      result.counts[at]
        == bags.identify(records.arrival.bag_scans, records.departure.bag_scans).counts()
    }
  } by {
    lone_visit_keeps_its_bags(
      visits,
      sightings_by_tag(visits),
      found,
      at,
      result.counts[at],
      window_minutes,
    )
  }

  sightings = sightings_by_tag(visits)
  outcomes = split_into_bags(sightings, window_minutes).flat_map(bag => settle(bag))
  prove every bag in found { is_billed_once(bag) } by {
    each_bag_is_billed_once(bag, sightings, window_minutes)
  }

  proof charges_add_up(found)

  Traced { counts: tally(outcomes, visits.size), unmatched: list_unmatched(outcomes, visits) }
}

fn sightings_by_tag(visits: [Visit]) -> List<Sighting> {
  claim every sighting: Sighting { result.has(sighting) == is_recorded(sighting, visits) }
  claim are_in_order(result)

  var sightings = sightings_by_flight(visits)
  sightings.sort_by_int(sighting => sighting.tag)  // This keeps the flights' order within a tag.
  sightings
}

// A landing or a take-off.
data Movement { runway_time: Moment, is_arrival: Bool, visit: Size }

// Flights sort by this. At the same time, take-offs come first, and then the lower reference.
fn Movement.order(self) -> (Moment, Int, Size) {
  takeoffs_first = if @is_arrival { 1 } else { 0 }
  (@runway_time, takeoffs_first, @visit)
}

spec fn is_movement(movement: Movement, visits: [Visit]) -> Bool {
  records = visits.get(movement.visit) else return false
  flight = if movement.is_arrival { records.arrival } else { records.departure }
  movement.runway_time == flight.runway_time
}

fn list_movements(visits: [Visit]) -> List<Movement> {
  claim every movement: Movement { result.has(movement) == is_movement(movement, visits) }
  claim every later in 0..result.size {
    every earlier in 0..later { result[earlier].order() < result[later].order() }
  }

  var movements = List<Movement>()
  for at, records in visits {
    invariant every later in 0..movements.size {
      every earlier in 0..later { movements[earlier] != movements[later] }
    }

    Visit { arrival, departure, .. } = records
    movements.push(Movement { runway_time: arrival.runway_time, is_arrival: true, visit: at })
    movements.push(Movement { runway_time: departure.runway_time, is_arrival: false, visit: at })
  }

  movements.sort_by(movement => movement.order())
  movements
}

spec fn each_tag_is_in_order(sightings: [Sighting]) -> Bool {
  every later in 0..sightings.size {
    every earlier in 0..later {
      sightings[earlier].tag != sightings[later].tag
        or flies_before(sightings[earlier], sightings[later])
    }
  }
}

fn sightings_by_flight(visits: [Visit]) -> List<Sighting> {
  claim every sighting: Sighting { result.has(sighting) == is_recorded(sighting, visits) }
  claim each_tag_is_in_order(result)

  movements = list_movements(visits)
  var sightings = List<Sighting>()
  for done, movement in movements {
    invariant every seen: Sighting {
      Sighting { runway_time, is_arrival, .. } = seen
      is_done = movements[..done].has(Movement { runway_time, is_arrival, visit: seen.visit })
      sightings.has(seen) == (is_recorded(seen, visits) and is_done)
    }

    records = visits[movement.visit]
    flight = if movement.is_arrival { records.arrival } else { records.departure }
    sightings.append(sightings_on(flight, movement.visit, movement.is_arrival))
  }

  sightings
}

fn sightings_on(flight: Flight, at: Size, is_arrival: Bool) -> List<Sighting> {
  claim every sighting: Sighting {
    result.has(sighting)
      == (sighting.visit == at and sighting.is_arrival == is_arrival and is_on(sighting, flight))
  }

  claim every later in 0..result.size {
    every earlier in 0..later { result[earlier].tag != result[later].tag }
  }

  proof tags_have_own_numbers()
  marked = bags.transfer_tags(flight.bag_scans)
  bags.tags(flight.bag_scans).map(tag => Sighting {
    tag: tag.parse_digits(10) else never,
    visit: at,
    is_arrival,
    runway_time: flight.runway_time,
    is_marked: marked.has(tag),
  })
}

// True if this flight has the same bag as the flight just before it.
fn Sighting.continues(self, before: Sighting, window_minutes: Count) -> Bool {
  if @tag != before.tag or (@is_arrival and not before.is_arrival) { return false }
  @visit == before.visit
    or durations.started_minutes(@runway_time - before.runway_time) <= window_minutes
}

fn split_into_bags(sightings: [Sighting], window_minutes: Count) -> List<[Sighting]> {
  claim identical(result.flat_map(bag => bag), sightings)
  claim every bag in result {
    any start: Int { is_bag_at(bag, sightings, start, window_minutes) }
  }

  var found = List<[Sighting]>(), start = 0
  for at, sighting in sightings {
    invariant 0 <= start <= at and (at < sightings.size or start == at)
    invariant identical(found.flat_map(bag => bag), sightings[..start])
    invariant not is_same_bag(sightings, start, window_minutes)
    invariant every within in start + 1..at + 1 { is_same_bag(sightings, within, window_minutes) }

    if sightings.get(at + 1) is some(next) and next.continues(sighting, window_minutes) { continue }

    found.push(sightings[start..at + 1])
    start = at + 1
  }

  found
}

// Gives an outcome for each of one bag's flights. Only the last can pay.
fn settle(bag: [Sighting]) -> List<Outcome> {
  claim identical(result, right_outcomes(bag))

  var departures = Set<Size>()
  for done, flight in bag {
    invariant every at: Size {
      departures.has(at) == bag[..done].any(other => other.visit == at and not other.is_arrival)
    }

    invariant departures.is_empty() == not leaves(bag[..done])

    if not flight.is_arrival { departures.add(flight.visit) }
  }

  transfers =
    bag.any(flight => flight.is_marked or (flight.is_arrival and not departures.is_empty()))
  List.filled_by(bag.size, at => {
    flight = bag[at]
    fate = fate_of(flight.is_arrival, transfers, at == bag.size - 1, departures.has(flight.visit))
    Outcome { tag: flight.tag, visit: flight.visit, fate }
  })
}

table fate_of(is_arrival: Bool, transfers: Bool, is_last: Bool, is_on_own_departure: Bool) -> Fate {
  true  | false | true  | _     => :arriving_local
  true  | false | false | _     => :arriving_later
  true  | true  | true  | _     => :unmatched
  true  | true  | false | false => :onward
  true  | true  | false | true  => :stays_aboard
  false | false | true  | _     => :departing_local
  false | true  | true  | _     => :departing_transfer
  false | _     | false | _     => :departing_later
}

fn tally(outcomes: [Outcome], visit_count: Size) -> List<BagCounts> {
  claim result.size == visit_count
  claim every at, counts in result { is_tally(counts, outcomes, at) }
  claim bags_paid_for(result) == outcomes.count(outcome => is_paid(outcome.fate))

  var all = List.filled(visit_count, BagCounts {})
  for done, outcome in outcomes {
    invariant every at, so_far in all { is_tally(so_far, outcomes[..done], at) }

    edit counts = all[outcome.visit]
    match outcome.fate {
      :arriving_local => counts.arriving_local += 1
      :onward | :unmatched => counts.onward += 1
      :stays_aboard => {}
      :arriving_later => counts.arriving_later += 1
      :departing_local => counts.departing_local += 1
      :departing_transfer => counts.departing_transfer += 1
      :departing_later => counts.departing_later += 1
    }
  }

  all
}

fn list_unmatched(outcomes: [Outcome], visits: [Visit]) -> List<UnmatchedBag> {
  unmatched = outcomes.filter(outcome => outcome.fate == :unmatched).map(outcome => UnmatchedBag {
    reference: visits[outcome.visit].reference,
    // allow(slow-guard): it's ten digits for each unmatched bag.
    tag: outcome.tag.zero_pad(10),
  })

  unmatched.sorted_by(bag => (bag.reference[..], bag.tag[..]))
}
