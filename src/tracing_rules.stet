// The rules for bags across visits, as the claims in src/tracing.stet use them. None of this runs.
part of tracing

// True if the visit's flight scanned the tag, as the sighting says.
spec fn is_on(sighting: Sighting, flight: Flight) -> Bool {
  sighting.runway_time == flight.runway_time
    and flight.bag_scans.any(scan => value_of_digits(scan.tag, 10) == sighting.tag)
    and sighting.is_marked == flight.bag_scans.any(scan => {
      value_of_digits(scan.tag, 10) == sighting.tag and scan.routing == :transfer
    })
}

spec fn is_recorded(sighting: Sighting, visits: [Visit]) -> Bool {
  visits.get(sighting.visit) is some(records)
    and is_on(sighting, if sighting.is_arrival { records.arrival } else { records.departure })
}

// By runway time. At a tie, take-offs come first, and then the lower reference.
spec fn flies_before(a: Sighting, b: Sighting) -> Bool {
  if a.runway_time != b.runway_time { return a.runway_time < b.runway_time }
  if a.is_arrival != b.is_arrival { b.is_arrival } else { a.visit < b.visit }
}

spec fn are_in_order(sightings: [Sighting]) -> Bool {
  every later in 0..sightings.size {
    every earlier in 0..later {
      (a, b) = (sightings[earlier], sightings[later])
      a.tag < b.tag or (a.tag == b.tag and flies_before(a, b))
    }
  }
}

// True if the sighting at `at` has the same bag as the one just before it.
spec fn is_same_bag(sightings: [Sighting], at: Int, window_minutes: Int) -> Bool {
  if not (0 < at < sightings.size) { return false }

  (before, flight) = (sightings[at - 1], sightings[at])
  apart = flight.runway_time - before.runway_time
  before.tag == flight.tag
    and (before.is_arrival or not flight.is_arrival)
    and (before.visit == flight.visit or apart.micros() <= window_minutes * 60_000_000)
}

// True if `bag` is all of one bag's flights, which begin at `start`.
spec fn is_bag_at(bag: [Sighting], sightings: [Sighting], start: Int, window_minutes: Int) -> Bool {
  end = start + bag.size
  0 <= start < end <= sightings.size
    and identical(bag, sightings[start..end])
    and not is_same_bag(sightings, start, window_minutes)
    and not is_same_bag(sightings, end, window_minutes)
    and every at in start + 1..end { is_same_bag(sightings, at, window_minutes) }
}

spec fn leaves(bag: [Sighting]) -> Bool { bag.any(flight => not flight.is_arrival) }

spec fn is_transfer(bag: [Sighting]) -> Bool {
  bag.any(flight => flight.is_marked) or (leaves(bag) and bag.any(flight => flight.is_arrival))
}

spec fn is_paid(fate: Fate) -> Bool {
  fate is :arriving_local | :departing_local | :departing_transfer
}

spec fn right_fate(bag: [Sighting], flight: Sighting, is_last: Bool) -> Fate {
  if flight.is_arrival and is_transfer(bag) {
    is_aboard = bag.any(other => other.visit == flight.visit and not other.is_arrival)
    if is_last { :unmatched } else if is_aboard { :stays_aboard } else { :onward }
  } else if not is_last {
    if flight.is_arrival { :arriving_later } else { :departing_later }
  } else if is_transfer(bag) {
    :departing_transfer
  } else {
    if flight.is_arrival { :arriving_local } else { :departing_local }
  }
}

spec fn right_outcomes(bag: [Sighting]) -> [Outcome] {
  last = bag.last() else return []
  bag[..bag.size - 1].map(flight => Outcome {
    tag: flight.tag,
    visit: flight.visit,
    fate: right_fate(bag, flight, false),
  }) + [Outcome { tag: last.tag, visit: last.visit, fate: right_fate(bag, last, true) }]
}

spec fn times(outcomes: [Outcome], at: Int, fate: Fate) -> Int {
  outcomes.count(outcome => outcome.visit == at and outcome.fate == fate)
}

spec fn is_tally(counts: BagCounts, outcomes: [Outcome], at: Int) -> Bool {
  counts.arriving_local == times(outcomes, at, :arriving_local)
    and counts.onward == times(outcomes, at, :onward) + times(outcomes, at, :unmatched)
    and counts.arriving_later == times(outcomes, at, :arriving_later)
    and counts.departing_local == times(outcomes, at, :departing_local)
    and counts.departing_transfer == times(outcomes, at, :departing_transfer)
    and counts.departing_later == times(outcomes, at, :departing_later)
}

spec fn bags_paid_for(all: [BagCounts]) -> Int {
  all.sum(counts => counts.arriving_local + counts.departing_local + counts.departing_transfer)
}

// No bag is billed twice, and only a transfer that never leaves isn't billed at all.
spec fn is_billed_once(bag: [Sighting]) -> Bool {
  right_outcomes(bag).count(outcome => is_paid(outcome.fate))
    == if leaves(bag) or not is_transfer(bag) { 1 } else { 0 }
}

spec fn has_tag(records: Visit, tag: BagTag) -> Bool {
  records.arrival.bag_scans.any(scan => scan.tag == tag)
    or records.departure.bag_scans.any(scan => scan.tag == tag)
}

// True if no visit but the one at `at` has any of its tags.
pub spec fn shares_no_tag(visits: [Visit], at: Int) -> Bool {
  visits.get(at) is some(records) and every other in 0..visits.size {
    other == at or every tag: BagTag { not (has_tag(records, tag) and has_tag(visits[other], tag)) }
  }
}
