// Lemmas for the claims in src/tracing.stet.
part of tracing

proof fn same_value_same_digits(a: [u8], b: [u8]) {
  require a.size == b.size, value_of_digits(a, 10) == value_of_digits(b, 10)
  require a.all(byte => '0' <= byte <= '9'), b.all(byte => '0' <= byte <= '9')

  claim a == b

  if a.size > 0 { same_value_same_digits(a[..a.size - 1], b[..b.size - 1]) }
}

proof fn tags_have_own_numbers() {
  claim every tag: BagTag { value_of_digits(tag, 10) < 10_000_000_000 }

  claim every a: BagTag, b: BagTag {
    if value_of_digits(a, 10) == value_of_digits(b, 10) { a == b }
  } by {
    same_value_same_digits(a, b)
  }
}

// A landing never follows a take-off within a bag, so one that leaves ends on a departure.
proof fn ends_on_departure(sightings: [Sighting], start: Int, end: Int, window_minutes: Int) {
  require 0 <= start < end <= sightings.size
  require every at in start + 1..end { is_same_bag(sightings, at, window_minutes) }
  decreases end - start

  claim if sightings[end - 1].is_arrival {
    every at in start..end { sightings[at].is_arrival }
  }

  if end - start > 1 { ends_on_departure(sightings, start, end - 1, window_minutes) }
}

proof fn each_bag_is_billed_once(bag: [Sighting], sightings: [Sighting], window_minutes: Int) {
  require any start: Int { is_bag_at(bag, sightings, start, window_minutes) }

  claim is_billed_once(bag)

  prove every start: Int {
    if is_bag_at(bag, sightings, start, window_minutes) {
      leaves(bag) == not bag[bag.size - 1].is_arrival
    }
  } by {
    ends_on_departure(sightings, start, start + bag.size, window_minutes)
  }
}

proof fn charges_add_up(found: [[Sighting]]) {
  require every bag in found { is_billed_once(bag) }

  claim found.flat_map(bag => right_outcomes(bag)).count(outcome => is_paid(outcome.fate))
    == found.count(bag => leaves(bag) or not is_transfer(bag))

  if found.size > 0 { charges_add_up(found[..found.size - 1]) }
}

// The rest shows that a visit that shares no tag has the bags that it has alone.

spec fn has_number(scans: [Scan], number: Int) -> Bool {
  scans.any(scan => value_of_digits(scan.tag, 10) == number)
}

// A sighting's fate, going by its own visit alone.
spec fn lone_fate(sighting: Sighting, records: Visit) -> Fate {
  if sighting.is_arrival {
    if has_number(records.departure.bag_scans, sighting.tag) { return :stays_aboard }
    if sighting.is_marked { :unmatched } else { :arriving_local }
  } else if sighting.is_marked or has_number(records.arrival.bag_scans, sighting.tag) {
    :departing_transfer
  } else {
    :departing_local
  }
}

// True if the sightings of the visit at `at` are those of `records`, and no other has their tags.
spec fn is_lone(sightings: [Sighting], at: Int, records: Visit) -> Bool {
  records.arrival.runway_time < records.departure.runway_time
    and are_in_order(sightings)
    and (every one: Sighting {
      if one.visit == at {
        sightings.has(one)
          == is_on(one, if one.is_arrival { records.arrival } else { records.departure })
      }
    })
    and every one in sightings {
      every other in sightings {
        if one.visit == at and one.tag == other.tag { other.visit == at }
      }
    }
}

proof fn unshared_is_lone(visits: [Visit], sightings: [Sighting], at: Size) {
  require every sighting: Sighting { sightings.has(sighting) == is_recorded(sighting, visits) }
  require are_in_order(sightings), at < visits.size, shares_no_tag(visits, at)
  require visits[at].arrival.runway_time < visits[at].departure.runway_time

  claim is_lone(sightings, at, visits[at])

  tags_have_own_numbers()
}

spec fn sighting_of(number: Int, at: Size, is_arrival: Bool, records: Visit) -> Sighting {
  require Int.min_value() <= number <= Int.max_value()

  flight = if is_arrival { records.arrival } else { records.departure }
  is_marked = flight.bag_scans.any(
    scan => value_of_digits(scan.tag, 10) == number and scan.routing == :transfer
  )
  Sighting { tag: number, visit: at, is_arrival, runway_time: flight.runway_time, is_marked }
}

// A lone visit's sighting is joined only to that of its other flight, if that has the tag.
proof fn lone_neighbors(
  sightings: [Sighting],
  index: Int,
  at: Size,
  records: Visit,
  window_minutes: Int,
) {
  require is_lone(sightings, at, records), 0 <= index < sightings.size, sightings[index].visit == at

  spec one = sightings[index]

  claim is_same_bag(sightings, index, window_minutes)
    == (not one.is_arrival and has_number(records.arrival.bag_scans, one.tag))
  claim is_same_bag(sightings, index + 1, window_minutes)
    == (one.is_arrival and has_number(records.departure.bag_scans, one.tag))

  other = sighting_of(one.tag, at, not one.is_arrival, records)
  prove sightings.has(other) == has_number(
    if one.is_arrival { records.departure.bag_scans } else { records.arrival.bag_scans },
    one.tag,
  )
  prove every seen in sightings {
    if seen.tag == one.tag { seen == one or seen == other }
  }

  prove every place, seen in sightings {
    if seen == other {
      place == if one.is_arrival { index + 1 } else { index - 1 }
    }
  }
}

proof fn lone_bag(
  bag: [Sighting],
  sightings: [Sighting],
  start: Int,
  at: Size,
  records: Visit,
  window_minutes: Int,
) {
  require is_lone(sightings, at, records), is_bag_at(bag, sightings, start, window_minutes)

  claim has_lone_fates(bag, at, records)

  if bag.find_where(flight => flight.visit == at) is some(first) {
    index = start + first
    prove first == 0
    lone_neighbors(sightings, index, at, records, window_minutes)
    if bag.size > 1 {
      prove is_same_bag(sightings, index + 1, window_minutes)
      lone_neighbors(sightings, index + 1, at, records, window_minutes)
      prove bag.size == 2
      prove identical(bag, [sightings[index], sightings[index + 1]])
    } else {
      prove identical(bag, [sightings[index]])
    }
  }
}

spec fn lone_times(sightings: [Sighting], at: Int, records: Visit, fate: Fate) -> Int {
  sightings.count(sighting => sighting.visit == at and lone_fate(sighting, records) == fate)
}

spec fn has_lone_fates(bag: [Sighting], at: Int, records: Visit) -> Bool {
  every fate: Fate {
    times(right_outcomes(bag), at, fate) == lone_times(bag, at, records, fate)
  }
}

proof fn lone_fates_add_up(found: [[Sighting]], at: Int, records: Visit, fate: Fate) {
  require every bag in found { has_lone_fates(bag, at, records) }

  claim times(found.flat_map(bag => right_outcomes(bag)), at, fate)
    == lone_times(found.flat_map(bag => bag), at, records, fate)

  if found.size > 0 {
    lone_fates_add_up(found[..found.size - 1], at, records, fate)
  }
}

proof fn one_for_each_tag(chosen: [Sighting], tags: Set<BagTag>) {
  require chosen.all_distinct(sighting => sighting.tag)
  require every sighting in chosen {
    tags.keys().any(tag => value_of_digits(tag, 10) == sighting.tag)
  }

  require every tag in tags.keys() {
    chosen.any(sighting => value_of_digits(tag, 10) == sighting.tag)
  }

  claim chosen.size == tags.size

  tags_have_own_numbers()
  pigeonhole(chosen, sighting => sighting.tag, tags.keys().map(tag => value_of_digits(tag, 10)))
  pigeonhole(tags.keys(), tag => value_of_digits(tag, 10), chosen.map(sighting => sighting.tag))
}

proof fn lone_line(sightings: [Sighting], at: Size, records: Visit, fate: Fate, tags: Set<BagTag>) {
  require is_lone(sightings, at, records)
  require is_line_alone(tags, records, fate)

  claim lone_times(sightings, at, records, fate) == tags.size

  is_arrival = fate is :arriving_local | :unmatched
  chosen =
    sightings.filter(sighting => sighting.visit == at and lone_fate(sighting, records) == fate)
  tags_have_own_numbers()
  prove every tag in tags.keys() {
    chosen.has(sighting_of(value_of_digits(tag, 10), at, is_arrival, records))
  }

  prove every sighting in chosen {
    every scan in (if is_arrival { records.arrival } else { records.departure }).bag_scans {
      if value_of_digits(scan.tag, 10) == sighting.tag { tags.has(scan.tag) }
    }
  }

  one_for_each_tag(chosen, tags)
}

// True if these are the tags that `bags.identify` puts on the line for this fate.
spec fn is_line_alone(tags: Set<BagTag>, records: Visit, fate: Fate) -> Bool {
  (inbound, outbound) = (records.arrival.bag_scans, records.departure.bag_scans)
  fate is :arriving_local | :unmatched | :departing_local | :departing_transfer
    and every tag: BagTag {
      came = bags.is_scanned(tag, inbound)
      left = bags.is_scanned(tag, outbound)
      transfers = bags.transfers(tag, inbound, outbound)
      tags.has(tag) == match fate {
        :arriving_local => came and not transfers
        :unmatched => came and transfers and not left
        :departing_local => left and not transfers
        else => left and transfers
      }
    }
}

proof fn none_go_elsewhere(sightings: [Sighting], at: Int, records: Visit) {
  claim lone_times(sightings, at, records, :onward) == 0
  claim lone_times(sightings, at, records, :arriving_later) == 0
  claim lone_times(sightings, at, records, :departing_later) == 0
}

proof fn lone_visit_keeps_its_bags(
  visits: [Visit],
  sightings: [Sighting],
  found: [[Sighting]],
  at: Size,
  counts: BagCounts,
  window_minutes: Count,
) {
  require every sighting: Sighting { sightings.has(sighting) == is_recorded(sighting, visits) }
  require are_in_order(sightings), identical(found.flat_map(bag => bag), sightings)
  require every bag in found {
    any start: Int { is_bag_at(bag, sightings, start, window_minutes) }
  }

  require at < visits.size, shares_no_tag(visits, at)
  require visits[at].arrival.runway_time < visits[at].departure.runway_time
  require is_tally(counts, found.flat_map(bag => right_outcomes(bag)), at)

  spec records = visits[at]

  claim if bags.identify(records.arrival.bag_scans, records.departure.bag_scans) returns alone {
    counts == alone.counts()
  }

  unshared_is_lone(visits, sightings, at)
  prove every bag in found {
    every start: Int {
      if is_bag_at(bag, sightings, start, window_minutes) { has_lone_fates(bag, at, records) }
    }
  } by {
    lone_bag(bag, sightings, start, at, records, window_minutes)
  }

  prove every fate: Fate {
    times(found.flat_map(bag => right_outcomes(bag)), at, fate)
      == lone_times(sightings, at, records, fate)
  } by {
    lone_fates_add_up(found, at, records, fate)
  }

  if bags.identify(records.arrival.bag_scans, records.departure.bag_scans) returns alone {
    none_go_elsewhere(sightings, at, records)
    lone_line(sightings, at, records, :arriving_local, alone.arriving_local)
    lone_line(sightings, at, records, :unmatched, alone.onward)
    lone_line(sightings, at, records, :departing_local, alone.departing_local)
    lone_line(sightings, at, records, :departing_transfer, alone.departing_transfer)
  }
}
