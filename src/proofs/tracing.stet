// Lemmas for the claims in src/tracing.stet.
part of tracing

proof fn same_value_same_digits(a: [u8], b: [u8]) {
  require a.size == b.size, value_of_digits(a, 10) == value_of_digits(b, 10)
  require a.all(byte => '0' <= byte <= '9'), b.all(byte => '0' <= byte <= '9')

  claim a == b

  if a.size > 0 { same_value_same_digits(a[..a.size - 1], b[..b.size - 1]) }
}

proof fn tags_have_own_numbers() {
  claim every a: BagTag, b: BagTag {
    if value_of_digits(a, 10) == value_of_digits(b, 10) { a == b }
  } by {
    same_value_same_digits(a, b)
  }
}

// A landing never follows a take-off within a bag, so one that leaves ends on a departure.
proof fn ends_on_departure(sightings: [Sighting], start: Int, end: Int, window_minutes: Int) {
  require 0 <= start < end <= sightings.size
  require every at in start + 1..end { is_same_bag(sightings, at, window_minutes) }
  decreases end - start

  claim if sightings[end - 1].is_arrival {
    every at in start..end { sightings[at].is_arrival }
  }

  if end - start > 1 { ends_on_departure(sightings, start, end - 1, window_minutes) }
}

proof fn each_bag_is_billed_once(bag: [Sighting], sightings: [Sighting], window_minutes: Int) {
  require any start: Int { is_bag_at(bag, sightings, start, window_minutes) }

  claim is_billed_once(bag)

  prove every start: Int {
    if is_bag_at(bag, sightings, start, window_minutes) {
      leaves(bag) == not bag[bag.size - 1].is_arrival
    }
  } by {
    ends_on_departure(sightings, start, start + bag.size, window_minutes)
  }
}

proof fn charges_add_up(found: [[Sighting]]) {
  require every bag in found { is_billed_once(bag) }

  claim found.flat_map(bag => right_outcomes(bag)).count(outcome => is_paid(outcome.fate))
    == found.count(bag => leaves(bag) or not is_transfer(bag))

  if found.size > 0 { charges_add_up(found[..found.size - 1]) }
}
