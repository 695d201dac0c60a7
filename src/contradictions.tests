import ./billing { bill }
import ./samples { sample_tariff, sample_visit }
import ./tariff { Tariff }

// A visit from minute 10 to minute 20, with these stays.
fn contradiction_in(stays: [(Int, Int)]) -> Contradiction? {
  var records = sample_visit()
  start = records.arrival.runway_time - 10m
  records.departure.runway_time = start + 20m
  records.stands = stays.map(((on, off)) => Stay {
    stand: "{on}",
    on_blocks: start + on * 1m,
    off_blocks: start + off * 1m,
  })

  find_impossible(records)
}

test "stays may touch each other, the landing and the take-off, but not cross them" {
  expect contradiction_in([(15, 20), (10, 15)]) is none
  expect contradiction_in([(9, 20)]) == :stay_outside_visit("9")
  expect contradiction_in([(10, 21)]) == :stay_outside_visit("10")
  expect contradiction_in([(10, 13), (18, 20), (12, 15)]) == :stays_overlap("10", "12")
  expect contradiction_in([(12, 12), (10, 20)]) == :stays_overlap("12", "10")
}

test "a take-off has to come after the landing" {
  var records = sample_visit()
  records.departure.runway_time = records.arrival.runway_time - each(0s, 1h)
  expect bill(sample_tariff(), records) fails Contradiction.departs_before_arrival
}

test "a visit without a stand is refused, and not taken to have parked for free" {
  expect bill(sample_tariff(), Visit { ..sample_visit(), stands: [] }) fails Contradiction.no_stand
}

test "a stay that's listed twice is refused, even if it took no time" {
  var records = sample_visit()
  records.stands[0].off_blocks = records.stands[0].on_blocks + each(0s, 1h)
  expect bill(sample_tariff(), records) succeeds
  records.stands.push(records.stands[0])
  expect bill(sample_tariff(), records) fails Contradiction.stays_overlap("D7", "D7")
}

fn with_longest_taxi(minutes: Count) -> Tariff {
  var prices = sample_tariff()
  prices.parking.max_taxi_minutes = minutes
  prices
}

test "a visit without its first stay is refused, unless the tariff allows so long a taxi" {
  var records = sample_visit()
  _ = records.stands.remove(0)
  expect bill(sample_tariff(), records) fails Contradiction.taxi_in_too_long(103, 90)

  billed = bill(with_longest_taxi(each(103, Int.max_value())), records)
  expect billed.parking.total == 0
  expect billed.total == 2223.44
}

test "the time between stays has no limit, since it's billed as parking" {
  var records = sample_visit()
  _ = records.stands.remove(1)
  expect bill(sample_tariff(), records).total == 2249.34
}

// The sample, with its stays in every order, and its runway times moved.
fn each_visit_with_taxis(taxi_in: Duration, taxi_out: Duration) -> Visit {
  var records = sample_visit()
  records.arrival.runway_time = records.stands[0].on_blocks - taxi_in
  records.departure.runway_time = records.stands[2].off_blocks + taxi_out
  records.stands.swap(0, each(0..3))
  records.stands.swap(1, each(1..3))
  records
}

test "a taxi may take exactly as long as the limit" {
  limit = each(0, 1, 90)
  records = each_visit_with_taxis(limit * 1m, limit * 1m)
  expect bill(with_longest_taxi(limit), records).total == 2249.34
}

test "a taxi out that's any longer is refused, with its minutes rounded up" {
  limit = each(0, 90)
  records = each_visit_with_taxis(0m, limit * 1m + each(1us, 1m))
  expect bill(with_longest_taxi(limit), records) fails Contradiction.taxi_out_too_long(
    limit + 1,
    limit,
  )
}

test "a taxi in that's any longer is refused, and is named even if the taxi out is longer" {
  limit = each(0, 90)
  records = each_visit_with_taxis(limit * 1m + each(1us, 1m), each(0m, 72h))
  expect bill(with_longest_taxi(limit), records) fails Contradiction.taxi_in_too_long(
    limit + 1,
    limit,
  )
}

test "any other contradiction is named before a long taxi" {
  var records = sample_visit()
  records.stands[2].on_blocks -= 1h
  expect bill(with_longest_taxi(0), records) fails Contradiction.stays_overlap("R72", "C12")
}
