import ./samples { sample_visit }

const capitals = "ABCDEFGHIJKLMNOPQRSTUVWXYZ"
const digits = "0123456789"

// The characters, up to the end of Latin-1, that may stand in for the one at `at`.
fn allowed_at(sample: Str, at: Int, is_valid: fn(Text) -> Bool) -> Text {
  var allowed = ""
  for code in 0..=255 {
    char = Char(u8(code))
    if is_valid("{sample[..at]}{char}{sample[at + 1..]}") { allowed.push_char(char) }
  }

  allowed
}

test "an airport is three capital letters" {
  expect allowed_at("TLL", each(0..3), text => AirportCode.of(text) is not none) == capitals
  expect AirportCode.of(each("", "TL", "EETN", "TLL ", "TÄ")) is none
}

test "an airline is two capitals, or a capital and a digit" {
  expect allowed_at("KL", each(0..2), text => AirlineCode.of(text) is not none) == digits + capitals
  expect AirlineCode.of(each("", "K", "KLM", "KL ", "74", "Ä")) is none
}

test "a tag is ten digits" {
  expect allowed_at("0074310001", each(0..10), text => BagTag.of(text) is not none) == digits
  expect BagTag.of(each("", "074310001", "00074310001", "0074310001 ", "٠٠٧٤٣")) is none
}

// A visit from minute 10 to minute 20, with these stays.
fn contradiction_in(stays: [(Int, Int)]) -> Contradiction? {
  var records = sample_visit()
  start = records.arrival.runway_time - 10m
  records.departure.runway_time = start + 20m
  records.stands = stays.map(((on, off)) => Stay {
    stand: "{on}",
    on_blocks: start + on * 1m,
    off_blocks: start + off * 1m,
  })

  records.contradiction()
}

test "stays may touch each other, the landing and the take-off, but not cross them" {
  expect contradiction_in([(15, 20), (10, 15)]) is none
  expect contradiction_in([(9, 20)]) == :stay_outside_visit("9")
  expect contradiction_in([(10, 21)]) == :stay_outside_visit("10")
  expect contradiction_in([(10, 13), (18, 20), (12, 15)]) == :stays_overlap("10", "12")
  expect contradiction_in([(12, 12), (10, 20)]) == :stays_overlap("12", "10")
}
