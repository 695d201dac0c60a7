const capitals = "ABCDEFGHIJKLMNOPQRSTUVWXYZ"
const digits = "0123456789"

// The characters, up to the end of Latin-1, that may stand in for the one at `at`.
fn allowed_at(sample: Str, at: Int, is_valid: fn(Text) -> Bool) -> Text {
  var allowed = ""
  for code in 0..=255 {
    char = Char(u8(code))
    if is_valid("{sample[..at]}{char}{sample[at + 1..]}") { allowed.push_char(char) }
  }

  allowed
}

test "an airport is three capital letters" {
  expect allowed_at("TLL", each(0..3), text => AirportCode.of(text) is not none) == capitals
  expect AirportCode.of(each("", "TL", "EETN", "TLL ", "TÄ")) is none
}

test "an airline is two capitals, or a capital and a digit" {
  expect allowed_at("KL", each(0..2), text => AirlineCode.of(text) is not none) == digits + capitals
  expect AirlineCode.of(each("", "K", "KLM", "KL ", "74", "Ä")) is none
}

test "a tag is ten digits" {
  expect allowed_at("0074310001", each(0..10), text => BagTag.of(text) is not none) == digits
  expect BagTag.of(each("", "074310001", "00074310001", "0074310001 ", "٠٠٧٤٣")) is none
}
