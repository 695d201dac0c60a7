test "a name's key has its letters A to Z as capitals, its digits, and nothing else in Unicode" {
  var every_char = ""
  for code in 0..=0x10FFFF {
    if Char.of(u32(code)) is some(char) { every_char.push_char(char) }
  }

  capitals = "ABCDEFGHIJKLMNOPQRSTUVWXYZ"
  expect name_key(every_char) == ("0123456789" + capitals + capitals).bytes
}
