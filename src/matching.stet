// Whether two registrations, or two rebates' names, are the same however they're written.

// Two names match if their keys are equal. A key has just the letters A to Z, as capitals, and the
// digits, since any other difference may be one that nobody can see.
pub type NameKey = List<u8>

pub fn name_key(written: Str) -> NameKey {
  written.bytes.map(byte => byte.upper_ascii()).filter(byte => byte is 'A'..='Z' | '0'..='9')
}

// Spacing and punctuation can be put in or left out anywhere.
pub proof fn marks_change_no_key(written: Str, plain: Str, from: Size, until: Size) {
  require from <= until <= written.size
  require written.bytes[from..until].all(byte => byte is not 'A'..='Z' | 'a'..='z' | '0'..='9')
  require plain.bytes == written.bytes[..from] + written.bytes[until..]

  claim name_key(written) == name_key(plain)
}

pub proof fn case_changes_no_key(one: Str, other: Str) {
  require one.equals_no_case_ascii(other)

  claim name_key(one) == name_key(other)
}
