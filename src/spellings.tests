// Other ways to write a name, for tests to draw.

type Position = Int where 0 <= it <= 12
type Slip = swap_case(Position) | add_mark(Position, Char) | drop_mark(Position)

pub type Spelling = List<Slip> where it.size <= 4

// Whatever isn't a letter from A to Z or a digit, in all of Unicode.
fn is_mark(char: Char) -> Bool { char is not 'A'..='Z' | 'a'..='z' | '0'..='9' }

pub fn respell(name: Str, spelling: Spelling) -> Text {
  var chars = name.char_list()
  for slip in spelling {
    match slip {
      :swap_case(at) => if edit chars.get(at) is some(char) {
        char = if char is 'A'..='Z' { char.lower_ascii() } else { char.upper_ascii() }
      }
      :add_mark(at, char) => if is_mark(char) { chars.insert(min(at, chars.size), char) }
      :drop_mark(at) => if chars.get(at) is some(char) and is_mark(char) { _ = chars.remove(at) }
    }
  }

  chars.map(char => "{char}").join("")
}
