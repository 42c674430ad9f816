// The code that lets someone into a class.
import clock
import codec
import sha256
import unicode

// A code may be read off a projector, so this leaves out 0, 1, I, L and O.
const alphabet = "ABCDEFGHJKMNPQRSTUVWXYZ23456789"
const length = 12

pub fn draw() -> Text {
  List.filled_by(length, _ => "{Char(alphabet[clock.random_id(alphabet.size)])}").join("")
}

// Capitals and spaces don't matter.
pub fn as_saved(typed: Str) -> Text { unicode.words(typed).join("").upper_ascii() }

// Tells one code from another, for a screen that hasn't asked to see either.
pub fn stamp(code: Str) -> Text { codec.hex(sha256.sha256(code)) }

expect as_saved(" ab c\u{a0}\tD2\n") == "ABCD2"

test "codes are never the same, and use all of the alphabet in each place" {
  drawn = List.filled_by(1_000, _ => draw())
  expect Set.of(drawn).size == 1_000 and drawn.all(it => it.size == 12 and as_saved(it) == it)
  for place in 0..12 { expect Set.of(drawn.map(it => it[place])).size == 31 }
}
