// What the player's dances are called.
import unicode

pub const longest_name = 40

// The name that the player has typed, unless it's blank or too long. A character is what a reader
// would count as one.
pub fn typed_name(typed: Str) -> Text? {
  name = unicode.trim(typed)
  if 1 <= unicode.grapheme_count(name) <= longest_name { "{name}" } else { none }
}

// "Dance N", one above the highest such number among these names. A name has room for more digits
// than an Int does, so the numbers stay as text.
pub fn next_name(names: [Text]) -> Text {
  highest = names.filter_map(number_in).max_by(digits => (digits.size, digits[..])) else ""
  "Dance {one_above(highest)}"
}

// The number has no leading zeros, so 0 has no digits.
fn number_in(name: Text) -> Text? {
  digits = try name.strip_prefix("Dance ")
  if not digits.bytes.all(byte => byte.is_digit()) { return none }
  "{digits[(digits.bytes.find_where(byte => byte != '0') else digits.size)..]}"
}

fn one_above(digits: Str) -> Text {
  at = digits.bytes.find_last_where(byte => byte != '9') else return "1" + "0".repeat(digits.size)
  "{digits[..at]}{Char(digits[at] + 1)}" + "0".repeat(digits.size - at - 1)
}
