test next_name {
  []                                  => "Dance 1"
  ["Dance 3", "Dance 1"]              => "Dance 4"
  ["Dance 9", "Dance 10", "Dance 2"]  => "Dance 11"
  ["Dance 0", "Dance 007", "Dance 5"] => "Dance 8"
  ["Dance 99999999999999999999"]      => "Dance 100000000000000000000"
  ["Reel 5", "Dance", "Dance -3", "Dance +3", "Dance 4b", "Dance 2.5", "My Dance 7"] => "Dance 1"
}

test "the next number is one above the highest" (numbers: List<u32>) {
  expect next_name(numbers.map(n => "Dance {n}")) == "Dance {Int(numbers.max() else 0) + 1}"
}

test "a name has 1 to 40 characters once it's trimmed" {
  expect typed_name("  Fred's sad reel ") == "Fred's sad reel" and typed_name("a") == "a"
  expect typed_name(each("", "  ", "\u{a0}\u{3000}\t")) is none
  for letter in ["W", "é", "e\u{301}", "💃🏽"] {
    expect typed_name(" {letter.repeat(40)} ") == letter.repeat(40)
    expect typed_name(letter.repeat(41)) is none
  }
}
