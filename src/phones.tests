test "a number's punctuation is ignored" {
  written = each("(415) 555-0134", "415.555.0134", "415\u{a0}555\u{2013}0134", "415/5550134")
  expect interpret(written, none) == :usable("4155550134")
}

test "an international number is the same however it's dialed" {
  written = each("+44 20 7946 0018", "0044 20 7946 0018", "+44 (0)20 7946 0018", "(+44) 2079460018")
  expect interpret(written, each(none, 1, 44)) == :usable("+442079460018")
}

test "a national number gets a country code only if one is given" {
  expect interpret("020 7946 0018", none) == :usable("02079460018")
  expect interpret("020 7946 0018", 44) == :usable("+442079460018")
  expect interpret(each("1-415-555-0134", "415 555 0134"), 1) == :usable("+14155550134")
  expect interpret("06 6988 1234", 39) == :usable("+390669881234")
}

test "an extension is part of the number" {
  written = each("555-0134 x12", "555-0134, Ext. 12", "555-0134 extension 12", "555-0134#12")
  expect interpret(written, none) == :usable("5550134x12")
}

test "what can't be a number is unusable" {
  expect interpret(each("n/a", "4.42079E+11", "555-0134 x ask"), 1)
    == :unusable("not a phone number")
  expect interpret(each("", "123456", "00123456"), 1) == :unusable("too few digits")
  expect interpret("1234567890123456", 1) == :unusable("too many digits")
  expect interpret(each("000-000-0000", "999 999 9999"), 1) == :unusable("a placeholder")
}

test "a cell may hold several numbers" {
  expect split_cell("555-0134; 555-0135, 555-0136\n555-0137, x4;")
    == ["555-0134", "555-0135", "555-0136", "555-0137, x4"]
}

test "any cell can be read, and a number beside it is still found" (
  cell: Text,
  country: CountryCode?,
) {
  readings = split_cell("{cell};+1 415 555 0134").map(piece => interpret(piece, country))
  expect readings.last() == :usable("+14155550134")
}
