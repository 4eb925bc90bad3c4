// Turns a phone number, as a person wrote it, into the form that's compared.
import unicode

pub type CountryCode = Int where 1 <= it <= 999

pub type Reading = usable(Text) | unusable(Text)

// A shorter number is an extension or a placeholder, and E.164 allows no longer one.
const min_digits = 7
const max_digits = 15

const north_america = 1
const italy = 39

// Longer words come first, since "ext" has an "x" in it.
const extension_markers: List<Text> = ["extension", "ext", "x", "#"]

// Splits a cell at semicolons and line breaks. A comma may come before an extension, so it only
// splits whole numbers.
pub fn split_cell(cell: Str) -> List<Text> {
  var pieces = List<Text>()
  for piece in unicode.split_where(cell, char => char is ';' | '\r' | '\n') {
    is_list = piece.split(',').all(part => interpret(part, none) is :usable(_))
    for part in if is_list { piece.split(',').list() } else { [piece] } {
      pieces.push(unicode.trim(part))
    }
  }

  pieces.filter(piece => not piece.is_empty())
}

// A number that has no country code is taken to be in `country`, if there is one. The extension is
// part of the key, since it tells apart the people behind a switchboard.
pub fn interpret(written: Str, country: CountryCode?) -> Reading {
  text = unicode.trim(written).lower_ascii()
  (number, extension) = cut_extension(text)

  // In +44 (0)20, the 0 is only dialed from inside the country.
  has_plus = number.trim_prefix("(").starts_with("+")
  dialed = if has_plus { number.replace("(0)", "").replace("+", "") } else { "{number}" }
  digits = digits_of(dialed) else return :unusable("not a phone number")
  extension_digits = digits_of(extension) else return :unusable("not a phone number")

  is_international = has_plus or digits.starts_with("00")
  significant = if has_plus { digits[..] } else { digits.trim_prefix("00") }
  if significant.size < min_digits { return :unusable("too few digits") }
  if significant.size > max_digits { return :unusable("too many digits") }
  if significant.bytes.all(digit => digit == significant[0]) { return :unusable("a placeholder") }

  key = if is_international { "+{significant}" } else { with_country(digits, country) }
  :usable(if extension_digits.is_empty() { key } else { "{key}x{extension_digits}" })
}

fn cut_extension(text: Str) -> (Str, Str) {
  for marker in extension_markers {
    if text.cut_text(marker) is (number, some(extension)) { return (number, extension) }
  }

  (text, "")
}

// Returns none if the text has anything but digits and the punctuation that goes between them.
fn digits_of(text: Str) -> Text? {
  var digits = ""
  for char in text.chars {
    if char is '0'..='9' { digits.push_char(char) } else if not is_separator(char) { return none }
  }

  digits
}

fn is_separator(char: Char) -> Bool {
  char is '-' | '\u{2010}'..='\u{2015}' | '.' | ',' | '/' | '(' | ')'
    or unicode.trim("{char}").is_empty()
    or unicode.is_default_ignorable(char)
}

// Replaces the prefix that's dialed inside a country with its code.
fn with_country(digits: Str, country: CountryCode?) -> Text {
  code = country else return digits
  if code == italy { return "+{code}{digits}" }  // Italy's leading 0 is part of the number.
  "+{code}{digits.trim_prefix(if code == north_america { "1" } else { "0" })}"
}
