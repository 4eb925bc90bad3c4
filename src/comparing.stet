// Says how well two names agree.
import ./names { Name }

pub type Agreement = same | similar | unknown | conflicting

// In a shorter word, one changed letter usually makes another name, as with Wang and Wong.
const min_letters_for_typo = 5

pub fn compare(a: Name, b: Name) -> Agreement {
  // Names are never called the same unless every word is.
  claim if result is :same { a.words == b.words and a.generation == b.generation }

  // A missing name never agrees, and conflicts only by its title or generation.
  claim if result is :unknown { a.words.is_empty() or b.words.is_empty() }
  claim if a.words.is_empty() or b.words.is_empty() { result is :unknown | :conflicting }
  claim if a == Name {} or b == Name {} { result is :unknown }

  // Mr never passes for Mrs, nor Jr for Sr.
  claim if a.gender is some(x) and b.gender is some(y) and x != y { result is :conflicting }
  claim if a.generation is some(x) and b.generation is some(y) and x != y { result is :conflicting }

  if are_both_known_and_unequal(a.gender, b.gender) { return :conflicting }
  if are_both_known_and_unequal(a.generation, b.generation) { return :conflicting }
  if a.words.is_empty() or b.words.is_empty() { return :unknown }
  if a.words == b.words and a.generation == b.generation { return :same }
  if words_conflict(a.words, b.words) { :conflicting } else { :similar }
}

// Both ways are tried, so that the order of the rows can't matter.
pub fn words_conflict(a: [Text], b: [Text]) -> Bool {
  claim if a == b { not result }

  not (a.is_empty() or b.is_empty() or could_stand_for(a, b) or could_stand_for(b, a))
}

fn are_both_known_and_unequal<T: Equal>(a: T?, b: T?) -> Bool {
  a is some(first) and b is some(second) and first != second
}

// Whether `short` could be a briefer or mistyped way to write `long`. Only the family name may have
// a typo, since it's given names, such as Francis and Frances, that tell a household apart.
fn could_stand_for(short: [Text], long: [Text]) -> Bool {
  if short.is_empty() or short.size > long.size { return false }

  (given, family) = (long[0], long[long.size - 1])
  if short.size == 1 { return short[0] == given or short[0] == family }
  if long.size == 2 and short[0] == family and short[1] == given { return true }

  short_family = short[short.size - 1]
  words_match(short[0], given)
    and (short_family == family or is_typo(short_family, family))
    and middle_names_match(short[1..short.size - 1], long[1..long.size - 1])
}

// Whether each of `few` matches one of `many`, in order.
pub fn middle_names_match(few: [Text], many: [Text]) -> Bool {
  claim if few == many { result }

  var matched = 0
  for word in many {
    if matched < few.size and words_match(few[matched], word) { matched += 1 }
  }

  matched == few.size
}

fn words_match(a: Str, b: Str) -> Bool { a == b or is_initial_of(a, b) or is_initial_of(b, a) }

fn is_initial_of(initial: Str, word: Str) -> Bool {
  is_initial(initial) and word.starts_with(initial)
}

// A character of three bytes or more, as in Chinese or Korean, is a name and not an initial.
pub fn is_initial(word: Str) -> Bool { word.size <= 2 and word.char_count() == 1 }

// Whether one letter was changed, added or dropped, or two were swapped. The first and last letters
// have to agree, which keeps Petrov and Petrova apart.
fn is_typo(a: Str, b: Str) -> Bool {
  (x, y) = (a.char_list(), b.char_list())
  shorter = min(x.size, y.size)
  if max(x.size, y.size) < min_letters_for_typo { return false }
  if x.first() != y.first() or x.last() != y.last() { return false }

  var start = 0, end = 0
  while start < shorter and x[start] == y[start] { start += 1 }
  while start + end < shorter and x[x.size - 1 - end] == y[y.size - 1 - end] { end += 1 }

  (x_rest, y_rest) = (x[start..x.size - end], y[start..y.size - end])
  (x_rest.size <= 1 and y_rest.size <= 1) or (x_rest.size == 2 and x_rest.reversed() == y_rest)
}
