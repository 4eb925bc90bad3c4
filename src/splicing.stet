// Puts a middle name into a written name, and leaves the rest as it was written.
import ./comparing
import ./folding { look_up }
import ./names { Name }

// A word or a comma of a written name, and where it ends.
pub data Piece { text: Text, end: Size }

pub fn pieces_of(name: Str) -> List<Piece> {
  var pieces = List<Piece>(), start = 0, at = 0
  for char in name.chars {
    next = at + char.utf8_size()
    if char.is_space() or char == ',' {
      add_word(edit pieces, name[start..at], start)
      if char == ',' { pieces.push(Piece { text: ",", end: next }) }
      start = next
    }

    at = next
  }

  add_word(edit pieces, name[start..], start)
  pieces
}

// "J.Smith" is two pieces. An address stays whole, so that it's still known for one.
fn add_word(edit pieces: List<Piece>, word: Str, offset: Size) {
  is_address = word.has('@')
  var start = 0
  for at, byte in word.bytes {
    if at == word.size - 1 or (byte is '.' | '-' | '_' | '/' and not is_address) {
      pieces.push(Piece { text: word[start..at + 1], end: offset + at + 1 })
      start = at + 1
    }
  }
}

// Counts the words that `middle` belongs after. It's none if the name lacks a given or a family
// name, or already has a middle one. `given` and `family` are empty unless they have their own
// cells.
pub fn place_for_middle(words: [Text], given: [Text], middle: [Text], family: [Text]) -> Size? {
  (start, end) = (max(given.size, 1), words.size - max(family.size, 1))
  if start > end { return none }

  // A given name of Mary Ann may have its Ann repeated as the middle name.
  if has_in_a_row(words[1..words.size - 1], middle) { return none }
  if start == end { return start }

  // If just one end has a cell, these may be the rest of the other, like the van of van Dyke.
  between = words[start..end]
  is_middle_name = given.is_empty() == family.is_empty()
    or between.any(word => comparing.is_initial(word))
    or comparing.middle_names_match(between, middle)
    or comparing.middle_names_match(middle, between)
  if is_middle_name { none } else if given.is_empty() { end } else { start }
}

// Whether a name's words include all of a part's, side by side. Every name has a missing part.
pub fn has_in_a_row(words: [Text], part: [Text]) -> Bool {
  part.is_empty() or " {words.join(" ")} ".contains(" {part.join(" ")} ")
}

// Puts `middle` right after the `given` words, which the name begins with as it's compared.
// `folded` has the folded form of each piece. Returns none if no piece ends there.
pub fn insert_after(name: Str, given: [Text], middle: Str, folded: Map<Text, Text>) -> Text? {
  require not given.is_empty()

  pieces = pieces_of(name)
  texts = pieces.map(piece => look_up(folded, piece.text))
  for index, piece in pieces {
    if not texts[index].ends_with(given[given.size - 1]) { continue }

    // In "Lee, Lee", only reading the name can tell where a word would end up.
    tried = Name.parse("{texts[..index + 1].join(" ")} ? {texts[index + 1..].join(" ")}")
    if tried.words.find("?") != given.size { continue }

    rest = name[piece.end..]
    gap = if rest.is_empty() or rest[0] is ' ' | ',' { "" } else { " " }
    return "{name[..piece.end]} {middle}{gap}{rest}"
  }

  none
}
