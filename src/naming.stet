// Chooses a row's name from its name cells, one of which may well hold a firm's name.
import unicode
import ./names { Name }

// These are in the order that a name is written. `contact` and `full` are both whole names.
pub type NamePart = prefix | contact | full | given | middle | family | suffix

// A row's leftmost filled cell for each part.
pub type NameParts = Map<NamePart, Text>

// The cells that `choose` reads as names. A row whose only whole name has no rival has none.
pub fn cells_to_compare(parts: NameParts) -> List<Text> {
  whole_names = parts.count((part, _) => part is :contact | :full)
  if whole_names == 0 or (whole_names == 1 and not parts.has(:given)) { return [] }
  parts.map((_, text) => text)
}

// `folded` has the folded form of each of `cells_to_compare`.
pub fn choose(parts: NameParts, folded: Map<Text, Text>) -> Text {
  whole = whole_name(parts, folded) else return put_together(parts, "")
  given = parts.get(:given) else return put_together(parts, whole)

  whole_read = Name.parse(look_up(folded, whole))
  given_name = Name.parse_part(look_up(folded, given))
  if parts.get(:family) is some(family) {
    is_kept = whole_read.runs_from(given_name, Name.parse_part(look_up(folded, family)))
    return put_together(parts, if is_kept { whole } else { "" })
  }

  // Beside First name, a Name column often holds just the family name.
  put_together(parts, if whole_read.has(given_name) { whole } else { "{given} {whole}" })
}

// The first release never preferred the parts to a whole name.
pub fn former_name(parts: NameParts) -> Text { put_together(parts, parts.get(:full) else "") }

fn whole_name(parts: NameParts, folded: Map<Text, Text>) -> Text? {
  contact = parts.get(:contact) else return parts.get(:full)
  full = parts.get(:full) else return contact

  // If "n/a" hid the names beside it, their rows would have nothing to keep them apart.
  if Name.parse(look_up(folded, contact)).words.is_empty() { full } else { contact }
}

fn look_up(folded: Map<Text, Text>, cell: Str) -> Text {
  folded.get(cell) else panic("every cell to compare has been folded")
}

// Writes out the name that has `whole` as its whole name, or has none if that's empty.
fn put_together(parts: NameParts, whole: Str) -> Text {
  has_whole_name = not whole.is_empty()
  if not has_whole_name and not parts.has(:given) and not parts.has(:family) { return "" }

  // A whole name gets only the parts that it lacks. That covers a title in its own column, and the
  // headings Name and Surname, where the first is only the given name.
  NamePart.all
    .filter_map(part => {
      if part is :full and has_whole_name { return some("{whole}") }
      text = try parts.get(part)
      is_left_out = match part {
        :contact | :full => true
        :given | :middle => has_whole_name
        :family => (has_whole_name and parts.has(:given)) or has_words(whole, text)
        :prefix | :suffix => has_words(whole, text)
      }

      if is_left_out { none } else { some("{text}") }
    })
    .join(" ")
}

fn has_words(text: Str, words: Str) -> Bool { spaced(text).contains(spaced(words)) }

fn spaced(text: Str) -> Text { " {unicode.lower(text).replace(",", " ").replace(".", "")} " }
