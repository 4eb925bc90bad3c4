// Chooses a row's name from its name cells, one of which may well hold a firm's name.
import unicode
import ./folding { look_up }
import ./names { Name }
import ./splicing

// These are in the order that a name is written. `contact` and `full` are both whole names.
pub type NamePart = prefix | contact | full | given | middle | family | suffix

// A filled cell of a name column. A row's are in the order of their columns.
pub data NameCell { part: NamePart, text: Text }

// A row's leftmost cell for each part.
type NameParts = Map<NamePart, Text>

// `former` is what earlier releases called the row, which old marks still use.
pub data Naming { chosen: Text, former: List<Text> }

// What `name_row` needs folded: each cell, and its pieces if a middle name may go between two.
pub fn texts_to_fold(cells: [NameCell]) -> List<Text> {
  var texts = cells.map(cell => cell.text)
  if cells.any(cell => cell.part is :middle) and cells.any(cell => cell.part is :contact | :full) {
    for cell in cells {
      texts.append(splicing.pieces_of(cell.text).map(piece => piece.text))
    }
  }

  texts
}

// `folded` covers `texts_to_fold`, and `display_names` come from the row's mailboxes.
pub fn name_row(
  cells: [NameCell],
  former_name: Str,
  display_names: [Text],
  folded: Map<Text, Text>,
) -> Naming {
  // If "n/a" hid the names beside it, their rows would have nothing to keep them apart.
  real_cells = cells.filter(cell => not is_placeholder(cell, folded))
  parts = leftmost(real_cells)
  basic = basic_name(parts, folded)
  name = or_display_name(filled_out(basic, parts, folded), display_names)
  chosen = if name.is_empty() { stand_in(cells) } else { name }

  var former: List<Text> = [or_display_name(former_name, display_names)]
  if not basic.is_empty() { former.push(basic) }
  if real_cells.size < cells.size { former.push(second_release_name(cells, folded)) }
  Naming { former: former.filter(each => each != chosen), chosen }
}

pub fn is_placeholder(cell: NameCell, folded: Map<Text, Text>) -> Bool {
  text = look_up(folded, cell.text)
  match (cell.part, cell.text[..]) {
    // Spelled like this, they may well be a family name and two initials.
    (:full | :family, "Null") | (:given, "N.A." | "N. A." | "N A") => false
    // Beside a Surname column, a Name column may hold just the title.
    (:contact | :full, _) => Name.parse(text).words.is_empty() and not names.is_title(text)
    (:prefix | :given | :middle | :family | :suffix, _) => Name.parse_part(text) == Name {}
  }
}

// A row with no name takes the one in its mailboxes, as in Ann Lee <ann@example.com>.
fn or_display_name(name: Str, display_names: [Text]) -> Text {
  if name.is_empty() and display_names.size == 1 { display_names[0] } else { name }
}

// What's shown for a row that has only placeholders, such as "Mr Unknown".
fn stand_in(cells: [NameCell]) -> Text {
  cell = cells.first_where(cell => holds_a_name(cell.part)) else return ""
  put_together(leftmost(cells.filter(each => each.part is :prefix)), cell.text)
}

// Whether the part is enough for a name, without any other.
pub fn holds_a_name(part: NamePart) -> Bool { part is :contact | :full | :given | :family }

fn leftmost(cells: [NameCell]) -> NameParts {
  var parts = Map<NamePart, Text>()
  for cell in cells {
    if not parts.has(cell.part) { parts[cell.part] = cell.text }
  }

  parts
}

fn whole_name(parts: NameParts) -> Text? { parts.get(:contact) else parts.get(:full) }

// Chooses between the whole name and the parts. The third release stopped here.
fn basic_name(parts: NameParts, folded: Map<Text, Text>) -> Text {
  whole = whole_name(parts) else return put_together(parts, "")
  given = parts.get(:given) else return with_family_name(parts, whole, folded)
  if parts.has(:family) {
    return put_together(parts, if gives_way(whole, parts, folded) { "" } else { whole })
  }

  // Beside First name, a Name column often holds just the family name.
  has_given = Name.parse(look_up(folded, whole)).has(Name.parse_part(look_up(folded, given)))
  put_together(parts, if has_given { whole } else { "{given} {whole}" })
}

fn gives_way(whole: Str, parts: NameParts, folded: Map<Text, Text>) -> Bool {
  given = Name.parse_part(look_up(folded, parts.get(:given) else return false))
  family = Name.parse_part(look_up(folded, parts.get(:family) else return false))
  not Name.parse(look_up(folded, whole)).runs_from(given, family)
}

// Adds what the cells that `basic_name` passed over have to tell two people apart.
fn filled_out(basic: Str, parts: NameParts, folded: Map<Text, Text>) -> Text {
  whole = whole_name(parts) else return basic
  if gives_way(whole, parts, folded) { return put_together(with_loans(parts, whole, folded), "") }
  with_middle_name(basic, parts, folded) else basic
}

// Returns none if the row has no middle name, or the name has no place for it.
fn with_middle_name(name: Str, parts: NameParts, folded: Map<Text, Text>) -> Text? {
  middle = try parts.get(:middle)
  read = Name.parse(splicing.pieces_of(name).map(piece => look_up(folded, piece.text)).join(" "))
  place = try read.place_for_middle(
    words_of(parts, :given, folded),
    words_of(parts, :middle, folded),
    words_of(parts, :family, folded),
  )
  splicing.insert_after(name, read.words[..place], middle, folded)
}

fn words_of(parts: NameParts, part: NamePart, folded: Map<Text, Text>) -> List<Text> {
  names.words_of_part(look_up(folded, parts.get(part) else return []))
}

// "Mr J. Smith Jr" lends John and Smith its Mr and its Jr, but "Mr Kipling Ltd" lends them nothing.
fn with_loans(parts: NameParts, whole: Str, folded: Map<Text, Text>) -> NameParts {
  lender = Name.parse(look_up(folded, whole))
  if not lender.words.ends_with(words_of(parts, :family, folded)) { return parts }

  own_cells =
    NamePart.all.filter_map(part => if part is :contact | :full { none } else { parts.get(part) })
  own = Name.parse(own_cells.map(cell => look_up(folded, cell)).join(" "))
  var lent = copy parts
  if own.gender is none and names.written_title(look_up(folded, whole)) is some(title) {
    lent[:prefix] = if parts.get(:prefix) is some(prefix) { "{prefix} {title}" } else { title }
  }

  if own.generation is none and lender.written_generation() is some(generation) {
    lent[:suffix] = if parts.get(:suffix) is some(suffix) {
      "{generation} {suffix}"
    } else {
      generation
    }
  }

  lent
}

// Beside Surname, a Name column often holds just the given name.
fn with_family_name(parts: NameParts, whole: Str, folded: Map<Text, Text>) -> Text {
  var wanted = copy parts
  if parts.get(:family) is some(family)
      and Name.parse(look_up(folded, whole)).covers(Name.parse_part(look_up(folded, family))) {
    _ = wanted.swap_remove(:family)
  }

  put_together(wanted, whole)
}

// The first release never preferred the parts to a whole name.
pub fn first_release_name(cells: [NameCell]) -> Text {
  parts = leftmost(cells)
  put_together(parts, parts.get(:full) else "")
}

// The second release passed over a placeholder only in Contact Name, and for another whole name.
fn second_release_name(cells: [NameCell], folded: Map<Text, Text>) -> Text {
  var parts = leftmost(cells)
  if parts.has(:full)
      and cells.first_where(cell => cell.part is :contact) is some(contact)
      and is_placeholder(contact, folded) {
    _ = parts.swap_remove(:contact)
  }

  basic_name(parts, folded)
}

// Writes out the name that has `whole` as its whole name, or has none if that's empty.
fn put_together(parts: NameParts, whole: Str) -> Text {
  has_whole_name = not whole.is_empty()
  if not has_whole_name and not parts.has(:given) and not parts.has(:family) { return "" }

  // A whole name gets only the parts that it lacks. That covers a title in its own column, and the
  // headings Name and Surname, where the first is only the given name.
  NamePart.all
    .filter_map(part => {
      if part is :full and has_whole_name { return some("{whole}") }
      text = try parts.get(part)
      is_left_out = match part {
        :contact | :full => true
        :given | :middle => has_whole_name
        :family => (has_whole_name and parts.has(:given)) or has_words(whole, text)
        :prefix | :suffix => has_words(whole, text)
      }

      if is_left_out { none } else { some("{text}") }
    })
    .join(" ")
}

fn has_words(text: Str, words: Str) -> Bool { spaced(text).contains(spaced(words)) }

fn spaced(text: Str) -> Text { " {unicode.lower(text).replace(",", " ").replace(".", "")} " }
