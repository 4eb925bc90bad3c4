// Chooses a row's name from its name cells, one of which may well hold a firm's name.
import unicode
import ./folding { look_up }
import ./name_cells { NameCell, NamePart, holds_a_name, is_placeholder }
import ./names { Name }
import ./splicing
import ./titles

// A row's leftmost cell for each part.
type NameParts = Map<NamePart, Text>

// What a row's name cells spell. Any of the texts may be empty.
pub data Draft {
  written: Text,
  bare: Text,         // The same, without the title and suffix columns.
  previous: Text,     // What `written` was in the previous release.
  older: List<Text>,  // The row's names in the second and third releases.
}

// `former` is what earlier releases called the row, which old marks still use.
pub data Naming { chosen: Text, name: Name, may_have_name: Bool, former: List<Text> }

// What `Draft.of` needs folded: each cell, and its pieces if a middle name may go between two.
pub fn texts_to_fold(cells: [NameCell]) -> List<Text> {
  var texts = cells.map(cell => cell.text)
  if cells.any(cell => cell.part is :middle) and cells.any(cell => cell.part is :contact | :full) {
    for cell in cells {
      texts.append(splicing.pieces_of(cell.text).map(piece => piece.text))
    }
  }

  texts
}

// `folded` covers `texts_to_fold`.
pub fn Draft.of(cells: [NameCell], folded: Map<Text, Text>) -> Draft {
  // If "n/a" hid the names beside it, their rows would have nothing to keep them apart.
  real_cells = cells.filter(cell => not is_placeholder(cell, folded))
  parts = leftmost(real_cells)
  basic = basic_name(parts, folded)
  previous = filled_out(basic, parts, folded)

  var older = List<Text>()
  if basic != previous { older.push(basic) }
  if real_cells.size < cells.size { older.push(second_release_name(cells, folded)) }

  used = without_lone_titles(preferring_contacts(real_cells), folded)
  bare_cells = used.filter(cell => cell.part is not :prefix | :suffix)
  Draft {
    written: if used == real_cells { previous } else { spell(leftmost(used), folded) },
    bare: if bare_cells == real_cells { basic } else { basic_name(leftmost(bare_cells), folded) },
    previous,
    older,
  }
}

fn spell(parts: NameParts, folded: Map<Text, Text>) -> Text {
  filled_out(basic_name(parts, folded), parts, folded)
}

// A Billing First Name may be a payer's, whom several contacts share.
fn preferring_contacts(cells: [NameCell]) -> List<NameCell> {
  cells.filter(cell => {
    is_contacts(cell) or not cells.any(other => is_contacts(other) and other.part == cell.part)
  })
}

fn is_contacts(cell: NameCell) -> Bool { cell.heading.starts_with("contact") }

// A whole name of just Mrs mustn't hide a name in another cell. `titles.add_to` puts it back.
fn without_lone_titles(cells: [NameCell], folded: Map<Text, Text>) -> List<NameCell> {
  others = cells.filter(cell => not is_lone_title(cell, folded))
  if others.size == cells.size
      or others.any(cell => holds_a_name(cell.part) and is_a_name(cell.text, folded)) {
    others
  } else {
    cells
  }
}

fn is_lone_title(cell: NameCell, folded: Map<Text, Text>) -> Bool {
  cell.part is :contact | :full
    and names.is_title(look_up(folded, cell.text))
    and not is_a_name(cell.text, folded)
}

fn is_a_name(text: Str, folded: Map<Text, Text>) -> Bool {
  not Name.parse(look_up(folded, text)).words.is_empty()
}

// `display_names` come from the row's mailboxes. `folded` covers them, the cells, and the draft's
// `written` and `bare`.
pub fn name_row(
  draft: Draft,
  cells: [NameCell],
  former_name: Str,
  display_names: [Text],
  folded: Map<Text, Text>,
) -> Naming {
  own = Name.parse(look_up(folded, draft.bare))
  displayed = different_names(display_names, folded)
  written = if not own.words.is_empty() {
    draft.written
  } else if displayed is [only] {
    only
  } else {
    draft.bare
  }

  var (titled, name) = titles.add_to(written, cells, folded)
  name.add_details_of(own)

  // A title or a generation alone still counts, but doesn't change what's shown.
  chosen = if name.words.is_empty() { or_stand_in(draft.written, displayed, cells) } else { titled }
  former = [
    or_display_name(former_name, display_names),
    or_stand_in(draft.previous, display_names, cells),
  ] + draft.older
  Naming {
    may_have_name: displayed.size > 1 or displayed.any(text => is_a_name(text, folded)),
    former: former.filter(each => each != chosen),
    chosen,
    name,
  }
}

// The first spelling of each name. Those with no words are passed over, if any has some.
fn different_names(written: [Text], folded: Map<Text, Text>) -> List<Text> {
  var firsts = Map<Name, Text>()
  for text in written {
    _ = firsts.get_or_insert(Name.parse(look_up(folded, text)), text)
  }

  if firsts.any((name, _) => not name.words.is_empty()) {
    firsts.retain((name, _) => not name.words.is_empty())
  }

  firsts.values()
}

// A row with no name takes the one in its mailboxes, as in Ann Lee <ann@example.com>.
fn or_display_name(name: Str, display_names: [Text]) -> Text {
  if name.is_empty() and display_names.size == 1 { display_names[0] } else { name }
}

// Falls back on the display name, and then on a placeholder, such as "Mr Unknown".
fn or_stand_in(written: Str, display_names: [Text], cells: [NameCell]) -> Text {
  name = or_display_name(written, display_names)
  if not name.is_empty() { return name }

  cell = cells.first_where(cell => holds_a_name(cell.part)) else return ""
  put_together(leftmost(cells.filter(each => each.part is :prefix)), cell.text)
}

fn leftmost(cells: [NameCell]) -> NameParts {
  var parts = Map<NamePart, Text>()
  for cell in cells {
    if not parts.has(cell.part) { parts[cell.part] = cell.text }
  }

  parts
}

fn whole_name(parts: NameParts) -> Text? { parts.get(:contact) else parts.get(:full) }

// Chooses between the whole name and the parts. The third release stopped here.
fn basic_name(parts: NameParts, folded: Map<Text, Text>) -> Text {
  whole = whole_name(parts) else return put_together(parts, "")
  given = parts.get(:given) else return with_family_name(parts, whole, folded)
  if parts.has(:family) {
    return put_together(parts, if gives_way(whole, parts, folded) { "" } else { whole })
  }

  // Beside First name, a Name column often holds just the family name.
  has_given = Name.parse(look_up(folded, whole)).has(Name.parse_part(look_up(folded, given)))
  put_together(parts, if has_given { whole } else { "{given} {whole}" })
}

fn gives_way(whole: Str, parts: NameParts, folded: Map<Text, Text>) -> Bool {
  given = Name.parse_part(look_up(folded, parts.get(:given) else return false))
  family = Name.parse_part(look_up(folded, parts.get(:family) else return false))
  not Name.parse(look_up(folded, whole)).runs_from(given, family)
}

// Adds what the cells that `basic_name` passed over have to tell two people apart.
fn filled_out(basic: Str, parts: NameParts, folded: Map<Text, Text>) -> Text {
  whole = whole_name(parts) else return basic
  if gives_way(whole, parts, folded) { return put_together(with_loans(parts, whole, folded), "") }
  with_middle_name(basic, parts, folded) else basic
}

// Returns none if the row has no middle name, or the name has no place for it.
fn with_middle_name(name: Str, parts: NameParts, folded: Map<Text, Text>) -> Text? {
  middle = try parts.get(:middle)
  read = Name.parse(splicing.pieces_of(name).map(piece => look_up(folded, piece.text)).join(" "))
  place = try read.place_for_middle(
    words_of(parts, :given, folded),
    words_of(parts, :middle, folded),
    words_of(parts, :family, folded),
  )
  splicing.insert_after(name, read.words[..place], middle, folded)
}

fn words_of(parts: NameParts, part: NamePart, folded: Map<Text, Text>) -> List<Text> {
  names.words_of_part(look_up(folded, parts.get(part) else return []))
}

// "Mr J. Smith Jr" lends John and Smith its Mr and its Jr, but "Mr Kipling Ltd" lends them nothing.
fn with_loans(parts: NameParts, whole: Str, folded: Map<Text, Text>) -> NameParts {
  lender = Name.parse(look_up(folded, whole))
  if not lender.words.ends_with(words_of(parts, :family, folded)) { return parts }

  own_cells =
    NamePart.all.filter_map(part => if part is :contact | :full { none } else { parts.get(part) })
  own = Name.parse(own_cells.map(cell => look_up(folded, cell)).join(" "))
  var lent = copy parts
  if own.gender is none and names.written_title(look_up(folded, whole)) is some(title) {
    lent[:prefix] = if parts.get(:prefix) is some(prefix) { "{prefix} {title}" } else { title }
  }

  if own.generation is none and lender.generation is some(word) {
    generation = names.usual_spelling(word)
    lent[:suffix] = if parts.get(:suffix) is some(suffix) {
      "{generation} {suffix}"
    } else {
      generation
    }
  }

  lent
}

// Beside Surname, a Name column often holds just the given name.
fn with_family_name(parts: NameParts, whole: Str, folded: Map<Text, Text>) -> Text {
  var wanted = copy parts
  if parts.get(:family) is some(family)
      and Name.parse(look_up(folded, whole)).covers(Name.parse_part(look_up(folded, family))) {
    _ = wanted.swap_remove(:family)
  }

  put_together(wanted, whole)
}

// The first release never preferred the parts to a whole name.
pub fn first_release_name(cells: [NameCell]) -> Text {
  parts = leftmost(cells)
  put_together(parts, parts.get(:full) else "")
}

// The second release passed over a placeholder only in Contact Name, and for another whole name.
fn second_release_name(cells: [NameCell], folded: Map<Text, Text>) -> Text {
  var parts = leftmost(cells)
  if parts.has(:full)
      and cells.first_where(cell => cell.part is :contact) is some(contact)
      and is_placeholder(contact, folded) {
    _ = parts.swap_remove(:contact)
  }

  basic_name(parts, folded)
}

// Writes out the name that has `whole` as its whole name, or has none if that's empty.
fn put_together(parts: NameParts, whole: Str) -> Text {
  has_whole_name = not whole.is_empty()
  if not has_whole_name and not parts.has(:given) and not parts.has(:family) { return "" }

  // A whole name gets only the parts that it lacks. That covers a title in its own column, and the
  // headings Name and Surname, where the first is only the given name.
  NamePart.all
    .filter_map(part => {
      if part is :full and has_whole_name { return some("{whole}") }
      text = try parts.get(part)
      is_left_out = match part {
        :contact | :full => true
        :given | :middle => has_whole_name
        :family => (has_whole_name and parts.has(:given)) or has_words(whole, text)
        :prefix | :suffix => has_words(whole, text)
      }

      if is_left_out { none } else { some("{text}") }
    })
    .join(" ")
}

fn has_words(text: Str, words: Str) -> Bool { spaced(text).contains(spaced(words)) }

fn spaced(text: Str) -> Text { " {unicode.lower(text).replace(",", " ").replace(".", "")} " }
