// Chooses a row's name from its name cells, one of which may well hold a firm's name.
import ./folding { look_up }
import ./name_cells { NameCell, NamePart, ParsedCell }
import ./names { Name }
import ./spelling { Parts, or_display_name, or_stand_in }
import ./titles

// What a row's name cells spell. Any of the texts may be empty.
pub data Draft {
  written: Text,
  bare: Text,         // The same, without the title and suffix columns.
  previous: Text,     // What `written` was in the previous release.
  older: List<Text>,  // The row's names in the second and third releases.
}

// `former` is what earlier releases called the row, which old marks still use.
pub data Naming { chosen: Text, name: Name, may_have_name: Bool, former: List<Text> }

// `folded` covers `spelling.texts_to_fold`.
pub fn Draft.of(cells: [NameCell], folded: Map<Text, Text>) -> Draft {
  var used = cells.map(cell => cell.parse(folded)), older = List<Text>()
  if used.any(cell => cell.is_placeholder) { older.push(second_release_name(used)) }

  // If "n/a" hid the names beside it, their rows would have nothing to keep them apart.
  used.retain(cell => not cell.is_placeholder)
  basic = spelling.basic_name(used)
  previous = spelling.filled_out(basic, used, folded)
  if basic != previous { older.push(basic) }

  prefer_contact_columns(edit used)
  drop_lone_titles(edit used)
  written = spelling.filled_out(spelling.basic_name(used), used, folded)
  used.retain(cell => cell.part is not :prefix | :suffix)
  Draft { written, bare: spelling.basic_name(used), previous, older }
}

// A Billing First Name may be a payer's, whom several contacts share.
fn prefer_contact_columns(edit cells: List<ParsedCell>) {
  parts = cells.filter_map(cell => if is_contact_column(cell) { cell.part } else { none })
  cells.retain(cell => is_contact_column(cell) or not parts.has(cell.part))
}

fn is_contact_column(cell: ParsedCell) -> Bool { cell.heading.starts_with("contact") }

// A whole name of just Mrs mustn't hide a name in another cell. `titles.add_to` puts it back.
fn drop_lone_titles(edit cells: List<ParsedCell>) {
  if cells.any(cell => is_lone_title(cell)) and cells.any(cell => is_a_name_alone(cell)) {
    cells.retain(cell => not is_lone_title(cell))
  }
}

fn is_lone_title(cell: ParsedCell) -> Bool {
  cell.part is :contact | :full and names.is_title(cell.folded) and cell.name.words.is_empty()
}

fn is_a_name_alone(cell: ParsedCell) -> Bool {
  name_cells.holds_a_name(cell.part) and not Name.parse(cell.folded).words.is_empty()
}

fn is_a_name(text: Str, folded: Map<Text, Text>) -> Bool {
  not Name.parse(look_up(folded, text)).words.is_empty()
}

// `display_names` come from the row's mailboxes. `folded` covers them, the cells, and the draft's
// `written` and `bare`.
pub fn name_row(
  draft: Draft,
  cells: [NameCell],
  former_name: Str,
  display_names: [Text],
  folded: Map<Text, Text>,
) -> Naming {
  own = Name.parse(look_up(folded, draft.bare))
  displayed = different_names(display_names, folded)
  written = if not own.words.is_empty() {
    draft.written
  } else if displayed is [only] {
    only
  } else {
    draft.bare
  }

  (titled, name) = titles.add_to(written, own, cells, folded)

  // A title or a generation alone still counts, but doesn't change what's shown.
  chosen = if name.words.is_empty() { or_stand_in(draft.written, displayed, cells) } else { titled }
  former = [
    or_display_name(former_name, display_names),
    or_stand_in(draft.previous, display_names, cells),
  ] + draft.older
  Naming {
    may_have_name: displayed.size > 1 or displayed.any(text => is_a_name(text, folded)),
    former: former.filter(each => each != chosen),
    chosen,
    name,
  }
}

// The first spelling of each name. Those with no words are passed over, if any has some.
fn different_names(written: [Text], folded: Map<Text, Text>) -> List<Text> {
  var firsts = Map<Name, Text>()
  for text in written {
    _ = firsts.get_or_insert(Name.parse(look_up(folded, text)), text)
  }

  if firsts.any((name, _) => not name.words.is_empty()) {
    firsts.retain((name, _) => not name.words.is_empty())
  }

  firsts.values()
}

// The first release never preferred the parts to a whole name.
pub fn first_release_name(cells: [NameCell]) -> Text {
  Parts {
    affixes: titles.Affixes { prefix: text_of(cells, :prefix), suffix: text_of(cells, :suffix) },
    whole: text_of(cells, :full),
    given: text_of(cells, :given),
    middle: text_of(cells, :middle),
    family: text_of(cells, :family),
  }.put_together()
}

fn text_of(cells: [NameCell], part: NamePart) -> Str {
  cell = cells.first_where(cell => cell.part == part) else return ""
  cell.text
}

// The second release passed over a placeholder only in Contact Name, and for another whole name.
fn second_release_name(cells: [ParsedCell]) -> Text {
  if cells.any(cell => cell.part is :full)
      and cells.first_where(cell => cell.part is :contact) is some(contact)
      and contact.is_placeholder {
    return spelling.basic_name(cells.filter(cell => cell.part is not :contact))
  }

  spelling.basic_name(cells)
}
