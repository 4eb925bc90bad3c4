// Chooses a row's name from its name cells, one of which may well hold a firm's name, or else from
// the display names in its mailboxes.
import ./folding { look_up }
import ./name_cells { NameCell, ParsedCell }
import ./names { Name }
import ./spelling { or_stand_in }
import ./titles

// What a row's name cells spell, which has to be folded before it can be read. Either may be empty.
pub data Draft {
  written: Text,
  bare: Text,  // The same, without the Title and Suffix columns, which alone make no name.
}

// A row's name as it's shown, and as it's compared.
pub data Naming { chosen: Text, name: Name }

// `folded` covers `spelling.texts_to_fold`.
pub fn Draft.of(cells: [NameCell], folded: Map<Text, Text>) -> Draft {
  var used = cells.map(cell => cell.parse(folded))

  // If "n/a" hid the names beside it, their rows would have nothing to keep them apart.
  used.retain(cell => not cell.is_placeholder)
  prefer_contact_columns(edit used)
  drop_lone_titles(edit used)

  basic = spelling.basic_name(used)
  written = spelling.filled_out(basic, used, folded)
  if not used.any(cell => cell.part is :prefix | :suffix) { return Draft { written, bare: basic } }

  used.retain(cell => cell.part is not :prefix | :suffix)
  Draft { written, bare: spelling.basic_name(used) }
}

// A Billing First Name may be a payer's, whom several contacts share.
fn prefer_contact_columns(edit cells: List<ParsedCell>) {
  parts = cells.filter_map(cell => if is_contact_column(cell) { cell.part } else { none })
  cells.retain(cell => is_contact_column(cell) or not parts.has(cell.part))
}

fn is_contact_column(cell: ParsedCell) -> Bool { cell.heading.starts_with("contact") }

// A whole name of just Mrs mustn't hide a name in another cell. `titles.add_to` puts it back.
fn drop_lone_titles(edit cells: List<ParsedCell>) {
  if cells.any(cell => is_lone_title(cell)) and cells.any(cell => is_a_name_alone(cell)) {
    cells.retain(cell => not is_lone_title(cell))
  }
}

fn is_lone_title(cell: ParsedCell) -> Bool {
  cell.part is :contact | :full and names.is_title(cell.folded) and cell.name.words.is_empty()
}

fn is_a_name_alone(cell: ParsedCell) -> Bool {
  name_cells.holds_a_name(cell.part) and not Name.parse(cell.folded).words.is_empty()
}

// `display_names` come from the row's mailboxes. `folded` covers them, the cells, and the draft's
// `written` and `bare`.
pub fn name_row(
  draft: Draft,
  cells: [NameCell],
  display_names: [Text],
  folded: Map<Text, Text>,
) -> Naming {
  own = Name.parse(look_up(folded, draft.bare))
  displayed = different_names(display_names, folded)
  written = if not own.words.is_empty() {
    draft.written
  } else if displayed is [only] {
    only
  } else {
    draft.bare
  }

  (titled, name) = titles.add_to(written, own, cells, folded)

  // A title or a generation alone still counts, but doesn't change what's shown.
  chosen = if name.words.is_empty() { or_stand_in(draft.written, displayed, cells) } else { titled }
  Naming { chosen, name }
}

// The first spelling of each name. Those with no words are passed over, if any has some.
fn different_names(written: [Text], folded: Map<Text, Text>) -> List<Text> {
  var firsts = Map<Name, Text>()
  for text in written {
    _ = firsts.get_or_insert(Name.parse(look_up(folded, text)), text)
  }

  if firsts.any((name, _) => not name.words.is_empty()) {
    firsts.retain((name, _) => not name.words.is_empty())
  }

  firsts.values()
}
