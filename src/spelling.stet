// Spells one name from a row's name cells, of which the leftmost for each part counts.
//
// Careful: former_names.stet spells earlier releases' names with these functions too, and so with
// the titles, middle names and parsing that they call. Changing what one returns can void the marks
// in people's review files, so first give former_names.stet a copy of it as it is.
import ./folding { look_up }
import ./name_cells { NameCell, NamePart, ParsedCell, join_filled }
import ./names { Name }
import ./splicing
import ./titles { Affixes }

// The texts that a name is put together from. Any of them may be empty.
pub data Parts {
  affixes: Affixes,
  whole: Str = "",
  given: Str = "",
  middle: Str = "",
  family: Str = "",
}

pub fn Parts.of(cells: [ParsedCell]) -> Parts {
  Parts {
    affixes: Affixes { prefix: text_of(cells, :prefix), suffix: text_of(cells, :suffix) },
    whole: whole_name(cells)?.text else "",
    given: text_of(cells, :given),
    middle: text_of(cells, :middle),
    family: text_of(cells, :family),
  }
}

// A whole name gets only the parts that it lacks. That covers a title in its own column, and the
// headings Name and Surname, where the first is only the given name.
pub fn Parts.put_together(self) -> Text {
  family = name_cells.unless_written_in(@whole, @family)
  name = if not @whole.is_empty() {
    if @given.is_empty() { join_filled([@whole, family]) } else { "{@whole}" }
  } else if not @given.is_empty() or not @family.is_empty() {
    join_filled([@given, @middle, family])
  } else {
    return ""
  }

  @affixes.around(name, @whole)
}

fn leftmost(cells: [ParsedCell], part: NamePart) -> read ParsedCell? {
  cells.first_where(cell => cell.part == part)
}

fn text_of(cells: [ParsedCell], part: NamePart) -> Str { leftmost(cells, part)?.text else "" }

fn whole_name(cells: [ParsedCell]) -> read ParsedCell? {
  leftmost(cells, :contact) else leftmost(cells, :full)
}

// Chooses between the whole name and the parts. Old marks depend on this: see the top of the file.
pub fn basic_name(cells: [ParsedCell]) -> Text {
  parts = Parts.of(cells)
  whole = whole_name(cells) else return parts.put_together()
  if gives_way(whole.name, cells) { return Parts { ..parts, whole: "" }.put_together() }
  match (leftmost(cells, :given), leftmost(cells, :family)) {
    // Beside First name, a Name column often holds just the family name.
    (some(given), none) if not splicing.has_in_a_row(whole.name.words, given.name.words) => {
      Parts { ..parts, whole: "{given.text} {whole.text}" }.put_together()
    }
    // Beside Surname, it may hold just the given name, or have the family name already.
    (none, some(family)) if covers(whole.name, family.name) => {
      Parts { ..parts, family: "" }.put_together()
    }
    else => parts.put_together()
  }
}

// A whole name may be a firm's, unless it begins with the given name and ends with the family name,
// and has any Mrs or Jr that they do.
fn gives_way(whole: Name, cells: [ParsedCell]) -> Bool {
  given = leftmost(cells, :given) else return false
  family = leftmost(cells, :family) else return false
  not (whole.words.starts_with(given.name.words)
    and whole.words.ends_with(family.name.words)
    and has_title_and_generation_of(whole, given.name)
    and has_title_and_generation_of(whole, family.name))
}

// Whether adding `part` would tell nothing new.
fn covers(whole: Name, part: Name) -> Bool {
  not part.words.is_empty()
    and splicing.has_in_a_row(whole.words, part.words)
    and has_title_and_generation_of(whole, part)
}

fn has_title_and_generation_of(whole: Name, part: Name) -> Bool {
  (part.gender is none or part.gender == whole.gender)
    and (part.generation is none or part.generation == whole.generation)
}

// Adds what the cells that `basic_name` passed over have to tell two people apart. `folded` covers
// `texts_to_fold`.
pub fn filled_out(basic: Str, cells: [ParsedCell], folded: Map<Text, Text>) -> Text {
  whole = whole_name(cells) else return basic
  if not gives_way(whole.name, cells) { return with_middle_name(basic, cells, folded) else basic }

  // "Mr J. Smith Jr" lends John and Smith its Mr and its Jr, but "Mr Kipling Ltd" lends nothing.
  if whole.name.words.ends_with(words_of(cells, :family)) {
    with_loans(whole, cells)
  } else {
    basic
  }
}

fn with_loans(lender: ParsedCell, cells: [ParsedCell]) -> Text {
  own_parts = [NamePart.prefix, :given, :middle, :family, :suffix]
  own = Name.parse(own_parts.filter_map(part => leftmost(cells, part)?.folded).join(" "))
  parts = Parts.of(cells)
  Parts { ..parts, whole: "", affixes: parts.affixes.with_loans(lender, own) }.put_together()
}

// Returns none if the row has no middle name, or the name has no place for it.
fn with_middle_name(name: Str, cells: [ParsedCell], folded: Map<Text, Text>) -> Text? {
  middle = try leftmost(cells, :middle)
  read = Name.parse(splicing.pieces_of(name).map(piece => look_up(folded, piece.text)).join(" "))
  place = try splicing.place_for_middle(
    read.words,
    words_of(cells, :given),
    words_of(cells, :middle),
    words_of(cells, :family),
  )
  splicing.insert_after(name, read.words[..place], middle.text, folded)
}

// The words of a part that's known not to be a placeholder, even if it's spelled Null.
fn words_of(cells: [ParsedCell], part: NamePart) -> List<Text> {
  cell = leftmost(cells, part) else return []
  if cell.name.words.is_empty() {
    cell.folded.words().map(word => "{word}")
  } else {
    cell.name.words
  }
}

// Each cell, and its pieces if a middle name may go between two.
pub fn texts_to_fold(cells: [NameCell]) -> List<Text> {
  var texts = cells.map(cell => cell.text)
  if cells.any(cell => cell.part is :middle) and cells.any(cell => cell.part is :contact | :full) {
    for cell in cells {
      texts.append(splicing.pieces_of(cell.text).map(piece => piece.text))
    }
  }

  texts
}

// A row with no name takes the one in its mailboxes, as in Ann Lee <ann@example.com>.
pub fn or_display_name(name: Str, display_names: [Text]) -> Text {
  if name.is_empty() and display_names.size == 1 { display_names[0] } else { name }
}

// Falls back on the display name, and then on a placeholder, such as "Mr Unknown".
pub fn or_stand_in(written: Str, display_names: [Text], cells: [NameCell]) -> Text {
  name = or_display_name(written, display_names)
  if not name.is_empty() { return name }

  placeholder = cells.first_where(cell => name_cells.holds_a_name(cell.part)) else return ""
  prefix = cells.first_where(cell => cell.part is :prefix)?.text[..] else ""
  Parts { affixes: Affixes { prefix }, whole: placeholder.text }.put_together()
}
