// Finds the name, mailbox and phone columns of an export by their headings.
import unicode
import ./checks { Checker }
import ./name_cells { NameCell, NamePart }
import ./names
import ./sheets { InvalidFile, SheetRow }

// An other field has its heading, in lower case with underscores, so that exports share it.
pub type Field = name | email | phone | other(Text)

pub data Cell {
  field: Field,
  text: Text,
  is_in_possible_name_column: Bool = false,  // Such as Billing Name, which isn't read as a name.
}

// One row of an export. `source` is like crm.csv:2, and `cells` leaves out the blank ones.
pub data Record { source: Text, check: Text, name_cells: List<NameCell>, cells: List<Cell> }

pub data Export { records: List<Record>, has_name_column: Bool }

// Words that may come with "email" or "phone" in a heading. Any other, as in "Email opt-in" or
// "Assistant's phone", means that the column isn't the person's own mailbox or number.
const qualifiers: List<Text> = [
  "address", "alternate", "business", "contact", "customer", "direct", "home", "main", "no",
  "number", "office", "other", "personal", "primary", "secondary", "value", "work",
]

// A new heading here can change a row's former names, which old marks use. See former_names.stet.
table listed_name_part(letters: Str) -> NamePart? {
  "contactname" or "contactperson" => :contact
  "name" or "fullname" or "displayname" or "customername" or "clientname" => :full
  "prefix" or "nameprefix" or "salutation" or "title" => :prefix
  "firstname" or "givenname" or "forename" or "first" => :given
  "middlename" or "middle"         => :middle
  "lastname" or "familyname" or "surname" or "last" => :family
  "suffix" or "namesuffix"         => :suffix
  else                             => none
}

// Words that may come before the heading of a given, middle or family name.
const owners: List<Text> = ["contact", "customer", "client", "billing"]

fn name_part(letters: Str) -> NamePart? {
  for owner in owners {
    rest = letters.strip_prefix(owner) else continue
    if listed_name_part(rest) is some(part) and part is :given | :middle | :family { return part }
  }

  listed_name_part(letters)
}

// These often hold a number, so they're names only in an export that has no other. Best first.
table BareHeading | part: NamePart {
  contact         | :contact
  customer        | :full
  client          | :full
}

table channel(letters: Str) -> Field? {
  "email" or "mail" or "mailbox"  => :email
  "phone" or "telephone" or "tel" => :phone
  "mobile" or "mobilephone" or "cell" or "cellphone" => :phone
  else                            => none
}

// Whether a whole cell just says yes or no.
pub fn is_answer(text: Str) -> Bool {
  text.lower_ascii() is "yes" | "no" | "y" | "n" | "true" | "false" | "x" | "1" | "0"
}

// Where a part of each row's name is found.
type NameColumn { index: Size, part: NamePart, heading: Text }

// `label` stands for the file in each row's source.
pub fn parse(label: Str, bytes: [u8]) -> Export {
  // Each row becomes one record, in order.
  claim if succeeds {
    sheets.parse(bytes) returns sheet
      and result.records.size == sheet.rows.size
      and every index, row in sheet.rows { is_record_of(result.records[index], label, row) }
  }

  sheet = sheets.parse(bytes)
  var fields = List.filled_by(sheet.headings.size, index => field_for(sheet.headings[index], index))
  var name_columns = find_name_columns(sheet.headings)
  if not hold_a_name(name_columns) { add_bare_columns(edit name_columns, edit fields) }
  if fields.all(field => field is :other(_))
      and name_columns.all(column => column.part is :prefix) {
    fail InvalidFile { message: "its header has no name, email or phone column" }
  }

  possible_name_columns = find_possible_name_columns(sheet.headings, fields, name_columns)
  checker = Checker.new(sheet.headings.map(heading => letters_of(heading)))
  Export {
    records: sheet.rows.map(row => Record {
      source: "{label}:{row.number}",
      check: checker.check_of(row.cells),
      name_cells: name_cells_of(row.cells, name_columns),
      cells: filled_cells(row.cells, fields, sheet.headings, possible_name_columns),
    }),
    has_name_column: hold_a_name(name_columns),
  }
}

// Whether the record has the row's number, and just its filled cells.
spec fn is_record_of(record: Record, label: Str, row: SheetRow) -> Bool {
  record.source == "{label}:{row.number}"
    and record.cells.map(cell => cell.text) == row.cells.filter(text => not text.is_empty())
}

fn letters_of(heading: Str) -> Text { words_of(heading).join("") }

fn words_of(heading: Str) -> List<Text> {
  unicode.split_where(unicode.lower(heading), is_between_words)
    .filter(word => not word.is_empty())
    .map(word => "{word}")
}

// A spreadsheet's heading may be wrapped onto two lines, or have a no-break space.
fn is_between_words(char: Char) -> Bool {
  char.is_space() or char is '_' | '-' | '\u{2010}'..='\u{2015}' | '.' | '(' | ')'
}

fn field_for(heading: Str, index: Size) -> Field {
  words = words_of(heading)
  if words.is_empty() { return :other("column_{index + 1}") }
  if name_part(words.join("")) is some(:contact | :full) { return :name }

  var letters = words.map(word => word.trim_chars(ascii_set("0123456789"))).join("")
  is_contact_number = letters.contains("contactnumber") or letters.contains("contactno")
  for qualifier in qualifiers { letters = letters.replace(qualifier, "") }
  if is_contact_number and letters.is_empty() { return :phone }
  channel(letters) else carried_under(words)
}

fn carried_under(heading_words: [Text]) -> Field { :other(heading_words.join("_")) }

fn find_name_columns(headings: [Text]) -> List<NameColumn> {
  var columns = List<NameColumn>()
  for index, heading in headings {
    letters = letters_of(heading)
    part = name_part(letters) else continue
    columns.push(NameColumn { index, part, heading: letters })
  }

  columns
}

fn hold_a_name(columns: [NameColumn]) -> Bool {
  columns.any(column => name_cells.holds_a_name(column.part))
}

// The best bare heading becomes the name field. The others name the rows that it leaves blank, and
// are still carried along.
fn add_bare_columns(edit name_columns: List<NameColumn>, edit fields: [Field]) {
  for bare in BareHeading.all {
    is_best = not hold_a_name(name_columns)
    for index, edit field in fields {
      if field != :other(bare.name) { continue }
      name_columns.push(NameColumn { index, part: bare.part, heading: bare.name })
      if is_best { field = :name }
    }
  }
}

// Says of each column whether its heading is unlisted, and a person's name might be under it.
fn find_possible_name_columns(
  headings: [Text],
  fields: [Field],
  name_columns: [NameColumn],
) -> List<Bool> {
  has_name_column = hold_a_name(name_columns)
  List.filled_by(headings.size, index => {
    fields[index] is :other(_)
      and not name_columns.any(column => column.index == index)
      and (not has_name_column or headings[index].lower_ascii().contains("name"))
  })
}

fn name_cells_of(texts: [Text], columns: [NameColumn]) -> List<NameCell> {
  var cells = List<NameCell>()
  for column in columns {
    (part, text) = (column.part, texts[column.index])
    if text.is_empty() { continue }

    // A Title column holds "Mrs" in one export, and "Head of Sales" in another.
    if part is :prefix and not names.is_title(text.trim_suffix(".").lower_ascii()) { continue }
    cells.push(NameCell { part, heading: column.heading, text })
  }

  cells
}

fn filled_cells(
  texts: [Text],
  fields: [Field],
  headings: [Text],
  possible_name_columns: [Bool],
) -> List<Cell> {
  claim result.map(cell => cell.text) == texts.filter(text => not text.is_empty())
  claim every cell in result {
    if cell.field is :email | :phone { not is_answer(cell.text) }
  }

  var cells = List<Cell>()
  for index, text in texts {
    if text.is_empty() { continue }

    // A Yes under No Email or Direct Mail means nothing without its heading.
    is_carried = fields[index] is :email | :phone and is_answer(text)
    field = if is_carried { carried_under(words_of(headings[index])) } else { fields[index] }
    cells.push(Cell { field, text, is_in_possible_name_column: possible_name_columns[index] })
  }

  cells
}
