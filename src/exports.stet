// Finds the name, mailbox and phone columns of an export by their headings.
import unicode
import ./names
import ./naming { NamePart, NameParts }
import ./sheets { InvalidFile }

// An other field has its heading, in lower case with underscores, so that exports share it.
pub type Field = name | email | phone | other(Text)

pub data Cell { field: Field, text: Text }

// One row of an export. `source` is like crm.csv:2, and `cells` leaves out the blank ones.
pub data Record { source: Text, name_parts: NameParts, cells: List<Cell> }

// Words that may come with "email" or "phone" in a heading. Any other, as in "Email opt-in" or
// "Assistant's phone", means that the column isn't the person's own mailbox or number.
const qualifiers: List<Text> = [
  "address", "alternate", "business", "contact", "customer", "direct", "home", "main", "no",
  "number", "office", "other", "personal", "primary", "secondary", "value", "work",
]

table name_part(letters: Str) -> NamePart? {
  "contactname"            => :contact
  "name" or "fullname" or "displayname" or "customername" => :full
  "prefix" or "nameprefix" or "salutation" or "title" => :prefix
  "firstname" or "givenname" or "forename" or "first" => :given
  "middlename" or "middle" => :middle
  "lastname" or "familyname" or "surname" or "last" => :family
  "suffix" or "namesuffix" => :suffix
  else                     => none
}

table channel(letters: Str) -> Field? {
  "email" or "mail" or "mailbox"  => :email
  "phone" or "telephone" or "tel" => :phone
  "mobile" or "mobilephone" or "cell" or "cellphone" => :phone
  else                            => none
}

type Column { field: Field, part: NamePart? }

// `label` stands for the file in each row's source.
pub fn parse(label: Str, bytes: [u8]) -> List<Record> {
  sheet = sheets.parse(bytes)
  var columns = List<Column>()
  for index, heading in sheet.headings { columns.push(column_for(heading, index)) }
  if columns.all(column => column.field is :other(_) and column.part is none | some(:prefix)) {
    fail InvalidFile { message: "its header has no name, email or phone column" }
  }

  sheet.rows.map(row => record_of("{label}:{row.number}", columns, row.cells))
}

fn column_for(heading: Str, index: Size) -> Column {
  lower = unicode.lower(heading)
  words = unicode
    .split_where(lower, char => char is ' ' | '_' | '-' | '.' | '(' | ')')
    .filter(word => not word.is_empty())
  if words.is_empty() {
    return Column { field: :other("column_{index + 1}"), part: none }
  }

  part = name_part(words.join(""))
  if part is some(:contact | :full) { return Column { field: :name, part } }

  var letters = words.map(word => word.trim_chars(ascii_set("0123456789"))).join("")
  for qualifier in qualifiers { letters = letters.replace(qualifier, "") }
  Column { field: channel(letters) else :other(words.join("_")), part }
}

fn record_of(source: Str, columns: [Column], texts: [Text]) -> Record {
  var cells = List<Cell>(), parts = Map<NamePart, Text>()
  for index, text in texts {
    if text.is_empty() { continue }
    cells.push(Cell { field: columns[index].field, text })
    part = columns[index].part else continue

    // A Title column holds "Mrs" in one export, and "Head of Sales" in another.
    if part is :prefix and not names.is_title(text.trim_suffix(".").lower_ascii()) { continue }
    if not parts.has(part) { parts[part] = text }
  }

  Record { source, name_parts: parts, cells }
}
