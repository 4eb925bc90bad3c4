// Draws the rows of people who share a mailbox, with what tells them apart in any of their cells.
import csv
import ./exports
import ./groups { People }
import ./merging
import ./rows

// Each column's heading and cell.
type Columns = List<(Text, Text)>

fn export_of(columns: Columns) -> Text {
  var writer = csv.Writer.for_programs(',')
  writer.write_row(columns.map(column => column.0))
  writer.write_row(columns.map(column => column.1))
  writer.take_text()
}

// Each row is an export of its own.
fn are_merged(a: Columns, b: Columns) -> Bool {
  records = exports.parse("a", export_of(a)).records + exports.parse("b", export_of(b)).records
  people = People { rows: rows.prepare(records, none), marks: Set() }
  merging.merge(people, 4).contacts.members.size == 1
}

const mailbox: Columns = [("Email", "rays@home.example")]
const bob: Columns = [("Name", "Bob Ray")] + mailbox

table Heading | text: Str        | is_listed: Bool | says_name: Bool {
  attendee    | "Attendee"       | false           | false
  missing     | ""               | false           | false
  across_gap  | "Plan Amendment" | false           | false
  billing     | "Billing Name"   | false           | true
  shouted     | "USERNAME *"     | false           | true
  middle      | "Middle Name"    | true            | true
  title       | "Name Prefix"    | true            | true
  suffix      | "Suffix"         | true            | false
  email       | "Work Email"     | true            | false
  phone       | "Contact No"     | true            | false
}

table Content | text: Str          | could_be_a_name: Bool {
  two_words   | "Sue Ray"          | true
  one_word    | "Null"             | true
  chinese     | "王芳"             | true
  by_address  | "Sue (s@x.example" | true
  like_answer | "No Ray"           | true
  blank       | ""                 | false
  date        | "5 Jan 2027"       | false
  arabic_date | "٥ يناير"          | false
  placeholder | "N/A"              | false
  address     | "sue@work.example" | false
  punctuation | "--"               | false
  answer      | "fALSE"            | false
  tick        | "x"                | false
}

type OtherCells = List<(Heading, Content)> where it.size <= 3

fn check_sign_up(cells: OtherCells, has_name_column: Bool) {
  may_have_name = cells.any(((heading, content)) => {
    content.could_be_a_name and not heading.is_listed and (heading.says_name or not has_name_column)
  })

  var row = mailbox + cells.map(((heading, content)) => ("{heading.text}", "{content.text}"))
  if has_name_column { row.push(("Surname", "")) }
  expect are_merged(bob, row) == not may_have_name
}

test "a mailbox alone places a row just if no cell may be its name" (cells: OtherCells) {
  check_sign_up(cells, each(false, true))
}

test "that holds for every cell under every heading" {
  check_sign_up([(each(Heading.all), each(Content.all))], each(false, true))
}
