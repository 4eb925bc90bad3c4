import csv
import ./comparing { Agreement }
import ./contact_names { ContactName }
import ./exports { Record }
import ./groups { Mark, Pair, People }
import ./merging
import ./name_cells { NameCell }
import ./names { Name }
import ./phones { CountryCode }
import ./rows { Row }

// Reads an export as the command does, with Python.
pub fn rows_in(export: Str, label: Str = "x", country: CountryCode? = none) -> List<Row> {
  rows.prepare(exports.parse(label, export).records, country)
}

// Reads several exports, each of which is labeled with its position.
pub fn rows_in_all(texts: [Text]) -> List<Row> {
  var records = List<Record>()
  for index, text in texts { records.append(exports.parse("{index}", text).records) }
  rows.prepare(records, none)
}

// The name that's shown for an export's first row.
pub fn name_in(export: Str) -> Text { rows_in(export)[0].written_name }

// Each column's heading and cell.
pub type Columns = List<(Text, Text)>

// Writes an export of one row.
pub fn export_of(columns: Columns) -> Text {
  var writer = csv.Writer.for_programs(',')
  writer.write_row(columns.map(column => column.0))
  writer.write_row(columns.map(column => column.1))
  writer.take_text()
}

// Whether two rows, each in an export of its own, become one contact.
pub fn are_merged(a: Columns, b: Columns) -> Bool {
  people = People { rows: rows_in_all([export_of(a), export_of(b)]), marks: Set() }
  merging.merge(people, 4).contacts.members.size == 1
}

pub const family_mailbox: Columns = [("Email", "rays@home.example")]
pub const bob_row: Columns = [("Name", "Bob Ray")] + family_mailbox

// Builds rows without Python, from lines such as "ann lee|mailbox1 mailbox2|phone". A Contact
// Name and a Contact Person may follow the name, as in "acme ltd/ann lee/bob ray". A name of "?"
// is one that may be there, but wasn't read.
pub fn rows_from(lines: [Text]) -> List<Row> {
  var built = List<Row>()
  for index, line in lines {
    [written, mailboxes, phones] = line.split('|').list() else panic("a line has three parts")
    (name, contacts) = written.cut('/')
    built.push(Row {
      source: "x.csv:{index + 2}",
      check: "k{index + 2}",
      written_name: name,
      name: Name.parse(name.trim_prefix("?")),
      may_have_name: name == "?",
      contact_names: contact_names_from(contacts else ""),
      mailboxes: mailboxes.words().map(word => "{word}"),
      phones: phones.words().map(word => "{word}"),
      values: [],
    })
  }

  built
}

fn contact_names_from(written: Str) -> List<ContactName> {
  (name, person) = written.cut('/')
  [("contactname", name), ("contactperson", person else "")]
    .filter(((_, text)) => not text.is_empty())
    .map(((heading, text)) => ContactName {
      cell: NameCell { part: :contact, heading, text },
      name: Name.parse(text),
    })
}

// A generated row. There are few values of each kind, so that rows often match.
pub data Sample { name: SampleName, mailbox: SampleValue, phone: SampleValue }

pub table SampleName | text: Str {
  john               | "john smith"
  jane               | "jane smith"
  junior             | "john smith jr"
  initial            | "j smith"
  typo               | "john smyth"
  missing            | ""
}

pub table SampleValue | text: Str {
  first               | "1"
  second              | "2"
  both                | "1 2"
  third               | "3"
  missing             | ""
}

pub fn rows_for(samples: [Sample]) -> List<Row> {
  rows_from(samples.map(row => "{row.name.text}|{row.mailbox.text}|{row.phone.text}"))
}

pub fn different(a: Size, b: Size) -> Mark { Mark { answer: :different, pair: Pair.of(a, b) } }

pub fn same(a: Size, b: Size) -> Mark { Mark { answer: :same, pair: Pair.of(a, b) } }

// Turns generated numbers into marks on that many rows.
pub fn marks_among(row_count: Size, marked: [(u8, u8)]) -> Set<Mark> {
  var marks = Set<Mark>()
  if row_count == 0 { return marks }
  for (x, y) in marked {
    (a, b) = (Int(x) % row_count, Int(y) % row_count)
    if a != b { marks.add(different(a, b)) }
  }

  marks
}

// Compares two folded names both ways round.
pub fn agreement(a: Str, b: Str) -> Agreement {
  forward = comparing.compare(Name.parse(a), Name.parse(b))
  expect comparing.compare(Name.parse(b), Name.parse(a)) == forward
  forward
}
