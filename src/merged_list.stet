// Chooses what each contact shows in the merged list, and says which row each value came from.
import ./contacts { Contacts }
import ./exports { Field }
import ./rows { Row, Value }
import ./tables { Table }

part merged_list_terms

// `rank` is 0 for a contact's first value of the field, and 1 for its second.
data Column { heading: Text, field: Field, rank: Size = 0 }

data Choice { text: Text, source: Text }

// The header, and then a line for each contact.
pub fn table_of(rows: [Row], contacts: Contacts) -> Table {
  require contacts.contact_of.size == rows.size

  // A contact's line lists just its members, and Contacts has each row in exactly one of those.
  claim is_merged_list(result.lines, rows, contacts, columns_for(rows))

  columns = columns_for(rows)
  var table = Table.new(header_for(columns))
  for contact, members in contacts.members { table.add(line_for(contact, rows, members, columns)) }
  table
}

fn header_for(columns: [Column]) -> List<Text> {
  claim is_header(result, columns)

  var header: List<Text> = ["contact", "rows"]
  for column in columns {
    header.extend([column.heading, source_heading(column.heading)])
  }

  header
}

fn line_for(contact: Size, rows: [Row], members: [Size], columns: [Column]) -> List<Text> {
  claim is_line_of(result, contact, rows, members, columns)

  var line: List<Text> = ["{contact + 1}", members.map(row => rows[row].source).join("; ")]
  for done, column in columns {
    invariant is_line_of(line, contact, rows, members, columns[..done])

    if choices(rows, members, column.field).get(column.rank) is some(choice) {
      line.extend([choice.text, choice.source])
    } else {
      line.extend(["", ""])
    }
  }

  line
}

fn source_heading(heading: Str) -> Text { "{heading}_source" }

fn columns_for(rows: [Row]) -> List<Column> {
  // Every field that any row has gets a column, and every heading says which field is under it.
  claim has_column(result, :name)
  claim every row in rows {
    every value in row.values { has_column(result, value.field) }
  }

  claim every column in result { is_headed_fairly(column) }

  var columns: List<Column> = [
    Column { heading: "name", field: :name },
    Column { heading: "email", field: :email },
    Column { heading: "email_2", field: :email, rank: 1 },
    Column { heading: "phone", field: :phone },
    Column { heading: "phone_2", field: :phone, rank: 1 },
  ]

  var seen = Set<Text>()
  for row in rows {
    invariant every name in seen { has_column(columns, :other(name)) }

    for at, value in row.values {
      invariant every name in seen { has_column(columns, :other(name)) }
      invariant every each in row.values[..at] { has_column(columns, each.field) }

      :other(name) = value.field else continue
      if seen.has(name) { continue }
      seen.add(name)

      var heading = copy name
      while is_taken(heading, columns) {
        invariant heading.ends_with(name)

        heading = "export_{heading}"
      }

      columns.push(Column { heading, field: value.field })
    }
  }

  columns
}

fn is_taken(heading: Str, columns: [Column]) -> Bool {
  heading is "contact" | "rows" or columns.any(column => {
    column.heading == heading
      or source_heading(column.heading) == heading
      or column.heading == source_heading(heading)
  })
}

// Returns a contact's different values for a field, best first. Earlier rows win ties.
fn choices(rows: [Row], members: [Size], field: Field) -> List<Choice> {
  claim every choice in result { comes_from(choice.text, choice.source, rows, members, field) }
  claim if result.is_empty() { all_lack(rows, members, field) }

  if field is :name { return name_choices(rows, members) }

  var usable = List<Choice>(), unusable = List<Choice>(), seen = Set<Text>()
  for done, member in members {
    for at, value in rows[member].values {
      invariant if usable.is_empty() and unusable.is_empty() {
        seen.is_empty()
          and all_lack(rows, members[..done], field)
          and every each in rows[member].values[..at] { each.field != field }
      }

      identity = value.key else value.written
      if value.field != field or seen.has(identity) { continue }
      seen.add(identity)

      choice = Choice { text: shown(value), source: rows[member].source }
      if value.problem is none { usable.push(choice) } else { unusable.push(choice) }
    }
  }

  usable + unusable
}

// A mailbox is shown as its bare address, and anything else as it was written.
fn shown(value: Value) -> Str {
  if value.field is :email and value.key is some(address) { address } else { value.written }
}

// The fullest name is best: the one with the most whole words, and then the most initials.
fn name_choices(rows: [Row], members: [Size]) -> List<Choice> {
  claim every choice in result { comes_from(choice.text, choice.source, rows, members, :name) }
  claim if result.is_empty() { all_lack(rows, members, :name) }

  members
    .filter(member => not rows[member].written_name.is_empty())
    .sorted_by(member => {
      words = rows[member].name.words
      (-words.count(word => word.char_count() > 1), -words.size)
    })
    .map(member => Choice { text: rows[member].written_name, source: rows[member].source })
}
