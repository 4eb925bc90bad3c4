// Chooses what each contact shows in the merged list, and says which row each value came from.
import ./contacts { Contacts }
import ./exports { Field }
import ./rows { Row, Value }

// `rank` is 0 for a contact's first value of the field, and 1 for its second.
data Column { heading: Text, field: Field, rank: Size = 0 }

data Choice { text: Text, source: Text }

// Passes `add_line` the header, and then a line for each contact.
pub fn write(rows: [Row], contacts: Contacts, add_line: fn([Text])) {
  columns = columns_for(rows)
  var header: List<Text> = ["contact", "rows"]
  for column in columns {
    header.extend([column.heading, source_heading(column.heading)])
  }

  add_line(header)

  for contact, members in contacts.members {
    var line: List<Text> = ["{contact + 1}", members.map(row => rows[row].source).join("; ")]
    for column in columns {
      if choices(rows, members, column.field).get(column.rank) is some(choice) {
        line.extend([choice.text, choice.source])
      } else {
        line.extend(["", ""])
      }
    }

    add_line(line)
  }
}

fn source_heading(heading: Str) -> Text { "{heading}_source" }

fn columns_for(rows: [Row]) -> List<Column> {
  var columns: List<Column> = [
    Column { heading: "name", field: :name },
    Column { heading: "email", field: :email },
    Column { heading: "email_2", field: :email, rank: 1 },
    Column { heading: "phone", field: :phone },
    Column { heading: "phone_2", field: :phone, rank: 1 },
  ]

  var seen = Set<Text>()
  for row in rows {
    for value in row.values {
      :other(name) = value.field else continue
      if seen.has(name) { continue }
      seen.add(name)

      var heading = copy name
      while is_taken(heading, columns) { heading = "export_{heading}" }
      columns.push(Column { heading, field: value.field })
    }
  }

  columns
}

fn is_taken(heading: Str, columns: [Column]) -> Bool {
  heading is "contact" | "rows" or columns.any(column => {
    column.heading == heading
      or source_heading(column.heading) == heading
      or column.heading == source_heading(heading)
  })
}

// Returns a contact's different values for a field, best first. Earlier rows win ties.
fn choices(rows: [Row], members: [Size], field: Field) -> List<Choice> {
  if field is :name { return name_choices(rows, members) }

  var usable = List<Choice>(), unusable = List<Choice>(), seen = Set<Text>()
  for member in members {
    for value in rows[member].values {
      identity = value.key else value.written
      if value.field != field or seen.has(identity) { continue }
      seen.add(identity)

      choice = Choice { text: shown(value), source: rows[member].source }
      if value.problem is none { usable.push(choice) } else { unusable.push(choice) }
    }
  }

  usable + unusable
}

// A mailbox is shown as its bare address, and anything else as it was written.
fn shown(value: Value) -> Str {
  if value.field is :email and value.key is some(address) { address } else { value.written }
}

// The fullest name is best: the one with the most whole words, and then the most initials.
fn name_choices(rows: [Row], members: [Size]) -> List<Choice> {
  members
    .filter(member => not rows[member].written_name.is_empty())
    .sorted_by(member => {
      words = rows[member].name.words
      (-words.count(word => word.char_count() > 1), -words.size)
    })
    .map(member => Choice { text: rows[member].written_name, source: rows[member].source })
}
