// The terms in which merged_list's claims say what the list shows.
part of merged_list

spec fn is_merged_list(
  lines: [List<Text>],
  rows: [Row],
  contacts: Contacts,
  columns: [Column],
) -> Bool {
  lines.size == contacts.members.size + 1
    and is_header(lines[0], columns)
    and every contact, members in contacts.members {
      is_line_of(lines[contact + 1], contact, rows, members, columns)
    }
}

spec fn is_header(line: [Text], columns: [Column]) -> Bool {
  line.size == 2 + 2 * columns.size
    and line[0] == "contact"
    and line[1] == "rows"
    and every index, column in columns {
      line[2 + 2 * index] == column.heading and line[3 + 2 * index] == column.heading + "_source"
    }
}

spec fn is_line_of(
  line: [Text],
  contact: Int,
  rows: [Row],
  members: [Size],
  columns: [Column],
) -> Bool {
  line.size == 2 + 2 * columns.size
    and line[0] == signed_decimal(contact + 1)
    and every member in members { member < rows.size }
    and line[1] == members.map(member => rows[member].source).join("; ")
    and every index, column in columns {
      is_fair_choice(line[2 + 2 * index], line[3 + 2 * index], rows, members, column)
    }
}

// A cell has a value of its field from the row that's named beside it, which is in this contact.
// Otherwise both are blank, which a field's first column is only if no row here has a value for it.
spec fn is_fair_choice(
  text: Str,
  source: Str,
  rows: [Row],
  members: [Size],
  column: Column,
) -> Bool {
  comes_from(text, source, rows, members, column.field)
    or (text == "" and source == "" and (column.rank > 0 or all_lack(rows, members, column.field)))
}

spec fn comes_from(text: Str, source: Str, rows: [Row], members: [Size], field: Field) -> Bool {
  any member in members {
    member < rows.size and rows[member].source == source and offers(rows[member], field, text)
  }
}

spec fn offers(row: Row, field: Field, text: Str) -> Bool {
  if field is :name { return text == row.written_name and text != "" }
  any value in row.values {
    value.field == field and (text == value.written or (field is :email and value.key == text))
  }
}

spec fn all_lack(rows: [Row], members: [Size], field: Field) -> Bool {
  every member in members { member < rows.size and lacks(rows[member], field) }
}

spec fn lacks(row: Row, field: Field) -> Bool {
  if field is :name {
    row.written_name == ""
  } else {
    every value in row.values { value.field != field }
  }
}

spec fn has_column(columns: [Column], field: Field) -> Bool {
  any column in columns { column.field == field and column.rank == 0 }
}

spec fn is_headed_fairly(column: Column) -> Bool {
  match column.field {
    :name => column.heading == "name"
    :email => column.heading == if column.rank == 0 { "email" } else { "email_2" }
    :phone => column.heading == if column.rank == 0 { "phone" } else { "phone_2" }
    :other(name) => column.heading.ends_with(name)
  }
}
