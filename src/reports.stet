// Lays out values.csv and review.csv.
import csv
import ./contacts { Contacts }
import ./evidence { Evidence, SharedValue }
import ./exports { Field }
import ./groups { Pair, People }
import ./merging { Outcome }
import ./names { Agreement }
import ./rows { Row, Value }
import ./tables { Table }

// Lists every value of every row, including those that the merged list has no room for.
pub fn values(rows: [Row], contacts: Contacts) -> Table {
  require contacts.contact_of.size == rows.size
  claim result.lines.first() == values_header

  // No value is lost.
  claim every index, row in rows {
    lists_values(result.lines[1..], contacts.contact_of[index], row)
  }

  // None is made up, or put down to another row or contact.
  claim every line in result.lines[1..] { is_value_line(line, rows, contacts) }

  var table = Table.new(values_header)
  for contact, members in contacts.members {
    invariant table.lines.first() == values_header
    invariant every line in table.lines[1..] { is_value_line(line, rows, contacts) }
    invariant every done in 0..contact {
      every row in contacts.members[done] {
        row < rows.size and lists_values(table.lines[1..], done, rows[row])
      }
    }

    for at, member in members {
      invariant table.lines.first() == values_header
      invariant every line in table.lines[1..] { is_value_line(line, rows, contacts) }
      invariant every done in 0..contact {
        every row in contacts.members[done] {
          row < rows.size and lists_values(table.lines[1..], done, rows[row])
        }
      }

      invariant every row in members[..at] {
        row < rows.size and lists_values(table.lines[1..], contact, rows[row])
      }

      add_values(edit table, contact, rows[member])
    }
  }

  table
}

const values_header: List<Text> = ["contact", "source", "field", "value", "compared_as", "problem"]

spec fn lists_values(lines: [List<Text>], contact: Int, row: Row) -> Bool {
  every value in row.values {
    any line in lines { shows_value(line, contact, row, value) }
  }
}

spec fn is_value_line(line: [Text], rows: [Row], contacts: Contacts) -> Bool {
  any row, contact in contacts.contact_of {
    row < rows.size
      and any value in rows[row].values { shows_value(line, contact, rows[row], value) }
  }
}

spec fn shows_value(line: [Text], contact: Int, row: Row, value: Value) -> Bool {
  line.size == values_header.size
    and line[0] == signed_decimal(contact + 1)
    and line[1] == row.source
    and line[2] == field_name(value.field)
    and line[3] == value.written
}

fn add_values(edit table: Table, contact: Size, row: Row) {
  spec before = (old table).lines
  claim table.lines.size == before.size + row.values.size and before.is_prefix_of(table.lines)
  claim every index, value in row.values {
    shows_value(table.lines[before.size + index], contact, row, value)
  }

  for done, value in row.values {
    invariant table.lines.size == before.size + done and before.is_prefix_of(table.lines)
    invariant every index in 0..done {
      shows_value(table.lines[before.size + index], contact, row, row.values[index])
    }

    table.add([
      "{contact + 1}",
      row.source,
      field_name(value.field),
      value.written,
      value.key else "",
      value.problem else "",
    ])
  }
}

// Lists the doubtful pairs, and then this run's marks, so that the next run needs only this file.
pub fn review_csv(people: People, outcome: Outcome) -> Text {
  var writer = new_writer()
  writer.write_row([
    "different", "row_a", "row_b", "name_a", "name_b", "contact_a", "contact_b", "score", "reason",
    "evidence",
  ])

  for doubt in outcome.doubts {
    writer.write_cell("")
    write_pair(edit writer, doubt.pair, people.rows, outcome.contacts)
    writer.write_cell("{doubt.evidence.score()}")
    writer.write_cell(doubt.reason.text)
    writer.write_cell(describe(doubt.evidence))
    writer.end_row()
  }

  for mark in people.marks {
    writer.write_cell("yes")
    write_pair(edit writer, mark, people.rows, outcome.contacts)
    for cell in ["", "marked as different people", ""] { writer.write_cell(cell) }
    writer.end_row()
  }

  finish(writer)
}

fn write_pair(edit writer: csv.Writer, pair: Pair, rows: [Row], contacts: Contacts) {
  both = [pair.first, pair.second]
  for row in both { writer.write_cell(rows[row].source) }
  for row in both { writer.write_cell(rows[row].written_name) }
  for row in both { writer.write_cell("{contacts.contact_of[row] + 1}") }
}

fn describe(evidence: Evidence) -> Text {
  var parts: List<Text> = [describe_names(evidence.names)]
  if evidence.mailbox is some(shared) { parts.push(describe_shared("mailbox", shared)) }
  if evidence.phone is some(shared) { parts.push(describe_shared("phone", shared)) }
  parts.join("; ")
}

table describe_names(agreement: Agreement) -> Str {
  :same        => "same name"
  :similar     => "similar names"
  :unknown     => "a name is missing"
  :conflicting => "different names"
}

fn describe_shared(kind: Str, shared: SharedValue) -> Text {
  "{kind} {shared.key} (on {shared.holders} rows)"
}

fn field_name(field: Field) -> Str {
  match field {
    :name => "name"
    :email => "email"
    :phone => "phone"
    :other(heading) => heading
  }
}

fn new_writer() -> csv.Writer { csv.Writer.for_people(',') }

// Excel needs the byte-order mark to read a file as UTF-8.
fn finish(take writer: csv.Writer) -> Text { "\u{feff}{writer.take_text()}" }
