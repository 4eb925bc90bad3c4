// Writes the three output files, as CSV that's safe to open in a spreadsheet.
import csv
import ./contacts { Contacts }
import ./evidence { Evidence, SharedValue }
import ./exports { Field }
import ./groups { Pair, People }
import ./merged_list
import ./merging { Outcome }
import ./names { Agreement }
import ./rows { Row }

pub fn contacts_csv(rows: [Row], contacts: Contacts) -> Text {
  var writer = new_writer()
  merged_list.write(rows, contacts, line => writer.write_row(line))
  finish(writer)
}

// Lists every value of every row, including those that the merged list has no room for.
pub fn values_csv(rows: [Row], contacts: Contacts) -> Text {
  var writer = new_writer()
  writer.write_row(["contact", "source", "field", "value", "compared_as", "problem"])
  for contact, members in contacts.members {
    for member in members {
      for value in rows[member].values {
        writer.write_row([
          "{contact + 1}",
          rows[member].source,
          field_name(value.field),
          value.written,
          value.key else "",
          value.problem else "",
        ])
      }
    }
  }

  finish(writer)
}

// Lists the doubtful pairs, and then this run's marks, so that the next run needs only this file.
pub fn review_csv(people: People, outcome: Outcome) -> Text {
  var writer = new_writer()
  writer.write_row([
    "different", "row_a", "row_b", "name_a", "name_b", "contact_a", "contact_b", "score", "reason",
    "evidence",
  ])

  for doubt in outcome.doubts {
    writer.write_cell("")
    write_pair(edit writer, doubt.pair, people.rows, outcome.contacts)
    writer.write_cell("{doubt.evidence.score()}")
    writer.write_cell(doubt.reason.text)
    writer.write_cell(describe(doubt.evidence))
    writer.end_row()
  }

  for mark in people.marks {
    writer.write_cell("yes")
    write_pair(edit writer, mark, people.rows, outcome.contacts)
    for cell in ["", "marked as different people", ""] { writer.write_cell(cell) }
    writer.end_row()
  }

  finish(writer)
}

fn write_pair(edit writer: csv.Writer, pair: Pair, rows: [Row], contacts: Contacts) {
  both = [pair.first, pair.second]
  for row in both { writer.write_cell(rows[row].source) }
  for row in both { writer.write_cell(rows[row].written_name) }
  for row in both { writer.write_cell("{contacts.contact_of[row] + 1}") }
}

fn describe(evidence: Evidence) -> Text {
  var parts: List<Text> = [describe_names(evidence.names)]
  if evidence.mailbox is some(shared) { parts.push(describe_shared("mailbox", shared)) }
  if evidence.phone is some(shared) { parts.push(describe_shared("phone", shared)) }
  parts.join("; ")
}

table describe_names(agreement: Agreement) -> Str {
  :same        => "same name"
  :similar     => "similar names"
  :unknown     => "a name is missing"
  :conflicting => "different names"
}

fn describe_shared(kind: Str, shared: SharedValue) -> Text {
  "{kind} {shared.key} (on {shared.holders} rows)"
}

fn field_name(field: Field) -> Str {
  match field {
    :name => "name"
    :email => "email"
    :phone => "phone"
    :other(heading) => heading
  }
}

fn new_writer() -> csv.Writer { csv.Writer.for_people(',') }

// Excel needs the byte-order mark to read a file as UTF-8.
fn finish(take writer: csv.Writer) -> Text { "\u{feff}{writer.take_text()}" }
