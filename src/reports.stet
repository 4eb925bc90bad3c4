// Lays out values.csv and review.csv.
import ./comparing { Agreement }
import ./contact_names
import ./contacts { Contacts }
import ./evidence { SharedValue }
import ./exports { Field }
import ./groups { Answer, Pair, People }
import ./merging { Doubt, Outcome }
import ./rows { Row, Value }
import ./tables { Table }

// Lists every value of every row, including those that the merged list has no room for.
pub fn values(rows: [Row], contacts: Contacts) -> Table {
  require contacts.contact_of.size == rows.size
  claim result.lines.first() == values_header

  // No value is lost.
  claim every index, row in rows {
    lists_values(result.lines[1..], contacts.contact_of[index], row)
  }

  // None is made up, or put down to another row or contact.
  claim every line in result.lines[1..] { is_value_line(line, rows, contacts) }

  var table = Table.new(values_header)
  for contact, members in contacts.members {
    for at, member in members {
      invariant table.lines.first() == values_header
      invariant every line in table.lines[1..] { is_value_line(line, rows, contacts) }
      invariant every done in 0..contact {
        every row in contacts.members[done] {
          row < rows.size and lists_values(table.lines[1..], done, rows[row])
        }
      }

      invariant every row in members[..at] {
        row < rows.size and lists_values(table.lines[1..], contact, rows[row])
      }

      add_values(edit table, contact, rows[member])
    }
  }

  table
}

const values_header: List<Text> = ["contact", "source", "field", "value", "compared_as", "problem"]

spec fn lists_values(lines: [List<Text>], contact: Int, row: Row) -> Bool {
  every value in row.values {
    any line in lines { shows_value(line, contact, row, value) }
  }
}

spec fn is_value_line(line: [Text], rows: [Row], contacts: Contacts) -> Bool {
  any row, contact in contacts.contact_of {
    row < rows.size
      and any value in rows[row].values { shows_value(line, contact, rows[row], value) }
  }
}

spec fn shows_value(line: [Text], contact: Int, row: Row, value: Value) -> Bool {
  line.size == values_header.size
    and line[0] == signed_decimal(contact + 1)
    and line[1] == row.source
    and line[2] == field_name(value.field)
    and line[3] == value.written
}

fn add_values(edit table: Table, contact: Size, row: Row) {
  spec before = (old table).lines
  claim table.lines.size == before.size + row.values.size and before.is_prefix_of(table.lines)
  claim every index, value in row.values {
    shows_value(table.lines[before.size + index], contact, row, value)
  }

  for value in row.values {
    table.add([
      "{contact + 1}",
      row.source,
      field_name(value.field),
      value.written,
      value.key else "",
      value.problem else "",
    ])
  }
}

// Lists the doubtful pairs, and then this run's marks, so that the next run needs only this file.
pub fn review(people: People, outcome: Outcome) -> Table {
  claim result.lines.first() == review_header

  // Every mark is handed on.
  claim every mark in people.marks {
    any line in result.lines[1..] { is_line_for(line, mark.answer, mark.pair, people.rows) }
  }

  // Every doubt is put to the reviewer, unanswered.
  claim every doubt in outcome.doubts {
    any line in result.lines[1..] { is_line_for(line, none, doubt.pair, people.rows) }
  }

  // There are no other lines, so none says yes that a person didn't mark.
  claim every line in result.lines[1..] { is_review_line(line, people, outcome) }

  var table = Table.new(review_header)
  for done, doubt in outcome.doubts {
    invariant table.lines.size == done + 1 and table.lines[0] == review_header
    invariant every index in 0..done {
      is_line_for(table.lines[index + 1], none, outcome.doubts[index].pair, people.rows)
    }

    remarks: List<Text> = [
      "{doubt.evidence.score()}",
      doubt.reason.text,
      describe(doubt, people.rows),
    ]
    table.add_cell_by_cell(pair_cells(none, doubt.pair, remarks, people.rows, outcome.contacts))
  }

  for mark in people.marks {
    invariant table.lines.size > outcome.doubts.size and table.lines[0] == review_header
    invariant every index, doubt in outcome.doubts {
      is_line_for(table.lines[index + 1], none, doubt.pair, people.rows)
    }

    invariant every line in table.lines[1..] { is_review_line(line, people, outcome) }
    invariant every done in people.marks {
      _rest.has(done)
        or any line in table.lines[1..] { is_line_for(line, done.answer, done.pair, people.rows) }
    }

    remarks: List<Text> = ["", mark.answer.reason, ""]
    table.add_cell_by_cell(
      pair_cells(mark.answer, mark.pair, remarks, people.rows, outcome.contacts)
    )
  }

  table
}

const review_header: List<Text> = [
  "different", "same", "row_a", "row_b", "name_a", "name_b", "contact_a", "contact_b", "score",
  "reason", "evidence", "check_a", "check_b",
]

spec fn is_review_line(line: [Text], people: People, outcome: Outcome) -> Bool {
  any mark in people.marks { is_line_for(line, mark.answer, mark.pair, people.rows) }
    or any doubt in outcome.doubts { is_line_for(line, none, doubt.pair, people.rows) }
}

// This covers the eight columns that the next run reads.
spec fn is_line_for(line: [Text], answer: Answer?, pair: Pair, rows: [Row]) -> Bool {
  line.size == review_header.size
    and pair.second < rows.size
    and line[0] == (if answer == :different { "yes" } else { "" })
    and line[1] == (if answer == :same { "yes" } else { "" })
    and line[2] == rows[pair.first].source
    and line[3] == rows[pair.second].source
    and line[4] == rows[pair.first].written_name
    and line[5] == rows[pair.second].written_name
    and line[11] == rows[pair.first].check
    and line[12] == rows[pair.second].check
}

fn pair_cells(
  answer: Answer?,
  pair: Pair,
  remarks: [Text],
  rows: [Row],
  contacts: Contacts,
) -> List<Text> {
  (a, b) = (rows[pair.first], rows[pair.second])
  (contact_a, contact_b) = (contacts.contact_of[pair.first], contacts.contact_of[pair.second])
  var cells: List<Text> = [
    if answer == :different { "yes" } else { "" },
    if answer == :same { "yes" } else { "" },
    a.source,
    b.source,
    a.written_name,
    b.written_name,
    "{contact_a + 1}",
    "{contact_b + 1}",
  ]
  cells.extend(remarks)
  cells.extend([a.check, b.check])
  cells
}

fn describe(doubt: Doubt, rows: [Row]) -> Text {
  evidence = doubt.evidence
  var parts: List<Text> = [describe_names(evidence.names)]
  (a, b) = (rows[doubt.pair.first].contact_names, rows[doubt.pair.second].contact_names)
  if contact_names.find_conflict(a, b) is some((i, j)) {
    parts[0].add(" (Contact Names {a[i].cell.text} and {b[j].cell.text})")
  }

  if evidence.mailbox is some(shared) { parts.push(describe_shared("mailbox", shared)) }
  if evidence.phone is some(shared) { parts.push(describe_shared("phone", shared)) }
  parts.join("; ")
}

table describe_names(agreement: Agreement) -> Str {
  :same        => "same name"
  :similar     => "similar names"
  :unknown     => "a name is missing"
  :conflicting => "different names"
}

fn describe_shared(kind: Str, shared: SharedValue) -> Text {
  "{kind} {shared.key} (on {shared.holders} rows)"
}

fn field_name(field: Field) -> Str {
  match field {
    :name => "name"
    :email => "email"
    :phone => "phone"
    :other(heading) => heading
  }
}
