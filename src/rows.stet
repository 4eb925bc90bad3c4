// Prepares records for matching. This is the only module that calls Python.
import ./exports { Field, Record }
import ./folding { Folding }
import ./headers { Header, Headers }
import ./mailboxes
import ./names { Name }
import ./naming
import ./phones { CountryCode }

// `key` is the form in which a mailbox or a number is compared, and `problem` says why it has none.
pub data Value { field: Field, written: Text, key: Text? = none, problem: Text? = none }

pub data Row {
  source: Text,
  written_name: Text,
  former_name: Text? = none,  // The first release's `written_name`, if that was different.
  name: Name,
  mailboxes: List<Text>,  // These and the phones are keys, each listed once.
  phones: List<Text>,
  values: List<Value>,  // Everything in the row, for the output.
}

// Returns a row for each record, in the same order. Python is called three times for the whole
// list.
pub fn prepare(records: [Record], country: CountryCode?) -> List<Row> {
  claim if succeeds { result.size == records.size }
  claim if succeeds {
    every i in 0..records.size { result[i].source == records[i].source }
  }

  headers = parse_mailboxes(records)
  name_cells = fold_name_cells(records)
  var rows = records.map(record => {
    row_of(record, naming.choose(record.name_parts, name_cells), headers, country)
  })

  folded = fold_names(rows.map(row => row.written_name))
  for index, edit row in rows { row.name = Name.parse(folded[index]) }
  rows
}

// Folds each different cell that a row's choice of name depends on.
fn fold_name_cells(records: [Record]) -> Map<Text, Text> {
  var distinct = Set<Text>()
  for record in records { distinct.extend(naming.cells_to_compare(record.name_parts)) }

  texts = distinct.keys()
  folded = fold_names(texts)
  var by_cell = Map<Text, Text>()
  for index, text in texts { by_cell[text] = folded[index] }
  by_cell
}

fn fold_names(written: [Text]) -> List<Text> {
  :ok(folded) = Folding.fold(written.map(name => without_addresses(name))) else fail NoAnswer {}
  folded
}

// Some programs put the mailbox in the name, and it mustn't then count twice.
fn without_addresses(name: Str) -> Text { name.words().filter(word => not word.has('@')).join(" ") }

// Parses each different text in the mailbox columns once.
fn parse_mailboxes(records: [Record]) -> Map<Text, Header> {
  var distinct = Set<Text>()
  for record in records {
    for cell in record.cells {
      if cell.field is :email { distinct.extend(mailboxes.split_cell(cell.text)) }
    }
  }

  texts = distinct.keys()
  :ok(parsed) = Headers.parse(texts) else fail NoAnswer {}
  var headers = Map<Text, Header>()
  for index, text in texts { headers[text] = parsed[index] }
  headers
}

// The row's `name` is left for the caller to fill in.
fn row_of(
  record: Record,
  chosen_name: Str,
  headers: Map<Text, Header>,
  country: CountryCode?,
) -> Row {
  var values = List<Value>(), display_names = List<Text>()
  for cell in record.cells {
    match cell.field {
      :email => for written in mailboxes.split_cell(cell.text) {
        header = headers.get(written) else panic("every mailbox has been parsed")
        values.append(mailbox_values(written, header, edit display_names))
      }
      :phone => for written in phones.split_cell(cell.text) {
        values.push(phone_value(written, country))
      }
      :name | :other(_) => values.push(Value { field: cell.field, written: cell.text })
    }
  }

  written_name = or_display_name(chosen_name, display_names)
  former_name = or_display_name(record.former_name, display_names)
  name_value = Value { field: :name, written: written_name }
  if not written_name.is_empty() and not values.has(name_value) { values.insert(0, name_value) }

  Row {
    source: record.source,
    written_name,
    former_name: if former_name == written_name { none } else { some(former_name) },
    name: Name {},
    mailboxes: keys_of(values, :email),
    phones: keys_of(values, :phone),
    values,
  }
}

// A row with no name takes the one in its mailboxes, as in Ann Lee <ann@example.com>.
fn or_display_name(name: Str, display_names: [Text]) -> Text {
  if name.is_empty() and display_names.size == 1 { display_names[0] } else { name }
}

fn mailbox_values(written: Str, header: Header, edit display_names: List<Text>) -> List<Value> {
  match mailboxes.interpret(header) {
    :unusable(problem) => [Value { field: :email, written, problem }]
    :usable(found) => {
      for mailbox in found {
        if not mailbox.display_name.is_empty() { display_names.push_unique(mailbox.display_name) }
      }

      found.map(mailbox => Value { field: :email, written, key: mailbox.key })
    }
  }
}

fn phone_value(written: Str, country: CountryCode?) -> Value {
  match phones.interpret(written, country) {
    :usable(key) => Value { field: :phone, written, key }
    :unusable(problem) => Value { field: :phone, written, problem }
  }
}

fn keys_of(values: [Value], field: Field) -> List<Text> {
  Set.of(values.filter_map(value => if value.field == field { value.key } else { none })).keys()
}
