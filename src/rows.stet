// Prepares records for matching. This is the only module that calls Python.
import unicode
import ./comparing { Agreement }
import ./contact_names { ContactName }
import ./exports { Cell, Field, Record }
import ./folding { Folding }
import ./former_names
import ./headers { Header, Headers }
import ./mailboxes
import ./names { Name }
import ./naming { Draft }
import ./phones { CountryCode }
import ./possible_names { Clues }
import ./spelling

// `key` is the form in which a mailbox or a number is compared, and `problem` says why it has none.
pub data Value { field: Field, written: Text, key: Text? = none, problem: Text? = none }

pub data Row {
  source: Text,
  check: Text,  // A fingerprint of its filled cells.
  written_name: Text,
  former_names: List<Text> = [],  // What earlier releases showed, which old marks use.
  name: Name,
  display_names: List<Text> = [],  // From its readable mailboxes, each spelling once.
  may_have_name: Bool = false,     // Guessed only for a bare address, which is then no sign-up.
  contact_names: List<ContactName> = [],
  mailboxes: List<Text>,  // These and the phones are keys, each listed once.
  phones: List<Text>,
  values: List<Value>,  // Everything in the row, for the output.
}

// The crm.csv of crm.csv:2.
pub fn Row.export_label(self) -> Str { @source.cut_last(':').0 }

// "Unknown" and a lone "Mr" are written, but have no words to compare.
pub fn Row.has_name(self) -> Bool { not @name.words.is_empty() }

// Whether it has a mailbox, but no number and no name, as from a newsletter's form.
fn Row.is_bare_address(self) -> Bool {
  not @mailboxes.is_empty() and @phones.is_empty() and not @has_name()
}

pub fn Row.is_sign_up(self) -> Bool { @is_bare_address() and not @may_have_name }

// The chosen names decide, unless the Contact Names conflict.
pub fn Row.compare_names(self, other: Row) -> Agreement {
  claim result
    == if contact_names.conflict(@contact_names, other.contact_names) {
      :conflicting
    } else {
      comparing.compare(@name, other.name)
    }

  if contact_names.find_conflict(@contact_names, other.contact_names) is not none {
    return :conflicting
  }

  comparing.compare(@name, other.name)
}

// Returns a row for each record, in the same order. Python is called four times for the whole
// list.
pub fn prepare(records: [Record], country: CountryCode?) -> List<Row> {
  claim if succeeds { result.size == records.size }
  claim if succeeds {
    every i in 0..records.size { is_row_of(result[i], records[i]) }
  }

  headers = parse_mailboxes(records)
  var folded = Map<Text, Text>()
  fold(edit folded, texts_to_fold(records, headers))

  drafts = records.map(record => Draft.of(record.name_cells, folded))
  var spelled = Set<Text>()
  for draft in drafts { spelled.extend([draft.written, draft.bare]) }
  fold(edit folded, spelled)

  var rows = List.filled_by(
    records.size,
    index => row_of(records[index], drafts[index], folded, headers, country),
  )

  // Only a bare address could be a sign-up, so no other row's unlisted cells have to be folded.
  var clues = List<(Size, Clues)>(), unlisted = Set<Text>()
  for index, row in rows {
    if not row.is_bare_address() { continue }
    found = Clues.of(row.display_names, records[index].cells, folded)
    unlisted.extend(found.unlisted_cells)
    clues.push((index, found))
  }

  fold(edit folded, unlisted)
  for (index, found) in clues { rows[index].may_have_name = found.suggest_a_name(folded) }
  rows
}

// Whether the row has all that's in the record, and nothing else but its chosen name. That choice
// is left open, and so is how a mailbox or a number gets its key.
spec fn is_row_of(row: Row, record: Record) -> Bool {
  row.source == record.source
    and row.check == record.check
    and contact_names.have_distinct_headings(row.contact_names)
    and every cell in record.cells { holds_cell(row.values, cell) }
    and every value in row.values {
      (value.field is :name and value.written == row.written_name)
        or any cell in record.cells { is_from_cell(value, cell) }
    }
    and (row.written_name.is_empty() or holds(row.values, :name, row.written_name))
    and every key in row.mailboxes { has_key(row.values, :email, key) }
    and every key in row.phones { has_key(row.values, :phone, key) }
}

spec fn holds_cell(values: [Value], cell: Cell) -> Bool {
  every piece in pieces_of(cell) { holds(values, cell.field, piece) }
}

spec fn is_from_cell(value: Value, cell: Cell) -> Bool {
  value.field == cell.field and pieces_of(cell).has(value.written)
}

spec fn holds(values: [Value], field: Field, written: Str) -> Bool {
  any value in values { value.field == field and value.written == written }
}

spec fn has_key(values: [Value], field: Field, key: Str) -> Bool {
  any value in values { value.field == field and value.key == key }
}

// A cell may list several mailboxes or numbers.
spec fn pieces_of(cell: Cell) -> List<Text> {
  match cell.field {
    :email => mailboxes.split_cell(cell.text)
    :phone => phones.split_cell(cell.text)
    :name | :other(_) => [cell.text]
  }
}

// The name cells and the display names.
fn texts_to_fold(records: [Record], headers: Map<Text, Header>) -> Set<Text> {
  var texts = Set<Text>()
  for record in records { texts.extend(spelling.texts_to_fold(record.name_cells)) }
  for _, header in headers {
    texts.extend(header.addresses.map(mailboxes.display_name_of))
  }

  texts
}

// Adds the folded form of each text that isn't there yet.
fn fold(edit folded: Map<Text, Text>, texts: Set<Text>) {
  missing = texts.keys().filter(text => not folded.has(text))
  :ok(forms) = Folding.fold(missing.map(text => without_addresses(text))) else fail NoAnswer {}
  for index, text in missing { folded[text] = forms[index] }
}

// Some programs put the mailbox in the name, and it mustn't then count twice.
fn without_addresses(name: Str) -> Text {
  if not name.has('@') { return name }

  // The commas stay, since they show that the family name comes first.
  name.split(',')
    .map(
      part => unicode.split_where(part, ends_address).filter(word => not word.has('@')).join(" ")
    )
    .join(",")
}

fn ends_address(char: Char) -> Bool {
  char.is_space() or char is '<' | '>' | '(' | ')' | '[' | ']' | '（' | '）' | '/' | '|' | ';'
}

// Parses each different text in the mailbox columns once.
fn parse_mailboxes(records: [Record]) -> Map<Text, Header> {
  var distinct = Set<Text>()
  for record in records {
    for cell in record.cells {
      if cell.field is :email { distinct.extend(mailboxes.split_cell(cell.text)) }
    }
  }

  texts = distinct.keys()
  :ok(parsed) = Headers.parse(texts) else fail NoAnswer {}
  var headers = Map<Text, Header>()
  for index, text in texts { headers[text] = parsed[index] }
  headers
}

fn row_of(
  record: Record,
  draft: Draft,
  folded: Map<Text, Text>,
  headers: Map<Text, Header>,
  country: CountryCode?,
) -> Row {
  claim is_row_of(result, record)

  var values = List<Value>(), display_names = List<Text>()
  for cell in record.cells {
    invariant every value in values {
      any source in record.cells { is_from_cell(value, source) }
    }

    values.append(cell_values(cell, headers, country, edit display_names))
  }

  named = naming.name_row(draft, record.name_cells, display_names, folded)
  written_name = named.chosen
  name_value = Value { field: :name, written: written_name }
  if not written_name.is_empty() and not values.has(name_value) { values.insert(0, name_value) }

  Row {
    source: record.source,
    check: record.check,
    written_name,
    former_names: former_names.of_row(record.name_cells, display_names, written_name, folded),
    name: named.name,
    display_names,
    contact_names: contact_names.of_cells(record.name_cells, folded),
    mailboxes: keys_of(values, :email),
    phones: keys_of(values, :phone),
    values,
  }
}

fn cell_values(
  cell: Cell,
  headers: Map<Text, Header>,
  country: CountryCode?,
  edit display_names: List<Text>,
) -> List<Value> {
  claim holds_cell(result, cell)
  claim every value in result { is_from_cell(value, cell) }

  match cell.field {
    :email => {
      var values = List<Value>()
      pieces = mailboxes.split_cell(cell.text)
      for done, written in pieces {
        invariant every piece in pieces[..done] { holds(values, :email, piece) }

        header = headers.get(written) else panic("every mailbox has been parsed")
        values.append(mailbox_values(written, header, edit display_names))
      }

      values
    }
    :phone => phones.split_cell(cell.text).map(written => phone_value(written, country))
    :name | :other(_) => [Value { field: cell.field, written: cell.text }]
  }
}

fn mailbox_values(written: Str, header: Header, edit display_names: List<Text>) -> List<Value> {
  claim not result.is_empty()
  claim every value in result { value.field is :email and value.written == written }

  // A damaged mailbox is kept for the output, but has no key to match on.
  claim if header.defects.any(defect => defect.kind is :invalid) {
    every value in result { value.key is none and value.problem is not none }
  }

  match mailboxes.interpret(header) {
    :unusable(problem) => [Value { field: :email, written, problem }]
    :usable(found) => {
      for mailbox in found {
        if not mailbox.display_name.is_empty() { display_names.push_unique(mailbox.display_name) }
      }

      found.map(mailbox => Value { field: :email, written, key: mailbox.key })
    }
  }
}

fn phone_value(written: Str, country: CountryCode?) -> Value {
  match phones.interpret(written, country) {
    :usable(key) => Value { field: :phone, written, key }
    :unusable(problem) => Value { field: :phone, written, problem }
  }
}

fn keys_of(values: [Value], field: Field) -> List<Text> {
  claim every key in result { has_key(values, field, key) }

  Set.of(values.filter_map(value => if value.field == field { value.key } else { none })).keys()
}
