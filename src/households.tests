// Draws the rows of people who share a mailbox, with what tells them apart in any of their cells.
import ./helpers { Columns, are_merged, bob_row, export_of, family_mailbox, rows_in }
import ./names { Name }

// Those with one `means` are the same name.
table Display | text: Str          | means: Str    | has_words: Bool {
  sue         | "Sue Ray"          | "sue ray"     | true
  shouted     | "SÜE RAY"          | "sue ray"     | true
  reversed    | "Ray, Dr Sue"      | "sue ray"     | true
  mrs         | "Mrs Sue Ray"      | "mrs sue ray" | true
  junior      | "Sue Ray Jr"       | "sue ray jr"  | true
  initial     | "S. Ray"           | "s ray"       | true
  al          | "Al"               | "al"          | true
  unknown     | "Unknown"          | ""            | false
  address     | "sue@work.example" | ""            | false
  mr_unknown  | "Mr Unknown"       | "mr"          | false
}

type Displays = List<Display> where it.size <= 4

// Name cells that have no words.
const nameless: List<Columns> = [
  [],
  [("Name", "n/a")],
  [("Name", "Dr")],
  [("First", "Dr"), ("Last", "")],
  [("First", "No"), ("Last", "Name")],
]

test "a row takes the one name that it displays, and is a sign-up only if it has none" (
  displays: Displays,
) {
  listed = displays.map(display => "\"{display.text}\" <{display.name}@x.example>")
  separator = each("; ", ", ")
  columns = each(nameless) + family_mailbox + [("Email 2", listed.join(separator))]
  row = rows_in(export_of(columns))[0]

  worded = displays.filter(display => display.has_words)
  meant = Set.of((if worded.is_empty() { displays } else { worded }).map(each => "{each.means}"))
  expect row.name == if meant.keys() is [only] { Name.parse(only) } else { Name {} }
  if row.has_name() { expect row.written_name.ends_with(worded[0].text) }
  expect are_merged(bob_row, columns) == (worded.is_empty() and meant.size <= 1)
}
