import csv
import ./helpers { Sample, different, marks_among, rows_for, rows_from, rows_in, same }
import ./marks
import ./merging
import ./phones { CountryCode }
import ./sheets { InvalidFile }

test "every value is listed with its row, and a formula can't run" {
  prepared = rows_in("name,email,note\nAnn,A@x.com;ann,=1+1")
  expect csv.rows(values(prepared, Contacts.of([0])).into_text(), ',')[1..] == [
    ["1", "x:2", "name", "Ann", "", ""],
    ["1", "x:2", "email", "A@x.com", "a@x.com", ""],
    ["1", "x:2", "email", "ann", "", "addr-spec local part with no domain"],
    ["1", "x:2", "note", "'=1+1", "", ""],
  ]
}

fn review_text(people: People) -> Text { review(people, merging.merge(people, 4)).into_text() }

test "a doubtful pair is listed with its reason and evidence" {
  people = People { rows: rows_from(["ann lee|m|p", "bob lee|m|p", "cy ray||p"]), marks: Set() }
  expect csv.rows(review_text(people), ',')[1..] == [
    [
      "",
      "",
      "x.csv:2",
      "x.csv:3",
      "ann lee",
      "bob lee",
      "1",
      "2",
      "85",
      "the names conflict",
      "different names; mailbox m (on 2 rows); phone p (on 3 rows)",
      "k2",
      "k3",
    ],
  ]
}

test "a doubtful pair's line begins with bare commas, so a text editor can put yes before either" {
  (name, evidence) = each(("a lee", "similar names"), ("", "a name is missing"))
  people = People { rows: rows_from(["ann lee|m|", "{name}|m|p"]), marks: Set() }
  line = review_text(people).lines()[1]
  expect line.starts_with(",,x.csv:2,x.csv:3,") and line.contains("{evidence}; mailbox m")
}

test "the review file carries the marks to the next run, whatever the names are" (name: Text) {
  var export = csv.Writer.for_programs(',')
  for cell in ["name", name, "{each("=", "'=", "-", "a,@")}{name}"] { export.write_row([cell, ""]) }
  prepared = rows_in(export.take_text(), label: "=x")
  people = People { rows: prepared, marks: Set.of([different(0, 1)]) }
  expect marks.parse(review_text(people), prepared) == [different(0, 1)]
}

test "the next run reads back just this run's marks, and any new yes" (
  samples: List<Sample>,
  marked: List<(u8, u8)>,
) {
  people = People { rows: rows_for(samples), marks: marks_among(samples.size, marked) }
  text = review_text(people)
  expect Set.of(marks.parse(text, people.rows)) == people.marks

  doubts =
    merging.merge(people, 4).doubts.map(doubt => different(doubt.pair.first, doubt.pair.second))
  expect marks.parse(text.replace("\n,", "\nyes,"), people.rows) == doubts + people.marks.keys()
}

// Between them, two cells can spell the same letters in several ways.
table Spelling | text: Str {
  blank        | ""
  a            | "a"
  aa           | "aa"
  upper_a      | "A"
}

// A row of Ann Lee, whom only these cells tell from the others.
data Namesake { city: Spelling, note: Spelling }

// On this many rows, a number leaves a pair in doubt.
type Namesakes = List<Namesake> where 5 <= it.size <= 8

type Change = insert(u8, Namesake) | rewrite(u8, Namesake) | remove(u8) | swap_cells(u8) | reverse

fn changed(namesakes: [Namesake], change: Change) -> List<Namesake> {
  var after: List<Namesake> = copy namesakes
  size = namesakes.size
  match change {
    :insert(at, row) => after.insert(Int(at) % (size + 1), row)
    :rewrite(at, row) => after[Int(at) % size] = row
    :remove(at) => _ = after.remove(Int(at) % size)
    :swap_cells(at) => {
      edit row = after[Int(at) % size]
      row = Namesake { city: row.note, note: row.city }
    }
    :reverse => after.reverse()
  }

  after
}

// Each way of exporting the same cells.
table Format | header: Str                  | line: Str {
  plain      | "Name,Phone,City,Note"       | "Ann Lee,020 7946 0001,<city>,<note>"
  semicolons | "Name;Phone;City;Note"       | `"Ann Lee"; 020 7946 0001 ;"<city>";<note>`
  rearranged | "note,Email,CITY,Name,Phone" | "<note>,,<city>,Ann Lee,020 7946 0001"
}

fn Format.rows(self, namesakes: [Namesake], country: CountryCode?) -> List<Row> {
  lines =
    namesakes.map(row => @line.replace("<city>", row.city.text).replace("<note>", row.note.text))
  rows_in("{@header}\n{lines.join("\n")}", country: country)
}

test "however an export changes, a yes applies just if its rows have the cells they had" (
  before: Namesakes,
  change: Change,
  format: Format,
  is_handed_on: Bool,
  is_same: Bool,
) {
  (mark, cells) = if is_same { (same(0, 1), ",yes") } else { (different(0, 1), "yes,") }
  people = People {
    rows: Format.plain.rows(before, none),
    marks: if is_handed_on { Set.of([mark]) } else { Set() },
  }

  answered = review_text(people).replace("\n,,x:2,x:3,", "\n{cells},x:2,x:3,")

  after = changed(before, change)
  rows = format.rows(after, 44)
  if after.starts_with(before[..2]) {
    expect marks.parse(answered, rows) == [mark]
  } else {
    expect marks.parse(answered, rows) fails InvalidFile { .. }
  }
}
