import csv
import ./exports
import ./helpers { Sample, marks_among, rows_for, rows_from }
import ./marks
import ./merging
import ./rows as preparation

test "every value is listed with its row, and a formula can't run" {
  prepared =
    preparation.prepare(exports.parse("x", "name,email,note\nAnn,A@x.com;ann,=1+1").records, none)
  expect csv.rows(values(prepared, Contacts.of([0])).into_text(), ',')[1..] == [
    ["1", "x:2", "name", "Ann", "", ""],
    ["1", "x:2", "email", "A@x.com", "a@x.com", ""],
    ["1", "x:2", "email", "ann", "", "addr-spec local part with no domain"],
    ["1", "x:2", "note", "'=1+1", "", ""],
  ]
}

fn review_text(people: People) -> Text { review(people, merging.merge(people, 4)).into_text() }

test "a doubtful pair is listed with its reason and evidence" {
  people = People { rows: rows_from(["ann lee|m|p", "bob lee|m|p", "cy ray||p"]), marks: Set() }
  expect csv.rows(review_text(people), ',')[1..] == [
    [
      "",
      "x.csv:2",
      "x.csv:3",
      "ann lee",
      "bob lee",
      "1",
      "2",
      "85",
      "the names conflict",
      "different names; mailbox m (on 2 rows); phone p (on 3 rows)",
    ],
  ]
}

test "a doubtful pair's line begins with a bare comma, so a text editor can put yes before it" {
  (name, evidence) = each(("a lee", "similar names"), ("", "a name is missing"))
  people = People { rows: rows_from(["ann lee|m|", "{name}|m|"]), marks: Set() }
  line = review_text(people).lines()[1]
  expect line.starts_with(",x.csv:2,x.csv:3,") and line.contains("{evidence}; mailbox m")
}

test "the review file carries the marks to the next run, whatever the names are" (name: Text) {
  var export = csv.Writer.for_programs(',')
  for cell in ["name", name, "{each("=", "'=", "-", "a,@")}{name}"] { export.write_row([cell, ""]) }
  prepared = preparation.prepare(exports.parse("=x", export.take_text()).records, none)
  people = People { rows: prepared, marks: Set.of([Pair.of(0, 1)]) }
  expect marks.parse(review_text(people), prepared) == [Pair.of(0, 1)]
}

test "the next run reads back just this run's marks, and any new yes" (
  samples: List<Sample>,
  marked: List<(u8, u8)>,
) {
  people = People { rows: rows_for(samples), marks: marks_among(samples.size, marked) }
  text = review_text(people)
  expect Set.of(marks.parse(text, people.rows)) == people.marks

  doubts = merging.merge(people, 4).doubts.map(doubt => doubt.pair)
  expect marks.parse(text.replace("\n,", "\nyes,"), people.rows) == doubts + people.marks.keys()
}
