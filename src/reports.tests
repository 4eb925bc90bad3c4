import ./exports
import ./helpers { rows_from }
import ./marks
import ./merging
import ./rows as preparation

test "every value is listed with its row, and a formula can't run" {
  prepared =
    preparation.prepare(exports.parse("x", "name,email,note\nAnn,A@x.com;ann,=1+1").records, none)
  expect csv.rows(values(prepared, Contacts.of([0])).into_text(), ',')[1..] == [
    ["1", "x:2", "name", "Ann", "", ""],
    ["1", "x:2", "email", "A@x.com", "a@x.com", ""],
    ["1", "x:2", "email", "ann", "", "addr-spec local part with no domain"],
    ["1", "x:2", "note", "'=1+1", "", ""],
  ]
}

test "a doubtful pair is listed with its reason and evidence" {
  people = People { rows: rows_from(["ann lee|m|p", "bob lee|m|p", "cy ray||p"]), marks: Set() }
  expect csv.rows(review_csv(people, merging.merge(people, 4)), ',')[1..] == [
    [
      "",
      "x.csv:2",
      "x.csv:3",
      "ann lee",
      "bob lee",
      "1",
      "2",
      "85",
      "the names conflict",
      "different names; mailbox m (on 2 rows); phone p (on 3 rows)",
    ],
  ]
}

test "the review file carries the marks to the next run, whatever the names are" (name: Text) {
  var export = csv.Writer.for_programs(',')
  for cell in ["name", name, "{each("=", "'=", "-", "a,@")}{name}"] { export.write_row([cell, ""]) }
  prepared = preparation.prepare(exports.parse("=x", export.take_text()).records, none)
  people = People { rows: prepared, marks: Set.of([Pair.of(0, 1)]) }
  expect marks.parse(review_csv(people, merging.merge(people, 4)), prepared) == [Pair.of(0, 1)]
}
