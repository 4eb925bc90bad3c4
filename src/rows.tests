import ./exports

fn row_for(line: Str) -> Row {
  prepare(exports.parse("x.csv", "name,email,phone,city\n{line}").records, 44)[0]
}

test "a row has its keys once each, and keeps every value as it was written" {
  row = row_for(`"LEE, Ánn",A@x.com; a@x.com; a@,020 7946 0018; ask,Oslo`)
  expect row.name == Name { words: ["ann", "lee"] }
  expect row.mailboxes == ["a@x.com"] and row.phones == ["+442079460018"]
  expect row.values.map(value => value.written)
    == ["LEE, Ánn", "A@x.com", "a@x.com", "a@", "020 7946 0018", "ask", "Oslo"]
  expect row.values.filter(value => value.problem is not none).map(value => value.written)
    == ["a@", "ask"]
}

test "a row with no name takes the one in its mailbox, if there's just one" {
  expect row_for(",Ann Lee <a@x.com>").name.words == ["ann", "lee"]
  expect row_for("Bob Ray,Ann Lee <a@x.com>").name.words == ["bob", "ray"]
  expect row_for(",Ann Lee <a@x.com>; Bob Ray <b@x.com>").name.words.is_empty()
}

test "a mailbox in place of a name isn't a name" {
  expect row_for(each("info@x.com,info@x.com", `,"""info@x.com"" <info@x.com>"`)).name == Name {}
}

test "a name that has a mailbox beside it still counts" {
  expect row_for("Ann Lee (lees@x.com)").name.words == ["ann", "lee"]
}

test "nothing is prepared without Python's answer" {
  Headers.parse.answer_next(:timed_out)
  expect row_for("Ann") fails NoAnswer {}
}
