import ./helpers { rows_in }

fn row_for(line: Str) -> Row { rows_in("name,email,phone,city\n{line}", country: 44)[0] }

test "a row has its keys once each, and keeps every value as it was written" {
  row = row_for(`"LEE, Ánn",A@x.com; a@x.com; a@,020 7946 0018; ask,Oslo`)
  expect row.name == Name { words: ["ann", "lee"] }
  expect row.mailboxes == ["a@x.com"] and row.phones == ["+442079460018"]
  expect row.values.map(value => value.written)
    == ["LEE, Ánn", "A@x.com", "a@x.com", "a@", "020 7946 0018", "ask", "Oslo"]
  expect row.values.filter(value => value.problem is not none).map(value => value.written)
    == ["a@", "ask"]
}

// What's left of a text without its spaces, and the marks that a list of values is split at.
fn content_of(text: Str) -> List<Char> {
  text.char_list().filter(char => not char.is_space() and char is not ';' | ',')
}

table Fragment | text: Str {
  mailbox      | "ann@x.com"
  number       | "555-0134"
  word         | "é"
  quote        | "\""
  semicolon    | ";"
  comma        | ","
  line_break   | "\r\n"
  space        | "\u{a0}"
}

test "splitting a cell loses only spaces and separators" (fragments: List<Fragment>, rest: Text) {
  text = fragments.map(fragment => fragment.text).join("") + rest
  expect content_of(mailboxes.split_cell(text).join("")) == content_of(text)
  expect content_of(phones.split_cell(text).join("")) == content_of(text)
}

test "a row with no name takes the one in its mailbox, if there's just one" {
  expect row_for(",Ann Lee <a@x.com>").name.words == ["ann", "lee"]
  expect row_for("Bob Ray,Ann Lee <a@x.com>").name.words == ["bob", "ray"]
  expect row_for(",Ann Lee <a@x.com>; Bob Ray <b@x.com>").name.words.is_empty()
}

test "a mailbox in place of a name isn't a name" {
  expect row_for(each("info@x.com,info@x.com", `,"""info@x.com"" <info@x.com>"`)).name == Name {}
}

test "a name that has a mailbox beside it still counts" {
  expect row_for(each("Ann Lee (lees@x.com)", `"Lee,Ann,lees@x.com"`)).name.words == ["ann", "lee"]
}

test "nothing is prepared without Python's answer" {
  if each(true, false) {
    Headers.parse.answer_next(:timed_out)
  } else {
    Folding.fold.answer_next(:timed_out)
  }

  expect row_for("Ann") fails NoAnswer {}
}
