test "rows are numbered as a spreadsheet shows them, trimmed and filled out" {
  expect parse("\u{feff}Name; Note\r\n Ann ;\"two\nlines\"\r\n\r\nBob\r\n;\r\n") == Sheet {
    headings: ["Name", "Note"],
    rows: [
      SheetRow { number: 2, cells: ["Ann", "two\nlines"] },
      SheetRow { number: 4, cells: ["Bob", ""] },
      SheetRow { number: 5, cells: ["", ""] },
    ],
  }
}

test "a semicolon between mailboxes isn't taken for the separator" {
  expect parse("email\na@x.com; b@x.com\nc@x.com; d@x.com\n").rows[0].cells == ["a@x.com; b@x.com"]
}

test "a damaged file is refused" {
  expect parse("") fails InvalidFile { message: "it has no header row" }
  expect parse("name,phone\nLee, Ann,1\n") fails InvalidFile {
    message: "row 2 has more cells than the header",
  }

  expect parse("name\n\"Ann\n") fails InvalidFile { .. }
  expect parse(concat(["name\nJos", [0xe9]])) fails InvalidFile { .. }
}

test "a tab is found after a blank first heading" {
  expect parse("\tName\n1\tAnn Lee\n").rows[0].cells == ["1", "Ann Lee"]
}

test "the separator is found whatever is in the headings" {
  expect parse("\"Customer\nID\";Name\n1;Ann Lee").headings == ["Customer\nID", "Name"]
  expect parse("\"First\tName\",\"E\tmail\"\nAnn,a@x.com").headings == ["First\tName", "E\tmail"]
  expect parse("Name;Address (street, town, county)\nAnn;1 High St, Leeds").headings
    == ["Name", "Address (street, town, county)"]
}

table Heading | text: Str {
  plain       | "Name"
  blank       | ""
  wrapped     | "Post\ncode"
  commas      | "Street, town, county"
  semicolon   | "Tags (a;b)"
  tab         | "First\tName"
  bar         | "Yes|No"
  quoted      | "The \"best\" time"
}

type Headings = List<Heading> where it.size >= 2

test "any header that's written with any separator is read back" (drawn: Headings) {
  separator: csv.Separator = each(',', ';', '\t', '|')
  headings = drawn.map(heading => "{heading.text}")
  cells: List<Text> = drawn.map(heading => "{heading.name}")
  var text = "{each("", "\u{feff}", "\u{feff}\r\n")}"
  csv.add_exact_row(edit text, headings, separator)
  csv.add_exact_row(edit text, cells, separator)

  sheet = parse(text)
  expect sheet.headings == headings and sheet.rows.map(row => row.cells) == [cells]
}

test "a lone column is read with commas, so its bars and semicolons are kept" {
  expect parse("Name\nAnn|Lee;\tJr").rows[0].cells == ["Ann|Lee;\tJr"]
}

test "a comma loses a tie, since it's the likeliest to be part of a cell" {
  separator = each(";", "\t", "|")
  expect parse("Last, First{separator}Email\nLee, Ann{separator}a@x.com").headings
    == ["Last, First", "Email"]
}
