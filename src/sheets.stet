// Reads a CSV file that has a header row, as exports and files of marks do.
import csv
import unicode

// `number` is the one that a spreadsheet shows beside the row. There's a cell for each heading.
pub data SheetRow { number: Size, cells: List<Text> }
pub data Sheet { headings: List<Text>, rows: List<SheetRow> }

// Something that the person who supplied a file has to correct.
pub data InvalidFile { message: Text }

pub fn parse(bytes: [u8]) -> Sheet {
  text = bytes.utf8() else fail InvalidFile { message: "it isn't UTF-8, so save it as UTF-8 CSV" }

  // Only the header is looked at, since a list of mailboxes in a cell has semicolons too.
  first_line = text.trim_start().cut('\n').0
  var reader = csv.reader(text, csv.guess_separator(first_line))
  if not advance(edit reader) { fail InvalidFile { message: "it has no header row" } }

  headings = trimmed(reader.row)
  var rows = List<SheetRow>()
  while advance(edit reader) {
    // An unquoted separator has probably moved this row's cells into the wrong columns.
    if reader.row.size > headings.size {
      fail InvalidFile { message: "row {reader.row_number} has more cells than the header" }
    }

    var cells = trimmed(reader.row)
    cells.grow_to(headings.size, "")
    rows.push(SheetRow { number: reader.row_number, cells })
  }

  Sheet { headings, rows }
}

fn advance(edit reader: csv.Reader) -> Bool {
  reader.next() catch e { fail InvalidFile { message: e.text() } }
}

fn trimmed(cells: [Text]) -> List<Text> { cells.map(cell => "{unicode.trim(cell)}") }
