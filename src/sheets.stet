// Reads a CSV file that has a header row, as exports and files of marks do.
import csv
import unicode

// `number` is the one that a spreadsheet shows beside the row. There's a cell for each heading.
pub data SheetRow { number: Size, cells: List<Text> }
pub data Sheet { headings: List<Text>, rows: List<SheetRow> }

// Something that the person who supplied a file has to correct.
pub data InvalidFile { message: Text }

pub fn parse(bytes: [u8]) -> Sheet {
  // The first row of the CSV gives the headings, and each later one gives a row of the sheet.
  claim if succeeds {
    bytes.utf8() is some(text) and is_read_from(result, text, separator_of(text))
  }

  text = bytes.utf8() else fail InvalidFile { message: "it isn't UTF-8, so save it as UTF-8 CSV" }
  var reader = csv.reader(text, separator_of(text))
  spec lines = csv.table_of(reader.remaining(), reader.separator_byte())
  spec separator = reader.separator_byte()
  if not advance(edit reader) { fail InvalidFile { message: "it has no header row" } }

  headings = trimmed(reader.row)
  var rows = List<SheetRow>()
  while advance(edit reader) {
    invariant reader.separator_byte() == separator and not reader.is_exact()
    invariant rows.size < lines.size
      and lines[rows.size + 1..] == csv.table_of(reader.remaining(), separator)
    invariant every index, row in rows {
      row.cells.size == headings.size and has_cells(row.cells, lines[index + 1])
    }

    // An unquoted separator has probably moved this row's cells into the wrong columns.
    if reader.row.size > headings.size {
      fail InvalidFile { message: "row {reader.row_number} has more cells than the header" }
    }

    var cells = trimmed(reader.row)
    cells.grow_to(headings.size, "")
    rows.push(SheetRow { number: reader.row_number, cells })
  }

  Sheet { headings, rows }
}

// The first wins a tie, and a comma is the likeliest to be part of a cell.
const separators: List<csv.Separator> = ['\t', ';', '|', ',']

// How many rows are looked at to choose between two separators that both split the header.
const sample_rows = 20

// csv.guess_separator would take a list of mailboxes in a lone column for cells below a title.
fn separator_of(text: Str) -> csv.Separator {
  var best: csv.Separator = ',', best_fit = (0, 0)
  for separator in separators {
    fit = fit_of(text, separator)
    if fit > best_fit { (best, best_fit) = (separator, fit) }
  }

  best
}

// Counts the rows that are as long as the header, and the headings. More of each is better.
fn fit_of(text: Str, separator: csv.Separator) -> (Int, Int) {
  var reader = csv.reader(text, separator), sizes = List<Int>()
  while sizes.size <= sample_rows and (reader.next() catch _ { false }) {
    sizes.push(reader.row.size)
  }

  headings = sizes.first() else 0
  if headings < 2 { (0, 0) } else { (sizes.count(size => size == headings), headings) }
}

spec fn is_read_from(sheet: Sheet, text: [u8], separator: u8) -> Bool {
  lines = csv.table_of(csv.without_bom(text, true), separator)
  lines.size == sheet.rows.size + 1
    and sheet.headings.size == lines[0].size
    and has_cells(sheet.headings, lines[0])
    and every index, row in sheet.rows {
      row.cells.size == sheet.headings.size and has_cells(row.cells, lines[index + 1])
    }
}

// Whether these are the cells that were written, without the spaces around them, and then blanks.
spec fn has_cells(cells: [Text], written: [List<u8>]) -> Bool {
  written.size <= cells.size and every index, cell in cells {
    if index < written.size {
      written[index].utf8() is some(text) and cell == unicode.trim(text)
    } else {
      cell == ""
    }
  }
}

fn advance(edit reader: csv.Reader) -> Bool {
  reader.next() catch e { fail InvalidFile { message: e.text() } }
}

fn trimmed(cells: [Text]) -> List<Text> { cells.map(cell => "{unicode.trim(cell)}") }
