// Reads the pairs of rows that a person has marked as different people.
import csv
import ./groups { Pair }
import ./rows { Row }
import ./sheets { InvalidFile, Sheet, SheetRow }

// Reads a file with the columns row_a, row_b and different, such as an earlier run's review.csv.
// A mark that can't be applied is refused, since ignoring it could merge the two people.
pub fn parse(bytes: [u8], rows: [Row]) -> List<Pair> {
  sheet = sheets.parse(bytes)
  answer_column = required_column(sheet, "different")
  (side_a, side_b) = (Side.of(sheet, "a"), Side.of(sheet, "b"))

  var positions = Map<Text, Size>()
  for position, row in rows { positions[row.source] = position }

  var marks = List<Pair>()
  for line in sheet.rows {
    answer = line.cells[answer_column].lower_ascii()
    if answer is "" | "no" { continue }
    if answer != "yes" {
      fail problem_in(line, "`different` has to be yes, no or blank")
    }

    (a, b) = (side_a.find(line, positions, rows), side_b.find(line, positions, rows))
    if a == b {
      fail problem_in(line, "a row can't be different from itself")
    }

    marks.push(Pair.of(a, b))
  }

  marks
}

// The columns that describe one of a pair's two rows.
type Side { source_column: Size, name_column: Size? }

fn Side.of(sheet: Sheet, letter: Str) -> Side {
  Side {
    source_column: required_column(sheet, "row_{letter}"),
    name_column: column(sheet, "name_{letter}"),
  }
}

fn Side.find(self, line: SheetRow, positions: Map<Text, Size>, rows: [Row]) -> Size {
  source = csv.unescape_formula(line.cells[@source_column])
  position = positions.get(source) else fail problem_in(line, "the exports have no row {source}")

  // If an export has been sorted or made again, its row numbers now point at other people.
  if @name_column is some(name_column) and not line.cells[name_column].is_empty() {
    (marked_name, name) = (line.cells[name_column], rows[position].written_name)
    if not is_called(rows[position], marked_name)
        and not is_called(rows[position], csv.unescape_formula(marked_name)) {
      fail problem_in(line, "{source} is now \"{name}\", and not \"{marked_name}\"")
    }
  }

  position
}

fn is_called(row: Row, name: Str) -> Bool { row.written_name == name or row.former_name == name }

fn column(sheet: Sheet, heading: Str) -> Size? {
  if sheet.headings.count(each => each.lower_ascii() == heading) > 1 {
    fail InvalidFile { message: "it has more than one `{heading}` column" }
  }

  sheet.headings.find_where(each => each.lower_ascii() == heading)
}

fn required_column(sheet: Sheet, heading: Str) -> Size {
  column(sheet, heading) else fail InvalidFile { message: "it has no `{heading}` column" }
}

fn problem_in(line: SheetRow, problem: Str) -> InvalidFile {
  InvalidFile { message: "row {line.number}: {problem}" }
}
