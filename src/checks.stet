// Makes a row's check, a fingerprint by which a mark notices that the row has changed.
// Review files keep these, so a change to how they're made would void the marks that people have.
import xxh

// `occurrence` tells apart the columns that have one heading.
data Column { heading: Text, occurrence: Int, index: Size }

// An export's columns are sorted, so that moving one, or adding a blank one, changes no check
// unless it changes a filled column's `occurrence`.
pub type Checker { columns: List<Column> }

pub fn Checker.new(headings: [Text]) -> Checker {
  var columns = List<Column>(), seen = Map<Text, Int>()
  for index, heading in headings {
    seen.increment(heading)
    columns.push(Column { heading, occurrence: seen[heading], index })
  }

  Checker { columns: columns.sorted_by(column => column.heading[..]) }
}

// `cells` has a cell for each heading.
pub fn Checker.check_of(self, cells: [Text]) -> Text {
  claim not result.is_empty()

  var filled = ""
  for column in @columns {
    cell = cells[column.index]
    if not cell.is_empty() {
      filled.add("{column.heading} {column.occurrence} {cell.size} {cell}")
    }
  }

  // Without the letter, a spreadsheet could take the twelve digits for a number, and round them.
  "k{(xxh.xxh64(filled) >> 16).hex(12)}"
}
