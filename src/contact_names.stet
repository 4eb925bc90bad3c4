// A row's Contact Name and Contact Person tell it from other rows, whichever name was chosen for
// it.
import ./comparing
import ./name_cells { NameCell }
import ./names { Name }

pub data ContactName { cell: NameCell, name: Name }

// Reads the leftmost name under each of the two headings.
pub fn of_cells(cells: [NameCell], folded: Map<Text, Text>) -> List<ContactName> {
  claim have_distinct_headings(result)

  var found = List<ContactName>()
  for cell in cells {
    if not is_contact_name(cell) { continue }
    if found.any(earlier => earlier.cell.heading == cell.heading) { continue }
    parsed = cell.parse(folded)
    if not parsed.is_placeholder { found.push(ContactName { cell, name: take parsed.name }) }
  }

  found
}

// A bare Contact may well hold a number, so it isn't one.
fn is_contact_name(cell: NameCell) -> Bool { cell.part is :contact and cell.heading != "contact" }

// The names alone, whichever headings they're under and however they're written.
pub fn as_compared(listed: [ContactName]) -> List<Name> { listed.map(each => each.name) }

pub spec fn have_distinct_headings(listed: [ContactName]) -> Bool {
  every j in 0..listed.size {
    every i in 0..j { listed[i].cell.heading != listed[j].cell.heading }
  }
}

// Two rows' leftmost names are compared, and so are those under one heading. A row may have a firm
// under one and a person under the other, and mustn't then conflict with its own copy.
pub spec fn conflict(a: [ContactName], b: [ContactName]) -> Bool {
  any i, x in a {
    any j, y in b {
      ((i == 0 and j == 0) or x.cell.heading == y.cell.heading)
        and comparing.compare(x.name, y.name) is :conflicting
    }
  }
}

// Returns the positions of two names that conflict.
pub fn find_conflict(a: [ContactName], b: [ContactName]) -> (Size, Size)? {
  claim (result is not none) == conflict(a, b)
  claim if result is some((i, j)) {
    i < a.size
      and j < b.size
      and ((i == 0 and j == 0) or a[i].cell.heading == b[j].cell.heading)
      and comparing.compare(a[i].name, b[j].name) is :conflicting
  }

  for i, x in a {
    for j, y in b {
      are_compared = (i == 0 and j == 0) or x.cell.heading == y.cell.heading
      if are_compared and comparing.compare(x.name, y.name) is :conflicting { return (i, j) }
    }
  }

  none
}
