// Pairs each row with the first one of its name. A thousand rows of "Walk-in customer" then give a
// reviewer a thousand pairs, and not half a million.
import ./contact_names
import ./groups { Pair }
import ./rows { Row }

// Some of the rows whose names have the same words: all of them, or those whose Contact Names have
// these words.
type Circle = everyone | with_contact_names(List<Text>)

fn own_circle(row: Row) -> Circle {
  :with_contact_names(row.contact_names.map(each => each.name.key()))
}

// Where a row looks for its namesake, in order. Conflicting Contact Names may bar the first circle,
// but trying every other row would take a firm's thousand people a million steps.
fn circles_to_search(row: Row) -> [Circle; 3] {
  [:everyone, own_circle(row), :with_contact_names([])]
}

// `holders` are the rows that share one widespread mailbox or number, in order.
pub fn add_pairs(edit pairs: Set<Pair>, rows: [Row], holders: [Size]) {
  for _, namesakes in holders.group_by(row => rows[row].name.key()) {
    if namesakes.size == 1 { continue }
    firsts = first_rows(rows, namesakes)
    for row in namesakes {
      if find_namesake(rows, row, firsts) is some(first) { pairs.add(Pair.of(first, row)) }
    }
  }
}

// The same words may make several names, with Mr or Mrs, or Jr or Sr. A circle lists the first row
// of each.
fn first_rows(rows: [Row], namesakes: [Size]) -> Map<Circle, List<Size>> {
  var firsts = Map<Circle, List<Size>>()
  for row in namesakes {
    for circle in [Circle.everyone, own_circle(rows[row])] {
      edit listed = firsts.get_or_insert(circle, [])
      if not listed.any(first => circle.takes_as_one(rows[first], rows[row])) { listed.push(row) }
    }
  }

  firsts
}

fn Circle.takes_as_one(self, a: Row, b: Row) -> Bool {
  a.name == b.name
    and (self is :everyone
      or contact_names.as_compared(a.contact_names) == contact_names.as_compared(b.contact_names))
}

fn find_namesake(rows: [Row], row: Size, firsts: Map<Circle, List<Size>>) -> Size? {
  for circle in circles_to_search(rows[row]) {
    listed = firsts.get(circle) else continue
    for first in listed {
      if first != row and rows[first].compare_names(rows[row]) is :same { return first }
    }
  }

  none
}
