// Says just what conflicts between two rows' names, so that a mark can excuse that and no more.
import ./contact_names
import ./names { Gender, Name }
import ./rows { Row }

pub type NameKind = chosen | contact
pub type Detail = words(List<Text>) | gender(Gender) | generation(Text)

// Such as Robert Lee against Bob Lee, or Jr against Sr. `first` belongs to the first row's name.
pub data Conflict { kind: NameKind, first: Detail, second: Detail }

pub spec fn is_between(conflict: Conflict, a: Row, b: Row) -> Bool {
  match conflict.kind {
    :chosen => separates(conflict, a.name, b.name)
    :contact => any i, x in a.contact_names {
      any j, y in b.contact_names {
        ((i == 0 and j == 0) or x.cell.heading == y.cell.heading)
          and separates(conflict, x.name, y.name)
      }
    }
  }
}

spec fn separates(conflict: Conflict, a: Name, b: Name) -> Bool {
  match (conflict.first, conflict.second) {
    (:words(x), :words(y)) =>
      a.words == x and b.words == y and names.words_conflict(a.words, b.words)
    (:gender(x), :gender(y)) => a.gender == x and b.gender == y and x != y
    (:generation(x), :generation(y)) => a.generation == x and b.generation == y and x != y
    else => false
  }
}

pub fn between(a: Row, b: Row) -> List<Conflict> {
  claim every conflict: Conflict { result.has(conflict) == is_between(conflict, a, b) }

  var found = between_names(:chosen, a.name, b.name)
  for i, x in a.contact_names {
    for j, y in b.contact_names {
      if contact_names.are_compared(i, x, j, y) {
        found.append(between_names(:contact, x.name, y.name))
      }
    }
  }

  found
}

fn between_names(kind: NameKind, a: Name, b: Name) -> List<Conflict> {
  claim every conflict: Conflict {
    result.has(conflict) == (conflict.kind == kind and separates(conflict, a, b))
  }

  var found = List<Conflict>()
  if names.words_conflict(a.words, b.words) {
    found.push(Conflict { kind, first: :words(a.words), second: :words(b.words) })
  }

  if a.gender is some(x) and b.gender is some(y) and x != y {
    found.push(Conflict { kind, first: :gender(x), second: :gender(y) })
  }

  if a.generation is some(x) and b.generation is some(y) and x != y {
    found.push(Conflict { kind, first: :generation(x), second: :generation(y) })
  }

  found
}

// Whether two of these rows have this conflict.
pub fn Conflict.is_among(self, rows: [Row], listed: [Size]) -> Bool {
  claim if result {
    any a in listed {
      any b in listed { is_between(self, rows[a], rows[b]) }
    }
  }

  firsts = listed.filter(row => @first.is_on(rows[row]))
  seconds = listed.filter(row => @second.is_on(rows[row]))
  firsts.any(a => seconds.any(b => between(rows[a], rows[b]).has(self)))
}

fn Detail.is_on(self, row: Row) -> Bool {
  @is_in(row.name) or row.contact_names.any(each => @is_in(each.name))
}

fn Detail.is_in(self, name: Name) -> Bool {
  match self {
    :words(words) => name.words == words
    :gender(gender) => name.gender == gender
    :generation(generation) => name.generation == generation
  }
}
