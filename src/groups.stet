// Joins rows into groups, and refuses any join that would fuse different people.
import ./names
import ./rows { Row }

// Two rows, by their positions in the whole list.
pub data Pair { first: Size, second: Size } where first < second

pub fn Pair.of(a: Size, b: Size) -> Pair {
  require a != b

  Pair { first: min(a, b), second: max(a, b) }
}

// What's known about who is who: the rows, and the pairs that are marked as different people.
pub data People { rows: List<Row>, marks: Set<Pair> }

pub fn People.are_different(self, pair: Pair) -> Bool {
  @marks.has(pair) or names.compare(@rows[pair.first].name, @rows[pair.second].name) is :conflicting
}

// A group is known by one of its rows. The other rows' lists of members are empty.
pub type Groups {
  people: read People,
  pub readonly group_of: List<Size>,
  members: List<List<Size>>,
}

// Puts each row in a group of its own.
pub fn Groups.new(people: People) -> Groups {
  count = people.rows.size
  Groups {
    people,
    group_of: List.filled_by(count, row => row),
    members: List.filled_by(count, row => [row]),
  }
}

// Joins the groups of two rows, unless a row of one and a row of the other are different people.
pub fn Groups.join(edit self, pair: Pair) {
  if not @can_join(pair) { return }

  // Moving the smaller group means that no row moves more than log n times.
  (a, b) = (@group_of[pair.first], @group_of[pair.second])
  (from, to) = if @members[a].size < @members[b].size { (a, b) } else { (b, a) }
  moved = replace(edit @members[from], [])
  for row in moved { @group_of[row] = to }
  @members[to].extend(moved)
}

// Whether two rows are in separate groups that `join` would put together.
pub fn Groups.can_join(self, pair: Pair) -> Bool {
  (a, b) = (@group_of[pair.first], @group_of[pair.second])
  a != b and not @hold_different_people(a, b)
}

fn Groups.hold_different_people(self, a: Size, b: Size) -> Bool {
  @members[a].any(x => @members[b].any(y => @people.are_different(Pair.of(x, y))))
}
