// Keeps track of which rows are in which group. groups.stet decides which may be put together.
import ./rows { Row }

// A group is known by one of its rows. The other rows' lists are empty.
pub type Partition {
  pub readonly rows: [Row],
  pub readonly group_of: List<Size>,
  pub readonly members: List<List<Size>>,

  // One member for each way that a group's rows are named, so that a name is compared only once,
  // however many rows have it.
  pub readonly examples: List<List<Size>>,
}
  claim @group_of.size == @rows.size and @members.size == @rows.size
  claim @examples.size == @rows.size
  claim lists_every_row(@members, @group_of) and lists_only_own_rows(@members, @group_of)
  claim lists_only_own_rows(@examples, @group_of)
  claim every row, group in @group_of { has_example(@rows, @examples[group], row) }

spec fn lists_every_row(lists: [List<Size>], labels: [Size]) -> Bool {
  every row, group in labels { group < lists.size and lists[group].has(row) }
}

spec fn lists_only_own_rows(lists: [List<Size>], labels: [Size]) -> Bool {
  every group, listed in lists {
    every row in listed { row < labels.size and labels[row] == group }
  }
}

pub spec fn has_example(rows: [Row], examples: [Size], row: Int) -> Bool {
  0 <= row < rows.size and any example in examples {
    example < rows.size and rows[example].is_named_like(rows[row])
  }
}

// Puts each row in a group of its own.
pub fn Partition.new(rows: [Row]) -> Partition {
  Partition {
    rows,
    group_of: List.filled_by(rows.size, row => row),
    members: List.filled_by(rows.size, row => [row]),
    examples: List.filled_by(rows.size, row => [row]),
  }
}

pub fn Partition.are_together(self, a: Size, b: Size) -> Bool { @group_of[a] == @group_of[b] }

pub fn Partition.groups_of(self, rows: [Size]) -> Set<Size> {
  Set.of(rows.map(row => @group_of[row]))
}

pub fn Partition.largest(self, groups: Set<Size>) -> Size {
  groups.keys().max_by(group => @members[group].size) else panic("there's at least one group")
}

// The examples that these groups would have as one.
pub fn Partition.examples_of(self, groups: Set<Size>) -> List<Size> {
  claim every row in result { row < @rows.size and groups.has(@group_of[row]) }
  claim every row, group in @group_of {
    if groups.has(group) { has_example(@rows, result, row) }
  }

  largest = @largest(groups)
  var found = copy @examples[largest]
  for group in groups {
    if group == largest { continue }
    for row in @examples[group] {
      if not found.any(example => @rows[example].is_named_like(@rows[row])) { found.push(row) }
    }
  }

  found
}

// Makes one group of several. Keeping the largest in place means that no row moves more than
// log n times.
pub fn Partition.unite(edit self, groups: Set<Size>) {
  claim is_union(@group_of, old @group_of, groups)

  (to, examples) = (@largest(groups), @examples_of(groups))
  for from in groups {
    if from == to { continue }
    moved = replace(edit @members[from], [])
    relabel(edit @group_of, moved, to)
    @members[to].extend(moved)
    @examples[from] = []
  }

  @examples[to] = examples
}

// Two rows have one label just if they had before, or were both in these groups.
pub spec fn is_union(labels: [Size], before: [Size], groups: Set<Size>) -> Bool {
  labels.size == before.size and every a in 0..labels.size {
    every b in 0..labels.size {
      (labels[a] == labels[b])
        == (before[a] == before[b] or (groups.has(before[a]) and groups.has(before[b])))
    }
  }
}

fn relabel(edit labels: [Size], moved: [Size], to: Size) {
  require every row in moved { row < labels.size }
  claim every row in 0..labels.size {
    labels[row] == if moved.has(row) { to } else { (old labels)[row] }
  }

  for row in moved { labels[row] = to }
}
