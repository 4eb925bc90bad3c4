// Joins rows into groups, and refuses any join that would fuse different people.
import ./contact_names
import ./names
import ./partition { Partition }
import ./rows { Row }

part groups_terms

// Two rows, by their positions in the whole list.
pub data Pair { first: Size, second: Size } where first < second

pub fn Pair.of(a: Size, b: Size) -> Pair {
  require a != b

  Pair { first: min(a, b), second: max(a, b) }
}

// What a reviewer can say of two rows. Each has a column of its name in review.csv.
pub table Answer | reason: Str {
  different      | "marked as different people"
}

pub data Mark { answer: Answer, pair: Pair }

// What's known about who is who.
pub data People { rows: List<Row>, marks: Set<Mark> }

pub type Groups {
  pub readonly people: read People,
  pub readonly partition: Partition,
  marked_apart: Map<Size, List<Size>>,  // For each row, those that it's marked as different from.
}
  claim @partition.rows == @people.rows
  claim lists_marks(@marked_apart, @people.marks)
  claim keeps_different_people_apart(@people, @partition.group_of)
  claim is_held_together_by_ties(@people.rows, @partition.group_of)

// Puts each row in a group of its own.
pub fn Groups.new(people: People) -> Groups {
  Groups { people, partition: Partition.new(people.rows), marked_apart: index_marks(people.marks) }
}

fn index_marks(marks: Set<Mark>) -> Map<Size, List<Size>> {
  claim lists_marks(result, marks)

  var index = Map<Size, List<Size>>()
  for Mark { pair, .. } in marks {
    index.get_or_insert(pair.first, []).push(pair.second)
    index.get_or_insert(pair.second, []).push(pair.first)
  }

  index
}

spec fn lists_marks(index: Map<Size, List<Size>>, marks: Set<Mark>) -> Bool {
  every mark in marks {
    lists(index, mark.pair.first, mark.pair.second)
      and lists(index, mark.pair.second, mark.pair.first)
  }
}

spec fn lists(index: Map<Size, List<Size>>, row: Size, other: Size) -> Bool {
  index.get(row) is some(others) and others.has(other)
}

// Joins the groups of all these rows, or none of them if two hold different people.
pub fn Groups.join(edit self, rows: [Size]) {
  proved require are_tied_to_first(@people.rows, rows)

  if @can_join(rows) { @partition.unite(@partition.groups_of(rows)) }
}

// Whether these rows would be in one group after `join`.
pub fn Groups.can_join(self, rows: [Size]) -> Bool {
  groups = @partition.groups_of(rows)
  not @are_marked_apart(groups) and not @would_add_conflict(groups)
}

pub fn Groups.are_together(self, pair: Pair) -> Bool {
  @partition.group_of[pair.first] == @partition.group_of[pair.second]
}

// A mark between two of the groups has an end outside the largest, whose rows needn't be visited.
fn Groups.are_marked_apart(self, groups: Set<Size>) -> Bool {
  largest = @partition.largest(groups)
  groups.any(
    group => group != largest and @partition.members[group].any(row => {
      @marked_apart.get(row) is some(others)
        and others.any(other => groups.has(@partition.group_of[other]))
    })
  )
}

fn Groups.would_add_conflict(self, groups: Set<Size>) -> Bool {
  (largest, examples) = (@partition.largest(groups), @partition.examples_of(groups))
  examples.any(
    a => @partition.group_of[a] != largest and examples.any(b => {
      @people.rows[a].compare_names(@people.rows[b]) is :conflicting
    })
  )
}
