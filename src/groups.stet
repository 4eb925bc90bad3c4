// Joins rows into groups, and refuses any join that would fuse different people.
import ./contact_names
import ./names
import ./rows { Row }

// Two rows, by their positions in the whole list.
pub data Pair { first: Size, second: Size } where first < second

pub fn Pair.of(a: Size, b: Size) -> Pair {
  require a != b

  Pair { first: min(a, b), second: max(a, b) }
}

// What's known about who is who: the rows, and the pairs that are marked as different people.
pub data People { rows: List<Row>, marks: Set<Pair> }

fn People.are_different(self, pair: Pair) -> Bool {
  @marks.has(pair) or @rows[pair.first].compare_names(@rows[pair.second]) is :conflicting
}

// No two rows that have the same label are marked as different, or have chosen names or Contact
// Names that conflict.
pub spec fn keeps_different_people_apart(people: People, labels: [Size]) -> Bool {
  labels.size == people.rows.size and every second in 0..labels.size {
    every first in 0..second {
      if labels[first] == labels[second] { may_be_together(people, first, second) }
    }
  }
}

spec fn may_be_together(people: People, first: Int, second: Int) -> Bool {
  0 <= first < second < people.rows.size
    and not people.marks.has(Pair { first, second })
    and names.compare(people.rows[first].name, people.rows[second].name) is not :conflicting
    and not contact_names.conflict(
      people.rows[first].contact_names,
      people.rows[second].contact_names,
    )
}

// However the rows of a label are split in two, a row on one side is tied to a row on the other.
// So any two of them are connected by a chain of ties that stays inside the label.
pub spec fn is_held_together_by_ties(rows: [Row], labels: [Size]) -> Bool {
  labels.size == rows.size and every sides: List<Bool> {
    if cuts_no_tie(rows, labels, sides) { splits_no_label(labels, sides) }
  }
}

// `sides` says which side of a split each row is on.
spec fn cuts_no_tie(rows: [Row], labels: [Size], sides: [Bool]) -> Bool {
  labels.size == rows.size and sides.size == rows.size and every a in 0..rows.size {
    every b in 0..rows.size {
      if labels[a] == labels[b] and are_tied(rows[a], rows[b]) { sides[a] == sides[b] }
    }
  }
}

spec fn splits_no_label(labels: [Size], sides: [Bool]) -> Bool {
  sides.size == labels.size and every a in 0..labels.size {
    every b in 0..labels.size {
      if labels[a] == labels[b] { sides[a] == sides[b] }
    }
  }
}

// It takes two of a name, a mailbox and a phone number, so no number of mailboxes is enough.
// One word isn't a name here.
spec fn are_tied(a: Row, b: Row) -> Bool {
  if have_one_name(a, b) and not a.name.words.is_empty() and not a.name.is_one_word() {
    share_a_mailbox(a, b) or share_a_phone(a, b)
  } else {
    share_a_mailbox(a, b) and share_a_phone(a, b)
  }
}

// "John Smith Jr" and "John Smith" are two names. A title doesn't make another.
spec fn have_one_name(a: Row, b: Row) -> Bool {
  a.name.words == b.name.words and a.name.generation == b.name.generation
}

spec fn share_a_mailbox(a: Row, b: Row) -> Bool {
  any key in a.mailboxes { b.mailboxes.has(key) }
}

spec fn share_a_phone(a: Row, b: Row) -> Bool {
  any key in a.phones { b.phones.has(key) }
}

pub spec fn is_tie(rows: [Row], pair: Pair) -> Bool {
  pair.second < rows.size and are_tied(rows[pair.first], rows[pair.second])
}

// The spec's rule, which follows from the ties. If a label has two names, then a row of the first
// shares a phone number with a row of some other name there.
pub proof fn mailboxes_never_merge_names(rows: [Row], labels: [Size], a: Size, b: Size) {
  require is_held_together_by_ties(rows, labels), a < rows.size, b < rows.size
  require labels[a] == labels[b], not have_one_name(rows[a], rows[b])
  claim any x in 0..rows.size {
    any y in 0..rows.size {
      labels[x] == labels[a]
        and labels[y] == labels[a]
        and have_one_name(rows[x], rows[a])
        and not have_one_name(rows[y], rows[a])
        and share_a_phone(rows[x], rows[y])
    }
  }

  sides = range_list(0, rows.size)
    .map(row => labels[row] == labels[a] and have_one_name(rows[row], rows[a]))
  prove sides[a] != sides[b]
  prove not splits_no_label(labels, sides)
  prove not cuts_no_tie(rows, labels, sides)
}

// A row that's known by one word is alone under its label, unless it shares a number with a row
// there.
pub proof fn mailboxes_never_merge_one_word(rows: [Row], labels: [Size], a: Size, b: Size) {
  require is_held_together_by_ties(rows, labels), a < rows.size, b < rows.size
  require a != b, labels[a] == labels[b], rows[a].name.is_one_word()
  claim any other in 0..rows.size {
    other != a and labels[other] == labels[a] and share_a_phone(rows[a], rows[other])
  }

  sides = range_list(0, rows.size).map(row => row == a)
  prove sides[a] != sides[b]
  prove not splits_no_label(labels, sides)
  prove not cuts_no_tie(rows, labels, sides)
}

// A group is known by one of its rows. The other rows' lists of members are empty.
pub type Groups {
  pub readonly people: read People,
  pub readonly group_of: List<Size>,
  pub readonly members: List<List<Size>>,
}
  claim @group_of.size == @people.rows.size and @members.size == @people.rows.size
  claim every row, group in @group_of { group < @members.size and @members[group].has(row) }
  claim every group, listed in @members {
    every row in listed { row < @group_of.size and @group_of[row] == group }
  }
  claim keeps_different_people_apart(@people, @group_of)
  claim is_held_together_by_ties(@people.rows, @group_of)

// Puts each row in a group of its own.
pub fn Groups.new(people: People) -> Groups {
  count = people.rows.size
  Groups {
    people,
    group_of: List.filled_by(count, row => row),
    members: List.filled_by(count, row => [row]),
  }
}

// Joins the groups of two rows, unless a row of one and a row of the other are different people.
pub fn Groups.join(edit self, pair: Pair) {
  proved require is_tie(@people.rows, pair)

  if not @can_join(pair) { return }

  // Moving the smaller group means that no row moves more than log n times.
  (a, b) = (@group_of[pair.first], @group_of[pair.second])
  (from, to) = if @members[a].size < @members[b].size { (a, b) } else { (b, a) }
  moved = replace(edit @members[from], [])
  relabel(edit @group_of, moved, to)
  @members[to].extend(moved)
}

fn relabel(edit labels: [Size], moved: [Size], to: Size) {
  require every row in moved { row < labels.size }
  claim every row in 0..labels.size {
    labels[row] == if moved.has(row) { to } else { (old labels)[row] }
  }

  for row in moved { labels[row] = to }
}

// Whether two rows are in separate groups that `join` would put together.
pub fn Groups.can_join(self, pair: Pair) -> Bool {
  (a, b) = (@group_of[pair.first], @group_of[pair.second])
  a != b and not @hold_different_people(a, b)
}

// Whether two rows are in separate groups that can never be put together.
pub fn Groups.are_different_people(self, pair: Pair) -> Bool {
  @group_of[pair.first] != @group_of[pair.second] and not @can_join(pair)
}

fn Groups.hold_different_people(self, a: Size, b: Size) -> Bool {
  require a < @members.size, b < @members.size, a != b
  claim if not result {
    every second in 0..@group_of.size {
      every first in 0..second {
        if (@group_of[first] == a and @group_of[second] == b)
            or (@group_of[first] == b and @group_of[second] == a) {
          may_be_together(@people, first, second)
        }
      }
    }
  }

  @members[a].any(x => @members[b].any(y => @people.are_different(Pair.of(x, y))))
}
