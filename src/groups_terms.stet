// The rules that groups have to keep, as terms for claims.
part of groups

// Two rows that are marked as the same person have one label, and two marked as different don't.
pub spec fn follows_marks(marks: Set<Mark>, labels: [Size]) -> Bool {
  every mark in marks { is_followed(mark, labels) }
}

spec fn is_followed(mark: Mark, labels: [Size]) -> Bool {
  mark.pair.second < labels.size
    and (labels[mark.pair.first] == labels[mark.pair.second]) == (mark.answer is :same)
}

pub spec fn are_contradictory(people: People) -> Bool {
  any mark in people.marks {
    mark.answer is :different and are_linked(people, mark.pair.first, mark.pair.second)
  }
}

// Each conflict between two rows of a label is one that `same` marks alone put together there.
pub spec fn has_only_marked_conflicts(people: People, labels: [Size]) -> Bool {
  labels.size == people.rows.size and every a in 0..labels.size {
    every b in 0..labels.size {
      every conflict: Conflict {
        if labels[a] == labels[b]
            and conflicts.is_between(conflict, people.rows[a], people.rows[b]) {
          is_marked_conflict(people, labels, labels[a], conflict)
        }
      }
    }
  }
}

spec fn is_marked_conflict(people: People, labels: [Size], label: Int, conflict: Conflict) -> Bool {
  labels.size == people.rows.size and any x in 0..labels.size {
    any y in 0..labels.size {
      labels[x] == label
        and labels[y] == label
        and are_linked(people, x, y)
        and conflicts.is_between(conflict, people.rows[x], people.rows[y])
    }
  }
}

// A chain of `same` marks links two rows just if no split can part them without cutting one.
// `sides` says which side of a split each row is on.
spec fn are_linked(people: People, a: Int, b: Int) -> Bool {
  0 <= a < people.rows.size and 0 <= b < people.rows.size and every sides: List<Bool> {
    if cuts_no_same_mark(people, sides) { sides[a] == sides[b] }
  }
}

spec fn cuts_no_same_mark(people: People, sides: [Bool]) -> Bool {
  sides.size == people.rows.size and every a in 0..sides.size {
    every b in 0..sides.size {
      if are_marked_same(people, a, b) { sides[a] == sides[b] }
    }
  }
}

spec fn are_marked_same(people: People, a: Int, b: Int) -> Bool {
  any mark in people.marks {
    mark.answer is :same and mark.pair.first == min(a, b) and mark.pair.second == max(a, b)
  }
}

// However the rows of a label are split in two, a row on one side is tied to a row on the other,
// or marked as the same person. So any two of them are connected by a chain of ties and marks that
// stays inside the label.
pub spec fn is_held_together_by_ties(people: People, labels: [Size]) -> Bool {
  labels.size == people.rows.size and every sides: List<Bool> {
    if cuts_no_tie(people.rows, labels, sides) and cuts_no_same_mark(people, sides) {
      splits_no_label(labels, sides)
    }
  }
}

// What's left of that once sign-ups are placed. Any two rows of a label that have names are still
// connected by ties and marks alone.
pub spec fn are_names_held_by_ties(people: People, labels: [Size]) -> Bool {
  labels.size == people.rows.size and every sides: List<Bool> {
    if cuts_no_tie(people.rows, labels, sides) and cuts_no_same_mark(people, sides) {
      splits_no_names(people.rows, labels, sides)
    }
  }
}

// A chain to a row with no name may also step between a sign-up and a row that has its mailbox.
pub spec fn is_held_by_ties_and_sign_ups(people: People, labels: [Size]) -> Bool {
  labels.size == people.rows.size and every sides: List<Bool> {
    if cuts_no_tie(people.rows, labels, sides)
        and cuts_no_same_mark(people, sides)
        and cuts_off_no_sign_up(people.rows, labels, sides) {
      splits_no_label(labels, sides)
    }
  }
}

spec fn cuts_off_no_sign_up(rows: [Row], labels: [Size], sides: [Bool]) -> Bool {
  labels.size == rows.size and sides.size == rows.size and every a in 0..rows.size {
    every b in 0..rows.size {
      if labels[a] == labels[b] and is_sign_up_of(rows[a], rows[b]) { sides[a] == sides[b] }
    }
  }
}

spec fn is_sign_up_of(row: Row, other: Row) -> Bool {
  row.name.words.is_empty()
    and not row.may_have_name
    and row.phones.is_empty()
    and share_a_mailbox(row, other)
}

spec fn splits_no_names(rows: [Row], labels: [Size], sides: [Bool]) -> Bool {
  labels.size == rows.size and sides.size == rows.size and every a in 0..rows.size {
    every b in 0..rows.size {
      if labels[a] == labels[b] and rows[a].has_name() and rows[b].has_name() {
        sides[a] == sides[b]
      }
    }
  }
}

spec fn cuts_no_tie(rows: [Row], labels: [Size], sides: [Bool]) -> Bool {
  labels.size == rows.size and sides.size == rows.size and every a in 0..rows.size {
    every b in 0..rows.size {
      if labels[a] == labels[b] and are_tied(rows[a], rows[b]) { sides[a] == sides[b] }
    }
  }
}

spec fn splits_no_label(labels: [Size], sides: [Bool]) -> Bool {
  sides.size == labels.size and every a in 0..labels.size {
    every b in 0..labels.size {
      if labels[a] == labels[b] { sides[a] == sides[b] }
    }
  }
}

// It takes two of a name, a mailbox and a phone number, so no number of mailboxes is enough.
// One word isn't a name here.
spec fn are_tied(a: Row, b: Row) -> Bool {
  if have_one_name(a, b) and not a.name.words.is_empty() and not a.name.is_one_word() {
    share_a_mailbox(a, b) or share_a_phone(a, b)
  } else {
    share_a_mailbox(a, b) and share_a_phone(a, b)
  }
}

// "John Smith Jr" and "John Smith" are two names. A title doesn't make another.
spec fn have_one_name(a: Row, b: Row) -> Bool {
  a.name.words == b.name.words and a.name.generation == b.name.generation
}

spec fn share_a_mailbox(a: Row, b: Row) -> Bool {
  any key in a.mailboxes { b.mailboxes.has(key) }
}

spec fn share_a_phone(a: Row, b: Row) -> Bool {
  any key in a.phones { b.phones.has(key) }
}

pub spec fn is_tie(rows: [Row], pair: Pair) -> Bool {
  pair.second < rows.size and are_tied(rows[pair.first], rows[pair.second])
}

pub spec fn are_tied_to_first(rows: [Row], listed: [Size]) -> Bool {
  every row in listed { row < rows.size }
    and every later in 1..listed.size { are_tied(rows[listed[0]], rows[listed[later]]) }
}

// The spec's rule, which follows from the ties. If a label has two names, then a row of the first
// shares a phone number with a row of some other name there, or is marked as the same person.
pub proof fn mailboxes_never_merge_names(people: People, labels: [Size], a: Size, b: Size) {
  spec rows = people.rows

  require are_names_held_by_ties(people, labels), follows_marks(people.marks, labels)
  require a < rows.size, b < rows.size, labels[a] == labels[b], not have_one_name(rows[a], rows[b])
  require not rows[a].name.words.is_empty(), not rows[b].name.words.is_empty()

  claim any x in 0..rows.size {
    any y in 0..rows.size {
      labels[x] == labels[a]
        and labels[y] == labels[a]
        and have_one_name(rows[x], rows[a])
        and not have_one_name(rows[y], rows[a])
        and (share_a_phone(rows[x], rows[y]) or are_marked_same(people, x, y))
    }
  }

  sides = range_list(0, rows.size)
    .map(row => labels[row] == labels[a] and have_one_name(rows[row], rows[a]))
  prove sides[a] != sides[b]  // This parts two rows that have names.
  prove not (cuts_no_tie(rows, labels, sides) and cuts_no_same_mark(people, sides))
}

// A row that's known by one word is the only one with a name under its label, unless it shares a
// number with a row there, or is marked as the same person.
pub proof fn mailboxes_never_merge_one_word(people: People, labels: [Size], a: Size, b: Size) {
  spec rows = people.rows

  require are_names_held_by_ties(people, labels), follows_marks(people.marks, labels)
  require a < rows.size, b < rows.size, a != b, labels[a] == labels[b], rows[a].name.is_one_word()
  require not rows[b].name.words.is_empty()

  claim any other in 0..rows.size {
    other != a
      and labels[other] == labels[a]
      and (share_a_phone(rows[a], rows[other]) or are_marked_same(people, a, other))
  }

  sides = range_list(0, rows.size).map(row => row == a)
  prove sides[a] != sides[b]  // This parts two rows that have names.

  // Parting the row from the rest of its label has to cut something.
  prove not (cuts_no_tie(rows, labels, sides) and cuts_no_same_mark(people, sides))
}

// The harm that the rule on conflicts is there to prevent. Chosen names or Contact Names never
// conflict under a label that has no `same` mark.
pub proof fn only_marks_merge_conflicting_names(people: People, labels: [Size], a: Size, b: Size) {
  spec rows = people.rows

  require has_only_marked_conflicts(people, labels)
  require every row in rows { contact_names.have_distinct_headings(row.contact_names) }
  require a < rows.size, b < rows.size, labels[a] == labels[b]
  require comparing.compare(rows[a].name, rows[b].name) is :conflicting
    or contact_names.conflict(rows[a].contact_names, rows[b].contact_names)

  claim any x in 0..rows.size {
    any y in 0..rows.size { labels[x] == labels[a] and are_marked_same(people, x, y) }
  }

  conflicts.covers_every_comparison(rows[a], rows[b])

  // No row conflicts with itself, so the linked rows that hold the conflict are two.
  prove every row in rows {
    every conflict: Conflict { not conflicts.is_between(conflict, row, row) }
  }

  prove every x in 0..rows.size {
    every y in 0..rows.size {
      if x != y and are_linked(people, x, y) {
        any other in 0..rows.size { are_marked_same(people, x, other) }
      }
    }
  } by {
    linked_row_has_a_mark(people, x, y)
  }
}
