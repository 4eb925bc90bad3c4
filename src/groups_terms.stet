// The rules that groups have to keep, as terms for claims.
part of groups

// No two rows that have the same label are marked as different, or have chosen names or Contact
// Names that conflict.
pub spec fn keeps_different_people_apart(people: People, labels: [Size]) -> Bool {
  labels.size == people.rows.size and every second in 0..labels.size {
    every first in 0..second {
      if labels[first] == labels[second] { may_be_together(people, first, second) }
    }
  }
}

spec fn may_be_together(people: People, first: Int, second: Int) -> Bool {
  0 <= first < second < people.rows.size
    and not people.marks.has(Mark { answer: :different, pair: Pair { first, second } })
    and names.compare(people.rows[first].name, people.rows[second].name) is not :conflicting
    and not contact_names.conflict(
      people.rows[first].contact_names,
      people.rows[second].contact_names,
    )
}

// However the rows of a label are split in two, a row on one side is tied to a row on the other.
// So any two of them are connected by a chain of ties that stays inside the label.
pub spec fn is_held_together_by_ties(rows: [Row], labels: [Size]) -> Bool {
  labels.size == rows.size and every sides: List<Bool> {
    if cuts_no_tie(rows, labels, sides) { splits_no_label(labels, sides) }
  }
}

// `sides` says which side of a split each row is on.
spec fn cuts_no_tie(rows: [Row], labels: [Size], sides: [Bool]) -> Bool {
  labels.size == rows.size and sides.size == rows.size and every a in 0..rows.size {
    every b in 0..rows.size {
      if labels[a] == labels[b] and are_tied(rows[a], rows[b]) { sides[a] == sides[b] }
    }
  }
}

spec fn splits_no_label(labels: [Size], sides: [Bool]) -> Bool {
  sides.size == labels.size and every a in 0..labels.size {
    every b in 0..labels.size {
      if labels[a] == labels[b] { sides[a] == sides[b] }
    }
  }
}

// It takes two of a name, a mailbox and a phone number, so no number of mailboxes is enough.
// One word isn't a name here.
spec fn are_tied(a: Row, b: Row) -> Bool {
  if have_one_name(a, b) and not a.name.words.is_empty() and not a.name.is_one_word() {
    share_a_mailbox(a, b) or share_a_phone(a, b)
  } else {
    share_a_mailbox(a, b) and share_a_phone(a, b)
  }
}

// "John Smith Jr" and "John Smith" are two names. A title doesn't make another.
spec fn have_one_name(a: Row, b: Row) -> Bool {
  a.name.words == b.name.words and a.name.generation == b.name.generation
}

spec fn share_a_mailbox(a: Row, b: Row) -> Bool {
  any key in a.mailboxes { b.mailboxes.has(key) }
}

spec fn share_a_phone(a: Row, b: Row) -> Bool {
  any key in a.phones { b.phones.has(key) }
}

pub spec fn is_tie(rows: [Row], pair: Pair) -> Bool {
  pair.second < rows.size and are_tied(rows[pair.first], rows[pair.second])
}

pub spec fn are_tied_to_first(rows: [Row], listed: [Size]) -> Bool {
  every row in listed { row < rows.size }
    and every later in 1..listed.size { are_tied(rows[listed[0]], rows[listed[later]]) }
}

// The spec's rule, which follows from the ties. If a label has two names, then a row of the first
// shares a phone number with a row of some other name there.
pub proof fn mailboxes_never_merge_names(rows: [Row], labels: [Size], a: Size, b: Size) {
  require is_held_together_by_ties(rows, labels), a < rows.size, b < rows.size
  require labels[a] == labels[b], not have_one_name(rows[a], rows[b])
  claim any x in 0..rows.size {
    any y in 0..rows.size {
      labels[x] == labels[a]
        and labels[y] == labels[a]
        and have_one_name(rows[x], rows[a])
        and not have_one_name(rows[y], rows[a])
        and share_a_phone(rows[x], rows[y])
    }
  }

  sides = range_list(0, rows.size)
    .map(row => labels[row] == labels[a] and have_one_name(rows[row], rows[a]))
  prove sides[a] != sides[b]
  prove not splits_no_label(labels, sides)
  prove not cuts_no_tie(rows, labels, sides)
}

// A row that's known by one word is alone under its label, unless it shares a number with a row
// there.
pub proof fn mailboxes_never_merge_one_word(rows: [Row], labels: [Size], a: Size, b: Size) {
  require is_held_together_by_ties(rows, labels), a < rows.size, b < rows.size
  require a != b, labels[a] == labels[b], rows[a].name.is_one_word()
  claim any other in 0..rows.size {
    other != a and labels[other] == labels[a] and share_a_phone(rows[a], rows[other])
  }

  sides = range_list(0, rows.size).map(row => row == a)
  prove sides[a] != sides[b]
  prove not splits_no_label(labels, sides)
  prove not cuts_no_tie(rows, labels, sides)
}
