// The rules for sign-ups, as terms for claims.
part of sign_ups

spec fn belongs_to(rows: [Row], labels: [Size], key: Text, owner: Int) -> Bool {
  is_named_holder(rows, labels, key, owner) and every other in 0..rows.size {
    if is_named_holder(rows, labels, key, other) { labels[other] == labels[owner] }
  }
}

spec fn is_named_holder(rows: [Row], labels: [Size], key: Text, row: Int) -> Bool {
  partition.is_named(rows, labels, row) and rows[row].mailboxes.has(key)
}

// No rows are parted, and a row is with new ones only in a group that has a name. Such a group
// gains only nameless groups, each with a sign-up whose mailbox belonged to it.
spec fn only_places_sign_ups(rows: [Row], before: [Size], labels: [Size]) -> Bool {
  before.size == rows.size and labels.size == rows.size and every a in 0..rows.size {
    every b in 0..rows.size {
      if before[a] == before[b] {
        labels[a] == labels[b]
      } else if labels[a] == labels[b] {
        partition.is_named(rows, labels, a)
          and if partition.is_named(rows, before, a) { may_be_placed(rows, before, b, a) }
      } else {
        true
      }
    }
  }
}

spec fn may_be_placed(rows: [Row], labels: [Size], row: Int, customer: Int) -> Bool {
  partition.is_named(rows, labels, customer)
    and 0 <= row < rows.size
    and not partition.is_named(rows, labels, row)
    and any sign_up in 0..rows.size {
      any owner in 0..rows.size {
        labels[sign_up] == labels[row]
          and labels[owner] == labels[customer]
          and rows[sign_up].is_sign_up()
          and any key in rows[sign_up].mailboxes { belongs_to(rows, labels, key, owner) }
      }
    }
}

// What `find_owners` knows partway through the rows.
spec fn notes_only_holders(
  rows: [Row],
  labels: [Size],
  owners: Map<Text, Size>,
  disputed: Set<Text>,
  mailboxes: Set<Text>,
) -> Bool {
  every key, first in owners {
    mailboxes.has(key) and is_named_holder(rows, labels, key, first)
  }
    and every key in disputed {
      owners.get(key) is some(first) and any other in 0..rows.size {
        is_named_holder(rows, labels, key, other) and labels[other] != labels[first]
      }
    }
}

spec fn notes_rows_before(
  rows: [Row],
  labels: [Size],
  owners: Map<Text, Size>,
  disputed: Set<Text>,
  mailboxes: Set<Text>,
  end: Int,
) -> Bool {
  every row in 0..end {
    every key in mailboxes { is_noted(rows, labels, owners, disputed, key, row) }
  }
}

spec fn is_noted(
  rows: [Row],
  labels: [Size],
  owners: Map<Text, Size>,
  disputed: Set<Text>,
  key: Text,
  row: Int,
) -> Bool {
  if is_named_holder(rows, labels, key, row) {
    owners.get(key) is some(first) and (labels.get(first) == labels[row] or disputed.has(key))
  }
}
