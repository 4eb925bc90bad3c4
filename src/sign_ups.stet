// Puts each sign-up with the customer that its mailbox belongs to.
import ./groups { Groups }
import ./partition { Partition }
import ./rows { Row }

part sign_ups_terms

// The owners are found first, so that placing one sign-up can't give another's mailbox an owner.
pub fn place(edit joined: Groups) {
  spec before = (old joined).partition.group_of
  claim identical(joined.people, (old joined).people)
  claim only_places_sign_ups(joined.people.rows, before, joined.partition.group_of)
  claim if not joined.people.rows.any(row => row.is_sign_up()) {
    joined.partition.group_of == before
  }

  rows = joined.people.rows
  var mailboxes = Set<Text>()
  for row in rows {
    if row.is_sign_up() { mailboxes.extend(row.mailboxes) }
  }

  owners = find_owners(joined.partition, mailboxes)
  for index, row in rows {
    invariant only_places_sign_ups(rows, before, joined.partition.group_of)

    if not row.is_sign_up() { continue }
    for key in row.mailboxes {
      invariant only_places_sign_ups(rows, before, joined.partition.group_of)

      if owners.get(key) is some(owner) { joined.place(index, owner) }
    }
  }
}

// For each of these mailboxes that just one group with a name has, a row there that has it.
fn find_owners(partition: Partition, mailboxes: Set<Text>) -> Map<Text, Size> {
  spec rows = partition.rows
  spec labels = partition.group_of
  claim every key, owner in result { belongs_to(rows, labels, key, owner) }
  claim every key in mailboxes {
    every owner in 0..partition.rows.size {
      if belongs_to(rows, labels, key, owner) { result.has(key) }
    }
  }

  var owners = Map<Text, Size>(), disputed = Set<Text>()
  for index, row in partition.rows {
    invariant notes_only_holders(rows, labels, owners, disputed, mailboxes)
    invariant notes_rows_before(rows, labels, owners, disputed, mailboxes, index)

    for at, key in row.mailboxes {
      invariant notes_only_holders(rows, labels, owners, disputed, mailboxes)
      invariant notes_rows_before(rows, labels, owners, disputed, mailboxes, index)
      invariant every done in row.mailboxes[..at] {
        if mailboxes.has(done) { is_noted(rows, labels, owners, disputed, done, index) }
      }

      if not mailboxes.has(key) or not partition.is_with_a_name(index) { continue }
      first = owners.get_or_insert(key, index)
      if not partition.are_together(first, index) { disputed.add(key) }
    }
  }

  owners.retain((key, _) => not disputed.has(key))
  owners
}
