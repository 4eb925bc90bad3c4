// Puts each sign-up with the customer that its mailbox belongs to.
import ./groups { Groups }
import ./partition { Partition }

// The owners are found first, so that placing one sign-up can't give another's mailbox an owner.
pub fn place(edit joined: Groups) {
  rows = joined.people.rows
  var mailboxes = Set<Text>()
  for row in rows {
    if row.is_sign_up() { mailboxes.extend(row.mailboxes) }
  }

  owners = find_owners(joined.partition, mailboxes)
  for index, row in rows {
    if not row.is_sign_up() { continue }
    for key in row.mailboxes {
      if owners.get(key) is some(owner) { joined.place(index, owner) }
    }
  }
}

// For each of these mailboxes that just one group with a name has, a row there that has it.
fn find_owners(partition: Partition, mailboxes: Set<Text>) -> Map<Text, Size> {
  var owners = Map<Text, Size>(), disputed = Set<Text>()
  for index, row in partition.rows {
    for key in row.mailboxes {
      if not mailboxes.has(key) or not partition.is_with_a_name(index) { continue }
      first = owners.get_or_insert(key, index)
      if not partition.are_together(first, index) { disputed.add(key) }
    }
  }

  owners.retain((key, _) => not disputed.has(key))
  owners
}
