// Numbers the output contacts, in the order of their first rows.

pub type Contacts {
  pub readonly members: List<List<Size>> = [],  // Each contact's rows, in input order.
  pub readonly contact_of: List<Size> = [],     // Each row's contact.
}

// Makes a contact of each group, given the group of each row.
pub fn Contacts.of(group_of: [Size]) -> Contacts {
  var contacts = Contacts {}, numbers = Map<Size, Size>()
  for group in group_of {
    if not numbers.has(group) { numbers[group] = contacts.members.size }
    contacts.add_row(numbers.get(group) else panic("every group has a number"))
  }

  contacts
}

// Adds the next row to a contact, or to a new one if `contact` is the next number.
fn Contacts.add_row(edit self, contact: Size) {
  row = @contact_of.size
  if contact == @members.size { @members.push([row]) } else { @members[contact].push(row) }
  @contact_of.push(contact)
}

expect Contacts.of([3, 1, 3, 3, 4])
  == Contacts { members: [[0, 2, 3], [1], [4]], contact_of: [0, 1, 0, 0, 2] }
