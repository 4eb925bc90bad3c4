// Numbers the output contacts, in the order of their first rows.

pub type Contacts {
  pub readonly members: List<List<Size>> = [],  // Each contact's rows, in input order.
  pub readonly contact_of: List<Size> = [],     // Each row's contact.
}
  // Every row is listed exactly once in its own contact, and in no other.
  claim every row, contact in @contact_of {
    contact < @members.size and @members[contact].count(member => member == row) == 1
  }
  claim every contact, listed in @members {
    every row in listed { row < @contact_of.size and @contact_of[row] == contact }
  }
  claim every listed in @members { not listed.is_empty() }

// Makes a contact of each group, given the group of each row.
pub fn Contacts.of(group_of: [Size]) -> Contacts {
  claim result.contact_of.size == group_of.size
  claim every a in 0..group_of.size {
    every b in 0..group_of.size {
      (result.contact_of[a] == result.contact_of[b]) == (group_of[a] == group_of[b])
    }
  }

  var contacts = Contacts {}, numbers = Map<Size, Size>()
  for row, group in group_of {
    invariant contacts.contact_of.size == row
    invariant every done in 0..row { numbers.get(group_of[done]) == contacts.contact_of[done] }
    invariant every _, number in numbers { number < contacts.members.size }
    invariant every a, number_a in numbers {
      every b, number_b in numbers {
        if number_a == number_b { a == b }
      }
    }

    if not numbers.has(group) { numbers[group] = contacts.members.size }
    contacts.add_row(numbers.get(group) else panic("every group has a number"))
  }

  contacts
}

// Adds the next row to a contact, or to a new one if `contact` is the next number.
fn Contacts.add_row(edit self, contact: Size) {
  require contact <= @members.size

  row = @contact_of.size
  if contact == @members.size { @members.push([row]) } else { @members[contact].push(row) }
  @contact_of.push(contact)
}

expect Contacts.of([3, 1, 3, 3, 4])
  == Contacts { members: [[0, 2, 3], [1], [4]], contact_of: [0, 1, 0, 0, 2] }
