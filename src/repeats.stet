// Finds the rows on which an export, such as an order list, repeats one customer.
import ./contact_names
import ./groups
import ./names { Name }
import ./rows { Row }

// All that repeats have to have in common. The mailboxes and phones are sorted.
data Customer {
  export: Text,
  name: Name,
  contact_names: List<Name>,
  mailboxes: List<Text>,
  phones: List<Text>,
}

fn Customer.of(row: Row) -> Customer {
  Customer {
    export: row.export_label(),
    name: row.name,
    contact_names: contact_names.as_compared(row.contact_names),
    mailboxes: row.mailboxes.sorted(),
    phones: row.phones.sorted(),
  }
}

// Returns each set of repeats in the exports with these labels, in the order of their first rows.
pub fn find(rows: [Row], exports: [Text]) -> List<List<Size>> {
  claim every set in result { groups.are_tied_to_first(rows, set) }

  var sets = Map<Customer, List<Size>>()
  for index, row in rows {
    invariant every customer, set in sets {
      every member in set { member < rows.size and is_row_of(rows[member], customer) }
    }

    if exports.has(row.export_label()) and identifies_a_customer(row) {
      sets.get_or_insert(Customer.of(row), []).push(index)
    }
  }

  sets.values().filter(set => set.size > 1)
}

spec fn is_row_of(row: Row, customer: Customer) -> Bool {
  identifies_a_customer(row)
    and row.name == customer.name
    and is_permutation(row.mailboxes, customer.mailboxes)
    and is_permutation(row.phones, customer.phones)
}

fn identifies_a_customer(row: Row) -> Bool {
  has_name = not row.name.words.is_empty() and not row.name.is_one_word()
  Int(has_name) + Int(not row.mailboxes.is_empty()) + Int(not row.phones.is_empty()) >= 2
}
