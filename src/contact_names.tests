import server/scenarios
import ./command { merge_exports, names_by_contact, printed, saved_table, with_tool }
import ./comparing { Agreement }
import ./groups { People }
import ./helpers { rows_in, rows_in_all }
import ./merging

// Compares two rows of Acme Ltd, given the Contact Name and Contact Person of each.
fn with_contacts(a: Str, b: Str) -> Agreement {
  export = "First,Last,Contact Name,Contact Person\nAcme,Ltd,{a}\nAcme,Ltd,{b}"
  both = rows_in(export)
  expect both[0].compare_names(both[1]) == both[1].compare_names(both[0])
  both[0].compare_names(both[1])
}

test "Contact Names count only if they conflict" {
  expect with_contacts("-,Alan Lee", "-,Ann Lee") == :conflicting
  expect with_contacts("Ms Ann Lee", each("Bob Ray", "Mr A Lee", ",Bob Ray", "n/a,Bob Ray"))
    == :conflicting
  expect with_contacts("Ms Ann Lee", each("A. Lee", ",Ann Lee", "", "Unknown", "a@x.com")) == :same
}

test "beside a Contact Name, a Contact Person is compared only with another" {
  expect with_contacts("Accounts,Ann Lee", each("Accounts,Ann Lee", "Accounts,")) == :same
  expect with_contacts("Lee,Ann Lee", each("Lee,Bob Lee", ",Bob Lee")) == :conflicting
}

// `person` is who the cell has to mean, and is empty if it could be either.
table DrawnContact | text: Str    | person: Str {
  ann              | "Ann Lee"    | "ann"
  ann_reversed     | `"LEE, Ánn"` | "ann"
  alan             | "Alan Lee"   | "alan"
  initial          | "A. Lee"     | ""
  placeholder      | "n/a"        | ""
  blank            | ""           | ""
}

// Everyone has the same mailbox and number.
table ContactLayout | header: Str                              | line: Str {
  alone             | "Contact Name"                           | "<cell>"
  beside_firm       | "Contact Name,First,Last"                | "<cell>,Acme,Ltd"
  beside_initial    | "First,Last,Contact Person"              | "A,Lee,<cell>"
  after_placeholder | "Contact Name,Contact Person,First,Last" | "-,<cell>,Acme,Ltd"
  after_firm        | "Contact Name,Contact Person"            | "Acme Ltd,<cell>"
}

type ContactRows = List<(ContactLayout, DrawnContact)> where it.size <= 40

test "whatever names are chosen, no contact has two people as its Contact Name" (
  drawn: ContactRows,
) {
  exports = drawn.map(((layout, cell)) => {
    line = "{layout.line.replace("<cell>", cell.text)},info@acme.example,020 7946 0001"
    "{layout.header},Email,Phone\n{line}"
  })

  people = People { rows: rows_in_all(exports), marks: Set() }
  for members in merging.merge(people, 1000).contacts.members {
    meant = members.map(row => drawn[row].1.person)
    expect not (meant.has("ann") and meant.has("alan"))
  }
}

test "Contact Names tell two people apart, though a firm's name is chosen" with scenarios {
  books = """
    Contact {each("Name", "Person")},First Name,Last Name,Email
    Ann Lee,Acme,Ltd,info@acme.example
    Bob Ray,Acme,Ltd,info@acme.example
    "Lee, Ann",Acme,Ltd,info@acme.example
    """
  with_tool(() => {
    expect merge_exports([("books.csv", books)]) == printed("3 rows, 2 contacts, 1 pair")
    expect names_by_contact("merged") == ["Acme Ltd", "Acme Ltd"]
    expect saved_table("merged/review.csv")[1][8..11] == [
      "45",
      "the names conflict",
      "different names (Contact Names Ann Lee and Bob Ray); mailbox info@acme.example (on 3 rows)",
    ]
  })
}
