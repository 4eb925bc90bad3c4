import server/scenarios
import ./command { merge_exports, names_by_contact, printed, saved_lines, with_tool }
import ./helpers { Columns, are_merged, bob_row, export_of, family_mailbox, name_in, rows_in }

test "the whole name is the contact's, or else the leftmost" {
  expect name_in("Name,Contact {each("Name", "Person")}\nAcme Ltd,Ann Lee") == "Ann Lee"
  expect name_in("Name,Contact Name\nAcme Ltd,{each("", "n/a", "-", "a@x.com")}") == "Acme Ltd"
  expect name_in("Name,Full Name,Display Name\n,Ann Lee,Acme Ltd") == "Ann Lee"
  expect name_in("Title,Name,Contact Name\nMrs,Acme Ltd,Ann Lee") == "Mrs Ann Lee"
}

test "the leftmost filled column of a part counts" {
  expect name_in("Billing First Name,First Name\nAnn,Bob") == "Ann"
  expect name_in("Billing First Name,First Name\n,Cy") == "Cy"
}

table Owner | prefix: Str {
  nobody    | ""
  contact   | "CONTACT_"
  customer  | "Customer "
  client    | "Client"
  billing   | "Billing "
}

type Part = first | middle | surname
type Filling = name | blank | placeholder

data PartColumn { owner: Owner, part: Part, filling: Filling }
type PartColumns = List<PartColumn> where it.size <= 12

test "each part of a name is the contact's if that's filled, and otherwise the leftmost" (
  drawn: PartColumns,
) {
  columns = drawn + Part.all.map(part => PartColumn { owner: :nobody, part, filling: :name })
  var header = List<Text>(), cells = List<Text>(), best = Map<Part, Text>(), settled = Set<Part>()
  for index, PartColumn { owner, part, filling } in columns {
    header.push("{owner.prefix}{part.name}")
    cells.push(match filling {
      :name => "Word{index}"
      :blank => ""
      :placeholder => "n/a"
    })

    if filling is not :name or settled.has(part) { continue }
    if owner is :contact { settled.add(part) }
    if owner is :contact or not best.has(part) { best[part] = cells[index] }
  }

  expect name_in("{header.join(",")}\n{cells.join(",")}")
    == Part.all.map(part => best[part]).join(" ")
}

test "Null may be a family name, and N.A. initials" {
  expect name_in(each("First,Last\nAnn,Null", "First name,Name\nAnn,Null")) == "Ann Null"
  expect name_in("First,Last\nN.A.,Lee") == "N.A. Lee"
}

table Filler | text: Str {
  unknown    | "Unknown"
  not_given  | "n/a"
  null       | "NULL"
  dash       | "-"
  address    | "info@acme.example"
}

// A name column of a row, which is either filled in or has nothing to say.
data Slot { column: SlotColumn, is_filled: Bool, filler: Filler }

table SlotColumn | heading: Str   | text: Str {
  contact        | "Contact Name" | "Ann Lee"
  whole          | "Name"         | "Bob Ray"
  given          | "First Name"   | "Cy"
  middle         | "Middle Name"  | "Dee"
  family         | "Last Name"    | "Fox"
  suffix         | "Suffix"       | "Jr"
}

fn name_with(slots: [Slot], mailbox: Str, uses_fillers: Bool) -> Name {
  header = slots.map(slot => "{slot.column.heading},").join("")
  cells = slots.map(slot => {
    if slot.is_filled {
      "{slot.column.text},"
    } else if uses_fillers {
      "{slot.filler.text},"
    } else {
      ","
    }
  })

  rows_in("Title,{header}Email\nMs,{cells.join("")}{mailbox}")[0].name
}

test "a placeholder in any name column is as good as a blank" (slots: List<Slot>) {
  mailbox = each("info@acme.example", "Gil Hay <info@acme.example>")
  expect name_with(slots, mailbox, true) == name_with(slots, mailbox, false)
}

// Those with one `means` are the same name.
table Display | text: Str          | means: Str    | has_words: Bool {
  sue         | "Sue Ray"          | "sue ray"     | true
  shouted     | "SÜE RAY"          | "sue ray"     | true
  reversed    | "Ray, Dr Sue"      | "sue ray"     | true
  mrs         | "Mrs Sue Ray"      | "mrs sue ray" | true
  junior      | "Sue Ray Jr"       | "sue ray jr"  | true
  initial     | "S. Ray"           | "s ray"       | true
  al          | "Al"               | "al"          | true
  unknown     | "Unknown"          | ""            | false
  address     | "sue@work.example" | ""            | false
  mr_unknown  | "Mr Unknown"       | "mr"          | false
}

type Displays = List<Display> where it.size <= 4

// Name cells that have no words.
const nameless: List<Columns> = [
  [],
  [("Name", "n/a")],
  [("Name", "Dr")],
  [("First", "Dr"), ("Last", "")],
  [("First", "No"), ("Last", "Name")],
]

test "a row takes the one name that it displays, and is a sign-up only if it has none" (
  displays: Displays,
) {
  listed = displays.map(display => "\"{display.text}\" <{display.name}@x.example>")
  separator = each("; ", ", ")
  columns = each(nameless) + family_mailbox + [("Email 2", listed.join(separator))]
  row = rows_in(export_of(columns))[0]

  worded = displays.filter(display => display.has_words)
  meant = Set.of((if worded.is_empty() { displays } else { worded }).map(each => "{each.means}"))
  expect row.name == if meant.keys() is [only] { Name.parse(only) } else { Name {} }
  if row.has_name() { expect row.written_name.ends_with(worded[0].text) }
  expect are_merged(bob_row, columns) == (worded.is_empty() and meant.size <= 1)
}

test "a firm's name doesn't hide the given and family names beside it" with scenarios {
  books = """
    Name,First Name,Last Name,Email
    Acme Ltd,Ann,Lee,info@acme.example
    Acme Ltd,Bob,Ray,info@acme.example
    """
  with_tool(() => {
    expect merge_exports([("books.csv", books)]) == printed("2 rows, 2 contacts, 1 pair")
    expect names_by_contact("merged") == ["Ann Lee", "Bob Ray"]
    expect saved_lines("merged/values.csv").has("2|books.csv:3|name|Acme Ltd||")
  })
}

test "a firm's name doesn't hide the Contact Name beside it" with scenarios {
  books = """
    Name,Contact Name,Email
    Acme Ltd,Ann Lee,info@acme.example
    Acme Ltd,Bob Ray,info@acme.example
    """
  people = "Name,Email\nAnn Lee,info@acme.example\nBob Ray,info@acme.example\n"
  with_tool(() => {
    expect merge_exports([("books.csv", books), ("crm.csv", people)])
      == printed("4 rows, 2 contacts, 1 pair")
    expect names_by_contact("merged") == ["Ann Lee", "Bob Ray"]
  })
}

test "colleagues go by their own names, and not their payer's" with scenarios {
  books = """
    Billing First Name,Billing Last Name,Contact First Name,Contact Last Name,Email
    Pat,Fox,Ann,Lee,info@acme.example
    Pat,Fox,Bob,Ray,info@acme.example
    Pat,Fox,,,pat@fox.example
    Pat,Fox,,,pat@fox.example
    """
  with_tool(() => {
    expect merge_exports([("books.csv", books)]) == printed("4 rows, 3 contacts, 1 pair")
    expect names_by_contact("merged") == ["Ann Lee", "Bob Ray", "Pat Fox"]
  })
}

test "a placeholder isn't a name that two rows could share" with scenarios {
  row = "{each("Mr,Unknown,,", ",,Unknown,Unknown", ",,NULL,NULL", "Ms,-,,")},info@acme.example\n"
  with_tool(() => {
    expect merge_exports([("crm.csv", "Title,Name,First,Last,Email\n{row}{row}")])
      == printed("2 rows, 2 contacts, 1 pair")
  })
}

test "a placeholder doesn't hide the name that the row has elsewhere" with scenarios {
  calls = """
    Name,Full Name,Email,Phone
    n/a,Ann Lee,info@acme.example,020 7946 0001
    Unknown,,Bob Ray <info@acme.example>,020 7946 0001
    """
  with_tool(() => {
    expect merge_exports([("calls.csv", calls)]) == printed("2 rows, 2 contacts, 1 pair")
    expect names_by_contact("merged") == ["Ann Lee", "Bob Ray"]
  })
}

test "a database's NULL doesn't become part of a name" with scenarios {
  dump = "First,Middle,Last,Suffix,Email\nAnn,NULL,Lee,NULL,ann@lee.example"
  with_tool(() => {
    expect merge_exports([("a.csv", dump), ("b.csv", "Name,Email\nAnn Lee,ann@lee.example")])
      == printed("2 rows, 1 contact, 0 pairs")
    expect names_by_contact("merged") == ["Ann Lee"]
  })
}

test "display names are compared as names, and Unknown is passed over" with scenarios {
  customers = """
    Name,Email
    Bob Ray,rays@home.example
    ,Sue Ray <rays@home.example>; SUE RAY <sue@work.example>
    ,Unknown <rays@home.example>; Al Ray <al@work.example>
    Sue Ray,sue@work.example
    Al Ray,al@work.example
    """
  with_tool(() => {
    expect merge_exports([("crm.csv", customers)]) == printed("5 rows, 3 contacts, 3 pairs")
    expect names_by_contact("merged") == ["Bob Ray", "Sue Ray", "Al Ray"]
  })
}
