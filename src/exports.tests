fn field_of(heading: Str) -> Field { field_for(heading, 0) }

test "columns are found by their usual headings" {
  expect field_of(each("Name", "full_name", "Display Name", "Contact Person", "Client Name"))
    == :name
  expect field_of(each("Email", "E-mail Address", "E-mail 2 - Value", "workEmail")) == :email
  expect field_of(each("Phone", "Tel.", "Mobile Phone", "phone2", "Phone (home)")) == :phone
  expect field_of(each("Contact Number", "contact_no", "Contact No. 2", "Work Contact No"))
    == :phone
}

test "other columns are carried along, and aren't evidence" {
  expect field_of("Email opt-in") == :other("email_opt_in")
  expect field_of("Assistant's Phone") == :other("assistant's_phone")
  expect field_of("Company Name") == :other("company_name")
  expect field_of("Home Address") == :other("home_address")
  expect field_of(each("Customer Number", "Contact Notes", "Emergency Contact No")) is :other(_)
  expect field_of("") == :other("column_1")
}

test "every row becomes a record, even an empty one" {
  expect parse("crm.csv", "name,email,City\nAnn,,Oslo\n,,\n").records == [
    Record {
      source: "crm.csv:2",
      check: "k13b2d0beb7f5",  // Review files keep these, so no release may change them.
      name_cells: [NameCell { part: :full, text: "Ann" }],
      contact_cells: [],
      former_name: "Ann",
      unread_cells: [],
      cells: [Cell { field: :name, text: "Ann" }, Cell { field: :other("city"), text: "Oslo" }],
    },
    Record {
      source: "crm.csv:3",
      check: "kef46db3751d8",
      name_cells: [],
      contact_cells: [],
      former_name: "",
      unread_cells: [],
      cells: [],
    },
  ]
}

test "a file with nothing to match on is refused" {
  expect parse("x.csv", "Ann,ann@x.com\nBob,bob@x.com\n") fails InvalidFile {
    message: "its header has no name, email or phone column",
  }
}

test "a given, middle or family name's heading may have an owner in front" {
  owner = each("", "Contact ", "customer_", "Client", "Billing ")
  export = parse("x", "{owner}First Name,{owner}Middle Name,{owner}Surname\nAnn,B,Lee")
  expect export.records[0].name_cells.map(cell => (cell.part, cell.text))
    == [(:given, "Ann"), (:middle, "B"), (:family, "Lee")]
}

test "any space or hyphen may come between a heading's words" {
  spaces = range_of_chars(0, 0x3000).filter(char => char.is_space())
  gap = each(spaces + range_of_chars(0x2010, 0x2015))
  expect find_name_columns(["First{gap}Name"], name_part) == [NameColumn { index: 0, part: :given }]
  expect field_of("E{gap}mail") == :email
  expect field_of("Post{gap}code") == :other("post_code")
}

fn range_of_chars(first: u32, last: u32) -> List<Char> {
  var chars = List<Char>()
  for code in first..=last {
    chars.push(Char.of(code) else panic("the range has no surrogates"))
  }

  chars
}

fn fields_under(header: Str) -> List<Field> {
  parse("x", "{header}\n1,2,3").records[0].cells.map(cell => cell.field)
}

test "a bare Contact, Customer or Client is the name only if there's no other" {
  expect fields_under("Client,Customer,Contact") == [:other("client"), :other("customer"), :name]
  expect fields_under("Client,Customer,Middle") == [:other("client"), :name, :other("middle")]
  expect fields_under("Contact,Client,{each("Name", "First", "Billing Last Name")}")[..2]
    == [:other("contact"), :other("client")]
}

test "only a whole, given or family name is a name column" {
  expect parse("x", each("Name", "Contact Person", "First", "Surname", "Client")).has_name_column
  other = each("Title", "Middle Name", "Suffix", "Billing Name", "Contact Title", "Customer No")
  expect not parse("x", "Email,{other}").has_name_column
}

type Qualifier = no | direct | work | contact | address
type Channel = email | mail | phone | mobile | contact_no
type Qualifiers = List<Qualifier> where it.size <= 2

const answers: List<Text> = ["yes", "no", "y", "n", "true", "false", "x", "1", "0"]

test "under any mailbox or phone heading, an answer says which question it's to" (
  before: Qualifiers,
  channel: Channel,
  is_capital: [Bool; 5],
) {
  heading = (before.map(word => word.name) + [channel.name]).join("_")
  var answer = ""
  for at, letter in each(answers).bytes {
    answer.push(if is_capital[at] { letter.upper_ascii() } else { letter })
  }

  records =
    parse("x", "Name,{heading.upper_ascii()}\n, {answer} \n,{answer}.\n,{answer};no").records
  expect records[0].cells == [Cell { field: :other(heading), text: answer }]
  expect records[1..].all(record => record.cells[0].field is :email | :phone)
}
