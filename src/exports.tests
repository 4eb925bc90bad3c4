import server/scenarios { CommandResult, run_command, write_file }
import ./command {
  merge_exports, names_by_contact, no_name_column, printed, saved_lines, saved_table, with_tool,
}

fn field_of(heading: Str) -> Field { field_for(heading, 0) }

test "columns are found by their usual headings" {
  expect field_of(each("Name", "full_name", "Display Name", "Contact Person", "Client Name"))
    == :name
  expect field_of(each("Email", "E-mail Address", "E-mail 2 - Value", "workEmail")) == :email
  expect field_of(each("Phone", "Tel.", "Mobile Phone", "phone2", "Phone (home)")) == :phone
  expect field_of(each("Contact Number", "contact_no", "Contact No. 2", "Work Contact No"))
    == :phone
}

test "a column with an unlisted heading is carried along, and isn't evidence" {
  expect field_of("Email opt-in") == :other("email_opt_in")
  expect field_of("Assistant's Phone") == :other("assistant's_phone")
  expect field_of("Company Name") == :other("company_name")
  expect field_of("Home Address") == :other("home_address")
  expect field_of(each("Customer Number", "Contact Notes", "Emergency Contact No")) is :other(_)
  expect field_of("") == :other("column_1")
}

test "every row becomes a record, even an empty one" {
  expect parse("crm.csv", "name,email,City\nAnn,,Oslo\n,,\n").records == [
    Record {
      source: "crm.csv:2",
      check: "k13b2d0beb7f5",  // Review files keep these, so no release may change them.
      name_cells: [NameCell { part: :full, heading: "name", text: "Ann" }],
      cells: [Cell { field: :name, text: "Ann" }, Cell { field: :other("city"), text: "Oslo" }],
    },
    Record { source: "crm.csv:3", check: "kef46db3751d8", name_cells: [], cells: [] },
  ]
}

test "a file with nothing to match on is refused" {
  expect parse("x.csv", "Ann,ann@x.com\nBob,bob@x.com\n") fails InvalidFile {
    message: "its header has no name, email or phone column",
  }
}

test "a given, middle or family name's heading may have an owner in front" {
  owner = each("", "Contact ", "customer_", "Client", "Billing ")
  export = parse("x", "{owner}First Name,{owner}Middle Name,{owner}Surname\nAnn,B,Lee")
  expect export.records[0].name_cells.map(cell => (cell.part, cell.text))
    == [(:given, "Ann"), (:middle, "B"), (:family, "Lee")]
}

test "any space or hyphen may come between a heading's words" {
  spaces = range_of_chars(0, 0x3000).filter(char => char.is_space())
  gap = each(spaces + range_of_chars(0x2010, 0x2015))
  expect find_name_columns(["First{gap}Name"])
    == [NameColumn { index: 0, part: :given, heading: "firstname" }]
  expect field_of("E{gap}mail") == :email
  expect field_of("Post{gap}code") == :other("post_code")
}

fn range_of_chars(first: u32, last: u32) -> List<Char> {
  var chars = List<Char>()
  for code in first..=last {
    chars.push(Char.of(code) else panic("the range has no surrogates"))
  }

  chars
}

fn fields_under(header: Str) -> List<Field> {
  parse("x", "{header}\n1,2,3").records[0].cells.map(cell => cell.field)
}

test "a bare Contact, Customer or Client is the name only if there's no other" {
  expect fields_under("Client,Customer,Contact") == [:other("client"), :other("customer"), :name]
  expect fields_under("Client,Customer,Middle") == [:other("client"), :name, :other("middle")]
  expect fields_under("Contact,Client,{each("Name", "First", "Billing Last Name")}")[..2]
    == [:other("contact"), :other("client")]
}

test "only a whole, given or family name is a name column" {
  expect parse("x", each("Name", "Contact Person", "First", "Surname", "Client")).has_name_column
  other = each("Title", "Middle Name", "Suffix", "Billing Name", "Contact Title", "Customer No")
  expect not parse("x", "Email,{other}").has_name_column
}

type Qualifier = no | direct | work | contact | address
type Channel = email | mail | phone | mobile | contact_no
type Qualifiers = List<Qualifier> where it.size <= 2

const answers: List<Text> = ["yes", "no", "y", "n", "true", "false", "x", "1", "0"]

test "under any mailbox or phone heading, an answer says which question it's to" (
  before: Qualifiers,
  channel: Channel,
  is_capital: [Bool; 5],
) {
  heading = (before.map(word => word.name) + [channel.name]).join("_")
  var answer = ""
  for at, letter in each(answers).bytes {
    answer.push(if is_capital[at] { letter.upper_ascii() } else { letter })
  }

  records =
    parse("x", "Name,{heading.upper_ascii()}\n, {answer} \n,{answer}.\n,{answer};no").records
  expect records[0].cells == [Cell { field: :other(heading), text: answer }]
  expect records[1..].all(record => record.cells[0].field is :email | :phone)
}

test "an opt-out keeps its own heading, in both outputs" with scenarios {
  customers = """
    Name,Email,Direct Mail,No Email
    Ann Lee,ann@x.example,Yes,
    Bob Ray,bob@x.example,,Yes
    """
  with_tool(() => {
    expect merge_exports([("crm.csv", customers)]) == printed("2 rows, 2 contacts, 0 pairs")
    expect saved_table("merged/contacts.csv").map(line => [6, 12, 14].map(at => line[at]).join("|"))
      == ["email_2|direct_mail|no_email", "|Yes|", "||Yes"]
    expect saved_lines("merged/values.csv").filter(line => line.contains("Yes"))
      == ["1|crm.csv:2|direct_mail|Yes||", "2|crm.csv:3|no_email|Yes||"]
  })
}

test "an answer under Email is carried along, and still counts in its row's check" with scenarios {
  with_tool(() => {
    write_file("crm.csv", "Name,Email\nAnn Lee,No\nAnn Lee,ann@x.example\n")
    write_file("marks.csv", "same,row_a,row_b,check_a\nyes,crm.csv:2,crm.csv:3,ke8df71f85cda\n")
    expect run_command("crm.csv --marks marks.csv --out merged")
      == printed("2 rows, 1 contact, 0 pairs")
    expect saved_table("merged/contacts.csv").map(line => [4, 6, 12].map(at => line[at]).join("|"))
      == ["email|email_2|export_email", "ann@x.example||No"]
  })
}

test "an answer isn't an unreadable value, but other text is" with scenarios {
  customers = """
    Name,Email,Direct Mail,No Email,No Phone,Phone
    Ann Lee,ann@x.example,Yes,,n,ask
    Bob Ray,bob@x.example,,TRUE,1,
    """
  with_tool(() => {
    expect merge_exports([("crm.csv", customers)])
      == CommandResult { stdout: "2 rows, 2 contacts, 0 pairs to review, 1 unreadable value\n" }
  })
}

test "colleagues are told apart by a bare Contact or Customer column" with scenarios {
  calls = """
    {each("Contact", "Customer")},Email,Phone
    Ann Lee,info@acme.example,020 7946 0001
    Bob Ray,info@acme.example,020 7946 0001
    """
  with_tool(() => {
    expect merge_exports([("calls.csv", calls)]) == printed("2 rows, 2 contacts, 1 pair")
    expect names_by_contact("merged") == ["Ann Lee", "Bob Ray"]
  })
}

test "a household is told apart by Contact First Name, or by First name and Name" with scenarios {
  lees = "Ann,Lee,lees@home.example\nBob,Lee,lees@home.example\n"
  with_tool(() => {
    expect merge_exports([
      ("fair.csv", "Contact First Name,Contact Last Name,Email\n{lees}"),
      ("shop.csv", "First name,Name,Email\n{lees}"),
    ]) == printed("4 rows, 2 contacts, 1 pair")
    expect names_by_contact("merged") == ["Ann Lee", "Bob Lee"]
  })
}

test "a heading that's wrapped onto two lines is still read" with scenarios {
  lees = """
    Email,Surname,"First
    Name"
    lees@home.example,Lee,Ann
    lees@home.example,Lee,Bob
    """
  with_tool(() => {
    expect merge_exports([("crm.csv", lees)]) == printed("2 rows, 2 contacts, 1 pair")
  })
}

test "Contact Number and Contact No are phone columns" with scenarios {
  with_tool(() => {
    expect merge_exports([
      ("calls.csv", "Name,Contact Number\nAnn Lee,020 7946 0001\n"),
      ("fair.csv", "Name,Contact No.\nAnn Lee,02079460001\n"),
    ]) == printed("2 rows, 1 contact, 0 pairs")
  })
}

test "an export with no name column is reported, and still merged" with scenarios {
  event = "Attendee,Email\nAnn Lee,ann@lee.example\nBob Ray,bob@ray.example\n"
  with_tool(() => {
    expect merge_exports([("event.csv", event)]) == CommandResult {
      ..printed("2 rows, 2 contacts, 0 pairs"),
      stderr: no_name_column("event.csv"),
    }
  })
}

type HeadingWord =
  | name
  | contact
  | customer
  | client
  | billing
  | person
  | first
  | middle
  | last
  | title
  | suffix
  | attendee

type Heading = List<HeadingWord> where it.size <= 3

test "under any heading, names are compared or the run says they aren't" (heading: Heading)
    with scenarios {
  export = """
    {heading.map(word => word.name).join(" ")},Email,Phone
    Ann Lee,info@acme.example,020 7946 0001
    Bob Ray,info@acme.example,020 7946 0001
    """
  with_tool(() => {
    run = merge_exports([("x.csv", export)])
    is_compared = names_by_contact("merged") == ["Ann Lee", "Bob Ray"]
    expect run.exit_code == 0
    expect run.stderr == if is_compared { "" } else { no_name_column("x.csv") }
  })
}

test "each export with no name column gets one line, even if it has no rows" with scenarios {
  with_tool(() => {
    run = merge_exports([("a.csv", "Email"), ("b.csv", "Name\nAnn"), ("c.csv", "Phone,City\n,\n,")])
    expect run.stderr == no_name_column("a.csv") + no_name_column("c.csv")
  })
}
