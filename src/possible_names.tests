import server/scenarios { CommandResult, run_command, write_file }
import ./command {
  merge_exports, names_by_contact, no_name_column, printed, rows_by_contact, with_tool,
}
import ./helpers { are_merged, bob_row, family_mailbox }

table Heading | text: Str        | is_listed: Bool | says_name: Bool {
  attendee    | "Attendee"       | false           | false
  missing     | ""               | false           | false
  across_gap  | "Plan Amendment" | false           | false
  billing     | "Billing Name"   | false           | true
  shouted     | "USERNAME *"     | false           | true
  middle      | "Middle Name"    | true            | true
  title       | "Name Prefix"    | true            | true
  suffix      | "Suffix"         | true            | false
  email       | "Work Email"     | true            | false
  phone       | "Contact No"     | true            | false
}

table Content | text: Str          | could_be_a_name: Bool {
  two_words   | "Sue Ray"          | true
  one_word    | "Null"             | true
  chinese     | "王芳"             | true
  by_address  | "Sue (s@x.example" | true
  like_answer | "No Ray"           | true
  blank       | ""                 | false
  date        | "5 Jan 2027"       | false
  arabic_date | "٥ يناير"          | false
  placeholder | "N/A"              | false
  address     | "sue@work.example" | false
  punctuation | "--"               | false
  answer      | "fALSE"            | false
  tick        | "x"                | false
}

type OtherCells = List<(Heading, Content)> where it.size <= 3

fn check_sign_up(cells: OtherCells, has_name_column: Bool) {
  may_have_name = cells.any(((heading, content)) => {
    content.could_be_a_name and not heading.is_listed and (heading.says_name or not has_name_column)
  })

  var row = family_mailbox + cells.map(((heading, content)) => ("{heading.text}", "{content.text}"))
  if has_name_column { row.push(("Surname", "")) }
  expect are_merged(bob_row, row) == not may_have_name
}

test "a mailbox alone places a row just if no cell may be its name" (cells: OtherCells) {
  check_sign_up(cells, each(false, true))
}

test "each cell under each heading bars a sign-up just if it may be a name" {
  check_sign_up([(each(Heading.all), each(Content.all))], each(false, true))
}

test "a name under an unlisted heading keeps its row from being a sign-up" with scenarios {
  customers = "Name,Email\nBob Ray,rays@home.example\nAnn Lee,ann@lee.example\n"
  event = "Attendee,Email\nSue Ray,rays@home.example\nUnknown,ann@lee.example\n"
  with_tool(() => {
    expect merge_exports([("crm.csv", customers), ("event.csv", event)]) == CommandResult {
      ..printed("4 rows, 3 contacts, 1 pair"),
      stderr: no_name_column("event.csv"),
    }

    expect rows_by_contact("merged") == ["crm.csv:2", "crm.csv:3; event.csv:3", "event.csv:2"]
    expect names_by_contact("merged") == ["Bob Ray", "Ann Lee", ""]
  })
}

test "a Billing Name may be a name, but a city, a date or a yes isn't" with scenarios {
  customers = """
    Name,Billing Name,City,Email
    Bob Ray,,,rays@home.example
    ,Sue Ray,,rays@home.example
    Ann Lee,,,ann@lee.example
    ,,Leeds,ann@lee.example
    """
  news = "Email,Joined,Consent\nann@lee.example,5 Jan 2027,Yes\n"
  with_tool(() => {
    expect merge_exports([("crm.csv", customers), ("news.csv", news)]) == CommandResult {
      ..printed("5 rows, 3 contacts, 1 pair"),
      stderr: no_name_column("news.csv"),
    }

    expect rows_by_contact("merged")[2] == "crm.csv:4; crm.csv:5; news.csv:2"
  })
}

test "two display names make no sign-up, and a Mrs doesn't hide one" with scenarios {
  customers = """
    Name,Email
    Ann Lee,info@acme.example
    ,Bob Ray <info@acme.example>; Sue Ray <sue@work.example>
    Tom Fox,foxes@home.example
    Mrs,Eve Fox <foxes@home.example>
    """
  with_tool(() => {
    expect merge_exports([("crm.csv", customers)]) == printed("4 rows, 4 contacts, 2 pairs")
    expect names_by_contact("merged") == ["Ann Lee", "", "Tom Fox", "Mrs Eve Fox"]
  })
}

test "a Status may be a name, unless the export has a name column, even an empty one"
    with scenarios {
  with_tool(() => {
    expect merge_exports([
      ("crm.csv", "Name,Email\nAnn Lee,ann@lee.example\nBob Ray,bob@ray.example\n"),
      ("news.csv", "Email,Status\nann@lee.example,Subscribed\n"),
      ("club.csv", "Email,Status,Name\nbob@ray.example,Subscribed,\n"),
    ])
      == CommandResult {
        ..printed("4 rows, 3 contacts, 1 pair"),
        stderr: no_name_column("news.csv"),
      }

    expect rows_by_contact("merged") == ["crm.csv:2", "crm.csv:3; club.csv:2", "news.csv:2"]
  })
}

test "a row that may have a name goes along with a sign-up that it's marked the same as"
    with scenarios {
  with_tool(() => {
    write_file("crm.csv", "Name,Email\nBob Ray,bob@ray.example\n")
    write_file("event.csv", "Attendee,Email\nBobby Ray,bobby@work.example\n,bob@ray.example\n")
    write_file("marks.csv", "same,row_a,row_b\nyes,event.csv:2,event.csv:3\n")
    expect run_command("crm.csv event.csv --marks marks.csv --out merged") == CommandResult {
      ..printed("3 rows, 1 contact, 0 pairs"),
      stderr: no_name_column("event.csv"),
    }
  })
}
