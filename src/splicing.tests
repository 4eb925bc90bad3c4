import csv
import server/scenarios
import ./command { merge_exports, names_by_contact, printed, with_tool }
import ./helpers { name_in, rows_in }

test "a middle name goes into a whole name, which otherwise stays as it's written" {
  (whole, name) = each(
    ("Dr José Lee, Ph.D.", "Dr José Adam Lee, Ph.D."),
    ("LEE,JOSE, Jr", "LEE,JOSE Adam, Jr"),
    ("Lee, Jose (Mr)", "Lee, Jose Adam (Mr)"),
    ("<j.jose@x.com> Jose Lee", "<j.jose@x.com> Jose Adam Lee"),
    ("Jose.Lee", "Jose. Adam Lee"),
  )
  (given, family) = (each("José", ""), each("Lee", ""))
  expect name_in("Name,First,Middle,Last\n\"{whole}\",{given},Adam,{family}") == name
}

test "a middle name follows the given name, though the family name is spelled the same" {
  expect name_in("Name,Middle\n\"Lee, Lee\",Adam") == "Lee, Lee Adam"
}

test "a name that has a middle name gets no other" {
  (whole, middle) = each(("Ann B. Lee", "Beth"), ("Ann Beth Lee", "B."), ("Ann Q Lee", "Beth"))
  (given, family) = (each("Ann", ""), each("Lee", ""))
  expect name_in("Name,First,Middle,Last\n{whole},{given},{middle},{family}") == whole
  expect name_in(
    "Name,First,Middle,Last\nAnn Jo Lee,{each("Ann,Beth,Lee", "Ann Jo,Jo,Lee", ",Beth,")}"
  ) == "Ann Jo Lee"
}

test "a middle name doesn't make a whole name of one word" {
  expect name_in("Name,Middle,Surname\n{each("Lee,B,Lee", "Lee,B,")}") == "Lee"
}

test "any cells can stand beside a middle name" (cells: [Text; 5]) {
  var export = csv.Writer.for_programs(',')
  export.write_row(["Name", "First", "Middle", "Last", "Suffix"])
  export.write_row(cells)
  _ = name_in(export.take_text())
}

// The cells that exports have beside a Middle Name column.
table BesideMiddle   | header: Str               | line: Str {
  parts              | "Title,First,Last,Suffix" | "<title>,<given>,<family>,<jr>"
  whole_and_parts    | "Name,First,Last"         | "<title> <given> <family> <jr>,<given>,<family>"
  reversed_and_parts | "Name,First,Last"         | `"<family> <jr>,<title> <given>",<given>,<family>`
  full_and_parts     | "Name,First,Last"         | "<title> <given> <middle> <family> <jr>,<given>,<family>"
  nickname_and_parts | "Name,First,Last"         | "<title> Bo <family> <jr>,<given>,<family>"
  family_as_name     | "First,Name"              | "<title> <given>,<family> <jr>"
  rest_as_name       | "First,Name"              | "<title> <given>,<middle> <family> <jr>"
  given_and_whole    | "First,Name"              | "<given>,<title> <given> <family> <jr>"
  given_and_full     | "First,Name"              | "<given>,<title> <given> <middle> <family> <jr>"
  given_as_name      | "Name,Surname"            | "<title> <given>,<family> <jr>"
  forenames_as_name  | "Name,Surname"            | "<title> <given> <middle>,<family> <jr>"
  contact_and_family | "Contact Name,Surname"    | `"<family>, <title> <given>, <jr>",<family>`
  full_and_family    | "Name,Surname"            | "<title> <given> <middle> <family> <jr>,<family>"
}

test "whatever is beside a middle name, the name has it once, in the middle" {
  beside = each(BesideMiddle.all)
  (title, generation) = each(("", ""), ("Mr", "Jr"))
  (given, family) = each(("John", "Smith"), ("Mary Ann", "van Dyke"))
  middle = each("Adam", "B", "Cy Dee")
  line = beside.line
    .replace("<title>", title)
    .replace("<given>", given)
    .replace("<middle>", middle)
    .replace("<family>", family)
    .replace("<jr>", generation)
  expect rows_in("Middle Name,{beside.header}\n{middle},{line}")[0].name
    == Name.parse("{title} {given} {middle} {family} {generation}".lower_ascii())
}

test "a middle name counts beside a whole name" with scenarios {
  rays = """
    Name,First Name,Middle Name,Last Name,Email
    Tom Ray,Tom,Adam,Ray,rays@home.example
    Tom Ray,Tom,Brian,Ray,rays@home.example
    """
  header = each("First name,Middle name,Name", "Name,Middle Name,Surname")
  fair = "{header},Email\nTom,Brian,Ray,rays@home.example"
  with_tool(() => {
    expect merge_exports([("crm.csv", rays), ("fair.csv", fair)])
      == printed("3 rows, 2 contacts, 1 pair")
    expect names_by_contact("merged") == ["Tom Adam Ray", "Tom Brian Ray"]
  })
}
