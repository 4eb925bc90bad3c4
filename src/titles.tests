import server/scenarios
import ./command { merge_exports, names_by_contact, printed, rows_by_contact, with_tool }
import ./helpers { Columns, are_merged, family_mailbox, name_in, rows_in }

test "a title or a generation in another cell is shown with the name, once" {
  (line, name) = each(
    ("Dr,,,Jr.,Pat Lee <a@x.com>", "Dr Pat Lee Jr."),
    (",,DR UNKNOWN,\"III, PhD\",Pat Lee <a@x.com>", "Dr Pat Lee III"),
    ("Mr,,Mr,Jr,Mr Pat Lee Jr <a@x.com>", "Mr Pat Lee Jr"),
    ("Dr,,D.R. Lee,,", "Dr D.R. Lee"),
    (",,JR Lee,Jr,", "JR Lee Jr"),
    (",,Lee,II,", "Lee II"),
    ("Mrs,,Mr & Mrs Lee,,", "Mr & Mrs Lee"),
    (",{each("Mrs", "Mrs Unknown")},Sue Ray,,", "Mrs Sue Ray"),
  )
  expect name_in("Title,Contact Name,Name,Suffix,Email\n{line}") == name
  expect name_in("Title,Salutation,Name\nDr,Mrs,Sue Ray") == "Mrs Dr Sue Ray"
}

test "a title or a generation alone is no name, and changes nothing that's shown" {
  (line, name) = each(
    ("Mr,,Jr,a@x.com", ""),
    ("Sir,-,,a@x.com", "Sir -"),
    (",Mrs,Jr,a@x.com", "Mrs Jr"),
    ("Mr,,Jr,Unknown <a@x.com>", "Unknown"),
  )
  row = rows_in("Title,Name,Suffix,Email\n{line}")[0]
  expect row.written_name == name and row.is_sign_up()
}

test "a whole name that gives way lends the title and generation that its parts lack" {
  (line, name) = each(
    (",MRS. J. SMITH,Jane,Smith,", "Mrs Jane Smith"),
    (`Prof,"Smith, Sir J., III",John,Smith,PhD`, "Prof Sir John Smith III PhD"),
    (`,"Dame, Ms A.",Ann,Dame,`, "Ms Ann Dame"),
    (",Mr J. Null Jr,John,Null,", "Mr John Null Jr"),
    ("Mrs,Mr J. Smith,Jane,Smith,", "Mrs Jane Smith"),
    (",Mr J. Smith,Mrs Jane,Smith,", "Mrs Jane Smith"),
    (",Mr J. Smith Sr,John,Smith,Jr", "Mr John Smith Jr"),
    (",Dr J. Smith PhD,John,Smith,", "John Smith"),
  )
  expect name_in("Title,Name,First,Last,Suffix\n{line}") == name
}

test "a firm or a couple lends no title" {
  family = each("Lee", "Null")
  whole = each("Mr Kipling Ltd", "Mr {family} Ltd II", "Mr & Mrs {family}")
  expect name_in("Name,First,Last\n{whole},Ann,{family}") == "Ann {family}"
}

// The ways that exports arrange a title, a given name, a family name and a generation.
table Arrangement          | header: Str               | line: Str {
  in_order                 | "Name"                    | "<title> <given> <family> <jr>"
  family_first             | "Name"                    | `"<family>, <title> <given> <jr>"`
  all_before_comma         | "Name"                    | `"<title> <family> <jr>, <given>"`
  title_after_given        | "Name"                    | `"<family> <jr>, <given> (<title>)"`
  commas_throughout        | "Name"                    | `"<family>, <given>, <title>, <jr>"`
  columns_and_family_first | "Title,Name,Suffix"       | `<title>,"<family>, <given>",<jr>`
  generation_in_given_name | "Title,First,Last"        | "<title>,<given> <jr>,<family>"
  title_in_family_name     | "First name,Name"         | "<given>,<title> <family> <jr>"
  title_twice              | "Title,First,Last,Suffix" | "<title>,<title> <given>,<family>,<jr>"
  nickname_and_parts       | "Name,First,Last"         | "<title> Bo <family> <jr>,<given>,<family>"
  reversed_and_parts       | "Name,First,Last"         | `"<family> <jr>, <title> Bo",<given>,<family>`
  contact_and_parts        | "Contact Name,First,Last" | "<title> <family>,<given>,<family> <jr>"
  nickname_and_title       | "Title,Name,First,Last"   | "<title>,Bo <family> <jr>,<given>,<family>"
}

test "a title and a generation mean the same in every arrangement" {
  arrangement = each(Arrangement.all)
  (title, gender): (Str, names.Gender?) =
    each(("Mr", :male), ("Mrs.", :female), ("Ms", :female), ("Dr", none), ("", none))
  generation = each("Jr", "II", "")
  (given, family) = each(("J", "Smith"), ("Mary Ann", "van Dame"))
  line = arrangement.line
    .replace("<title>", title)
    .replace("<given>", given)
    .replace("<family>", family)
    .replace("<jr>", generation)
  name = rows_in("{arrangement.header}\n{line}")[0].name
  expect name.key() == "{given} {family}".lower_ascii()
  expect name.gender == gender and (name.generation else "") == generation.lower_ascii()
}

// Where a row has its name, if it has one.
type NamePlace = whole | parts | display | display_beside_unknown | nowhere | unknown

// Some of these spell a title or a generation.
table Person | given: Str | family: Str {
  plain      | "Pat"      | "Lee"
  mr         | "M.R."     | "Lee"
  ms         | "M.S."     | "Lee"
  jr         | "J.R."     | "Lee"
  sr         | "SR"       | "Lee"
  dame       | "Pat"      | "Dame"
  one_word   | ""         | "Lee"
}

fn NamePlace.columns(self, person: Person) -> Columns {
  name = "{person.given} {person.family}"
  display: Columns = [("Email", "\"{name}\" <rays@home.example>")]
  match self {
    :whole => [("Name", name)] + family_mailbox
    :parts => [("First", "{person.given}"), ("Last", "{person.family}")] + family_mailbox
    :display => display
    :display_beside_unknown => [("Name", "Unknown")] + display
    :nowhere => family_mailbox
    :unknown => [("Name", "Unknown")] + family_mailbox
  }
}

table TitleCell | heading: Str   | text: Str {
  title         | "Title"        | "<title>"
  salutation    | "Salutation"   | "<title>."
  contact       | "Contact Name" | "<title> n/a"
  lone_contact  | "Contact Name" | "<title>"
  whole         | "Full Name"    | "<title> Unknown"
  lone_whole    | "Full Name"    | "<title>"
}

table Title | text: Str | is_male: Bool {
  dr        | "Dr"      | false
  mr        | "Mr"      | true
  ms        | "Ms"      | false
  mrs       | "MRS"     | false
}

table Suffix | text: Str  | generation: Str? {
  degree     | "PhD"      | none
  jr         | "Jr"       | "jr"
  jr_degree  | "Jr., PhD" | "jr"
  sr         | "Sr."      | "sr"
  second     | "II"       | "ii"
}

type Titles = List<(TitleCell, Title)> where it.size <= 2
type Suffixes = List<Suffix> where it.size <= 2

data Member { place: NamePlace, titles: Titles = [], suffixes: Suffixes = [] }

fn Member.columns(self, person: Person) -> Columns {
  var columns: Columns = [("Phone", "020 7946 0001")]
  for (cell, title) in @titles {
    columns.push((cell.heading, cell.text.replace("<title>", title.text)))
  }

  for suffix in @suffixes { columns.push(("Suffix", suffix.text)) }
  columns + @place.columns(person)
}

// Whether each of its titles is a man's, Dr aside, and its generations.
fn Member.says(self) -> (Set<Bool>, Set<Text>) {
  genders = @titles.filter(((_, title)) => title is not :dr).map(((_, title)) => title.is_male)
  (Set.of(genders), Set.of(@suffixes.filter_map(suffix => suffix.generation.map(it => "{it}"))))
}

// The two rows share a mailbox and a number, so only what they say can keep them apart. A row that
// contradicts itself joins no row that takes a side.
fn check_household(person: Person, a: Member, b: Member) {
  ((a_genders, a_generations), (b_genders, b_generations)) = (a.says(), b.says())
  is_merged = are_merged(a.columns(person), b.columns(person))
  if a_genders.union(b_genders).size <= 1 and a_generations.union(b_generations).size <= 1 {
    expect is_merged
  }

  if b_genders.size == 1 and not b_genders.has_all(a_genders) { expect not is_merged }
  if b_generations.size == 1 and not b_generations.has_all(a_generations) { expect not is_merged }
}

test "Mr never joins Mrs, nor Jr Sr, whichever cells say so" (
  person: Person,
  a: Member,
  b: Member,
) {
  check_household(person, a, b)
}

test "a title counts in every cell, wherever the name is" {
  (person, place) = (each(Person.all), each(NamePlace.all))
  a = Member { place, titles: [(each(TitleCell.all), each(Title.mr, Title.ms))] }
  for title in [Title.mr, Title.mrs] {
    check_household(person, a, Member { place: :whole, titles: [(:title, title)] })
  }
}

test "a generation counts in its column, wherever the name is" {
  a = Member { place: each(NamePlace.all), suffixes: [each(Suffix.all)] }
  check_household(each(Person.all), a, Member {
    place: :whole,
    suffixes: [each(Suffix.jr, Suffix.sr)],
  })
}

test "a row whose name contradicts its column joins neither side" {
  (heading, cell, name, other) = each(
    ("Title", "Mr", "Mrs Pat Lee", each("Mr Lee", "Mrs Lee", "Mr", "Mrs")),
    ("Suffix", "Jr", "Pat Lee Sr", each("Unknown Jr", "Unknown Sr", "Pat Lee Jr", "Pat Lee Sr")),
  )
  shared: Columns = [("Phone", "020 7946 0001")]
  named: Columns =
    each([("Name", "{name}")] + family_mailbox, [("Email", "{name} <rays@home.example>")])
  expect not are_merged(
    [(heading, cell)] + named + shared,
    [("Name", other)] + family_mailbox + shared,
  )
}

test "a Title column keeps a wife apart from her husband, if her family name is first"
    with scenarios {
  smiths = """
    Title,Name,Email,Phone
    Mrs,"Smith, J",smiths@home.example,020 7946 0001
    Mr,John Smith,smiths@home.example,020 7946 0001
    """
  with_tool(() => {
    expect merge_exports([("crm.csv", smiths)]) == printed("2 rows, 2 contacts, 1 pair")
  })
}

test "a Jr counts after the given name, or before the comma" with scenarios {
  smiths = """
    Name,First Name,Last Name,Email,Phone
    ,John,Smith Sr,smiths@home.example,020 7946 0001
    ,John Jr,Smith,smiths@home.example,020 7946 0001
    "Smith Jr, John",,,smiths@home.example,020 7946 0001
    """
  with_tool(() => {
    expect merge_exports([("crm.csv", smiths)]) == printed("3 rows, 2 contacts, 1 pair")
    expect rows_by_contact("merged") == ["crm.csv:2", "crm.csv:3; crm.csv:4"]
  })
}

test "a whole name that agrees with its parts keeps its Jr or Sr" with scenarios {
  smiths = """
    Customer,Name,First Name,Last Name,Email
    C-1,John Smith Jr,John,Smith,smiths@home.example
    C-2,John Smith Sr,John,Smith,smiths@home.example
    C-3,"Smith, John, Jr",John,Smith,smiths@home.example
    """
  with_tool(() => {
    expect merge_exports([("crm.csv", smiths)]) == printed("3 rows, 2 contacts, 1 pair")
    expect names_by_contact("merged") == ["John Smith Jr", "John Smith Sr"]
  })
}

test "a Jr or Sr counts, though its whole name gives way to the parts" with scenarios {
  people = """
    Name,First Name,Last Name,Email
    J. Smith Jr,John,Smith,smiths@home.example
    J. Smith Sr,John,Smith,smiths@home.example
    Mr Kipling Ltd,Ann,Lee,ann@lee.example
    Ms Ann Lee,Ann,Lee,ann@lee.example
    """
  with_tool(() => {
    expect merge_exports([("crm.csv", people)]) == printed("4 rows, 3 contacts, 1 pair")
    expect names_by_contact("merged") == ["John Smith Jr", "John Smith Sr", "Ann Lee"]
  })
}

test "a title in its own column counts beside a display name, no name or initials" with scenarios {
  customers = """
    Title,Name,Email
    Mr,,Pat Lee <lees@home.example>
    Mrs,Pat Lee,lees@home.example
    Mr,,rays@home.example
    Mrs,Ann Ray,rays@home.example
    Ms,M.S. Patel,patels@home.example
    Mr,M.S. Patel,patels@home.example
    Mrs,,foxes@home.example
    Mrs,Sue Fox,foxes@home.example
    """
  with_tool(() => {
    expect merge_exports([("crm.csv", customers)]) == printed("8 rows, 7 contacts, 3 pairs")
    expect names_by_contact("merged") == [
      "Mr Pat Lee", "Mrs Pat Lee", "", "Mrs Ann Ray", "Ms M.S. Patel", "Mr M.S. Patel",
      "Mrs Sue Fox",
    ]
  })
}

test "a generation in its own column counts beside a display name, no name or initials"
    with scenarios {
  customers = """
    Name,Suffix,Email,Phone
    ,Jr,John Lee <lees@home.example>,
    ,Sr,John Lee <lees@home.example>,
    Unknown,Jr,rays@home.example,
    Tom Ray Sr,,rays@home.example,
    J.R. Fox,Jr,foxes@home.example,020 7946 0001
    J.R. Fox,Sr,foxes@home.example,020 7946 0001
    ,Jr,kims@home.example,
    Al Kim Jr,,kims@home.example,
    """
  with_tool(() => {
    expect merge_exports([("crm.csv", customers)]) == printed("8 rows, 7 contacts, 3 pairs")
    expect names_by_contact("merged") == [
      "John Lee Jr", "John Lee Sr", "Unknown", "Tom Ray Sr", "J.R. Fox Jr", "J.R. Fox Sr",
      "Al Kim Jr",
    ]
  })
}

test "a Contact Name of Mrs is a title, and a row with both Mr and Mrs joins neither"
    with scenarios {
  customers = """
    Title,Salutation,Contact Name,Name,Email
    ,,Mrs,Sue Ray,rays@home.example
    Mrs,,,Sue Ray,rays@home.example
    Mr,Mrs,,Pat Lee,lees@home.example
    Mr,,,Pat Lee,lees@home.example
    Mrs,,,Pat Lee,lees@home.example
    """
  with_tool(() => {
    expect merge_exports([("crm.csv", customers)]) == printed("5 rows, 4 contacts, 3 pairs")
    expect rows_by_contact("merged")[0] == "crm.csv:2; crm.csv:3"
  })
}
