// Draws the rows of people who share a mailbox, with what tells them apart in any of their cells.
import ./helpers { Columns, are_merged, bob_row, export_of, family_mailbox, rows_in }
import ./names { Name }

// Where a row has its name, if it has one.
type NamePlace = whole | parts | display | display_beside_unknown | nowhere | unknown

// Some of these spell a title or a generation.
table Person | given: Str | family: Str {
  plain      | "Pat"      | "Lee"
  mr         | "M.R."     | "Lee"
  ms         | "M.S."     | "Lee"
  jr         | "J.R."     | "Lee"
  sr         | "SR"       | "Lee"
  dame       | "Pat"      | "Dame"
  one_word   | ""         | "Lee"
}

fn NamePlace.columns(self, person: Person) -> Columns {
  name = "{person.given} {person.family}"
  display: Columns = [("Email", "\"{name}\" <rays@home.example>")]
  match self {
    :whole => [("Name", name)] + family_mailbox
    :parts => [("First", "{person.given}"), ("Last", "{person.family}")] + family_mailbox
    :display => display
    :display_beside_unknown => [("Name", "Unknown")] + display
    :nowhere => family_mailbox
    :unknown => [("Name", "Unknown")] + family_mailbox
  }
}

table TitleCell | heading: Str   | text: Str {
  title         | "Title"        | "<title>"
  salutation    | "Salutation"   | "<title>."
  contact       | "Contact Name" | "<title> n/a"
  lone_contact  | "Contact Name" | "<title>"
  whole         | "Full Name"    | "<title> Unknown"
  lone_whole    | "Full Name"    | "<title>"
}

table Title | text: Str | is_male: Bool {
  dr        | "Dr"      | false
  mr        | "Mr"      | true
  ms        | "Ms"      | false
  mrs       | "MRS"     | false
}

table Suffix | text: Str  | generation: Str? {
  degree     | "PhD"      | none
  jr         | "Jr"       | "jr"
  jr_degree  | "Jr., PhD" | "jr"
  sr         | "Sr."      | "sr"
  second     | "II"       | "ii"
}

type Titles = List<(TitleCell, Title)> where it.size <= 2
type Suffixes = List<Suffix> where it.size <= 2

data Member { place: NamePlace, titles: Titles = [], suffixes: Suffixes = [] }

fn Member.columns(self, person: Person) -> Columns {
  var columns: Columns = [("Phone", "020 7946 0001")]
  for (cell, title) in @titles {
    columns.push((cell.heading, cell.text.replace("<title>", title.text)))
  }

  for suffix in @suffixes { columns.push(("Suffix", suffix.text)) }
  columns + @place.columns(person)
}

// Whether each of its titles is a man's, Dr aside, and its generations.
fn Member.says(self) -> (Set<Bool>, Set<Text>) {
  genders = @titles.filter(((_, title)) => title is not :dr).map(((_, title)) => title.is_male)
  (Set.of(genders), Set.of(@suffixes.filter_map(suffix => suffix.generation.map(it => "{it}"))))
}

// The two rows share a mailbox and a number, so only what they say can keep them apart. A row that
// contradicts itself joins no row that takes a side.
fn check_household(person: Person, a: Member, b: Member) {
  ((a_genders, a_generations), (b_genders, b_generations)) = (a.says(), b.says())
  is_merged = are_merged(a.columns(person), b.columns(person))
  if a_genders.union(b_genders).size <= 1 and a_generations.union(b_generations).size <= 1 {
    expect is_merged
  }

  if b_genders.size == 1 and not b_genders.has_all(a_genders) { expect not is_merged }
  if b_generations.size == 1 and not b_generations.has_all(a_generations) { expect not is_merged }
}

test "Mr never joins Mrs, nor Jr Sr, whichever cells say so" (
  person: Person,
  a: Member,
  b: Member,
) {
  check_household(person, a, b)
}

test "a title counts in every cell, wherever the name is" {
  (person, place) = (each(Person.all), each(NamePlace.all))
  a = Member { place, titles: [(each(TitleCell.all), each(Title.mr, Title.ms))] }
  for title in [Title.mr, Title.mrs] {
    check_household(person, a, Member { place: :whole, titles: [(:title, title)] })
  }
}

test "a generation counts in its column, wherever the name is" {
  a = Member { place: each(NamePlace.all), suffixes: [each(Suffix.all)] }
  check_household(each(Person.all), a, Member {
    place: :whole,
    suffixes: [each(Suffix.jr, Suffix.sr)],
  })
}

test "a row whose name contradicts its column joins neither side" {
  (heading, cell, name, other) = each(
    ("Title", "Mr", "Mrs Pat Lee", each("Mr Lee", "Mrs Lee", "Mr", "Mrs")),
    ("Suffix", "Jr", "Pat Lee Sr", each("Unknown Jr", "Unknown Sr", "Pat Lee Jr", "Pat Lee Sr")),
  )
  shared: Columns = [("Phone", "020 7946 0001")]
  named: Columns =
    each([("Name", "{name}")] + family_mailbox, [("Email", "{name} <rays@home.example>")])
  expect not are_merged(
    [(heading, cell)] + named + shared,
    [("Name", other)] + family_mailbox + shared,
  )
}

// Those with one `means` are the same name.
table Display | text: Str          | means: Str    | has_words: Bool {
  sue         | "Sue Ray"          | "sue ray"     | true
  shouted     | "SÜE RAY"          | "sue ray"     | true
  reversed    | "Ray, Dr Sue"      | "sue ray"     | true
  mrs         | "Mrs Sue Ray"      | "mrs sue ray" | true
  junior      | "Sue Ray Jr"       | "sue ray jr"  | true
  initial     | "S. Ray"           | "s ray"       | true
  al          | "Al"               | "al"          | true
  unknown     | "Unknown"          | ""            | false
  address     | "sue@work.example" | ""            | false
  mr_unknown  | "Mr Unknown"       | "mr"          | false
}

type Displays = List<Display> where it.size <= 4

// Name cells that have no words.
const nameless: List<Columns> = [
  [],
  [("Name", "n/a")],
  [("Name", "Dr")],
  [("First", "Dr"), ("Last", "")],
  [("First", "No"), ("Last", "Name")],
]

test "a row takes the one name that it displays, and is a sign-up only if it has none" (
  displays: Displays,
) {
  listed = displays.map(display => "\"{display.text}\" <{display.name}@x.example>")
  separator = each("; ", ", ")
  columns = each(nameless) + family_mailbox + [("Email 2", listed.join(separator))]
  row = rows_in(export_of(columns))[0]

  worded = displays.filter(display => display.has_words)
  meant = Set.of((if worded.is_empty() { displays } else { worded }).map(each => "{each.means}"))
  expect row.name == if meant.keys() is [only] { Name.parse(only) } else { Name {} }
  if row.has_name() { expect row.written_name.ends_with(worded[0].text) }
  expect are_merged(bob_row, columns) == (worded.is_empty() and meant.size <= 1)
}
