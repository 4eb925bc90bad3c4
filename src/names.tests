import server/scenarios
import ./command { merge_exports, printed, rows_by_contact, with_tool }
import ./helpers { agreement, rows_in }

test "titles and suffixes are set aside, and the given name comes first" {
  expected = Name { words: ["john", "smith"], gender: :male, generation: "jr" }
  written = each("mr john smith jr", "mr john smith, jr", "smith, mr john jr", "smith, mr john, jr")
  expect Name.parse(written) == expected
}

test "a lone family name may have a Mrs or a Jr after it" {
  expect agreement("smith mrs", "mr smith") == :conflicting
  expect agreement("smith jr", "smith, sr") == :conflicting
}

test "a family name that's spelled like a title or a generation stays in the name" {
  expect Name.parse(each("naosuke ii", "ii, naosuke", "ii, dr naosuke"))
    == Name { words: ["naosuke", "ii"] }
  expect Name.parse("paul dame smith") == Name { words: ["paul", "dame", "smith"] }
  expect Name.parse(each("paul dame", "dame, paul")) == Name { words: ["paul", "dame"] }
  expect agreement("sir smith, john", "mr john smith") == :same
}

test "a couple isn't taken for either of them" {
  expect agreement("mr mrs john smith", each("mr john smith", "mrs john smith")) == :conflicting
}

test "what could be initials or a family name isn't a degree" {
  expect Name.parse(each("lee, m d", "lee, dr m d", "lee, m d , ph d", "lee, m d m b a")).words
    == ["m", "d", "lee"]
  expect Name.parse("lee, a m d").words == ["a", "m", "d", "lee"]
  expect Name.parse(each("ann mba", "mrs ann mba", "mba, ann")).words == ["ann", "mba"]
  expect Name.parse("ann marie m ba").words == ["ann", "marie", "m", "ba"]
}

test "a degree may come before a Jr, and PhD may follow one word" {
  expect agreement("john smith jr", each("john smith m d jr", "john smith, m d , jr")) == :same
  expect agreement("lee", each("lee, phd", "dr lee phd")) == :same
}

test "an unlisted title or degree is part of the name" {
  expect agreement("ann lee", each("ann lee, dds", "judge ann lee")) == :conflicting
}

test "a title doesn't make a name of a placeholder, but still tells Mr from Mrs" {
  expect agreement(each("mr unknown", "mr", "unknown, unknown", "n a n a"), "mr bob ray")
    == :unknown
  expect agreement(each("mr unknown", "mr"), each("mrs unknown", "mrs ann lee")) == :conflicting
}

// Reads a name as it's written in an export, through Python's folding.
fn name_of(written: Str) -> Name { rows_in("name\n\"{written}\"")[0].name }

table Person        | before: Str | after: Str {
  plain             | ""          | "Ann Lee"
  family_first      | "Lee, "     | "Ann"
  initials          | ""          | "M. D. Lee"
  middle_initial    | "Lee, "     | "Mary D."
  junior            | ""          | "Mr John Smith, Jr."
  named_as_a_degree | ""          | "Ms Ann Mba"
  named_as_a_title  | "Doctor, "  | "Ann"
}

table Title | text: Str {
  dr        | "Dr."
  doctor    | "Doctor"
  prof      | "Prof"
  professor | "PROFESSOR"
}

table Degree | dotted: Str {
  phd        | "Ph.D."
  md         | "M.D."
  esq        | "Esq."
  mba        | "M.B.A."
  cpa        | "C.P.A."
  bsc        | "B.Sc."
  msc        | "M.Sc."
}

type Dots = usual | no_dots | after_each_letter

data Credential { degree: Degree, dots: Dots, has_comma: Bool }

fn Credential.text(self) -> Text {
  letters = @degree.dotted.replace(".", "")
  spelled = match @dots {
    :usual => "{@degree.dotted}"
    :no_dots => letters
    :after_each_letter => letters.char_list().map(letter => "{letter}.").join("")
  }

  if @has_comma { ", {spelled}" } else { " {spelled}" }
}

test "no titles or degrees change who a name means" (
  person: Person,
  titles: List<Title>,
  credentials: List<Credential>,
) {
  in_front = titles.map(title => "{title.text} ").join("")
  behind = credentials.map(credential => credential.text()).join("")
  bare = name_of("{person.before}{person.after}")
  expect bare.words.size >= 2
  expect name_of("{person.before}{in_front}{person.after}{behind}") == bare
}

test "each degree is ignored, however it's written" {
  credential = Credential {
    degree: each(Degree.all),
    dots: each(Dots.all),
    has_comma: each(false, true),
  }

  expect name_of("Ann Lee{credential.text()}") == Name { words: ["ann", "lee"] }
}

test "however an address is set off from a name, the name is all that's compared" {
  person = each(Person.all)
  name = "{person.before}{person.after}"
  gap = each("", " ", "\u{a0}", "\u{3000}")
  (open, close) = each(("<", ">"), ("(", ")"), ("[", "]"), ("（", "）"), ("/", "/"), (";", ";"))
  address = "{open}{each("info@acme.example", "r&d+o'neil@café.example")}{close}"
  expect name_of(each("{name}{gap}{address}", "{address}{gap}{name}")) == name_of(name)
}

test "a degree or a title doesn't make a name conflict with itself" with scenarios {
  ann = """
    Name,Email
    Ann Lee,ann@lee.example
    "Ann Lee, Ph.D.",ann@lee.example
    Professor Ann Lee MBA,ann@lee.example
    """
  with_tool(() => {
    expect merge_exports([("crm.csv", ann)]) == printed("3 rows, 1 contact, 0 pairs")
  })
}

test "M.D. after a lone family name is still two initials" with scenarios {
  lees = """
    Name,Email,Phone
    "Lee, M.D.",lees@home.example,020 7946 0001
    Mary D. Lee,lees@home.example,020 7946 0001
    Ann Lee M.D.,lees@home.example,020 7946 0001
    """
  with_tool(() => {
    expect merge_exports([("crm.csv", lees)]) == printed("3 rows, 2 contacts, 1 pair")
    expect rows_by_contact("merged") == ["crm.csv:2; crm.csv:3", "crm.csv:4"]
  })
}

test "an address doesn't take the family name that it touches with it" with scenarios {
  anns = """
    Name,Email
    Ann Lee<info@acme.example>,info@acme.example
    Ann Ray<info@acme.example>,info@acme.example
    """
  with_tool(() => {
    expect merge_exports([("crm.csv", anns)]) == printed("2 rows, 2 contacts, 1 pair")
  })
}
