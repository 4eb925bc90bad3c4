// Compares the merge with a slow model of the rules for marks, conflicts, repeats, rivals and
// sign-ups. The model borrows only the comparison of two names' words, and the matches among a list
// of rows.
import ./comparing
import ./groups { Contradiction, Mark, People }
import ./helpers { different, rows_from, same }
import ./marks as marks_file
import ./matches { Match }
import ./merging
import ./names { Name }
import ./reports
import ./rows { Row }

fn note_conflicts(edit found: Set<Text>, kind: Str, a: Name, b: Name) {
  if comparing.compare(Name { words: a.words }, Name { words: b.words }) is :conflicting {
    found.add("{kind} words {a.key()}, {b.key()}")
  }

  if a.gender == :male and b.gender == :female { found.add("{kind} titles") }
  if a.generation is some(x) and b.generation is some(y) and x != y {
    found.add("{kind} generations {x}, {y}")
  }
}

data Model { rows: List<Row>, marks: List<Mark>, labels: List<Size> }

fn Model.all(self) -> List<Size> { List.filled_by(@rows.size, row => row) }

// All the rows of these rows' contacts.
fn Model.around(self, listed: [Size]) -> List<Size> {
  @all().filter(row => listed.any(each => @labels[each] == @labels[row]))
}

fn Model.unite(edit self, listed: [Size]) {
  label = @labels[listed[0]]
  for row in @around(listed) { @labels[row] = label }
}

fn Model.conflicts_around(self, listed: [Size]) -> Set<Text> {
  var found = Set<Text>()
  members = @around(listed)
  for a in members {
    for b in members {
      note_conflicts(edit found, "chosen", @rows[a].name, @rows[b].name)
      for i, x in @rows[a].contact_names {
        for j, y in @rows[b].contact_names {
          if i + j == 0 or x.cell.heading == y.cell.heading {
            note_conflicts(edit found, "contact", x.name, y.name)
          }
        }
      }
    }
  }

  found
}

fn Model.can_join(self, listed: [Size]) -> Bool {
  members = @around(listed)
  is_marked = @marks.any(mark => {
    mark.answer is :different and members.has(mark.pair.first) and members.has(mark.pair.second)
  })

  held = Set.of(listed.flat_map(row => @conflicts_around([row]).keys()))
  not is_marked and held.has_all(@conflicts_around(listed))
}

fn are_repeats(a: Row, b: Row) -> Bool {
  [a.name.words.size > 1, a.mailboxes.size > 0, a.phones.size > 0].count(has => has) >= 2
    and a.name == b.name
    and a.contact_names.map(each => each.name) == b.contact_names.map(each => each.name)
    and Set.of(a.mailboxes) == Set.of(b.mailboxes)
    and Set.of(a.phones) == Set.of(b.phones)
}

// Returns the rows that still count.
fn Model.join_repeats(edit self) -> List<Size> {
  var counted = @all()
  for first in @all() {
    set = @all().filter(row => are_repeats(@rows[first], @rows[row]))
    if set.first() != first or not @can_join(set) { continue }
    @unite(set)
    counted.retain(row => not set[1..].has(row))
  }

  counted
}

data Link { from: Size, to: Size, score: Int }

fn Link.reversed(self) -> Link { Link { ..self, from: @to, to: @from } }

fn Model.has_rival(self, link: Link, links: [Link]) -> Bool {
  (links + links.map(each => each.reversed())).any(other => {
    other.score >= link.score
      and @labels[other.from] == @labels[link.from]
      and @can_join([link.from, other.to])
      and not @can_join([link.from, link.to, other.to])
  })
}

fn Model.join_matches(edit self, counted: [Size]) {
  links = matches.find(counted.map(row => @rows[row]), 4)
    .filter(found => found.evidence.is_firm())
    .map((Match { pair, evidence }) => {
      Link { from: counted[pair.first], to: counted[pair.second], score: evidence.score() }
    })

  for link in links {
    if @labels[link.from] == @labels[link.to] or not @can_join([link.from, link.to]) { continue }
    if @has_rival(link, links) or @has_rival(link.reversed(), links) { continue }
    @unite([link.from, link.to])
  }
}

// A row of the only contact with a name that has the mailbox.
fn Model.owner_of(self, mailbox: Str) -> Size? {
  holders = @all().filter(row => {
    @rows[row].mailboxes.has(mailbox)
      and @around([row]).any(each => @rows[each].name.words.size > 0)
  })

  if Set.of(holders.map(row => @labels[row])).size == 1 { holders[0] } else { none }
}

fn Model.place_sign_ups(edit self) {
  before = copy self
  for index, row in before.rows {
    if row.name.words.size > 0 or row.may_have_name or row.phones.size > 0 { continue }
    for owner in row.mailboxes.filter_map(mailbox => before.owner_of(mailbox)) {
      named = @around([index, owner]).filter(each => @rows[each].name.words.size > 0)
      has_one_customer = named.all(each => before.labels[each] == before.labels[owner])
      if has_one_customer and @can_join([index, owner]) { @unite([index, owner]) }
    }
  }
}

// Each run draws its rows from one cast, so that they often match and repeat.
const casts: List<List<Text>> = [
  ["robert lee", "bob lee", "mr robert lee", "r lee", ""],
  ["al lee", "mr al lee jr", "mrs al lee", "al lee sr", "mr al lee iii"],
  ["acme ltd", "acme ltd/al lee", "acme ltd//bo ray", "acme ltd/al lee/bo ray", "acme ltd/a lee"],
  ["al lee", "bo ray", "al lee/bo ray", "/al lee", "lee"],
]

const values: List<Text> = ["m|p", "m|", "n|q", "n m|p q", "m n|q p", "|"]

type Draw = Int where 0 <= it < 60
data DrawnRow { name: Draw, values: Draw }
data DrawnMark { is_same: Bool, a: Draw, b: Draw }
type DrawnMarks = List<DrawnMark> where it.size <= 6

fn rows_drawn(drawn: [DrawnRow], cast: [Text], choices: [Text]) -> List<Row> {
  rows_from(drawn.map(row => "{cast[row.name % cast.size]}|{choices[row.values % choices.size]}"))
}

fn check_with_model(rows: [Row], marked: DrawnMarks, has_repeats: Bool) {
  marks = marked.map(mark => {
    a = mark.a % rows.size
    b = (a + 1 + mark.b % (rows.size - 1)) % rows.size
    if mark.is_same { same(a, b) } else { different(a, b) }
  })

  var model = Model { rows, marks, labels: List.filled_by(rows.size, row => row) }
  for Mark { answer, pair } in marks {
    if answer is :same { model.unite([pair.first, pair.second]) }
  }

  people = People { rows, marks: Set.of(marks) }
  repeating: List<Text> = if has_repeats { ["x.csv"] } else { [] }
  outcome = merging.merge(people, 4, repeating) catch Contradiction { chain } {
    expect marks.has(different(chain[0], chain[chain.size - 1]))
    for at in 1..chain.size { expect marks.has(same(chain[at - 1], chain[at])) }
    return
  }

  expect model.all().all(row => model.can_join([row]))
  counted = if has_repeats { model.join_repeats() } else { model.all() }
  model.join_matches(counted)
  model.place_sign_ups()
  for members in outcome.contacts.members { expect members == model.around([members[0]]) }
  expect outcome.doubts.all(
    doubt => counted.has(doubt.pair.first) and counted.has(doubt.pair.second)
  )
  expect marks_file.parse(reports.review(people, outcome).into_text(), rows) == people.marks.keys()
}

test "the contacts are the model's, and a run is refused just if its marks contradict" (
  drawn: [DrawnRow; 10],
  marked: DrawnMarks,
) {
  check_with_model(rows_drawn(drawn, each(casts), values), marked, each(false, true))
}

// Few of these rows have a name or a number, so that a mailbox often has just one owner.
const subscribers: List<Text> = [
  "", "", "", "", "mr", "mrs", "/bo ray", "mrs al lee/al lee", "a lee", "lee", "?",
]

const addresses: List<Text> = ["k|", "m|", "n|", "m n|", "n k|", "k m|", "m|p"]

test "among many sign-ups, the contacts are the model's" (
  drawn: [DrawnRow; 10],
  marked: DrawnMarks,
) {
  check_with_model(rows_drawn(drawn, subscribers, addresses), marked, each(false, true))
}
