import server/scenarios
import ./command { merge_exports, printed, rows_by_contact, saved_table, with_tool }
import ./groups { Contradiction, Mark }
import ./helpers { Sample, different, marks_among, rows_for, rows_from, same }

fn merged(lines: [Text], marks: [Mark] = []) -> Outcome {
  merge(People { rows: rows_from(lines), marks: Set.of(marks) }, 4)
}

fn merged_with_repeats(lines: [Text], marks: [Mark]) -> Outcome {
  merge(People { rows: rows_from(lines), marks: Set.of(marks) }, 2, ["x.csv"])
}

fn Outcome.reasons(self) -> List<(Size, Size, Reason)> {
  @doubts.map(doubt => (doubt.pair.first, doubt.pair.second, doubt.reason))
}

test "no rows give no contacts" { expect merged([]).contacts.members.is_empty() }

test "a family's mailbox merges only the rows of one name" {
  outcome = merged(["ann lee|m|", "bob lee|m|", "lee, ann|m|", "a lee|m|"])
  expect outcome.contacts.members == [[0, 2], [1], [3]]
  expect outcome.reasons()
    == [(0, 3, :too_weak), (0, 1, :conflicting_names), (1, 3, :conflicting_names)]
}

test "a mailbox alone doesn't merge a Jr with the plain name" {
  expect merged(["john smith jr|m|", "john smith|m|"]).contacts.members == [[0], [1]]
  expect merged(["john smith jr|m|p", "john smith|m|p"]).contacts.members == [[0, 1]]
}

test "a mailbox alone doesn't join two pairs that each share a number" {
  outcome = merged(["ann b lee|m|p", "a b lee|m|p", "ann lee|m|q", "a lee|m|q"])
  expect outcome.contacts.members == [[0, 1], [2, 3]]
}

test "the stronger match wins, wherever its row is" {
  // John's number is on five rows, so it's worth less than Jane's.
  others: List<Text> = ["||p", "||p", "||p"]
  outcome = merged(["john smith|m|p", "j smith|m n|p q", "jane smith|n|q"] + others)
  expect outcome.contacts.members[..2] == [[0], [1, 2]]
  expect outcome.reasons() == [(0, 1, :chained)]
}

test "a mark holds through a third row, and isn't asked about again" {
  outcome = merged(["ann lee||p", "ann lee|m|p", "ann lee|m|"], [different(0, 2)])
  expect outcome.contacts.members == [[0], [1, 2]] and outcome.doubts.is_empty()
}

test "same marks chain, whatever the names and evidence" {
  lines: List<Text> = ["mr bob lee jr||", "mrs ann ray sr/cy fox||", "acme/dee fox||", "||"]
  expect merged(lines, [same(0, 1), same(2, 1)]).contacts.members == [[0, 1, 2], [3]]
}

test "a contradiction gives a shortest chain" {
  lines = List.filled_by(5, _ => copy "||")
  ring = [same(0, 1), same(1, 2), same(2, 3), same(3, 4), same(4, 0)]
  expect merged(lines, [different(0, 3)] + ring) fails Contradiction { chain: [0, 4, 3] }
  expect merged(lines, ring + [different(1, 2)]) fails Contradiction { chain: [1, 2] }
}

test "a marked conflict doesn't shut out either name's other rows, or make them rivals" {
  lines: List<Text> = [
    "robert lee|m|", "bob lee|n|", "robert lee|m|", "mr robert lee|m|", "bob lee|n|",
  ]
  outcome = merged(lines, [same(0, 1)])
  expect outcome.contacts.members == [[0, 1, 2, 3, 4]] and outcome.doubts.is_empty()
}

// Three names are marked as one person, and a fourth firmly matches the first of them.
table Newcomer          | marked: [Str; 3]                      | name: Str              | joins: Bool {
  new_words             | ["robert lee", "bob lee", ""]         | "r lee"                | false
  held_titles           | ["al lee", "mr al lee", "mrs al lee"] | "miss a lee"           | true
  new_titles            | ["robert lee", "mr bob lee", ""]      | "mrs robert lee"       | false
  titles_of_other_words | ["al lee", "mr bo lee", "mrs cy lee"] | "mrs al lee"           | true
  held_generations      | ["al lee", "al lee jr", "al lee sr"]  | "a lee sr"             | true
  new_generations       | ["al lee", "al lee jr", "al lee sr"]  | "al lee iii"           | false
  held_contacts         | ["acme ltd", "/ann lee", "/bob ray"]  | "acme ltd//mr bob ray" | true
  new_contacts          | ["acme ltd", "/ann lee", "/bob ray"]  | "acme ltd/b ray"       | false
  held_only_as_chosen   | ["ann lee", "bob ray", "/ann lee"]    | "ann lee/bob ray"      | false
  held_only_as_contacts | ["", "ann lee/ann lee", "/bob ray"]   | "bob ray"              | false
}

test "each kind of conflict is judged by itself" {
  newcomer = each(Newcomer.all)
  [a, b, c] = newcomer.marked
  outcome = merged(["{a}|m|p", "{b}||", "{c}||", "{newcomer.name}|m|p"], [same(0, 1), same(1, 2)])
  if newcomer.joins {
    expect outcome.contacts.members == [[0, 1, 2, 3]]
  } else {
    expect outcome.reasons() == [(0, 3, :chained)]
  }
}

test "one contact's marked conflict excuses no other's" {
  lines: List<Text> = ["robert lee||", "bob lee||", "robert lee|m|p", "bob lee|m|p", "|m|p"]
  expect merged(lines, [same(0, 1)]).contacts.members == [[0, 1], [2], [3], [4]]
}

test "a marked conflict doesn't make a match of those two names firm" {
  outcome = merged(["robert lee|m|p", "bob lee||", "bob lee|m|p"], [same(0, 1)])
  expect outcome.reasons() == [(0, 2, :conflicting_names)]
}

test "a conflict between two contacts bars a set of repeats, unless a third holds that conflict" {
  lines: List<Text> = ["|m|p", "|m|p", "|m|p", "al lee||", "bo lee||", "al lee||", "bo lee||"]
  marks = [same(0, 3), same(1, 4), same(2, 5), same(2, 6)]
  expect merged_with_repeats(lines, marks[..3]).contacts.members == [[0, 3], [1, 4], [2, 5], [6]]
  expect merged_with_repeats(lines, marks).contacts.members.size == 1
}

test "of two sets of repeats that bar each other, the one that starts earlier is joined" {
  lines: List<Text> = ["|m|p", "|n|q", "|n|q", "|n|q", "|m|p", "|m|p"]
  expect merged_with_repeats(lines, [same(0, 1), different(3, 5)]).contacts.members
    == [[0, 1, 4, 5], [2], [3]]
}

test "a contact of thousands of marked rows takes in each one's match without delay" {
  count = 3000
  lines = List.filled_by(2 * count, row => "name{row % 300} lee|m{row % count}|")
  marks = List.filled_by(count - 1, row => same(row, row + 1))
  expect merged(lines, marks).contacts.members.size == 1
}

const household: List<Text> = ["john smith|m|p", "j smith|m|p", "jane smith|m|p", "jane smith|m|p"]

test "a row that matches two people equally joins neither" {
  outcome = merged(household)
  expect outcome.contacts.members == [[0], [1], [2, 3]]
  expect outcome.reasons() == [(0, 1, :ambiguous), (1, 2, :ambiguous), (0, 2, :conflicting_names)]
}

test "a row that matches two people joins one, once it's marked as different from the other" {
  expect merged(household, [different(1, 2)]).contacts.members == [[0, 1], [2, 3]]
  expect merged(household, [different(0, 1)]).contacts.members == [[0], [1, 2, 3]]
}

test "a row that matches two people equally joins neither, though it's through their initials" {
  outcome =
    merged(["john smith|a|1", "j smith|a m|1 p", "jane smith|b|2", "j smith|b n|2 q", "|m n|p q"])
  expect outcome.contacts.members == [[0, 1], [2, 3], [4]]
  expect outcome.reasons()[..2] == [(1, 4, :ambiguous), (3, 4, :ambiguous)]
}

test "a contact between two people joins one, if the other's match is weaker or marked" {
  lines: List<Text> = ["john smith|a|1", "jane smith|b|2", "j smith|a m|1 p", "j smith|b m|2 p"]
  expect merged(lines, [different(0, 3)]).contacts.members == [[0], [1, 2, 3]]
  expect merged(lines + ["||1", "||1", "||1"]).contacts.members[..2] == [[0], [1, 2, 3]]
}

// Each of two people has two rows, and a third contact matches the second of each equally well.
table Difference | rows: [Str; 4]                                      | mark: (Size, Size)? {
  near_names     | ["j smith", "john smith", "j smith", "jane smith"]  | none
  far_names      | ["john smith", "j smith", "jane smith", "j smith"]  | none
  one_far_name   | ["mr j smith", "j smith", "j smith", "mrs j smith"] | none
  near_mark      | ["j smith", "j smith", "j smith", "j smith"]        | (1, 3)
  far_mark       | ["j smith", "j smith", "j smith", "j smith"]        | (0, 2)
  one_far_mark   | ["j smith", "j smith", "j smith", "j smith"]        | (0, 3)
}

// The rows of that third contact. On five rows Smith is a common name, so all three contacts have
// formed before the matches between them come up.
const go_betweens: List<List<Text>> = [
  ["|m n|p q"],
  ["smith|m x|p 8", "smith|n x|q 8", "smith|x y|8 9", "smith|y|9", "smith|y|9"],
  ["smith|m x|p 8", "smith|x|8", "smith|x y|8 9", "smith|y|9", "smith|n y|q 9"],
]

test "whatever tells two people apart, the order of the rows never chooses between them" (
  keys: [u8; 9],
) {
  difference = each(Difference.all)
  [a, b, c, d] = difference.rows
  go_between = each(go_betweens)
  var lines: List<Text> = ["{a}|a|1", "{b}|a m|1 p", "{c}|b|2", "{d}|b n|2 q"]
  lines.extend(go_between)
  order = List.filled_by(lines.size, row => row).sorted_by(row => keys[row])
  places = List.filled_by(lines.size, row => order.find(row) else panic("every row has a place"))
  marks: List<Mark> = if difference.mark is some((x, y)) {
    [different(places[x], places[y])]
  } else {
    []
  }

  contacts = merged(order.map(row => lines[row]), marks).contacts
  found = contacts.members.map(members => members.map(place => order[place]).sorted())
  expect found.sorted() == [[0, 1], [2, 3], List.filled_by(go_between.size, row => row + 4)]
}

test "the rules hold for any rows and marks" (samples: List<Sample>, marked: List<(u8, u8)>) {
  rows = rows_for(samples)
  marks = marks_among(rows.size, marked)
  outcome = merge(People { rows, marks }, each(2, 4, 100))
  expect outcome.contacts.members.flat_map(members => members).sorted()
    == List.filled_by(rows.size, row => row)
  for members in outcome.contacts.members {
    expect not marks.any(mark => members.has(mark.pair.first) and members.has(mark.pair.second))

    // A sign-up needs no number to join a name.
    others = members.filter(row => not rows[row].is_sign_up())
    written = Set.of(others.map(row => rows[row].written_name))
    expect not (written.has("jane smith") and written.any(name => name.starts_with("john")))
    if written.size > 1 {
      expect members.count(row => not rows[row].phones.is_empty()) >= 2
    }
  }

  contact_of = outcome.contacts.contact_of
  expect outcome.doubts.all(doubt => contact_of[doubt.pair.first] != contact_of[doubt.pair.second])
}

test "every notable match is merged or put up for review" (samples: List<Sample>) {
  rows = rows_for(samples)
  outcome = merge(People { rows, marks: Set() }, 4)
  contact_of = outcome.contacts.contact_of
  reviewed = Set.of(
    outcome.doubts.map(
      doubt => Pair.of(contact_of[doubt.pair.first], contact_of[doubt.pair.second])
    )
  )
  expect reviewed.size == outcome.doubts.size

  // With no conflicting names, nothing stands in the way of a firm match.
  has_conflicts = samples.any(sample => sample.name is :jane | :typo)
  for found in matches.find(rows, 4) {
    (a, b) = (contact_of[found.pair.first], contact_of[found.pair.second])
    expect a == b or reviewed.has(Pair.of(a, b))
    if found.evidence.is_firm() and not has_conflicts { expect a == b }
  }
}

test "two rows that have joined, and match two people equally, join neither" with scenarios {
  smiths = """
    Name,Email,Email 2,Phone,Mobile
    John Smith,john@acme.example,,020 7946 0001,
    Jane Smith,jane@acme.example,,020 7946 0002,
    J Smith,john@acme.example,js@home.example,020 7946 0001,07700 900001
    J Smith,jane@acme.example,js@home.example,020 7946 0002,07700 900001
    """
  with_tool(() => {
    expect merge_exports([("crm.csv", smiths)]) == printed("4 rows, 3 contacts, 2 pairs")
    expect rows_by_contact("merged") == ["crm.csv:2", "crm.csv:3", "crm.csv:4; crm.csv:5"]
    for line in saved_table("merged/review.csv")[1..] {
      expect line[9] == "a row matches someone else at least as well"
    }
  })
}
