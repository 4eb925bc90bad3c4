import ./groups { Mark, People }
import ./helpers { different, rows_from, same }
import ./merging

// The owner of the mailbox m, once the rows in `together` are one group.
fn owner_among(lines: [Text], together: [Size] = [0]) -> Size? {
  rows = rows_from(lines)
  var partition = Partition.new(rows)
  partition.unite(Set.of(together))
  find_owners(partition, Set.of(["m"])).get("m")
}

test "a mailbox belongs to the only contact with a name that has it" {
  expect owner_among(["|m|", "{each("ann lee", "lee")}|n m|", "mr unknown|m|p", "bob ray|n|"]) == 1
  expect owner_among(["ann lee|m|", "a lee|m|"], [0, 1]) == 0
}

test "any row of that contact may be the one that has it" {
  expect owner_among(["ann lee||", "|m|p", "|m|"], [0, 1]) == 1
  expect owner_among(["ann lee||", "|m|p", "bob ray|m|"], [0, 1]) is none
}

test "it belongs to nobody if two contacts with names have it, or none does" {
  expect owner_among(["lee|m|", "lee|m|", "lee|m|"], [0, each(0, 1, 2)]) is none
  expect owner_among(["|m|p", "|m|", "ann lee|n|"]) is none
}

fn merged(lines: [Text], marks: [Mark] = []) -> List<List<Size>> {
  merging.merge(People { rows: rows_from(lines), marks: Set.of(marks) }, 4).contacts.members
}

test "a sign-up joins its mailbox's owner, but a row with a number or one word doesn't" {
  expect merged(["|m|", "ann lee|m|", "|m|p", "ms unknown|m|"]) == [[0, 1, 3], [2]]
  expect merged(["ann lee|m|", "ann|m|"]) == [[0], [1]]
}

test "a row that may have a name isn't placed, and neither owns nor disputes a mailbox" {
  expect merged(["bob ray|m|", "?|m|", "|m|"]) == [[0, 2], [1]]
  expect merged(["?|m|", "|m|"]) == [[0], [1]]
}

test "it still merges on a mailbox and a number" {
  expect merged(["bob ray|m|p", "?|m|p"]) == [[0, 1]]
}

test "a sign-up with two customers' mailboxes joins the first, and never both" {
  (a, b) = each(("ann lee", "bob ray"), ("ann lee", "a lee"), ("lee", "lee"), ("al lee", "al lee"))
  expect merged(["{a}|m|", "{b}|n|", "|n m|"]) == [[0], [1, 2]]
}

test "two sign-ups that are marked as one person don't join their customers" {
  (a, b) = each(("ann lee", "bob ray"), ("ann lee", "a lee"), ("lee", "lee"), ("al lee", "al lee"))
  expect merged(["{a}|m|", "{b}|n|", "|n|", "|m|"], [same(2, 3)]) == [[0], [1, 2, 3]]
}

test "a sign-up brings along its contact, unless that has a name" {
  expect merged(["ann lee|m|", "|m|", "|n|p", "|n|p"], [same(1, 2)]) == [[0, 1, 2, 3]]
  expect merged(["ann lee|m|", "|m|", "a lee||", "|m|"], [same(1, 2)]) == [[0], [1, 2], [3]]
}

test "a different mark keeps a sign-up out, even through another row" {
  lines: List<Text> = ["ann lee||p", "ann lee|m|p", "|m|", "|m|"]
  expect merged(lines, [different(each(0, 1), 2)]) == [[0, 1, 3], [2]]
  expect merged(lines, [different(2, 3)]) == [[0, 1, 2], [3]]
}

test "a new conflict keeps a sign-up out, and one that's held doesn't" {
  expect merged(["mrs ann lee|m|", "mr unknown|m|"]) == [[0], [1]]
  expect merged(["al lee sr|m|", "unknown, jr|m|"]) == [[0], [1]]
  expect merged(["acme ltd/ann lee|m|", "/bob ray|m|"]) == [[0], [1]]
  expect merged(["al lee|m|", "mrs|m|", "mr|m|"]) == [[0, 1], [2]]
  expect merged(["mrs al lee|m|", "mr al lee||", "mr|m|"], [same(0, 1)]) == [[0, 1, 2]]
}

test "a sign-up that one owner can't take goes to the next" {
  expect merged(["ann lee|m|", "bob ray|n|", "|m n|"], [different(0, 2)]) == [[0], [1, 2]]
  expect merged(["mrs ann lee|m|", "bob ray|n|", "mr|m n|"]) == [[0], [1, 2]]
}

test "placing a sign-up neither gives a mailbox an owner nor takes one away" {
  expect merged(["ann lee|m|", "|n m|", "|n|"]) == [[0, 1], [2]]
  expect merged(["ann lee|m|", "bob ray|n|", "|m n|", "|n|"]) == [[0, 2], [1, 3]]
}
