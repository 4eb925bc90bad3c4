import ./helpers { rows_from }

// The owner of the mailbox m, once the rows in `together` are one group.
fn owner_among(lines: [Text], together: [Size] = [0]) -> Size? {
  rows = rows_from(lines)
  var partition = Partition.new(rows)
  partition.unite(Set.of(together))
  find_owners(partition, Set.of(["m"])).get("m")
}

test "a mailbox belongs to the only contact with a name that has it" {
  expect owner_among(["|m|", "{each("ann lee", "lee")}|n m|", "mr unknown|m|p", "bob ray|n|"]) == 1
  expect owner_among(["ann lee|m|", "a lee|m|"], [0, 1]) == 0
}

test "any row of that contact may be the one that has it" {
  expect owner_among(["ann lee||", "|m|p", "|m|"], [0, 1]) == 1
  expect owner_among(["ann lee||", "|m|p", "bob ray|m|"], [0, 1]) is none
}

test "it belongs to nobody if two contacts with names have it, or none does" {
  expect owner_among(["lee|m|", "lee|m|", "lee|m|"], [0, each(0, 1, 2)]) is none
  expect owner_among(["|m|p", "|m|", "ann lee|n|"]) is none
}
