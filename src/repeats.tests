import ./helpers { rows_from }

fn sets_in(lines: [Text]) -> List<List<Size>> { find(rows_from(lines), ["x.csv"]) }

test "sets are in the order of their first rows, and a row's own order doesn't matter" {
  expect sets_in([
    "bob ray|m n|p q", "ann lee|m|", "dr lee, ann|m|", "cy fox|m|", "bob ray|n m|q p",
  ]) == [[0, 4], [1, 2]]
}

test "any difference in what's compared makes another customer" {
  other = each(
    "a lee|m|p",
    "mrs ann lee|m|p",
    "ann lee jr|m|p",
    "ann lee/ann lee|m|p",
    "ann lee|m n|p",
    "ann lee||p",
    "ann lee|m|p q",
    "ann lee|m|",
  )
  expect sets_in(["ann lee|m|p", other]).is_empty()
}

test "a Contact Person counts as a Contact Name" {
  expect sets_in(["acme ltd/ann lee|m|", "acme ltd/a lee|m|", "acme ltd//lee, ann|m|"]) == [[0, 2]]
}

test "it takes two of a name that isn't one word, a mailbox and a number" {
  enough = each("ann lee|m|", "ann lee||p", "|m|p", "lee|m|p", "王伟|m|")
  too_little = each("ann lee||", "|m n|", "||p q", "mrs lee|m|", "lee||p", "||")
  expect sets_in([enough, too_little, enough, too_little]) == [[0, 2]]
}

test "a set stays within one export, which has to be named" {
  var rows = rows_from(List.filled(6, "ann lee|m|"))
  for index, source in ["a:2", "a:3", "a:b:2", "a:b:3", "c:2", "c:3"] {
    rows[index].source = source
  }

  expect find(rows, ["c", "a"]) == [[0, 1], [4, 5]]
  expect find(rows, ["a:b"]) == [[2, 3]]
}
