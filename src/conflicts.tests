import ./helpers { rows_from }

fn named(written: [Text]) -> List<Row> { rows_from(written.map(name => "{name}||")) }

fn conflicts_of(a: Str, b: Str) -> List<Conflict> {
  rows = named([a, b])
  between(rows[0], rows[1])
}

test "words, titles and generations are three conflicts" {
  expect conflicts_of("mr bob lee jr", "mrs ann lee sr") == [
    Conflict { kind: :chosen, first: :words(["bob", "lee"]), second: :words(["ann", "lee"]) },
    Conflict { kind: :chosen, first: :gender(:male), second: :gender(:female) },
    Conflict { kind: :chosen, first: :generation("jr"), second: :generation("sr") },
  ]
}

const spellings: List<Text> = [
  "",
  "mr",
  "lee",
  "a lee",
  "ann lee",
  "mrs ann lee",
  "ann lee jr",
  "ann lee sr",
  "bob lee",
  "acme ltd/ann lee",
  "acme ltd/a lee",
  "acme ltd//bob lee",
  "acme ltd/ann lee/bob lee",
]

test "two rows have a conflict just if their names compare as conflicting" {
  rows = named([each(spellings), each(spellings)])
  is_conflicting = rows[0].compare_names(rows[1]) is :conflicting
  expect between(rows[0], rows[1]).is_empty() != is_conflicting
}

test "a conflict is found among rows in either order, whatever else their names have" {
  conflict = conflicts_of("robert lee", "bob lee")[0]
  rows = named(["mr bob lee", "robert lee jr", "r lee"])
  expect conflict.is_among(rows, [0, 1]) and not conflict.is_among(rows, [0, 2])
}

test "a conflict of Contact Names isn't one of chosen names, or of one row's two cells" {
  conflict = conflicts_of("acme ltd/ann lee", "acme ltd/bob lee")[0]
  expect conflict.is_among(named(["/ann lee", "//bob lee"]), [0, 1])
  expect not conflict.is_among(named(["ann lee", "bob lee"]), [0, 1])
  expect not conflict.is_among(named(["/ann lee/bob lee", "/ann lee/bob lee"]), [0, 1])
}
