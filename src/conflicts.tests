import ./helpers { rows_from }

fn named(written: [Text]) -> List<Row> { rows_from(written.map(name => "{name}||")) }

fn features(written: [Text]) -> Set<Feature> {
  Set.of(named(written).flat_map(row => features_of(row).keys()))
}

fn conflicts_of(a: Str, b: Str) -> List<Conflict> {
  features([a])
    .keys()
    .flat_map(x => features([b]).filter(y => x.conflicts_with(y)).map(y => Conflict.of(x, y)))
}

test "words, titles and generations are three conflicts" {
  expect conflicts_of("mr bob lee jr", "mrs ann lee sr").map(each => (each.first, each.second)) == [
    (:words(["bob", "lee"]), :words(["ann", "lee"])),
    (:gender(:male), :gender(:female)),
    (:generation("jr"), :generation("sr")),
  ]
}

const spellings: List<Text> = [
  "",
  "mr",
  "lee",
  "a lee",
  "ann lee",
  "mrs ann lee",
  "ann lee jr",
  "ann lee sr",
  "bob lee",
  "acme ltd/ann lee",
  "acme ltd/a lee",
  "acme ltd//bob lee",
  "acme ltd/ann lee/bob lee",
]

test "two rows have a conflict just if their names compare as conflicting" {
  (a, b) = (each(spellings), each(spellings))
  rows = named([a, b])
  is_conflicting = rows[0].compare_names(rows[1]) is :conflicting
  expect conflicts_of(a, b).is_empty() != is_conflicting
}

test "a conflict is found among rows in either order, whatever else their names have" {
  conflict = conflicts_of("robert lee", "bob lee")[0]
  expect conflict.is_among(features(["mr bob lee", "robert lee jr"]))
  expect not conflict.is_among(features(["mr bob lee", "r lee"]))
}

test "a conflict of Contact Names isn't one of chosen names, or of one row's two cells" {
  conflict = conflicts_of("acme ltd/ann lee", "acme ltd/bob lee")[0]
  expect conflict.is_among(features(["/ann lee", "//bob lee"]))
  expect not conflict.is_among(features(["ann lee", "bob lee"]))
  expect not conflict.is_among(features(["/ann lee/bob lee", "/ann lee/bob lee"]))
}
