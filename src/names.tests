// Compares two folded names both ways round.
fn agreement(a: Str, b: Str) -> Agreement {
  forward = compare(Name.parse(a), Name.parse(b))
  expect compare(Name.parse(b), Name.parse(a)) == forward
  forward
}

test "titles and suffixes are set aside, and the given name comes first" {
  expected = Name { words: ["john", "smith"], gender: :male, generation: "jr" }
  written = each("mr john smith jr", "mr john smith, jr", "smith, mr john jr", "smith, mr john, jr")
  expect Name.parse(written) == expected
}

test "a lone family name may have a Mrs or a Jr after it" {
  expect agreement("smith mrs", "mr smith") == :conflicting
  expect agreement("smith jr", "smith, sr") == :conflicting
}

test "a family name that's spelled like a title or a generation stays in the name" {
  expect Name.parse(each("naosuke ii", "ii, naosuke", "ii, dr naosuke"))
    == Name { words: ["naosuke", "ii"] }
  expect Name.parse("paul dame smith") == Name { words: ["paul", "dame", "smith"] }
  expect Name.parse(each("paul dame", "dame, paul")) == Name { words: ["paul", "dame"] }
  expect agreement("sir smith, john", "mr john smith") == :same
}

test "a couple isn't taken for either of them" {
  expect agreement("mr mrs john smith", each("mr john smith", "mrs john smith")) == :conflicting
}

test "one name written in different ways is the same" {
  expect agreement("ann lee", each("lee, ann", "dr ann lee", "ms ann lee", "ann lee, phd")) == :same
}

test "what could be initials or a family name isn't a degree" {
  expect Name.parse(each("lee, m d", "lee, dr m d", "lee, m d , ph d", "lee, m d m b a")).words
    == ["m", "d", "lee"]
  expect Name.parse("lee, a m d").words == ["a", "m", "d", "lee"]
  expect Name.parse(each("ann mba", "mrs ann mba", "mba, ann")).words == ["ann", "mba"]
  expect Name.parse("ann marie m ba").words == ["ann", "marie", "m", "ba"]
}

test "a degree may come before a Jr, and PhD may follow one word" {
  expect agreement("john smith jr", each("john smith m d jr", "john smith, m d , jr")) == :same
  expect agreement("lee", each("lee, phd", "dr lee phd")) == :same
}

test "any other title or degree is part of the name" {
  expect agreement("ann lee", each("ann lee, dds", "judge ann lee")) == :conflicting
}

test "initials, middle names, order and a typo in the family name are similar" {
  other = each("j smith", "john q smith", "smith john", "smith", "john", "john smith jr")
  expect agreement("john smith", other) == :similar
  expect agreement("john smith", each("john smyth", "john smtih", "john smth")) == :similar
  expect agreement("john q smith", "j quincy adams smith") == :similar
}

test "people who could share a household conflict" {
  expect agreement("john smith", each("jane smith", "joan smith", "k smith")) == :conflicting
  expect agreement("francis lee", "frances lee") == :conflicting
  expect agreement("mr smith", "mrs smith") == :conflicting
  expect agreement("john smith jr", "john smith sr") == :conflicting
  expect agreement("john a smith", "john b smith") == :conflicting
  expect agreement("a petrov", "anna petrova") == :conflicting
}

test "other family names conflict" {
  expect agreement("li wang", "li wong") == :conflicting
  expect agreement("john smith", each("john smooth", "john jones", "jones")) == :conflicting
  expect agreement("山 太郎", "山田 太郎") == :conflicting
}

test "a missing name neither agrees nor conflicts" {
  expect agreement(each("", ",", "unknown", "n a"), each("ann lee", "", "unknown")) == :unknown
}

test "a title doesn't make a name of a placeholder, but still tells Mr from Mrs" {
  expect agreement(each("mr unknown", "mr", "unknown, unknown", "n a n a"), "mr bob ray")
    == :unknown
  expect agreement(each("mr unknown", "mr"), each("mrs unknown", "mrs ann lee")) == :conflicting
}

test "no name conflicts with itself, and order doesn't matter" (a: Text, b: Text) {
  expect agreement(a, a) is :same | :unknown
  _ = agreement(a, b)
}
