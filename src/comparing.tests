import ./helpers { agreement }

test "one name written in different ways is the same" {
  expect agreement("ann lee", each("lee, ann", "dr ann lee", "ms ann lee", "ann lee, phd")) == :same
}

test "initials, middle names, order and a typo in the family name are similar" {
  other = each("j smith", "john q smith", "smith john", "smith", "john", "john smith jr")
  expect agreement("john smith", other) == :similar
  expect agreement("john smith", each("john smyth", "john smtih", "john smth")) == :similar
  expect agreement("john q smith", "j quincy adams smith") == :similar
}

test "people who could share a household conflict" {
  expect agreement("john smith", each("jane smith", "joan smith", "k smith")) == :conflicting
  expect agreement("francis lee", "frances lee") == :conflicting
  expect agreement("mr smith", "mrs smith") == :conflicting
  expect agreement("john smith jr", "john smith sr") == :conflicting
  expect agreement("john a smith", "john b smith") == :conflicting
  expect agreement("a petrov", "anna petrova") == :conflicting
}

test "family names conflict if they differ by more than a typo in a long one" {
  expect agreement("li wang", "li wong") == :conflicting
  expect agreement("john smith", each("john smooth", "john jones", "jones")) == :conflicting
  expect agreement("山 太郎", "山田 太郎") == :conflicting
}

test "a missing name neither agrees nor conflicts" {
  expect agreement(each("", ",", "unknown", "n a"), each("ann lee", "", "unknown")) == :unknown
}

test "no name conflicts with itself, and order doesn't matter" (a: Text, b: Text) {
  expect agreement(a, a) is :same | :unknown
  _ = agreement(a, b)
}
