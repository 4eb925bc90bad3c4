import ./helpers { Sample, rows_for, rows_from }

test "the strongest matches come first, and ties are in row order" {
  found = find(rows_from(["ann lee||", "ann lee|m|", "ann lee|m|", "bob ray||"]), 4)
  expect found.map(each => each.pair) == [Pair.of(1, 2), Pair.of(0, 1), Pair.of(0, 2)]
}

test "comparing all pairs finds nothing more, but for namesakes with a widespread value" (
  samples: List<Sample>,
) {
  rows = rows_for(samples)
  rare_limit = each(2, 4)
  census = Census.of(rows, rare_limit)
  found = Set.of(find(rows, rare_limit).map(each => each.pair))
  for second in 0..rows.size {
    for first in 0..second {
      evidence = census.compare(rows[first], rows[second])
      shares_only_widespread = [evidence.mailbox, evidence.phone].all(
        shared => shared is none or shared?.frequency == :widespread
      )
      may_be_left_out = shares_only_widespread
        and evidence.names is :same
        and evidence.name_frequency is not :rare
        and not evidence.is_firm()
      if not may_be_left_out {
        expect found.has(Pair { first, second }) == evidence.is_notable()
      }
    }
  }
}
