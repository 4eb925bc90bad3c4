import ./helpers { rows_from }

test "several groups become one, which is known by the largest" {
  rows = rows_from(List.filled(5, "ann lee||"))
  var partition = Partition.new(rows)
  partition.unite(partition.groups_of([2, 3]))
  partition.unite(partition.groups_of([0, 3, 4]))
  expect partition.group_of == [2, 1, 2, 2, 2]
  expect partition.members == [[], [1], [2, 3, 0, 4], [], []]
}

test "a group keeps its words, its title and its generation once each" {
  rows = rows_from(["ann lee||", "lee, ann|m|", "ms ann lee||", "ann lee ii||", "mrs ann lee||"])
  var partition = Partition.new(rows)
  partition.unite(partition.groups_of([0, 1, 2, 3, 4]))
  expect partition.features.map(held => held.size) == [3, 0, 0, 0, 0]
}
