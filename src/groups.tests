import ./helpers { different, rows_from }

fn groups_after(lines: [Text], marks: [Mark], joins: [Pair]) -> List<Size> {
  people = People { rows: rows_from(lines), marks: Set.of(marks) }
  var groups = Groups.new(people)
  for pair in joins { groups.join([pair.first, pair.second]) }
  groups.partition.group_of
}

const three_alike: List<Text> = ["ann lee|m|p", "ann lee|m|p", "ann lee|m|p"]

test "joins carry through a third row" {
  expect groups_after(three_alike, [], [Pair.of(0, 1), Pair.of(1, 2), Pair.of(0, 2)]) == [0, 0, 0]
}

test "marked rows stay apart, even through a third row" {
  marks = [different(2, 0)]
  expect groups_after(three_alike, marks, [Pair.of(0, 2)]) == [0, 1, 2]
  expect groups_after(three_alike, marks, [Pair.of(0, 1), Pair.of(1, 2)]) == [0, 0, 2]
  expect groups_after(three_alike, marks, [Pair.of(1, 2), Pair.of(0, 1)]) == [0, 1, 1]
}

test "a short or missing name can't bridge two that conflict" {
  lines: List<Text> = ["john smith|m|p", "{each("j smith", "")}|m|p", "jane smith|m|p"]
  expect groups_after(lines, [], [Pair.of(0, 1), Pair.of(1, 2)]) == [0, 0, 2]
}

test "a chain of typos stops where its ends no longer match" {
  lines: List<Text> = ["al barton|m|p", "al burton|m|p", "al button|m|p"]
  expect groups_after(lines, [], [Pair.of(0, 1), Pair.of(1, 2)]) == [0, 0, 2]
}

test "several rows are joined whole, or not at all" {
  (marks, expected): (List<Mark>, List<Size>) =
    each(([], [0, 0, 0]), ([different(1, 2)], [0, 1, 2]))
  people = People { rows: rows_from(three_alike), marks: Set.of(marks) }
  var groups = Groups.new(people)
  groups.join([0, 1, 2])
  expect groups.partition.group_of == expected
}
