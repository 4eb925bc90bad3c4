// Why each rule about groups still holds after a join.
part of groups

spec fn holds_only_linked_rows(people: People, labels: [Size]) -> Bool {
  labels.size == people.rows.size and every sides: List<Bool> {
    if cuts_no_same_mark(people, sides) { splits_no_label(labels, sides) }
  }
}

proof fn links_have_one_label(people: People, labels: [Size]) {
  require labels.size == people.rows.size
  require every mark in people.marks {
    if mark.answer is :same { is_followed(mark, labels) }
  }

  claim every a in 0..labels.size {
    every b in 0..labels.size {
      if are_linked(people, a, b) { labels[a] == labels[b] }
    }
  } by {
    sides = labels.map(label => label == labels[a])
    prove cuts_no_same_mark(people, sides)
    prove sides[a] == sides[b]
  }
}

spec fn has_no_different_mark(marks: Set<Mark>, labels: [Size], groups: Set<Size>) -> Bool {
  every mark in marks {
    if mark.answer is :different and mark.pair.second < labels.size {
      not (groups.has(labels[mark.pair.first]) and groups.has(labels[mark.pair.second]))
    }
  }
}

spec fn has_no_new_conflict(features: [Set<Feature>], groups: Set<Size>) -> Bool {
  every a: Feature {
    every b: Feature {
      if is_in_any(features, groups, a) and is_in_any(features, groups, b) {
        is_excused(features, groups, a, b)
      }
    }
  }
}

spec fn is_in_any(features: [Set<Feature>], groups: Set<Size>, feature: Feature) -> Bool {
  any group in groups { group < features.size and features[group].has(feature) }
}

spec fn is_excused(features: [Set<Feature>], groups: Set<Size>, a: Feature, b: Feature) -> Bool {
  opaque
  every conflict: Conflict {
    if conflicts.is_made_by(conflict, a, b) {
      any group in groups { group < features.size and holds(features[group], conflict) }
    }
  }
}

spec fn holds(features: Set<Feature>, conflict: Conflict) -> Bool {
  any x in features {
    any y in features { conflicts.is_made_by(conflict, x, y) }
  }
}

proof fn union_adds_no_conflict(
  people: People,
  labels: [Size],
  before: Partition,
  groups: Set<Size>,
) {
  require partition.is_union(labels, before.group_of, groups), before.rows == people.rows
  require has_only_marked_conflicts(people, before.group_of)
  require has_no_new_conflict(before.features, groups)
  claim has_only_marked_conflicts(people, labels)

  prove every a in 0..labels.size {
    every b in 0..labels.size {
      every conflict: Conflict {
        if labels[a] == labels[b]
            and conflicts.is_between(conflict, people.rows[a], people.rows[b]) {
          is_marked_conflict(people, labels, labels[a], conflict)
        }
      }
    }
  } by {
    was_held_before(labels, before, groups, a, b, conflict)
  }
}

proof fn was_held_before(
  labels: [Size],
  before: Partition,
  groups: Set<Size>,
  a: Size,
  b: Size,
  conflict: Conflict,
) {
  require partition.is_union(labels, before.group_of, groups)
  require has_no_new_conflict(before.features, groups)
  require a < labels.size, b < labels.size, labels[a] == labels[b]
  require conflicts.is_between(conflict, before.rows[a], before.rows[b])
  claim any x in 0..labels.size {
    any y in 0..labels.size {
      labels[x] == labels[a]
        and before.group_of[x] == before.group_of[y]
        and conflicts.is_between(conflict, before.rows[x], before.rows[y])
    }
  }

  if before.group_of[a] != before.group_of[b] {
    prove any group in groups {
      group < before.features.size and holds(before.features[group], conflict)
    }
  }
}

proof fn union_is_tied(
  people: People,
  labels: [Size],
  before: [Size],
  groups: Set<Size>,
  rows: [Size],
) {
  require partition.is_union(labels, before, groups), is_held_together_by_ties(people, before)
  require are_tied_to_first(people.rows, rows)
  require every row in rows { groups.has(before[row]) }
  require every group in groups {
    any row in rows { before[row] == group }
  }

  claim is_held_together_by_ties(people, labels)
}

proof fn placing_keeps_ties(
  people: People,
  labels: [Size],
  before: [Size],
  sign_up: Size,
  owner: Size,
) {
  require are_names_held_by_ties(people, before), is_held_by_ties_and_sign_ups(people, before)
  require sign_up < before.size, owner < before.size
  require partition.is_union(labels, before, Set.of([before[owner], before[sign_up]]))
  require is_sign_up_of(people.rows[sign_up], people.rows[owner])
  require not partition.is_named(people.rows, before, sign_up)
  claim are_names_held_by_ties(people, labels)
  claim is_held_by_ties_and_sign_ups(people, labels)
}

pub proof fn renumbering_keeps_rules(people: People, labels: [Size], before: [Size]) {
  require partition.is_union(labels, before, Set())
  require has_only_marked_conflicts(people, before)
  require are_names_held_by_ties(people, before), is_held_by_ties_and_sign_ups(people, before)
  claim has_only_marked_conflicts(people, labels)
  claim are_names_held_by_ties(people, labels)
  claim is_held_by_ties_and_sign_ups(people, labels)
}

proof fn linked_row_has_a_mark(people: People, a: Size, b: Size) {
  require are_linked(people, a, b), a != b
  claim any other in 0..people.rows.size { are_marked_same(people, a, other) }

  sides = range_list(0, people.rows.size).map(row => row == a)
  prove sides[a] != sides[b]
  prove not cuts_no_same_mark(people, sides)
}
