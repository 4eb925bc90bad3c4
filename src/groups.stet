// Joins rows into groups, and refuses any join that would fuse different people.
import graph { Graph }
import ./comparing
import ./conflicts { Conflict, Feature }
import ./contact_names
import ./partition { Partition }
import ./rows { Row }

part groups_lemmas, groups_terms

// Two rows, by their positions in the whole list.
pub data Pair { first: Size, second: Size } where first < second

pub fn Pair.of(a: Size, b: Size) -> Pair {
  require a != b

  Pair { first: min(a, b), second: max(a, b) }
}

// What a reviewer can say of two rows. Each has a column of its name in review.csv.
pub table Answer | reason: Str {
  different      | "marked as different people"
  same           | "marked as the same person"
}

pub data Mark { answer: Answer, pair: Pair }

// What's known about who is who.
pub data People { rows: List<Row>, marks: Set<Mark> }

pub type Groups {
  pub readonly people: read People,
  pub readonly partition: Partition,
  marked_apart: Map<Size, List<Size>>,  // For each row, those that it's marked as different from.
}
  claim @partition.rows == @people.rows
  claim lists_marks(@marked_apart, @people.marks)
  claim follows_marks(@people.marks, @partition.group_of)
  claim has_only_marked_conflicts(@people, @partition.group_of)
  claim are_names_held_by_ties(@people, @partition.group_of)
  claim is_held_by_ties_and_sign_ups(@people, @partition.group_of)

// `same` marks link each row of the chain to the next, but its ends are marked as different.
pub data Contradiction { chain: List<Size> }

// Puts together the rows that `same` marks link, and each other row in a group of its own.
pub fn Groups.new(people: People) -> Groups {
  claim if succeeds { identical(result.people, people) }
  claim if succeeds { is_held_together_by_ties(people, result.partition.group_of) }
  claim fails == are_contradictory(people)

  linked = link(people)
  proof links_have_one_label(people, linked.group_of)
  for Mark { answer, pair } in people.marks {
    if answer is :different and linked.are_together(pair.first, pair.second) {
      fail Contradiction { chain: shortest_chain(people, pair) }
    }
  }

  Groups { people, partition: linked, marked_apart: index_marks(people.marks) }
}

fn link(people: People) -> Partition {
  claim result.rows == people.rows and holds_only_linked_rows(people, result.group_of)
  claim every mark in people.marks {
    if mark.answer is :same { is_followed(mark, result.group_of) }
  }

  var linked = Partition.new(people.rows)
  for Mark { answer, pair } in people.marks {
    invariant linked.rows == people.rows and holds_only_linked_rows(people, linked.group_of)
    invariant every done in people.marks {
      if done.answer is :same and not _rest.has(done) { is_followed(done, linked.group_of) }
    }

    if answer is not :same { continue }
    prove are_marked_same(people, pair.first, pair.second)
    linked.unite(linked.groups_of([pair.first, pair.second]))
  }

  linked
}

fn shortest_chain(people: People, ends: Pair) -> List<Size> {
  var links = List.filled(people.rows.size, List<Int>())
  for Mark { answer, pair } in people.marks {
    if answer is not :same { continue }
    links[pair.first].push(pair.second)
    links[pair.second].push(pair.first)
  }

  chain = Graph.of_lists(links).shortest_path(ends.first, row => row == ends.second)
  (chain else panic("marks link these rows")).map(row => Size(row))
}

fn index_marks(marks: Set<Mark>) -> Map<Size, List<Size>> {
  claim lists_marks(result, marks)

  var index = Map<Size, List<Size>>()
  for Mark { answer, pair } in marks {
    if answer is not :different { continue }
    index.get_or_insert(pair.first, []).push(pair.second)
    index.get_or_insert(pair.second, []).push(pair.first)
  }

  index
}

spec fn lists_marks(index: Map<Size, List<Size>>, marks: Set<Mark>) -> Bool {
  every mark in marks {
    if mark.answer is :different {
      lists(index, mark.pair.first, mark.pair.second)
        and lists(index, mark.pair.second, mark.pair.first)
    }
  }
}

spec fn lists(index: Map<Size, List<Size>>, row: Size, other: Size) -> Bool {
  index.get(row) is some(others) and others.has(other)
}

// Joins the groups of all these rows, or none of them if a mark or a new conflict bars it.
// Returns whether they're now together.
pub fn Groups.join(edit self, rows: [Size]) -> ignorable Bool {
  proved require are_tied_to_first(@people.rows, rows)

  // Sign-ups are placed last, or a later join could link two names through one.
  proved require is_held_together_by_ties(@people, @partition.group_of)
  claim is_held_together_by_ties(@people, @partition.group_of)
  claim identical(@people, old @people)

  if not @can_join(rows) { return false }

  groups = @partition.groups_of(rows)
  spec before = @partition
  @partition.unite(groups)
  proof union_adds_no_conflict(@people, @partition.group_of, before, groups)
  proof union_is_tied(@people, @partition.group_of, before.group_of, groups, rows)
  true
}

// Puts a sign-up's group with the owner's, unless a mark or a new conflict bars it. A group that
// has a name stays where it is, or a sign-up's mailboxes could join two customers.
pub fn Groups.place(edit self, sign_up: Size, owner: Size) {
  proved require sign_up < @people.rows.size and owner < @people.rows.size
  proved require is_sign_up_of(@people.rows[sign_up], @people.rows[owner])
  claim identical(@people, old @people)

  if @partition.is_with_a_name(sign_up) or not @can_join([owner, sign_up]) { return }

  groups = @partition.groups_of([owner, sign_up])
  spec before = @partition
  @partition.unite(groups)
  proof union_adds_no_conflict(@people, @partition.group_of, before, groups)
  proof placing_keeps_ties(@people, @partition.group_of, before.group_of, sign_up, owner)
}

// Whether these rows would be in one group after `join`.
pub fn Groups.can_join(self, rows: [Size]) -> Bool {
  groups = @partition.groups_of(rows)
  not @are_marked_apart(groups) and not @would_add_conflict(groups)
}

// Whether the group of `other` has a feature that the group of `row` lacks, or a `different` mark.
// If it has neither, joining it can't bar any later join.
pub fn Groups.could_shut_others_out(self, row: Size, other: Size) -> Bool {
  (own, group) = (@partition.group_of[row], @partition.group_of[other])
  not @partition.features[own].has_all(@partition.features[group])
    or @partition.members[group].any(member => @marked_apart.has(member))
}

// A mark between two of the groups has an end outside the largest, whose rows needn't be visited.
fn Groups.are_marked_apart(self, groups: Set<Size>) -> Bool {
  claim if not result {
    has_no_different_mark(@people.marks, @partition.group_of, groups)
  }

  largest = @partition.largest(groups)
  groups.any(
    group => group != largest and @partition.members[group].any(row => {
      @marked_apart.get(row) is some(others)
        and others.any(other => groups.has(@partition.group_of[other]))
    })
  )
}

// Whether two of the groups have a conflict between them that none of them holds yet.
// It takes a feature that the group with the most of them lacks, so only those are tried.
fn Groups.would_add_conflict(self, groups: Set<Size>) -> Bool {
  claim if not result { has_no_new_conflict(@partition.features, groups) }

  richest = groups.keys().max_by(group => @partition.features[group].size) else return false
  known = @partition.features[richest]
  var added = Set<Feature>()
  for group in groups {
    invariant every done in groups {
      if not _rest.has(done) {
        done < @partition.features.size and every feature in @partition.features[done] {
          known.has(feature) or added.has(feature)
        }
      }
    }

    if group != richest { added.add_all(@partition.features[group].difference(known)) }
  }

  prove every a in known {
    every b in known { is_excused(@partition.features, groups, a, b) }
  }

  prove every feature: Feature {
    if is_in_any(@partition.features, groups, feature) { known.has(feature) or added.has(feature) }
  }

  added.any(
    a => known.any(b => @is_new_conflict(a, b, groups))
      or added.any(b => @is_new_conflict(a, b, groups))
  )
}

fn Groups.is_new_conflict(self, a: Feature, b: Feature, groups: Set<Size>) -> Bool {
  claim if not result {
    is_excused(@partition.features, groups, a, b) and is_excused(@partition.features, groups, b, a)
  }

  if not a.conflicts_with(b) { return false }
  conflict = Conflict.of(a, b)
  not groups.any(group => conflict.is_among(@partition.features[group]))
}
