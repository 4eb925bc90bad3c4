// Keeps track of which rows are in which group. groups.stet decides which may be put together.
import ./conflicts { Feature }
import ./rows { Row }

// A group is known by one of its rows. The other rows' lists are empty.
pub type Partition {
  pub readonly rows: [Row],
  pub readonly group_of: List<Size>,
  pub readonly members: List<List<Size>>,

  // What a group's names are made of, so that each is compared once, however many rows have it.
  pub readonly features: List<Set<Feature>>,
}
  claim @group_of.size == @rows.size and @members.size == @rows.size
  claim @features.size == @rows.size
  claim every row, group in @group_of { group < @members.size and @members[group].has(row) }
  claim every group, listed in @members {
    every row in listed { row < @group_of.size and @group_of[row] == group }
  }
  claim every row, group in @group_of {
    every feature: Feature {
      if conflicts.has_feature(@rows[row], feature) { @features[group].has(feature) }
    }
  }
  claim every group, held in @features {
    every feature in held {
      any row, own in @group_of { own == group and conflicts.has_feature(@rows[row], feature) }
    }
  }

// Puts each row in a group of its own.
pub fn Partition.new(rows: [Row]) -> Partition {
  Partition {
    rows,
    group_of: List.filled_by(rows.size, row => row),
    members: List.filled_by(rows.size, row => [row]),
    features: rows.map(row => conflicts.features_of(row)),
  }
}

pub fn Partition.are_together(self, a: Size, b: Size) -> Bool { @group_of[a] == @group_of[b] }

// Whether this row or another in its group has a name.
pub fn Partition.is_with_a_name(self, row: Size) -> Bool {
  claim result == is_named(@rows, @group_of, row)

  prove every each in @rows {
    conflicts.has_feature(each, Feature { place: :chosen, detail: :words(each.name.words) })
  }

  @features[@group_of[row]].any(
    feature => feature.place is :chosen and feature.detail is :words(words) and not words.is_empty()
  )
}

pub spec fn is_named(rows: [Row], labels: [Size], row: Int) -> Bool {
  labels.size == rows.size and 0 <= row < rows.size and any other in 0..rows.size {
    labels[other] == labels[row] and not rows[other].name.words.is_empty()
  }
}

pub fn Partition.groups_of(self, rows: [Size]) -> Set<Size> {
  Set.of(rows.map(row => @group_of[row]))
}

pub fn Partition.largest(self, groups: Set<Size>) -> Size {
  groups.keys().max_by(group => @members[group].size) else panic("there's at least one group")
}

// Makes one group of several. Keeping the largest in place means that no row moves more than
// log n times.
pub fn Partition.unite(edit self, groups: Set<Size>) {
  claim @rows == old @rows and is_union(@group_of, old @group_of, groups)

  to = @largest(groups)
  for from in groups {
    invariant every row, group in old @group_of {
      @group_of[row] == if groups.has(group) and not _rest.has(group) { to } else { group }
    }

    if from != to { @move_group(from, to) }
  }
}

fn Partition.move_group(edit self, from: Size, to: Size) {
  require from != to
  claim @rows == old @rows
  claim every row, group in old @group_of {
    @group_of[row] == if group == from { to } else { group }
  }

  moved = replace(edit @members[from], [])
  relabel(edit @group_of, moved, to)
  @members[to].extend(moved)
  features = replace(edit @features[from], Set())
  @features[to].add_all(features)
}

// Two rows have one label just if they had before, or were both in these groups.
pub spec fn is_union(labels: [Size], before: [Size], groups: Set<Size>) -> Bool {
  labels.size == before.size and every a in 0..labels.size {
    every b in 0..labels.size {
      (labels[a] == labels[b])
        == (before[a] == before[b] or (groups.has(before[a]) and groups.has(before[b])))
    }
  }
}

fn relabel(edit labels: [Size], moved: [Size], to: Size) {
  require every row in moved { row < labels.size }
  claim every row in 0..labels.size {
    labels[row] == if moved.has(row) { to } else { (old labels)[row] }
  }

  for row in moved { labels[row] = to }
}
