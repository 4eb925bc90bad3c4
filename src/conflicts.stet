// Says just what conflicts between rows' names, so that a mark can excuse that and no more.
import ./comparing
import ./contact_names
import ./names { Gender, Name }
import ./rows { Row }

// The parts of a name that can conflict, each of which is judged by itself.
pub type Detail = words(List<Text>) | gender(Gender) | generation(Text)

// Two rows' names are compared if they're in the same place. A row's leftmost Contact Name is in
// two, since it's under its heading as well.
pub type Place = chosen | leftmost_contact | under(Text)

pub data Feature { place: Place, detail: Detail }

// Such as Robert Lee against Bob Lee, or Jr against Sr, either in chosen names or in Contact Names.
pub data Conflict { is_of_chosen_names: Bool, first: Detail, second: Detail }

pub spec fn is_between(conflict: Conflict, a: Row, b: Row) -> Bool {
  any x: Feature {
    any y: Feature {
      has_feature(a, x) and has_feature(b, y) and is_made_by(conflict, x, y)
    }
  }
}

pub spec fn is_made_by(conflict: Conflict, x: Feature, y: Feature) -> Bool {
  x.place == y.place
    and conflict.is_of_chosen_names == (x.place is :chosen)
    and conflict.first == x.detail
    and conflict.second == y.detail
    and clash(conflict.first, conflict.second)
}

pub spec fn clash(first: Detail, second: Detail) -> Bool {
  match (first, second) {
    (:words(a), :words(b)) => comparing.words_conflict(a, b)
    (:gender(a), :gender(b)) => a != b
    (:generation(a), :generation(b)) => a != b
    else => false
  }
}

pub spec fn has_feature(row: Row, feature: Feature) -> Bool {
  (feature.place is :chosen and has_detail(row.name, feature.detail))
    or any index, each in row.contact_names {
      (feature.place == :under(each.cell.heading)
          or (feature.place is :leftmost_contact and index == 0))
        and has_detail(each.name, feature.detail)
    }
}

spec fn has_detail(name: Name, detail: Detail) -> Bool {
  match detail {
    :words(words) => name.words == words
    :gender(gender) => name.gender == gender
    :generation(generation) => name.generation == generation
  }
}

// Whenever two rows' chosen names or Contact Names compare as conflicting, there's a Conflict.
pub proof fn covers_every_comparison(a: Row, b: Row) {
  require comparing.compare(a.name, b.name) is :conflicting
    or contact_names.conflict(a.contact_names, b.contact_names)
  claim any conflict: Conflict { is_between(conflict, a, b) }

  if contact_names.find_conflict(a.contact_names, b.contact_names) is some((i, j)) {
    (x, y) = (a.contact_names[i], b.contact_names[j])
    place: Place = if i == 0 and j == 0 { :leftmost_contact } else { :under(x.cell.heading) }
    covers_names(a, b, place, x.name, y.name)
  } else {
    covers_names(a, b, :chosen, a.name, b.name)
  }
}

proof fn covers_names(a: Row, b: Row, place: Place, x: Name, y: Name) {
  require comparing.compare(x, y) is :conflicting, has_name(a, place, x), has_name(b, place, y)
  claim any conflict: Conflict { is_between(conflict, a, b) }

  (first, second): (Detail, Detail) = if x.gender is some(p) and y.gender is some(q) and p != q {
    (:gender(p), :gender(q))
  } else if x.generation is some(p) and y.generation is some(q) and p != q {
    (:generation(p), :generation(q))
  } else {
    (:words(x.words), :words(y.words))
  }

  prove has_feature(a, Feature { place, detail: first })
  prove has_feature(b, Feature { place, detail: second })
  prove is_between(Conflict { is_of_chosen_names: place is :chosen, first, second }, a, b)
}

spec fn has_name(row: Row, place: Place, name: Name) -> Bool {
  every feature: Feature {
    if feature.place == place and has_detail(name, feature.detail) { has_feature(row, feature) }
  }
}

pub fn features_of(row: Row) -> Set<Feature> {
  claim every feature: Feature { result.has(feature) == has_feature(row, feature) }

  var found = Set<Feature>()
  add_features(edit found, :chosen, row.name)
  for index, each in row.contact_names {
    invariant every feature in found { has_feature(row, feature) }
    invariant lists_name(found, :chosen, row.name)
    invariant every done in row.contact_names[..index] {
      lists_name(found, :under(done.cell.heading), done.name)
    }

    invariant if index > 0 {
      lists_name(found, :leftmost_contact, row.contact_names[0].name)
    }

    add_features(edit found, :under(each.cell.heading), each.name)
    if index == 0 { add_features(edit found, :leftmost_contact, each.name) }
  }

  found
}

spec fn lists_name(features: Set<Feature>, place: Place, name: Name) -> Bool {
  every feature: Feature {
    if feature.place == place and has_detail(name, feature.detail) { features.has(feature) }
  }
}

fn add_features(edit found: Set<Feature>, place: Place, name: Name) {
  claim every feature: Feature {
    found.has(feature)
      == ((old found).has(feature) or (feature.place == place and has_detail(name, feature.detail)))
  }

  found.put(Feature { place, detail: :words(name.words) })
  if name.gender is some(gender) { found.put(Feature { place, detail: :gender(gender) }) }
  if name.generation is some(text) { found.put(Feature { place, detail: :generation(text) }) }
}

pub fn Feature.conflicts_with(self, other: Feature) -> Bool {
  claim result == (@place == other.place and clash(@detail, other.detail))
  claim result == (@place == other.place and clash(other.detail, @detail))

  if @place != other.place { return false }
  match @detail {
    :words(a) => other.detail is :words(b) and comparing.words_conflict(a, b)
    :gender(a) => other.detail is :gender(b) and a != b
    :generation(a) => other.detail is :generation(b) and a != b
  }
}

pub fn Conflict.of(a: Feature, b: Feature) -> Conflict {
  Conflict { is_of_chosen_names: a.place is :chosen, first: a.detail, second: b.detail }
}

// Whether the rows that have these features hold this conflict.
pub fn Conflict.is_among(self, features: Set<Feature>) -> Bool {
  features.any(feature => {
    (feature.place is :chosen) == @is_of_chosen_names
      and feature.detail == @first
      and features.has(Feature { place: feature.place, detail: copy @second })
  })
}
