// Says just what conflicts between rows' names, so that a mark can excuse that and no more.
import ./names { Gender, Name }
import ./rows { Row }

// The parts of a name that can conflict, each of which is judged by itself.
pub type Detail = words(List<Text>) | gender(Gender) | generation(Text)

// Two rows' names are compared if they're in the same place. A row's leftmost Contact Name is in
// two, since it's under its heading as well.
pub type Place = chosen | leftmost_contact | under(Text)

pub data Feature { place: Place, detail: Detail }

// Such as Robert Lee against Bob Lee, or Jr against Sr, either in chosen names or in Contact Names.
pub data Conflict { is_of_chosen_names: Bool, first: Detail, second: Detail }

pub spec fn is_between(conflict: Conflict, a: Row, b: Row) -> Bool {
  any x: Feature {
    any y: Feature {
      has_feature(a, x) and has_feature(b, y) and is_made_by(conflict, x, y)
    }
  }
}

pub spec fn is_made_by(conflict: Conflict, x: Feature, y: Feature) -> Bool {
  x.conflicts_with(y) and conflict == Conflict.of(x, y)
}

pub spec fn has_feature(row: Row, feature: Feature) -> Bool {
  (feature.place is :chosen and has_detail(row.name, feature.detail))
    or any index, each in row.contact_names {
      (feature.place == :under(each.cell.heading)
          or (feature.place is :leftmost_contact and index == 0))
        and has_detail(each.name, feature.detail)
    }
}

spec fn has_detail(name: Name, detail: Detail) -> Bool {
  match detail {
    :words(words) => name.words == words
    :gender(gender) => name.gender == gender
    :generation(generation) => name.generation == generation
  }
}

pub fn features_of(row: Row) -> Set<Feature> {
  claim every feature: Feature { result.has(feature) == has_feature(row, feature) }

  var found = Set<Feature>()
  add_features(edit found, :chosen, row.name)
  for index, each in row.contact_names {
    add_features(edit found, :under(each.cell.heading), each.name)
    if index == 0 { add_features(edit found, :leftmost_contact, each.name) }
  }

  found
}

fn add_features(edit found: Set<Feature>, place: Place, name: Name) {
  found.put(Feature { place, detail: :words(name.words) })
  if name.gender is some(gender) { found.put(Feature { place, detail: :gender(gender) }) }
  if name.generation is some(text) { found.put(Feature { place, detail: :generation(text) }) }
}

pub fn Feature.conflicts_with(self, other: Feature) -> Bool {
  if @place != other.place { return false }
  match @detail {
    :words(a) => other.detail is :words(b) and names.words_conflict(a, b)
    :gender(a) => other.detail is :gender(b) and a != b
    :generation(a) => other.detail is :generation(b) and a != b
  }
}

pub fn Conflict.of(a: Feature, b: Feature) -> Conflict {
  Conflict { is_of_chosen_names: a.place is :chosen, first: a.detail, second: b.detail }
}

// Whether the rows that have these features hold this conflict.
pub fn Conflict.is_among(self, features: Set<Feature>) -> Bool {
  features.any(feature => {
    (feature.place is :chosen) == @is_of_chosen_names
      and feature.detail == @first
      and features.has(Feature { place: feature.place, detail: copy @second })
  })
}
