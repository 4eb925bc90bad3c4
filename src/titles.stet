// Gives a name the titles and generations that are in other cells of its row.
//
// That takes three steps. Each has its own test of whether the name has the title already, and no
// one test would do for all three:
//
// 1. `Affixes.with_loans` takes them from a whole name that gave way to the parts. That may be
//    someone else's name, so it asks whether the parts have any at all, and never contradicts them.
// 2. `Affixes.around` writes out the leftmost Title and Suffix cells. The name hasn't been folded
//    yet, and a Suffix may be any text, such as a degree, so it can only compare spellings.
// 3. `add_to` runs on the finished name, even a display name. The row's own cells always count,
//    so it asks whether the name is read as having that very title. It thereby catches what step 2
//    missed, such as the Ms of M.S. Patel.
import ./folding { look_up }
import ./name_cells { NameCell, ParsedCell }
import ./names { Gender, Name, also_family_names, gender_of_title }

// The generation of a row whose cells disagree, which conflicts with every other.
const several_generations = "several"

// What goes before and after a name. Either may be empty.
pub data Affixes { prefix: Text = "", suffix: Text = "" }

// `own` is what the row's parts say without the lender.
pub fn Affixes.with_loans(self, lender: ParsedCell, own: Name) -> Affixes {
  var lent = copy self
  if own.gender is none and gendered_title(lender) is some(title) {
    lent.prefix = name_cells.join_filled([@prefix, usual_spelling(title)])
  }

  if own.generation is none and lender.name.generation is some(generation) {
    lent.suffix = name_cells.join_filled([usual_spelling(generation), @suffix])
  }

  lent
}

// The man's or woman's title in a whole name, folded. A couple has neither.
fn gendered_title(cell: ParsedCell) -> Str? {
  name = cell.name
  gender = try name.gender
  is_couple =
    name.words.any(word => gender_of_title(word) is not none and not also_family_names.has(word))
  if is_couple { return none }

  // In "Dame, Ms Ann", the title is the one that isn't part of the name.
  titles = split_words(cell.folded).filter(word => gender_of_title(word) == gender)
  titles.min_by(title => name.words.has(title))
}

// Leaves out an affix that's written in `whole`, the row's whole name, which may be empty.
pub fn Affixes.around(self, name: Str, whole: Str) -> Text {
  name_cells.join_filled([
    name_cells.unless_written_in(whole, @prefix),
    name,
    name_cells.unless_written_in(whole, @suffix),
  ])
}

// Returns the name as it's shown, and as it's compared. `own` is what the row's name cells spell,
// whose title still counts if a display name was chosen. `folded` covers the name and the cells.
pub fn add_to(written: Str, own: Name, cells: [NameCell], folded: Map<Text, Text>) -> (Text, Name) {
  folded_name = look_up(folded, written)
  var name = Name.parse(folded_name), before = "", after = ""
  for word, spelled in find(cells, folded) {
    settle_generation(edit name, word)
    if not shows(name, word, folded_name) {
      if names.is_title(word) { before.add("{spelled} ") } else { after.add(" {spelled}") }
    }

    add_details(edit name, meaning_of(word))
  }

  add_details(edit name, own)
  ("{before}{written}{after}", name)
}

// Returns each title and generation once, folded, with the way to spell it.
fn find(cells: [NameCell], folded: Map<Text, Text>) -> Map<Text, Text> {
  var found = Map<Text, Text>()
  for cell in cells {
    text = look_up(folded, cell.text)
    for word in split_words(text) {
      if found.has(word) or not stands_apart(word, cell, text) { continue }
      is_whole_cell = cell.text.trim_suffix(".").lower_ascii() == word
      found[word] = if is_whole_cell { cell.text } else { usual_spelling(word) }
    }
  }

  found
}

// Whether the word is a title or a generation in its own column, or in a cell like "Mr Unknown".
fn stands_apart(word: Str, cell: NameCell, folded_cell: Str) -> Bool {
  match cell.part {
    :prefix => names.is_title(word)
    :suffix => names.is_generation(word)
    :middle => false
    :contact | :full | :given | :family => {
      (names.is_title(word) or names.is_generation(word))
        and Name.parse(folded_cell).words.is_empty()
    }
  }
}

// The II of "Lee II" is read as a family name, unless it's known to be the generation.
fn settle_generation(edit name: Name, word: Str) {
  if name.generation is none
      and names.is_generation(word)
      and name.words is [_, last]
      and last == word {
    name.generation = name.words.pop()
  }
}

// Whether a name that was read from `folded` has this title or generation, or one that means the
// same. Initials that spell it don't count, but the Mrs of "Mr & Mrs Lee" does.
fn shows(name: Name, word: Str, folded: Str) -> Bool {
  if names.is_generation(word) {
    return name.generation == word or (name.generation is not none and name.words.has(word))
  }

  gender = gender_of_title(word) else return split_words(folded).has(word)
  name.gender == gender or (name.gender is not none and name.words.has(word))
}

// What a title or a generation says by itself.
fn meaning_of(word: Str) -> Name {
  Name {
    gender: gender_of_title(word),
    generation: if names.is_generation(word) { word } else { none },
  }
}

// Adds the man's or woman's title and the generation that another cell of the row gives.
fn add_details(edit name: Name, other: Name) {
  claim name.words == old name.words

  // Nothing is made up, and nothing is lost. What conflicted with either name still conflicts,
  // unless its own cells disagree.
  claim name.gender == old name.gender or other.gender is not none
  claim name.generation == old name.generation or other.generation is not none
  claim every gender in [Gender.male, Gender.female] {
    if differs(old name.gender, gender) or differs(other.gender, gender) {
      differs(name.gender, gender)
    }
  }

  claim every generation: Text {
    if generation != several_generations
        and (differs(old name.generation, generation) or differs(other.generation, generation)) {
      differs(name.generation, generation)
    }
  }

  if other.gender is some(gender) {
    name.gender = if name.gender is none or name.gender == gender { gender } else { :both }
  }

  if other.generation is some(generation) {
    name.generation = if name.generation is none or name.generation == generation {
      generation
    } else {
      several_generations
    }
  }
}

spec fn differs<T: Equal>(detail: T?, other: T) -> Bool { detail is some(own) and own != other }

// How a folded title or generation is written.
fn usual_spelling(word: Str) -> Text {
  if word is "ii" | "iii" | "iv" {
    word.upper_ascii()
  } else {
    "{word[..1].upper_ascii()}{word[1..]}"
  }
}

fn split_words(folded: Str) -> List<Str> { folded.split_in(ascii_set(" ,")).list() }
