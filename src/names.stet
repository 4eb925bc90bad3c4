// Takes a folded name apart. The names that old marks use depend on this: see former_names.stet.
import unicode

// A row whose cells disagree is `both`, which conflicts with either.
pub type Gender = male | female | both

pub data Name {
  words: List<Text> = [],    // The given name comes first. There are none if the name is missing.
  gender: Gender? = none,    // This comes from a title, and tells Mr Smith from Mrs Smith.
  generation: Text? = none,  // Such as "jr".
}

const placeholders: List<Text> = ["unknown", "n a", "none", "null", "no name"]
const neutral_titles: List<Text> = ["dr", "doctor", "prof", "professor", "rev", "mx"]
const generations: List<Text> = ["jr", "sr", "ii", "iii", "iv"]

// These titles and generations are family names too, so they count only in their usual places.
pub const also_family_names: List<Text> = ["sir", "dame", "doctor", "ii", "iv"]

// Folding turns a dot into a space, so each degree has several spellings.
const degrees: List<Text> = [
  "phd", "ph d", "p h d", "md", "m d", "esq", "e s q", "mba", "m b a", "cpa", "c p a", "bsc",
  "b sc", "b s c", "msc", "m sc", "m s c",
]

// These are degrees even after one word, as in "Dr Lee PhD". The others could be a name or
// initials.
const sure_degrees: List<Text> = ["phd", "md", "esq"]

pub table gender_of_title(word: Str) -> Gender? {
  "mr" or "sir"                     => :male
  "mrs" or "ms" or "miss" or "dame" => :female
  else                              => none
}

pub fn is_title(word: Str) -> Bool {
  gender_of_title(word) is not none or neutral_titles.has(word)
}

pub fn is_generation(word: Str) -> Bool { generations.has(word) }

// Reads a name that came from `Folding.fold`, such as "dr ann lee" or "smith, john, jr".
pub fn Name.parse(folded: Str) -> Name { Name.parse_beside(folded, other_words: 0) }

// Reads a given or family name that has a cell to itself, such as "smith jr".
pub fn Name.parse_part(folded: Str) -> Name { Name.parse_beside(folded, other_words: 1) }

// `other_words` counts the words of the name that aren't in `folded`.
fn Name.parse_beside(folded: Str, other_words: Size) -> Name {
  require other_words <= 1

  var name = Name {}, words_before = other_words
  var parts: List<List<Text>> = folded.split(',').map(part => part.words().map(word => "{word}"))
  for index, edit part in parts {
    // Before any comma, a word has to be the third to count as a suffix, since Ii is a family name.
    words_to_leave = if index == 0 { 2 - other_words } else { 0 }
    name.take_suffixes(edit part, words_before, words_to_leave)

    // There's a family name before the first comma, even if it's Doctor.
    words_before = max(words_before + count_after_titles(part), 1)
  }

  var family = parts.remove(0), given = parts.flat_map(part => part)
  if count_after_titles(given) > 0 {
    // In "Sir Smith II, John", the title and the generation stand around the family name.
    name.take_suffixes(edit family, words_before: 0, words_to_leave: 1)
    name.take_titles(edit family)
  }

  var words = given
  words.append(family)
  name.take_titles(edit words)
  name.take_stray_generation(edit words)

  // "Mr Unknown" and "Mr" have no name, but are still not a Mrs.
  is_lone_title = other_words == 0
    and words is [only]
    and not also_family_names.has(only)
    and name.take_title(only)
  if is_lone_title or are_placeholders(words) { name } else { Name { ..name, words } }
}

// There may be several, as in "Unknown Unknown".
fn are_placeholders(words: [Text]) -> Bool {
  var at = 0
  while at < words.size {
    if placeholders.has(words[at]) {
      at += 1
    } else if at + 1 < words.size and placeholders.has("{words[at]} {words[at + 1]}") {
      at += 2
    } else {
      return false
    }
  }

  true
}

// `words_before` counts the words of the name that come before these, apart from titles.
fn Name.take_suffixes(edit self, edit words: List<Text>, words_before: Size, words_to_leave: Size) {
  while words.size > words_to_leave {
    last = words[words.size - 1]
    if generations.has(last) and @generation is none {
      @generation = last
      words.truncate(words.size - 1)
    } else {
      start = find_last_degree(words, words_before) else return
      words.truncate(start)
    }
  }
}

// If the words end with a degree, returns where it starts.
fn find_last_degree(words: [Text], words_before: Size) -> Size? {
  for size in 1..=min(words.size, 3) {
    (start, ending) = (words.size - size, words.last_items(size).join(" "))
    if not degrees.has(ending) { continue }

    // "Lee, A.M.D." has three initials.
    is_initials =
      ending == "m d" and words_before == 1 and words.all(word => word.char_count() == 1)
    follows_two_words = words_before + count_after_titles(words[..start]) >= 2
    if sure_degrees.has(ending) or (follows_two_words and not is_initials) { return start }
  }

  none
}

fn count_after_titles(words: [Text]) -> Size {
  words.size - (words.find_where(word => not is_title(word)) else words.size)
}

// A title may be anywhere, since a name is often put together from cells, as in "Jane Mrs Smith".
fn Name.take_titles(edit self, edit words: List<Text>) {
  if not words.any(word => is_title(word)) { return }

  var kept = List<Text>()
  for index, word in words {
    could_be_title = if index == words.size - 1 {
      word is "mr" | "mrs" and not kept.is_empty()
    } else {
      kept.is_empty() or not also_family_names.has(word)
    }

    if not (could_be_title and @take_title(word)) { kept.push(word) }
  }

  words = kept
}

// Returns false if the word has to stay in the name, as the Mrs does in "Mr & Mrs Smith".
fn Name.take_title(edit self, word: Str) -> Bool {
  gender = gender_of_title(word) else return neutral_titles.has(word)
  if @gender is none { @gender = gender }
  @gender == gender
}

// Finds the Jr in "John Jr Smith" or "Smith Jr". A first word stays, since JR may be initials.
fn Name.take_stray_generation(edit self, edit words: List<Text>) {
  if @generation is not none { return }
  for index in 1..words.size {
    is_family_name = index == words.size - 1 and also_family_names.has(words[index])
    if generations.has(words[index]) and not is_family_name {
      @generation = words.remove(index)
      return
    }
  }
}

// Names that agree as `:same` have the same key. It's empty for a missing name.
pub fn Name.key(self) -> Text { @words.join(" ") }

// Whether the name is like Lee or Acme, which a whole household or firm could go by.
pub fn Name.is_one_word(self) -> Bool {
  claim if @words is [only] and not is_cjk(only) { result }

  not @words.is_empty() and count_after_titles(@words) <= 1 and not @words.any(word => is_cjk(word))
}

// Chinese, Japanese and Korean write a whole name without a space.
fn is_cjk(word: Str) -> Bool {
  word.chars.any(char => unicode.script(char) is :han | :bopomofo | :hiragana | :katakana | :hangul)
}
