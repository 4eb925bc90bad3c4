// Gives a name the titles and generations that stand apart from it, in other cells of its row.
import ./folding { look_up }
import ./name_cells { NameCell }
import ./names { Name }

// Returns the name as it's shown, and as it's compared. `folded` covers it and the cells.
pub fn add_to(written: Str, cells: [NameCell], folded: Map<Text, Text>) -> (Text, Name) {
  folded_name = look_up(folded, written)
  var name = Name.parse(folded_name), before = "", after = ""
  for word, spelled in find(cells, folded) {
    name.settle_generation(word)
    if not name.shows(word, folded_name) {
      if names.is_title(word) { before.add("{spelled} ") } else { after.add(" {spelled}") }
    }

    name.add_details_of(Name.of_detail(word))
  }

  ("{before}{written}{after}", name)
}

// Returns each title and generation once, folded, with the way to spell it.
fn find(cells: [NameCell], folded: Map<Text, Text>) -> Map<Text, Text> {
  var found = Map<Text, Text>()
  for cell in cells {
    text = look_up(folded, cell.text)
    for word in names.split_words(text) {
      if found.has(word) or not stands_apart(word, cell, text) { continue }
      is_whole_cell = cell.text.trim_suffix(".").lower_ascii() == word
      found[word] = if is_whole_cell { cell.text } else { names.usual_spelling(word) }
    }
  }

  found
}

// Whether the word is a title or a generation in its own column, or in a cell like "Mr Unknown".
fn stands_apart(word: Str, cell: NameCell, folded_cell: Str) -> Bool {
  match cell.part {
    :prefix => names.is_title(word)
    :suffix => names.is_generation(word)
    :middle => false
    :contact | :full | :given | :family => {
      (names.is_title(word) or names.is_generation(word))
        and Name.parse(folded_cell).words.is_empty()
    }
  }
}
