// Guesses whether a row that has no name may have one all the same, and so isn't a sign-up.
import unicode
import ./exports { Cell }
import ./folding { look_up }
import ./name_cells
import ./names { Name }

// `unlisted_cells` have to be folded before `suggest_a_name` can read them.
pub data Clues { displays_a_name: Bool = false, unlisted_cells: List<Text> = [] }

// `folded` covers the display names. An export's notes take long to fold, so this leaves out every
// cell that it can.
pub fn Clues.of(display_names: [Text], cells: [Cell], folded: Map<Text, Text>) -> Clues {
  // Even Mr Unknown and Mrs Unknown are two people.
  displayed = Set.of(display_names.map(text => Name.parse(look_up(folded, text))))
  if displayed.size > 1 or displayed.any(name => not name.words.is_empty()) {
    return Clues { displays_a_name: true }
  }

  var clues = Clues {}
  for cell in cells {
    if looks_like_a_name(cell) { clues.unlisted_cells.push(cell.text) }
  }

  clues
}

fn looks_like_a_name(cell: Cell) -> Bool {
  cell.is_in_possible_name_column
    and cell.text.chars.any(unicode.is_letter)
    and not cell.text.chars.any(unicode.is_digit)
    and not exports.is_answer(cell.text)
}

pub fn Clues.suggest_a_name(self, folded: Map<Text, Text>) -> Bool {
  @displays_a_name or @unlisted_cells.any(text => not name_cells.is_blank_under_name(text, folded))
}
