// Prepares names for comparison, with Python's unicodedata. folding.py answers the port.

pub port Folding {
  // Returns each name without case or Latin accents, as words that have one space between them.
  // Commas are kept, since they show that the family name comes first.
  fold(names: [Text]) readonly within forever -> List<Text>
}

// Returns the folded form of a text that `rows.prepare` has sent to Python: a name cell or a piece
// of one, a display name, a drafted name, or an unlisted cell that may be a name.
pub fn look_up(folded: Map<Text, Text>, text: Str) -> Str {
  from folded

  folded.get(text) else panic("a text is folded before it's looked up")
}
