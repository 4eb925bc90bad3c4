// Prepares names for comparison, with Python's unicodedata. folding.py answers the port.

pub port Folding {
  // Returns each name without case or Latin accents, as words that have one space between them.
  // Commas are kept, since they show that the family name comes first.
  fold(names: [Text]) readonly within forever -> List<Text>
}

// Returns the folded form of a name cell, or of a piece of one.
pub fn look_up(folded: Map<Text, Text>, text: Str) -> Str {
  from folded

  folded.get(text) else panic("every name cell has been folded")
}
