// The cells that a row's name is chosen from, and which of them count as blank.
import ./folding { look_up }
import ./names { Name }

// These are in the order that a name is written. `contact` and `full` are both whole names.
pub type NamePart = prefix | contact | full | given | middle | family | suffix

// Whether the part is enough for a name, without any other.
pub fn holds_a_name(part: NamePart) -> Bool { part is :contact | :full | :given | :family }

// A filled cell of a name column. A row's are in the order of their columns.
pub data NameCell {
  part: NamePart,
  heading: Text,  // In lower case and run together, such as "contactfirstname".
  text: Text,
}

pub fn is_placeholder(cell: NameCell, folded: Map<Text, Text>) -> Bool {
  text = look_up(folded, cell.text)
  match (cell.part, cell.text[..]) {
    // Spelled like this, they may well be a family name and two initials.
    (:full | :family, "Null") | (:given, "N.A." | "N. A." | "N A") => false
    // Beside a Surname column, a Name column may hold just the title.
    (:contact | :full, _) => Name.parse(text).words.is_empty() and not names.is_title(text)
    (:prefix | :given | :middle | :family | :suffix, _) => Name.parse_part(text) == Name {}
  }
}
