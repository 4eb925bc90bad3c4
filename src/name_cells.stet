// The cells that a row's name is chosen from, and which of them count as blank.
import unicode
import ./folding { look_up }
import ./names { Name }

// These are in the order that a name is written. `contact` and `full` are both whole names.
pub type NamePart = prefix | contact | full | given | middle | family | suffix

// Whether the part is enough for a name, without any other.
pub fn holds_a_name(part: NamePart) -> Bool { part is :contact | :full | :given | :family }

// A filled cell of a name column. A row's are in the order of their columns.
pub data NameCell {
  part: NamePart,
  heading: Text,  // In lower case and run together, such as "contactfirstname".
  text: Text,
}

// A name cell and what it says. A placeholder, such as "n/a", counts as blank.
pub data ParsedCell {
  part: NamePart,
  heading: Str,
  text: Str,
  folded: Str,
  name: Name,
  is_placeholder: Bool,
}

pub fn NameCell.parse(self, folded: Map<Text, Text>) -> ParsedCell {
  form = look_up(folded, @text)
  name = if @part is :contact | :full { Name.parse(form) } else { Name.parse_part(form) }
  ParsedCell {
    part: @part,
    heading: @heading,
    text: @text,
    folded: form,
    is_placeholder: is_placeholder(@part, @text, form, name),
    name,
  }
}

// Whether a text from some other column would be a placeholder under the heading Name.
pub fn is_blank_under_name(text: Str, folded: Map<Text, Text>) -> Bool {
  form = look_up(folded, text)
  is_placeholder(:full, text, form, Name.parse(form))
}

fn is_placeholder(part: NamePart, text: Str, folded: Str, name: Name) -> Bool {
  match (part, text) {
    // Spelled like this, they may well be a family name and two initials.
    (:full | :family, "Null") | (:given, "N.A." | "N. A." | "N A") => false
    // Beside a Surname column, a Name column may hold just the title.
    (:contact | :full, _) => name.words.is_empty() and not names.is_title(folded)
    (:prefix | :given | :middle | :family | :suffix, _) => name == Name {}
  }
}

// Returns a part's text, or nothing if the whole name has it, apart from case, dots and commas.
pub fn unless_written_in(whole: Str, part: Str) -> Str {
  // Most rows lack one or the other. An empty name has only a part that's all dots.
  is_written = if whole.is_empty() or part.is_empty() {
    part.trim_chars(".").is_empty()
  } else {
    spaced(whole).contains(spaced(part))
  }

  if is_written { "" } else { part }
}

fn spaced(text: Str) -> Text {
  var spaced_text = " "
  for char in unicode.lower(text).chars {
    if char != '.' {
      spaced_text.push_char(if char == ',' { ' ' } else { char })
    }
  }

  spaced_text.push(' ')
  spaced_text
}

pub fn join_filled(texts: [Str]) -> Text { texts.filter(text => not text.is_empty()).join(" ") }
