// Works out the names that four earlier releases showed for a row. Review files keep the name
// beside each mark, and a mark is refused if its row never had that name. Nothing else uses these.
//
// Each release added a step to the one before, and today's name still takes those steps, so they
// come from spelling.stet. former_names.tests pins what the releases really showed.
import ./name_cells { NameCell, NamePart, ParsedCell }
import ./spelling { Parts, or_display_name, or_stand_in }
import ./titles { Affixes }

// Leaves out `today`, the name that the row has now. These releases compared `display_names` by
// their spelling. `folded` covers `spelling.texts_to_fold`.
pub fn of_row(
  cells: [NameCell],
  display_names: [Text],
  today: Str,
  folded: Map<Text, Text>,
) -> List<Text> {
  var found = List<Text>(), parsed = cells.map(cell => cell.parse(folded))
  note(edit found, or_display_name(first_release_name(cells), display_names), today)

  // Without a placeholder, the second release's name is the third's.
  if parsed.any(cell => cell.is_placeholder) {
    note(edit found, second_release_name(parsed), today)
  }

  // The third release counted every placeholder as blank.
  parsed.retain(cell => not cell.is_placeholder)
  third = spelling.basic_name(parsed)
  note(edit found, or_stand_in(third, display_names, cells), today)

  // The fourth added middle names, and the loans of a whole name that gives way.
  fourth = spelling.filled_out(third, parsed, folded)
  if fourth != third { note(edit found, fourth, today) }
  found
}

fn note(edit found: List<Text>, name: Str, today: Str) {
  if name != today and not found.has(name) { found.push(name) }
}

// The first release knew just these headings.
table first_release_part(heading: Str) -> NamePart? {
  "name" or "fullname" or "displayname" or "customername" or "contactname" => :full
  "prefix" or "nameprefix" or "salutation" or "title" => :prefix
  "firstname" or "givenname" or "forename" or "first" => :given
  "middlename" or "middle" => :middle
  "lastname" or "familyname" or "surname" or "last" => :family
  "suffix" or "namesuffix" => :suffix
  else                     => none
}

// The first release never preferred the parts to a whole name.
fn first_release_name(cells: [NameCell]) -> Text {
  Parts {
    affixes: Affixes {
      prefix: first_release_text(cells, :prefix),
      suffix: first_release_text(cells, :suffix),
    },
    whole: first_release_text(cells, :full),
    given: first_release_text(cells, :given),
    middle: first_release_text(cells, :middle),
    family: first_release_text(cells, :family),
  }.put_together()
}

fn first_release_text(cells: [NameCell], part: NamePart) -> Str {
  cells.first_where(cell => first_release_part(cell.heading) == part)?.text[..] else ""
}

// The second release read today's headings, and chose between the whole name and the parts. It
// passed over a placeholder only in Contact Name, and for another whole name. It could also double
// a family name, as in "José García GARCIA", which this doesn't. README.md gives that as a limit.
fn second_release_name(cells: [ParsedCell]) -> Text {
  if cells.any(cell => cell.part is :full)
      and cells.first_where(cell => cell.part is :contact) is some(contact)
      and contact.is_placeholder {
    return spelling.basic_name(cells.filter(cell => cell.part is not :contact))
  }

  spelling.basic_name(cells)
}
