// Writes known people into exports in many ways, and expects the merge to find just those people.
import csv
import ./groups { People }
import ./helpers { Columns, export_of, rows_in_all }
import ./merging
import ./names { Name }
import ./reports

// `plain` is the name without accents or punctuation.
table Person | given: Str | family: Str    | suffix: Str | plain: Str {
  ann        | "Ann"      | "Lee"          | ""          | "ann lee"
  bob        | "Bob"      | "Lee"          | ""          | "bob lee"
  mary       | "Mary Ann" | "Lee"          | ""          | "mary ann lee"
  annable    | "Ann"      | "Annable"      | ""          | "ann annable"
  jose       | "José"     | "García-Núñez" | ""          | "jose garcia nunez"
  son        | "John"     | "Smith"        | "Jr"        | "john smith jr"
  father     | "John"     | "Smith"        | "Sr"        | "john smith sr"
}

type Layout =
  | whole
  | parts
  | firm_and_parts
  | firm_with_family_name_and_parts
  | firm_with_given_name_and_parts
  | firm_and_contact
  | firm_and_contact_and_parts
  | blank_contact
  | placeholder_contact
  | placeholder_parts
  | whole_and_parts
  | family_first_and_parts
  | suffix_only_in_family_name
  | given_and_family_as_name
  | given_and_whole
  | whole_and_family
  | whole_and_family_with_suffix
  | given_as_name_and_family
  | firm_and_contact_person
  | client_name
  | contact_parts
  | customer_parts_and_firm
  | client_and_billing_parts
  | blank_parts_and_billing_parts
  | bare_contact_and_numbers
  | bare_customer_and_number
  | bare_client
  | blank_contact_and_bare_customer
  | numbers_and_whole
  | numbers_and_parts

fn Layout.columns(self, person: Person) -> Columns {
  (given, family, suffix) = (person.given, person.family, person.suffix)
  (whole, last) = ("{given} {family} {suffix}", "{family} {suffix}")
  both: Columns = [("First Name", given), ("Last Name", family)]
  parts = both + [("Suffix", suffix)]
  match self {
    :whole => [("Name", whole)]
    :parts => parts
    :firm_and_parts => parts + [("Name", "Acme Ltd")]
    :firm_with_family_name_and_parts => parts + [("Name", "Ray & {family}")]
    :firm_with_given_name_and_parts => parts + [("Name", "{given} Designs")]
    :firm_and_contact => [("Name", "Acme Ltd"), ("Contact Name", whole)]
    :firm_and_contact_and_parts => both + [("Name", "Acme Ltd"), ("Contact Name", whole)]
    :blank_contact => [("Name", whole), ("Contact Name", "")]
    :placeholder_contact => [("Name", whole), ("Contact Name", "n/a")]
    :placeholder_parts => [("Name", whole), ("First Name", "n/a"), ("Last Name", "-")]
    :whole_and_parts => both + [("Name", person.plain)]
    :family_first_and_parts => both + [("Name", "{family}, {given}, {suffix}")]
    :suffix_only_in_family_name => [
      ("Name", "{given} {family}"),
      ("First Name", given),
      ("Last Name", last),
    ]
    :given_and_family_as_name => [("First name", given), ("Name", family), ("Suffix", suffix)]
    :given_and_whole => [("First name", given), ("Name", person.plain)]
    :whole_and_family => [("Name", person.plain), ("Surname", family)]
    :whole_and_family_with_suffix => [("Name", "{family}, {given} {suffix}"), ("Surname", last)]
    :given_as_name_and_family => [("Name", given), ("Surname", last)]
    :firm_and_contact_person => [("Customer Name", "Acme Ltd"), ("Contact Person", whole)]
    :client_name => [("client_name", whole)]
    :contact_parts => [("Contact First Name", given), ("Contact Last Name", last)]
    :customer_parts_and_firm => [
      ("Name", "Acme Ltd"),
      ("customer_forename", given),
      ("customer_surname", last),
    ]
    :client_and_billing_parts => [("ClientGivenName", given), ("Billing Last", last)]
    :blank_parts_and_billing_parts => [
      ("First Name", ""),
      ("Billing First Name", given),
      ("Billing Family Name", last),
    ]
    :bare_contact_and_numbers => [("Contact", whole), ("Customer", "C-1"), ("Client", "17")]
    :bare_customer_and_number => [("Customer", whole), ("Client", "17")]
    :bare_client => [("Client", whole)]
    :blank_contact_and_bare_customer => [("Contact", ""), ("Customer", whole), ("Client", "17")]
    :numbers_and_whole => [("Contact", "16"), ("Customer", "C-1"), ("Name", whole)]
    :numbers_and_parts => parts + [("Contact", "16"), ("Client", "17")]
  }
}

// An export of one row. Everyone has the same mailbox.
data Entry { person: Person, layout: Layout, is_reversed: Bool }

fn Entry.columns(self) -> Columns {
  columns = @layout.columns(@person) + [("Email", "info@acme.example")]
  if @is_reversed { columns.reversed() } else { columns }
}

fn check_merge(entries: [Entry]) {
  prepared = rows_in_all(entries.map(entry => export_of(entry.columns())))

  // The limit is high, so that the mailbox is never discounted.
  contacts = merging.merge(People { rows: prepared, marks: Set() }, 1000).contacts
  values = csv.rows(reports.values(prepared, contacts).into_text(), ',')
  for index, entry in entries {
    expect prepared[index].name == Name.parse(entry.person.plain)
    for other in 0..index {
      is_together = contacts.contact_of[index] == contacts.contact_of[other]
      expect is_together == (entry.person == entries[other].person)
    }

    listed =
      values.filter(line => line[1] == "{index}:2").map(line => "{csv.unescape_formula(line[3])}")
    expect entry.columns().all(((_, cell)) => cell.is_empty() or listed.has(cell.trim()))
  }
}

test "people on one mailbox get a contact each, and no cell is lost" (entries: List<Entry>) {
  check_merge(entries)
}

test "in every layout, people on one mailbox get a contact each" {
  (layout, is_reversed) = (each(Layout.all), each(false, true))
  check_merge(Person.all.map(person => Entry { person, layout, is_reversed }))
}
