fn field_of(heading: Str) -> Field { column_for(heading, 0).field }

test "columns are found by their usual headings" {
  expect field_of(each("Name", "full_name", "Display Name")) == :name
  expect field_of(each("Email", "E-mail Address", "E-mail 2 - Value", "workEmail")) == :email
  expect field_of(each("Phone", "Tel.", "Mobile Phone", "phone2", "Phone (home)")) == :phone
}

test "other columns are carried along, and aren't evidence" {
  expect field_of("Email opt-in") == :other("email_opt_in")
  expect field_of("Assistant's Phone") == :other("assistant's_phone")
  expect field_of("Company Name") == :other("company_name")
  expect field_of("Home Address") == :other("home_address")
  expect field_of("") == :other("column_1")
}

test "every row becomes a record, even an empty one" {
  expect parse("crm.csv", "name,email,City\nAnn,,Oslo\n,,\n") == [
    Record {
      source: "crm.csv:2",
      name_parts: Map.of_pairs([(:full, "Ann")]),
      cells: [Cell { field: :name, text: "Ann" }, Cell { field: :other("city"), text: "Oslo" }],
    },
    Record { source: "crm.csv:3", name_parts: Map(), cells: [] },
  ]
}

test "a file with nothing to match on is refused" {
  expect parse("x.csv", "Ann,ann@x.com\nBob,bob@x.com\n") fails InvalidFile {
    message: "its header has no name, email or phone column",
  }
}
