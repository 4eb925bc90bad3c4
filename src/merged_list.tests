import csv
import ./helpers { rows_in }

// Returns the merged list's cells by heading, for an export whose rows are all one contact.
fn cells_for(export: Str) -> Map<Text, Text> {
  prepared = rows_in(export)
  lines = csv.rows(table_of(prepared, Contacts.of(List.filled(prepared.size, 0))).into_text(), ',')
  [header, only] = lines else panic("there's one contact")

  var cells = Map<Text, Text>()
  for index, heading in header { cells[heading] = only[index] }
  expect cells.size == header.size and only.size == header.size
  cells
}

fn shows(cells: Map<Text, Text>, heading: Str, text: Str, source: Str) -> Bool {
  cells.get(heading) == text and cells.get("{heading}_source") == source
}

test "the fullest name is shown, with its row" {
  cells = cells_for("name\nunknown\nA. Lee\nAnn Lee\nAnn B. Lee\nANN B LEE")
  expect shows(cells, "name", "Ann B. Lee", "x:5")
  expect cells.get("rows") == "x:2; x:3; x:4; x:5; x:6"
}

test "two different mailboxes and numbers are shown, and readable ones come first" {
  cells = cells_for("email,phone\nbad@,ask\nAnn <A@x.com>,555-0134\na@x.com,5550134\nb@x.com,")
  expect shows(cells, "email", "a@x.com", "x:3") and shows(cells, "email_2", "b@x.com", "x:5")
  expect shows(cells, "phone", "555-0134", "x:3") and shows(cells, "phone_2", "ask", "x:2")
  expect shows(cells, "name", "Ann", "x:3")
}

test "a field that's carried along comes from the first row that has it" {
  cells = cells_for("name,City\nAnn,\nAnn,Oslo\nAnn,Bergen")
  expect shows(cells, "city", "Oslo", "x:3") and shows(cells, "email", "", "")
}

test "an export's heading can't clash with one of the list's" {
  cells = cells_for("name,rows,name source,lead source,lead\nAnn,1,2,3,4")
  expect shows(cells, "export_rows", "1", "x:2") and shows(cells, "export_name_source", "2", "x:2")
  expect shows(cells, "lead_source", "3", "x:2") and shows(cells, "export_lead", "4", "x:2")
}
