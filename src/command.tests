// Helps tests to run the real main, and the real Python, on a simulated machine.
import csv
import server/scenarios { CommandResult, read_file, run_command, write_file }
import ./main

pub const crm = """
  Name,Email,Phone
  José García,jose@x.com,020 7946 0001
  Ann Lee,lees@x.com,
  Bob Lee,lees@x.com,
  """

const shop = """
  First name;Last name;E-mail;Mobile;City
  JOSE;GARCIA;jose@;+44 20 7946 0001;Leeds
  Ann;Lee;Lees@X.com;;York
  """

// The machine starts with two exports, crm.csv and in/shop.csv.
pub fn with_tool(scene: fn()) {
  scenarios.run(
    main.main,
    autostart: false,
    files: [("crm.csv", crm), ("in/shop.csv", shop)],
    scene,
  )
}

// Merges the exports into the folder `merged`.
pub fn merge_exports(files: [(Str, Str)]) -> CommandResult {
  for (name, text) in files { write_file(name, text) }
  run_command("{files.map(file => file.0).join(" ")} --out merged")
}

pub fn printed(counts: Str) -> CommandResult {
  CommandResult { stdout: "{counts} to review, 0 unreadable values\n" }
}

pub fn refused(message: Str) -> CommandResult {
  CommandResult { exit_code: 2, stderr: "merge-contacts: {message}\n" }
}

pub fn no_name_column(export: Str) -> Text {
  "merge-contacts: {export}: no name column was found\n"
}

// The cells of a file that the command wrote, with its header first.
pub fn saved_table(path: Str) -> List<List<Text>> {
  text = read_file(path) else panic("{path} wasn't written")
  expect text.starts_with("\u{feff}")
  csv.rows(text, ',').map(line => line.map(cell => csv.unescape_formula(cell)))
}

// The same, with a bar between each line's cells.
pub fn saved_lines(path: Str) -> List<Text> { saved_table(path).map(cells => cells.join("|")) }

pub fn rows_by_contact(folder: Str) -> List<Text> { contacts_column(folder, 1) }

pub fn names_by_contact(folder: Str) -> List<Text> { contacts_column(folder, 2) }

fn contacts_column(folder: Str, index: Size) -> List<Text> {
  saved_table("{folder}/contacts.csv")[1..].map(cells => cells[index])
}
