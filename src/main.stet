// merge-contacts EXPORT... --out FOLDER [--marks FILE]... [--country-code N] [--rare-limit N]
//
// Merges CSV exports of contacts, and writes the results to a new folder.
import cli
import file_trees
import io
import system
import ./evidence { RareLimit }
import ./exports { Record }
import ./groups { Pair, People }
import ./marks
import ./merged_list
import ./merging { Outcome }
import ./phones { CountryCode }
import ./reports
import ./rows { Row }
import ./sheets { InvalidFile }

// Merges contact exports on firm evidence, and lists doubtful pairs for review.
data Options {
  exports: Exports,            // CSV files, the most trusted first
  out: cli.File,               // a new folder for contacts.csv, values.csv and review.csv
  marks: List<cli.File>,       // a review.csv in which pairs are marked as different people
  country_code: CountryCode?,  // the calling code for numbers that have none, such as 44
  rare_limit: RareLimit?,      // discount a value on more than N rows (default: exports + 2)
}

type Exports = List<cli.File> where it.size > 0

Options is cli.Cli {
  exports as "EXPORT",
  out as "-o --out FOLDER",
  marks as "--marks FILE",
  country_code as "--country-code N",
  rare_limit as "--rare-limit N"
}

data Failure { exit_code: u8, message: Text }

fn bad_input(message: Str) -> Failure { Failure { exit_code: 2, message } }

fn read_input(file: cli.File) -> List<u8> {
  io.read(file.path()) catch e { fail bad_input(e.unquoted()) }
}

fn in_file(file: cli.File, invalid: InvalidFile) -> Failure {
  bad_input("{file.text()}: {invalid.message}")
}

fn file_name(file: cli.File) -> Str {
  (before, after) = file.text().cut_last('/')
  after else before
}

// An export is known by its file's name, or by its whole path if another has that name. A label
// never begins with a space, since a mark would lose that, and might then name another export.
fn label_of(file: cli.File, all: [cli.File]) -> Text {
  is_unique = all.count(other => file_name(other) == file_name(file)) == 1
  if is_unique and not begins_with_space(file_name(file)) { return file_name(file) }
  if begins_with_space(file.text()) { "./{file.text()}" } else { file.text() }
}

fn begins_with_space(text: Str) -> Bool { text.chars.first() is some(char) and char.is_space() }

fn read_exports(files: [cli.File]) -> List<Record> {
  var records = List<Record>()
  for index, file in files {
    contents = read_input(file)

    // A second copy of each row would escape the marks on the first.
    for earlier in files[..index] {
      is_same = io.is_same_file(earlier.path(), file.path()) catch e {
        fail bad_input(e.unquoted())
      }

      if is_same { fail bad_input("{file.text()}: this export is listed twice") }
    }

    var export = exports.parse(label_of(file, files), contents) catch e { fail in_file(file, e) }
    if not export.has_name_column {
      Log.line("merge-contacts: {system.unquoted_line(file.text())}: no name column was found")
    }

    records.append(take export.records)
  }

  records
}

fn read_marks(files: [cli.File], prepared: [Row]) -> Set<Pair> {
  var pairs = Set<Pair>()
  for file in files {
    contents = read_input(file)
    pairs.extend(marks.parse(contents, prepared) catch e { fail in_file(file, e) })
  }

  pairs
}

// The folder has to be new, so that a review file that someone has filled in is never overwritten.
fn save(folder: cli.File, people: People, outcome: Outcome) {
  files = [
    ("contacts.csv", merged_list.table_of(people.rows, outcome.contacts).into_text()),
    ("values.csv", reports.values(people.rows, outcome.contacts).into_text()),
    ("review.csv", reports.review(people, outcome).into_text()),
  ]

  options = system.TreeOptions { max_total_bytes: Size.largest(), mode: 0o666 }
  file_trees.save_tree_with(folder.path(), options, tree => {
    for (name, text) in files { tree.add_file(name, fill: add => add(text)) }
  }) catch e {
    fail Failure { exit_code: 3, message: "can't create {folder.text()}: {e}" }
  }
}

fn summary(prepared: [Row], outcome: Outcome) -> Text {
  unreadable = prepared.sum(row => row.values.count(value => value.problem is not none))
  [
    prepared.size.with_noun("row", "rows"),
    outcome.contacts.members.size.with_noun("contact", "contacts"),
    outcome.doubts.size.with_noun("pair to review", "pairs to review"),
    unreadable.with_noun("unreadable value", "unreadable values"),
  ].join(", ")
}

fn run(options: Options) {
  records = read_exports(options.exports)
  prepared = rows.prepare(records, options.country_code) catch _ {
    fail Failure { exit_code: 1, message: "Python didn't answer" }
  }

  people = People { marks: read_marks(options.marks, prepared), rows: prepared }

  // One customer may well be in every export, and have been entered twice more.
  outcome = merging.merge(people, options.rare_limit else (options.exports.size + 2))
  save(options.out, people, outcome)
  Console.print(summary(people.rows, outcome))
}

fn main() -> u8 {
  options = cli.read<Options>("merge-contacts") catch e { return cli.report(e) }
  run(options) catch failure {
    return io.report(failure.exit_code, "merge-contacts: {system.unquoted_line(failure.message)}")
  }

  0
}
