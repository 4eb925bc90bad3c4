// merge-contacts EXPORT... --out FOLDER [--marks FILE]... [--repeats EXPORT]...
//   [--country-code N] [--rare-limit N]
//
// Merges CSV exports of contacts, and writes the results to a new folder.
import cli
import file_trees
import io
import system
import ./evidence { RareLimit }
import ./exports { Record }
import ./groups { Contradiction, Mark, People }
import ./marks
import ./merged_list
import ./merging { Outcome }
import ./phones { CountryCode }
import ./reports
import ./rows { Row }
import ./sheets { InvalidFile }
import ./tables

// Merges contact exports on firm evidence, and lists doubtful pairs for review.
data Options {
  exports: Exports,            // CSV files, the most trusted first
  out: cli.File,               // a new folder for contacts.csv, values.csv and review.csv
  marks: List<cli.File>,       // a review.csv in which pairs are marked as different or the same
  repeats: List<cli.File>,     // an export that may have a customer on many rows
  country_code: CountryCode?,  // the calling code for numbers that have none, such as 44
  rare_limit: RareLimit?,      // discount a value on more than N rows (default: exports + 2)
}

type Exports = List<cli.File> where it.size > 0

Options is cli.Cli {
  exports as "EXPORT",
  out as "-o --out FOLDER",
  marks as "--marks FILE",
  repeats as "--repeats EXPORT",
  country_code as "--country-code N",
  rare_limit as "--rare-limit N"
}

// Only `save` changes any file.
claim never uses files except [files.read, save]

data Failure { exit_code: u8, message: Text }

fn bad_input(message: Str) -> Failure { Failure { exit_code: 2, message } }

fn read_input(file: cli.File) -> List<u8> {
  claim if succeeds {
    any io.read(path, _) returned contents { path == file.path() and contents == result }
  }

  io.read(file.path()) catch e { fail bad_input(e.unquoted()) }
}

fn in_file(file: cli.File, invalid: InvalidFile) -> Failure {
  bad_input("{file.text()}: {invalid.message}")
}

fn file_name(file: cli.File) -> Str {
  (before, after) = file.text().cut_last('/')
  after else before
}

// An export is known by its file's name, or by its whole path if another has that name. A label
// never begins with a space, since a mark would lose that, and might then name another export.
fn label_of(file: cli.File, all: [cli.File]) -> Text {
  is_unique = all.count(other => file_name(other) == file_name(file)) == 1
  if is_unique and not begins_with_space(file_name(file)) { return file_name(file) }
  if begins_with_space(file.text()) { "./{file.text()}" } else { file.text() }
}

fn begins_with_space(text: Str) -> Bool { text.chars.first() is some(char) and char.is_space() }

fn labels_of_repeating(options: Options) -> List<Text> {
  options.repeats.map(file => {
    if not options.exports.any(export => export.text() == file.text()) {
      fail bad_input("--repeats {file.text()}: no export is listed with that spelling")
    }

    label_of(file, options.exports)
  })
}

fn read_exports(files: [cli.File]) -> List<Record> {
  // Each file is parsed in turn, and the records are those of all of them, in order.
  claim before exports.parse(label, bytes) {
    files.get(exports.parse.calls.size) is some(file)
      and label == label_of(file, files)
      and last read_input(read) returned contents
      and read == file
      and contents == bytes
  }

  claim if succeeds {
    exports.parse.calls.size == files.size and identical(result, parsed_records())
  }

  var records = List<Record>()
  for index, file in files {
    contents = read_input(file)

    // A second copy of each row would escape the marks on the first.
    for earlier in files[..index] {
      is_same = io.is_same_file(earlier.path(), file.path()) catch e {
        fail bad_input(e.unquoted())
      }

      if is_same { fail bad_input("{file.text()}: this export is listed twice") }
    }

    var export = exports.parse(label_of(file, files), contents) catch e { fail in_file(file, e) }
    if not export.has_name_column {
      Log.line("merge-contacts: {system.unquoted_line(file.text())}: no name column was found")
    }

    records.append(take export.records)
  }

  records
}

spec fn parsed_records() -> List<Record> {
  exports.parse.calls.flat_map(call => if call.result is some(export) {
    export.records
  } else {
    []
  })
}

fn read_marks(files: [cli.File], prepared: [Row]) -> Set<Mark> {
  // Each file is parsed in turn, and the marks are those of all of them.
  claim before marks.parse(bytes, known) {
    files.get(marks.parse.calls.size) is some(file)
      and known == prepared
      and last read_input(read) returned contents
      and read == file
      and contents == bytes
  }

  claim if succeeds {
    marks.parse.calls.size == files.size and marks.parse never failed
  }

  claim if succeeds {
    every mark: Mark {
      result.has(mark) == any marks.parse(_, _) returned found { found.has(mark) }
    }
  }

  var all = Set<Mark>()
  for file in files {
    contents = read_input(file)
    all.extend(marks.parse(contents, prepared) catch e { fail in_file(file, e) })
  }

  all
}

fn contradiction_in(prepared: [Row], contradiction: Contradiction) -> Failure {
  chain = contradiction.chain.map(row => prepared[row].source)
  ends = "{chain[0]} and {chain[chain.size - 1]}"
  bad_input("{ends} are marked as different, but `same` marks link them: {chain.join(" = ")}")
}

// Each output file's name and text.
fn results(people: People, outcome: Outcome) -> [(Str, Text); 3] {
  claim result[0].0 == "contacts.csv"
    and tables.reads_as(result[0].1, merged_list.table_of(people.rows, outcome.contacts).lines)
  claim result[1].0 == "values.csv"
    and tables.reads_as(result[1].1, reports.values(people.rows, outcome.contacts).lines)
  claim result[2].0 == "review.csv"
    and tables.reads_as(result[2].1, reports.review(people, outcome).lines)

  [
    ("contacts.csv", merged_list.table_of(people.rows, outcome.contacts).into_text()),
    ("values.csv", reports.values(people.rows, outcome.contacts).into_text()),
    ("review.csv", reports.review(people, outcome).into_text()),
  ]
}

// The folder has to be new, so that a review file that someone has filled in is never overwritten.
fn save(folder: cli.File, files: [(Str, Text)]) {
  options = system.TreeOptions { max_total_bytes: Size.largest(), mode: 0o666 }
  file_trees.save_tree_with(folder.path(), options, tree => {
    for (name, text) in files { tree.add_file(name, fill: add => add(text)) }
  }) catch e {
    fail Failure { exit_code: 3, message: "can't create {folder.text()}: {e}" }
  }
}

fn summary(prepared: [Row], outcome: Outcome) -> Text {
  unreadable = prepared.sum(row => row.values.count(value => value.problem is not none))
  [
    prepared.size.with_noun("row", "rows"),
    outcome.contacts.members.size.with_noun("contact", "contacts"),
    outcome.doubts.size.with_noun("pair to review", "pairs to review"),
    unreadable.with_noun("unreadable value", "unreadable values"),
  ].join(", ")
}

fn run(options: Options) {
  // Each step gets all that the earlier ones returned, so their claims carry through to the save.
  claim before read_exports(files) { files == options.exports }
  claim before rows.prepare(records, _) {
    last read_exports returned read and identical(records, read)
  }

  claim before read_marks(files, known) {
    files == options.marks and last rows.prepare returned prepared and known == prepared
  }

  claim before merging.merge(people, _, _) {
    last rows.prepare returned prepared
      and people.rows == prepared
      and last read_marks returned marked
      and identical(people.marks, marked)
  }

  claim before results(people, outcome) {
    last merging.merge(merged, _, _) returned found
      and identical(people, merged)
      and identical(outcome, found)
  }

  claim before save(folder, files) {
    folder == options.out and last results returned made and files == made
  }

  claim if succeeds { save returned _ }

  repeating = labels_of_repeating(options)
  records = read_exports(options.exports)
  prepared = rows.prepare(records, options.country_code) catch _ {
    fail Failure { exit_code: 1, message: "Python didn't answer" }
  }

  people = People { marks: read_marks(options.marks, prepared), rows: prepared }

  // One customer may well be in every export, and have been entered twice more.
  rare_limit = options.rare_limit else (options.exports.size + 2)
  outcome = merging.merge(people, rare_limit, repeating) catch e {
    fail contradiction_in(people.rows, e)
  }

  save(options.out, results(people, outcome))
  Console.print(summary(people.rows, outcome))
}

fn main() -> u8 {
  options = cli.read<Options>("merge-contacts") catch e { return cli.report(e) }
  run(options) catch failure {
    return io.report(failure.exit_code, "merge-contacts: {system.unquoted_line(failure.message)}")
  }

  0
}
