// Reads the pairs of rows that a person has marked as different people, or as the same person.
import csv
import ./groups { Answer, Mark, Pair }
import ./rows { Row }
import ./sheets { InvalidFile, Sheet, SheetRow }

// Reads a file with the columns row_a, row_b, and different or same, such as an earlier run's
// review.csv. A mark that can't be applied is refused, since ignoring it could merge two people.
pub fn parse(bytes: [u8], rows: [Row]) -> List<Mark> {
  claim if succeeds {
    sheets.parse(bytes) returns sheet and are_marks_of(result, sheet, sheet.rows, rows)
  }

  sheet = sheets.parse(bytes)
  answer_columns = find_answer_columns(sheet)
  (side_a, side_b) = (Side.of(sheet, "a"), Side.of(sheet, "b"))
  positions = positions_by_source(rows)

  var marks = List<Mark>()
  for done, line in sheet.rows {
    invariant are_marks_of(marks, sheet, sheet.rows[..done], rows)

    answers = answers_on(line, answer_columns)
    prove every answer: Answer { answers.has(answer) == says_yes(sheet, line, answer) }
    if answers.is_empty() { continue }

    (a, b) = (side_a.find(line, positions, rows), side_b.find(line, positions, rows))
    if a == b { fail problem_in(line, problem_with_one_row(answers[0])) }

    pair = Pair.of(a, b)
    prove is_row_a(sheet, line, rows, a)
    prove is_row_b(sheet, line, rows, b)
    prove is_about(sheet, line, rows, pair)
    marks.extend(answers.map(answer => Mark { answer, pair }))
  }

  marks
}

// Each yes has a mark on its line's two rows, and there are no other marks.
spec fn are_marks_of(marks: [Mark], sheet: Sheet, lines: [SheetRow], rows: [Row]) -> Bool {
  every line in lines {
    every answer: Answer {
      if says_yes(sheet, line, answer) {
        any mark in marks {
          mark.answer == answer and is_about(sheet, line, rows, mark.pair)
        }
      }
    }
  }
    and every mark in marks {
      any line in lines {
        says_yes(sheet, line, mark.answer) and is_about(sheet, line, rows, mark.pair)
      }
    }
}

spec fn says_yes(sheet: Sheet, line: SheetRow, answer: Answer) -> Bool {
  any index, cell in line.cells {
    is_headed(sheet, index, answer.name) and cell.lower_ascii() == "yes"
  }
}

spec fn is_about(sheet: Sheet, line: SheetRow, rows: [Row], pair: Pair) -> Bool {
  (is_row_a(sheet, line, rows, pair.first) and is_row_b(sheet, line, rows, pair.second))
    or (is_row_a(sheet, line, rows, pair.second) and is_row_b(sheet, line, rows, pair.first))
}

spec fn is_row_a(sheet: Sheet, line: SheetRow, rows: [Row], position: Int) -> Bool {
  is_named(sheet, line, "row_a", rows, position) and fits(sheet, line, "check_a", rows[position])
}

spec fn is_row_b(sheet: Sheet, line: SheetRow, rows: [Row], position: Int) -> Bool {
  is_named(sheet, line, "row_b", rows, position) and fits(sheet, line, "check_b", rows[position])
}

// Whether any check that the line has under this heading is the row's.
spec fn fits(sheet: Sheet, line: SheetRow, heading: Str, row: Row) -> Bool {
  every index, cell in line.cells {
    if is_headed(sheet, index, heading) { cell == "" or cell == row.check }
  }
}

// Whether the line's cell under this heading is the source of this row, and of no other.
spec fn is_named(sheet: Sheet, line: SheetRow, heading: Str, rows: [Row], position: Int) -> Bool {
  any index, cell in line.cells {
    is_headed(sheet, index, heading) and is_only_row_of(csv.unescape_formula(cell), rows, position)
  }
}

spec fn is_only_row_of(source: [u8], rows: [Row], position: Int) -> Bool {
  0 <= position < rows.size
    and every other, row in rows { (row.source == source) == (other == position) }
}

spec fn is_headed(sheet: Sheet, index: Int, heading: Str) -> Bool {
  0 <= index < sheet.headings.size and sheet.headings[index].lower_ascii() == heading
}

fn positions_by_source(rows: [Row]) -> Map<Text, Size> {
  claim every source, position in result { is_only_row_of(source, rows, position) }

  var positions = Map<Text, Size>()
  for position, row in rows {
    invariant every done in 0..position { positions.get(rows[done].source) == done }
    invariant every source, done in positions { done < position and rows[done].source == source }

    if positions.has(row.source) { panic("no two rows have one source") }
    positions[row.source] = position
  }

  positions
}

data AnswerColumn { answer: Answer, index: Size }

fn find_answer_columns(sheet: Sheet) -> List<AnswerColumn> {
  claim if succeeds {
    every each in result { is_headed(sheet, each.index, each.answer.name) }
  }

  claim if succeeds {
    every answer: Answer {
      every index in 0..sheet.headings.size {
        if is_headed(sheet, index, answer.name) { result.has(AnswerColumn { answer, index }) }
      }
    }
  }

  var found = List<AnswerColumn>()
  for answer in Answer.all {
    if column(sheet, answer.name) is some(index) { found.push(AnswerColumn { answer, index }) }
  }

  if found.is_empty() {
    fail InvalidFile { message: "it has no `different` column and no `same` column" }
  }

  found
}

// The answers that a line says yes to.
fn answers_on(line: SheetRow, columns: [AnswerColumn]) -> List<Answer> {
  claim if succeeds {
    every answer: Answer {
      result.has(answer) == any each in columns {
        each.answer == answer
          and each.index < line.cells.size
          and line.cells[each.index].lower_ascii() == "yes"
      }
    }
  }

  var answers = List<Answer>()
  for AnswerColumn { answer, index } in columns {
    match line.cells[index].lower_ascii() {
      "yes" => answers.push(answer)
      "no" | "" => {}
      else => fail problem_in(line, "`{answer.name}` has to be yes, no or blank")
    }
  }

  answers
}

table problem_with_one_row(answer: Answer) -> Str {
  :different => "a row can't be different from itself"
  :same      => "a row can't be marked as the same as itself"
}

// The columns that describe one of a pair's two rows.
type Side { source_column: Size, name_column: Size?, check_column: Size? }

fn Side.of(sheet: Sheet, letter: Str) -> Side {
  Side {
    source_column: required_column(sheet, "row_{letter}"),
    name_column: column(sheet, "name_{letter}"),
    check_column: column(sheet, "check_{letter}"),
  }
}

fn Side.find(self, line: SheetRow, positions: Map<Text, Size>, rows: [Row]) -> Size {
  source = csv.unescape_formula(line.cells[@source_column])
  position = positions.get(source) else fail problem_in(line, "the exports have no row {source}")

  // If an export has been sorted or made again, its row numbers now point at other people.
  if @check_column is some(check_column)
      and not line.cells[check_column].is_empty()
      and line.cells[check_column] != rows[position].check {
    advice = "correct its number, or blank the check if it's still the same person"
    fail problem_in(line, "{source} no longer fits its check, so {advice}")
  }

  if @name_column is some(name_column) and not line.cells[name_column].is_empty() {
    (marked_name, name) = (line.cells[name_column], rows[position].written_name)
    if not is_called(rows[position], marked_name)
        and not is_called(rows[position], csv.unescape_formula(marked_name)) {
      fail problem_in(line, "{source} is now \"{name}\", and not \"{marked_name}\"")
    }
  }

  position
}

fn is_called(row: Row, name: Str) -> Bool { row.written_name == name or row.former_names.has(name) }

fn column(sheet: Sheet, heading: Str) -> Size? {
  claim if succeeds {
    every index in 0..sheet.headings.size { is_headed(sheet, index, heading) == (result == index) }
  }

  claim if succeeds and result is some(index) { index < sheet.headings.size }

  if sheet.headings.count(each => each.lower_ascii() == heading) > 1 {
    fail InvalidFile { message: "it has more than one `{heading}` column" }
  }

  sheet.headings.find_where(each => each.lower_ascii() == heading)
}

fn required_column(sheet: Sheet, heading: Str) -> Size {
  column(sheet, heading) else fail InvalidFile { message: "it has no `{heading}` column" }
}

fn problem_in(line: SheetRow, problem: Str) -> InvalidFile {
  InvalidFile { message: "row {line.number}: {problem}" }
}
