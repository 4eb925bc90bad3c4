// Writes a table as CSV that's safe to open in a spreadsheet.
import csv

// `lines` costs nothing at run time, and lets claims say what a file holds. The header is first.
pub type Table { writer: csv.Writer, pub readonly lines: ProofOnly<List<List<Text>>> }
  claim is_ready(@writer)
  claim csv.is_written_table(@writer.pending_text(), @lines, ',', true)
  claim csv.has_valid_row_sizes(@lines)

pub fn Table.new(header: [Text]) -> Table {
  require not header.is_empty()
  claim result.lines == [header]

  var table = Table { writer: csv.Writer.for_people(','), lines: proof_only([]) }
  table.add(header)
  table
}

pub fn Table.add(edit self, line: [Text]) {
  require not line.is_empty()
  claim @lines == old @lines + [line]

  spec before = @writer.pending_text()
  @writer.write_row(line)
  @lines = proof_only(@lines + [line])
  proof csv.written_table_grows(@writer.pending_text(), before, @lines, @lines.size - 1, @writer)
}

// Quotes no cell before the first one that needs it, so blank cells at the front can be filled in
// with a text editor.
pub fn Table.add_cell_by_cell(edit self, line: [Text]) {
  require not line.is_empty()
  claim @lines == old @lines + [line]

  spec before = @writer.pending_text()
  write_cells(edit @writer, line)
  @lines = proof_only(@lines + [line])
  proof csv.written_table_grows(@writer.pending_text(), before, @lines, @lines.size - 1, @writer)
}

fn write_cells(edit writer: csv.Writer, line: [Text]) {
  proved require is_ready(writer), not line.is_empty()
  claim is_ready(writer)
  claim csv.appends_row(writer.pending_text(), (old writer).pending_text(), line, writer)

  spec start = writer.pending_text()
  for done, cell in line {
    spec before = writer
    writer.write_cell(cell)
    proof csv.started_row_grows(writer, before, start, line, done)
  }

  proof csv.started_row_ends(writer, start, line)
  writer.end_row()
}

spec fn is_ready(writer: csv.Writer) -> Bool {
  writer.escapes_formulas() and writer.separator_byte() == ',' and writer.is_between_rows()
}

// Excel needs the byte-order mark to read a file as UTF-8.
pub fn Table.into_text(take self) -> Text {
  claim reads_as(result, (old self).lines)

  proof csv.written_table_reads_back(@writer.pending_text(), @lines, ',', true)
  var writer = take @writer
  "\u{feff}{writer.take_text()}"
}

// Whether a CSV reader finds just these cells, once it has removed any ' that guards a formula.
pub spec fn reads_as(text: [u8], lines: [List<Text>]) -> Bool {
  found = csv.table_of(csv.without_bom(text, true), ',')
  found.size == lines.size and every index, line in lines {
    found[index].size == line.size
      and every column, cell in line { csv.reads_back_as(found[index][column], cell, true) }
  }
}
