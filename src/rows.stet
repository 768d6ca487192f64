// Cuts a CSV file into rows, one to a line, and finds their cells by the headings above them.
import csv
import unicode
import ./names

pub data Mistake { line: Int, message: Text }

// Lines are numbered from 1.
pub type Row { line: Int, by_column: Map<Text, Text> }
type Header { line: Int, cells: List<Text> }

pub fn Row.cell(self, column: Str) -> Str {
  @by_column.get(column) else panic("`rows.read` was asked for this column")
}

pub fn Row.mistake(self, message: Str) -> Mistake { Mistake { line: @line, message } }

// Returns these columns of each row below the header, trimmed.
pub fn read(text: Str, columns: [Str]) -> List<Row> {
  // There's one for each line below the header that isn't an empty row, in the file's order.
  claim if succeeds and find_header(text.lines()) returns header {
    every at in header.line..text.lines().size {
      cells_on(text.lines()[at], at + 1) returns cells
        and (is_empty_row(cells) or any row in result { row.line == at + 1 })
    }
  }

  claim if succeeds {
    every i in 1..result.size { result[i - 1].line < result[i].line }
  }

  // There are no others, and each has only its own line's cells.
  claim if succeeds and find_header(text.lines()) returns header {
    every row in result {
      header.line < row.line <= text.lines().size
        and cells_on(text.lines()[row.line - 1], row.line) returns cells
        and not is_empty_row(cells)
        and are_from(row.by_column, cells)
    }
  }

  lines = text.lines()
  header = find_header(lines)
  headings = header.cells.map(cell => names.key(cell))
  positions = columns.map(column => position_of(column, headings, header.line))

  var rows = List<Row>()
  for at in header.line..lines.size {
    invariant every row in rows {
      header.line < row.line <= at
        and cells_on(lines[row.line - 1], row.line) returns cells
        and not is_empty_row(cells)
        and are_from(row.by_column, cells)
    }

    line = at + 1
    cells = cells_on(lines[at], line)
    if is_empty_row(cells) { continue }
    if cells.size != header.cells.size { fail csv_mistake(line, :wrong_cell_count) }
    var by_column = Map<Text, Text>()
    for i, column in columns {
      invariant are_from(by_column, cells)

      by_column[column] = unicode.trim(cells[positions[i]])
    }

    rows.push(Row { line, by_column })
  }

  rows
}

spec fn are_from(by_column: Map<Text, Text>, cells: [Text]) -> Bool {
  every _, value in by_column {
    any cell in cells { value == unicode.trim(cell) }
  }
}

// The header is the first row that isn't empty.
fn find_header(lines: [Str]) -> Header {
  claim if succeeds { result.line >= 1 }

  for at, text in lines {
    cells = cells_on(text, at + 1)
    if not is_empty_row(cells) { return Header { line: at + 1, cells } }
  }

  // With no header, a missing column is reported at the last line that has any commas or spaces.
  last = lines.find_last_where(text => not text.is_empty()) else 0
  Header { line: last + 1, cells: [] }
}

fn is_empty_row(cells: [Text]) -> Bool { cells.all(cell => cell.is_blank()) }

// Each line is read by itself, so that stray quotes, such as ditto marks, can't join two rows.
fn cells_on(text: Str, line: Int) -> List<Text> {
  // A CR alone looks like a line break too, so no quote may reach across one.
  (before_cr, after_cr) = text.cut('\r')
  var reader = csv.reader_with_blank_lines(before_cr, ',')
  _ = reader.next() catch e { fail csv_mistake(line, e.kind) }
  if after_cr is not none { fail csv_mistake(line, :bare_cr) }
  reader.row
}

// Columns that aren't read may share a heading, which `csv.named_reader` would refuse.
fn position_of(column: Str, headings: [Text], line: Int) -> Int {
  if headings.count(heading => heading == column) > 1 { fail csv_mistake(line, :duplicate_column) }
  headings.find_where(heading => heading == column)
    else fail Mistake { line, message: "there's no {column} column" }
}

fn csv_mistake(line: Int, kind: csv.ErrorKind) -> Mistake {
  message: Text = match kind {
    :unclosed_quote => `a quote (") here isn't closed; each row must be on one line`
    else => "{kind.message()}"
  }

  Mistake { line, message }
}
