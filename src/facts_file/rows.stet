// Reads the CSV a row at a time, and makes sure that each row is on one line.
//
// A stray quote or CR can put a line break in a cell, and there are two ways for that to show:
// - The file is still valid CSV, which allows a line break between quotes. The reader returns the
//   row, and `refuse_quoted_line_break` finds it in the cell.
// - The file isn't valid CSV, so there's no row to look at. The reader fails, perhaps many lines
//   later, and `fail_with_cause` looks back through the text for the line where it went wrong.
part of facts_file

// `line` is where the cell begins.
pub data LineBreakInCell { line: Int }

pub LineBreakInCell is Shown {
  fn text(self) -> LogLine {
    "line {@line}: a cell has a line break in it. Look for a stray quote, or a place where a CR isn't followed by an LF"
  }
}

fn read_header(text: Str) -> csv.Reader {
  rows = csv.named_reader(text, ',') catch error { fail_with_cause(text, error) }
  refuse_quoted_line_break(rows.names, rows.line)
  rows
}

// Returns false if `text` has no more rows.
fn read_row(edit rows: csv.Reader, text: Str) -> Bool {
  has_row = rows.next() catch error { fail_with_cause(text, error) }
  if has_row { refuse_quoted_line_break(rows.row, rows.line) }
  has_row
}

// A row's first cell that has a line break always begins on the row's own `line`.
fn refuse_quoted_line_break(row: [Text], line: Int) {
  claim succeeds == is_on_one_line(row)

  if row.any(cell => cell.bytes.any(byte => byte is '\n' | '\r')) { fail LineBreakInCell { line } }
}

// Reports the first line break in a cell up to the error's line, or else the reader's own error.
fn fail_with_cause(text: Str, error: csv.ParseError) -> never {
  for at, line in text.lines().first_items(error.line) {
    if line.has('\r') or leaves_quote_open(line) { fail LineBreakInCell { line: at + 1 } }
  }

  fail error
}

fn leaves_quote_open(line: Str) -> Bool {
  _ = csv.rows(line, ',') catch error { return error.kind is :unclosed_quote }
  false
}

// ## The format that the claims state, from README.md

spec fn is_on_one_line(row: [Text]) -> Bool {
  every cell in row {
    every byte in cell.bytes { byte != '\n' and byte != '\r' }
  }
}
