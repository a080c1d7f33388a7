// Guesses when a cell of several lines is a mistake.
//
// Two stray quotation marks, such as ditto marks, make one cell of all that's between them. That's
// valid CSV, but it would lose rows without a word. A name, a note or a heading may really have
// several lines, so such a cell is refused only on one of the signs below.
import csv
import ./clock
import ./sheet { Mistake, Row }

// Every row of our files has a time or a span between its separators, which a name or a note seldom
// has. So a cell with such a line has swallowed a row.
pub fn check_row(cells: [Text], line: Int, separator: csv.Separator) {
  if cells.any(cell => holds_a_row(cell, separator)) { fail stray_quote(line) }
}

fn holds_a_row(cell: Str, separator: csv.Separator) -> Bool {
  cell.has('\n') and cell.lines().any(line => {
    line.has(separator) and line.split(separator).any(piece => is_time_or_span(piece))
  })
}

// A mark that opens in the headings may close in the very next row, before it has swallowed a time:
//
//     name,shift,"break
//     Ana",9:00-17:00
//
// The rest of that row then passes for more headings. So either a heading is a time or a span, or
// there are more headings than any of the `rows` below has cells.
pub fn check_headings(top: Row, rows: [Row]) {
  if not top.cells.any(cell => cell.has('\n')) { return }

  has_a_time = top.cells.any(cell => is_time_or_span(cell))
  is_wider = rows.all(row => row.cells.size < top.cells.size)

  // A row of one cell lacks its separator. That would explain why it's short, and it's reported
  // later, at its own line.
  has_unsplit_row = rows.any(row => row.cells.size == 1)
  if has_a_time or (is_wider and not has_unsplit_row) { fail stray_quote(top.line) }
}

fn is_time_or_span(text: Str) -> Bool {
  clock.parse_time(text) is not none or clock.parse_span(text) is not none
}

fn stray_quote(line: Int) -> Mistake {
  Mistake { line, message: "a quotation mark in this row isn't closed until a later row" }
}
