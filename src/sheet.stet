// Reads the CSV files that a spreadsheet saves.
import csv
import unicode
import ./clock

// A mistake in one of the user's files.
pub data Mistake { line: Int, message: Text }

// The headings are in lower case, and neither they nor the cells have spaces around them.
pub type Sheet {
  pub readonly separator: csv.Separator,
  pub readonly heading_line: Int,
  pub readonly headings: List<Text>,
  pub readonly rows: List<Row>,
}
  claim every row in @rows { row.cells.size == @headings.size }

pub data Row { line: Int, cells: List<Text> }

pub fn decode(bytes: [u8]) -> Text {
  if bytes.utf8() is some(text) { return text }

  at = bytes.split('\n').list().find_where(line => line.utf8() is none)
    else panic("no character spans two lines")
  fail Mistake { line: at + 1, message: "this line isn't UTF-8, so save the file as CSV UTF-8" }
}

// Empty rows are left out, and short ones are filled with empty cells.
pub fn read(text: Str) -> Sheet {
  separator = csv.guess_separator(text)
  var reader = csv.reader(text, separator)
  var rows = List<Row>(), has_tall_heading = false
  while (reader.next() catch e { fail Mistake { line: e.line, message: "{e.kind.message()}" } }) {
    if reader.row.any(cell => holds_a_row(cell, separator)) { fail stray_quote(reader.line) }

    if rows.is_empty() { has_tall_heading = reader.row.any(cell => cell.has('\n')) }
    cells: List<Text> = reader.row.map(cell => copy unicode.trim(cell))
    if cells.any(cell => not cell.is_empty()) { rows.push(Row { line: reader.line, cells }) }
  }

  if rows.is_empty() { fail Mistake { line: 1, message: "the file is empty" } }
  top = rows.remove(0)
  if has_tall_heading and has_extra_headings(top, rows) { fail stray_quote(top.line) }

  headings = top.cells.map(heading => heading.lower_ascii())
  for edit row in rows {
    if row.cells.size > headings.size {
      fail Mistake { line: row.line, message: "this row has more cells than there are headings" }
    }

    row.cells.grow_to(headings.size, "")
  }

  Sheet { separator, heading_line: top.line, headings, rows }
}

// Two stray quotation marks, such as ditto marks, make one cell of all that's between them. Every
// row of our files has a time or a span between its separators, which a name or a note seldom has.
fn holds_a_row(cell: Str, separator: csv.Separator) -> Bool {
  cell.has('\n') and cell.lines().any(line => {
    line.has(separator) and line.split(separator).any(piece => is_time_or_span(piece))
  })
}

// If the first mark is in a heading, the cells after the second pass for more headings.
fn has_extra_headings(top: Row, rows: [Row]) -> Bool {
  top.cells.any(cell => is_time_or_span(cell)) or rows.all(row => row.cells.size < top.cells.size)
}

fn stray_quote(line: Int) -> Mistake {
  Mistake { line, message: "a quotation mark in this row isn't closed until a later row" }
}

fn is_time_or_span(text: Str) -> Bool {
  clock.parse_time(text) is not none or clock.parse_span(text) is not none
}

// The position of the column that has this heading.
pub fn Sheet.column(self, heading: Str) -> Int {
  claim if succeeds {
    0 <= result < @headings.size and @headings[result] == heading
  }

  claim if succeeds {
    every at, other in @headings { other != heading or at == result }
  }

  if @headings.count(each => each == heading) > 1 {
    fail Mistake { line: @heading_line, message: "two columns are headed \"{heading}\"" }
  }

  @headings.find_where(each => each == heading)
    else fail Mistake { line: @heading_line, message: "no column is headed \"{heading}\"" }
}

// The row's cell under this heading.
pub spec fn Sheet.cell(self, row: Row, heading: Str) -> Str {
  column = @headings.find_where(each => each == heading) else return ""
  row.cells.get(column) else ""
}

test "a spreadsheet's habits are accepted" {
  sheet = read("\u{feff}Name; Shift\r\n\r\n Ana ;9:00-17:00\r\n;\r\nBo\r\n")
  expect sheet.column("name") == 0 and sheet.column("shift") == 1
  expect sheet.rows
    == [Row { line: 3, cells: ["Ana", "9:00-17:00"] }, Row { line: 5, cells: ["Bo", ""] }]
}

test "a line break in a cell counts toward the lines after it" {
  expect read("name\n\"Ana\nB\"\nBo\n").rows.map(row => row.line) == [2, 4]
}

test "a name, a note or a break may take several lines" {
  cell = each("Dev,\nJr", "sale at\n09:15\nso busy, maybe", "12:00-12:30\n(11:00-14:00)")
  expect read("a,b\n1,\"{cell}\"\n").rows == [Row { line: 2, cells: ["1", cell] }]
}

test "a heading may take several lines" {
  expect read("name,\"lunch\n12:00-14:00\",tea\nAna,,\n").headings.size == 3
}

test "a broken file is refused" {
  expect read("\n") fails Mistake { line: 1, .. }
  expect read("a,b\n1,2\n1,2,3\n") fails Mistake { line: 3, .. }
  expect read("a,b\n1,\"2\n") fails Mistake { line: 2, .. }
  expect read("\na,b,A\n").column(each("a", "c")) fails Mistake { line: 2, .. }
}
