// Reads the CSV files that a spreadsheet saves.
import csv
import unicode
import ./stray_quotes

const separators: [csv.Separator; 4] = [',', ';', '\t', '|']

// A mistake in one of the user's files.
pub data Mistake { line: Int, message: Text }

// A column is found by its entry in `headings`, where A to Z are in lower case. No heading or cell
// has spaces around it.
pub type Sheet {
  pub readonly separator: csv.Separator,
  pub readonly heading_line: Int,
  pub readonly headings: List<Text>,
  pub readonly written_headings: List<Text>,
  pub readonly rows: List<Row>,
}
  claim every row in @rows { row.cells.size == @headings.size }

pub data Row { line: Int, cells: List<Text> }

pub fn decode(bytes: [u8]) -> Text {
  if bytes.utf8() is some(text) { return text }

  at = bytes.split('\n').list().find_where(line => line.utf8() is none)
    else panic("no character spans two lines")
  fail Mistake { line: at + 1, message: "this line isn't UTF-8, so save the file as CSV UTF-8" }
}

// The first row that isn't empty has to have the `required` headings. Empty rows are left out, and
// short ones are filled with empty cells.
pub fn read(text: Str, required: [Str]) -> Sheet {
  claim if succeeds {
    every heading in required { result.headings.has(heading) }
  }

  (lines_above, body) = from_headings(text)
  (separator, top) = read_headings(body, required, lines_above + 1)
  var rows = split_rows(body, separator, lines_above)
  _ = rows.remove(0)  // These are the headings again.
  stray_quotes.check_headings(top, rows)

  Sheet {
    separator,
    heading_line: top.line,
    headings: top.cells.map(cell => key_of(cell)),
    written_headings: top.cells.map(cell => copy unicode.trim(cell)),
    rows: padded(rows, top.cells.size),
  }
}

// Returns the number of lines above the first row that isn't empty, and the text from that row on.
fn from_headings(text: Str) -> (Int, Str) {
  var lines_above = 0, rest = text.trim_prefix("\u{feff}")
  while not rest.is_empty() {
    height = empty_row_height(rest) else return (lines_above, rest)
    for _ in 0..height { rest = rest.cut('\n').1 else "" }
    lines_above += height
  }

  fail Mistake { line: 1, message: "the file is empty" }
}

// The number of lines in the text's first row, if it's empty with one of the separators.
fn empty_row_height(text: Str) -> Int? {
  for separator in separators {
    if first_row(text, separator) is some(cells) and is_empty_row(cells) {
      return 1 + cells.sum(cell => cell.count("\n"))
    }
  }

  none
}

// Returns the first separator with which the text's first row, on `line`, has the `required`
// headings, and that row as it's written. If there's none, the one that comes closest says which
// heading is missing.
fn read_headings(text: Str, required: [Str], line: Int) -> (csv.Separator, Row) {
  var misses = List<List<Str>>()
  for separator in separators {
    cells = first_row(text, separator) else continue
    missing = required.filter(heading => not cells.any(cell => key_of(cell) == heading))
    if missing.is_empty() { return (separator, Row { line, cells }) }
    misses.push(missing)
  }

  closest = misses.min_by(missing => missing.size) else {
    names = required.map(heading => "\"{heading}\"").join(" and ")
    message = "expected the headings {names}, but found a stray quote or carriage return"
    fail Mistake { line, message }
  }

  fail Mistake { line, message: "no column is headed \"{closest[0]}\"" }
}

// Returns none if the row isn't CSV with this separator.
fn first_row(text: Str, separator: csv.Separator) -> List<Text>? {
  var reader = csv.reader_with_blank_lines(text, separator)
  _ = reader.next() catch _ { return none }
  reader.row
}

// The rows that aren't empty, with their cells trimmed.
fn split_rows(text: Str, separator: csv.Separator, lines_above: Int) -> List<Row> {
  var reader = csv.reader_with_blank_lines(text, separator), rows = List<Row>()
  while (reader.next() catch e {
    fail Mistake { line: lines_above + e.line, message: "{e.kind.message()}" }
  }) {
    line = lines_above + reader.line
    stray_quotes.check_row(reader.row, line, separator)
    cells: List<Text> = reader.row.map(cell => copy unicode.trim(cell))
    if not is_empty_row(cells) { rows.push(Row { line, cells }) }
  }

  rows
}

fn padded(take rows: List<Row>, width: Size) -> List<Row> {
  for edit row in rows {
    if row.cells.size > width {
      fail Mistake { line: row.line, message: "this row has more cells than there are headings" }
    }

    row.cells.grow_to(width, "")
  }

  rows
}

fn is_empty_row(cells: [Text]) -> Bool { cells.all(cell => unicode.trim(cell).is_empty()) }

// What a column is found by. The headings that we look for are all ASCII.
fn key_of(heading: Str) -> Text { unicode.trim(heading).lower_ascii() }

// The position of the only column that has this heading. `read` has reported any required heading
// that's missing, so only an optional one has to be looked for first.
pub fn Sheet.column(self, heading: Str) -> Int {
  proved require @headings.has(heading)
  claim if succeeds {
    0 <= result < @headings.size and @headings[result] == heading
  }

  claim if succeeds {
    every at, other in @headings { other != heading or at == result }
  }

  if @headings.count(each => each == heading) > 1 {
    fail Mistake { line: @heading_line, message: "two columns are headed \"{heading}\"" }
  }

  @headings.find_where(each => each == heading) else never
}

// The row's cell under this heading.
pub spec fn Sheet.cell(self, row: Row, heading: Str) -> Str {
  column = @headings.find_where(each => each == heading) else return ""
  row.cells.get(column) else ""
}

test "a spreadsheet's habits are accepted" {
  sheet = read("\u{feff}Name; Shift\r\n\r\n Ana ;9:00-17:00\r\n;\r\nBo\r\n", ["name", "shift"])
  expect sheet.column("name") == 0 and sheet.column("shift") == 1
  expect sheet.rows
    == [Row { line: 3, cells: ["Ana", "9:00-17:00"] }, Row { line: 5, cells: ["Bo", ""] }]
}

test "a line break in a cell counts toward the lines after it" {
  expect read("name\n\"Ana\nB\"\nBo\n", ["name"]).rows.map(row => row.line) == [2, 4]
}

test "a broken file is refused" {
  expect read("\n", ["a", "b"]) fails Mistake { line: 1, .. }
  expect read("a,b\n1,2\n1,2,3\n", ["a", "b"]) fails Mistake { line: 3, .. }
  expect read("a,b\n1,\"2\n", ["a", "b"]) fails Mistake { line: 2, .. }
  expect read("\na,b,A\n", ["a", "b"]).column("a") fails Mistake { line: 2, .. }
  expect read("\na,b,A\n", ["a", "c"]) fails Mistake { line: 2, .. }
}

test "the separator is the first of comma, semicolon, tab and bar that gives the headings" {
  (top, separator) =
    each(("a|b|\ta\tb\t;a;b;,a,b", ','), ("a|b|\ta\tb\t;a;b", ';'), ("a|b|\ta\tb", '\t'))
  expect Char(read("{top}\n1|2\n3|4\n", ["a", "b"]).separator) == separator
}

test "empty rows above the headings don't decide the separator, but count toward the lines" {
  above = ",,\n\n|\n"
  expect read("{above}a;b\n1;2\n", ["a", "b"]).rows == [Row { line: 5, cells: ["1", "2"] }]
  expect read("{above}a;b\n1;\"2\n", ["a", "b"]) fails Mistake { line: 5, .. }
  expect read(above, ["a", "b"]) fails Mistake { line: 1, message: "the file is empty" }
}

test "headings that aren't CSV with any separator are reported at their line" {
  top = each("\"Friday\" roster\na,b", "a,b,\"c", "a,b\r1,2")
  expect read("\n{top}\n1,2\n", ["a", "b"]) fails Mistake {
    line: 2,
    message: "expected the headings \"a\" and \"b\", but found a stray quote or carriage return",
  }
}
