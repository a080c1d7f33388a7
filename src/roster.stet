// Reads the shifts, with their breaks and available hours.
part roster_proofs

import unicode
import ./clock { Span }
import ./coverage
import ./names { person_named }
import ./sheet { Mistake, Row, Sheet }

const required_headings = ["name", "shift"]
const twelve_hour_times = Span { start: 1 * 60, end: 13 * 60 }  // From 1:00 to 12:59.

// The whole break has to fit in `window`. A break that can't be moved is its own window.
pub data Break { label: Text, span: Span, window: Span }

// `person` is the same for every spelling of one name. Overtime has to fit in `available`, which is
// the shift's own span if it can have none.
pub data Shift { name: Text, person: Text, span: Span, available: Span, breaks: List<Break> }

// Where these cells are in a row.
data Columns { name: Int, shift: Int, available: Int? }

// Each shift is taken to start in the 24 hours before the end of `day`.
pub fn read(text: Str, day: Span) -> List<Shift> {
  claim if succeeds {
    sheet.read(text, required_headings) returns file and matches_rows(result, file, file.rows, day)
  }

  claim if succeeds { has_no_double_shift(result) }
  claim if succeeds {
    every shift in result { not could_mean_afternoon(shift.span) }
  }

  file = sheet.read(text, required_headings)
  columns = columns_of(file)
  labels = file.written_headings.map(heading => break_label(heading))
  var shifts = List<Shift>(), worked = Map<Text, List<Span>>()
  for at, row in file.rows {
    invariant matches_rows(shifts, file, file.rows[..at], day)
    invariant has_no_double_shift(shifts)
    invariant every earlier in shifts { not could_mean_afternoon(earlier.span) }
    invariant every earlier in shifts {
      worked.get(earlier.person) is some(known) and known.has(earlier.span)
    }

    var shift = read_shift(row, columns, day)
    for column, cell in row.cells {
      invariant matches_break_cells(shift, break_cells(file, row, column))

      if not columns.is_for_breaks(column) or cell.is_empty() { continue }
      shift.breaks.push(read_break(cell, labels[column], shift, row.line))
    }

    edit spans = worked.get_or_insert(shift.person, [])
    if spans.first_where(span => span.overlaps(shift.span)) is some(other) {
      fail Mistake { line: row.line, message: "{shift.name} already works {other}" }
    }

    spans.push(shift.span)
    shifts.push(shift)
  }

  shifts
}

fn columns_of(file: Sheet) -> Columns {
  proved require file.headings.has("name") and file.headings.has("shift")

  Columns {
    name: file.column("name"),
    shift: file.column("shift"),
    available: if file.headings.has("available") { file.column("available") } else { none },
  }
}

// Every other column holds breaks, so that a heading that we don't know can't hide one.
fn Columns.is_for_breaks(self, column: Int) -> Bool {
  column != @name and column != @shift and column != @available
}

// The shift has no breaks yet.
fn read_shift(row: Row, columns: Columns, day: Span) -> Shift {
  name = row.cells[columns.name]
  person = person_named(name)
  if person.is_empty() {
    fail Mistake { line: row.line, message: "the name is missing" }
  }

  cell = row.cells[columns.shift]
  written = clock.parse_span(cell)
    else fail Mistake { line: row.line, message: "\"{cell}\" isn't a shift such as 09:00-17:30" }
  if looks_like_12_hour_time(written) {
    message = "\"{cell}\" looks like 12-hour time, so use 24-hour time such as 09:00-17:30"
    fail Mistake { line: row.line, message }
  }

  span = written.first_from(day.end - clock.minutes_per_day)
  available = if columns.available is some(column) {
    read_available(row.cells[column], span, row.line)
  } else {
    span
  }

  Shift { name, person, span, available, breaks: [] }
}

// 9:00-5:00 is read as running past midnight, which would keep its agent on duty all night. A
// 12-hour clock could show both of its times, so it probably ends in the afternoon.
fn looks_like_12_hour_time(written: Span) -> Bool {
  end_on_next_day = written.end - clock.minutes_per_day
  twelve_hour_times.has(written.start) and twelve_hour_times.has(end_on_next_day)
}

fn read_available(cell: Str, shift: Span, line: Int) -> Span {
  if cell.is_empty() { return shift }

  written = clock.parse_span(cell) else fail Mistake {
    line,
    message: "\"{cell}\" isn't a span of available hours such as 07:00-19:00",
  }

  // They start with the shift, or less than a day before it.
  available = written.first_from(shift.start - clock.minutes_per_day + 1)
  if not available.contains(shift) {
    fail Mistake {
      line,
      message: "the available hours {available} don't contain the shift {shift}",
    }
  }

  available
}

// Reads a break that's to be added to `shift`.
fn read_break(cell: Str, label: Str, shift: Shift, line: Int) -> Break {
  claim if succeeds { matches_break_cell(result, cell, shift.span) }
  claim if succeeds {
    every other in shift.breaks { is_apart(other.span, result.span) }
  }

  (written_span, written_window) = parse_break(cell) else {
    message = "\"{cell}\" isn't a break such as 12:00-12:30 or 12:00-12:30 (11:30-14:00)"
    fail Mistake { line, message }
  }

  span = written_span.first_from(shift.span.start)
  window = written_window.first_from(shift.span.start)
  if not shift.span.contains(span) {
    fail Mistake { line, message: "the break {span} isn't inside the shift {shift.span}" }
  }

  if not shift.span.contains(window) {
    fail Mistake { line, message: "the window {window} isn't inside the shift {shift.span}" }
  }

  if not window.contains(span) {
    fail Mistake { line, message: "the break {span} isn't inside its window {window}" }
  }

  if shift.breaks.first_where(other => other.span.overlaps(span)) is some(other) {
    fail Mistake { line, message: "the break {span} overlaps the break {other.span}" }
  }

  Break { label, span, window }
}

// Returns the break and its window.
fn parse_break(cell: Str) -> (Span, Span)? {
  (span_text, rest) = cell.cut('(')
  span = try clock.parse_span(span_text)
  window_text = rest else return (span, span)
  (span, try clock.parse_span(try window_text.strip_suffix(")")))
}

// What the breaks under this heading are called. It's the heading in lower case, unless that has a
// capital outside A to Z, even one whose accent was typed apart from its letter.
fn break_label(heading: Str) -> Text {
  if heading.is_empty() { return "break" }

  keeps_case = has_other_capital(heading) or has_other_capital(unicode.nfc(heading))
  if keeps_case { heading } else { heading.lower_ascii() }
}

fn has_other_capital(text: Str) -> Bool {
  text.char_list().any(char => {
    is_capital = unicode.is_upper(char) or unicode.category(char) is :titlecase_letter
    is_capital and char is not 'A'..='Z'
  })
}
