// What reading a roster promises, and why it holds.
part of roster

// The shifts that are counted in a minute all belong to different people.
pub proof fn nobody_is_counted_twice(text: Str, day: Span, minute: Int) {
  claim if read(text, day) returns shifts {
    every at, shift in shifts {
      every before in 0..at {
        if coverage.is_on_duty(shift, minute) and coverage.is_on_duty(shifts[before], minute) {
          person_named(shift.name) != person_named(shifts[before].name)
        }
      }
    }
  }
}

pub spec fn has_no_double_shift(shifts: [Shift]) -> Bool {
  every at, shift in shifts {
    every before in 0..at {
      shifts[before].person != shift.person or is_apart(shifts[before].span, shift.span)
    }
  }
}

// A 12-hour clock has both of the shift's times, and it runs past midnight. So its agent may have
// gone home twelve hours before its end.
spec fn could_mean_afternoon(shift: Span) -> Bool {
  (start, end) = (shift.start.floor_mod(24 * 60), shift.end.floor_mod(24 * 60))
  1 <= start / 60 <= 12 and 1 <= end / 60 <= 12 and end < start
}

// If the clock shows a time within a break that's written in a row, then that row's agent isn't
// counted, whichever day the shift and the break were placed on.
pub proof fn nobody_is_counted_during_a_written_break(
  text: Str,
  day: Span,
  minute: Int,
  at: Size,
  column: Size,
) {
  require sheet.read(text, required_headings) returns _ and read(text, day) returns _

  spec file = sheet.read(text, required_headings)

  require at < file.rows.size and column < file.headings.size
  require holds_breaks(file.headings[column])
  require file.rows[at].cells[column] != ""

  claim parse_break(file.rows[at].cells[column]) is some((written, _))
    and if (minute - written.start).floor_mod(24 * 60) < written.end - written.start {
      not coverage.is_on_duty(read(text, day)[at], minute)
    }
}

// Each row has its own shift, with all of the row's breaks and no others.
spec fn matches_rows(shifts: [Shift], file: Sheet, rows: [Row], day: Span) -> Bool {
  shifts.size == rows.size and every at, shift in shifts {
    matches_shift_cells(shift, file, rows[at], day)
      and matches_break_cells(shift, break_cells(file, rows[at], file.headings.size))
  }
}

spec fn matches_shift_cells(shift: Shift, file: Sheet, row: Row, day: Span) -> Bool {
  shift.name == file.cell(row, "name")
    and shift.person == person_named(shift.name)
    and clock.parse_span(file.cell(row, "shift")) is some(written)
    and has_same_clock_times(shift.span, written)
    and day.end - 24 * 60 <= shift.span.start < day.end
    and shift.span.end - shift.span.start <= 24 * 60
    and matches_available_cell(shift.available, file.cell(row, "available"), shift.span)
}

// They last a day at most, so containing the shift settles which day they're on.
spec fn matches_available_cell(available: Span, cell: Str, shift: Span) -> Bool {
  if cell == "" { return available == shift }

  clock.parse_span(cell) is some(written)
    and has_same_clock_times(available, written)
    and available.start <= shift.start
    and shift.end <= available.end
    and available.end - available.start <= 24 * 60
}

spec fn holds_breaks(heading: Str) -> Bool {
  heading != "name" and heading != "shift" and heading != "available"
}

// The cells in the row's first `columns` that hold breaks, and are filled in.
spec fn break_cells(file: Sheet, row: Row, columns: Int) -> [Text] {
  // Without this, the proof of `read` needs a long search.
  claim every cell in result { row.cells.has(cell) }

  if columns <= 0 { return [] }

  earlier = break_cells(file, row, columns - 1)
  cell = row.cells.get(columns - 1) else return earlier
  heading = file.headings.get(columns - 1) else return earlier
  if holds_breaks(heading) and cell != "" { earlier + [cell] } else { earlier }
}

spec fn matches_break_cells(shift: Shift, cells: [Text]) -> Bool {
  shift.breaks.size == cells.size and every at, pause in shift.breaks {
    matches_break_cell(pause, cells[at], shift.span)
      and every before in 0..at { is_apart(shift.breaks[before].span, pause.span) }
  }
}

// A shift lasts a day at most, so being inside it settles which day a break and its window are on.
spec fn matches_break_cell(pause: Break, cell: Str, shift: Span) -> Bool {
  parse_break(cell) is some((span, window))
    and has_same_clock_times(pause.span, span)
    and has_same_clock_times(pause.window, window)
    and shift.start <= pause.window.start <= pause.span.start
    and pause.span.end <= pause.window.end <= shift.end
}

spec fn has_same_clock_times(a: Span, b: Span) -> Bool {
  (a.start - b.start) % (24 * 60) == 0 and a.end - a.start == b.end - b.start
}

spec fn is_apart(a: Span, b: Span) -> Bool { a.end <= b.start or b.end <= a.start }
