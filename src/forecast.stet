// Reads the expected calls, and works out the agents that each quarter hour needs.
import csv
import ./clock { Span }
import ./erlang
import ./sheet { Mistake, Row, Sheet }

pub const quarter_minutes = 15
const max_quarters = clock.minutes_per_day / quarter_minutes
const required_headings = ["time", "calls"]

pub data Demand { span: Span, calls: F64, need: Size }

pub type Forecast { pub readonly day: Span, pub readonly quarters: List<Demand> }
  // The quarters follow one another without a gap, and fill the day.
  claim @day.end == @day.start + 15 * @quarters.size and @quarters.size <= 96
  claim every at, quarter in @quarters { is_quarter_of(@day.start, at, quarter.span) }

// `span` is the quarter hour at this position in a day that begins at `start`.
pub spec fn is_quarter_of(start: Int, at: Int, span: Span) -> Bool {
  span.start == start + 15 * at and span.end == span.start + 15
}

pub fn read(text: Str, target: erlang.Target) -> Forecast {
  claim if succeeds {
    sheet.read(text, required_headings) returns file
      and matches_rows(result.quarters, file, file.rows, target)
  }

  file = sheet.read(text, required_headings)
  time_column = file.column("time")
  calls_column = file.column("calls")

  var quarters = List<Demand>()
  for at, row in file.rows {
    invariant at <= 96 and matches_rows(quarters, file, file.rows[..at], target)

    line = row.line
    if quarters.size == max_quarters {
      fail Mistake { line, message: "the forecast is longer than a day" }
    }

    span = read_quarter(row.cells[time_column], quarters.last()?.span, line)
    calls = read_calls(row.cells[calls_column], file.separator, line)
    load = erlang.offered_load(calls, 1m * quarter_minutes, target.handling)
      else fail Mistake { line, message: "these calls would keep over a million agents busy" }
    quarters.push(Demand { span, calls, need: erlang.agents_needed(load, target) })
  }

  first = quarters.first()
    else fail Mistake { line: file.heading_line, message: "the forecast has no rows" }
  day = Span { start: first.span.start, end: quarters[quarters.size - 1].span.end }
  Forecast { day, quarters }
}

fn read_quarter(cell: Str, previous: Span?, line: Int) -> Span {
  time = clock.parse_time(cell)
    else fail Mistake { line, message: "\"{cell}\" isn't a time such as 09:15" }
  start = previous?.end else time
  if (start - time) % clock.minutes_per_day != 0 {
    message = "expected the next quarter hour, {clock.time_text(start)}, but found {cell}"
    fail Mistake { line, message }
  }

  Span { start, end: start + quarter_minutes }
}

fn read_calls(cell: Str, separator: csv.Separator, line: Int) -> F64 {
  // Most spreadsheets that save semicolons group thousands with a point, but Swiss ones don't.
  if separator == ';' and could_be_thousands(cell) {
    message =
      "\"{cell}\" could be thousands or a fraction, so write {cell.replace(".", "")} or {cell}0"
    fail Mistake { line, message }
  }

  if cell.to_float() is some(calls) and calls >= 0.0 { return calls }
  fail Mistake { line, message: "\"{cell}\" isn't a number of calls such as 12 or 12.5" }
}

fn could_be_thousands(cell: Str) -> Bool {
  (thousands, some(rest)) = cell.cut('.') else return false
  thousands.size <= 3
    and not thousands.starts_with("0")
    and rest.size == 3
    and [thousands, rest].all(digits => digits.parse_digits(10) is not none)
}

// Each row has its own quarter, at the row's time, with the row's calls and the need for them.
spec fn matches_rows(quarters: [Demand], file: Sheet, rows: [Row], target: erlang.Target) -> Bool {
  quarters.size == rows.size and every at, quarter in quarters {
    clock.parse_time(file.cell(rows[at], "time")) is some(time)
      and (quarter.span.start - time) % (24 * 60) == 0
      and file.cell(rows[at], "calls").to_float() is some(calls)
      and identical(quarter.calls, calls)
      and has_need_for_its_calls(quarter, target)
  }
}

// The load is the seconds of work that arrive in the quarter, over the 900 seconds that it lasts.
spec fn has_need_for_its_calls(quarter: Demand, target: erlang.Target) -> Bool {
  erlang.Load.of(quarter.calls * target.handling.float_seconds() / 900.0) is some(load)
    and erlang.is_fewest_enough(quarter.need, load, target)
}
