// Reads the expected calls, and works out the agents that each quarter hour needs.
import ./clock { Span }
import ./erlang
import ./sheet { Mistake }

pub const quarter_minutes = 15
const max_quarters = clock.minutes_per_day / quarter_minutes

pub data Demand { span: Span, calls: F64, need: Size }

// The quarters follow one another without a gap, and fill `day`.
pub data Forecast { day: Span, quarters: List<Demand> }

pub fn read(text: Str, target: erlang.Target) -> Forecast {
  file = sheet.read(text)
  time_column = file.column("time")
  calls_column = file.column("calls")

  var quarters = List<Demand>()
  for row in file.rows {
    line = row.line
    if quarters.size == max_quarters {
      fail Mistake { line, message: "the forecast is longer than a day" }
    }

    span = read_quarter(row.cells[time_column], quarters.last()?.span, line)
    calls = read_calls(row.cells[calls_column], line)
    load = erlang.offered_load(calls, 1m * quarter_minutes, target.handling)
      else fail Mistake { line, message: "these calls would keep over a million agents busy" }
    quarters.push(Demand { span, calls, need: erlang.agents_needed(load, target) })
  }

  first = quarters.first()
    else fail Mistake { line: file.heading_line, message: "the forecast has no rows" }
  day = Span { start: first.span.start, end: quarters[quarters.size - 1].span.end }
  Forecast { day, quarters }
}

fn read_quarter(cell: Str, previous: Span?, line: Int) -> Span {
  time = clock.parse_time(cell)
    else fail Mistake { line, message: "\"{cell}\" isn't a time such as 09:15" }
  start = previous?.end else time
  if (start - time) % clock.minutes_per_day != 0 {
    message = "expected the next quarter hour, {clock.time_text(start)}, but found {cell}"
    fail Mistake { line, message }
  }

  Span { start, end: start + quarter_minutes }
}

fn read_calls(cell: Str, line: Int) -> F64 {
  if cell.to_float() is some(calls) and calls >= 0.0 { return calls }
  fail Mistake { line, message: "\"{cell}\" isn't a number of calls such as 12 or 12.5" }
}
