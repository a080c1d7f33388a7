import ./sample

fn mistake_in(text: Str) -> Text {
  _ = read(text, sample.target) catch e { return "{e.line}: {e.message}" }
  "none"
}

test "each quarter gets its need, and the day may run past midnight" {
  forecast = read("calls,time,note\n50,23:30,rush\n0,23:45\n0.5,0:00\n", sample.target)
  expect forecast.day == Span { start: 1410, end: 1455 }
  expect forecast.quarters.map(quarter => (quarter.span.start, quarter.span.end, quarter.need))
    == [(1410, 1425, 14), (1425, 1440, 0), (1440, 1455, 1)]
}

test "a quarter can't be skipped, repeated or out of order" {
  time = each("09:30", "09:00", "08:45", "09:16")
  expect mistake_in("time,calls\n09:00,1\n{time},1\n")
    == "3: expected the next quarter hour, 09:15, but found {time}"
}

test "calls have to be a number that isn't negative" {
  calls = each("", "-1", "many", "nan", "1 200")
  expect mistake_in("time,calls\n09:00,{calls}\n")
    == "2: \"{calls}\" isn't a number of calls such as 12 or 12.5"
}

test "other mistakes" {
  expect mistake_in("time,calls\n") == "1: the forecast has no rows"
  expect mistake_in("09:00,4\n") == "1: no column is headed \"time\""
  expect mistake_in("time,calls\n9am,4\n") == "2: \"9am\" isn't a time such as 09:15"
  expect mistake_in("time,calls\n9:00,1e300\n")
    == "2: these calls would keep over a million agents busy"
}

test "a forecast is at most a day" {
  var text = "time,calls\n"
  for quarter in 0..96 { text.add("{clock.time_text(360 + quarter * 15)},1\n") }
  expect read(text, sample.target).day == Span { start: 360, end: 1800 }
  expect mistake_in("{text}06:00,1\n") == "98: the forecast is longer than a day"
}

// For other modules' tests: a day from 09:00 with these needs in its quarters, and 2.5 calls in
// each.
pub fn with_needs(needs: [Size]) -> Forecast {
  quarters = List.filled_by(needs.size, at => Demand {
    span: Span { start: 540 + at * 15, end: 555 + at * 15 },
    calls: 2.5,
    need: needs[at],
  })

  Forecast { day: Span { start: 540, end: 540 + needs.size * 15 }, quarters }
}

test "ditto marks can't swallow the last quarter" {
  expect mistake_in("time,calls,note\n09:00,5,sale\n09:15,5,\"\n09:30,50,\"\n")
    == "3: a quotation mark in this row isn't closed until a later row"
}

test "1.200 between semicolons isn't taken for 1.2 calls" {
  expect mistake_in("time;calls\n09:00;990\n09:15;1.200\n")
    == "3: \"1.200\" could be thousands or a fraction, so write 1200 or 1.2000"
}

type ManyCalls = Int where 0 <= it <= 2_000_000

test "however a spreadsheet groups the thousands, calls are read right or refused" (
  calls: ManyCalls,
) {
  (separator, mark) =
    each((",", ","), ("\t", ","), (";", "."), (";", " "), (";", "\u{a0}"), (";", "'"))
  text = "time{separator}calls\n09:00{separator}\"{calls.with_commas().replace(",", mark)}\"\n"
  expect (read(text, sample.target).quarters[0].calls == F64(calls)) catch e {
    calls >= 1000 and e.line == 2
  }
}

test "a fraction that can't be thousands is read" {
  (cell, calls) =
    each(("1.2", 1.2), ("1.25", 1.25), ("1.2000", 1.2), ("0.125", 0.125), ("1200.125", 1200.125))
  expect read("time;calls\n09:00;{cell}\n", sample.target).quarters[0].calls == calls
  expect read("time,calls\n09:00,1.200\n", sample.target).quarters[0].calls == 1.2
}

test "a quotation mark in the headings can't swallow the first quarter" {
  expect mistake_in("time,calls,\"last year\n09:00\",50,9\n09:15,5,8\n")
    == "1: a quotation mark in this row isn't closed until a later row"
}
