import ./forecast { Demand, Forecast }

// A day that starts at 09:00, with these needs in its quarters.
fn forecast_of(needs: [Size]) -> Forecast {
  quarters = List.filled_by(needs.size, at => Demand {
    span: Span { start: 540 + at * 15, end: 555 + at * 15 },
    calls: 1.0,
    need: needs[at],
  })

  Forecast { day: Span { start: 540, end: 540 + needs.size * 15 }, quarters }
}

// Each row is a shift and its breaks, and the agents are called A, B, C and so on.
fn suggested(needs: [Size], rows: [Str], limit: Size = 5) -> List<Text> {
  expected = forecast_of(needs)
  var text = "name,shift,break,lunch\n"
  for at, row in rows { text.add("{Char(u8(65 + at))},{row}\n") }
  shifts = roster.read(text, expected.day)
  suggest(Coverage(shifts, expected), limit).map(move => "{shifts[move.shift].name} {move.to}")
}

const free = "9:00-10:00,9:00-9:15 (9:00-10:00)"

test "a break moves from a shortage to the nearest quarter that can spare its agent" {
  expect suggested([1, 1, 0, 0], [free]) == ["A 09:30–09:45"]
  expect suggested([0, 0, 1, 1], ["9:00-10:00,9:45-9:55 (9:00-10:00)"]) == ["A 09:20–09:30"]
}

test "nothing moves without a shortage to ease, or without an agent to spare" {
  expect suggested([0, 0, 0, 0], [free]).is_empty()
  expect suggested([9, 1, 1, 2], [free]).is_empty()
  expect suggested([1, 0, 0, 0], [free, free]) == ["A 09:15–09:30"]
}

test "a break stays in its window, in the forecast and clear of other breaks" {
  expect suggested([1, 0, 0, 0], ["9:00-10:00,9:00-9:15"]).is_empty()
  expect suggested([1, 1, 0, 0], ["9:00-10:00,9:00-9:15 (9:00-9:44)"]).is_empty()
  expect suggested([1, 1, 0, 0], ["9:00-10:00,9:00-9:15 (9:00-9:45)"]) == ["A 09:30–09:45"]
  expect suggested([1, 1], ["8:00-11:00,9:00-9:15 (8:00-11:00)"]).is_empty()
  expect suggested([1, 0, 0, 0], ["{free},9:15-9:45"]) == ["A 09:45–10:00"]
}

test "a break that straddles two quarters can be tucked into one" {
  expect suggested([1, 1], ["9:00-9:30,9:12-9:22 (9:00-9:30)"]) == ["A 09:15–09:25"]
}

test "two moves don't use the same spare agent" {
  expect suggested([2, 1, 2, 1], [free, free]) == ["A 09:15–09:30", "B 09:45–10:00"]
}

test "the deepest shortage comes first, and the limit is kept" {
  rows = [free, "9:00-10:00,9:45-10:00 (9:00-10:00)"]
  expect suggested([2, 0, 0, 4], rows) == ["B 09:30–09:45", "A 09:15–09:30"]
  expect suggested([2, 0, 0, 4], rows, limit: 1) == ["B 09:30–09:45"]
  expect suggested([2, 0, 0, 4], rows, limit: 0).is_empty()
}
