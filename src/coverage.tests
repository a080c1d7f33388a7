// The agents who are present in each quarter from 09:00 to 10:00.
fn present(rows: Str) -> List<Int> {
  expected = forecast.with_needs([1, 1, 1, 1])
  shifts = roster.read("name,shift,break,lunch\n{rows}", expected.day)
  Coverage(shifts, expected).quarters.map(quarter => Int(quarter.present))
}

test "a shift counts in the quarters that it fills" {
  expect present("") == [0, 0, 0, 0]
  expect present("Ana,9:15-9:45") == [0, 1, 1, 0]
  expect present("Ana,9:01-9:59") == [0, 1, 1, 0]
  expect present("Ana,22:00-9:30\nBo,9:15-17:00\nCy,10:00-17:00") == [1, 2, 1, 1]
}

test "a break takes its agent out of every quarter that it touches" {
  expect present("Ana,8:00-12:00,9:15-9:30") == [1, 0, 1, 1]
  expect present("Ana,8:00-12:00,9:14-9:16") == [0, 0, 1, 1]
  expect present("Ana,8:00-12:00,9:20-9:21,9:50-10:20") == [1, 0, 1, 0]
}

test "two breaks in one quarter take their agent out once" {
  expect present("Ana,8:00-12:00,9:00-9:05,9:10-9:15\nBo,8:00-12:00") == [1, 2, 2, 2]
}

test "a handover in the middle of a quarter covers it, unless it leaves a gap" {
  expect present("Ana,8:00-9:20\nBo,9:20-12:00") == [1, 1, 1, 1]
  expect present("Ana,8:00-9:20\nAna,9:20-12:00") == [1, 1, 1, 1]
  expect present("Ana,8:00-9:20\nBo,9:21-12:00") == [1, 0, 1, 1]
}

test "a quarter is short, has agents to spare, or neither" {
  (present, shortage, surplus) = each((1, 2, 0), (3, 0, 0), (7, 0, 4))
  quarter = Quarter { span: Span { start: 0, end: 15 }, calls: 5.0, need: 3, present }
  expect quarter.shortage() == shortage and quarter.surplus() == surplus
}

test "each minute has its quarter's need, and the agents on shift and on no break" {
  expected = forecast.with_needs([1, 3])
  shifts = roster.read("name,shift,break\nAna,8:00-9:17,9:14-9:16\nBo,9:13-12:00", expected.day)
  minutes = Coverage(shifts, expected).minutes[12..18]
  expect minutes.map(minute => Int(minute.on_duty)) == [1, 2, 1, 1, 2, 1]
  expect minutes.map(minute => minute.shortage()) == [0, 0, 0, 2, 1, 2]
  expect minutes.map(minute => minute.surplus()) == [0, 1, 0, 0, 0, 0]
}
