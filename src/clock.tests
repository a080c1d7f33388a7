test "every time reads back as it's written" {
  for minute in 0..minutes_per_day { expect parse_time(time_text(minute)) == minute }
  expect parse_time(" 9:05 ") == 545
  expect parse_time("24:00") == 1440
}

test "what isn't a time is refused" {
  text = each("", "9", ":30", "9:5", "9:60", "24:01", "009:00", "-1:00", "+9:00", "9:00pm", "9.30")
  expect parse_time(text) is none
}

test "a span may run past midnight, but can't be empty" {
  expect parse_span("09:00-17:30") == Span { start: 540, end: 1050 }
  expect parse_span("22:00 – 6:00") == Span { start: 1320, end: 1800 }
  expect parse_span("00:00-24:00") == Span { start: 0, end: 1440 }
  expect parse_span(each("09:00-09:00", "24:00-00:00", "09:00", "9:00-10:00-11:00")) is none
}

test "a span is moved by whole days" {
  night = Span { start: 1320, end: 1800 }
  expect night.first_from(1320) == night
  expect night.first_from(1321) == Span { start: 2760, end: 3240 }
  expect night.first_from(-120) == Span { start: -120, end: 360 }
  expect "{night.first_from(-120)}" == "22:00–06:00"
}
