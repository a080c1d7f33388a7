// Times are minutes after the midnight that begins the forecast's first day. So a time on the
// evening before is negative, and one on the morning after is 1,440 or more.
import unicode

pub const minutes_per_day = 24 * 60

// The minutes from `start` up to `end`, which isn't included.
pub data Span { start: Int, end: Int } where start < end

pub Span is Shown {
  fn text(self) -> Text { "{time_text(@start)}–{time_text(@end)}" }
}

pub fn Span.length(self) -> Int { @end - @start }

pub fn Span.has(self, minute: Int) -> Bool { @start <= minute < @end }

pub fn Span.overlaps(self, other: Span) -> Bool { @start < other.end and other.start < @end }

pub fn Span.contains(self, other: Span) -> Bool { @start <= other.start and other.end <= @end }

pub fn Span.starting_at(self, start: Int) -> Span { Span { start, end: start + @length() } }

// The same clock times, on the first day when they start at `earliest` or later.
pub fn Span.first_from(self, earliest: Int) -> Span {
  @starting_at(earliest + (@start - earliest).floor_mod(minutes_per_day))
}

pub fn time_text(minute: Int) -> Text {
  of_day = minute.floor_mod(minutes_per_day)
  "{(of_day / 60).zero_pad(2)}:{(of_day % 60).zero_pad(2)}"
}

// A number of minutes as hours, to two places.
pub fn hours_text(minutes: Int) -> Text {
  (F64(minutes) / 60.0).to_fixed(2).without_trailing_zeros()
}

// Reads a time from 0:00 to 24:00.
pub fn parse_time(text: Str) -> Int? {
  (hour_text, some(minute_text)) = unicode.trim(text).cut(':') else return none
  if hour_text.size > 2 or minute_text.size != 2 { return none }

  hour = try hour_text.parse_digits(10)
  minute = try minute_text.parse_digits(10)
  if minute >= 60 or hour * 60 + minute > minutes_per_day { return none }
  Int(hour * 60 + minute)
}

// Reads a span such as 09:00-17:30. One whose end is before its start runs past midnight.
pub fn parse_span(text: Str) -> Span? {
  dashed = text.replace("–", "-")
  (start_text, some(end_text)) = dashed.cut('-') else return none
  start = try parse_time(start_text)
  clock_end = try parse_time(end_text)
  end = if clock_end < start { clock_end + minutes_per_day } else { clock_end }
  if start < end { Span { start, end } } else { none }
}
