// Makes up a day, and writes its two files in the ways that a person or a spreadsheet might.
import random { Rng }
import ./clock { Span }
import ./erlang { Target }
import ./model { Day }
import ./overtime { Limits }
import ./roster { Break, Shift }

// The target that most tests use, and the options that ask for it.
pub const target = Target { percent: 80.0, wait: 20s, handling: 3m }
pub const target_options = "--handling 3m --target 80 --within 20s"

// The calls that need 0, 1, 2 … agents for that target. They were worked out apart from this
// program, from the textbook's formula.
pub const calls_for_need: List<Text> = [
  "0", "0.5", "2.5", "5.5", "9.5", "13.5", "17.5", "21.5", "26", "30", "34.5",
]

const people: List<Text> = ["Ana B", "Bo", "Chloé", "Dev, Jr", "Elif", "Yılmaz", "Νίκος", "Hugo"]
const break_headings: List<Text> = ["tea", "lunch", "rest"]

table other_spelling(person: Str) -> Text {
  "Elif"   => "ELİF"
  "Yılmaz" => "YILMAZ"
  "Νίκος"  => "ΝΙΚΟΣ"
  else     => person.upper_ascii()
}

// The day often runs past midnight, and may be 24 hours long. Its needs are near the numbers
// present, so that moves often compete.
pub fn day(edit rng: Rng) -> Day {
  quarters = if rng.below(8) == 0 {
    96
  } else {
    1 + rng.below(if rng.chance(0.8) { 16 } else { 96 })
  }

  start = match rng.below(6) {
    0 => 0
    1 => rng.below(1440)
    2 => 15 * rng.below(96)
    else => 1440 - 15 * (1 + rng.below(quarters))
  }

  hours = Span { start, end: start + 15 * quarters }
  grain = [1, 5, 15][rng.below(3)]
  var shifts = List<Shift>()
  for _ in 0..rng.below(16) {
    span = shift_span(edit rng, hours, grain)
    add_shift(edit rng, edit shifts, span, hours, grain, may_respell: false)
  }

  needs = List.filled_by(quarters, at => {
    max(model.present(shifts, start + 15 * at) + rng.below(5) - 2, 0)
  })

  Day { start, needs, shifts }
}

// A day on which many short shifts begin and end, and most of them have hours to spare.
fn day_with_offers(edit rng: Rng) -> Day {
  base = day(edit rng)
  (hours, grain) = (base.hours(), [1, 5, 15][rng.below(3)])
  var shifts = copy base.shifts.first_items(rng.below(6))
  for _ in 0..rng.below(24) {
    start = time_between(edit rng, max(hours.start - 60, hours.end - 1440), hours.end - 1, grain)
    span = Span { start, end: time_between(edit rng, start + grain, start + 120, grain) }
    add_shift(edit rng, edit shifts, span, span, grain, may_respell: true)
  }

  for edit shift in shifts {
    reach = min([0, 45, 240, 600][rng.below(4)], max(1439 - shift.span.length(), 0) / 2)
    shift.available = Span {
      start: shift.span.start - time_between(edit rng, 0, reach, grain),
      end: time_between(edit rng, shift.span.end, shift.span.end + reach, grain),
    }
  }

  needs = List.filled_by(base.needs.size, at => {
    max(model.present(shifts, base.start + 15 * at) + rng.below(4) - 1, 0)
  })

  Day { start: base.start, needs, shifts }
}

// Gives the shift to one of the people, unless they already work then. Most of its breaks are near
// `busy_hours`.
fn add_shift(
  edit rng: Rng,
  edit shifts: List<Shift>,
  span: Span,
  busy_hours: Span,
  grain: Int,
  may_respell: Bool,
) {
  person = people[rng.below(people.size)]
  if shifts.any(other => other.person == person and not is_apart(other.span, span)) { return }

  name = if may_respell and rng.chance(0.3) { other_spelling(person) } else { person }
  pauses = breaks(edit rng, span, busy_hours, grain)
  shifts.push(Shift { name, person, span, available: span, breaks: pauses })
}

// The budget is above 0, and either limit is often reached.
fn limits(edit rng: Rng) -> Limits {
  Limits {
    budget: [1 + rng.below(30), 15 + rng.below(60), 6000, 6000][rng.below(4)],
    longest_day: [1 + rng.below(240), 180, 600, 1440][rng.below(4)],
  }
}

// A day with offers, and its limits. With a minimum above one block, half of the days are short
// nearly throughout, so that long requests are made too.
pub fn day_and_limits(edit rng: Rng, has_minimum: Bool) -> (Day, Limits) {
  var given = day_with_offers(edit rng), bounds = limits(edit rng)
  if not has_minimum { return (given, bounds) }

  bounds.min_request = 15 * (2 + rng.below([2, 5, 15][rng.below(3)]))
  if rng.chance(0.5) { bounds.longest_day = bounds.min_request + 30 + rng.below(90) }
  if rng.chance(0.5) {
    bounds.budget = bounds.min_request + rng.below(2 * bounds.min_request)
  }

  if rng.chance(0.5) {
    for edit need in given.needs { need = min(need + 2, calls_for_need.size - 1) }
  }

  (given, bounds)
}

fn is_apart(a: Span, b: Span) -> Bool { a.end <= b.start or b.end <= a.start }

// A time from `low` to `high`, which is a whole number of `grain` minutes from `low`.
pub fn time_between(edit rng: Rng, low: Int, high: Int, grain: Int) -> Int {
  low + grain * rng.below((high - low) / grain + 1)
}

// Every shift starts in the 24 hours before the forecast ends, and some at the very edge of them.
fn shift_span(edit rng: Rng, hours: Span, grain: Int) -> Span {
  (earliest, latest) = (hours.end - 1440, hours.end - 1)
  start = match rng.below(10) {
    0 => [earliest, latest][rng.below(2)]
    1 | 2 => time_between(edit rng, earliest, latest, grain)
    else =>
      time_between(edit rng, max(hours.start - 120, earliest), min(hours.start + 30, latest), grain)
  }

  // Only 00:00-24:00 can be written as a whole day.
  longest = if start % 1440 == 0 { 1440 } else { 1439 }
  length = match rng.below(10) {
    0 => longest
    1 | 2 | 3 => time_between(edit rng, 15, longest, grain)
    else =>
      (time_between(edit rng, hours.end - 30, hours.end + 60, grain) - start).clamp(15, longest)
  }

  // A shift that could be in 12-hour time is a slip.
  (from, to) = (shown_time(start), shown_time(start + length))
  if "01:00" <= to < from <= "12:59" { return shift_span(edit rng, hours, grain) }

  Span { start, end: start + length }
}

// Most breaks are near the forecast's hours. They're in the columns' order, and not the clock's.
fn breaks(edit rng: Rng, shift: Span, hours: Span, grain: Int) -> List<Break> {
  var pauses = List<Break>()
  for label in break_headings {
    around = if rng.chance(0.8) { hours } else { shift }
    start = time_between(edit rng, around.start - 30, around.end, grain)
    span = Span { start, end: time_between(edit rng, start + grain, start + 30, grain) }
    is_inside = shift.start <= span.start and span.end <= shift.end
    if not is_inside or not pauses.all(other => is_apart(other.span, span)) { continue }

    reach = [0, 45, 120, 120][rng.below(4)]
    window = Span {
      start: max(time_between(edit rng, start - reach, start, grain), shift.start),
      end: min(time_between(edit rng, span.end, span.end + reach, grain), shift.end),
    }

    pauses.push(Break { label, span, window })
  }

  pauses
}

// A time as the chart shows it.
pub fn shown_time(minute: Int) -> Text {
  "{(minute.floor_div(60).floor_mod(24)).zero_pad(2)}:{minute.floor_mod(60).zero_pad(2)}"
}

pub fn shown_span(span: Span) -> Text { "{shown_time(span.start)}–{shown_time(span.end)}" }

fn typed_time(edit rng: Rng, minute: Int) -> Text {
  time = shown_time(minute)
  if time.starts_with("0") and rng.chance(0.5) { time[1..] } else { time }
}

fn typed_span(edit rng: Rng, span: Span) -> Text {
  says_24 = span.end % 1440 == 0 and (span.end - span.start == 1440 or rng.chance(0.5))
  end = if says_24 { "24:00" } else { typed_time(edit rng, span.end) }
  "{typed_time(edit rng, span.start)}{["-", "–", " - "][rng.below(3)]}{end}"
}

// The rows of a file, of which the first has the headings.
pub type Table = List<List<Text>>

pub fn calls_table(edit rng: Rng, given: Day) -> Table {
  var rows: Table = [["Time", "calls", "last year"]]
  for at, need in given.needs {
    rows.push([
      typed_time(edit rng, given.start + 15 * at),
      calls_for_need[need],
      "{rng.below(40)}",
    ])
  }

  rows
}

pub fn roster_table(edit rng: Rng, given: Day) -> Table {
  var rows: Table = [["name", "Shift"]]
  rows[0].extend(break_headings)
  for shift in given.shifts {
    var cells: List<Text> = [shift.name, typed_span(edit rng, shift.span)]
    for heading in break_headings {
      pause = shift.breaks.first_where(each => each.label == heading)
      cells.push(if pause is some(found) { typed_break(edit rng, found) } else { "" })
    }

    rows.push(cells)
  }

  if given.shifts.any(shift => shift.available != shift.span) {
    rows[0].push("Available")
    for at, shift in given.shifts {
      is_left_empty = shift.available == shift.span and rng.chance(0.7)
      rows[at + 1].push(if is_left_empty { "" } else { typed_span(edit rng, shift.available) })
    }
  }

  rows
}

fn typed_break(edit rng: Rng, pause: Break) -> Text {
  span = typed_span(edit rng, pause.span)
  if pause.window == pause.span { span } else { "{span} ({typed_span(edit rng, pause.window)})" }
}

// A file's text, and the line that each row is on.
pub data File { text: Text, lines: List<Int> }

pub const separators = [",", ";", "\t", "|"]

// The first two columns may go anywhere. The others keep their order, which settles a tie. A row
// may stop short of an empty last cell.
pub fn file(edit rng: Rng, rows: Table) -> File {
  var columns = List.filled_by(rows[0].size - 2, at => at + 2)
  for column in 0..2 { columns.insert(rng.below(columns.size + 1), column) }

  var arranged = rows.map(row => columns.map(column => row[column]))
  for edit row in arranged {
    if row.last() == "" and rng.chance(0.5) { row.pop() }
  }

  separator = separators[rng.below(separators.size)]
  file_with(edit rng, arranged, separator)
}

// Writes just these cells, in this order. Any row may have empty ones above it.
pub fn file_with(edit rng: Rng, rows: Table, separator: Str) -> File {
  line_end = ["\n", "\r\n"][rng.below(2)]
  empty_rows: List<Text> = ["", " ", separator, "\"\"{separator}\"\n\""]
  var text: Text = if rng.chance(0.2) { "\u{feff}" } else { "" }, lines = List<Int>()
  for row in rows {
    while rng.chance(0.3) { text.add(empty_rows[rng.below(empty_rows.size)] + line_end) }
    lines.push(text.count("\n") + 1)
    text.add(row.map(cell => typed_cell(edit rng, cell, separator)).join(separator) + line_end)
  }

  File { text, lines }
}

fn typed_cell(edit rng: Rng, cell: Str, separator: Str) -> Text {
  if cell.contains(separator) or cell.has('\n') or rng.chance(0.1) { return "\"{cell}\"" }
  if rng.chance(0.1) { " {cell} " } else { cell }
}

test "the days often have what's hard to get right" {
  days = List.filled_by(100, seed => {
    var rng = random.new(seed)
    day(edit rng)
  })

  has_break_after_midnight = days.count(each => each.shifts.any(shift => shift.breaks.any(pause => {
    pause.span.start.floor_div(1440) > shift.span.start.floor_div(1440)
      and each.start <= pause.span.start < each.end()
  })))

  expect has_break_after_midnight >= 25
  expect days.count(each => each.shifts.any(shift => shift.span.start < 0)) >= 10
  expect days.count(each => each.needs.size == 96) >= 5
  expect days.count(each => each.end() > 1440 and each.best_moves(2).size == 2) >= 15
}

test "the days with offers often have what's hard to get right" {
  var with_moves = 0, with_two_rows = 0, past_midnight = 0, at_budget = 0, at_longest = 0
  for seed in 0..100 {
    var rng = random.new(seed)
    (given, bounds) = (day_with_offers(edit rng), limits(edit rng))
    moves = given.best_moves(2)
    requests = given.best_requests(moves, bounds)
    if requests.is_empty() { continue }

    with_moves += Int(not moves.is_empty())
    with_two_rows += Int(requests.any(a => requests.any(b => {
      a.shift != b.shift and given.shifts[a.shift].person == given.shifts[b.shift].person
    })))

    past_midnight += Int(requests.any(request => request.span.end > 1440))
    at_budget += Int(requests != given.best_requests(moves, Limits { ..bounds, budget: 6000 }))
    at_longest += Int(
      requests != given.best_requests(moves, Limits { ..bounds, longest_day: 1440 })
    )
  }

  expect [with_moves, with_two_rows, past_midnight, at_budget, at_longest].all(count => count >= 10)
}

test "the days with a minimum often have what's hard to get right" {
  var at_minimum = 0, grown = 0, long = 0, at_budget = 0, at_longest = 0
  for seed in 0..200 {
    var rng = random.new(seed)
    (given, bounds) = day_and_limits(edit rng, has_minimum: true)
    requests = given.best_requests([], bounds)
    if requests.is_empty() { continue }

    at_minimum += Int(requests.any(request => request.span.length() == bounds.min_request))
    grown += Int(requests.any(request => request.span.length() > bounds.min_request))
    long += Int(bounds.min_request >= 60)
    at_budget += Int(requests != given.best_requests([], Limits { ..bounds, budget: 6000 }))
    at_longest += Int(requests != given.best_requests([], Limits { ..bounds, longest_day: 1440 }))
  }

  for count in [at_minimum, grown, long, at_budget, at_longest] { expect count >= 10 }
}

// The mistakes that can be put in a file, each with some words of its report.
pub table Slip         | is_in_roster: Bool | words: Str {
  bad_time             | false              | "isn't a time"
  skipped_quarter      | false              | "expected the next quarter hour"
  negative_calls       | false              | "isn't a number of calls"
  too_many_calls       | false              | "over a million agents"
  no_name              | true               | "the name is missing"
  bad_shift            | true               | "isn't a shift"
  twelve_hour_shift    | true               | "use 24-hour time"
  bad_break            | true               | "isn't a break"
  early_break          | true               | "isn't inside the shift"
  late_break           | true               | "isn't inside the shift"
  late_window          | true               | "isn't inside the shift"
  break_outside_window | true               | "isn't inside its window"
  overlapping_breaks   | true               | "overlaps the break"
  double_shift         | true               | "already works"
}

// Returns the file that the slip belongs in, and the line that it's on. The day needs at least one
// shift and two quarters. Times are wrong by a single minute where they can be.
pub fn with_slip(edit rng: Rng, given: Day, slip: Slip) -> (Text, Int) {
  var rows = if slip.is_in_roster {
    roster_table(edit rng, given)
  } else {
    calls_table(edit rng, given)
  }

  var at = 1 + rng.below(rows.size - 1)
  shift = given.shifts[(at - 1) % given.shifts.size]
  (start, end) = (shift.span.start, shift.span.end)

  match slip {
    :bad_time => rows[at][0] = "9:75"
    :skipped_quarter => {
      at = max(at, 2)
      rows[at][0] = shown_time(given.start + 15 * at)
    }
    :negative_calls => rows[at][1] = "-0.5"
    :too_many_calls => rows[at][1] = "5000001"
    :no_name => rows[at][0] = ""
    :bad_shift => rows[at][1] = shown_time(start)
    :twelve_hour_shift => rows[at][1] = times(7 * 60 + rng.below(360), 25 * 60 + rng.below(360))
    :bad_break => rows[at][2 + rng.below(3)] = "later"
    :early_break => rows[at][2] = times(start - 1, start + 5)
    :late_break => rows[at][2] = times(end - 5, end + 1)
    :late_window => rows[at][2] = "{times(end - 5, end)} ({times(end - 10, end + 1)})"
    :break_outside_window => rows[at][2] = "{times(end - 5, end)} ({times(end - 10, end - 1)})"
    :overlapping_breaks => {
      rows[at][2] = times(end - 5, end)
      rows[at][3] = times(end - 10, end - 4)
    }
    :double_shift => {
      last_minute = min(end, given.end()) - 1
      name = other_spelling(shift.person).replace(" ", "  ")
      at += 1 + rng.below(rows.size - at)
      rows.insert(at, [name, times(last_minute, last_minute + 60), "", "", ""])
    }
  }

  written = file(edit rng, rows)
  (written.text, written.lines[at])
}

fn times(start: Int, end: Int) -> Text { shown_span(Span { start, end }) }
