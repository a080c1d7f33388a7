import random { Rng }
import ./forecast
import ./roster
import ./sample

test "a name, a note or a break may take several lines" {
  cell = each("Dev,\nJr", "sale at\n09:15\nso busy, maybe", "12:00-12:30\n(11:00-14:00)")
  expect sheet.read("a,b\n1,\"{cell}\"\n", ["a", "b"]).rows == [Row { line: 2, cells: ["1", cell] }]
}

test "a heading may take several lines" {
  expect sheet.read("name,\"lunch\n12:00-14:00\",tea\nAna,,\n", ["name"]).headings.size == 3
}

// Puts a quotation mark before one cell and after one in a later row. Either may replace its cell.
fn with_stray_quotes(edit rng: Rng, given: sample.Table) -> Text {
  var rows = given.map(row => row.map(cell => cell.replace(",", "")))
  first = rng.below(rows.size - 1)
  last = first + 1 + rng.below(rows.size - 1 - first)
  opening = rng.below(rows[0].size)
  closing = if rng.chance(0.7) { opening } else { rng.below(rows[0].size) }
  rows[first][opening] = if rng.chance(0.5) { "\"" } else { "\"{rows[first][opening]}" }
  rows[last][closing] = if rng.chance(0.5) { "\"" } else { "{rows[last][closing]}\"" }
  separator = [",", ";", "\t"][rng.below(3)]
  rows.map(row => row.join(separator)).join(["\n", "\r\n"][rng.below(2)])
}

test "wherever quotation marks stray, a file is refused or has all its rows" (seed: u64) {
  var rng = random.new(seed)
  var day = sample.day(edit rng)
  while day.shifts.is_empty() { day = sample.day(edit rng) }

  calls = with_stray_quotes(edit rng, sample.calls_table(edit rng, day))
  expect (forecast.read(calls, sample.target).quarters.size == day.needs.size) catch _ { true }

  shifts = with_stray_quotes(edit rng, sample.roster_table(edit rng, day))
  expect (roster.read(shifts, day.hours()).size == day.shifts.size) catch _ { true }
}
