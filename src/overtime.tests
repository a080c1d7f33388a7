import random
import ./forecast
import ./model
import ./moves
import ./sample

// The day starts at 09:00. Each row has a name, a shift, its available hours and maybe a break.
fn suggested(
  needs: [Size],
  rows: [Str],
  budget: Size = 600,
  longest_day: Size = 600,
  min_request: WholeBlocks = 15,
) -> List<Text> {
  expected = forecast.with_needs(needs)
  shifts = roster.read("name,shift,available,break\n{rows.join("\n")}\n", expected.day)
  suggest(Coverage(shifts, expected), Limits { budget, longest_day, min_request })
    .map(request => "{shifts[request.shift].name} {request.side.label} {request.span}")
}

const ana = "Ana,8:00-9:00,8:00-12:00"
const bo = "Bo,8:00-9:00,8:00-12:00"

test "blocks join either end of a shift, also off the edges of quarters" {
  expect suggested([1, 1, 1, 1], ["Ana,9:20-9:27,8:00-12:00"])
    == ["Ana come early 09:05–09:20", "Ana stay on 09:27–09:57"]
}

test "a whole block has to fit the available hours, the forecast and the budget" {
  expect suggested([1, 1], ["Ana,8:00-9:00,"]).is_empty()
  expect suggested([1, 1], ["Ana,8:00-9:00,8:00-9:29"]) == ["Ana stay on 09:00–09:15"]
  expect suggested([1, 1], ["Ana,8:00-9:01,8:00-12:00"]) == ["Ana stay on 09:01–09:16"]
  expect suggested([1, 1], ["Ana,8:00-8:59,8:00-12:00"]).is_empty()
  expect suggested([1, 1], [ana], budget: 30) == ["Ana stay on 09:00–09:30"]
  expect suggested([1, 1], [ana], budget: 29) == ["Ana stay on 09:00–09:15"]
  expect suggested([1, 1], [ana], budget: 14).is_empty()
}

test "a person's day has all their shifts, with the breaks, and all their overtime" {
  rows = ["Ana,8:00-9:00,8:00-12:00,8:10-8:40", "ANA,4:00-5:00"]
  expect suggested([1, 1], rows, longest_day: 150) == ["Ana stay on 09:00–09:30"]
  expect suggested([1, 1], rows, longest_day: 149) == ["Ana stay on 09:00–09:15"]
  expect suggested([1, 1], rows + [bo], longest_day: 119) == ["Bo stay on 09:00–09:30"]
}

test "a block may touch its person's other shifts and overtime, but not overlap them" {
  expect suggested([2, 2], [ana, "ana,9:15-9:30"]) == ["Ana stay on 09:00–09:15"]
  expect suggested([2, 2], [ana, "ana,9:14-9:30,,9:14-9:20"]).is_empty()
  expect suggested([2, 2, 0], ["ana,9:30-10:00,9:15-12:00", ana])
    == ["Ana stay on 09:00–09:15", "ana come early 09:15–09:30"]
  expect suggested([2, 2], [ana, "ana,9:29-10:00,8:00-12:00"]) == ["Ana stay on 09:00–09:15"]
}

test "the most relief comes first, and a covered stretch isn't bridged" {
  expect suggested([1, 0, 2, 0], [ana, "Bo,9:45-12:00,8:00-12:00"], budget: 15)
    == ["Bo come early 09:30–09:45"]
  expect suggested([1, 0, 2], [ana]) == ["Ana stay on 09:00–09:15"]
  expect suggested([1], [ana, "Bo,9:01-9:15"]) == ["Ana stay on 09:00–09:15"]
}

test "a tie goes to a person who has overtime, then to the first row, then to the earlier time" {
  rows = ["Cy,9:45-12:00,8:00-12:00", "Ana,9:45-12:00,8:00-12:00", ana]
  expect suggested([2, 0, 1, 0], rows) == ["Ana stay on 09:00–09:15", "Ana come early 09:30–09:45"]
  expect suggested([1], [bo, ana]) == ["Bo stay on 09:00–09:15"]
  expect suggested([1, 1, 1], ["Ana,9:15-9:30,8:00-12:00"], budget: 15)
    == ["Ana come early 09:00–09:15"]
}

// Cy's block comes first, by its row. The other two would be enough without it.
test "a block stays even if later ones make it needless" {
  rows = ["Cy,9:20-9:21,9:05-9:21", "Ana,8:00-9:00,8:00-9:15", "Bo,9:30-12:00,9:15-12:00"]
  expect suggested([1, 1, 0], rows)
    == ["Ana stay on 09:00–09:15", "Cy come early 09:05–09:20", "Bo come early 09:15–09:30"]
}

test "requests that start together are in the roster's order" {
  expect suggested([2, 1], ["Cy,9:15-9:20,8:00-9:20", ana])
    == ["Cy come early 09:00–09:15", "Ana stay on 09:00–09:30"]
}

test "a shift that starts as the forecast ends is the day before's, so it can't come early" {
  expect suggested([1], ["Ana,9:15-12:00,8:00-12:00"]).is_empty()
  expect suggested([1, 0], ["Ana,9:15-12:00,8:00-12:00"]) == ["Ana come early 09:00–09:15"]
}

test "each end gets a minimum of its own, and then grows a block at a time" {
  rows = ["Ana,9:35-9:40,8:00-12:00"]
  expect suggested([1, 1, 1, 1, 1, 1], rows, min_request: 30)
    == ["Ana come early 09:05–09:35", "Ana stay on 09:40–10:25"]
  expect suggested([1, 1, 1, 1, 1, 1], rows, budget: 45, min_request: 30)
    == ["Ana come early 09:05–09:35"]
}

test "a first block is ranked by its own relief, and not by its minimum's" {
  rows = ["Bo,10:00-12:00,8:00-12:00", ana]
  expect suggested([3, 1, 9, 2, 0], rows, budget: 30, min_request: 30)
    == ["Ana stay on 09:00–09:30"]
}

test "all of a minimum counts as cover" {
  expect suggested([2, 1, 0], [ana, "Bo,9:30-12:00,8:00-12:00"], min_request: 30)
    == ["Ana stay on 09:00–09:30"]
}

test "an end is passed over unless its person can work the whole minimum" {
  (fitting, a_minute_off) = each(
    ("Ana,8:00-9:00,8:00-9:30", "Ana,8:00-9:00,8:00-9:29"),
    ("Ana,8:00-9:00,8:00-12:00\nana,9:30-9:35", "Ana,8:00-9:00,8:00-12:00\nana,9:29-9:35"),
    ("Ana,23:30-9:00,23:30-12:00", "Ana,23:29-9:00,23:29-12:00"),
  )

  expect suggested([1, 1, 0], [fitting, bo], min_request: 30) == ["Ana stay on 09:00–09:30"]
  expect suggested([1, 1, 0], [a_minute_off, bo], min_request: 30) == ["Bo stay on 09:00–09:30"]
}

test "two minimums of one person's may touch, but not overlap" {
  expect suggested([3, 1, 1, 3, 0], [ana, "ana,10:00-11:00,8:00-12:00"], min_request: 30)
    == ["Ana stay on 09:00–09:30", "ana come early 09:30–10:00"]
  expect suggested([3, 1, 1, 3, 0], [ana, "ana,9:59-11:00,8:00-12:00"], min_request: 30)
    == ["Ana stay on 09:00–09:45"]
}

test "a minimum has to fit the forecast" {
  expect suggested([1, 1], ["Ana,8:00-9:01,8:00-12:00"], min_request: 30).is_empty()
  expect suggested([1, 1], ["Ana,9:29-12:00,8:00-12:00"], min_request: 30).is_empty()
}

test "a budget that's too small for another minimum can still lengthen a request" {
  expect suggested([2, 2, 1], [ana, bo], budget: 29, min_request: 30).is_empty()
  expect suggested([3, 3, 1], [ana, bo], budget: 59, min_request: 30) == ["Ana stay on 09:00–09:45"]
  expect suggested([3, 3, 1], [ana, bo], budget: 60, min_request: 30)
    == ["Ana stay on 09:00–09:30", "Bo stay on 09:00–09:30"]
}

test "a minimum isn't made up with a block that has no short minute" {
  cy = "Cy,9:45-12:00,8:00-12:00"
  expect suggested([9, 0, 9, 0], [ana, cy], min_request: each(30, 45)).is_empty()
  expect suggested([9, 0, 1, 1], [ana, "Bo,9:20-9:30,9:20-12:00"], min_request: 30)
    == ["Bo stay on 09:30–10:00"]
  expect suggested([1, 1], [ana, "Bo,9:15-9:29"], min_request: 30) == ["Ana stay on 09:00–09:30"]
}

test "a minimum may run on through a shortage that another request covers" {
  expect suggested([2, 1], [ana, bo], min_request: 30)
    == ["Ana stay on 09:00–09:30", "Bo stay on 09:00–09:30"]
}

// This goes by what would harm the staff or the callers, and not by how blocks are chosen.
test "no choice of moves and requests overworks anyone or deepens a shortage" (seed: u64) {
  var rng = random.new(seed)
  (day, limits) = sample.day_and_limits(edit rng, has_minimum: each(false, true))
  calls = sample.file(edit rng, sample.calls_table(edit rng, day)).text
  expected = forecast.read(calls, sample.target)
  moved = moves.suggest(Coverage(day.shifts, expected), 5)
  requests = suggest(Coverage(moves.apply(day.shifts, moved), expected), limits)

  taken_moves = moved.filter(_ => rng.chance(0.5))
  short = day.minute_shortages(taken_moves)
  for request in requests {
    minutes = short[request.span.start - day.start..request.span.end - day.start]
    expect minutes.size >= limits.min_request
    expect minutes.chunks(15).all(block => block.size == 15 and block.sum() > 0)
  }

  taken = requests.filter(_ => rng.chance(0.8))
  (before, after) = (day.minute_shortages([]), day.minute_shortages(taken_moves, taken))
  for at, shortage in after { expect shortage <= before[at] }

  shifts = day.shifts_with(taken_moves, taken)
  expect model.minutes_in(shifts) - model.minutes_in(day.shifts) <= limits.budget
  for request in taken {
    (shift, own) = (shifts[request.shift], model.own_shifts(shifts, request.shift))
    expect shift.available.contains(shift.span)
    expect model.minutes_in(own) <= limits.longest_day
    expect own.count(other => other.span.overlaps(shift.span)) == 1
  }
}
