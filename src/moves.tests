import random
import ./model
import ./sample { time_between }

// Each row is a shift and its breaks, and the agents are called A, B, C and so on.
fn suggested(needs: [Size], rows: [Str], limit: Size = 5) -> List<Text> {
  expected = forecast.with_needs(needs)
  var text = "name,shift,break,lunch\n"
  for at, row in rows { text.add("{Char(u8(65 + at))},{row}\n") }
  shifts = roster.read(text, expected.day)
  suggest(Coverage(shifts, expected), limit).map(move => "{shifts[move.shift].name} {move.to}")
}

const free = "9:00-10:00,9:00-9:15 (9:00-10:00)"

test "a break moves from a shortage to the nearest quarter that can spare its agent" {
  expect suggested([1, 1, 0, 0], [free]) == ["A 09:30–09:45"]
  expect suggested([0, 0, 1, 1], ["9:00-10:00,9:45-9:55 (9:00-10:00)"]) == ["A 09:20–09:30"]
}

test "nothing moves without a shortage to ease, or without an agent to spare" {
  expect suggested([0, 0, 0, 0], [free]).is_empty()
  expect suggested([9, 1, 1, 2], [free]).is_empty()
  expect suggested([1, 0, 0, 0], [free, free]) == ["A 09:15–09:30"]
}

test "a break stays in its window, in the forecast and clear of other breaks" {
  expect suggested([1, 0, 0, 0], ["9:00-10:00,9:00-9:15"]).is_empty()
  expect suggested([1, 1, 0, 0], ["9:00-10:00,9:00-9:15 (9:00-9:44)"]).is_empty()
  expect suggested([1, 1, 0, 0], ["9:00-10:00,9:00-9:15 (9:00-9:45)"]) == ["A 09:30–09:45"]
  expect suggested([1, 1], ["8:00-11:00,9:00-9:15 (8:00-11:00)"]).is_empty()
  expect suggested([1, 0, 0, 0], ["{free},9:15-9:45"]) == ["A 09:45–10:00"]
}

test "a break that straddles two quarters can be tucked into one that can spare its agent" {
  row = "9:00-9:30,9:12-9:22 (9:00-9:30)"
  expect suggested([1, 0], [row]) == ["A 09:15–09:25"]
  expect suggested([1, 1], [row]).is_empty()
}

test "the minutes that a break keeps need no spare agent, and one minute of relief counts" {
  expect suggested([1], ["9:00-9:15,9:00-9:14 (9:00-9:15)", "9:14-9:15"]) == ["A 09:01–09:15"]
}

test "two moves may use the same spare agent in different minutes of a quarter" {
  row = "9:00-9:30,9:00-9:07 (9:00-9:30)"
  expect suggested([3, 2], [row, row, row]) == ["A 09:15–09:22", "B 09:22–09:29"]
}

test "two moves don't use the same spare agent" {
  expect suggested([2, 1, 2, 1], [free, free]) == ["A 09:15–09:30", "B 09:45–10:00"]
}

test "the deepest shortage comes first, and the limit is kept" {
  rows = [free, "9:00-10:00,9:45-10:00 (9:00-10:00)"]
  expect suggested([2, 0, 0, 4], rows) == ["B 09:30–09:45", "A 09:15–09:30"]
  expect suggested([2, 0, 0, 4], rows, limit: 1) == ["B 09:30–09:45"]
  expect suggested([2, 0, 0, 4], rows, limit: 0).is_empty()
}

test "a tie goes to the shorter move, then to the first row and column, then to the earlier time" {
  near = "9:00-10:00,9:15-9:30 (9:00-10:00)"
  expect suggested([2, 2, 1, 2], [free, near]) == ["B 09:30–09:45"]
  expect suggested([2, 1, 2, 2], [free, free]) == ["A 09:15–09:30"]
  expect suggested([1, 0, 0, 1], ["9:00-10:00,9:45-10:00 (9:00-10:00),9:00-9:15 (9:00-10:00)"])
    == ["A 09:30–09:45"]
  expect suggested([0, 1, 0, 0], [near]) == ["A 09:00–09:15"]
}

// Once A's break has moved, 09:15 could spare B.
test "a move doesn't use an agent that another move frees" {
  rows = ["9:00-10:15,9:15-9:45 (9:15-10:15)", "9:00-10:15,9:00-9:15 (9:00-9:30)"]
  expect suggested([2, 1, 2, 0, 0], rows) == ["A 09:45–10:15"]
}

// A random two-hour day. Its times are multiples of `grain` minutes, its shifts may stick out at
// either end, and its needs are near the numbers present, so that moves often compete.
fn random_day(seed: u64, grain: Int) -> model.Day {
  var rng = random.new(seed), shifts = List<Shift>()
  for _ in 0..2 + rng.below(5) {
    span = Span {
      start: time_between(edit rng, 510, 555, grain),
      end: time_between(edit rng, 645, 690, grain),
    }

    var breaks = List<Break>()
    for _ in 0..rng.below(4) {
      length = time_between(edit rng, grain, 30, grain)
      start = time_between(edit rng, span.start, span.end - length, grain)
      pause = Span { start, end: start + length }
      window = Span {
        start: max(time_between(edit rng, start - 75, start, grain), span.start),
        end: min(time_between(edit rng, pause.end, pause.end + 75, grain), span.end),
      }

      if breaks.all(other => not other.span.overlaps(pause)) {
        breaks.push(Break { label: "break", span: pause, window })
      }
    }

    shifts.push(Shift { name: "someone", person: "someone", span, available: span, breaks })
  }

  needs = List.filled_by(8, at => {
    max(model.present(shifts, 540 + at * 15) + rng.below(5) - 2, 0)
  })

  model.Day { start: 540, needs, shifts }
}

fn suggest_for(day: model.Day, limit: Size) -> List<Move> {
  suggest(Coverage(day.shifts, forecast.with_needs(day.needs.map(need => Size(need)))), limit)
}

// The depths of the shortages that are eased, added up. It's none if any minute gets worse.
fn model_relief(before: [Int], after: [Int]) -> Int? {
  var relief = 0
  for at, shortage in before {
    if after[at] > shortage { return none }
    if after[at] < shortage { relief += shortage }
  }

  relief
}

test "the moves are legal, each helps, and any choice of them is safe" (seed: u64) {
  day = random_day(seed, each(1, 5))
  moves = suggest_for(day, 6)
  options = day.legal_moves()
  expect moves.all(move => options.has(move))

  for choice in 0..1 << moves.size {
    var taken = List<Move>()
    for at, move in moves {
      if (choice >> at) % 2 == 1 { taken.push(move) }
    }

    left = day.minute_shortages(taken)
    expect model_relief(day.minute_shortages([]), left) is not none
    if not taken.is_empty() {
      expect left.sum() < day.minute_shortages(taken[..taken.size - 1]).sum()
    }
  }
}

test "the first move is the best that there is" (seed: u64) {
  day = random_day(seed, each(1, 5))
  before = day.minute_shortages([])
  reliefs = day.legal_moves().filter_map(move => model_relief(before, day.minute_shortages([move])))
  expect model_relief(before, day.minute_shortages(suggest_for(day, 1))) == (reliefs.max() else 0)
}

test "every move is the model's, and they stop where the model's do" (seed: u64) {
  day = random_day(seed, each(1, 5))
  expect suggest_for(day, 6) == day.best_moves(6)
}

test "if the roster keeps to the edges of quarters, so do the moves" (seed: u64) {
  expect suggest_for(random_day(seed, 15), 6).all(move => move.to.start % 15 == 0)
}

test "the random days often have several moves" {
  grain = each(1, 5)
  counts = List.filled_by(200, seed => suggest_for(random_day(u64(seed), grain), 6).size)
  expect counts.count(n => n >= 2) >= 20
}
