// Suggests moving breaks out of shortages.
//
// A shift lead may take some suggestions and leave others. So a move may only use agents who are
// spare before any move is made, and no two moves use the same spare agent in the same minute, or
// change the same shift.
part moves_proofs, moves_ranking

import ./clock { Span }
import ./coverage { Coverage, Minute, headcount, is_on_duty }
import ./forecast
import ./roster { Break, Shift }

// `shift` and `pause` are positions in the roster, and in that shift's breaks.
pub data Move { shift: Size, pause: Size, to: Span }

data Candidate { move: Move, relief: Int, distance: Int } where relief > 0

// The agents that a minute still lacks, or still has to spare, after some moves.
data Balance { time: Int, lacking: Int, spare: Int }

// Returns up to `limit` moves, the most helpful first.
pub fn suggest(coverage: Coverage, limit: Size) -> List<Move> {
  claim result.size <= limit
  claim every move in result {
    is_legal(coverage, move) and eases_a_shortage(coverage, move)
  }

  claim has_one_move_per_shift(result)
  claim uses_only_spare_agents(coverage, result)
  claim every at, move in result { is_best(coverage, result[..at], move) }
  claim result.size == limit or has_no_option(coverage, result)

  var moves = List<Move>()
  while moves.size < limit {
    move = best_move(coverage, moves) else break
    moves.push(move)
  }

  moves
}

// Returns the roster as it would be after the moves.
pub fn apply(shifts: [Shift], moves: [Move]) -> List<Shift> {
  claim result == applied(shifts, moves)

  var moved = copy shifts
  for move in moves { moved[move.shift].breaks[move.pause].span = move.to }

  moved
}

// The move that gives the most relief after the `earlier` ones. Of those that tie, it's the
// shortest, then the first in the roster, and then the earlier in the day.
fn best_move(coverage: Coverage, earlier: [Move]) -> Move? {
  claim if result is some(move) {
    is_best(coverage, earlier, move)
  } else {
    has_no_option(coverage, earlier)
  }

  balances = balances_after(coverage, earlier)
  var best: Candidate? = none
  for shift_at, shift in coverage.shifts {
    if earlier.any(move => move.shift == shift_at) { continue }

    for pause_at in 0..shift.breaks.size {
      // A later break has to beat `best` outright, so a tie stays with the first in the roster.
      invariant is_best_before_break(coverage, earlier, best, shift_at, pause_at)

      if better_move(coverage, earlier, balances, shift_at, pause_at, best) is some(better) {
        best = better
      }
    }
  }

  best?.move
}

// The best move of one break, if that beats `rival`.
fn better_move(
  coverage: Coverage,
  earlier: [Move],
  balances: [Balance],
  shift_at: Size,
  pause_at: Size,
  rival: Candidate?,
) -> Candidate? {
  require every other in earlier { other.shift != shift_at }
  proved require is_left_after(coverage, earlier, balances)
  proved require is_best_before_break(coverage, earlier, rival, shift_at, pause_at)

  claim is_best_before_break(coverage, earlier, result else rival, shift_at, pause_at + 1)

  pause = coverage.shifts[shift_at].breaks[pause_at]
  rostered = during(balances, coverage.day, pause.span)

  // No move of this break can do more than to free every minute of it.
  most = rostered.sum(minute => minute.lacking)

  prove every other: Move {
    if other.shift == shift_at and other.pause == pause_at {
      relief_of(coverage, earlier, other) <= most
    }
  } by {
    relief_comes_from_the_rostered_break(coverage, earlier, balances, other)
  }

  if not beats(most, 0, rival) { return none }

  var best: Candidate? = none, next_start = pause.window.start
  while next_start + pause.span.length() <= pause.window.end {
    invariant next_start >= pause.window.start
    invariant is_best_before(coverage, earlier, best else rival, Place {
      shift: shift_at,
      pause: pause_at,
      start: max(next_start, coverage.day.start),
    })

    move = Move { shift: shift_at, pause: pause_at, to: pause.span.starting_at(next_start) }
    distance = (next_start - pause.span.start).abs()
    next_start += 1
    if not beats(most, distance, best else rival) or not is_allowed(coverage, move) { continue }

    if last_overdrawn(coverage, balances, move) is some(blocked) {
      next_start = blocked + 1  // Every start before this would take that minute too.
      continue
    }

    proof relief_comes_from_the_rostered_break(coverage, earlier, balances, move)
    relief = relief_from(coverage.shifts, rostered, move)
    if beats(relief, distance, best else rival) { best = Candidate { move, relief, distance } }
  }

  best
}

fn beats(relief: Int, distance: Int, best: Candidate?) -> Bool {
  other = best else return relief > 0
  relief > other.relief or (relief == other.relief and distance < other.distance)
}

// A break stays within the forecast, since nothing is known of the need outside it.
fn is_allowed(coverage: Coverage, move: Move) -> Bool {
  shift = coverage.shifts[move.shift]
  shift.breaks[move.pause].window.contains(move.to)
    and shift.span.contains(move.to)
    and coverage.day.contains(move.to)
    and not other_break_overlaps(shift, move.pause, move.to)
}

fn other_break_overlaps(shift: Shift, pause: Size, span: Span) -> Bool {
  for at, other in shift.breaks {
    if at != pause and other.span.overlaps(span) { return true }
  }

  false
}

// Each minute of the day, as the `earlier` moves leave it.
fn balances_after(coverage: Coverage, earlier: [Move]) -> List<Balance> {
  claim is_left_after(coverage, earlier, result)

  coverage.minutes.map(minute => {
    gained = earlier.count(move => gives_agent(coverage.shifts, move, minute.time))
    taken = earlier.count(move => takes_agent(coverage.shifts, move, minute.time))
    Balance {
      time: minute.time,
      lacking: max(minute.shortage() - gained, 0),
      spare: minute.surplus() - taken,
    }
  })
}

// The balances of the day's minutes that are in `span`, which may stick out of the day.
fn during(balances: [Balance], day: Span, span: Span) -> [Balance] {
  start = span.start.clamp(day.start, day.end)
  end = span.end.clamp(day.start, day.end)
  balances[start - day.start..end - day.start]
}

// The last minute that the move would take an agent from, though it has none left to spare.
fn last_overdrawn(coverage: Coverage, balances: [Balance], move: Move) -> Int? {
  overdrawn = during(balances, coverage.day, move.to).last_where(minute => {
    minute.spare <= 0 and takes_agent(coverage.shifts, move, minute.time)
  })

  overdrawn?.time
}

// Each minute that gains an agent counts for as many as it lacks, so deep shortages come first.
fn relief_from(shifts: [Shift], rostered: [Balance], move: Move) -> Int {
  claim result == relief_in(shifts, rostered, move)

  rostered.sum(minute => if gives_agent(shifts, move, minute.time) { minute.lacking } else { 0 })
}

fn takes_agent(shifts: [Shift], move: Move, minute: Int) -> Bool {
  claim if move.shift < shifts.size and move.pause < shifts[move.shift].breaks.size {
    result
      == (is_on_duty(shifts[move.shift], minute)
        and not is_on_duty(applied(shifts, [move])[move.shift], minute))
  }

  move.to.has(minute) and shifts.get(move.shift) is some(shift) and is_on_duty(shift, minute)
}

fn gives_agent(shifts: [Shift], move: Move, minute: Int) -> Bool {
  claim result == brings_back(shifts, move, minute)

  shift = shifts.get(move.shift) else return false
  pause = shift.breaks.get(move.pause) else return false
  pause.span.has(minute)
    and not move.to.has(minute)
    and shift.span.has(minute)
    and not other_break_overlaps(shift, move.pause, Span { start: minute, end: minute + 1 })
}
