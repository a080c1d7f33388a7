// Suggests moving breaks out of shortages.
//
// A shift lead may take some suggestions and leave others. So a move may only use agents who are
// spare before any move is made, and no two moves use the same spare agent or change the same
// shift.
part moves_proofs

import ./clock { Span }
import ./coverage { Coverage, Quarter, is_present }
import ./forecast
import ./roster { Break, Shift }

// `shift` and `pause` are positions in the roster, and in that shift's breaks.
pub data Move { shift: Size, pause: Size, to: Span }

data Candidate { move: Move, relief: Int, distance: Int } where relief > 0

// Returns up to `limit` moves, the most helpful first.
pub fn suggest(coverage: Coverage, limit: Size) -> List<Move> {
  claim result.size <= limit
  claim every move in result {
    is_legal(coverage, move) and eases_a_shortage(coverage, move)
  }

  claim has_one_move_per_shift(result)
  claim uses_only_spare_agents(coverage, result)

  var moves = List<Move>()
  while moves.size < limit {
    move = best_move(coverage, moves) else break
    moves.push(move)
  }

  moves
}

// Returns the roster as it would be after the moves.
pub fn apply(shifts: [Shift], moves: [Move]) -> List<Shift> {
  claim result == applied(shifts, moves)

  var moved = copy shifts
  for move in moves { moved[move.shift].breaks[move.pause].span = move.to }

  moved
}

// The move that gives the most relief after the `earlier` ones. Of those that tie, it's the
// shortest, and then the first in the roster.
fn best_move(coverage: Coverage, earlier: [Move]) -> Move? {
  claim if result is some(move) { can_follow(coverage, earlier, move) }

  var best: Candidate? = none
  for shift_at, shift in coverage.shifts {
    if earlier.any(move => move.shift == shift_at) { continue }

    for pause_at in 0..shift.breaks.size {
      if better_move(coverage, earlier, shift_at, pause_at, best) is some(better) { best = better }
    }
  }

  best?.move
}

// The best move of one break, if that beats `rival`.
fn better_move(
  coverage: Coverage,
  earlier: [Move],
  shift_at: Size,
  pause_at: Size,
  rival: Candidate?,
) -> Candidate? {
  require every other in earlier { other.shift != shift_at }
  claim if result is some(found) { can_follow(coverage, earlier, found.move) }

  pause = coverage.shifts[shift_at].breaks[pause_at]

  // No move of this break can do more than to free every quarter that it touches.
  most = coverage.quarters.sum(quarter => {
    if pause.span.overlaps(quarter.span) { shortage_left(coverage, earlier, quarter) } else { 0 }
  })

  if not beats(most, 0, rival) { return none }

  var best: Candidate? = none, next_start = pause.window.start
  while next_start + pause.span.length() <= pause.window.end {
    move = Move { shift: shift_at, pause: pause_at, to: pause.span.starting_at(next_start) }
    distance = (next_start - pause.span.start).abs()
    next_start += 1
    if not beats(most, distance, best else rival) or not is_allowed(coverage, move) { continue }

    if overdrawn_quarter(coverage, earlier, move) is some(blocked) {
      next_start = blocked.end  // Every start before this would touch it too.
      continue
    }

    relief = relief_from(coverage, earlier, move)
    if beats(relief, distance, best else rival) { best = Candidate { move, relief, distance } }
  }

  best
}

fn beats(relief: Int, distance: Int, best: Candidate?) -> Bool {
  other = best else return relief > 0
  relief > other.relief or (relief == other.relief and distance < other.distance)
}

// A break stays within the forecast, since nothing is known of the need outside it.
fn is_allowed(coverage: Coverage, move: Move) -> Bool {
  shift = coverage.shifts[move.shift]
  shift.breaks[move.pause].window.contains(move.to)
    and shift.span.contains(move.to)
    and coverage.day.contains(move.to)
    and not other_break_overlaps(shift, move.pause, move.to)
}

fn other_break_overlaps(shift: Shift, pause: Size, span: Span) -> Bool {
  for at, other in shift.breaks {
    if at != pause and other.span.overlaps(span) { return true }
  }

  false
}

// A quarter that the move would take an agent from, though the `earlier` moves leave none to spare.
fn overdrawn_quarter(coverage: Coverage, earlier: [Move], move: Move) -> Span? {
  shifts = coverage.shifts
  overdrawn = coverage.quarters.first_where(quarter => {
    takes_agent(shifts, move, quarter.span)
      and earlier.count(other => takes_agent(shifts, other, quarter.span)) >= quarter.surplus()
  })

  overdrawn?.span
}

// Each quarter that gains an agent counts for as many as it lacks, so deep shortages come first.
fn relief_from(coverage: Coverage, earlier: [Move], move: Move) -> Int {
  claim if result > 0 { eases_a_shortage(coverage, move) }

  coverage.quarters.sum(quarter => {
    if gives_agent(coverage.shifts, move, quarter.span) {
      shortage_left(coverage, earlier, quarter)
    } else {
      0
    }
  })
}

fn shortage_left(coverage: Coverage, earlier: [Move], quarter: Quarter) -> Int {
  gained = earlier.count(move => gives_agent(coverage.shifts, move, quarter.span))
  max(quarter.shortage() - gained, 0)
}

fn takes_agent(shifts: [Shift], move: Move, quarter: Span) -> Bool {
  move.to.overlaps(quarter) and shifts.get(move.shift) is some(shift) and is_present(shift, quarter)
}

fn gives_agent(shifts: [Shift], move: Move, quarter: Span) -> Bool {
  claim if result { brings_back(shifts, move, quarter) }

  shift = shifts.get(move.shift) else return false
  pause = shift.breaks.get(move.pause) else return false
  pause.span.overlaps(quarter)
    and not move.to.overlaps(quarter)
    and shift.span.contains(quarter)
    and not other_break_overlaps(shift, move.pause, quarter)
}
