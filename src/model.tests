// A slow, plain model of the rules in SPEC.md, README.md and NOTES.md. It goes minute by minute,
// and takes only record types from the code that it checks.
import ./clock { Span }
import ./moves { Move }
import ./overtime { Limits, Request, Side }
import ./roster { Shift }

// The first quarter begins at `start`, and there's a need for each.
pub data Day { start: Int, needs: List<Int>, shifts: List<Shift> }

pub fn Day.end(self) -> Int { @start + 15 * @needs.size }

pub fn Day.hours(self) -> Span { Span { start: @start, end: @end() } }

pub fn Day.quarter(self, at: Int) -> Span {
  Span { start: @start + 15 * at, end: @start + 15 * at + 15 }
}

// The fewest agents on duty in any minute of the quarter that begins at `start`.
pub fn present(shifts: [Shift], start: Int) -> Int {
  List.filled_by(15, at => on_duty(shifts, start + at)).sorted()[0]
}

// The agents who are on shift and on no break in this minute.
fn on_duty(shifts: [Shift], minute: Int) -> Int {
  shifts.count(shift => {
    is_resting = shift.breaks.any(pause => pause.span.start <= minute < pause.span.end)
    shift.span.start <= minute < shift.span.end and not is_resting
  })
}

fn Day.shifts_after(self, taken: [Move]) -> List<Shift> {
  var shifts = copy @shifts
  for move in taken { shifts[move.shift].breaks[move.pause].span = move.to }
  shifts
}

// A request moves one end of its shift.
pub fn Day.shifts_with(self, taken: [Move], requests: [Request]) -> List<Shift> {
  var shifts = @shifts_after(taken)
  for request in requests {
    shifts[request.shift].span = joined(shifts[request.shift].span, request.span)
  }

  shifts
}

fn joined(a: Span, b: Span) -> Span {
  expect a.end == b.start or b.end == a.start
  Span { start: min(a.start, b.start), end: max(a.end, b.end) }
}

// The agents who are present in each quarter after these moves and requests.
pub fn Day.headcounts(self, taken: [Move], requests: [Request] = []) -> List<Int> {
  shifts = @shifts_with(taken, requests)
  List.filled_by(@needs.size, at => present(shifts, @start + 15 * at))
}

// The agents on duty minus those needed, in each minute after these moves and requests.
fn Day.minute_gaps(self, taken: [Move], requests: [Request] = []) -> List<Int> {
  shifts = @shifts_with(taken, requests)
  List.filled_by(15 * @needs.size, at => on_duty(shifts, @start + at) - @needs[at / 15])
}

pub fn Day.minute_shortages(self, taken: [Move], requests: [Request] = []) -> List<Int> {
  @minute_gaps(taken, requests).map(gap => max(-gap, 0))
}

// Every legal place for every break, in the roster's order and then from early to late.
pub fn Day.legal_moves(self) -> List<Move> {
  var legal = List<Move>()
  for shift_at, shift in @shifts {
    for pause_at, pause in shift.breaks {
      for start in max(pause.window.start, @start)..@end() {
        end = start + pause.span.end - pause.span.start
        is_clear = shift.breaks.all(other => {
          other == pause or other.span.end <= start or other.span.start >= end
        })

        if end <= min(pause.window.end, @end()) and is_clear {
          legal.push(Move { shift: shift_at, pause: pause_at, to: Span { start, end } })
        }
      }
    }
  }

  legal
}

// A move, with the positions of the minutes that gain and lose its agent.
data Effect { move: Move, distance: Int, gains: List<Int>, losses: List<Int> }

fn Day.effect(self, move: Move) -> Effect {
  shift = @shifts[move.shift]
  from = shift.breaks[move.pause].span
  var moved = copy shift
  moved.breaks[move.pause].span = move.to

  var effect = Effect { move, distance: (move.to.start - from.start).abs(), gains: [], losses: [] }
  (start, end) = (min(from.start, move.to.start), max(from.end, move.to.end))
  for minute in max(start, @start)..min(end, @end()) {
    at = minute - @start
    change = on_duty([moved], minute) - on_duty([shift], minute)
    if change > 0 { effect.gains.push(at) }
    if change < 0 { effect.losses.push(at) }
  }

  effect
}

// The moves to suggest, found by trying every one at each turn.
pub fn Day.best_moves(self, limit: Int) -> List<Move> {
  effects = @legal_moves().map(move => @effect(move))
  var chosen = List<Move>(), spare = @minute_gaps([])

  while chosen.size < limit {
    shortages = @minute_shortages(chosen)
    options = effects.filter(effect => {
      effect.gains.any(at => shortages[at] > 0)
        and effect.losses.all(at => spare[at] > 0)
        and chosen.all(move => move.shift != effect.move.shift)
    })

    // The sort is stable, so a tie keeps the order of `legal_moves`.
    ranked = options.sorted_by(effect => (-effect.gains.sum(at => shortages[at]), effect.distance))
    winner = ranked.first() else break
    chosen.push(winner.move)
    for at in winner.losses { spare[at] -= 1 }
  }

  chosen
}

// The shifts of the person in this row. A sample says who's who before it spells their names.
pub fn own_shifts(shifts: [Shift], row: Int) -> List<Shift> {
  shifts.filter(shift => shift.person == shifts[row].person)
}

pub fn minutes_in(shifts: [Shift]) -> Int { shifts.sum(shift => shift.span.end - shift.span.start) }

// The blocks of overtime after these moves, in the order that they're chosen.
pub fn Day.best_blocks(self, taken: [Move], limits: Limits) -> List<Request> {
  after_moves = @minute_shortages(taken)
  var chosen = List<Request>()
  while 15 * (chosen.size + 1) <= limits.budget {
    shifts = @shifts_with(taken, chosen)
    var options = List<((Int, Bool, Int, Int), List<Request>)>()
    for row, shift in shifts {
      own = own_shifts(shifts, row)
      is_new = minutes_in(own) == minutes_in(own_shifts(@shifts, row))
      for (side, start, step) in [
        (Side.late, shift.span.end, 15),
        (Side.early, shift.span.start - 15, -15),
      ] {
        is_first = not chosen.any(block => block.shift == row and block.side == side)
        blocks = List.filled_by(if is_first { limits.min_request / 15 } else { 1 }, at => {
          from = start + at * step
          Request { shift: row, side, span: Span { start: from, end: from + 15 } }
        })

        is_allowed = 15 * (chosen.size + blocks.size) <= limits.budget
          and minutes_in(own) + 15 * blocks.size <= limits.longest_day
          and blocks.flat_map(minutes_of).all(minute => {
            shift.available.start <= minute < shift.available.end
              and @start <= minute < @end()
              and not own.any(other => other.span.start <= minute < other.span.end)
          })
          and blocks.all(block => minutes_of(block).any(minute => after_moves[minute - @start] > 0))

        if not is_allowed { continue }
        relief = minutes_of(blocks[0])
          .sum(minute => max(@needs[(minute - @start) / 15] - on_duty(shifts, minute), 0))
        if relief > 0 { options.push(((-relief, is_new, row, start), blocks)) }
      }
    }

    winner = options.min_by(option => option.0) else break
    chosen.extend(winner.1)
  }

  chosen
}

fn minutes_of(block: Request) -> List<Int> { List.filled_by(15, at => block.span.start + at) }

// What those blocks add at each end of each shift.
pub fn Day.best_requests(self, taken: [Move], limits: Limits) -> List<Request> {
  var requests = List<Request>()
  for row, shift in @shifts_with(taken, @best_blocks(taken, limits)) {
    (now, was) = (shift.span, @shifts[row].span)
    if now.start < was.start {
      requests.push(Request {
        shift: row,
        side: :early,
        span: Span { start: now.start, end: was.start },
      })
    }

    if now.end > was.end {
      requests.push(Request {
        shift: row,
        side: :late,
        span: Span { start: was.end, end: now.end },
      })
    }
  }

  requests.sorted_by(request => (request.span.start, request.shift))
}
