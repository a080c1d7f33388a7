// A slow, plain model of the rules in SPEC.md and NOTES.md. It goes minute by minute, and takes
// only record types from the code that it checks.
import ./clock { Span }
import ./moves { Move }
import ./roster { Shift }

// The first quarter begins at `start`, and there's a need for each.
pub data Day { start: Int, needs: List<Int>, shifts: List<Shift> }

pub fn Day.end(self) -> Int { @start + 15 * @needs.size }

pub fn Day.hours(self) -> Span { Span { start: @start, end: @end() } }

pub fn Day.quarter(self, at: Int) -> Span {
  Span { start: @start + 15 * at, end: @start + 15 * at + 15 }
}

// The fewest agents on duty in any minute of the quarter that begins at `start`.
pub fn present(shifts: [Shift], start: Int) -> Int {
  List.filled_by(15, at => on_duty(shifts, start + at)).sorted()[0]
}

// The agents who are on shift and on no break in this minute.
fn on_duty(shifts: [Shift], minute: Int) -> Int {
  shifts.count(shift => {
    is_resting = shift.breaks.any(pause => pause.span.start <= minute < pause.span.end)
    shift.span.start <= minute < shift.span.end and not is_resting
  })
}

fn Day.shifts_after(self, taken: [Move]) -> List<Shift> {
  var shifts = copy @shifts
  for move in taken { shifts[move.shift].breaks[move.pause].span = move.to }
  shifts
}

// The agents who are present in each quarter after these moves.
pub fn Day.headcounts(self, taken: [Move]) -> List<Int> {
  shifts = @shifts_after(taken)
  List.filled_by(@needs.size, at => present(shifts, @start + 15 * at))
}

// The agents on duty minus those needed, in each minute after these moves.
fn Day.minute_gaps(self, taken: [Move]) -> List<Int> {
  shifts = @shifts_after(taken)
  List.filled_by(15 * @needs.size, at => on_duty(shifts, @start + at) - @needs[at / 15])
}

pub fn Day.minute_shortages(self, taken: [Move]) -> List<Int> {
  @minute_gaps(taken).map(gap => max(-gap, 0))
}

// Every legal place for every break, in the roster's order and then from early to late.
pub fn Day.legal_moves(self) -> List<Move> {
  var legal = List<Move>()
  for shift_at, shift in @shifts {
    for pause_at, pause in shift.breaks {
      for start in max(pause.window.start, @start)..@end() {
        end = start + pause.span.end - pause.span.start
        is_clear = shift.breaks.all(other => {
          other == pause or other.span.end <= start or other.span.start >= end
        })

        if end <= min(pause.window.end, @end()) and is_clear {
          legal.push(Move { shift: shift_at, pause: pause_at, to: Span { start, end } })
        }
      }
    }
  }

  legal
}

// A move, with the positions of the minutes that gain and lose its agent.
data Effect { move: Move, distance: Int, gains: List<Int>, losses: List<Int> }

fn Day.effect(self, move: Move) -> Effect {
  shift = @shifts[move.shift]
  from = shift.breaks[move.pause].span
  var moved = copy shift
  moved.breaks[move.pause].span = move.to

  var effect = Effect { move, distance: (move.to.start - from.start).abs(), gains: [], losses: [] }
  (start, end) = (min(from.start, move.to.start), max(from.end, move.to.end))
  for minute in max(start, @start)..min(end, @end()) {
    at = minute - @start
    change = on_duty([moved], minute) - on_duty([shift], minute)
    if change > 0 { effect.gains.push(at) }
    if change < 0 { effect.losses.push(at) }
  }

  effect
}

// The moves to suggest, found by trying every one at each turn.
pub fn Day.best_moves(self, limit: Int) -> List<Move> {
  effects = @legal_moves().map(move => @effect(move))
  var chosen = List<Move>(), spare = @minute_gaps([])

  while chosen.size < limit {
    shortages = @minute_shortages(chosen)
    options = effects.filter(effect => {
      effect.gains.any(at => shortages[at] > 0)
        and effect.losses.all(at => spare[at] > 0)
        and chosen.all(move => move.shift != effect.move.shift)
    })

    // The sort is stable, so a tie keeps the order of `legal_moves`.
    ranked = options.sorted_by(effect => (-effect.gains.sum(at => shortages[at]), effect.distance))
    winner = ranked.first() else break
    chosen.push(winner.move)
    for at in winner.losses { spare[at] -= 1 }
  }

  chosen
}
