// What the suggestions promise, and why it holds.
part of moves

// The break keeps its length, stays in its window, its shift and the forecast, and is clear of the
// shift's other breaks.
pub spec fn is_legal(coverage: Coverage, move: Move) -> Bool {
  shift = coverage.shifts.get(move.shift) else return false
  pause = shift.breaks.get(move.pause) else return false
  (start, end) = (move.to.start, move.to.end)
  end - start == pause.span.end - pause.span.start
    and pause.window.start <= start
    and end <= pause.window.end
    and shift.span.start <= start
    and end <= shift.span.end
    and coverage.day.start <= start
    and end <= coverage.day.end
    and every at, other in shift.breaks {
      at == move.pause or other.span.end <= start or end <= other.span.start
    }
}

pub spec fn eases_a_shortage(coverage: Coverage, move: Move) -> Bool {
  any minute in coverage.minutes {
    minute.on_duty < minute.need and brings_back(coverage.shifts, move, minute.time)
  }
}

// The move's agent is away in this minute, and would be on duty after it.
spec fn brings_back(shifts: [Shift], move: Move, minute: Int) -> Bool {
  move.shift < shifts.size
    and not is_on_duty(shifts[move.shift], minute)
    and is_on_duty(applied(shifts, [move])[move.shift], minute)
}

pub spec fn has_one_move_per_shift(moves: [Move]) -> Bool {
  every at, move in moves {
    every before in 0..at { moves[before].shift != move.shift }
  }
}

pub spec fn uses_only_spare_agents(coverage: Coverage, moves: [Move]) -> Bool {
  every minute in coverage.minutes {
    agents_taken(coverage.shifts, moves, minute.time) <= max(minute.on_duty - minute.need, 0)
  }
}

// Whichever shifts' suggestions are declined, a minute that had enough agents still does, and one
// that was short has no fewer.
pub proof fn no_choice_creates_or_deepens_a_shortage(
  coverage: Coverage,
  limit: Size,
  declined: Set<Int>,
  minute: Minute,
) {
  require coverage.minutes.has(minute)
  claim headcount(
    applied(coverage.shifts, suggest(coverage, limit).filter(move => not declined.has(move.shift))),
    minute.time,
  ) >= min(minute.on_duty, minute.need)

  suggested = suggest(coverage, limit)
  taken = suggested.filter(move => not declined.has(move.shift))
  shifts = coverage.shifts

  // Declining a move never takes more agents, and all the moves together take only spare ones.
  prove agents_taken(shifts, taken, minute.time) <= agents_taken(shifts, suggested, minute.time)
  only_taken_agents_leave(shifts, taken, minute.time)
  prove staying(shifts, applied(shifts, taken), minute.time)
    <= headcount(applied(shifts, taken), minute.time)
}

// Whichever earlier suggestions are declined, a move adds an agent to a minute that's still short.
pub proof fn each_move_helps_after_any_choice(
  coverage: Coverage,
  limit: Size,
  declined: Set<Int>,
  at: Size,
) {
  spec suggested = suggest(coverage, limit)

  require at < suggested.size

  spec move = suggested[at]
  spec taken = suggested[..at].filter(other => not declined.has(other.shift))

  claim any minute in coverage.minutes {
    before = headcount(applied(coverage.shifts, taken), minute.time)
    before < minute.need
      and headcount(applied(coverage.shifts, taken + [move]), minute.time) == before + 1
  }

  (shifts, earlier) = (coverage.shifts, suggested[..at])
  prove relief_of(coverage, earlier, move) > 0
  prove any minute in coverage.minutes {
    brings_back(shifts, move, minute.time) and still_lacking(coverage, earlier, minute) > 0
  }

  eased = coverage.minutes.first_where(minute => {
    brings_back(shifts, move, minute.time) and still_lacking(coverage, earlier, minute) > 0
  }) else return

  // Declining a move never brings more agents back, so that minute is still short.
  prove agents_returned(shifts, taken, eased.time) <= agents_returned(shifts, earlier, eased.time)
  prove has_one_move_per_shift(earlier)
  only_returned_agents_arrive(shifts, taken, eased.time)
  a_move_changes_only_its_agent(shifts, taken, move, eased.time)
}

// A minute that's short after all the moves is short whichever of them are declined.
pub proof fn a_shortage_after_all_is_one_after_any(
  coverage: Coverage,
  limit: Size,
  declined: Set<Int>,
  minute: Minute,
) {
  spec suggested = suggest(coverage, limit)
  spec taken = suggested.filter(move => not declined.has(move.shift))

  require coverage.minutes.has(minute)
  require headcount(applied(coverage.shifts, suggested), minute.time) < minute.need

  claim headcount(applied(coverage.shifts, taken), minute.time) < minute.need

  shifts = coverage.shifts

  // It had no agent to spare, so the moves only bring agents back to it.
  each_move_counts(shifts, suggested, minute.time)
  prove agents_taken(shifts, suggested, minute.time) == 0  // None of them takes an agent away.

  // Declining a move never brings more back.
  prove agents_returned(shifts, taken, minute.time)
    <= agents_returned(shifts, suggested, minute.time)
  only_returned_agents_arrive(shifts, taken, minute.time)
}

// No break is sent to a minute whose need is unknown.
pub proof fn breaks_move_only_into_forecast_quarters(
  shifts: List<Shift>,
  expected: forecast.Forecast,
  limit: Size,
  move: Move,
  minute: Int,
) {
  require suggest(Coverage(shifts, expected), limit).has(move)
  require move.to.start <= minute < move.to.end
  claim any quarter in expected.quarters { quarter.span.start <= minute < quarter.span.end }

  holder = expected.quarters[(minute - expected.day.start) / 15]
  prove holder.span.start <= minute < holder.span.end
}

// In any minute, each move costs at most the one agent that it takes.
proof fn only_taken_agents_leave(shifts: [Shift], moves: [Move], minute: Int) {
  claim staying(shifts, applied(shifts, moves), minute)
    >= headcount(shifts, minute) - agents_taken(shifts, moves, minute)

  last = moves.last() else return
  earlier = moves[..moves.size - 1]
  only_taken_agents_leave(shifts, earlier, minute)
  if last.shift >= shifts.size { return }
  before = applied(shifts, earlier)
  after = applied(shifts, moves)
  count_differs_at(
    range_list(0, shifts.size),
    last.shift,
    at => stays(shifts, before, at, minute),
    at => stays(shifts, after, at, minute),
  )
}

proof fn only_returned_agents_arrive(shifts: [Shift], moves: [Move], minute: Int) {
  require has_one_move_per_shift(moves)
  claim headcount(applied(shifts, moves), minute)
    <= headcount(shifts, minute) + agents_returned(shifts, moves, minute)

  last = moves.last() else return
  earlier = moves[..moves.size - 1]
  only_returned_agents_arrive(shifts, earlier, minute)
  a_move_changes_only_its_agent(shifts, earlier, last, minute)
}

proof fn each_move_counts(shifts: [Shift], moves: [Move], minute: Int) {
  require has_one_move_per_shift(moves)
  claim headcount(applied(shifts, moves), minute)
    >= headcount(shifts, minute)
      + agents_returned(shifts, moves, minute)
      - agents_taken(shifts, moves, minute)

  last = moves.last() else return
  earlier = moves[..moves.size - 1]
  each_move_counts(shifts, earlier, minute)
  a_move_changes_only_its_agent(shifts, earlier, last, minute)
}

proof fn a_move_changes_only_its_agent(shifts: [Shift], earlier: [Move], move: Move, minute: Int) {
  require every other in earlier { other.shift != move.shift }

  spec before = applied(shifts, earlier)
  spec after = applied(shifts, earlier + [move])
  spec gain = headcount(after, minute) - headcount(before, minute)

  claim if brings_back(shifts, move, minute) { gain == 1 } else { gain <= 0 }
  claim gain >= -Int(takes_agent(shifts, move, minute))

  prove (earlier + [move])[..earlier.size] == earlier
  if move.shift >= shifts.size { return }
  prove before[move.shift] == shifts[move.shift]
}

spec fn can_follow(coverage: Coverage, earlier: [Move], move: Move) -> Bool {
  is_legal(coverage, move)
    and eases_a_shortage(coverage, move)
    and (every other in earlier { other.shift != move.shift })
    and every minute in coverage.minutes {
      if takes_agent(coverage.shifts, move, minute.time) {
        agents_taken(coverage.shifts, earlier, minute.time) < minute.on_duty - minute.need
      }
    }
}

pub spec fn applied(shifts: [Shift], moves: [Move]) -> [Shift] {
  claim result.size == shifts.size
  claim every at, shift in shifts {
    result[at] == shift or any move in moves { move.shift == at }
  }

  claim every at, shift in shifts { result[at] == Shift { ..shift, breaks: result[at].breaks } }

  last = moves.last() else return shifts
  before = applied(shifts, moves[..moves.size - 1])
  shift = before.get(last.shift) else return before
  pause = shift.breaks.get(last.pause) else return before
  breaks = shift.breaks.with_item_at(last.pause, Break { ..pause, span: last.to })
  before.with_item_at(last.shift, Shift { ..shift, breaks })
}

spec fn agents_taken(shifts: [Shift], moves: [Move], minute: Int) -> Int {
  moves.count(move => takes_agent(shifts, move, minute))
}

spec fn agents_returned(shifts: [Shift], moves: [Move], minute: Int) -> Int {
  moves.count(move => brings_back(shifts, move, minute))
}

// The agents who are on duty in both rosters.
spec fn staying(before: [Shift], after: [Shift], minute: Int) -> Int {
  range_list(0, before.size).count(at => stays(before, after, at, minute))
}

spec fn stays(before: [Shift], after: [Shift], at: Int, minute: Int) -> Bool {
  0 <= at < min(before.size, after.size)
    and is_on_duty(before[at], minute)
    and is_on_duty(after[at], minute)
}
