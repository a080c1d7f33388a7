// Proofs of what holds whichever of the moves and requests a shift lead takes.
part of overtime

// The roster with each request as one more shift.
spec fn applied(shifts: [Shift], requests: [Request]) -> [Shift] {
  shifts + requests
    .filter(request => request.shift < shifts.size)
    .map(request => Shift { ..shifts[request.shift], span: request.span, breaks: [] })
}

spec fn times_counted(shifts: [Shift], person: Text, minute: Int) -> Int {
  shifts.count(shift => shift.person == person and is_on_duty(shift, minute))
}

// Whichever shifts' moves are declined, each block has a minute that lacks an agent.
pub proof fn each_block_covers_a_shortage_after_any_moves(
  shifts: List<Shift>,
  expected: Forecast,
  max_moves: Size,
  limits: Limits,
  declined: Set<Int>,
  request: Request,
  start: Int,
) {
  spec before = Coverage(shifts, expected)
  spec moved = moves.suggest(before, max_moves)
  spec after = Coverage(moves.apply(shifts, moved), expected)

  require suggest(after, limits).has(request)
  require request.span.start <= start < request.span.end and (start - request.span.start) % 15 == 0

  claim any minute in before.minutes {
    start <= minute.time < start + 15
      and headcount(
        moves.applied(shifts, moved.filter(move => not declined.has(move.shift))),
        minute.time,
      ) < minute.need
  }

  prove has_a_short_minute(after, start)
  short = after.minutes.first_where(
    minute => start <= minute.time < start + 15 and minute.on_duty < minute.need
  ) else return
  moves.a_shortage_after_all_is_one_after_any(
    before,
    max_moves,
    declined,
    before.minutes[short.time - before.day.start],
  )
}

// With any of the moves, and any requests at all, a minute that had enough agents still does, and
// one that was short has no fewer.
pub proof fn no_choice_creates_or_deepens_a_shortage(
  coverage: Coverage,
  max_moves: Size,
  declined: Set<Int>,
  requests: [Request],
  minute: Minute,
) {
  require coverage.minutes.has(minute)

  spec taken = moves.suggest(coverage, max_moves).filter(move => not declined.has(move.shift))

  claim headcount(applied(moves.applied(coverage.shifts, taken), requests), minute.time)
    >= min(minute.on_duty, minute.need)

  moves.no_choice_creates_or_deepens_a_shortage(coverage, max_moves, declined, minute)
}

// The requests are chosen after some moves, and taken with any others.
pub proof fn nobody_is_counted_twice_or_on_a_break(
  shifts: [Shift],
  after: Coverage,
  limits: Limits,
  moved: [Move],
  taken: [Move],
  declined: [Request],
  person: Text,
  minute: Int,
) {
  require roster.has_no_double_shift(shifts) and after.shifts == moves.applied(shifts, moved)

  spec with_moves = moves.applied(shifts, taken)
  spec requests = suggest(after, limits).filter(request => not declined.has(request))
  spec counted = times_counted(applied(with_moves, requests), person, minute)

  claim counted <= 1
  claim every shift in with_moves {
    is_resting = shift.span.has(minute) and any pause in shift.breaks { pause.span.has(minute) }
    if shift.person == person and is_resting { counted == 0 }
  }

  works_one_shift_at_most(shifts, person, minute)
  same_shifts(shifts, after.shifts, person, minute)
  same_shifts(shifts, with_moves, person, minute)
  prove requests_during(after.shifts, requests, person, minute)
    <= requests_during(after.shifts, suggest(after, limits), person, minute)
  prove requests_during(with_moves, requests, person, minute)
    == requests_during(after.shifts, requests, person, minute)
  prove counted
    == times_counted(with_moves, person, minute)
      + requests_during(with_moves, requests, person, minute)
  prove times_counted(with_moves, person, minute) <= shifts_during(with_moves, person, minute)
}

proof fn works_one_shift_at_most(shifts: [Shift], person: Text, minute: Int) {
  require roster.has_no_double_shift(shifts)
  claim shifts_during(shifts, person, minute) <= 1

  if not shifts.is_empty() {
    works_one_shift_at_most(shifts[..shifts.size - 1], person, minute)
  }
}

proof fn same_shifts(a: [Shift], b: [Shift], person: Text, minute: Int) {
  require a.size == b.size
    and every at, shift in a { b[at].person == shift.person and b[at].span == shift.span }
  claim shifts_during(a, person, minute) == shifts_during(b, person, minute)
}
