// Which move has to be suggested next, and when the suggestions may stop.
part of moves

// Of all the moves that could come after the `earlier` ones, none ranks above this one.
pub spec fn is_best(coverage: Coverage, earlier: [Move], move: Move) -> Bool {
  is_option(coverage, earlier, move) and every other: Move {
    if is_option(coverage, earlier, other) { not ranks_above(coverage, earlier, other, move) }
  }
}

pub spec fn has_no_option(coverage: Coverage, earlier: [Move]) -> Bool {
  every move: Move { not is_option(coverage, earlier, move) }
}

// The move is legal and safe, and eases a shortage that the `earlier` ones leave.
spec fn is_option(coverage: Coverage, earlier: [Move], move: Move) -> Bool {
  can_follow(coverage, earlier, move) and relief_of(coverage, earlier, move) > 0
}

spec fn ranks_above(coverage: Coverage, earlier: [Move], a: Move, b: Move) -> Bool {
  (a_relief, b_relief) = (relief_of(coverage, earlier, a), relief_of(coverage, earlier, b))
  if a_relief != b_relief { return a_relief > b_relief }

  (a_distance, b_distance) = (distance_of(coverage, a), distance_of(coverage, b))
  if a_distance != b_distance { return a_distance < b_distance }

  comes_before(a, Place { shift: b.shift, pause: b.pause, start: b.to.start })
}

// The depths of the shortages that the move eases, added up.
spec fn relief_of(coverage: Coverage, earlier: [Move], move: Move) -> Int {
  coverage.minutes.sum(minute => {
    if brings_back(coverage.shifts, move, minute.time) {
      still_lacking(coverage, earlier, minute)
    } else {
      0
    }
  })
}

spec fn still_lacking(coverage: Coverage, earlier: [Move], minute: Minute) -> Int {
  max(minute.need - minute.on_duty - agents_returned(coverage.shifts, earlier, minute.time), 0)
}

// The balances that the search works from are the true ones after the `earlier` moves.
spec fn is_left_after(coverage: Coverage, earlier: [Move], balances: [Balance]) -> Bool {
  balances.size == coverage.minutes.size and every at, balance in balances {
    minute = coverage.minutes[at]
    balance.time == minute.time
      and balance.lacking == still_lacking(coverage, earlier, minute)
      and balance.spare
        == max(minute.on_duty - minute.need, 0)
          - agents_taken(coverage.shifts, earlier, minute.time)
  }
}

spec fn relief_in(shifts: [Shift], balances: [Balance], move: Move) -> Int {
  balances.sum(minute => if brings_back(shifts, move, minute.time) { minute.lacking } else { 0 })
}

// An agent comes back only in the minutes of the break that's moved, so no others need adding up.
proof fn relief_comes_from_the_rostered_break(
  coverage: Coverage,
  earlier: [Move],
  balances: [Balance],
  move: Move,
) {
  require is_left_after(coverage, earlier, balances)
  require move.shift < coverage.shifts.size and move.pause < coverage.shifts[move.shift].breaks.size

  spec span = coverage.shifts[move.shift].breaks[move.pause].span
  spec rostered = during(balances, coverage.day, span)

  claim relief_of(coverage, earlier, move) == relief_in(coverage.shifts, rostered, move)
  claim relief_of(coverage, earlier, move) <= rostered.sum(minute => minute.lacking)
  claim if relief_of(coverage, earlier, move) > 0 { eases_a_shortage(coverage, move) }

  (day, shifts) = (coverage.day, coverage.shifts)
  start = span.start.clamp(day.start, day.end) - day.start
  end = span.end.clamp(day.start, day.end) - day.start
  prove relief_of(coverage, earlier, move) == relief_in(shifts, balances, move)
  prove relief_in(shifts, balances[..start], move) == 0
  prove relief_in(shifts, balances[end..], move) == 0
  prove balances == balances[..start] + rostered + balances[end..]
}

spec fn distance_of(coverage: Coverage, move: Move) -> Int {
  shift = coverage.shifts.get(move.shift) else return 0
  pause = shift.breaks.get(move.pause) else return 0
  max(move.to.start - pause.span.start, pause.span.start - move.to.start)
}

// A place in the order of the search, which is also the order that settles a tie.
spec data Place { shift: Int, pause: Int, start: Int }

spec fn comes_before(move: Move, place: Place) -> Bool {
  if move.shift != place.shift { return move.shift < place.shift }
  if move.pause != place.pause { return move.pause < place.pause }
  move.to.start < place.start
}

// The search has reached `place`, and `best` is the best option before there, if there is one.
spec fn is_best_before(
  coverage: Coverage,
  earlier: [Move],
  best: Candidate?,
  place: Place,
) -> Bool {
  found = best else return every other: Move {
    if comes_before(other, place) { not is_option(coverage, earlier, other) }
  }

  is_option(coverage, earlier, found.move)
    and comes_before(found.move, place)
    and found.relief == relief_of(coverage, earlier, found.move)
    and found.distance == distance_of(coverage, found.move)
    and every other: Move {
      if comes_before(other, place) and is_option(coverage, earlier, other) {
        not ranks_above(coverage, earlier, other, found.move)
      }
    }
}

// The same, when the search is about to begin on this break.
spec fn is_best_before_break(
  coverage: Coverage,
  earlier: [Move],
  best: Candidate?,
  shift: Int,
  pause: Int,
) -> Bool {
  is_best_before(coverage, earlier, best, Place { shift, pause, start: coverage.day.start })
}
