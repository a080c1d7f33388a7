// Which move has to be suggested next, and when the suggestions may stop.
part of moves

// Of all the moves that could come after the `earlier` ones, none ranks above this one.
pub spec fn is_best(coverage: Coverage, earlier: [Move], move: Move) -> Bool {
  is_option(coverage, earlier, move) and every other: Move {
    if is_option(coverage, earlier, other) { not ranks_above(coverage, earlier, other, move) }
  }
}

pub spec fn has_no_option(coverage: Coverage, earlier: [Move]) -> Bool {
  every move: Move { not is_option(coverage, earlier, move) }
}

// The move is legal and safe, and eases a shortage that the `earlier` ones leave.
spec fn is_option(coverage: Coverage, earlier: [Move], move: Move) -> Bool {
  can_follow(coverage, earlier, move) and relief_of(coverage, earlier, move) > 0
}

spec fn ranks_above(coverage: Coverage, earlier: [Move], a: Move, b: Move) -> Bool {
  (a_relief, b_relief) = (relief_of(coverage, earlier, a), relief_of(coverage, earlier, b))
  if a_relief != b_relief { return a_relief > b_relief }

  (a_distance, b_distance) = (distance_of(coverage, a), distance_of(coverage, b))
  if a_distance != b_distance { return a_distance < b_distance }

  comes_before(a, Place { shift: b.shift, pause: b.pause, start: b.to.start })
}

// The depths of the shortages that the move eases, added up.
spec fn relief_of(coverage: Coverage, earlier: [Move], move: Move) -> Int {
  coverage.quarters.sum(quarter => {
    if brings_back(coverage.shifts, move, quarter.span) {
      still_lacking(coverage, earlier, quarter)
    } else {
      0
    }
  })
}

spec fn still_lacking(coverage: Coverage, earlier: [Move], quarter: Quarter) -> Int {
  returned = earlier.count(move => brings_back(coverage.shifts, move, quarter.span))
  max(quarter.need - quarter.present - returned, 0)
}

spec fn distance_of(coverage: Coverage, move: Move) -> Int {
  shift = coverage.shifts.get(move.shift) else return 0
  pause = shift.breaks.get(move.pause) else return 0
  max(move.to.start - pause.span.start, pause.span.start - move.to.start)
}

// A place in the order of the search, which is also the order that settles a tie.
spec data Place { shift: Int, pause: Int, start: Int }

spec fn comes_before(move: Move, place: Place) -> Bool {
  if move.shift != place.shift { return move.shift < place.shift }
  if move.pause != place.pause { return move.pause < place.pause }
  move.to.start < place.start
}

// The search has reached `place`, and `best` is the best option before there, if there is one.
spec fn is_best_before(
  coverage: Coverage,
  earlier: [Move],
  best: Candidate?,
  place: Place,
) -> Bool {
  found = best else return every other: Move {
    if comes_before(other, place) { not is_option(coverage, earlier, other) }
  }

  is_option(coverage, earlier, found.move)
    and comes_before(found.move, place)
    and found.relief == relief_of(coverage, earlier, found.move)
    and found.distance == distance_of(coverage, found.move)
    and every other: Move {
      if comes_before(other, place) and is_option(coverage, earlier, other) {
        not ranks_above(coverage, earlier, other, found.move)
      }
    }
}

// The same, when the search is about to begin on this break.
spec fn is_best_before_break(
  coverage: Coverage,
  earlier: [Move],
  best: Candidate?,
  shift: Int,
  pause: Int,
) -> Bool {
  is_best_before(coverage, earlier, best, Place { shift, pause, start: coverage.day.start })
}
