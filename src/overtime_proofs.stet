// What the requests promise, and why it holds.
part of overtime

// The request is a whole number of blocks at its end of its shift, within that row's available
// hours and the forecast.
pub spec fn is_legal(coverage: Coverage, request: Request) -> Bool {
  shift = coverage.shifts.get(request.shift) else return false
  (start, end) = (request.span.start, request.span.end)
  (if request.side == :early { end == shift.span.start } else { start == shift.span.end })
    and (end - start) % 15 == 0
    and shift.available.start <= start
    and end <= shift.available.end
    and coverage.day.start <= start
    and end <= coverage.day.end
}

pub spec fn has_a_short_minute_in_each_block(coverage: Coverage, start: Int, end: Int) -> Bool {
  every block in start..end {
    if (block - start) % 15 == 0 { has_a_short_minute(coverage, block) }
  }
}

// One of the 15 minutes from `start` lacks an agent.
pub spec fn has_a_short_minute(coverage: Coverage, start: Int) -> Bool {
  any minute in coverage.minutes {
    start <= minute.time < start + 15 and minute.on_duty < minute.need
  }
}

// Whoever is asked for anything stays within the longest day.
pub spec fn keeps_days_within(longest: Int, shifts: [Shift], requests: [Request]) -> Bool {
  every person: Text {
    asked = minutes_requested(shifts, requests, person)
    asked == 0 or minutes_rostered(shifts, person) + asked <= longest
  }
}

// A minute that someone is asked for is in none of their shifts, and in no other request of theirs.
pub spec fn asks_only_for_free_time(shifts: [Shift], requests: [Request]) -> Bool {
  every person: Text, minute: Int {
    asked = requests_during(shifts, requests, person, minute)
    asked == 0 or (asked == 1 and shifts_during(shifts, person, minute) == 0)
  }
}

spec fn is_row_of(shifts: [Shift], row: Int, person: Text) -> Bool {
  0 <= row < shifts.size and shifts[row].person == person
}

spec fn minutes_rostered(shifts: [Shift], person: Text) -> Int {
  shifts.sum(shift => if shift.person == person { shift.span.end - shift.span.start } else { 0 })
}

spec fn shifts_during(shifts: [Shift], person: Text, minute: Int) -> Int {
  shifts.count(shift => shift.person == person and shift.span.start <= minute < shift.span.end)
}

spec fn minutes_requested(shifts: [Shift], requests: [Request], person: Text) -> Int {
  requests.sum(request => if is_row_of(shifts, request.shift, person) {
    request.span.end - request.span.start
  } else {
    0
  })
}

spec fn requests_during(shifts: [Shift], requests: [Request], person: Text, minute: Int) -> Int {
  requests.count(
    request => is_row_of(shifts, request.shift, person)
      and request.span.start <= minute < request.span.end
  )
}

// The rest says the same of the ends, while the blocks are being chosen.

// Where the end's blocks begin.
spec fn End.first_minute(self) -> Int {
  if @side == :early { @time - 15 * @blocks } else { @time }
}

// The minutes that it would gain next, and where they begin.
spec fn End.next_length(self, limits: Limits) -> Int {
  if @blocks == 0 { limits.min_request } else { 15 }
}

spec fn End.next_start(self, limits: Limits) -> Int {
  if @side == :early { @time - 15 * @blocks - @next_length(limits) } else { @time + 15 * @blocks }
}

spec fn End.covers(self, minute: Int) -> Bool {
  @first_minute() <= minute < @first_minute() + 15 * @blocks
}

spec fn minutes_added(shifts: [Shift], ends: [End], person: Text) -> Int {
  ends.sum(end => if is_row_of(shifts, end.shift, person) { 15 * end.blocks } else { 0 })
}

spec fn blocks_during(shifts: [Shift], ends: [End], person: Text, minute: Int) -> Int {
  ends.count(end => is_row_of(shifts, end.shift, person) and end.covers(minute))
}

spec fn is_end_of_its_shift(shifts: [Shift], end: End) -> Bool {
  shift = shifts.get(end.shift) else return false
  end.time == if end.side == :early { shift.span.start } else { shift.span.end }
}

// The time from `start` to `end` is in the row's available hours and in the forecast.
spec fn fits(coverage: Coverage, row: Int, start: Int, end: Int) -> Bool {
  shift = coverage.shifts.get(row) else return false
  shift.available.start <= start
    and end <= shift.available.end
    and coverage.day.start <= start
    and end <= coverage.day.end
}

spec fn is_sound(coverage: Coverage, limits: Limits, end: End) -> Bool {
  (start, stop) = (end.first_minute(), end.first_minute() + 15 * end.blocks)
  next = end.next_start(limits)
  is_end_of_its_shift(coverage.shifts, end)
    and has_a_short_minute_in_each_block(coverage, start, stop)
    and if end.blocks == 0 {
      has_a_short_minute_in_each_block(coverage, next, next + limits.min_request)
    } else {
      fits(coverage, end.shift, start, stop) and stop - start >= limits.min_request
    }
}

spec fn spares_everyone(longest: Int, shifts: [Shift], ends: [End]) -> Bool {
  (every person: Text {
    added = minutes_added(shifts, ends, person)
    added == 0 or minutes_rostered(shifts, person) + added <= longest
  })
    and every person: Text, minute: Int {
      added = blocks_during(shifts, ends, person, minute)
      added == 0 or (added == 1 and shifts_during(shifts, person, minute) == 0)
    }
}

spec fn spans_of(workdays: Map<Text, Workday>, person: Text) -> [Span] {
  workday = workdays.get(person) else return []
  workday.spans
}

spec fn minutes_in(spans: [Span]) -> Int { spans.sum(span => span.end - span.start) }

spec fn spans_during(spans: [Span], minute: Int) -> Int {
  spans.count(span => span.start <= minute < span.end)
}

// The workdays hold each person's shifts and blocks, and nothing else.
spec fn is_record_of(workdays: Map<Text, Workday>, shifts: [Shift], ends: [End]) -> Bool {
  (every person: Text {
    minutes_in(spans_of(workdays, person))
      == minutes_rostered(shifts, person) + minutes_added(shifts, ends, person)
  })
    and every person: Text, minute: Int {
      spans_during(spans_of(workdays, person), minute)
        == shifts_during(shifts, person, minute) + blocks_during(shifts, ends, person, minute)
    }
}

spec fn is_no_more_than_the_shortage(lacking: [Int], coverage: Coverage) -> Bool {
  lacking.size == coverage.minutes.size
    and every at, minute in coverage.minutes { lacking[at] <= max(minute.need - minute.on_duty, 0) }
}

spec fn has_room(spans: [Span], start: Int, end: Int, longest: Int) -> Bool {
  minutes_in(spans) + end - start <= longest
    and every span in spans { span.end <= start or end <= span.start }
}

spec fn can_extend(
  coverage: Coverage,
  limits: Limits,
  workdays: Map<Text, Workday>,
  end: End,
) -> Bool {
  shift = coverage.shifts.get(end.shift) else return false
  start = end.next_start(limits)
  stop = start + end.next_length(limits)
  fits(coverage, end.shift, start, stop)
    and (end.blocks == 0 or has_a_short_minute(coverage, start))
    and has_room(spans_of(workdays, shift.person), start, stop, limits.longest_day)
}

spec fn is_request_of(request: Request, end: End) -> Bool {
  request.shift == end.shift
    and request.side == end.side
    and request.span.start == end.first_minute()
    and request.span.end == end.first_minute() + 15 * end.blocks
}

spec fn has_the_same_time(shifts: [Shift], requests: [Request], ends: [End]) -> Bool {
  requests.sum(request => request.span.end - request.span.start) == 15 * ends.sum(end => end.blocks)
    and (every person: Text {
      minutes_requested(shifts, requests, person) == minutes_added(shifts, ends, person)
    })
    and every person: Text, minute: Int {
      requests_during(shifts, requests, person, minute)
        == blocks_during(shifts, ends, person, minute)
    }
}
