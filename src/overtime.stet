// Suggests whom to ask to stay on or come early, one block of time after another.
part overtime_proofs, overtime_taken_proofs

import ./clock { Span }
import ./coverage { Coverage, Minute, headcount, is_on_duty }
import ./forecast { Forecast }
import ./moves { Move }
import ./roster { Shift }

const block_minutes = 15

pub type WholeBlocks = Size where it > 0 and it % block_minutes == 0

// In minutes: the most overtime in all, the most for one person's shifts and overtime together, and
// the least for one request.
pub data Limits { budget: Size, longest_day: Size, min_request: WholeBlocks = block_minutes }

pub table Side | label: Str {
  early        | "come early"
  late         | "stay on"
}

// The time that's added at one end of a shift. `shift` is a position in the roster.
pub data Request { shift: Size, side: Side, span: Span }

// One end of a shift, which is rostered for `time`, and the blocks that have been added there.
data End { shift: Size, side: Side, time: Int, blocks: Size }

// One person's shifts and blocks.
data Workday { spans: List<Span> = [], has_overtime: Bool = false }

// `end` is a position among the ends.
data Candidate { end: Size, relief: Int, has_overtime: Bool }

// Returns the requests for the shortage in `coverage`, by their starts and then by their rows.
pub fn suggest(coverage: Coverage, limits: Limits) -> List<Request> {
  claim every request in result { is_legal(coverage, request) }
  claim every request in result { request.span.end - request.span.start >= limits.min_request }
  claim every request in result {
    has_a_short_minute_in_each_block(coverage, request.span.start, request.span.end)
  }

  claim result.sum(request => request.span.end - request.span.start) <= limits.budget
  claim keeps_days_within(limits.longest_day, coverage.shifts, result)
  claim asks_only_for_free_time(coverage.shifts, result)

  (shifts, day) = (coverage.shifts, coverage.day)

  // Testing each end's minimum once is enough, since it's judged by `coverage`, which the loop
  // never changes. Later blocks come singly and only with some relief, so each has a short minute
  // too.
  var ends = ends_of(shifts).filter(end => needs_each_block(coverage, end.extension(limits)))
  var workdays = workdays_of(shifts), unspent: Int = limits.budget
  var lacking = coverage.minutes.map(minute => minute.shortage())

  while unspent >= block_minutes {
    invariant unspent >= 0 and 15 * ends.sum(end => end.blocks) + unspent == limits.budget
    invariant spares_everyone(limits.longest_day, shifts, ends)

    at = best_end(coverage, limits, ends, workdays, lacking, unspent) else break
    added = ends[at].extension(limits)
    extend(coverage, limits, edit ends, edit workdays, at)
    unspent -= added.length()
    for time in added.start..added.end {
      if lacking[time - day.start] > 0 { lacking[time - day.start] -= 1 }
    }
  }

  requests_of(shifts, ends)
}

// Whether each block of the span has a minute that's short before any overtime. Without this test,
// a request could be padded to the minimum with time that nobody needs.
fn needs_each_block(coverage: Coverage, span: Span) -> Bool {
  claim if result {
    has_a_short_minute_in_each_block(coverage, span.start, span.end)
  }

  if not coverage.day.contains(span) { return false }

  var start = span.start
  while start < span.end {
    invariant (start - span.start) % 15 == 0

    if not needs_block(coverage, start) { return false }
    start += block_minutes
  }

  true
}

fn needs_block(coverage: Coverage, start: Int) -> Bool {
  claim if result { has_a_short_minute(coverage, start) }

  at = start - coverage.day.start
  coverage.minutes[at..at + block_minutes].any(minute => minute.shortage() > 0)
}

// Adds its extension to one of the ends, and to its person's workday.
fn extend(
  coverage: Coverage,
  limits: Limits,
  edit ends: List<End>,
  edit workdays: Map<Text, Workday>,
  at: Size,
) {
  proved require at < ends.size and can_extend(coverage, limits, workdays, ends[at])
  proved require every end in ends { is_sound(coverage, limits, end) }
  proved require is_record_of(workdays, coverage.shifts, ends)
  proved require spares_everyone(limits.longest_day, coverage.shifts, ends)
  claim 15 * ends.sum(end => end.blocks)
    == 15 * (old ends).sum(end => end.blocks) + (old ends)[at].next_length(limits)
  claim every end in ends { is_sound(coverage, limits, end) }
  claim is_record_of(workdays, coverage.shifts, ends)
  claim spares_everyone(limits.longest_day, coverage.shifts, ends)

  added = ends[at].extension(limits)
  edit workday = workdays[coverage.shifts[ends[at].shift].person]
  workday.spans.push(added)
  workday.has_overtime = true
  ends[at].blocks += added.length() / block_minutes
}

fn requests_of(shifts: [Shift], ends: [End]) -> List<Request> {
  claim every request in result {
    any end in ends { is_request_of(request, end) }
  }

  claim has_the_same_time(shifts, result, ends)

  var requests = List<Request>()
  for at, end in ends {
    invariant has_the_same_time(shifts, requests, ends[..at])

    if end.blocks > 0 { requests.push(end.request()) }
  }

  requests.sorted_by(request => request.span.start)
}

// Returns the roster with each request as one more shift of its person's, which has no breaks.
pub fn apply(shifts: [Shift], requests: [Request]) -> List<Shift> {
  claim result == applied(shifts, requests)

  shifts
    + requests.map(request => Shift { ..shifts[request.shift], span: request.span, breaks: [] })
}

// They're by row and then by time, which is the order that settles a tie.
fn ends_of(shifts: [Shift]) -> List<End> {
  claim every end in result { end.blocks == 0 and is_end_of_its_shift(shifts, end) }

  var ends = List<End>()
  for at, shift in shifts {
    ends.push(End { shift: at, side: :early, time: shift.span.start, blocks: 0 })
    ends.push(End { shift: at, side: :late, time: shift.span.end, blocks: 0 })
  }

  ends
}

fn workdays_of(shifts: [Shift]) -> Map<Text, Workday> {
  claim is_record_of(result, shifts, [])

  var workdays = Map<Text, Workday>()
  for at, shift in shifts {
    invariant is_record_of(workdays, shifts[..at], [])

    workdays.get_or_insert(shift.person, Workday {}).spans.push(shift.span)
  }

  workdays
}

// The position of the end that gets the next block. `lacking` is the shortage that's left in each
// minute of the day, and `unspent` is what's left of the budget.
fn best_end(
  coverage: Coverage,
  limits: Limits,
  ends: [End],
  workdays: Map<Text, Workday>,
  lacking: [Int],
  unspent: Int,
) -> Size? {
  proved require is_no_more_than_the_shortage(lacking, coverage)
  claim if result is some(at) {
    at < ends.size
      and can_extend(coverage, limits, workdays, ends[at])
      and ends[at].next_length(limits) <= unspent
  }

  day = coverage.day
  var best: Candidate? = none
  for at, end in ends {
    invariant if best is some(found) {
      found.relief > 0
        and found.end < ends.size
        and can_extend(coverage, limits, workdays, ends[found.end])
        and ends[found.end].next_length(limits) <= unspent
    }

    shift = coverage.shifts[end.shift]
    added = end.extension(limits)
    if added.length() > unspent { continue }
    if not shift.available.contains(added) or not day.contains(added) { continue }

    workday = workdays[shift.person]
    block = end.next_block()
    relief = lacking[block.start - day.start..block.end - day.start].sum()
    candidate = Candidate { end: at, relief, has_overtime: workday.has_overtime }
    if candidate.beats(best) and workday.has_room_for(added, limits) { best = candidate }
  }

  best?.end
}

fn Candidate.beats(self, rival: Candidate?) -> Bool {
  other = rival else return @relief > 0
  @relief > other.relief or (@relief == other.relief and @has_overtime and not other.has_overtime)
}

fn Workday.has_room_for(self, added: Span, limits: Limits) -> Bool {
  @spans.sum(span => span.length()) + added.length() <= limits.longest_day
    and not @spans.any(span => span.overlaps(added))
}

// The `length` minutes that lie `gap` minutes beyond this end of the shift.
fn End.beyond(self, gap: Int, length: WholeBlocks) -> Span {
  start = match @side {
    :early => @time - gap - length
    :late => @time + gap
  }

  Span { start, end: start + length }
}

fn End.next_block(self) -> Span { @beyond(@blocks * block_minutes, block_minutes) }

// What the end gains if its next block is picked. The first brings the whole minimum with it.
fn End.extension(self, limits: Limits) -> Span {
  if @blocks > 0 { @next_block() } else { @beyond(0, limits.min_request) }
}

fn End.request(self) -> Request {
  Request { shift: @shift, side: @side, span: @beyond(0, @blocks * block_minutes) }
}
