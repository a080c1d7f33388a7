// The Erlang C queueing formula, which says how many agents a stream of calls needs.

// The work that's offered, in erlangs: the number of agents that the calls would keep busy all the
// time. The search takes a step for each agent, so the limit keeps a mistyped number from hanging
// it.
pub const max_load = 1_000_000.0
pub type Load = F64 where 0.0 <= it <= max_load

// A target of 1 or less was probably meant as a fraction, and would hide the shortage.
pub type Percent = F64
  where 1.0 < it < 100.0, "must be a percentage such as 80, above 1 and below 100"

pub type HandlingTime = Duration where it > 0s, "must be above 0"
pub type WaitTime = Duration where it >= 0s, "can't be negative"

// `percent` of the calls have to be answered within `wait`, and each takes `handling` on average.
pub data Target { percent: Percent, wait: WaitTime, handling: HandlingTime }

// One agent with a load of 0.2 answers exactly 80% of calls at once. This much relative slack keeps
// rounding from deciding such a tie.
const tie_slack = 1e-12

// A percentage is stored within this much of what was typed. That matters close to 100, where
// little is left of it for the late calls.
const percent_rounding = 7.2e-15

// Returns none if the load is over the limit.
pub fn offered_load(calls: F64, period: Duration, handling: HandlingTime) -> Load? {
  Load.of(calls * handling.float_seconds() / period.float_seconds())
}

pub fn agents_needed(load: Load, target: Target) -> Int {
  claim is_fewest_enough(result, load, target)

  // The queue never grows without end. Unlike the claim above, this doesn't trust `meets_target`.
  claim load == 0.0 or F64(result) - load > 0.0

  if load == 0.0 { return 0 }

  // Erlang B's recurrence avoids the powers and factorials of the textbook form, which overflow.
  var agents = 0, blocking = 1.0
  while not meets_target(agents, load, blocking, target) {
    invariant agents >= 0 and identical(blocking, erlang_b(agents, load))

    agents += 1
    blocking = load * blocking / (F64(agents) + load * blocking)
  }

  agents
}

// `blocking` is Erlang B for these agents and this load.
fn meets_target(agents: Int, load: Load, blocking: F64, target: Target) -> Bool {
  spare = F64(agents) - load
  if spare <= 0.0 { return false }  // The queue grows without end.

  waiting = F64(agents) * blocking / (spare + load * blocking)  // This is Erlang C.
  late = waiting * (-spare * target.wait.float_seconds() / target.handling.float_seconds()).exp()
  late <= (100.0 - target.percent + percent_rounding) / 100.0 * (1.0 + tie_slack)
}

pub spec fn is_fewest_enough(agents: Int, load: Load, target: Target) -> Bool {
  agents >= 0
    and is_enough(agents, load, target)
    and every fewer in 0..agents { not is_enough(fewer, load, target) }
}

// With no calls, none is answered late.
spec fn is_enough(agents: Int, load: Load, target: Target) -> Bool {
  load == 0.0
    or (0 <= agents <= Int.max_value()
      and meets_target(agents, load, erlang_b(agents, load), target))
}

// The share of calls that would find every agent busy, if callers never waited.
spec fn erlang_b(agents: Int, load: F64) -> F64 {
  require 0 <= agents <= Int.max_value()

  if agents == 0 { return 1.0 }
  fewer = erlang_b(agents - 1, load)
  load * fewer / (F64(agents) + load * fewer)
}
