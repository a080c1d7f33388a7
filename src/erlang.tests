fn need(calls: F64, handling: HandlingTime, percent: Percent, wait: WaitTime) -> Int {
  load = offered_load(calls, 15m, handling) else panic("the load is over the limit")
  agents_needed(load, Target { percent, wait, handling })
}

// The usual worked example has 10 erlangs and 3-minute calls. Within 20 seconds, 11 to 14 agents
// answer 39.0%, 64.0%, 79.6% and 88.8% of the calls.
test "the textbook example" {
  for (percent, agents) in [
    (38.9, 11),
    (39.1, 12),
    (63.9, 12),
    (64.1, 13),
    (79.5, 13),
    (80.0, 14),
  ] {
    expect need(50.0, 3m, Percent(percent), 20s) == agents
  }

  expect need(50.0, 3m, 88.8, 20s) == 14
  expect need(50.0, 3m, 88.9, 20s) == 15
}

test "no calls need nobody, and any calls need somebody" {
  expect need(0.0, 3m, 99.0, 0s) == 0
  expect need(0.001, 3m, 1.0001, 1h) == 1
}

test "however long callers may wait, the agents have to outpace the calls" {
  expect need(50.0, 3m, 1.0001, 1000h) == 11
}

// A lone agent is busy for a share of the time that equals the load.
test "a target that's met exactly is met" {
  calls = each(1..99)
  expect need(F64(calls), 9s, Percent(F64(100 - calls)), 0s) == 1
  expect need(F64(calls), 9s, Percent(F64(100 - calls) + 0.0001), 0s) == 2
}

test "a load over the limit is refused" {
  expect offered_load(1e6, 15m, 15m) is not none
  expect offered_load(1e6 + 1.0, 15m, 15m) is none
  expect offered_load(F64.infinity(), 15m, 15m) is none
}

// The share of calls that are answered in time, by the textbook's powers and factorials.
fn textbook_service_level(agents: Int, load: F64, wait: F64, handling: F64) -> F64 {
  n = F64(agents)
  if n <= load { return 0.0 }

  var term = 1.0, sum = 0.0  // The term is load^k / k!.
  for k in 0..agents {
    sum += term
    term *= load / F64(k + 1)
  }

  queued = term * n / (n - load)
  1.0 - queued / (sum + queued) * ((load - n) * wait / handling).exp()
}

type FewCalls = Int where 1 <= it <= 500
type Seconds = Int where 1 <= it <= 900
type WholePercent = Int where 2 <= it <= 99

test "the need meets the textbook's formula, and one fewer doesn't" (
  calls: FewCalls,
  handling: Seconds,
  wait: Seconds,
  percent: WholePercent,
) {
  agents = need(
    F64(calls),
    Duration.from_seconds(handling),
    Percent(F64(percent)),
    Duration.from_seconds(wait),
  )

  load = F64(calls * handling) / 900.0
  share = F64(percent) / 100.0
  expect textbook_service_level(agents, load, F64(wait), F64(handling)) >= share
  expect textbook_service_level(agents - 1, load, F64(wait), F64(handling)) < share
}

// These were worked out from the textbook's form, with 60-digit decimals.
test "large centers, up to the limit" {
  expect need(1000.0, 15m, 80.0, 20s) == 1025
  expect need(25_000.0, 15m, 95.0, 5s) == 25_195
  expect need(1e6, 15m, 99.9, 0s) == 1_003_118
}

test "a target close to 100% that's met exactly is met" { expect need(0.002, 9s, 99.998, 0s) == 1 }

test "a tie is met however many places the target has, and a near miss isn't" {
  scale = 10.pow(each(1..=8))
  late = each(1..100)
  calls = F64(late) / F64(scale)
  met = 100 * scale - late
  expect need(calls, 9s, Percent(F64(met) / F64(scale)), 0s) == 1
  expect need(calls, 9s, Percent(F64(met * 100 + 1) / F64(scale * 100)), 0s) == 2
}
