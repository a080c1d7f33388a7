// A made-up day that's ready to run through the command, with what the model says should come of
// it.
import random { Rng }
import ./command { Inputs }
import ./model { Day }
import ./moves { Move }
import ./overtime { Request }
import ./sample { shown_span }

// `moved` and `requests` are the model's suggestions for these `options`.
pub data Trial {
  day: Day,
  inputs: Inputs,
  options: Text,
  moved: List<Move>,
  requests: List<Request> = [],
}

pub fn inputs_for(edit rng: Rng, day: Day) -> Inputs {
  Inputs {
    calls: sample.file(edit rng, sample.calls_table(edit rng, day)).text,
    roster: sample.file(edit rng, sample.roster_table(edit rng, day)).text,
  }
}

fn trial_of(edit rng: Rng, day: Day, max_moves: Int) -> Trial {
  inputs = inputs_for(edit rng, day)
  Trial { day, inputs, options: "--moves {max_moves}", moved: day.best_moves(max_moves) }
}

pub fn without_overtime(seed: u64) -> Trial {
  var rng = random.new(seed)
  day = sample.day(edit rng)
  max_moves = [1, 2, 5, 20][rng.below(4)]
  trial_of(edit rng, day, max_moves)
}

// The shifts have available hours, and the budget is above 0. The options end with `--overtime` and
// any `--min-request`.
pub fn with_overtime(seed: u64) -> Trial {
  var rng = random.new(seed)
  (day, limits) = sample.day_and_limits(edit rng, has_minimum: each(false, true))
  max_moves = [0, 1, 5, 20][rng.below(4)]
  var made = trial_of(edit rng, day, max_moves)
  made.requests = day.best_requests(made.moved, limits)
  made.options.add(" --longest {limits.longest_day}m --overtime {limits.budget}m")
  if limits.min_request > 15 or rng.chance(0.5) {
    made.options.add(" --min-request {limits.min_request}m")
  }

  made
}

pub fn move_caption(day: Day, move: Move) -> Text {
  shift = day.shifts[move.shift]
  pause = shift.breaks[move.pause]
  "{shift.name}, {pause.label}: {shown_span(pause.span)} → {shown_span(move.to)}"
}

pub fn request_caption(day: Day, request: Request) -> Text {
  shift = day.shifts[request.shift]
  words = if request.span.start < shift.span.start { "come early" } else { "stay on" }
  "{shift.name}, {words}: {shown_span(request.span)}"
}

// The minutes added up, in hours to the nearest hundredth.
pub fn hours_in(minutes: [Int]) -> Text { "{F64((minutes.sum() * 100 + 30) / 60) / 100.0}" }

pub fn agent_hours(minutes: [Int]) -> Text {
  hours = hours_in(minutes)
  if hours == "1" { "1 agent-hour" } else { "{hours} agent-hours" }
}
