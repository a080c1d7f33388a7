// The numbers and the moves that the command gives.
import server/scenarios
import ./command { Inputs, of_rows, small_day }
import ./picture { between, elements, shaded }
import ./sample
import ./trial { Trial, agent_hours, move_caption }

with scenarios

// What a chart tells a shift lead. `short` and `after` are the agent-hours before and after the
// moves, if it gives them.
data Reading {
  needed: List<Int>,
  present: List<Int>,
  short: Text? = none,
  moved: List<Text> = [],
  after: Text? = none,
}

fn word_after(svg: Str, words: Str) -> Text? {
  rest = try svg.cut_text(words).1
  copy rest.cut(' ').0
}

fn reading_of(svg: Str) -> Reading {
  agents = picture.panel_of(svg, "Agents")
  Reading {
    needed: picture.levels(agents, "need"),
    present: picture.levels(agents, "present"),
    short: word_after(svg, "quarter hours, by "),
    moved: elements(svg, "tspan", "name").map(caption => {
      "{between(caption, ">", "<")} to {between(caption, "→ ", "<")}"
    }),
    after: word_after(svg, "agent-hours to "),
  }
}

fn expect_chart(calls: Str, shifts: [Str], expected: Reading) {
  svg = of_rows(calls, shifts, "name,shift,break").saved()
  expect reading_of(svg) == expected
  expect elements(svg, "rect", "shortage").is_empty() == (expected.short is none)
  expect svg.contains(">Every quarter hour has the agents") == (expected.short is none)
}

// Who is present

test "breaks that are taken in turn leave their quarters covered" {
  shifts = [
    "Ana,08:00-16:00,10:00-10:10", "Ben,08:00-16:00,10:10-10:20", "Cy,08:00-16:00,10:20-10:30",
  ]

  expect_chart("10:00,1\n10:15,1", shifts, Reading { needed: [2, 2], present: [2, 2] })
}

test "a gap of one minute is charged as one minute" {
  shifts = ["Ana,08:00-10:05,", "Ben,10:05-10:20,", "Cy,10:21-16:00,"]
  reading = Reading { needed: [1, 1], present: [1, 0], short: "0.02" }
  expect_chart("10:00,0.5\n10:15,0.5", shifts, reading)
}

// Which breaks move

test "a break isn't moved into minutes that have nobody to spare" {
  shifts = ["Ana,08:00-16:00,10:10-10:25 (09:30-11:00)", "Ben,08:00-16:00,"]
  reading = Reading { needed: [2, 2], present: [1, 1], short: "0.25" }
  expect_chart("10:00,1\n10:15,1", shifts, reading)
}

test "a break isn't moved into the short minutes at the end of a shift" {
  shifts = ["Ana,09:00-09:29,09:00-09:14 (09:00-09:29)"]
  reading = Reading { needed: [2, 2], present: [0, 0], short: "0.75" }
  expect_chart("09:00,1\n09:15,1", shifts, reading)
}

test "a break may move to the spare minutes of a quarter that shows no surplus" {
  shifts = ["Ana,08:00-16:00,10:00-10:10 (10:00-10:30)", "Ben,08:00-16:00,", "Cy,10:20-16:00,"]
  expect_chart("10:00,1\n10:15,1", shifts, Reading {
    needed: [2, 2],
    present: [1, 2],
    short: "0.17",
    moved: ["Ana to 10:20–10:30"],
    after: "0",
  })
}

test "fifteen minutes that lack one agent come before five that lack two" {
  shifts = [
    "Ana,08:00-16:00,10:00-10:05 (10:00-10:45)",
    "Ben,08:00-16:00,10:15-10:30 (10:15-10:45)",
  ]

  expect_chart("10:00,3\n10:15,1\n10:30,0", shifts, Reading {
    needed: [3, 2, 0],
    present: [1, 1, 2],
    short: "0.58",
    moved: ["Ben to 10:30–10:45", "Ana to 10:30–10:35"],
    after: "0.25",
  })
}

test "ten minutes that lack two agents come before fifteen that lack one" {
  shifts = [
    "Ben,08:00-16:00,10:15-10:30 (10:15-10:45)",
    "Ana,08:00-16:00,10:00-10:10 (10:00-10:45)",
  ]

  expect_chart("10:00,3\n10:15,1\n10:30,0", shifts, Reading {
    needed: [3, 2, 0],
    present: [1, 1, 2],
    short: "0.67",
    moved: ["Ana to 10:30–10:40", "Ben to 10:30–10:45"],
    after: "0.25",
  })
}

test "two moves take turns with one spare agent, past midnight" {
  shifts = [
    "Ana,22:00-06:00,23:45-23:55 (23:45-00:30)",
    "Ben,22:00-06:00,23:45-23:55 (23:45-00:30)",
  ]

  expect_chart("23:45,1\n00:00,0.5\n00:15,0.5", shifts, Reading {
    needed: [2, 1, 1],
    present: [0, 2, 2],
    short: "0.33",
    moved: ["Ana to 00:00–00:10", "Ben to 00:10–00:20"],
    after: "0",
  })
}

test "last night's shift counts in the morning, and the shorter of two equal moves is listed" {
  shifts = [
    "Ana,21:00-09:00,08:00-08:15 (08:00-09:00)",
    "Ben,08:00-16:00,08:15-08:30 (08:00-09:00)",
  ]
  inputs = of_rows("08:00,1\n08:15,1\n08:30,0\n08:45,0", shifts, "name,shift,break")
  expect inputs.list("--moves 1") == [
    "Ben, break: 08:15–08:30 → 08:30–08:45",
    "Agent-hours: 0.5 short, 0.25 after moves, 0.25 after 0 of overtime",
  ]
}

// Seven agents break together in the rush, and all of them are spare after it.
test "five moves are suggested unless --moves says otherwise" {
  (option, arrows) = each(("", 5), ("--moves 6", 6), ("--moves 20", 7))
  rows = List.filled_by(7, at => "Agent {at},9:00-9:30,9:00-9:15 (9:00-9:30)\n")
  inputs = Inputs {
    calls: "time,calls\n09:00,50\n09:15,0\n",
    roster: "name,shift,break\n{rows.join("")}",
  }

  expect inputs.printed(option).count("class='arrow'") == arrows
}

test "moves can be turned off" {
  svg = small_day.printed("--moves 0")
  expect svg.contains("No break moves are suggested") and not svg.contains("class='arrow'")
}

// Made-up days, against the model

test "from the two files, the chart gives the model's numbers and moves" (seed: u64) {
  Trial { day, inputs, options, moved, .. } = trial.without_overtime(seed)
  svg = inputs.printed(options)
  present = day.headcounts([])
  tooltips = List.filled_by(day.needs.size, at => {
    span = sample.shown_span(day.quarter(at))
    need = day.needs[at]
    "{span}: calls {sample.calls_for_need[need]}, needed {need}, present {present[at]}"
  })

  expect svg.split_text("<g><title>").list()[1..].map(rest => copy rest.cut('<').0) == tooltips

  captions = moved.map(move => {
    name = day.shifts[move.shift].name
    mark = if name.is_ascii() { "" } else { "\u{200e}" }
    "{name}{mark}</tspan>{move_caption(day, move).trim_prefix(name)}"
  })

  expect elements(svg, "tspan", "name").map(name => copy between(name, ">", "</text>")) == captions
}

test "every panel reads back against the time labels, also past midnight" (seed: u64) {
  Trial { day, inputs, options, moved, .. } = trial.without_overtime(seed)
  svg = inputs.printed(options)
  (hours, count) = (day.hours(), day.needs.size)
  agents = picture.panel_of(svg, "Agents")
  gaps = picture.panel_of(svg, "Present minus needed")

  labels = picture.time_labels(agents, hours)
  expect not labels.is_empty() and picture.time_labels(gaps, hours) == labels
  for (minute, label) in labels { expect label == sample.shown_time(minute) }
  for minute in hours.start..=hours.end {
    if minute % 60 == 0 { expect labels.any(label => label.0 == minute) }
  }

  expect picture.call_bars(picture.panel_of(svg, "Calls expected"), hours)
    == List.filled_by(count, at => (day.quarter(at), sample.calls_for_need[day.needs[at]]))
  expect elements(svg, "rect", "column").map(column => picture.span_of(column, hours))
    == List.filled_by(count, at => day.quarter(at))

  (present, after) = (day.headcounts([]), day.headcounts(moved))
  all = List.filled_by(count, at => at)
  expect picture.steps(agents, "need", hours) == all.map(at => (day.quarter(at), day.needs[at]))
  expect picture.steps(agents, "present", hours) == all.map(at => (day.quarter(at), present[at]))
  expect picture.steps(agents, "after", hours)
    == all.filter(at => after[at] != present[at]).map(at => (day.quarter(at), after[at]))
  expect agents.contains(">Present after moves<") == not moved.is_empty()

  short = all.filter(at => present[at] < day.needs[at])
  spare = all.filter(at => present[at] > day.needs[at])
  expect shaded(agents, "shortage", count) == short.map(at => (at, present[at], day.needs[at]))
  expect shaded(agents, "surplus", count) == spare.map(at => (at, day.needs[at], present[at]))
  expect shaded(gaps, "shortage bar", count)
    == short.map(at => (at, present[at] - day.needs[at], 0))
  expect shaded(gaps, "surplus bar", count) == spare.map(at => (at, 0, present[at] - day.needs[at]))
}

test "the words give the shortage before and after the moves" (seed: u64) {
  Trial { day, inputs, options, moved, .. } = trial.without_overtime(seed)
  svg = inputs.printed(options)
  (before, after) = (day.minute_shortages([]), day.minute_shortages(moved))
  summary = between(elements(svg, "text", "summary")[0], ">", "<")
  if before.sum() == 0 {
    expect summary == "Every quarter hour has the agents that it needs."
  } else {
    depths = before.chunks(15).map(minutes => minutes.max() else 0)
    worst = depths.find(depths.max() else 0) else panic("the deepest is there")
    quarters = if depths.size == 1 { "1 quarter hour" } else { "{depths.size} quarter hours" }
    expect summary
      == "Short in {depths.count(shortage => shortage > 0)} of {quarters},"
        + " by {agent_hours(before)} in all. The worst is {sample.shown_span(day.quarter(worst))},"
        + " with {day.headcounts([])[worst]} present and {day.needs[worst]} needed."
  }

  expect svg.contains(">No break moves are suggested<") == moved.is_empty()
  if not moved.is_empty() {
    expect after.sum() <= before.sum() - moved.size
    expect between(svg, "the shortage falls from ", ".<")
      == "{agent_hours(before)} to {agent_hours(after)}"
  }
}
