// How the command's chart draws the moves and the requests.
import server/scenarios
import ./clock { Span }
import ./command { Inputs, late_rush, of_rows, small_day, uneven_day }
import ./picture { between, elements, height_of, number, shaded, within }
import ./plot
import ./trial { Trial, agent_hours, request_caption }

with scenarios

// Moves

// Each quarter is 368 pixels wide, from 64.
test "a move is drawn from the shortage to the surplus, with its effect" {
  svg = small_day.printed()
  expect svg.contains("<title>09:15–09:30: calls 2, needed 2, present 1</title>")
  expect svg.contains(">Ana</tspan>, break: 09:15–09:30 → 09:30–09:45<")
  expect svg.contains("<rect class='old' x='432' y='818' width='368' ")
  expect svg.contains("<rect class='new' x='800' y='818' width='368' ")
  expect svg.contains("<rect class='window' x='64' y='818' width='1104' ")
  expect svg.contains("<path class='arrow' d='M616,817 Q800,791 984,817'/>")
  expect svg.contains("from 0.25 agent-hours to 0 agent-hours.")
  expect svg.count("<polyline class='after'") == 2
}

test "an arrow has a head, and the legend names a move's parts" {
  svg = small_day.printed()
  expect between(svg, "\n.arrow \{", "\n").contains("marker-end: url(#arrowhead)")
  expect svg.contains("<marker id='arrowhead' ")
  expect ["after", "window", "old", "new"].flat_map(class => picture.legend_labels(svg, class))
    == ["Present after moves", "Allowed window", "Rostered", "Suggested"]
}

test "a break that starts before the forecast is drawn from the chart's edge" {
  roster = "name,shift,lunch\nA&B,8:00-12:00,8:55-9:05 (8:00-11:00)\n"
  svg = Inputs { ..small_day, roster }.printed()
  expect svg.contains(">A&amp;B</tspan>, lunch: 08:55–09:05 → 09:30–09:40<")
  expect svg.contains("<rect class='old' x='64' y='818' width='122.67' ")
}

test "each move's arrow runs from its old place to its new, in its window" (seed: u64) {
  Trial { day, inputs, options, moved, .. } = trial.without_overtime(seed)
  svg = inputs.printed(options)
  (hours, lanes) = (day.hours(), picture.lanes(svg))
  expect lanes.size == moved.size
  for at, lane in lanes {
    move = moved[at]
    pause = day.shifts[move.shift].breaks[move.pause]
    expect picture.span_of(lane.window, hours) == within(pause.window, hours)
    expect picture.span_of(lane.from, hours) == within(pause.span, hours)
    expect picture.span_of(lane.to, hours) == move.to

    // A short arrow is stretched to 14 pixels, around the same middle.
    (from, to) =
      (picture.middle_of(within(pause.span, hours), hours), picture.middle_of(move.to, hours))
    (tail, tip) = (lane.tail.0, lane.tip.0)
    expect (tip > tail) == (move.to.start > pause.span.start)
    expect ((tip - tail).abs() - max((to - from).abs(), 14.0)).abs() < 0.02
    expect ((tail + tip) - (from + to)).abs() < 0.02
  }
}

test "each move has a lane of its own, and a caption clear of its bars" (seed: u64) {
  Trial { inputs, options, .. } = trial.without_overtime(seed)
  svg = inputs.printed(options)
  var above = 794.0  // The lanes start here, under their heading.
  for lane in picture.lanes(svg) {
    top = number(lane.window, "y")
    bottom = top + number(lane.window, "height")
    expect number(lane.from, "y") == top and number(lane.to, "y") == top
    expect lane.tail.1 == top - 1.0 and lane.tip.1 == top - 1.0

    // A letter is about 6 pixels wide and 10 high.
    words = lane.caption.cut_text("'name'>").1?.replace("</tspan>", "") else panic("no name")
    width = 6.0 * F64(words.char_count())
    (x, y) = (number(lane.caption, "x"), number(lane.caption, "y"))
    start = if lane.caption.starts_with(" end'") { x - width } else { x }
    window_start = number(lane.window, "x")
    is_beside = start + width < window_start or start > window_start + number(lane.window, "width")
    expect plot.left <= start and start + width <= plot.right
    expect above < min(y, top) and y <= bottom
    expect y < top or is_beside
    above = bottom + 10.0
  }

  height = height_of(svg)
  expect above < height
  expect elements(svg, "text", "note").all(note => number(note, "y") < height)
}

// Overtime

test "the chart marks the numbers after overtime, and has a lane for each suggestion" {
  svg = uneven_day.saved("--list --overtime 2h")
  (agents, hours) = (picture.panel_of(svg, "Agents"), Span { start: 600, end: 660 })
  expect picture.steps(agents, "need", hours).map(step => step.1) == [2, 1, 2, 2]
  expect picture.steps(agents, "present", hours).map(step => step.1) == [1, 2, 1, 1]
  expect shaded(agents, "shortage", 4) == [(0, 1, 2), (2, 1, 2), (3, 1, 2)]
  expect picture.steps(agents, "after", hours).map(step => (step.0.start, step.1))
    == [(600, 2), (615, 1)]
  expect picture.steps(agents, "overtime", hours).map(step => (step.0.start, step.1))
    == [(630, 2), (645, 2)]

  expect picture.lanes(picture.panel_of(svg, "Suggested break moves")).size == 1
  expect picture.request_lanes(svg).size == 1
  expect elements(svg, "tspan", "name") == [
    ">Ana</tspan>, break: 10:00–10:15 → 10:15–10:30</text>",
    ">Ben</tspan>, stay on: 10:30–11:00</text>",
  ]

  expect svg.contains(
    ">This asks for 0.5 hours of overtime. With all the suggestions, the shortage left is 0 agent-hours.<"
  )
  expect ["overtime", "available", "shift", "added"].flat_map(
    class => picture.legend_labels(svg, class)
  ) == ["Present after overtime", "Available hours", "Shift", "Overtime"]

  color = between(between(svg, "\n.overtime \{", "\n"), "stroke: ", ";")
  for class in ["need", "present", "after"] {
    expect not between(svg, "\n.{class} \{", "\n").contains(color)
  }
}

test "the chart marks the whole of each minimum, and has it in a lane" {
  svg = late_rush.saved("--list --overtime 1h --min-request 30m")
  (agents, hours) = (picture.panel_of(svg, "Agents"), Span { start: 960, end: 990 })
  expect picture.steps(agents, "need", hours).map(step => step.1) == [5, 2]
  expect picture.steps(agents, "present", hours).map(step => step.1) == [0, 0]
  expect picture.steps(agents, "overtime", hours).map(step => step.1) == [2, 2]
  expect picture.request_lanes(svg).map(lane => picture.span_of(lane.added, hours))
    == [hours, hours]
  expect elements(svg, "tspan", "name")
    == [">Ana</tspan>, stay on: 16:00–16:30</text>", ">Ben</tspan>, stay on: 16:00–16:30</text>"]
}

// Three agents stay for the last minute of the first quarter and three come for the first minute of
// the last, so they're all there for most of the one between.
test "the agents panel has room for a number that overtime takes above all the others" {
  shifts = ["A", "B", "C"].flat_map(name => [
    "{name}1,09:00-10:14,09:00-10:29",
    "{name}2,10:31-12:00,10:16-12:00",
    "{name}3,10:15-10:16",
    "{name}3,10:29-10:30",
  ])

  inputs = of_rows("10:00,3\n10:15,0\n10:30,3", shifts.map(shift => shift[..]))
  agents = picture.panel_of(inputs.saved("--list --overtime 2h"), "Agents")
  expect picture.steps(agents, "overtime", Span { start: 600, end: 645 }).map(step => step.1)
    == [3, 6, 3]
}

test "each request's lane and each mark read back as the model's" (seed: u64) {
  Trial { day, inputs, options, moved, requests } = trial.with_overtime(seed)
  (svg, hours) = (inputs.printed(options), day.hours())

  agents = picture.panel_of(svg, "Agents")
  (before, after) = (day.headcounts(moved), day.headcounts(moved, requests))
  changed = List.filled_by(after.size, at => at).filter(at => after[at] != before[at])
  expect picture.steps(agents, "overtime", hours) == changed.map(at => (day.quarter(at), after[at]))
  expect agents.contains(">Present after overtime<") == not changed.is_empty()

  panel = picture.panel_of(svg, "Suggested overtime")
  lanes = picture.request_lanes(panel)
  expect lanes.size == requests.size
  for at, lane in lanes {
    shift = day.shifts[requests[at].shift]
    expect picture.span_of(lane.available, hours) == within(shift.available, hours)
    expect lane.shift.map(bar => picture.span_of(bar, hours))
      == [shift.span].filter(span => span.end > hours.start).map(span => within(span, hours))
    expect picture.span_of(lane.added, hours) == requests[at].span
    expect between(lane.caption, "'name'>", "\n").replace("</tspan>", "").replace("\u{200e}", "")
      == request_caption(day, requests[at])
  }

  expect panel.contains(">No overtime is suggested<") == requests.is_empty()
  if not requests.is_empty() {
    asked = agent_hours(requests.map(request => request.span.length())).replace("agent-", "")
    expect between(panel, "This asks for ", " of overtime") == asked
    expect between(panel, "the shortage left is ", ".<")
      == agent_hours(day.minute_shortages(moved, requests))
  }
}

test "overtime goes below the moves, lane by lane, and leaves the rest as it was" (seed: u64) {
  Trial { day, inputs, options, .. } = trial.with_overtime(seed)
  svg = inputs.printed(options)
  plain = inputs.printed(options.cut_text(" --overtime").0)
  expect not plain.contains("vertime")
  for class in ["column", "old", "new"] {
    expect elements(svg, "rect", class) == elements(plain, "rect", class)
  }

  expect svg.cut_text("<g><title>").1 == plain.cut_text("<g><title>").1
  expect elements(svg, "text", "summary") == elements(plain, "text", "summary")
  expect picture.panel_of(svg, "Present minus needed")
    == picture.panel_of(plain, "Present minus needed")
  for class in ["shortage", "surplus"] {
    count = day.needs.size
    expect shaded(picture.panel_of(svg, "Agents"), class, count)
      == shaded(picture.panel_of(plain, "Agents"), class, count)
  }

  var above = number(elements(svg, "text", "heading").last() else panic("there are headings"), "y")
  expect above - 13.0 > height_of(plain)
  for lane in picture.request_lanes(svg) {
    top = number(lane.available, "y")
    baseline = number(lane.caption, "y")

    // A caption, whose letters are about 10 pixels high, is nearer its own bars than those above.
    expect above < top and top - baseline < baseline - 10.0 - above
    expect (lane.shift + [lane.added]).all(bar => number(bar, "y") == top)
    above = top + number(lane.available, "height")
  }

  note = elements(svg, "text", "note").last() else panic("there are notes")
  expect above + 13.0 < number(note, "y") < height_of(svg)
}
