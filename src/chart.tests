import ./clock { Span }
import ./forecast
import ./roster { Shift }

const usual = Target { percent: 80.0, wait: 20s, handling: 3m }

type Agents = Int where 0 <= it <= 40
data Level { need: Agents, present: Agents }
type Levels = List<Level> where 1 <= it.size <= 96

// A day from 09:00 that has these numbers.
fn day_of(levels: [Level]) -> Outlook {
  var shifts = List<Shift>()
  for at, level in levels {
    span = Span { start: 540 + at * 15, end: 555 + at * 15 }
    for _ in 0..level.present { shifts.push(Shift { name: "someone", span, breaks: [] }) }
  }

  coverage = Coverage(shifts, forecast.with_needs(levels.map(level => Size(level.need))))
  Outlook { coverage, suggested: [], after: coverage }
}

fn between(text: Str, opening: Str, closing: Str) -> Str {
  (_, some(rest)) = text.cut_text(opening) else panic("the opening is missing")
  rest.cut_text(closing).0
}

// What's in each element of this kind and class, from its first attribute on.
fn elements(svg: Str, tag: Str, class: Str) -> List<Text> {
  svg.split_text("<{tag} class='{class}'").list()[1..].map(rest => copy rest.cut('\n').0)
}

fn number(element: Str, attribute: Str) -> F64 {
  between(element, " {attribute}='", "'").to_float() else panic("that's not a number")
}

fn nearest(value: F64) -> Int { value.round().to_int() else panic("that's not a number") }

// Reads a panel's value at a height as a person would, by the lowest and highest labels on its
// axis.
fn value_at(panel: Str, y: F64) -> Int {
  ticks = elements(panel, "text", "tick end").map(tick => {
    value = between(tick, ">", "<").replace("−", "-").to_float() else panic("that's not a number")
    (number(tick, "y") - 4.0, value)
  })

  ((low_y, low), (high_y, high)) = (ticks[0], ticks[ticks.size - 1])
  expect high_y - 0.02 <= y <= low_y + 0.02
  nearest(low + (high - low) * (y - low_y) / (high_y - low_y))
}

// The quarter, the bottom and the top of each shaded area.
fn shaded(panel: Str, class: Str, quarter_count: Int) -> List<(Int, Int, Int)> {
  quarter_width = (right - left) / F64(quarter_count)
  elements(panel, "rect", class).map(rect => {
    expect (number(rect, "width") - quarter_width).abs() < 0.02
    top = number(rect, "y")
    at = nearest((number(rect, "x") - left) / quarter_width)
    (at, value_at(panel, top + number(rect, "height")), value_at(panel, top))
  })
}

// The value at each end of each step of a line.
fn line_values(panel: Str, class: Str) -> List<Int> {
  between(panel, "<polyline class='{class}' points='", "'").split(' ').map(point => {
    value_at(panel, point.cut(',').1?.to_float() else panic("that's not a point"))
  })
}

test "the lines and the shading read back as the numbers" (levels: Levels) {
  var shortages = List<(Int, Int, Int)>(), surpluses = List<(Int, Int, Int)>()
  for at, level in levels {
    if level.present < level.need { shortages.push((at, level.present, level.need)) }
    if level.present > level.need { surpluses.push((at, level.need, level.present)) }
  }

  svg = draw("Tomorrow", usual, day_of(levels))
  agents = between(svg, ">Agents</text>", "class='heading'")
  expect shaded(agents, "shortage", levels.size) == shortages
  expect shaded(agents, "surplus", levels.size) == surpluses
  expect line_values(agents, "need") == levels.flat_map(level => [Int(level.need); 2])
  expect line_values(agents, "present") == levels.flat_map(level => [Int(level.present); 2])

  gaps = between(svg, ">Present minus needed</text>", "class='heading'")
  expect shaded(gaps, "shortage bar", levels.size)
    == shortages.map(((at, present, need)) => (at, present - need, 0))
  expect shaded(gaps, "surplus bar", levels.size)
    == surpluses.map(((at, need, present)) => (at, 0, present - need))
}

test "the words give the day's numbers" {
  levels = [(3, 2), (5, 2), (1, 4), (2, 0)].map(((need, present)) => Level { need, present })
  svg = draw("Tomorrow", usual, day_of(levels))
  expect between(svg, "y='72'>", "<")
    == "Short in 3 of 4 quarter hours, by 1.5 agent-hours in all. The worst is 09:15–09:30, with 2 present and 5 needed."
  expect svg.contains("<title>09:30–09:45: calls 2.5, needed 1, present 4</title>")
  expect elements(svg, "text", "depth middle").map(label => copy between(label, ">", "<"))
    == ["−3", "−2"]
  expect svg.contains("x='64' y='548'>09:00<") and svg.contains("x='1168' y='548'>10:00<")
}

test "a quiet day has no shortage, and a title can't add markup" {
  svg = draw("<b> & co", usual, day_of([Level { need: 0, present: 0 }]))
  expect svg.contains("Every quarter hour has the agents that it needs.")
  expect svg.contains(">&lt;b&gt; &amp; co<") and not svg.contains("<b>")
}
