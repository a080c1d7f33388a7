import random
import ./clock { Span }
import ./forecast
import ./picture { between, elements, number, shaded }
import ./roster { Shift }
import ./sample

type Agents = Int where 0 <= it <= 40
data Level { need: Agents, present: Agents }
type Levels = List<Level> where 1 <= it.size <= 96

// A day from 09:00 that has these numbers.
fn day_of(levels: [Level]) -> Outlook {
  day_with(levels.map(level => Size(level.need)), levels.map(level => Size(level.present)))
}

fn day_with(needs: [Size], present: [Size]) -> Outlook {
  var shifts = List<Shift>()
  for at, count in present {
    span = Span { start: 540 + at * 15, end: 555 + at * 15 }
    for _ in 0..count {
      shifts.push(Shift { name: "someone", person: "someone", span, available: span, breaks: [] })
    }
  }

  coverage = Coverage(shifts, forecast.with_needs(needs))
  Outlook { coverage, moves: [], after_moves: coverage }
}

test "the lines and the shading read back as the numbers" (levels: Levels) {
  var shortages = List<(Int, Int, Int)>(), surpluses = List<(Int, Int, Int)>()
  for at, level in levels {
    if level.present < level.need { shortages.push((at, level.present, level.need)) }
    if level.present > level.need { surpluses.push((at, level.need, level.present)) }
  }

  svg = draw("Tomorrow", sample.target, day_of(levels))
  agents = between(svg, ">Agents</text>", "class='heading'")
  expect shaded(agents, "shortage", levels.size) == shortages
  expect shaded(agents, "surplus", levels.size) == surpluses
  expect picture.levels(agents, "need") == levels.map(level => Int(level.need))
  expect picture.levels(agents, "present") == levels.map(level => Int(level.present))

  gaps = between(svg, ">Present minus needed</text>", "class='heading'")
  expect shaded(gaps, "shortage bar", levels.size)
    == shortages.map(((at, present, need)) => (at, present - need, 0))
  expect shaded(gaps, "surplus bar", levels.size)
    == surpluses.map(((at, need, present)) => (at, 0, present - need))
}

test "the words give the day's numbers" {
  levels = [(3, 2), (5, 2), (1, 4), (2, 0)].map(((need, present)) => Level { need, present })
  svg = draw("Tomorrow", sample.target, day_of(levels))
  expect between(svg, "y='72'>", "<")
    == "Short in 3 of 4 quarter hours, by 1.5 agent-hours in all. The worst is 09:15–09:30, with 2 present and 5 needed."
  expect svg.contains("<title>09:30–09:45: calls 2.5, needed 1, present 4</title>")
  expect elements(svg, "text", "depth middle").map(label => copy between(label, ">", "<"))
    == ["−3", "−2"]
  expect svg.contains("x='64' y='548'>09:00<") and svg.contains("x='1168' y='548'>10:00<")
}

test "a quiet day has no shortage, and a title can't add markup" {
  svg = draw("<b> & co", sample.target, day_of([Level { need: 0, present: 0 }]))
  expect svg.contains("Every quarter hour has the agents that it needs.")
  expect svg.contains(">&lt;b&gt; &amp; co<") and not svg.contains("<b>")
}

test "each run of shortages is labeled under its deepest bar" {
  levels =
    [(3, 2), (5, 2), (1, 4), (2, 0), (1, 0)].map(((need, present)) => Level { need, present })
  gaps = picture.panel_of(draw("Tomorrow", sample.target, day_of(levels)), "Present minus needed")
  bars = elements(gaps, "rect", "shortage bar")
  labels = elements(gaps, "text", "depth middle")
  expect labels.size == 2
  for at, bar in [bars[1], bars[2]] {
    expect (number(labels[at], "x") - number(bar, "x") - number(bar, "width") / 2.0).abs() < 0.02
    expect (number(labels[at], "y") - number(bar, "y") - number(bar, "height") - 12.0).abs() < 0.02
  }
}

// The red and the blue in a class's fill.
fn red_and_blue(svg: Str, class: Str) -> (Int, Int) {
  color =
    between(svg, "\n.{class} \{ fill: #", ";").parse_digits(16) else panic("that's not a color")
  (color >> 16, color & 0xff)
}

test "shortages are red and surpluses blue, and the legend names what's drawn" {
  svg = draw("Tomorrow", sample.target, day_of([Level { need: 1, present: 0 }]))
  (shortage, surplus) = (red_and_blue(svg, "shortage"), red_and_blue(svg, "surplus"))
  expect shortage.0 > shortage.1 and surplus.1 > surplus.0

  (class, label) = each(
    ("need", "Needed"),
    ("present", "Present"),
    ("shortage", "Shortage"),
    ("surplus", "Surplus"),
  )
  expect picture.legend_labels(svg, class) == [label]
}

test "a small shortage shows beside a large surplus" {
  outlook = day_with([498, 369], [496, 496])
  gaps = picture.panel_of(draw("Tomorrow", sample.target, outlook), "Present minus needed")
  first = outlook.coverage.quarters[0]
  expect picture.visible_shading(gaps, "shortage", first.span, outlook.coverage.day) >= 1.5
}

test "at any scale, each shortage and surplus shows, and nothing else is shaded" (seed: u64) {
  var rng = random.new(seed)
  count = 1 + rng.below(96)
  needs = List.filled_by(count, _ => Size(rng.below([3, 30, 3000][rng.below(3)])))
  present = List.filled_by(count, _ => Size(rng.below([3, 30, 300][rng.below(3)])))
  outlook = day_with(needs, present)

  gaps = picture.panel_of(draw("Tomorrow", sample.target, outlook), "Present minus needed")
  at = rng.below(count)
  span = outlook.coverage.quarters[at].span
  for (shade, is_due) in [
    ("shortage", present[at] < needs[at]),
    ("surplus", present[at] > needs[at]),
  ] {
    height = picture.visible_shading(gaps, shade, span, outlook.coverage.day)
    if is_due { expect height >= 1.5 } else { expect height == 0.0 }
  }
}

test "whatever its words, a title is in the margins, and a short one has its full size" (
  seed: u64,
) {
  var rng = random.new(seed)
  words = picture.measurable_words(edit rng, 150)
  title = elements(draw(words, sample.target, day_with([0], [0])), "text", "title")[0]
  expect plot.px(picture.extent(title, 24.0).1) <= right
  if words.char_count() <= 40 {
    expect not title.contains(" font-size=") or number(title, "font-size") == 24.0
  }
}
