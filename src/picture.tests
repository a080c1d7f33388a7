// Reads a chart back from its SVG.
import random
import ./clock { Span }
import ./plot { left, right }

pub fn between(text: Str, opening: Str, closing: Str) -> Str {
  (_, some(rest)) = text.cut_text(opening) else panic("the opening is missing")
  rest.cut_text(closing).0
}

// What's in each element of this kind and class, from its first attribute on.
pub fn elements(svg: Str, tag: Str, class: Str) -> List<Text> {
  svg.split_text("<{tag} class='{class}'").list()[1..].map(rest => copy rest.cut('\n').0)
}

pub fn number(element: Str, attribute: Str) -> F64 {
  between(element, " {attribute}='", "'").to_float() else panic("that's not a number")
}

pub fn height_of(svg: Str) -> F64 {
  between(svg, "height=\"", "\"").to_float() else panic("that's not a number")
}

fn nearest(value: F64) -> Int { value.round().to_int() else panic("that's not a number") }

// Reads a panel's value at a height as a person would, by the lowest and highest labels on its
// axis.
fn height_at(panel: Str, y: F64) -> F64 {
  ticks = elements(panel, "text", "tick end").map(tick => {
    value = between(tick, ">", "<").replace("−", "-").to_float() else panic("that's not a number")
    (number(tick, "y") - 4.0, value)
  })

  ((low_y, low), (high_y, high)) = (ticks[0], ticks[ticks.size - 1])
  expect high_y - 0.02 <= y <= low_y + 0.02
  low + (high - low) * (y - low_y) / (high_y - low_y)
}

// Coordinates are rounded, so a reading may be a little off a whole number, but no more than that.
fn whole(value: F64) -> Int {
  expect (value - value.round()).abs() < 0.05
  nearest(value)
}

fn value_at(panel: Str, y: F64) -> Int { whole(height_at(panel, y)) }

// The part of the chart from this heading to the next, or to the end.
pub fn panel_of(svg: Str, heading: Str) -> Str {
  (_, some(rest)) = svg.cut_text(">{heading}</text>") else panic("the heading is missing")
  rest.cut_text("class='heading'").0
}

// The time at a place across the chart, if it runs evenly over `hours`. `time_labels` shows whether
// a reader would see the same.
fn time_at(hours: Span, x: F64) -> F64 {
  F64(hours.start) + F64(hours.end - hours.start) * (x - left) / (right - left)
}

// The minute that each label stands under, and what it says.
pub fn time_labels(panel: Str, hours: Span) -> List<(Int, Text)> {
  elements(panel, "text", "tick middle").map(label => {
    (whole(time_at(hours, number(label, "x"))), copy between(label, ">", "<"))
  })
}

fn span_between(hours: Span, from: F64, to: F64) -> Span {
  Span { start: whole(time_at(hours, from)), end: whole(time_at(hours, to)) }
}

pub fn span_of(rect: Str, hours: Span) -> Span {
  span_between(hours, number(rect, "x"), number(rect, "x") + number(rect, "width"))
}

fn point(text: Str) -> (F64, F64) {
  [some(x), some(y)] = text.split(',').map(part => part.to_float()) else panic("that's not a point")
  (x, y)
}

// A level stretch of a line, between two places across the chart.
data Step { from: F64, to: F64, value: Int }

fn steps_across(panel: Str, class: Str) -> List<Step> {
  points = elements(panel, "polyline", class)
    .flat_map(line => between(line, " points='", "'").split(' ').map(each => point(each)))
  points.chunks(2).map(ends => {
    expect ends[0].1 == ends[1].1
    Step { from: ends[0].0, to: ends[1].0, value: value_at(panel, ends[0].1) }
  })
}

// The times and the value of each step of the lines of this class.
pub fn steps(panel: Str, class: Str, hours: Span) -> List<(Span, Int)> {
  steps_across(panel, class).map(step => (span_between(hours, step.from, step.to), step.value))
}

// The value of each step of a line that's drawn in one piece.
pub fn levels(panel: Str, class: Str) -> List<Int> {
  expect elements(panel, "polyline", class).size == 1
  steps_across(panel, class).map(step => step.value)
}

// The times and the height of each bar of the calls, which are whole or half numbers.
pub fn call_bars(panel: Str, hours: Span) -> List<(Span, Text)> {
  elements(panel, "rect", "calls").map(bar => {
    expect value_at(panel, number(bar, "y") + number(bar, "height")) == 0
    (span_of(bar, hours), "{F64(whole(2.0 * height_at(panel, number(bar, "y")))) / 2.0}")
  })
}

// The quarter, the bottom and the top of each shaded area.
pub fn shaded(panel: Str, class: Str, quarter_count: Int) -> List<(Int, Int, Int)> {
  quarter_width = (right - left) / F64(quarter_count)
  elements(panel, "rect", class).map(rect => {
    expect (number(rect, "width") - quarter_width).abs() < 0.02
    top = number(rect, "y")
    at = nearest((number(rect, "x") - left) / quarter_width)
    (at, value_at(panel, top + number(rect, "height")), value_at(panel, top))
  })
}

// The part of a span that a chart of these hours can show.
pub fn within(span: Span, hours: Span) -> Span {
  Span { start: max(span.start, hours.start), end: min(span.end, hours.end) }
}

// The place across the chart of a span's middle.
pub fn middle_of(span: Span, hours: Span) -> F64 {
  share = (F64(span.start + span.end) / 2.0 - F64(hours.start)) / F64(hours.end - hours.start)
  left + (right - left) * share
}

// The elements that show one move. `tail` and `tip` are the points at the ends of its arrow.
pub data Lane {
  window: Text,
  from: Text,
  to: Text,
  tail: (F64, F64),
  tip: (F64, F64),
  caption: Text,
}

// The lanes, in the order that they're drawn.
pub fn lanes(svg: Str) -> List<Lane> {
  opening = "<rect class='window'"
  svg.split_text(opening).list()[1..].map(rest => {
    lane = opening + rest
    [tail, _, tip] = between(only(lane, "path", "arrow"), " d='M", "'").split(' ').list()
      else panic("that's not an arrow")
    Lane {
      window: only(lane, "rect", "window"),
      from: only(lane, "rect", "old"),
      to: only(lane, "rect", "new"),
      tail: point(tail),
      tip: point(tip),
      caption: between(lane, "<text class='caption", "</text>"),
    }
  })
}

// The elements that show one request for overtime.
pub data RequestLane { available: Text, shift: List<Text>, added: Text, caption: Text }

pub fn request_lanes(svg: Str) -> List<RequestLane> {
  opening = "<rect class='available'"
  svg.split_text(opening).list()[1..].map(rest => {
    lane = opening + rest
    RequestLane {
      available: only(lane, "rect", "available"),
      shift: elements(lane, "rect", "shift"),
      added: only(lane, "rect", "added"),
      caption: between(lane, "<text class='caption", "</text>"),
    }
  })
}

fn only(svg: Str, tag: Str, class: Str) -> Text {
  found = elements(svg, tag, class)
  expect found.size == 1
  found[0]
}

// What the legends say beside their samples of this class.
pub fn legend_labels(svg: Str, class: Str) -> List<Text> {
  elements(svg, "path", class)
    .filter(key => key.contains("<text"))
    .map(key => copy between(between(key, "<text", "</text>"), ">", "<"))
}

// The most pixels of height that show in this shade over `span`. A bar's white outline hides one.
pub fn visible_shading(panel: Str, shade: Str, span: Span, hours: Span) -> F64 {
  rects = panel.split_text("<rect class='{shade}").list()[1..].map(rest => copy rest.cut('\n').0)
  heights = rects.filter(rect => span_of(rect, hours) == span).map(rect => {
    number(rect, "height") - if rect.starts_with(" bar'") { 1.0 } else { 0.0 }
  })

  heights.max() else 0.0
}

// The width of some words in ems. These are the widths of bold Arial, which is the wider, and of
// Japanese characters.
fn ems(words: Str) -> F64 {
  words.char_list().sum(char => match char {
    '\u{200e}' => 0.0
    ' ' | ',' | 'i' => 0.278
    ':' => 0.333
    '0'..='9' | '–' | 'a' => 0.556
    'n' => 0.611
    'O' => 0.778
    'ш' | 'M' => 0.833
    'm' => 0.889
    'W' => 0.944
    '→' | '\u{3000}'..='\u{9fff}' => 1.0
    else => panic("that character's width isn't listed")
  })
}

// Made-up words, in one of several alphabets whose widths `extent` knows.
pub fn measurable_words(edit rng: random.Rng, most: Int) -> Text {
  letters = ["ain ", "OMW ", "m", "ш", "山田の", "0a Wi山"][rng.below(6)].char_list()
  List.filled_by(1 + rng.below(most), _ => "{letters[rng.below(letters.size)]}").join("")
}

// The left and right ends of a text element, which has the style's `usual_size` unless it has its
// own.
pub fn extent(element: Str, usual_size: F64) -> (F64, F64) {
  size = if element.contains(" font-size=") { number(element, "font-size") } else { usual_size }
  words =
    between(element, ">", "</text>").replace("<tspan class='name'>", "").replace("</tspan>", "")
  (x, width) = (number(element, "x"), size * ems(words))
  if element.starts_with(" end'") { (x - width, x) } else { (x, x + width) }
}
