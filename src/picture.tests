// Reads a chart back from its SVG.
import ./plot { left, right }

pub fn between(text: Str, opening: Str, closing: Str) -> Str {
  (_, some(rest)) = text.cut_text(opening) else panic("the opening is missing")
  rest.cut_text(closing).0
}

// What's in each element of this kind and class, from its first attribute on.
pub fn elements(svg: Str, tag: Str, class: Str) -> List<Text> {
  svg.split_text("<{tag} class='{class}'").list()[1..].map(rest => copy rest.cut('\n').0)
}

pub fn number(element: Str, attribute: Str) -> F64 {
  between(element, " {attribute}='", "'").to_float() else panic("that's not a number")
}

pub fn nearest(value: F64) -> Int { value.round().to_int() else panic("that's not a number") }

// Reads a panel's value at a height as a person would, by the lowest and highest labels on its
// axis.
pub fn value_at(panel: Str, y: F64) -> Int {
  ticks = elements(panel, "text", "tick end").map(tick => {
    value = between(tick, ">", "<").replace("−", "-").to_float() else panic("that's not a number")
    (number(tick, "y") - 4.0, value)
  })

  ((low_y, low), (high_y, high)) = (ticks[0], ticks[ticks.size - 1])
  expect high_y - 0.02 <= y <= low_y + 0.02
  nearest(low + (high - low) * (y - low_y) / (high_y - low_y))
}

// The quarter, the bottom and the top of each shaded area.
pub fn shaded(panel: Str, class: Str, quarter_count: Int) -> List<(Int, Int, Int)> {
  quarter_width = (right - left) / F64(quarter_count)
  elements(panel, "rect", class).map(rect => {
    expect (number(rect, "width") - quarter_width).abs() < 0.02
    top = number(rect, "y")
    at = nearest((number(rect, "x") - left) / quarter_width)
    (at, value_at(panel, top + number(rect, "height")), value_at(panel, top))
  })
}

// The value at each end of each step of a line.
pub fn line_values(panel: Str, class: Str) -> List<Int> {
  between(panel, "<polyline class='{class}' points='", "'").split(' ').map(point => {
    value_at(panel, point.cut(',').1?.to_float() else panic("that's not a point"))
  })
}
