// The scales and axes that the chart's panels share.
import markup
import unicode
import ./clock { Span }

pub const width = 1200
pub const left = 64.0
pub const right = 1168.0
const sliver_height = 2.0

// A band of the picture in which `low` is at the bottom and `high` at the top.
pub data Panel { day: Span, top: F64, bottom: F64, low: F64, high: F64 }

pub fn x(day: Span, minute: Int) -> F64 {
  left + (right - left) * F64(minute - day.start) / F64(day.length())
}

pub fn middle_x(day: Span, span: Span) -> F64 { (x(day, span.start) + x(day, span.end)) / 2.0 }

pub fn Panel.y(self, value: F64) -> F64 {
  @bottom - (@bottom - @top) * (value - @low) / (@high - @low)
}

// A coordinate, to a hundredth of a pixel.
pub fn px(value: F64) -> F64 { (value * 100.0).round() / 100.0 }

// The width of some words in ems. The viewer chooses the font, so this errs on the wide side.
pub fn ems(words: Str) -> F64 {
  words.char_list().sum(char => match char {
    ' ' | ',' | '.' | ':' | 'f' | 'i' | 'j' | 'l' | 't' => 0.34
    'm' | 'w' | 'M' | 'W' => 1.0
    'a'..='z' | '0'..='9' | '-' | '–' => 0.62
    'A'..='Z' => 0.78
    else => if unicode.char_width(char) == 0 and not char.is_space() { 0.0 } else { 1.0 }
  })
}

// The `usual` font size, or a smaller one if the words wouldn't fit between the margins.
pub fn fitting_size(words: Str, usual: F64) -> F64 {
  if ems(words) * usual <= right - left { return usual }
  ((right - left) / ems(words) * 100.0).floor() / 100.0
}

// The smallest of 1, 2, 5, 10, 20 and so on that covers `range` in `max_steps` steps.
pub fn round_step(range: F64, max_steps: Int) -> F64 {
  var power = 1.0
  loop {
    for factor in [1.0, 2.0, 5.0] {
      if factor * power * F64(max_steps) >= range { return factor * power }
    }

    power *= 10.0
  }
}

// A panel that has room for `low` to `high`, and ends on whole steps.
pub fn Panel.new(day: Span, top: F64, bottom: F64, low: F64, high: F64, step: F64) -> Panel {
  Panel { day, top, bottom, low: (low / step).floor() * step, high: (high / step).ceil() * step }
}

// The heading of the panel that starts at `top`.
pub fn heading(words: Str, top: F64) -> Html {
  "<text class='heading' x='{left}' y='{top - 12.0}'>{words}</text>"
}

// The panel's heading, and a labeled line at each step.
pub fn Panel.axis(self, name: Str, step: F64) -> Html {
  var svg: Html = "{heading(name, @top)}\n"
  svg.add(hour_lines(@day, @top, @bottom))
  var value = @low
  while value <= @high {
    y = px(@y(value))
    svg.add("<line class='grid' x1='{left}' x2='{right}' y1='{y}' y2='{y}'/>")
    label = "{value}".replace("-", "−")
    svg.add("<text class='tick end' x='{left - 8.0}' y='{px(y + 4.0)}'>{label}</text>\n")
    value += step
  }

  svg
}

// The area between two values, over a span of time.
pub fn Panel.bar(self, class: Str, span: Span, low: F64, high: F64) -> Html {
  box(class, @day, span, @y(high), @y(low))
}

// A bar from zero, with a white outline to part it from the next. That would hide a thin one, which
// gets a plain sliver over it.
pub fn Panel.outlined_bar(self, class: Str, span: Span, value: F64) -> Html {
  var svg = @bar("{class} bar", span, min(value, 0.0), max(value, 0.0))
  zero = @y(0.0)
  if (@y(value) - zero).abs() < sliver_height + 1.0 {
    top = if value > 0.0 { zero - sliver_height } else { zero }
    svg.add(box("{class} sliver", @day, span, top, top + sliver_height))
  }

  svg
}

pub fn box(class: Str, day: Span, span: Span, top: F64, bottom: F64) -> Html {
  (x0, x1) = (px(x(day, span.start)), px(x(day, span.end)))
  (y0, y1) = (px(top), px(bottom))
  "<rect class='{class}' x='{x0}' y='{y0}' width='{px(x1 - x0)}' height='{px(y1 - y0)}'/>\n"
}

// A line that's level over each span, and steps up or down between them.
pub fn Panel.steps(self, class: Str, levels: [(Span, Int)]) -> Html {
  points = levels.map(((span, level)) => {
    y = px(@y(F64(level)))
    "{px(x(@day, span.start))},{y} {px(x(@day, span.end))},{y}"
  })

  "<polyline class='{class}' points='{points.join(" ")}'/>\n"
}

// The minutes that get a label: hours, or parts of hours if the day is short.
fn marked_minutes(day: Span) -> List<Int> {
  step = if day.length() <= 240 { 15 } else if day.length() <= 480 { 30 } else { 60 }
  var minutes = List<Int>()
  for minute in day.start..=day.end {
    if minute % step == 0 { minutes.push(minute) }
  }

  minutes
}

pub fn hour_lines(day: Span, top: F64, bottom: F64) -> Html {
  var svg: Html = ""
  for minute in marked_minutes(day) {
    at = px(x(day, minute))
    svg.add("<line class='grid' x1='{at}' x2='{at}' y1='{top}' y2='{bottom}'/>\n")
  }

  svg
}

pub fn time_labels(day: Span, y: F64) -> Html {
  var svg: Html = ""
  for minute in marked_minutes(day) {
    label = clock.time_text(minute)
    svg.add("<text class='tick middle' x='{px(x(day, minute))}' y='{y}'>{label}</text>\n")
  }

  svg
}

// An entry in a legend holds the class to draw its sample in, and its label.
pub type Key = line(Text, Text) | area(Text, Text)

// A row of keys, at the right of the heading of the panel that starts at `top`.
pub fn legend(top: F64, keys: [Key]) -> Html {
  var svg: Html = "", at = right
  for key in reverse keys {
    (:line(_, label) | :area(_, label)) = key
    at -= 44.0 + 6.0 * F64(label.size)
    sample: Html = match key {
      :line(class, _) => "<path class='{class}' d='M{at},{top - 16.0} h18'/>"
      :area(class, _) => "<path class='{class}' d='M{at},{top - 22.0} h18 v12 h-18 z'/>"
    }

    svg.add("{sample}<text class='note' x='{at + 24.0}' y='{top - 12.0}'>{label}</text>\n")
  }

  svg
}

test "steps are round, and never less than one" {
  expect [0.0, 5.0, 6.0, 11.0, 26.0, 4000.0].map(range => round_step(range, 5))
    == [1.0, 1.0, 2.0, 5.0, 10.0, 1000.0]
}

test "a panel's ends are whole steps" {
  panel = Panel(Span { start: 0, end: 60 }, 100.0, 200.0, -3.0, 12.0, 5.0)
  expect panel.y(-5.0) == 200.0 and panel.y(0.0) == 175.0 and panel.y(15.0) == 100.0
}
