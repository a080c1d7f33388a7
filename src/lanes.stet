// Draws each suggestion in a lane of its own. A move is an arrow from the break's old place to its
// new, and a request for overtime is a bar that joins its shift.
import markup
import ./captions { Caption }
import ./clock { Span }
import ./coverage { Coverage }
import ./moves { Move }
import ./overtime { Request }
import ./plot { left, px, right }
import ./roster { Shift }

const lane_height = 46.0

const arrowhead: Html = """
  <marker id='arrowhead' viewBox='0 0 10 10' refX='8' refY='5' markerWidth='5' markerHeight='5' orient='auto'><path class='new' d='M0,0 L10,5 L0,10 z'/></marker>
  """

pub fn height(count: Int) -> F64 { F64(count) * lane_height }

// One suggestion. Its `bars` are drawn in order, over the time that it has to fit in.
data Lane { allowed: Bar, bars: List<Bar>, arrow: Arrow? = none, caption: Caption }

data Bar { class: Text, span: Span }
data Arrow { from: Span, to: Span }

pub fn of_moves(coverage: Coverage, suggested: [Move], top: F64) -> Html {
  keys: List<plot.Key> = [
    :area("window", "Allowed window"),
    :area("old", "Rostered"),
    :area("new", "Suggested"),
  ]

  lanes = suggested.map(move => move_lane(coverage.shifts, move))
  "{arrowhead}{draw(coverage.day, keys, lanes, top)}"
}

fn move_lane(shifts: [Shift], move: Move) -> Lane {
  pause = shifts[move.shift].breaks[move.pause]
  Lane {
    allowed: Bar { class: "window", span: pause.window },
    bars: [Bar { class: "new", span: move.to }, Bar { class: "old", span: pause.span }],
    arrow: Arrow { from: pause.span, to: move.to },
    caption: captions.of_move(shifts, move),
  }
}

pub fn of_requests(coverage: Coverage, requests: [Request], top: F64) -> Html {
  keys: List<plot.Key> = [
    :area("available", "Available hours"),
    :area("shift", "Shift"),
    :area("added", "Overtime"),
  ]

  draw(coverage.day, keys, requests.map(request => request_lane(coverage.shifts, request)), top)
}

fn request_lane(shifts: [Shift], request: Request) -> Lane {
  shift = shifts[request.shift]
  Lane {
    allowed: Bar { class: "available", span: shift.available },
    bars: [Bar { class: "shift", span: shift.span }, Bar { class: "added", span: request.span }],
    caption: captions.of_request(shifts, request),
  }
}

// No lanes have no grid or legend either.
fn draw(day: Span, keys: [plot.Key], lanes: [Lane], top: F64) -> Html {
  if lanes.is_empty() { return "" }

  var svg = plot.hour_lines(day, top, top + height(lanes.size))
  svg.add(plot.legend(top, keys))
  for at, lane in lanes { svg.add(lane.draw(day, top + height(at))) }
  svg
}

fn Lane.draw(self, day: Span, top: F64) -> Html {
  (bar_top, bar_bottom) = (top + 24.0, top + 38.0)
  var svg: Html = ""
  for bar in [@allowed] + @bars {
    // A shift may end just as the day begins.
    if not bar.span.overlaps(day) { continue }
    svg.add(plot.box(bar.class, day, visible_part(bar.span, day), bar_top, bar_bottom))
  }

  // A caption that goes above the bars has to clear any arrow too.
  var upper_baseline = bar_top - 5.0
  if @arrow is some(arrow) {
    svg.add(arrow.draw(day, bar_top - 1.0))
    upper_baseline = bar_top - 17.0
  }

  allowed = visible_part(@allowed.span, day)
  svg.add(draw_caption(@caption, day, allowed, bar_bottom - 2.0, upper_baseline))
  svg
}

// The span has to overlap the day, but it may stick out.
fn visible_part(span: Span, day: Span) -> Span {
  Span { start: max(span.start, day.start), end: min(span.end, day.end) }
}

fn Arrow.draw(self, day: Span, y: F64) -> Html {
  from = plot.middle_x(day, visible_part(@from, day))
  to = plot.middle_x(day, @to)

  // A move of a few pixels is stretched, so that its direction can be seen.
  stretch = max(14.0 - (to - from).abs(), 0.0) / 2.0 * if to > from { 1.0 } else { -1.0 }
  (tail, tip) = (px(from - stretch), px(to + stretch))
  bend = px((tail + tip) / 2.0)
  "<path class='arrow' d='M{tail},{y} Q{bend},{y - 26.0} {tip},{y}'/>\n"
}

// The caption goes beside the allowed time if there's room, and otherwise above it.
fn draw_caption(
  words: Caption,
  day: Span,
  allowed: Span,
  baseline: F64,
  upper_baseline: F64,
) -> Html {
  name = captions.for_chart(words.name)
  details = ", {captions.for_chart(words.label)}: {words.times}"
  size = plot.fitting_size(name + details, 13.0)
  width = size * plot.ems(name + details)
  (before, after) = (px(plot.x(day, allowed.start) - 10.0), px(plot.x(day, allowed.end) + 10.0))
  (class, x, y) = if after + width <= right {
    ("caption", after, baseline)
  } else if before - width >= left {
    ("caption end", before, baseline)
  } else {
    ("caption", left, upper_baseline)
  }

  "<text class='{class}' x='{x}' y='{y}' font-size='{size}'><tspan class='name'>{name}</tspan>{details}</text>\n"
}
