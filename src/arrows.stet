// Draws each suggestion in a lane of its own. A move is an arrow from the break's old place to its
// new, and a request for overtime is a bar that joins its shift.
import markup
import ./captions { Caption }
import ./clock { Span }
import ./coverage { Coverage }
import ./moves { Move }
import ./overtime { Request }
import ./plot { left, px, right }

pub const lane_height = 46

const arrowhead: Html = """
  <marker id='arrowhead' viewBox='0 0 10 10' refX='8' refY='5' markerWidth='5' markerHeight='5' orient='auto'><path class='new' d='M0,0 L10,5 L0,10 z'/></marker>
  """

pub fn lanes(coverage: Coverage, suggested: [Move], top: F64) -> Html {
  var svg = arrowhead
  svg.add(plot.hour_lines(coverage.day, top, top + F64(suggested.size * lane_height)))
  svg.add(plot.legend(top, [
    :area("window", "Allowed window"),
    :area("old", "Rostered"),
    :area("new", "Suggested"),
  ]))

  for at, move in suggested { svg.add(lane(coverage, move, top + F64(at * lane_height))) }
  svg
}

fn lane(coverage: Coverage, move: Move, top: F64) -> Html {
  day = coverage.day
  pause = coverage.shifts[move.shift].breaks[move.pause]
  (bar_top, bar_bottom) = (top + 24.0, top + 38.0)

  window = visible_part(pause.window, day)
  from = visible_part(pause.span, day)
  var svg = plot.box("window", day, window, bar_top, bar_bottom)
  svg.add(plot.box("new", day, move.to, bar_top, bar_bottom))
  svg.add(plot.box("old", day, from, bar_top, bar_bottom))
  svg.add(arrow(plot.middle_x(day, from), plot.middle_x(day, move.to), bar_top - 1.0))
  svg.add(
    caption(captions.of_move(coverage.shifts, move), day, window, bar_bottom - 2.0, bar_top - 17.0)
  )
  svg
}

pub fn request_lanes(coverage: Coverage, requests: [Request], top: F64) -> Html {
  var svg = plot.hour_lines(coverage.day, top, top + F64(requests.size * lane_height))
  svg.add(plot.legend(top, [
    :area("available", "Available hours"),
    :area("shift", "Shift"),
    :area("added", "Overtime"),
  ]))

  for at, request in requests {
    svg.add(request_lane(coverage, request, top + F64(at * lane_height)))
  }

  svg
}

fn request_lane(coverage: Coverage, request: Request, top: F64) -> Html {
  day = coverage.day
  shift = coverage.shifts[request.shift]
  (bar_top, bar_bottom) = (top + 24.0, top + 38.0)

  available = visible_part(shift.available, day)
  var svg = plot.box("available", day, available, bar_top, bar_bottom)

  // A shift may end just as the day begins.
  if shift.span.overlaps(day) {
    svg.add(plot.box("shift", day, visible_part(shift.span, day), bar_top, bar_bottom))
  }

  svg.add(plot.box("added", day, request.span, bar_top, bar_bottom))
  svg.add(
    caption(
      captions.of_request(coverage.shifts, request),
      day,
      available,
      bar_bottom - 2.0,
      bar_top - 5.0,
    )
  )
  svg
}

// The span has to overlap the day, as a break that's worth moving does, but it may stick out.
fn visible_part(span: Span, day: Span) -> Span {
  Span { start: max(span.start, day.start), end: min(span.end, day.end) }
}

fn arrow(from: F64, to: F64, y: F64) -> Html {
  // A move of a few pixels is stretched, so that its direction can be seen.
  stretch = max(14.0 - (to - from).abs(), 0.0) / 2.0 * if to > from { 1.0 } else { -1.0 }
  (tail, tip) = (px(from - stretch), px(to + stretch))
  bend = px((tail + tip) / 2.0)
  "<path class='arrow' d='M{tail},{y} Q{bend},{y - 26.0} {tip},{y}'/>\n"
}

// The caption goes beside the window if there's room, and otherwise above it.
fn caption(words: Caption, day: Span, window: Span, baseline: F64, upper_baseline: F64) -> Html {
  name = captions.for_chart(words.name)
  details = ", {captions.for_chart(words.label)}: {words.times}"
  size = plot.fitting_size(name + details, 13.0)
  width = size * plot.ems(name + details)
  (before, after) = (px(plot.x(day, window.start) - 10.0), px(plot.x(day, window.end) + 10.0))
  (class, x, y) = if after + width <= right {
    ("caption", after, baseline)
  } else if before - width >= left {
    ("caption end", before, baseline)
  } else {
    ("caption", left, upper_baseline)
  }

  "<text class='{class}' x='{x}' y='{y}' font-size='{size}'><tspan class='name'>{name}</tspan>{details}</text>\n"
}
