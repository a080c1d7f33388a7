// Draws a day's coverage as SVG.
import markup
import ./clock
import ./coverage { Coverage, Quarter }
import ./erlang { Target }
import ./lanes
import ./outlook { Outlook, OvertimePlan }
import ./plot { Panel, left, right, width }

const style: Html = embed "style.html"

// These styles are written only with the overtime panel, so that a chart with no budget has no
// trace of overtime.
const overtime_style: Html = embed "overtime_style.html"

// The title, the summary and the target.
const header_height = 110.0
const heading_height = 32.0

// A panel's place down the page. Its heading is above `top`, and any time labels or note are
// between `bottom` and `end`, where the next panel begins.
data Band { top: F64, bottom: F64, end: F64 }

fn band_from(start: F64, height: F64, footer: F64) -> Band {
  top = start + heading_height
  Band { top, bottom: top + height, end: top + height + footer }
}

const calls_band = band_from(header_height, height: 60.0, footer: 16.0)
const agents_band = band_from(calls_band.end, height: 280.0, footer: 34.0)
const gap_band = band_from(agents_band.end, height: 130.0, footer: 36.0)

fn suggestions_band(start: F64, count: Int) -> Band {
  band_from(start, height: lanes.height(count), footer: 42.0)
}

pub fn draw(title: Str, target: Target, outlook: Outlook) -> Text {
  coverage = outlook.coverage
  moves_band = suggestions_band(gap_band.end, outlook.moves.size)
  var suggestions = moves_panel(outlook, moves_band), height = moves_band.end
  if outlook.overtime is some(plan) {
    overtime_band = suggestions_band(moves_band.end, plan.requests.size)
    suggestions.add(overtime_panel(coverage, plan, overtime_band))
    height = overtime_band.end
  }

  svg: Html = """
    <svg xmlns="http://www.w3.org/2000/svg" width="{width}" height="{height}" viewBox="0 0 {width} {height}">
    <title>{title}</title>
    {style}<rect class='paper' width='{width}' height='{height}'/>
    <text class='title' x='{left}' y='44' font-size='{plot.fitting_size(title, 24.0)}'>{title}</text>
    <text class='summary' x='{left}' y='72'>{describe_shortages(coverage)}</text>
    <text class='note' x='{left}' y='94'>{describe_target(target)}</text>
    {calls_panel(coverage, calls_band)}
    {agents_panel(outlook, agents_band)}
    {gap_panel(coverage, gap_band)}
    {suggestions}
    {tooltips(coverage, calls_band.top, gap_band.bottom)}</svg>

    """
  svg.xml()
}

fn describe_target(target: Target) -> Text {
  "Agents needed, by Erlang C, to answer {target.percent}% of calls within {target.wait}"
    + " when the average call takes {target.handling}."
}

fn describe_shortages(coverage: Coverage) -> Text {
  quarters = coverage.quarters
  worst = quarters.min_by(quarter => -quarter.shortage())
  if worst is some(quarter) and quarter.shortage() > 0 {
    count = quarters.count(each => each.shortage() > 0)
    return "Short in {count} of {quarters.size.with_noun("quarter hour", "quarter hours")},"
      + " by {missing_hours(coverage)} in all. The worst is {quarter.span},"
      + " with {quarter.present} present and {quarter.need} needed."
  }

  "Every quarter hour has the agents that it needs."
}

fn missing_hours(coverage: Coverage) -> Text {
  minutes = coverage.missing_minutes()
  if minutes == 60 { "1 agent-hour" } else { "{clock.hours_text(minutes)} agent-hours" }
}

fn calls_panel(coverage: Coverage, band: Band) -> Html {
  most = max(coverage.quarters.map(quarter => quarter.calls).max() else 0.0, 1.0)
  step = plot.round_step(most, 3)
  panel = Panel(coverage.day, band.top, band.bottom, 0.0, most, step)

  var svg = panel.axis("Calls expected", step)
  for quarter in coverage.quarters {
    svg.add(panel.bar("calls", quarter.span, 0.0, quarter.calls))
  }

  svg
}

fn agents_panel(outlook: Outlook, band: Band) -> Html {
  day = outlook.coverage.day
  quarters = outlook.coverage.quarters
  with_overtime = changed_by_overtime(outlook)
  counts = (quarters + outlook.after_moves.quarters + with_overtime).map(
    quarter => max(quarter.need, quarter.present)
  )
  most = F64(counts.max() else 0) + 1.0
  step = plot.round_step(most, 10)
  panel = Panel(day, band.top, band.bottom, 0.0, most, step)

  var svg = panel.axis("Agents", step)
  for quarter in quarters {
    (need, present) = (F64(quarter.need), F64(quarter.present))
    if quarter.shortage() > 0 { svg.add(panel.bar("shortage", quarter.span, present, need)) }
    if quarter.surplus() > 0 { svg.add(panel.bar("surplus", quarter.span, need, present)) }
  }

  svg.add(panel.steps("need", quarters.map(quarter => (quarter.span, Int(quarter.need)))))
  svg.add(panel.steps("present", quarters.map(quarter => (quarter.span, Int(quarter.present)))))
  for at, after in outlook.after_moves.quarters {
    if after.present != quarters[at].present {
      svg.add(panel.steps("after", [(after.span, Int(after.present))]))
    }
  }

  for quarter in with_overtime {
    svg.add(panel.steps("overtime", [(quarter.span, Int(quarter.present))]))
  }

  var keys: List<plot.Key> = [
    :line("need", "Needed"),
    :line("present", "Present"),
    :area("shortage", "Shortage"),
    :area("surplus", "Surplus"),
  ]

  if not outlook.moves.is_empty() { keys.push(:line("after", "Present after moves")) }
  if not with_overtime.is_empty() { keys.push(:line("overtime", "Present after overtime")) }
  svg.add(plot.legend(band.top, keys))
  svg.add(plot.time_labels(day, band.bottom + 18.0))
  svg
}

// The quarters in which overtime changes the number present after the moves, with their new
// numbers.
fn changed_by_overtime(outlook: Outlook) -> List<Quarter> {
  plan = outlook.overtime else return []
  var changed = List<Quarter>()
  for at, quarter in plan.after_overtime.quarters {
    if quarter.present != outlook.after_moves.quarters[at].present { changed.push(quarter) }
  }

  changed
}

// The shortages and surpluses on a scale of their own, since in a large center they're too thin to
// read from the panel above.
fn gap_panel(coverage: Coverage, band: Band) -> Html {
  quarters = coverage.quarters
  deepest = F64(quarters.map(quarter => quarter.shortage()).max() else 0)
  highest = F64(quarters.map(quarter => quarter.surplus()).max() else 0)
  label_room = max(deepest + highest, 1.0) * 0.15
  step = plot.round_step(deepest + highest + label_room, 5)
  panel = Panel(coverage.day, band.top, band.bottom, -deepest - label_room, highest, step)

  var svg = panel.axis("Present minus needed", step)
  for quarter in quarters {
    (shortage, surplus) = (F64(quarter.shortage()), F64(quarter.surplus()))
    if shortage > 0.0 {
      svg.add(panel.outlined_bar("shortage", quarter.span, -shortage))
    }

    if surplus > 0.0 {
      svg.add(panel.outlined_bar("surplus", quarter.span, surplus))
    }
  }

  // Each run of short quarters is labeled at its deepest.
  for run in quarters.split_where(quarter => quarter.shortage() == 0) {
    worst = run.min_by(quarter => -quarter.shortage()) else continue
    x = plot.px(plot.middle_x(coverage.day, worst.span))
    y = plot.px(panel.y(F64(-worst.shortage())) + 12.0)
    svg.add("<text class='depth middle' x='{x}' y='{y}'>−{worst.shortage()}</text>\n")
  }

  svg.add(plot.time_labels(coverage.day, band.bottom + 18.0))
  svg
}

fn moves_panel(outlook: Outlook, band: Band) -> Html {
  if outlook.moves.is_empty() {
    return plot.heading("No break moves are suggested", band.top)
  }

  drawn = lanes.of_moves(outlook.coverage, outlook.moves, band.top)
  suggestions_panel("Suggested break moves", "{drawn}\n", describe_moves(outlook), band)
}

fn describe_moves(outlook: Outlook) -> Text {
  "No move creates or deepens a shortage, whichever you take. In all, the shortage falls from"
    + " {missing_hours(outlook.coverage)} to {missing_hours(outlook.after_moves)}."
}

fn overtime_panel(coverage: Coverage, plan: OvertimePlan, band: Band) -> Html {
  drawn = lanes.of_requests(coverage, plan.requests, band.top)
  panel = suggestions_panel("Suggested overtime", drawn, describe_overtime(plan), band)
  "{overtime_style}{panel}\n"
}

fn describe_overtime(plan: OvertimePlan) -> Text {
  if plan.requests.is_empty() { return "No overtime is suggested" }

  minutes = plan.minutes_asked()
  asked = if minutes == 60 { "1 hour" } else { "{clock.hours_text(minutes)} hours" }
  "This asks for {asked} of overtime. With all the suggestions, the shortage left is"
    + " {missing_hours(plan.after_overtime)}."
}

fn suggestions_panel(heading: Str, drawn_lanes: Html, note: Str, band: Band) -> Html {
  """
    {plot.heading(heading, band.top)}
    {drawn_lanes}<text class='note' x='{left}' y='{band.bottom + 20.0}'>{note}</text>
    """
}

// A clear column over each quarter, which gives its numbers when it's pointed at.
fn tooltips(coverage: Coverage, top: F64, bottom: F64) -> Html {
  var svg: Html = ""
  for quarter in coverage.quarters {
    column = plot.box("column", coverage.day, quarter.span, top, bottom)
    svg.add("<g><title>{describe_quarter(quarter)}</title>{column}</g>")
  }

  svg
}

fn describe_quarter(quarter: Quarter) -> Text {
  "{quarter.span}: calls {quarter.calls}, needed {quarter.need}, present {quarter.present}"
}
