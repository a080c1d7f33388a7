// Draws a day's coverage as SVG.
import markup
import ./lanes
import ./clock
import ./coverage { Coverage, Quarter }
import ./erlang { Target }
import ./outlook { Outlook, OvertimePlan }
import ./plot { Panel, left, right, width }

const style: Html = embed "style.html"
const overtime_style: Html = embed "overtime_style.html"

pub fn draw(title: Str, target: Target, outlook: Outlook) -> Text {
  coverage = outlook.coverage
  var height = 836.0 + lanes.height(outlook.moves.size)
  var suggestions = moves_panel(outlook, 794.0)
  if outlook.overtime is some(plan) {
    suggestions.add(overtime_style)
    suggestions.add(overtime_panel(outlook, plan, height + 32.0))
    height += 74.0 + lanes.height(plan.requests.size)
  }

  svg: Html = """
    <svg xmlns="http://www.w3.org/2000/svg" width="{width}" height="{height}" viewBox="0 0 {width} {height}">
    <title>{title}</title>
    {style}<rect class='paper' width='{width}' height='{height}'/>
    <text class='title' x='{left}' y='44' font-size='{plot.fitting_size(title, 24.0)}'>{title}</text>
    <text class='summary' x='{left}' y='72'>{describe_shortages(coverage)}</text>
    <text class='note' x='{left}' y='94'>{describe_target(target)}</text>
    {calls_panel(coverage, 142.0, 202.0)}
    {agents_panel(outlook, 250.0, 530.0)}
    {gap_panel(coverage, 596.0, 726.0)}
    {suggestions}
    {tooltips(coverage, 142.0, 726.0)}</svg>

    """
  svg.xml()
}

fn describe_target(target: Target) -> Text {
  "Agents needed, by Erlang C, to answer {target.percent}% of calls within {target.wait}"
    + " when the average call takes {target.handling}."
}

fn describe_shortages(coverage: Coverage) -> Text {
  quarters = coverage.quarters
  worst = quarters.min_by(quarter => -quarter.shortage())
  if worst is some(quarter) and quarter.shortage() > 0 {
    count = quarters.count(each => each.shortage() > 0)
    return "Short in {count} of {quarters.size.with_noun("quarter hour", "quarter hours")},"
      + " by {missing_hours(coverage)} in all. The worst is {quarter.span},"
      + " with {quarter.present} present and {quarter.need} needed."
  }

  "Every quarter hour has the agents that it needs."
}

fn missing_hours(coverage: Coverage) -> Text {
  minutes = coverage.missing_minutes()
  if minutes == 60 { "1 agent-hour" } else { "{clock.hours_text(minutes)} agent-hours" }
}

fn calls_panel(coverage: Coverage, top: F64, bottom: F64) -> Html {
  most = max(coverage.quarters.map(quarter => quarter.calls).max() else 0.0, 1.0)
  step = plot.round_step(most, 3)
  panel = Panel(coverage.day, top, bottom, 0.0, most, step)

  var svg = panel.axis("Calls expected", step)
  for quarter in coverage.quarters {
    svg.add(panel.bar("calls", quarter.span, 0.0, quarter.calls))
  }

  svg
}

fn agents_panel(outlook: Outlook, top: F64, bottom: F64) -> Html {
  day = outlook.coverage.day
  quarters = outlook.coverage.quarters
  with_overtime = changed_by_overtime(outlook)
  counts = (quarters + outlook.after_moves.quarters + with_overtime).map(
    quarter => max(quarter.need, quarter.present)
  )
  most = F64(counts.max() else 0) + 1.0
  step = plot.round_step(most, 10)
  panel = Panel(day, top, bottom, 0.0, most, step)

  var svg = panel.axis("Agents", step)
  for quarter in quarters {
    (need, present) = (F64(quarter.need), F64(quarter.present))
    if quarter.shortage() > 0 { svg.add(panel.bar("shortage", quarter.span, present, need)) }
    if quarter.surplus() > 0 { svg.add(panel.bar("surplus", quarter.span, need, present)) }
  }

  svg.add(panel.steps("need", quarters.map(quarter => (quarter.span, Int(quarter.need)))))
  svg.add(panel.steps("present", quarters.map(quarter => (quarter.span, Int(quarter.present)))))
  for at, after in outlook.after_moves.quarters {
    if after.present != quarters[at].present {
      svg.add(panel.steps("after", [(after.span, Int(after.present))]))
    }
  }

  for quarter in with_overtime {
    svg.add(panel.steps("overtime", [(quarter.span, Int(quarter.present))]))
  }

  var keys: List<plot.Key> = [
    :line("need", "Needed"),
    :line("present", "Present"),
    :area("shortage", "Shortage"),
    :area("surplus", "Surplus"),
  ]

  if not outlook.moves.is_empty() { keys.push(:line("after", "Present after moves")) }
  if not with_overtime.is_empty() { keys.push(:line("overtime", "Present after overtime")) }
  svg.add(plot.legend(top, keys))
  svg.add(plot.time_labels(day, bottom + 18.0))
  svg
}

// The quarters in which overtime changes the number present after the moves, with their new
// numbers.
fn changed_by_overtime(outlook: Outlook) -> List<Quarter> {
  plan = outlook.overtime else return []
  var changed = List<Quarter>()
  for at, quarter in plan.after_overtime.quarters {
    if quarter.present != outlook.after_moves.quarters[at].present { changed.push(quarter) }
  }

  changed
}

// The shortages and surpluses on a scale of their own, since in a large center they're too thin to
// read from the panel above.
fn gap_panel(coverage: Coverage, top: F64, bottom: F64) -> Html {
  quarters = coverage.quarters
  deepest = F64(quarters.map(quarter => quarter.shortage()).max() else 0)
  highest = F64(quarters.map(quarter => quarter.surplus()).max() else 0)
  label_room = max(deepest + highest, 1.0) * 0.15
  step = plot.round_step(deepest + highest + label_room, 5)
  panel = Panel(coverage.day, top, bottom, -deepest - label_room, highest, step)

  var svg = panel.axis("Present minus needed", step)
  for quarter in quarters {
    (shortage, surplus) = (F64(quarter.shortage()), F64(quarter.surplus()))
    if shortage > 0.0 {
      svg.add(panel.outlined_bar("shortage", quarter.span, -shortage))
    }

    if surplus > 0.0 {
      svg.add(panel.outlined_bar("surplus", quarter.span, surplus))
    }
  }

  // Each run of short quarters is labeled at its deepest.
  for run in quarters.split_where(quarter => quarter.shortage() == 0) {
    worst = run.min_by(quarter => -quarter.shortage()) else continue
    x = plot.px(plot.middle_x(coverage.day, worst.span))
    y = plot.px(panel.y(F64(-worst.shortage())) + 12.0)
    svg.add("<text class='depth middle' x='{x}' y='{y}'>−{worst.shortage()}</text>\n")
  }

  svg.add(plot.time_labels(coverage.day, bottom + 18.0))
  svg
}

fn moves_panel(outlook: Outlook, top: F64) -> Html {
  if outlook.moves.is_empty() {
    return "<text class='heading' x='{left}' y='{top - 12.0}'>No break moves are suggested</text>"
  }

  note =
    "No move creates or deepens a shortage, whichever you take. In all, the shortage falls from"
      + " {missing_hours(outlook.coverage)} to {missing_hours(outlook.after_moves)}."
  note_y = top + lanes.height(outlook.moves.size) + 20.0
  """
    <text class='heading' x='{left}' y='{top - 12.0}'>Suggested break moves</text>
    {lanes.of_moves(outlook.coverage, outlook.moves, top)}
    <text class='note' x='{left}' y='{note_y}'>{note}</text>
    """
}

fn overtime_panel(outlook: Outlook, plan: OvertimePlan, top: F64) -> Html {
  var svg: Html = "<text class='heading' x='{left}' y='{top - 12.0}'>Suggested overtime</text>\n"
  var note = "No overtime is suggested"
  if not plan.requests.is_empty() {
    svg.add(lanes.of_requests(outlook.coverage, plan.requests, top))
    minutes = plan.minutes_asked()
    asked = if minutes == 60 { "1 hour" } else { "{clock.hours_text(minutes)} hours" }
    note = "This asks for {asked} of overtime. With all the suggestions, the shortage left is {missing_hours(plan.after_overtime)}."
  }

  note_y = top + lanes.height(plan.requests.size) + 20.0
  svg.add("<text class='note' x='{left}' y='{note_y}'>{note}</text>\n")
  svg
}

// A clear column over each quarter, which gives its numbers when it's pointed at.
fn tooltips(coverage: Coverage, top: F64, bottom: F64) -> Html {
  var svg: Html = ""
  for quarter in coverage.quarters {
    column = plot.box("column", coverage.day, quarter.span, top, bottom)
    svg.add("<g><title>{describe_quarter(quarter)}</title>{column}</g>")
  }

  svg
}

fn describe_quarter(quarter: Quarter) -> Text {
  "{quarter.span}: calls {quarter.calls}, needed {quarter.need}, present {quarter.present}"
}
