// Draws a day's coverage as SVG.
import markup
import ./coverage { Coverage }
import ./erlang { Target }
import ./plot { Panel, left, right, width }

const style: Html = embed "style.html"

pub fn draw(title: Str, target: Target, coverage: Coverage) -> Text {
  height = 470
  svg: Html = """
    <svg xmlns="http://www.w3.org/2000/svg" width="{width}" height="{height}" viewBox="0 0 {width} {height}">
    <title>{title}</title>
    {style}<rect class='paper' width='{width}' height='{height}'/>
    <text class='title' x='{left}' y='44'>{title}</text>
    <text class='note' x='{left}' y='68'>{describe_target(target)}</text>
    {agents_panel(coverage, 130.0, 430.0)}</svg>

    """
  svg.xml()
}

fn describe_target(target: Target) -> Text {
  "Agents needed, by Erlang C, to answer {target.percent}% of calls within {target.wait}"
    + " when the average call takes {target.handling}."
}

fn agents_panel(coverage: Coverage, top: F64, bottom: F64) -> Html {
  quarters = coverage.quarters
  most = F64(quarters.map(quarter => max(quarter.need, quarter.present)).max() else 0) + 1.0
  step = plot.round_step(most, 8)
  panel = Panel(coverage.day, top, bottom, 0.0, most, step)

  var svg = panel.axis("Agents", step)
  for quarter in quarters {
    (need, present) = (F64(quarter.need), F64(quarter.present))
    if quarter.shortage() > 0 { svg.add(panel.bar("shortage", quarter.span, present, need)) }
    if quarter.surplus() > 0 { svg.add(panel.bar("surplus", quarter.span, need, present)) }
  }

  svg.add(panel.steps("need", quarters.map(quarter => (quarter.span, Int(quarter.need)))))
  svg.add(panel.steps("present", quarters.map(quarter => (quarter.span, Int(quarter.present)))))
  svg.add(plot.time_labels(coverage.day, bottom + 18.0))
  svg
}
