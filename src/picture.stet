// Puts the panels side by side in one SVG.
import markup
import ./layout { Grid }
import ./legend
import ./lettering
import ./panel { Panel }
import ./plan { Plan }
import ./shapes
import ./survey { Survey, are_side_by_side }

const style: Html = embed "style.html"
const margin = 24
const title_height = 88

pub fn svg(plan: Plan, surveys: [Survey]) -> Text {
  require not surveys.is_empty()
  proved require are_side_by_side(plan, surveys)
  claim before Panel.new(survey, _, _) { survey == surveys[Panel.new.calls.size] }

  longest_row =
    surveys.flat_map(survey => survey.rows().map(row => row.size)).max() else panic("there's a row")
  grid = Grid(surveys[0], longest_row)
  row_count = surveys.map(survey => survey.rows().size).max() else panic("there's a survey")
  panels = surveys.map(survey => Panel(survey, grid, row_count))
  card_height = panels.map(each => each.height).max() else panic("there's a panel")

  subtitle = "Rooms ranked by the fewest doors from {surveys[0].name(surveys[0].start)}"
  var body = shapes.text("title", margin, 46, plan.title), x = margin
  body.add(shapes.text("quiet", margin, 68, subtitle))
  for each in panels {
    card: Html =
      "<rect class='card' width='{each.width}' height='{card_height}' rx='10'/>\n{each.contents}"
    body.add(shapes.moved(x, title_height, card))
    x += each.width + margin
  }

  // The title is bold, and so a little wider than its size says.
  width = max(x, 2 * margin + max(lettering.width(plan.title, 30), lettering.width(subtitle, 12)))
  var height = title_height + card_height + margin / 2
  extras = legend.Extras {
    has_bar_on_home: surveys.any(survey => not survey.homes_behind_private.is_empty()),
    has_count: surveys.any(survey => not survey.alike_homes().is_empty()),
  }

  for line in legend.lines(width - 2 * margin, surveys[0].depth_limit, extras) {
    body.add(shapes.moved(margin, height + legend.line_height / 2, line))
    height += legend.line_height
  }

  height += margin / 2
  document: Html = """
    <svg xmlns="http://www.w3.org/2000/svg" width="{width}" height="{height}" viewBox="0 0 {width} {height}">
    <title>{plan.title}</title>
    {style}<rect class="paper" width="{width}" height="{height}"/>
    {body}</svg>

    """
  document.xml()
}
