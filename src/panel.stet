// Draws one viewer's card: a heading, and the rooms in their rows.
import markup
import ./layout { Grid, Layout }
import ./shapes
import ./survey { Survey }

const least_width = 460
const margin = 24
const gutter = 64  // holds the rows' numbers
const heading_height = 56

// `contents` has its top left corner at 0, 0.
pub data Panel { width: Int, height: Int, contents: Html }

// `row_count` may be more than this panel needs, so that it lines up with the one beside it.
pub fn Panel.new(survey: Survey, grid: Grid, row_count: Size) -> Panel {
  placed = Layout(survey, grid)
  width = max(least_width, gutter + placed.width + margin)
  bottom = heading_height + row_count * grid.row_pitch
  start_y = bottom - grid.row_pitch / 2

  var contents = shapes.text("heading", margin, 36, survey.access.viewer.title)
  contents.add(shapes.moved(0, start_y, row_bands(grid, row_count, width)))
  contents.add(
    shapes.moved((gutter + width - margin - placed.width) / 2, start_y, graph(survey, placed))
  )
  Panel { width, height: bottom + margin, contents }
}

fn row_bands(grid: Grid, row_count: Size, width: Int) -> Html {
  var bands: Html = ""
  for depth in 0..row_count {
    y = -depth * grid.row_pitch
    if depth % 2 == 0 {
      bands.add(
        "<rect class='band' x='1' y='{y - grid.row_pitch / 2}' width='{width - 2}' height='{grid.row_pitch}'/>\n"
      )
    }

    unit = match depth {
      0 => "start"
      1 => "door"
      else => "doors"
    }

    bands.add(shapes.text("heading quiet centered", gutter / 2, y, "{depth}"))
    bands.add(shapes.text("quiet centered", gutter / 2, y + 14, unit))
  }

  bands
}

fn graph(survey: Survey, placed: Layout) -> Html {
  var marks: Html = ""
  for door in survey.doors() {
    marks.add(shapes.door(placed.line(door.one, door.other), door.is_staff_only))
  }

  for room, box in placed.boxes {
    privacy = survey.access.plan.rooms[room].privacy
    marks.add(shapes.room(box, placed.grid.half_height, privacy, survey.connection.shade(room)))
  }

  marks
}
