// Draws one viewer's card: a heading, the rooms in their rows, and the findings in words.
import markup
import ./layout { Grid, Layout }
import ./lettering
import ./loops
import ./plan { RoomId }
import ./report { Finding }
import ./shapes { Badge, Ring }
import ./survey { Survey }

const least_width = 460
const margin = 24
const gutter = 64  // holds the rows' numbers
const heading_height = 56
const usual_indent = 188  // clears every label but "Home behind private space"
const wide_indent = 226   // clears that one too

// `contents` has its top left corner at 0, 0.
pub data Panel { width: Int, height: Int, contents: Html }

// `row_count` may be more than this panel needs, so that it lines up with the one beside it.
pub fn Panel.new(survey: Survey, grid: Grid, row_count: Size) -> Panel {
  placed = Layout(survey, grid)
  findings = report.findings(survey)
  words_width = indent_of(findings) + widest_word(findings)
  width = max(least_width, max(gutter + placed.width, words_width) + margin)
  bottom = heading_height + row_count * grid.row_pitch()
  start_y = bottom - grid.row_pitch() / 2

  var contents = shapes.text("heading", margin, 36, survey.access.viewer.title)
  contents.add(shapes.moved(0, start_y, row_bands(grid, row_count, width)))
  contents.add(
    shapes.moved((gutter + width - margin - placed.width) / 2, start_y, graph(survey, placed))
  )

  // The dotted line goes over the rings, so that it can be followed across them.
  if survey.depth_limit < row_count - 1 {
    y = start_y - survey.depth_limit * grid.row_pitch() - grid.row_pitch() / 2
    contents.add("<path class='depth-limit' d='M1 {y}H{width - 1}'/>\n")
  }

  var panel = Panel { width, height: bottom + margin, contents }
  panel.add_findings(findings)
  panel
}

// Returns where the findings' words begin. One label is much longer than the rest, and only a panel
// that has it gives up the space.
fn indent_of(findings: [Finding]) -> Int {
  if findings.any(finding => finding.topic == :home_behind) { wide_indent } else { usual_indent }
}

// A word isn't broken, so the panel has to be wide enough for each.
fn widest_word(findings: [Finding]) -> Int {
  var widest = 0
  for finding in findings {
    for word in finding.text.words() {
      widest = max(widest, lettering.width(word, layout.font_size))
    }
  }

  widest
}

// Lists the findings at the foot of the panel, each beside the mark that it has in the drawing.
fn Panel.add_findings(edit self, findings: [Finding]) {
  indent = indent_of(findings)
  for finding in findings {
    (x, y) = (margin + 9, @height + 4)
    match finding.topic {
      :passage => @contents.add(shapes.badge(:passage, x, y))
      :behind_private | :home_behind => @contents.add(shapes.badge(:behind_private, x, y))
      :buried => @contents.add(shapes.badge(:buried, x, y))
      :circular_walk(kind) => @contents.add(shapes.small_ring(kind, x, y))
      :out_of_reach => @contents.add(shapes.badge(:out_of_reach, x, y))
      :closed_service | :best_connected | :alike => {}
    }

    @contents.add(shapes.text("label", x + 18, y + 4, report.label(finding.topic)))
    for line in lettering.wrap(finding.text, layout.font_size, @width - indent - margin) {
      @contents.add(shapes.text("finding", indent, @height + 8, line))
      @height += 16
    }

    @height += 7
  }

  @height += 6
}

fn row_bands(grid: Grid, row_count: Size, width: Int) -> Html {
  var bands: Html = ""
  for depth in 0..row_count {
    y = -depth * grid.row_pitch()
    if depth % 2 == 0 {
      bands.add(
        "<rect class='band' x='1' y='{y - grid.row_pitch() / 2}' width='{width - 2}' height='{grid.row_pitch()}'/>\n"
      )
    }

    unit = match depth {
      0 => "start"
      1 => "door"
      else => "doors"
    }

    bands.add(shapes.text("heading quiet centered", gutter / 2, y, "{depth}"))
    bands.add(shapes.text("quiet centered", gutter / 2, y + 14, unit))
  }

  bands
}

fn graph(survey: Survey, placed: Layout) -> Html {
  proved require placed.is_for(survey)

  // Each line that's drawn joins the rooms of a door that the viewer may use.
  claim before shapes.door(line, is_dashed) {
    any door in survey.access.plan.doors {
      (survey.access.viewer == :staff or not door.is_staff_only)
        and is_dashed == door.is_staff_only
        and placed.can_join(door.one, door.other)
        and layout.touches(line.from, placed.boxes[door.one], placed.grid.half_height)
        and layout.touches(line.to, placed.boxes[door.other], placed.grid.half_height)
    }
  }

  // No door's line that's drawn runs through a box.
  claim before shapes.door(line, _) {
    every _, box in placed.boxes { layout.misses(line, box, placed.grid.half_height) }
  }

  // Each box that's drawn is a room's own, with that room's privacy and shade.
  claim before shapes.room(drawn, half_height, privacy, shade) {
    half_height == placed.grid.half_height and any room, box in placed.boxes {
      drawn == box
        and privacy == survey.access.plan.rooms[room].privacy
        and shade == survey.connection.shade(room)
    }
  }

  // Where two rings share a door, the kind that's listed first goes on top.
  var rings = List<Ring>()
  for found in reverse survey.loops {
    proof layout.a_walk_can_be_drawn(survey, placed, found.rooms, found.rooms.size)
    proof layout.a_door_can_be_drawn(
      survey,
      placed,
      found.rooms[found.rooms.size - 1],
      found.rooms[0],
    )
    lines = loops.doors_along(found.rooms)
      .map(((from, to)) => placed.line(survey.stand_in(from), survey.stand_in(to)))
    rings.push(Ring { lines, kind: found.kind })
  }

  var marks = shapes.rings(rings)
  for door in survey.doors() {
    proof layout.a_door_can_be_drawn(survey, placed, door.one, door.other)
    marks.add(shapes.door(placed.line(door.one, door.other), door.is_staff_only))
  }

  for room, box in placed.boxes {
    privacy = survey.access.plan.rooms[room].privacy
    marks.add(shapes.room(box, placed.grid.half_height, privacy, survey.connection.shade(room)))
  }

  marks.add(flags(survey, placed))
  marks
}

spec fn has_fault(survey: Survey, room: RoomId, badge: Badge) -> Bool {
  match badge {
    :passage => survey.passages.any(passage => passage.room == room)
    :behind_private => survey.behind_private.has(room) or survey.homes_behind_private.has(room)
    :buried => survey.is_buried(room)
    :out_of_reach => false
  }
}

fn flags(survey: Survey, placed: Layout) -> Html {
  // Each badge that's drawn is on the top edge of a room that has that fault.
  claim before shapes.badge(badge, x, y) {
    any room, box in placed.boxes {
      has_fault(survey, room, badge)
        and (x - box.center.x).abs() <= box.half_width
        and (y - (box.center.y - placed.grid.half_height)).abs() <= 1
    }
  }

  var marks: Html = ""
  for passage in survey.passages {
    marks.add(shapes.halo(placed.boxes[passage.room], placed.grid.half_height))
    marks.add(corner_badge(placed, passage.room, :passage, :left))
  }

  for room in survey.behind_private {
    marks.add(corner_badge(placed, room, :behind_private, :left))
  }

  for home in survey.homes_behind_private {
    if survey.is_shown(home) {
      marks.add(corner_badge(placed, home, :behind_private, :right))
    }
  }

  for room in survey.buried() { marks.add(corner_badge(placed, room, :buried, :right)) }
  marks
}

// A shared room can be both behind private space and buried, and a home's first room can be both a
// passage and behind private space. So the badges in each pair take different corners.
table Corner | side: Int {
  left       | -1
  right      | 1
}

fn corner_badge(placed: Layout, room: RoomId, badge: Badge, corner: Corner) -> Html {
  box = placed.boxes[room]
  shapes.badge(
    badge,
    box.center.x + corner.side * (box.half_width - 4),
    box.center.y - placed.grid.half_height - 1,
  )
}
