// Gives each room a box and each door a line. x runs right from 0. y runs down, as in SVG, and is 0
// in the middle of the start's row.
import ./lettering
import ./ordering
import ./plan { Plan, RoomId }
import ./survey { Survey }

pub const font_size = 12
pub const line_height = 14
const wrap_width = 66
const padding = 11
const space_between = 12
const space_for_door = 34
const settling_rounds = 60

pub data Point { x: Int, y: Int }
pub data RoomBox { center: Point, half_width: Int, label: List<Text> }

// A cubic Bézier curve.
pub data Line { from: Point, from_handle: Point, to_handle: Point, to: Point }

// The heights that a picture's panels share, so that their rows line up.
pub data Grid { half_height: Int, space_between_rows: Int }

// `longest_row` counts rooms. Long rows get more space between them, or their doors would fan out
// too flat to tell apart.
pub fn Grid.new(plan: Plan, longest_row: Size) -> Grid {
  lines = plan.rooms.map(room => label(room.name).size).max() else panic("a plan has rooms")
  Grid {
    half_height: lines * line_height / 2 + 7,
    space_between_rows: (4 * longest_row).clamp(54, 240),
  }
}

pub fn Grid.row_pitch(self) -> Int { 2 * @half_height + @space_between_rows }

pub data Layout { grid: Grid, width: Int, rows: List<List<RoomId>>, boxes: Map<RoomId, RoomBox> }

// Whether each box is as many rows above the start as its room is doors deep.
pub spec fn are_in_their_rows(survey: Survey, grid: Grid, boxes: Map<RoomId, RoomBox>) -> Bool {
  every room, box in boxes {
    room < survey.depths.size
      and survey.depths[room] is some(depth)
      and box.center.y == -depth * grid.row_pitch()
  }
}

pub fn Layout.new(survey: Survey, grid: Grid) -> Layout {
  claim result.grid == grid

  claim are_in_their_rows(survey, grid, result.boxes)
  claim every room, depth in survey.depths {
    if depth is not none { result.boxes.has(room) }
  }

  rows = ordering.ordered_rows(survey)
  labels = survey.access.plan.rooms.map(room => label(room.name))
  half_widths = labels.map(lines => half_width(lines))
  centers = settled_centers(survey, rows, half_widths)

  placed = rows.join([])
  left =
    placed.map(room => centers[room] - half_widths[room]).min() else panic("the start is placed")
  right =
    placed.map(room => centers[room] + half_widths[room]).max() else panic("the start is placed")
  var boxes = Map<RoomId, RoomBox>()
  for depth, row in rows {
    invariant are_in_their_rows(survey, grid, boxes)
    invariant every lower in 0..depth {
      every room in rows[lower] { boxes.has(room) }
    }

    for at, room in row {
      invariant are_in_their_rows(survey, grid, boxes)
      invariant every lower in 0..depth {
        every done in rows[lower] { boxes.has(done) }
      }

      invariant every done in 0..at { boxes.has(row[done]) }

      center = Point { x: centers[room] - left, y: -depth * grid.row_pitch() }
      boxes[room] = RoomBox { center, half_width: half_widths[room], label: labels[room] }
    }
  }

  Layout { grid, width: right - left, rows, boxes }
}

// Returns the line for a door. It stays in the space between two rows, or between two boxes that
// are side by side, so it can't run through a room.
pub fn Layout.line(self, from: RoomId, to: RoomId) -> Line {
  (a, b) = (@boxes[from].center, @boxes[to].center)
  if a.y != b.y {
    toward = (b.y - a.y).sign()
    return upright_line(a, toward, b, -toward, @grid.half_height, @grid.space_between_rows * 2 / 5)
  }

  row = @rows[-a.y / @grid.row_pitch()]
  if row.any(room => min(a.x, b.x) < @boxes[room].center.x < max(a.x, b.x)) {
    arch = min(18 + (b.x - a.x).abs() / 12, @grid.space_between_rows - 6)
    return upright_line(a, -1, b, -1, @grid.half_height, arch)
  }

  toward = (b.x - a.x).sign()
  start = Point { x: a.x + toward * @boxes[from].half_width, y: a.y }
  end = Point { x: b.x - toward * @boxes[to].half_width, y: b.y }
  Line { from: start, from_handle: start, to_handle: end, to: end }
}

// Joins two boxes by their tops or bottoms. A side is -1 for the top, and 1 for the bottom.
fn upright_line(
  a: Point,
  a_side: Int,
  b: Point,
  b_side: Int,
  half_height: Int,
  reach: Int,
) -> Line {
  Line {
    from: Point { x: a.x, y: a.y + a_side * half_height },
    from_handle: Point { x: a.x, y: a.y + a_side * (half_height + reach) },
    to_handle: Point { x: b.x, y: b.y + b_side * (half_height + reach) },
    to: Point { x: b.x, y: b.y + b_side * half_height },
  }
}

fn label(name: Str) -> List<Text> { lettering.wrap(name, font_size, wrap_width) }

fn half_width(label: [Text]) -> Int {
  widest =
    label.map(line => lettering.width(line, font_size)).max() else panic("a name isn't blank")
  widest.ceil_div(2) + padding
}

// Sweeps up and down the rows, and moves each room toward the rooms above and below that it joins.
fn settled_centers(survey: Survey, rows: [List<RoomId>], half_widths: [Int]) -> List<Int> {
  offsets = rows.map(row => packed_offsets(survey, row, half_widths))
  var centers = List.filled(half_widths.size, 0)
  for round in 0..settling_rounds {
    for step in 0..rows.size {
      depth = if round % 2 == 0 { step } else { rows.size - 1 - step }
      pulls = rows[depth].map(room => pull_on(survey, room, centers))
      for at, center in spread(pulls, offsets[depth]) { centers[rows[depth][at]] = center }
    }
  }

  centers
}

// Returns where each room's center would be if the row were packed as tightly as it may be.
fn packed_offsets(survey: Survey, row: [RoomId], half_widths: [Int]) -> List<Int> {
  var offsets: List<Int> = [0]
  for at in 1..row.size {
    (left, right) = (row[at - 1], row[at])
    space = if survey.access.neighbors[right].has(left) { space_for_door } else { space_between }
    offsets.push(offsets[at - 1] + half_widths[left] + space + half_widths[right])
  }

  offsets
}

// `count` positions that add up to `total`. A room would like to be at their mean.
type Pull { total: Int, count: Int }

fn Pull.mean(self) -> Int { (2 * @total + @count).floor_div(2 * @count) }

fn pull_on(survey: Survey, room: RoomId, centers: [Int]) -> Pull {
  joined = survey.access.neighbors[room].filter(other => survey.depth(other) != survey.depth(room))
  if joined.is_empty() { return Pull { total: centers[room], count: 1 } }
  Pull { total: joined.sum(other => centers[other]), count: joined.size }
}

// Rooms that would collide, and so move as one.
type Huddle { pull: Pull, size: Size }

// Returns the centers that are nearest to where the rooms are pulled, but no closer together than
// `offsets`. This is the "pool adjacent violators" algorithm.
fn spread(pulls: [Pull], offsets: [Int]) -> List<Int> {
  var huddles = List<Huddle>()
  for at, pull in pulls {
    var huddle = Huddle {
      pull: Pull { ..pull, total: pull.total - pull.count * offsets[at] },
      size: 1,
    }

    while huddles.last() is some(left) and left.pull.mean() > huddle.pull.mean() {
      huddle.pull.total += left.pull.total
      huddle.pull.count += left.pull.count
      huddle.size += left.size
      _ = huddles.pop()
    }

    huddles.push(huddle)
  }

  var centers = List<Int>()
  for huddle in huddles {
    for _ in 0..huddle.size { centers.push(huddle.pull.mean() + offsets[centers.size]) }
  }

  centers
}
