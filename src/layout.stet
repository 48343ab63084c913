// Gives each room a box and each door a line. x runs right from 0. y runs down, as in SVG, and is 0
// in the middle of the start's row.
import ./access { can_walk, has_door }
import ./folding
import ./lettering
import ./loops { can_circle }
import ./ordering
import ./plan { RoomId }
import ./survey { Survey, a_stand_in_shares_the_row }

part proofs/layout

pub const font_size = 12
pub const line_height = 14
const wrap_width = 66
const padding = 11
const space_between = 12
const space_for_door = 34
const least_space_between_rows = 54
const settling_rounds = 60

pub data Point { x: Int, y: Int }
pub data RoomBox { center: Point, half_width: Int, label: List<Text> }

// A cubic Bézier curve.
pub data Line { from: Point, from_handle: Point, to_handle: Point, to: Point }

// The heights that a picture's panels share, so that their rows line up.
pub data Grid { half_height: Int, space_between_rows: Int }
  where half_height > 0, space_between_rows >= least_space_between_rows

// `longest_row` counts rooms. Long rows get more space between them, or their doors would fan out
// too flat to tell apart.
pub fn Grid.new(survey: Survey, longest_row: Size) -> Grid {
  lines = survey.folding.stand_ins.map(room => label(survey, room).size).max()
    else panic("a plan has rooms")
  Grid {
    half_height: lines * line_height / 2 + 7,
    space_between_rows: (4 * longest_row).clamp(least_space_between_rows, 240),
  }
}

pub fn Grid.row_pitch(self) -> Int { 2 * @half_height + @space_between_rows }

pub type Layout {
  pub readonly grid: Grid,
  pub readonly width: Int,
  pub readonly boxes: Map<RoomId, RoomBox>,
  rows: List<List<RoomId>>,
}
  claim every _, box in @boxes { box.half_width >= padding }
  claim are_listed(@grid, @rows, @boxes)

  // No room hides another. Two boxes are a whole row apart, or else side by side with space
  // between.
  claim every room, box in @boxes {
    every other, other_box in @boxes { room == other or are_apart(@grid, box, other_box) }
  }

pub spec fn are_apart(grid: Grid, a: RoomBox, b: RoomBox) -> Bool {
  if a.center.y == b.center.y {
    (a.center.x - b.center.x).abs() >= a.half_width + space_between + b.half_width
  } else {
    (a.center.y - b.center.y).abs() >= 2 * grid.half_height + grid.space_between_rows
  }
}

// Whether each box is as many rows above the start as its room is doors deep.
pub spec fn are_in_their_rows(survey: Survey, grid: Grid, boxes: Map<RoomId, RoomBox>) -> Bool {
  every room, box in boxes {
    room < survey.depths.size
      and survey.is_shown(room)
      and survey.depths[room] is some(depth)
      and box.center.y == -depth * grid.row_pitch()
  }
}

// Whether just the rooms in reach that are shown have boxes, each in its row.
pub spec fn Layout.is_for(self, survey: Survey) -> Bool {
  are_in_their_rows(survey, @grid, @boxes) and every room, depth in survey.depths {
    if depth is not none and survey.is_shown(room) { @boxes.has(room) }
  }
}

pub fn Layout.new(survey: Survey, grid: Grid) -> Layout {
  claim result.grid == grid

  claim result.is_for(survey)

  rows = ordering.ordered_rows(survey)
  labels = List.filled_by(survey.depths.size, room => label(survey, room))
  half_widths = labels.map(lines => half_width(lines))
  centers = settled_centers(survey, rows, half_widths)

  placed = rows.join([])
  left =
    placed.map(room => centers[room] - half_widths[room]).min() else panic("the start is placed")
  right =
    placed.map(room => centers[room] + half_widths[room]).max() else panic("the start is placed")
  var boxes = Map<RoomId, RoomBox>()
  for depth, row in rows {
    invariant are_in_their_rows(survey, grid, boxes) and are_at(boxes, centers, left, half_widths)
    invariant every lower in 0..depth {
      every room in rows[lower] { boxes.has(room) }
    }

    for at, room in row {
      invariant are_in_their_rows(survey, grid, boxes) and are_at(boxes, centers, left, half_widths)
      invariant every lower in 0..depth {
        every done in rows[lower] { boxes.has(done) }
      }

      invariant every done in 0..at { boxes.has(row[done]) }

      center = Point { x: centers[room] - left, y: -depth * grid.row_pitch() }
      boxes[room] = RoomBox { center, half_width: half_widths[room], label: labels[room] }
    }
  }

  proof boxes_are_apart(survey, grid, rows, boxes, centers, left, half_widths)
  Layout { grid, width: right - left, rows, boxes }
}

// A curve never leaves the area that holds its ends and its handles, so it misses a box if those
// are all on one side of it.
pub spec fn misses(line: Line, box: RoomBox, half_height: Int) -> Bool {
  points = [line.from, line.from_handle, line.to_handle, line.to]
  points.all(point => point.x <= box.center.x - box.half_width)
    or points.all(point => point.x >= box.center.x + box.half_width)
    or points.all(point => point.y <= box.center.y - half_height)
    or points.all(point => point.y >= box.center.y + half_height)
}

pub spec fn touches(point: Point, box: RoomBox, half_height: Int) -> Bool {
  (point.x - box.center.x).abs() <= box.half_width and (point.y - box.center.y).abs() <= half_height
}

// Whether two rooms are drawn in the same row, or in rows that are next to each other.
pub spec fn Layout.can_join(self, from: RoomId, to: RoomId) -> Bool {
  from != to
    and @boxes.has(from)
    and @boxes.has(to)
    and (@boxes[from].center.y - @boxes[to].center.y).abs()
      <= 2 * @grid.half_height + @grid.space_between_rows
}

// Returns the line for a door. It stays in the space between two rows, or between two boxes that
// are side by side, so it can't run through a room.
pub fn Layout.line(self, from: RoomId, to: RoomId) -> Line {
  proved require @can_join(from, to)
  claim touches(result.from, @boxes[from], @grid.half_height)
  claim touches(result.to, @boxes[to], @grid.half_height)
  claim every _, box in @boxes { misses(result, box, @grid.half_height) }

  (a, b) = (@boxes[from].center, @boxes[to].center)
  if a.y != b.y {
    toward = (b.y - a.y).sign()
    return upright_line(a, toward, b, -toward, @grid.half_height, @grid.space_between_rows * 2 / 5)
  }

  row = @rows[-a.y / @grid.row_pitch()]
  if row.any(room => min(a.x, b.x) < @boxes[room].center.x < max(a.x, b.x)) {
    arch = min(18 + (b.x - a.x).abs() / 12, @grid.space_between_rows - 6)
    return upright_line(a, -1, b, -1, @grid.half_height, arch)
  }

  toward = (b.x - a.x).sign()
  start = Point { x: a.x + toward * @boxes[from].half_width, y: a.y }
  end = Point { x: b.x - toward * @boxes[to].half_width, y: b.y }
  Line { from: start, from_handle: start, to_handle: end, to: end }
}

// Joins two boxes by their tops or bottoms. A side is -1 for the top, and 1 for the bottom.
fn upright_line(
  a: Point,
  a_side: Int,
  b: Point,
  b_side: Int,
  half_height: Int,
  reach: Int,
) -> Line {
  Line {
    from: Point { x: a.x, y: a.y + a_side * half_height },
    from_handle: Point { x: a.x, y: a.y + a_side * (half_height + reach) },
    to_handle: Point { x: b.x, y: b.y + b_side * (half_height + reach) },
    to: Point { x: b.x, y: b.y + b_side * half_height },
  }
}

fn label(survey: Survey, room: RoomId) -> List<Text> {
  lettering.wrap(survey.counted_name(room), font_size, wrap_width)
}

fn half_width(label: [Text]) -> Int {
  claim result >= padding

  widest =
    label.map(line => lettering.width(line, font_size)).max() else panic("a name isn't blank")
  widest.ceil_div(2) + padding
}

// Sweeps up and down the rows, and moves each room toward the rooms above and below that it joins.
fn settled_centers(survey: Survey, rows: [List<RoomId>], half_widths: [Int]) -> List<Int> {
  proved require survey.has_rows(rows), half_widths.size == survey.depths.size
  proved require every half in half_widths { half > 0 }
  claim result.size == half_widths.size
  claim every row in rows { is_spaced(row, result, half_widths) }

  offsets = rows.map(row => packed_offsets(survey, row, half_widths))
  var centers = List.filled(half_widths.size, 0)
  for round in 0..settling_rounds {
    // The first round spaces each row, and a later one only swaps one spacing for another.
    invariant round == 0 or every row in rows { is_spaced(row, centers, half_widths) }

    for step in 0..rows.size {
      invariant every done, row in rows {
        if round > 0 or done < step { is_spaced(row, centers, half_widths) }
      }

      depth = if round % 2 == 0 { step } else { rows.size - 1 - step }
      pulls = rows[depth].map(room => pull_on(survey, room, centers))
      move_row(rows[depth], spread(pulls, offsets[depth]), edit centers)
    }
  }

  centers
}

fn move_row(row: [RoomId], new_centers: [Int], edit centers: List<Int>) {
  proved require row.size == new_centers.size
  claim centers.size == old centers.size
  claim every room, center in centers {
    if row.has(room) {
      any at in 0..row.size { row[at] == room and center == new_centers[at] }
    } else {
      center == (old centers)[room]
    }
  }

  for at, room in row { centers[room] = new_centers[at] }
}

// Returns where each room's center would be if the row were packed as tightly as it may be.
fn packed_offsets(survey: Survey, row: [RoomId], half_widths: [Int]) -> List<Int> {
  proved require every half in half_widths { half > 0 }
  proved require every room in row { room < half_widths.size }
  claim result.size >= row.size and leave_space(row, result, half_widths, row.size)

  var offsets: List<Int> = [0]
  for at in 1..row.size {
    invariant offsets.size == at and leave_space(row, offsets, half_widths, min(at, row.size))

    (left, right) = (row[at - 1], row[at])
    space = if survey.access.neighbors[right].has(left) { space_for_door } else { space_between }
    offsets.push(offsets[at - 1] + half_widths[left] + space + half_widths[right])
  }

  offsets
}

// `count` positions that add up to `total`. A room would like to be at their mean.
type Pull { total: Int, count: Int } where count > 0

fn Pull.mean(self) -> Int {
  claim result == mean_of(self)

  (2 * @total + @count).floor_div(2 * @count)
}

fn pull_on(survey: Survey, room: RoomId, centers: [Int]) -> Pull {
  joined = survey.access.neighbors[room].filter(
    other => survey.is_shown(other) and survey.depth(other) != survey.depth(room)
  )
  if joined.is_empty() { return Pull { total: centers[room], count: 1 } }
  Pull { total: joined.sum(other => centers[other]), count: joined.size }
}

// Rooms that would collide, and so move as one.
type Huddle { pull: Pull, size: Size }

// Returns the centers that are nearest to where the rooms are pulled, but no closer together than
// `offsets`. This is the "pool adjacent violators" algorithm.
fn spread(pulls: [Pull], offsets: [Int]) -> List<Int> {
  claim result.size == pulls.size and result.size <= offsets.size
  claim every right in 0..result.size {
    every left in 0..right {
      result[right] - result[left] >= offsets[right] - offsets[left]
    }
  }

  var huddles = List<Huddle>()
  for at, pull in pulls {
    invariant are_in_order(huddles) and huddles.sum(each => each.size) == at

    var huddle = Huddle {
      pull: Pull { ..pull, total: pull.total - pull.count * offsets[at] },
      size: 1,
    }

    while huddles.last() is some(left) and left.pull.mean() > huddle.pull.mean() {
      invariant are_in_order(huddles) and huddles.sum(each => each.size) + huddle.size == at + 1

      huddle.pull.total += left.pull.total
      huddle.pull.count += left.pull.count
      huddle.size += left.size
      _ = huddles.pop()
    }

    huddles.push(huddle)
  }

  var centers = List<Int>()
  for at, huddle in huddles {
    invariant centers.size == huddles[..at].sum(each => each.size) and centers.size <= offsets.size

    // The huddles' means never fall, so no room is nearer to an earlier one than its offset says.
    invariant every done in 0..centers.size {
      every later in at..huddles.size {
        centers[done] - offsets[done] <= mean_of(huddles[later].pull)
      }
    }

    for member in 0..huddle.size {
      invariant centers.size == huddles[..at].sum(each => each.size) + member
        and centers.size <= offsets.size

      invariant every done in 0..centers.size {
        centers[done] - offsets[done] <= mean_of(huddle.pull)
      }

      centers.push(huddle.pull.mean() + offsets[centers.size])
    }
  }

  centers
}
