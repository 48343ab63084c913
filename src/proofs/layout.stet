// Why no two boxes overlap, and no door's line runs through one.
part of layout

spec fn mean_of(pull: Pull) -> Int {
  opaque
  (2 * pull.total + pull.count).floor_div(2 * pull.count)
}

spec fn are_in_order(huddles: [Huddle]) -> Bool {
  every right in 0..huddles.size {
    every left in 0..right { mean_of(huddles[left].pull) <= mean_of(huddles[right].pull) }
  }
}

// Whether the first `count` rooms of a row have space between them. `xs` goes by place in the row.
spec fn leave_space(row: [RoomId], xs: [Int], half_widths: [Int], count: Int) -> Bool {
  count <= row.size and count <= xs.size and every right in 0..count {
    every left in 0..right {
      row[left] < half_widths.size
        and row[right] < half_widths.size
        and xs[right] - xs[left] >= half_widths[row[left]] + space_between + half_widths[row[right]]
    }
  }
}

// Whether a row's rooms have space between them. `centers` goes by room.
spec fn is_spaced(row: [RoomId], centers: [Int], half_widths: [Int]) -> Bool {
  every one in 0..min(centers.size, half_widths.size) {
    every other in 0..min(centers.size, half_widths.size) {
      if row.has(one) and row.has(other) and one != other {
        (centers[one] - centers[other]).abs()
          >= half_widths[one] + space_between + half_widths[other]
      }
    }
  }
}

spec fn are_at(boxes: Map<RoomId, RoomBox>, centers: [Int], left: Int, half_widths: [Int]) -> Bool {
  every room, box in boxes {
    room < centers.size
      and room < half_widths.size
      and box.center.x == centers[room] - left
      and box.half_width == half_widths[room]
  }
}

proof fn boxes_are_apart(
  survey: Survey,
  grid: Grid,
  rows: [List<RoomId>],
  boxes: Map<RoomId, RoomBox>,
  centers: [Int],
  left: Int,
  half_widths: [Int],
) {
  require survey.has_rows(rows),
    are_in_their_rows(survey, grid, boxes),
    are_at(boxes, centers, left, half_widths)
  require every row in rows { is_spaced(row, centers, half_widths) }
  claim every room, box in boxes {
    every other, other_box in boxes { room == other or are_apart(grid, box, other_box) }
  }
}

// Whether each room is in the row that its box's height says.
spec fn are_listed(grid: Grid, rows: [List<RoomId>], boxes: Map<RoomId, RoomBox>) -> Bool {
  every room, box in boxes {
    depth = -box.center.y / (2 * grid.half_height + grid.space_between_rows)
    0 <= depth < rows.size and rows[depth].has(room)
  }
}

// A door leads at most one row up or down, since each room's depth is its fewest doors.
pub proof fn a_door_can_be_drawn(survey: Survey, layout: Layout, from: RoomId, to: RoomId) {
  require layout.is_for(survey), survey.depths.get(from) is some(some(_))
  require has_door(survey.access.plan, survey.access.viewer, from, to)
  claim survey.depths.get(to) is some(some(_))
  claim layout.can_join(survey.stand_in(from), survey.stand_in(to))

  a_stand_in_shares_the_row(survey, from)
  a_stand_in_shares_the_row(survey, to)
  folding.neighbors_keep_apart(
    survey.folding, survey.access.plan, survey.access.viewer, survey.start, from, to,
  )
  if survey.depths[from] is some(depth) {
    prove can_walk(survey.access.plan, survey.access.viewer, :nothing, survey.start, to, depth + 1)
  }

  if survey.depths[to] is some(depth) {
    prove can_walk(
      survey.access.plan,
      survey.access.viewer,
      :nothing,
      survey.start,
      from,
      depth + 1,
    )
  }
}

// So do the doors between the first `count` rooms of a loop.
pub proof fn a_walk_can_be_drawn(survey: Survey, layout: Layout, rooms: [RoomId], count: Int) {
  require layout.is_for(survey), 0 < count <= rooms.size
  require can_circle(survey.access.plan, survey.access.viewer, survey.start, rooms)
  claim survey.depths.get(rooms[count - 1]) is some(some(_))
  claim every at in 1..count {
    layout.can_join(survey.stand_in(rooms[at - 1]), survey.stand_in(rooms[at]))
  }

  decreases count

  if count > 1 {
    a_walk_can_be_drawn(survey, layout, rooms, count - 1)
    a_door_can_be_drawn(survey, layout, rooms[count - 2], rooms[count - 1])
  }
}
