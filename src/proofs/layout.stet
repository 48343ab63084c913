// Why no two boxes overlap.
part of layout

spec fn mean_of(pull: Pull) -> Int {
  opaque
  (2 * pull.total + pull.count).floor_div(2 * pull.count)
}

spec fn are_in_order(huddles: [Huddle]) -> Bool {
  every right in 0..huddles.size {
    every left in 0..right { mean_of(huddles[left].pull) <= mean_of(huddles[right].pull) }
  }
}

// Whether the first `count` rooms of a row have space between them. `xs` goes by place in the row.
spec fn leave_space(row: [RoomId], xs: [Int], half_widths: [Int], count: Int) -> Bool {
  count <= row.size and count <= xs.size and every right in 0..count {
    every left in 0..right {
      row[left] < half_widths.size
        and row[right] < half_widths.size
        and xs[right] - xs[left] >= half_widths[row[left]] + space_between + half_widths[row[right]]
    }
  }
}

// Whether a row's rooms have space between them. `centers` goes by room.
spec fn is_spaced(row: [RoomId], centers: [Int], half_widths: [Int]) -> Bool {
  every one in 0..min(centers.size, half_widths.size) {
    every other in 0..min(centers.size, half_widths.size) {
      if row.has(one) and row.has(other) and one != other {
        (centers[one] - centers[other]).abs()
          >= half_widths[one] + space_between + half_widths[other]
      }
    }
  }
}

spec fn are_at(boxes: Map<RoomId, RoomBox>, centers: [Int], left: Int, half_widths: [Int]) -> Bool {
  every room, box in boxes {
    room < centers.size
      and room < half_widths.size
      and box.center.x == centers[room] - left
      and box.half_width == half_widths[room]
  }
}

proof fn boxes_are_apart(
  survey: Survey,
  grid: Grid,
  rows: [List<RoomId>],
  boxes: Map<RoomId, RoomBox>,
  centers: [Int],
  left: Int,
  half_widths: [Int],
) {
  require survey.has_rows(rows),
    are_in_their_rows(survey, grid, boxes),
    are_at(boxes, centers, left, half_widths)
  require every row in rows { is_spaced(row, centers, half_widths) }
  claim every room, box in boxes {
    every other, other_box in boxes { room == other or are_apart(grid, box, other_box) }
  }
}
