import ./access { Viewer }
import ./generated { Sketch, Spot }
import ./model { View }
import ./plan_file
import ./svg { Area }

fn Layout.area(self, room: RoomId) -> Area {
  RoomBox { center, half_width, .. } = @boxes[room]
  Area {
    left: center.x - half_width,
    right: center.x + half_width,
    top: center.y - @grid.half_height,
    bottom: center.y + @grid.half_height,
  }
}

fn Point.in_svg(self) -> svg.Point { svg.Point { x: @x, y: @y } }

// A curve never leaves the area that holds its ends and its handles.
fn Line.area(self) -> Area {
  svg.around([@from, @from_handle, @to_handle, @to].map(point => point.in_svg()))
}

type Words = Int where 0 <= it <= 5

test "each room is in its row, and clear of other rooms and of doors" (
  sketch: Sketch,
  viewer: Viewer,
  start: Spot,
  longest_row: u8,
  words: [Words; generated.room_count],
) {
  var plan = sketch.plan()
  for room, count in words { plan.rooms[room].name += " wing".repeat(count) }
  survey = Survey(plan, viewer, start, 4)
  layout = Layout(survey, Grid(survey, longest_row))
  for room, depth in View(plan, viewer, start, 4).depths {
    expect layout.boxes.get(room)?.center.y == depth.map(doors => -doors * layout.grid.row_pitch())
  }

  for room, _ in layout.boxes {
    area = layout.area(room)
    expect 0 <= area.left and area.right <= layout.width
    expect layout.boxes.all((other, _) => other == room or not area.overlaps(layout.area(other)))
    for door in survey.doors() {
      line = layout.line(door.one, door.other)
      expect not area.overlaps(line.area())
      expect area.touches(line.from.in_svg()) == (room == door.one)
        and area.touches(line.to.in_svg()) == (room == door.other)
    }
  }
}

test "a hall is centered below the rooms that open off it" {
  plan = plan_file.read("public: Hall\nprivate: 1, 2, 3\ndoor: Hall - 1, 2, 3")
  survey = Survey(plan, :resident, 0, 4)
  layout = Layout(survey, Grid(survey, 1))
  expect layout.boxes[0].center.x == layout.width / 2
}
