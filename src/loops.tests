import ./access { Viewer }
import ./model { Sketch, Spot }
import ./plan { Door }
import ./plan_file

test "every loop can be walked, and every door on a circular walk is on one" (
  sketch: Sketch,
  viewer: Viewer,
  start: Spot,
) {
  plan = sketch.plan()
  permitted = model.permitted_doors(plan, viewer)
  depths = model.fewest_doors(permitted, start)
  doors = permitted.filter(door => depths[door.one] is not none)
  found = find(Survey(plan, viewer, start, 4))
  expect found.size == doors.size - depths.count(depth => depth is not none) + 1

  var walked = List<Door>()
  for Loop { rooms, has_staff_door } in found {
    expect Set.of(rooms).size == rooms.size
    expect has_staff_door == doors_along(rooms)
      .any(((from, to)) => doors.any(door => door.is_staff_only and model.joins(door, from, to)))
    walked_before = walked.size
    var previous = rooms[rooms.size - 1]
    for room in rooms {
      walked.push_unique(
        doors.first_where(door => model.joins(door, previous, room))
          else panic("the loop has no door here")
      )
      previous = room
    }

    expect walked.size > walked_before  // So no loop repeats earlier ones.
  }

  for door in doors {
    has_way_around =
      model.fewest_doors(doors.filter(other => other != door), door.one)[door.other] is not none
    expect walked.has(door) == has_way_around
  }
}

test "two courtyards side by side are two small loops, and not a large one" {
  plan =
    plan_file.read("public: A, B, C, D, E, F\ndoor: A - B, D\ndoor: C - B, F\ndoor: E - D, B, F")
  expect find(Survey(plan, :resident, 0, 4)).map(found => found.rooms.sorted()).sorted()
    == [[0, 1, 3, 4], [1, 2, 4, 5]]
}
