import ./access { Viewer }
import ./generated { Sketch, Spot }
import ./model { View }
import ./plan_file

table color_of(kind: Kind) -> Str {
  :for_all         => "green"
  :through_private => "gray"
  :for_staff       => "amber"
}

test "every loop can be walked, and every door on a circular walk is on one" (
  sketch: Sketch,
  viewer: Viewer,
  start: Spot,
) {
  plan = sketch.plan()
  (view, residents) = (View(plan, viewer, start, 4), View(plan, :resident, start, 4))
  found = find(Access(plan, viewer), start)
  expect found.size == view.spare_doors()

  var door_sets = List<u32>()
  for Loop { rooms, kind } in found {
    expect Set.of(rooms).size == rooms.size and view.can_circle(rooms)
    expect color_of(kind) == residents.ring_color(rooms)

    // No loop can be put together from earlier ones. A set has a bit for each of its doors.
    var door_set: u32 = 0
    for at, door in view.doors {
      if model.is_along(door, rooms) { door_set |= u32(1) << at }
    }

    for earlier in door_sets { door_set = min(door_set, door_set ^ earlier) }
    expect door_set != 0
    door_sets.push(door_set)
  }

  for door in view.doors {
    expect found.any(each => model.is_along(door, each.rooms)) == view.is_on_circular_walk(door)
  }
}

test "two courtyards side by side are two small loops, and not a large one" {
  plan =
    plan_file.read("public: A, B, C, D, E, F\ndoor: A - B, D\ndoor: C - B, F\ndoor: E - D, B, F")
  expect find(Access(plan, :resident), 0).map(found => found.rooms.sorted()).sorted()
    == [[0, 1, 3, 4], [1, 2, 4, 5]]
}

test "a loop of ordinary doors is for staff only if residents can't get to it" {
  plan = plan_file.read("""
    public: Hall
    service: Kitchen, Pantry, Store
    staff door: Hall - Kitchen
    door: Kitchen - Pantry, Store
    door: Pantry - Store
    """)
  expect find(Access(plan, :staff), 0).map(found => found.kind) == [:for_staff]
  expect find(Access(plan, :staff), 1).map(found => found.kind) == [:for_all]
}

test "a staff door across the residents' walk doesn't make it a walk for staff" {
  plan = plan_file.read("""
    public: Lobby, West corridor, East corridor
    common: Garden
    door: Lobby - West corridor, East corridor
    door: Garden - West corridor, East corridor
    staff door: West corridor - East corridor
    """)
  for_all = find(Access(plan, :staff), 0).filter(found => found.kind == :for_all)
  expect for_all.map(found => found.rooms.sorted()) == [[0, 1, 2, 3]]
}

test "the loops that staff share with residents are just the residents' own" (
  sketch: Sketch,
  start: Spot,
) {
  in_both = find(Access(sketch.plan(), :staff), start).filter(found => found.kind != :for_staff)
  for_residents = find(Access(sketch.plan(), :resident), start)
  expect in_both.map(found => (Int(found.kind), found.rooms.sorted())).sorted()
    == for_residents.map(found => (Int(found.kind), found.rooms.sorted())).sorted()
}

test "the garden walk is found, though patio apartments have a door onto each side of it" {
  patios = each(1, 12)
  apartments = List.filled_by(patios, number => "Apt {number + 1}").join(", ")
  plan = plan_file.read("""
    public: Lobby, Corridor, Side hall, Garden path, Terrace
    common: Lounge, Garden
    private: {apartments}
    door: Lobby - Corridor, Lounge
    door: Terrace - Lounge, Garden
    door: Garden - Garden path
    door: Side hall - Corridor, Garden path
    door: Corridor - {apartments}
    door: Terrace - {apartments}
    """)
  found = find(Access(plan, each(Viewer.all)), 0)
  for_all = found.filter(walk => walk.kind == :for_all)
  expect for_all.map(walk => walk.rooms.sorted()) == [[0, 1, 2, 3, 4, 5, 6]]

  // The rest are short: one past the lobby, and the others between two apartments.
  expect found.filter(walk => walk.kind == :through_private).map(walk => walk.rooms.size).sorted()
    == List.filled(patios - 1, 4) + [5]
}

test "a walk for all is found on each side of a private room" {
  plan = plan_file.read("""
    public: Hall, Lounge, Den, Sunroom, Garden, Shed
    private: Suite
    door: Hall - Lounge, Den
    door: Suite - Lounge, Den, Sunroom, Garden
    door: Shed - Sunroom, Garden
    door: Lounge - Den
    door: Sunroom - Garden
    """)
  found = find(Access(plan, each(Viewer.all)), each(0..7))
  expect found.map(walk => (Int(walk.kind), walk.rooms.sorted())).sorted()
    == [(0, [0, 1, 2]), (0, [3, 4, 5]), (1, [1, 2, 6]), (1, [3, 4, 6])]
}

test "apartments across a U-shaped corridor make short loops, and none goes the long way around" {
  plan = plan_file.read("""
    public: West 1, West 2, West 3, Bend, East 3, East 2, East 1
    private: Apt 1, Apt 2, Apt 3
    door: West 2 - West 1, West 3
    door: Bend - West 3, East 3
    door: East 2 - East 1, East 3
    door: Apt 1 - West 1, East 1
    door: Apt 2 - West 2, East 2
    door: Apt 3 - West 3, East 3
    """)
  expect find(Access(plan, :resident), each(0..10)).map(walk => walk.rooms.size).sorted()
    == [4, 6, 6]
}
