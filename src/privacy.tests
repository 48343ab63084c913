import ./model { Sketch, Spot }
import ./plan_file

fn for_residents(text: Str) -> Access { Access(plan_file.read(text), :resident) }

// The shared rooms that are out of reach once the removed rooms' doors are walled up.
fn lost_without(
  plan: Plan,
  viewer: Viewer,
  start: Int,
  is_removed: fn(Int) -> Bool,
) -> List<RoomId> {
  doors = model.permitted_doors(plan, viewer)
  before = model.fewest_doors(doors, start)
  after = model.fewest_doors(
    doors.filter(door => not is_removed(door.one) and not is_removed(door.other)),
    start,
  )
  var lost = List<RoomId>()
  for id, room in plan.rooms {
    if room.privacy is :public | :common and before[id] is not none and after[id] is none {
      lost.push(id)
    }
  }

  lost
}

test "flags match a model that removes rooms" (sketch: Sketch, viewer: Viewer, start: Spot) {
  plan = sketch.plan()
  var expected = List<Passage>(), private_rooms = List<Int>()
  for id, room in plan.rooms {
    if room.privacy != :private or id == start { continue }
    private_rooms.push(id)
    cuts_off = lost_without(plan, viewer, start, removed => removed == id)
    if cuts_off.size > 0 { expected.push(Passage { room: id, cuts_off }) }
  }

  expect passages(Access(plan, viewer), start) == expected
  expect behind_private_rooms(Access(plan, viewer), start)
    == lost_without(plan, viewer, start, removed => private_rooms.has(removed))
}

const rooms =
  "public: Hall\nprivate: Apt, Next apt\ncommon: Garden\nservice: Store\ndoor: Hall - Apt\n"

test "the only way to a garden is a passage, but not for someone who starts in it" {
  access = for_residents("{rooms}door: Apt - Garden")
  expect passages(access, 0) == [Passage { room: 1, cuts_off: [3] }]
  expect passages(access, 1).is_empty() and behind_private_rooms(access, 1).is_empty()
}

test "the way to another private room or a store isn't a passage" {
  expect passages(for_residents("{rooms}door: Apt - Next apt, Store"), 0).is_empty()
}

test "a staff door around a passage only helps staff" {
  plan = plan_file.read("{rooms}door: Apt - Garden\nstaff door: Hall - Garden")
  expect passages(Access(plan, :resident), 0).size == 1
  expect passages(Access(plan, :staff), 0).is_empty()
}

test "with two private ways to a garden, neither is a passage, and the garden is flagged" {
  access = for_residents("{rooms}door: Garden - Apt, Next apt\ndoor: Hall - Next apt")
  expect passages(access, 0).is_empty()
  expect behind_private_rooms(access, 0) == [3]
}
