import ./generated { Estate, Sketch, Spot }
import ./model { View }
import ./plan_file

fn for_residents(text: Str) -> Access { Access(plan_file.read(text), :resident) }

test "flags match a model that removes rooms" (sketch: Sketch, viewer: Viewer, start: Spot) {
  check_flags(sketch.plan(), viewer, start)
}

test "the flags of a plan with homes match the model, from each room" (
  estate: Estate,
  viewer: Viewer,
) {
  plan = estate.plan()
  for start in 0..plan.rooms.size { check_flags(plan, viewer, start) }
}

fn check_flags(plan: Plan, viewer: Viewer, start: RoomId) {
  access = Access(plan, viewer)
  view = View(plan, viewer, start, 4)
  expect passages(access, start)
    == view.passages().map(room => Passage { room, cuts_off: view.lost_without([room]) })
  expect behind_private_rooms(access, start) == view.behind_private()
  expect homes_behind_private_rooms(access, start) == view.homes_behind_private()
}

const rooms =
  "public: Hall\nprivate: Apt, Next apt\ncommon: Garden\nservice: Store\ndoor: Hall - Apt\n"

test "the only way to a garden is a passage, but not for someone who starts in it" {
  access = for_residents("{rooms}door: Apt - Garden")
  expect passages(access, 0) == [Passage { room: 1, cuts_off: [3] }]
  expect passages(access, 1).is_empty() and behind_private_rooms(access, 1).is_empty()
}

test "the way to another private room or a store isn't a passage" {
  expect passages(for_residents("{rooms}door: Apt - Next apt, Store"), 0).is_empty()
}

test "a staff door around a passage only helps staff" {
  plan = plan_file.read("{rooms}door: Apt - Garden\nstaff door: Hall - Garden")
  expect passages(Access(plan, :resident), 0).size == 1
  expect passages(Access(plan, :staff), 0).is_empty()
}

test "with two private ways to a garden, neither is a passage, and the garden is flagged" {
  access = for_residents("{rooms}door: Garden - Apt, Next apt\ndoor: Hall - Next apt")
  expect passages(access, 0).is_empty()
  expect behind_private_rooms(access, 0) == [3]
}

test "one's own home is no passage, but a private room that's listed apart from it is" {
  doors = "public: Hall\ndoor: Apt - Bath, Hall"
  at_home = for_residents("home: Bath, Apt\n{doors}")
  expect passages(at_home, 0).is_empty() and behind_private_rooms(at_home, 0).is_empty()

  apart = for_residents("{each("home", "private")}: Bath\n{each("home", "private")}: Apt\n{doors}")
  expect passages(apart, 0) == [Passage { room: 1, cuts_off: [2] }]
  expect behind_private_rooms(apart, 0) == [2]
}

test "a home with two private ways in is flagged, unless one starts in either" {
  access = for_residents("""
    public: Hall
    private: Foyer
    home: Apt 1, Bath 1
    home: Apt 2
    door: Hall - Foyer, Apt 1
    door: Apt 2 - Foyer, Apt 1
    door: Apt 1 - Bath 1
    """)
  expect homes_behind_private_rooms(access, 0) == [4] and passages(access, 0).is_empty()
  expect homes_behind_private_rooms(access, each(1..5)).is_empty()
}

test "an apartment behind another is only flagged if it's listed as a home" {
  rest = "public: Hall\nprivate: Apt 1\ndoor: Apt 1 - Hall, Apt 2"
  expect homes_behind_private_rooms(for_residents("{rest}\nhome: Apt 2"), 0) == [2]
  expect homes_behind_private_rooms(for_residents("{rest}\nprivate: Apt 2"), 0).is_empty()
}

test "a home may be entered by any of its rooms" {
  access = for_residents("public: Hall\nhome: Bed, Entry\ndoor: Entry - Hall, Bed")
  expect homes_behind_private_rooms(access, 0).is_empty()
}
