import ./generated { Estate }
import ./model { View }
import ./plan_file

test "each room's stand-in and count are the model's, from each start" (estate: Estate) {
  plan = estate.plan()
  for start in 0..plan.rooms.size {
    view = View(plan, :staff, start, 4, is_folded: true)
    folding = Folding(plan, start, true)
    for room in 0..plan.rooms.size {
      counted = view.rooms_where((other, _) => folding.stand_ins[other] == room)
      expect counted == view.counted_in(room) and folding.counts[room] == counted.size
    }

    expect Folding(plan, start, false).counts.all(count => count == 1)
  }
}

// Returns whether two homes of three rooms are folded, where `doors` are the second one's.
fn is_folded_with(doors: Str, start: RoomId = 0) -> Bool {
  plan = plan_file.read("""
    public: Hall, Garden
    home: Apt 1, Bed 1, Bath 1
    home: Apt 2, Bed 2, Bath 2
    door: Hall - Garden, Apt 1
    door: Apt 1 - Bed 1, Bath 1
    staff door: Bed 1 - Bath 1
    {doors}
    """)
  Folding(plan, start, true).counts[2] == 2
}

const same_doors = "staff door: Bath 2 - Bed 2\ndoor: Apt 2 - Bath 2, Bed 2, Hall"

test "homes are alike however their doors are listed, unless one has the start" {
  expect is_folded_with(same_doors)
  expect not is_folded_with(same_doors, start: each(2..8))
}

test "any difference in their doors keeps two homes apart" {
  inside = "door: Apt 2 - Bed 2, Bath 2\nstaff door: Bed 2 - Bath 2"
  doors = each(
    inside,
    "{inside}\ndoor: Garden - Apt 2",
    "{inside}\ndoor: Hall - Bed 2",
    "{inside}\nstaff door: Hall - Apt 2",
    "{same_doors}\nstaff door: Garden - Bath 2",
    "door: Apt 2 - Hall, Bed 2, Bath 2",
    "door: Apt 2 - Hall, Bed 2, Bath 2\ndoor: Bed 2 - Bath 2",
    "door: Bed 2 - Apt 2, Bath 2\ndoor: Hall - Apt 2\nstaff door: Apt 2 - Bath 2",
  )
  expect not is_folded_with(doors)
}

fn studio_counts(doors: Str) -> List<Size> {
  plan = plan_file.read("public: Hall, Garden, Terrace\nhome: A\nhome: B\n{doors}")
  Folding(plan, 0, true).counts[3..]
}

test "homes with no way out, or with a door between them, aren't alike" {
  expect studio_counts(each("", "door: A - B", "door: A - B, Hall\ndoor: B - Hall")) == [1, 1]
}

test "homes may have any number of ways out, if they're all the same" {
  expect studio_counts("door: Hall - A, B\ndoor: Garden - A, B") == [2, 0]
  expect studio_counts("door: A - Hall, Garden, Terrace\ndoor: B - Terrace, Hall, Garden") == [2, 0]

  second = each(
    "door: B - Hall",
    "door: B - Hall, Terrace",
    "door: B - Hall, Garden, Terrace",
    "door: B - Hall\nstaff door: B - Garden",
  )
  expect studio_counts("door: A - Hall, Garden\n{second}") == [1, 1]
}
