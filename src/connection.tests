import ./access { Viewer }
import ./generated { Sketch, Spot }
import ./model { View }
import ./plan_file

fn connection_of(text: Str) -> Connection { Connection(Access(plan_file.read(text), :resident), 0) }

test "the middle of a corridor is darkest, and its ends are lightest" {
  line = connection_of("public: A, B, C, D, E\ndoor: B - A, C\ndoor: D - C, E")
  expect [0, 1, 2, 3, 4].map(room => line.shade(room)) == [0, 3, 4, 3, 0]
  expect line.best_rooms() == [2] and line.mean_doors(2) == 1.5
}

test "no room stands out in a ring, or by itself" {
  ring = connection_of("public: A, B, C\ndoor: A - B, C\ndoor: B - C")
  expect ring.shade(0) == 0 and ring.best_rooms().is_empty()
  alone = connection_of("public: A, B")
  expect alone.shade(0) == 0 and alone.mean_doors(0) is none
}

test "a room with fewer doors to the others is never lighter" (
  sketch: Sketch,
  viewer: Viewer,
  start: Spot,
) {
  plan = sketch.plan()
  totals = View(plan, viewer, start, 4).totals()
  connection = Connection(Access(plan, viewer), start)
  expect connection.totals == totals
  for room, total in totals {
    for other, other_total in totals {
      if total <= other_total { expect connection.shade(room) >= connection.shade(other) }
    }
  }
}
