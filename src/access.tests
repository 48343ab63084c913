import ./generated { Sketch, Spot }
import ./model { View }

test "depths match the model's" (sketch: Sketch, viewer: Viewer, start: Spot) {
  plan = sketch.plan()
  expect Access(plan, viewer).depths(:nothing, start) == View(plan, viewer, start, 4).depths
}
