import ./model { Sketch, Spot }

test "depths match the model's" (sketch: Sketch, viewer: Viewer, start: Spot) {
  plan = sketch.plan()
  expect Access(plan, viewer).depths(:nothing, start)
    == model.fewest_doors(model.permitted_doors(plan, viewer), start)
}
