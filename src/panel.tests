import ./access { Viewer }
import ./generated { Sketch, Spot }
import ./model { View }
import ./plan { Plan }
import ./plan_file

fn drawn(plan: Plan, viewer: Viewer, start: Size) -> Text {
  survey = Survey(plan, viewer, start, 2)
  Panel(survey, Grid(survey, 1), generated.room_count).contents.xml()
}

test "the residents' panel is the same without the staff doors" (sketch: Sketch, start: Spot) {
  plan = sketch.plan()
  without = Plan { ..plan, doors: plan.doors.filter(door => not door.is_staff_only) }
  expect drawn(plan, :resident, start) == drawn(without, :resident, start)
}

test "each room and door in reach is drawn once" (sketch: Sketch, viewer: Viewer, start: Spot) {
  plan = sketch.plan()
  View { depths, doors, .. } = View(plan, viewer, start, 2)
  svg = drawn(plan, viewer, start)
  expect svg.count("class='room ") == depths.count(depth => depth is not none)
  expect svg.count("class='door'") == doors.count(door => not door.is_staff_only)
  expect svg.count("class='staff-door'") == doors.count(door => door.is_staff_only)
}

test "each loop and flag is drawn once" (sketch: Sketch, viewer: Viewer, start: Spot) {
  survey = Survey(sketch.plan(), viewer, start, 2)
  svg = graph(survey, Layout(survey, Grid(survey, 1))).xml()
  expect svg.count("class='loop ") == survey.loops.size
  expect svg.count("badge passage") == survey.passages.size
  expect svg.count("badge behind_private") == survey.behind_private.size
  expect svg.count("badge buried") == survey.buried().size
}

test "flags go on the rooms that they're about" {
  plan = plan_file.read("public: Hall\nprivate: Apt\ncommon: Garden\ndoor: Apt - Hall, Garden")
  survey = Survey(plan, :resident, 0, 1)
  placed = Layout(survey, Grid(survey, 1))
  expected = [
    shapes.halo(placed.boxes[1], placed.grid.half_height),
    corner_badge(placed, 1, :passage, :left),
    corner_badge(placed, 2, :behind_private, :left),
    corner_badge(placed, 2, :buried, :right),
  ]
  expect flags(survey, placed).text() == Html.join(expected).text()
}

test "findings are written below the rooms, and a long one is wrapped" {
  names = List.filled_by(30, number => "Apt {number}").join(", ")
  svg = drawn(plan_file.read("public: Hall\nprivate: {names}"), :resident, 0)
  expect svg.contains(">Out of reach</text>") and svg.contains(" 29</text>")
  expect svg.count("class='finding'") > 5
}

test "a name can't add markup" {
  expect drawn(plan_file.read("public: <b>&"), :staff, 0).contains(">&lt;b&gt;&amp;</text>")
}
