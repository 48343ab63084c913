import ./access { Viewer }
import ./generated { Sketch, Spot }
import ./plan_file

fn names_by_row(text: Str) -> List<Text> {
  survey = Survey(plan_file.read(text), :resident, 0, 4)
  ordered_rows(survey).map(row => row.map(room => survey.name(room)).join(" "))
}

test "ordering keeps each room in its own row" (sketch: Sketch, viewer: Viewer, start: Spot) {
  survey = Survey(sketch.plan(), viewer, start, 4)
  expect ordered_rows(survey).map(row => row.sorted()) == survey.rows()
  expect ordered_rows(survey) == untangled_rows(survey)
}

test "a corridor that leads on goes between its apartments, which keep their order" {
  expect names_by_row(
    "public: Hall, Wing, End\nprivate: 1, 2, 3, 4\ndoor: Hall - Wing, 1, 2, 3, 4\ndoor: Wing - End"
  ) == ["Hall", "1 2 Wing 3 4", "End"]
}

test "the two sides of a loop are drawn together, so that no door crosses another" {
  rows = names_by_row(
    "public: Hall, A, B, C, Top, Den\ndoor: Hall - A, B, C\ndoor: Top - A, C\ndoor: B - Den"
  )
  expect rows == ["Hall", "B A C", "Den Top"]
}

test "of two mirror images, the one in the plan's order is drawn" {
  doors = "door: Hall - West, East\ndoor: West - 1, Yard\ndoor: East - 2, Yard"
  expect names_by_row("public: Hall, West, East, Yard\nprivate: 1, 2\n{doors}")
    == ["Hall", "West East", "1 Yard 2"]
  expect names_by_row("public: Hall, East, West, Yard\nprivate: 1, 2\n{doors}")
    == ["Hall", "East West", "2 Yard 1"]
}
