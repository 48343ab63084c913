// What the tests in this folder share. They run the real main on a simulated machine.
import server/scenarios { CommandResult, run_command }
import ../generated
import ../inspection
import ../main
import ../plan { Plan, RoomId }
import ../plan_file

pub const elm_house: Str = embed "../../examples/elm-house.txt"
pub const maple_court: Str = embed "../../examples/maple-court.txt"

pub fn with_tool(scene: fn()) {
  scenarios.run(main.main, autostart: false, files: [("elm.txt", elm_house)], scene)
}

// Runs the command on a plan, and checks all that it draws and says against the model.
pub fn inspect(plan: Plan, start: RoomId, depth_limit: Size, is_folded: Bool = false) {
  input = generated.written(plan).join("\n")
  fold = if is_folded { " --fold" } else { "" }
  request = "- --from '{plan.rooms[start].name}' --buried-after {depth_limit}{fold}"
  (drawn, told) = (run_command(request, input), run_command("{request} --text", input))
  expect drawn.exit_code == 0 and told.exit_code == 0
  inspection.check_picture(drawn.stdout, told.stdout, plan, start, depth_limit, is_folded)
}

// Expects just these words, and a picture as the model has it. Each panel is given from its start's
// name on, and the staff's may be left out if it's the same.
pub fn expect_words(listed: Str, options: Str, residents: Str, staff: Str? = none) {
  title = listed.lines()[0].strip_prefix("title: ") else "Residence"
  stdout = "{title}\n\nResidents, from {residents}\n\nStaff, from {staff else residents}\n"
  with_tool(() => {
    expect run_command("- --text {options}", input: listed) == CommandResult { stdout }
    plan = plan_file.read(listed)
    start = room_called(plan, residents.lines()[0])
    inspect(plan, start, depth_limit_in(options), options.contains("--fold"))
  })
}

fn depth_limit_in(options: Str) -> Size {
  (_, some(rest)) = options.cut_text("--buried-after ") else return 4
  rest.cut(' ').0.to_int() else panic("the limit is a number")
}

pub fn room_called(plan: Plan, name: Str) -> RoomId {
  plan.rooms.find_where(room => room.name == name) else panic("no room is {name}")
}
