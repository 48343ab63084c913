// What --out replaces, and what it leaves alone.
import server/scenarios {
  CommandResult, check_all_or_nothing, check_concurrent, read_file, run_command, write_file,
}
import ../generated { Estate, Sketch }
import ./command { elm_house, with_tool }

type Ending = nothing | comment | another_room | unknown_room | no_heading

table last_line(ending: Ending) -> Str {
  :nothing      => ""
  :comment      => "# <svg>"
  :another_room => "common: Den"
  :unknown_room => "door: R0 - Den"
  :no_heading   => "Den"
}

test "--out saves what would be printed, in a new file or over one that isn't a plan"
    with scenarios {
  with_tool(() => {
    if each(false, true) { write_file("elm.svg", "the last picture") }
    expect run_command("{each("elm.txt", "-")} -o elm.svg", input: elm_house) == CommandResult {}
    picture = run_command("elm.txt").stdout
    expect picture.starts_with("<svg") and read_file("elm.svg") == picture
  })
}

test "a bad plan leaves the last picture as it was" with scenarios {
  with_tool(() => {
    expect run_command("elm.txt -o elm.svg") == CommandResult {}
    expect run_command("- -o elm.svg", input: "a bad plan").exit_code == 1
    expect read_file("elm.svg") == run_command("elm.txt").stdout
  })
}

test "output that can't be saved exits with 3" with scenarios {
  with_tool(() => {
    ended = run_command("elm.txt -o nowhere/elm.svg")
    expect ended.exit_code == 3 and ended.stdout == ""
    expect ended.stderr.starts_with("rooms: couldn't write the output: ")
  })
}

test "--out leaves a plan's file alone, however the plan gets here, and even if it's edited on the way" (
  sketch: Sketch,
  is_text: Bool,
) with scenarios {
  plan = generated.written(sketch.plan()).join("\n")
  edited = plan.replace("R1", "Parlor")
  form = if is_text { "--text" } else { "" }
  with_tool(() => {
    write_file("plan.txt", plan)
    write_file("copy.txt", plan)  // This stands for a named pipe, as in <(cat plan.txt).
    for (source, input) in [
      ("plan.txt", ""),
      ("copy.txt", ""),
      ("-", plan[..]),
      ("-", edited[..]),
    ] {
      for out in ["plan.txt", "./plan.txt"] {
        expect run_command("{source} -o {out} {form}", input)
          == CommandResult { exit_code: 2, stderr: "rooms: --out would overwrite a plan\n" }
        expect read_file("plan.txt") == plan
      }
    }
  })
}

test "whatever is being drawn, --out replaces a file just if the command can't draw that file" (
  drawn: Sketch,
  saved: Estate,
  ending: Ending,
  is_from_windows: Bool,
  is_text: Bool,
) with scenarios {
  input = generated.written(drawn.plan()).join("\n")
  lines = generated.written(saved.plan()) + [last_line(ending)]
  held = if is_from_windows { "\u{feff}{lines.join("\r\n")}" } else { lines.join("\n") }
  request = if is_text { "- --text" } else { "-" }
  with_tool(() => {
    write_file("out", held)
    is_plan = run_command("out --text").exit_code == 0
    expect is_plan == (ending is not :unknown_room | :no_heading)
    expect run_command("{request} -o out", input).exit_code == if is_plan { 2 } else { 0 }
    expect read_file("out") == if is_plan { held } else { run_command(request, input).stdout }
  })
}

test "--out replaces its file whole or not at all, whatever fails" with scenarios {
  with_tool(() => {
    write_file("elm.svg", "the last picture")
    check_all_or_nothing("elm.txt -o elm.svg")
  })
}

test "two runs that save to one file leave one of their pictures" with scenarios {
  with_tool(() => check_concurrent("elm.txt -o elm.svg", "elm.txt --from Lounge -o elm.svg"))
}
