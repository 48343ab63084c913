// The command: it reads a plan, and prints or saves what the other modules make of it.
import cli
import io
import system
import ./access { Viewer }
import ./picture
import ./plan { Plan, RoomId }
import ./plan_file
import ./report
import ./survey { Survey }

// Ranks the rooms of a residence by the doors between them and a starting point.
data Options {
  plan: cli.FileOrDash,    // the list of rooms and doors, or - for standard input
  from: Text?,             // the room to put at the bottom, if not the first in the plan
  buried_after: Size = 4,  // flag common rooms that are more than N doors deep
  text: Bool,              // list the rows and findings in words, in place of the SVG
  out: cli.File?,          // save to this file, in place of printing
}

Options is cli.Cli {
  plan as "PLAN", from as "--from ROOM", buried_after as "--buried-after N", out as "-o --out FILE"
}

data Failure { exit_code: u8, message: Text }

const bad_plan: u8 = 1
const bad_request: u8 = 2
const lost_output: u8 = 3

fn starting_room(plan: Plan, from: Text?) -> RoomId {
  name = from else return 0
  plan_file.find_room(plan, name)
    else fail Failure { exit_code: bad_request, message: "--from: no room is called '{name}'" }
}

fn read_input(options: Options) -> List<u8> {
  if options.plan.path() is some(input)
      and options.out is some(out)
      and io.is_same_file(input, out.path()) {
    fail Failure { exit_code: bad_request, message: "--out would overwrite the plan" }
  }

  io.reader_or_stdin(options.plan.path()).read_all()
}

fn run(options: Options) {
  contents = read_input(options) catch io.Error(e) {
    fail Failure { exit_code: bad_request, message: "{e}" }
  }

  plan = plan_file.read(contents) catch mistake {
    fail Failure { exit_code: bad_plan, message: mistake.message() }
  }

  start = starting_room(plan, options.from)
  surveys = Viewer.all.map(viewer => Survey(plan, viewer, start, options.buried_after))
  output = if options.text { report.text(plan.title, surveys) } else { picture.svg(plan, surveys) }
  io.save_or_print(options.out?.path(), add => add(output)) catch e {
    fail Failure { exit_code: lost_output, message: "couldn't write the output: {e}" }
  }
}

fn main() -> u8 {
  options = cli.read<Options>("rooms") catch e { return cli.report(e) }
  run(options) catch failure {
    return io.report(failure.exit_code, "rooms: {system.unquoted_line(failure.message)}")
  }

  0
}
