// The command: it reads a plan, and prints or saves what the other modules make of it.
import cli
import io
import system
import ./access { Viewer }
import ./picture
import ./plan { Plan, RoomId }
import ./plan_file
import ./report
import ./survey { Survey }

// Nothing is saved over a plan. Whatever file is there has been read, and refused as a plan.
claim before io.save_or_print(out, _) {
  if out is some(path) {
    last io.stat(path) returned found
      and (found?.kind != :file
        or (last io.read(path, _) returned held and plan_file.read(held) failed _))
  }
}

claim never uses files except [files.read, io.save_or_print]

// Ranks the rooms of a residence by the doors between them and a starting point.
data Options {
  plan: cli.FileOrDash,    // the list of rooms and doors, or - for standard input
  from: Text?,             // the room to put at the bottom, if not the first in the plan
  buried_after: Size = 4,  // flag common rooms that are more than N doors deep
  fold: Bool,              // show each set of alike homes once, with a count
  text: Bool,              // list the rows and findings in words, in place of the SVG
  out: cli.File?,          // save to this file, in place of printing
}

Options is cli.Cli {
  plan as "PLAN", from as "--from ROOM", buried_after as "--buried-after N", out as "-o --out FILE"
}

data Failure { exit_code: u8, message: Text }

const bad_plan: u8 = 1
const bad_request: u8 = 2
const lost_output: u8 = 3

fn starting_room(plan: Plan, from: Text?) -> RoomId {
  name = from else return 0
  plan_file.find_room(plan, name)
    else fail Failure { exit_code: bad_request, message: "--from: no room is called '{name}'" }
}

fn unwritten(error: io.Error) -> Failure {
  Failure { exit_code: lost_output, message: "couldn't write the output: {error}" }
}

fn is_a_plan(file: Path, plan_path: Path?) -> Bool {
  // The input's own file has just been read as a plan. If it's a pipe, it can't be read again.
  if plan_path is some(named) and io.is_same_file(named, file) { return true }

  // Only a regular file is read, since reading a pipe would wait, and take what's in it.
  if io.stat(file)?.kind != :file { return false }
  held = io.read(file)
  _ = plan_file.read(held) catch _ { return false }
  true
}

fn run(options: Options) {
  contents = io.reader_or_stdin(options.plan.path()).read_all() catch e {
    fail Failure { exit_code: bad_request, message: "{e}" }
  }

  plan = plan_file.read(contents) catch mistake {
    fail Failure { exit_code: bad_plan, message: mistake.message() }
  }

  start = starting_room(plan, options.from)
  surveys =
    Viewer.all.map(viewer => Survey(plan, viewer, start, options.buried_after, options.fold))
  output = if options.text { report.text(plan.title, surveys) } else { picture.svg(plan, surveys) }

  // This comes last, so that it sees a plan that was saved there while a large one was being drawn.
  if options.out is some(out) {
    is_taken = is_a_plan(out.path(), options.plan.path()) catch e { fail unwritten(e) }
    if is_taken {
      fail Failure { exit_code: bad_request, message: "--out would overwrite a plan" }
    }
  }

  io.save_or_print(options.out?.path(), add => add(output)) catch e { fail unwritten(e) }
}

fn main() -> u8 {
  options = cli.read<Options>("rooms") catch e { return cli.report(e) }
  run(options) catch failure {
    return io.report(failure.exit_code, "rooms: {system.unquoted_line(failure.message)}")
  }

  0
}
