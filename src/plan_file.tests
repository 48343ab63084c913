import ./generated { Estate, Sketch }
import ./model

fn mistake_in(contents: [u8]) -> Mistake? {
  _ = read(contents) catch mistake { return mistake }
  none
}

// Returns the problem with a line that follows two good ones.
fn problem_with(line: Str) -> Problem? {
  mistake = try mistake_in("public: Hall, Porch\ndoor: Hall - Porch\n{line}")
  expect mistake.line == 3
  mistake.problem
}

test "reads a title, rooms of each privacy and both kinds of door" {
  text = """
    # Doors may come before their rooms.
    door: Hall - Lounge, Apt #1
    Title: Elm House: ground floor

    public: Hall
    common: Lounge
    shared: Day-room
    private: Apt #1
    service: Kitchen
    staff door: Kitchen - Day-room
    """
  expect read(text) == Plan {
    title: "Elm House: ground floor",
    rooms: [
      Room { name: "Hall", privacy: :public },
      Room { name: "Lounge", privacy: :common },
      Room { name: "Day-room", privacy: :common },
      Room { name: "Apt #1", privacy: :private },
      Room { name: "Kitchen", privacy: :service },
    ],
    doors: [
      Door { one: 0, other: 1, is_staff_only: false },
      Door { one: 0, other: 3, is_staff_only: false },
      Door { one: 2, other: 4, is_staff_only: true },
    ],
  }
}

test "case, spacing, line endings and a byte-order mark don't matter" {
  expect read("\u{feff}public:  Great\u{a0} hall ,Café\r\nSTAFF  DOOR : great hall\t-\tCAFÉ\r\n")
    == read("public: Great hall, Café\nstaff door: Great hall - Café")
}

// Each list has the ways to write one letter: in either case, and with its accent typed apart.
const letters: List<List<Text>> = [
  ["i", "I", "ı", "İ", "i\u{307}", "I\u{307}"],
  ["î", "Î", "i\u{302}", "I\u{302}", "ı\u{302}", "İ\u{302}"],
  ["ş", "Ş", "s\u{327}"],
  ["z", "Z"],
  ["ż", "Ż", "z\u{307}"],
  ["σ", "ς", "Σ"],
  ["ι", "Ι"],
  ["ί", "Ί", "ι\u{301}"],
]

// Expects two names to be one room's, or two rooms', wherever names are matched.
fn expect_match(listed: Str, typed: Str, is_same: Bool) {
  rooms = "public: Hall, {listed}"
  expect (find_room(read(rooms), typed) == 1) == is_same
  expect mistake_in("{rooms}\ndoor: Hall - {typed}")?.problem
    == if is_same { none } else { Problem.unknown_room(typed) }
  expect mistake_in("{rooms}\ncommon: {typed}")?.problem
    == if is_same { Problem.repeated_room(typed) } else { none }
}

test "two names match just if they have the same letters, however each is written" (
  rest: [(u8, u8, u8); 2],
) {
  var listed = "", typed = ""
  for (letter, one, other) in rest {
    ways = letters[Int(letter) % letters.size]
    listed.add(ways[Int(one) % ways.size])
    typed.add(ways[Int(other) % ways.size])
  }

  firsts = letters.flat_map(ways => ways.map(way => (way, ways[0])))
  for (one, letter) in firsts {
    for (other, other_letter) in firsts {
      expect_match(one + listed, other + typed, letter == other_letter)
    }
  }
}

test "other accents matter, and so does a space that's left out" {
  expect_match("Είσοδος", "ΕΙΣΟΔΟΣ", false)
  expect_match("Apt 1", "Apt1", false)
}

test "a curly apostrophe doesn't match a straight one" {
  expect_match("Nurse’s office", "Nurse's office", false)
}

test "a plan with no title is called Residence" { expect read("public: Hall").title == "Residence" }

test "a door that's listed twice counts once" {
  expect read("public: A, B\ndoor: A - B, B\ndoor: B - A").doors.size == 1
}

test "each mistake is refused, with its line" {
  expect problem_with("Lounge") == :no_heading
  expect problem_with("staf door: Hall - Porch") == :unknown_heading("staf door")
  expect problem_with("title:") == :blank_name
  expect problem_with("common: Lounge,") == :blank_name
  expect problem_with("common: Lounge - east") == :separator_in_name("Lounge - east")
  expect problem_with("common: Lounge -") == :separator_in_name("Lounge -")
  expect problem_with("private: hall") == :repeated_room("hall")
  expect problem_with("common: Lounge\u{1b}[2J") == :control_character
  expect problem_with("door: Hall-Porch") == :not_a_door
  expect problem_with("door: Hall, Porch - Hall") == :not_a_door
  expect problem_with("door: Hall - Porch # staff") == :unknown_room("Porch # staff")
  expect problem_with("door: Hall - hall") == :door_to_itself("hall")
  expect problem_with("door: Hall - Porch,") == :blank_name
  expect problem_with("staff door: Porch - Hall") == :conflicting_doors("Porch", "Hall")
  expect mistake_in("public: A, B\nstaff door: A - B\ndoor: B - A")
    == Mistake { line: 3, problem: :conflicting_doors("B", "A") }
  expect mistake_in("title: A\ntitle: B") == Mistake { line: 2, problem: :second_title }
  expect mistake_in([10, 255]) == Mistake { line: 2, problem: :not_utf8 }
  expect mistake_in("# nothing\n") == Mistake { line: none, problem: :no_rooms }
}

type Filler = blank | spaces | comment | commented_door

table filler_line(filler: Filler) -> Str {
  :blank          => ""
  :spaces         => " \t"
  :comment        => "# common: Lounge"
  :commented_door => "  #staff door: R0 - R1"
}

// Returns a plan's lines, with others among them that mean nothing.
fn padded(plan: Plan, fillers: [(u8, Filler)]) -> List<Text> {
  var lines = generated.written(plan)
  for (at, filler) in fillers {
    lines.insert(Int(at) % (lines.size + 1), filler_line(filler))
  }

  lines
}

test "a plan reads back whole, with nothing added" (
  sketch: Sketch,
  fillers: List<(u8, Filler)>,
  has_doors_first: Bool,
  has_crlf: Bool,
) {
  var lines = padded(sketch.plan(), fillers)
  if has_doors_first { lines.sort_by(line => not line.contains("door:")) }
  expect read(lines.join(if has_crlf { "\r\n" } else { "\n" })) == model.in_order(sketch.plan())
}

test "a mistake anywhere in a plan is refused, with its line" (
  sketch: Sketch,
  fillers: List<(u8, Filler)>,
  position: u8,
) {
  for bad_line in ["R0", "hall: R9", "public: R8, R8", "door: R0 - R1, R9", "staff door: R1 - R1"] {
    var lines = padded(sketch.plan(), fillers)
    at = Int(position) % (lines.size + 1)
    lines.insert(at, bad_line)
    expect mistake_in(lines.join("\n"))?.line == at + 1
  }
}

const line_breaks: List<Text> = ["\r", "\u{b}", "\u{c}", "\u{85}", "\u{2028}", "\u{2029}"]

test "a room can't vanish into the comment, the title or the name before it" {
  expect mistake_in("public: Hall\n# note\rcommon: Lounge\n")
    == Mistake { line: 2, problem: :stray_line_break }
  before = each("# note", "title: Elm House", "private: Apt", "door: Hall - Porch")
  expect problem_with("{before}{each(line_breaks)}common: Lounge") == :stray_line_break
}

test "a line break at either end of a line hides nothing, and is allowed" {
  extra = each(line_breaks)
  expect read("{extra}public: Hall{extra}\r\n{extra}\n# note{extra}\ncommon: Lounge{extra}")
    == read("public: Hall\ncommon: Lounge")
}

test "a damaged plan is read or refused, and never panics" (position: u8, new_byte: u8?) {
  var text = copy "title: T\npublic: A, É\nprivate: C\ndoor: A - É, C\nstaff door: É - C\n".bytes
  index = Int(position) % text.size
  if new_byte is some(byte) { text[index] = byte } else { text.truncate(index) }
  _ = mistake_in(text)
}

test "a character that can't be seen doesn't make another room, or a name" {
  expect problem_with("private: Hall\u{200b}") == :repeated_room("Hall\u{200b}")
  expect problem_with("common: Lounge, \u{200b}") == :blank_name
  expect read("public: Hall\ncommon: Sun\u{ad}room\ndoor: Hall - Sunroom").doors.size == 1
}

const invisible: List<Char> = [
  '\u{ad}', '\u{200b}', '\u{200c}', '\u{200d}', '\u{2060}', '\u{fe0f}', '\u{feff}',
]

fn as_seen(text: Str) -> Text {
  kept = text.char_list().filter(char => not invisible.has(char)).map(char => "{char}").join("")
  kept.words().list().join(" ")
}

// Returns a plan as someone would see it, or else the line that has its mistake.
fn outcome(text: Str) -> (Plan?, Int?) {
  var plan = read(text) catch mistake { return (none, mistake.line) }
  plan.title = as_seen(plan.title)
  for edit room in plan.rooms { room.name = as_seen(room.name) }
  (plan, none)
}

test "two plans that look the same are read the same, or refused at the same line" (
  sketch: Sketch,
  fillers: List<(u8, Filler)>,
  strays: List<(u16, u8)>,
) {
  for last_line in ["", "private: R1", "common: ", "service: A - B", "staff door: R1 - R1"] {
    plain = "{padded(sketch.plan(), fillers).join("\n")}\n{last_line}"
    var pasted = copy plain
    for (back, kind) in strays.map(((at, kind)) => (Int(at) % (plain.size + 1), kind)).sorted() {
      pasted.insert(plain.size - back, "{invisible[Int(kind) % invisible.size]}")
    }

    expect outcome(pasted) == outcome(plain)
  }
}

test "a name keeps the invisible characters that shape its letters" {
  name = "اتاق\u{200c}ها"
  expect read("public: {name}").rooms[0].name == name
}

test "a mark that turns the text around is still refused, though it can't be seen" {
  expect problem_with(each("\u{202e}# note", "\u{200f}", "common: A\u{200f}")) == :control_character
}

test "each home line is another home, of private rooms" {
  expect read("home: Apt 1, Bath 1\nHome: Studio\nprivate: Foyer\ndoor: Bath 1 - Apt 1").rooms == [
    Room { name: "Apt 1", privacy: :private, home: 0 },
    Room { name: "Bath 1", privacy: :private, home: 0 },
    Room { name: "Studio", privacy: :private, home: 2 },
    Room { name: "Foyer", privacy: :private },
  ]
}

test "a home has a room, and can't list one that's listed elsewhere" {
  expect problem_with("home:") == :blank_name
  expect problem_with("home: Apt, hall") == :repeated_room("hall")
  expect mistake_in("home: Apt 1, Bath\nhome: Apt 2, Bath")
    == Mistake { line: 2, problem: :repeated_room("Bath") }
}

test "a home's rooms aren't joined by a staff door, or by a room outside it" {
  rest = each(
    "",
    "staff door: Apt - Bath",
    "door: Hall - Apt, Bath",
    "private: Foyer\ndoor: Foyer - Apt, Bath",
    "home: Studio\ndoor: Studio - Apt, Bath",
  )
  expect problem_with("home: Apt, Bath\n{rest}") == :split_home("Apt", "Bath")
}

test "a plan with homes reads back whole" (estate: Estate, has_doors_first: Bool) {
  var lines = generated.written(estate.plan())
  if has_doors_first { lines.sort_by(line => not line.contains("door:")) }
  expect read(lines.join("\n")) == model.in_order(estate.plan())
}

test "a plan that loses a door is refused just if that splits a home" (estate: Estate) {
  whole = estate.plan()
  for lost in whole.doors {
    plan = Plan { ..whole, doors: whole.doors.filter(door => door != lost) }
    home = plan.rooms[lost.one].home else continue
    inside = model.permitted_doors(plan, :resident)
      .filter(door => plan.rooms[door.one].home == home and plan.rooms[door.other].home == home)
    depths = model.fewest_doors(inside, home, plan.rooms.size)
    is_split =
      depths.count(depth => depth is not none) < plan.rooms.count(room => room.home == home)

    lines = generated.written(plan)
    line = lines.find_where(text => text.starts_with("home: {plan.rooms[home].name}"))
    expect mistake_in(lines.join("\n"))?.line
      == if is_split { line.map(at => at + 1) } else { none }
  }
}
