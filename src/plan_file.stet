// Reads the text in which an architect lists a residence. README.md describes the format.
import unicode
import ./access { Access, can_reach }
import ./plan { Door, Plan, Privacy, Room, RoomId }

// `line` counts from 1, and is none if the mistake is in the file as a whole.
pub data Mistake { line: Int?, problem: Problem }

pub type Problem =
  | not_utf8
  | stray_line_break
  | control_character
  | no_heading
  | unknown_heading(Text)
  | second_title
  | blank_name
  | separator_in_name(Text)
  | repeated_room(Text)
  | not_a_door
  | unknown_room(Text)
  | door_to_itself(Text)
  | conflicting_doors(Text, Text)
  | split_home(Text, Text)
  | no_rooms

const separator = " - "

pub fn Mistake.message(self) -> Text {
  reason: Text = match @problem {
    :not_utf8 => "the text isn't UTF-8"
    :stray_line_break => "the line has an unusual line break in it. End each line with LF or CR LF"
    :control_character => "the text has a control character"
    :no_heading => "expected a heading and a colon, as in 'common: Lounge'"
    :unknown_heading(heading) =>
      "'{heading}' isn't one of title, public, common, private, home, service, door or staff door"
    :second_title => "the plan already has a title"
    :blank_name => "a name is missing"
    :separator_in_name(name) => "a room's name can't have a dash by itself, as '{name}' does"
    :repeated_room(name) => "there's already a room called '{name}'"
    :not_a_door => "expected one room, a dash between spaces and other rooms, as in 'Hall - Lounge'"
    :unknown_room(name) => "no room is called '{name}'"
    :door_to_itself(name) => "a door can't lead from '{name}' to itself"
    :conflicting_doors(one, other) =>
      "'{one} - {other}' is listed both as a door and as a staff door. Keep one of them"
    :split_home(first, other) =>
      "residents can't walk from '{first}' to '{other}' without leaving their home"
    :no_rooms => "the plan lists no rooms"
  }

  if @line is some(line) { "line {line}: {reason}" } else { reason }
}

pub fn read(contents: [u8]) -> Plan {
  claim if succeeds { has_whole_homes(result) }
  claim if succeeds { are_in_order(result.doors) }

  var draft = Draft {}, door_lines = List<DoorLine>()
  for index, bytes in (contents.strip_prefix("\u{feff}") else contents).split('\n').list() {
    line = index + 1
    doors = draft.read_line(line, bytes) catch problem { fail Mistake { line, problem } }
    if doors is some(listed) { door_lines.push(listed) }
  }

  // Doors come last, so that a door may be listed above its rooms.
  for listed in door_lines {
    draft.add_doors(listed) catch problem { fail Mistake { line: listed.line, problem } }
  }

  if draft.rooms.is_empty() { fail Mistake { line: none, problem: :no_rooms } }
  doors = draft.sorted_doors()
  plan = Plan { title: draft.title else "Residence", rooms: draft.rooms, doors }
  check_homes(plan, draft.home_lines)
  plan
}

// Whether each door is from its earlier room, and they're sorted by that room and then the other.
// A set of doors has only one such list, so nothing can depend on how they were written.
spec fn are_in_order(doors: [Door]) -> Bool {
  every at, door in doors {
    door.one < door.other and every earlier in 0..at {
      (doors[earlier].one, doors[earlier].other) < (door.one, door.other)
    }
  }
}

// Whether residents can walk from each home's first room to its others, without leaving it.
spec fn has_whole_homes(plan: Plan) -> Bool {
  every id, room in plan.rooms {
    if room.home is some(home) { can_reach(plan, :resident, :outside(home), home, id) }
  }
}

fn check_homes(plan: Plan, lines: Map<RoomId, Int>) {
  claim succeeds == has_whole_homes(plan)

  residents = Access(plan, :resident)
  homes = plan.homes()
  for at, home in homes {
    invariant every id, room in plan.rooms {
      if room.home is some(done) and homes[..at].has(done) {
        can_reach(plan, :resident, :outside(done), done, id)
      }
    }

    for id, is_reached in residents.reached(:outside(home), home) {
      if plan.rooms[id].home == home and not is_reached {
        problem = Problem.split_home(plan.rooms[home].name, plan.rooms[id].name)
        fail Mistake { line: lines[home], problem }
      }
    }
  }
}

// Finds a room by its name, which is matched as it is in a plan's doors.
pub fn find_room(plan: Plan, name: Str) -> RoomId? {
  key = name_key(name)
  plan.rooms.find_where(room => name_key(room.name) == key)
}

type DoorLine { line: Int, rooms: Text, is_staff_only: Bool }

type Draft {
  title: Text? = none,
  rooms: List<Room> = [],
  ids: Map<Text, RoomId> = Map(),
  doors: Map<(RoomId, RoomId), Bool> = Map(),  // whether each is for staff only
  home_lines: Map<RoomId, Int> = Map(),
}
  claim every ends, _ in @doors { ends.0 < ends.1 }

// Adds a line's title or rooms to the draft. A line of doors is returned, to be added later.
fn Draft.read_line(edit self, line: Int, bytes: [u8]) -> DoorLine? {
  written = unicode.trim(bytes.utf8() else fail Problem.not_utf8)

  // This comes first, or what an editor shows as the next line could vanish into a comment.
  if written.chars.any(char => is_line_break(char)) { fail Problem.stray_line_break }
  text = single_spaced(written)
  seen = visible(text)
  if seen.is_empty() or seen.starts_with("#") { return none }
  if text.chars.any(char => char.is_unsafe_to_print()) { fail Problem.control_character }

  (heading, some(rest)) = text.cut(':') else fail Problem.no_heading
  match visible(heading).lower_ascii()[..] {
    "title" => @set_title(rest.trim())
    "door" => return DoorLine { line, rooms: visible(rest), is_staff_only: false }
    "staff door" => return DoorLine { line, rooms: visible(rest), is_staff_only: true }
    "public" => @add_rooms(rest, :public)
    "common" | "shared" => @add_rooms(rest, :common)
    "private" => @add_rooms(rest, :private)
    "home" => @add_home(line, rest)
    "service" => @add_rooms(rest, :service)
    else => fail Problem.unknown_heading(heading.trim())
  }

  none
}

fn Draft.set_title(edit self, title: Str) {
  if @title is not none { fail Problem.second_title }
  if visible(title).is_empty() { fail Problem.blank_name }
  @title = title
}

fn Draft.add_home(edit self, line: Int, list: Str) {
  home = @rooms.size
  @add_rooms(list, :private, home)
  @home_lines[home] = line
}

fn Draft.add_rooms(edit self, list: Str, privacy: Privacy, home: RoomId? = none) {
  for name in names_in(list) {
    if " {visible(name)} ".contains(separator) { fail Problem.separator_in_name(name) }
    key = name_key(name)
    if @ids.has(key) { fail Problem.repeated_room(name) }
    @ids[key] = @rooms.size
    @rooms.push(Room { name, privacy, home })
  }
}

fn Draft.add_doors(edit self, listed: DoorLine) {
  (first, some(list)) = listed.rooms.cut_text(separator) else fail Problem.not_a_door
  [from] = names_in(first) else fail Problem.not_a_door
  one = @id_of(from)
  for to in names_in(list) {
    other = @id_of(to)
    if one == other { fail Problem.door_to_itself(to) }

    // Someone who lists a door both ways may have meant to close it to residents, or may mean two
    // doors. A wrong guess could send residents through a staff door.
    is_staff_only = @doors.get_or_insert((min(one, other), max(one, other)), listed.is_staff_only)
    if is_staff_only != listed.is_staff_only { fail Problem.conflicting_doors(from, to) }
  }
}

fn Draft.sorted_doors(self) -> List<Door> {
  claim are_in_order(result)

  @doors.keys()
    .sorted()
    .map(ends => Door { one: ends.0, other: ends.1, is_staff_only: @doors[ends] })
}

fn Draft.id_of(self, name: Str) -> RoomId {
  @ids.get(name_key(name)) else fail Problem.unknown_room(name)
}

fn names_in(list: Str) -> List<Text> {
  names: List<Text> = list.split(',').map(name => copy name.trim())
  if names.any(name => visible(name).is_empty()) { fail Problem.blank_name }
  names
}

// Two names are the same room's if they differ only in case, spacing or what can't be seen.
// Turkish pairs İ with i and I with ı, and a plan doesn't give its language, so all four are one
// letter. In lower case, İ is an i and a separate dot.
fn name_key(name: Str) -> Text {
  unicode.nfd(unicode.name_key(visible(name))).replace("ı", "i").replace("i\u{307}", "i")
}

// Pasted text can carry characters that don't show, such as a zero-width space. They mean nothing
// in a plan, but a name is drawn with them, since some shape the letters beside them. A mark that
// turns text around is left in, to be refused.
fn visible(text: Str) -> Text {
  var seen = ""
  for char in text.chars {
    if char.is_unsafe_to_print() or not unicode.is_default_ignorable(char) { seen.push_char(char) }
  }

  single_spaced(seen)
}

// Some editors start a new line at these and others don't, so either reading would be a guess.
fn is_line_break(char: Char) -> Bool {
  char is '\r' | '\u{b}' | '\u{c}' | '\u{85}' | '\u{2028}' | '\u{2029}'
}

fn single_spaced(text: Str) -> Text {
  var spaced = ""
  for char in text.chars {
    spaced.push_char(if char.is_space() { ' ' } else { char })
  }

  spaced.words().list().join(" ")
}
