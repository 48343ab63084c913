// Generated plans, and a slow, plain model of walking through one. It calls none of the real code.
import ./access { Viewer }
import ./plan { Door, Plan, Privacy, Room }

pub const room_count = 8

pub type Spot = Int where 0 <= it < room_count

// A plan in a form that's easy to generate. `corridors` joins each room to an earlier one, since
// random doors alone seldom reach far.
pub data Sketch {
  privacies: [Privacy; room_count],
  corridors: [Spot?; room_count],
  doors: List<(Spot, Spot, Bool)>,
}

pub fn Sketch.plan(self) -> Plan {
  var wanted = List<(Int, Int, Bool)>()
  for room in 1..room_count {
    if @corridors[room] is some(back) { wanted.push((room - 1 - back % room, room, false)) }
  }

  for (one, other, is_staff_only) in @doors { wanted.push((one, other, is_staff_only)) }
  rooms = List.filled_by(room_count, room => Room { name: "R{room}", privacy: @privacies[room] })
  Plan { title: "Sketch", rooms, doors: distinct_doors(wanted) }
}

fn distinct_doors(wanted: [(Int, Int, Bool)]) -> List<Door> {
  var doors = List<Door>()
  for (one, other, is_staff_only) in wanted {
    if one != other and not doors.any(door => joins(door, one, other)) {
      doors.push(Door { one, other, is_staff_only })
    }
  }

  doors
}

type Place = Int where 0 <= it <= 2
type Pick = Int where 0 <= it <= 1

// A home of up to three rooms in a line. A third room may have a door back to the first. A garden
// door is a further way out, from one of its rooms to one of the sketch's, and may be for staff.
pub data Blueprint {
  last: Place,
  entry: Place,
  has_staff_entry: Bool,
  garden_doors: [(Place, Spot, Bool)?; 2],
  is_shortcut_for_staff: Bool?,
}

// Homes are often alike, since there are few blueprints and few rooms for them to open off.
pub data Lot { blueprint: Pick, hub: Pick, is_listed_backward: Bool }

// A sketch with homes, which are listed before its room `at`. A hub or a stray door's end may be
// any room, even one in a home.
pub data Estate {
  sketch: Sketch,
  at: Spot,
  blueprints: [Blueprint; 2],
  hubs: [u8; 2],
  lots: [Lot?; 5],
  strays: [(u8, u8, Bool)?; 2],
}

pub fn Estate.plan(self) -> Plan {
  base = @sketch.plan()
  lots = @lots.filter_map(lot => lot)
  added = lots.sum(lot => @blueprints[lot.blueprint].last + 1)
  total = room_count + added
  moved = List.filled_by(room_count, room => if room < @at { room } else { room + added })

  var rooms = copy base.rooms[..@at]
  var inner = List<(Int, Int, Bool)>(), outer = List<(Int, Int, Bool)>()
  for lot in lots {
    (home, blueprint) = (rooms.size, @blueprints[lot.blueprint])
    var doors = List<(Int, Int, Bool)>()
    for place in 0..=blueprint.last {
      rooms.push(Room { name: "H{home + place}", privacy: :private, home })
      if place > 0 { doors.push((home + place - 1, home + place, false)) }
    }

    if blueprint.last == 2 and blueprint.is_shortcut_for_staff is some(is_staff_only) {
      doors.push((home, home + 2, is_staff_only))
    }

    inner += if lot.is_listed_backward {
      doors.reversed().map(((one, other, is_staff_only)) => (other, one, is_staff_only))
    } else {
      doors
    }

    for (place, garden, is_staff_only) in blueprint.garden_doors.filter_map(door => door) {
      door = (home + min(place, blueprint.last), moved[garden], is_staff_only)
      outer.insert(if lot.is_listed_backward { 0 } else { outer.size }, door)
    }

    (entry, hub) = (home + min(blueprint.entry, blueprint.last), Int(@hubs[lot.hub]) % total)
    outer.push(
      if lot.is_listed_backward {
        (entry, hub, blueprint.has_staff_entry)
      } else {
        (hub, entry, blueprint.has_staff_entry)
      }
    )
  }

  for door in base.doors {
    outer.push((moved[door.one], moved[door.other], door.is_staff_only))
  }

  for (one, other, is_staff_only) in @strays.filter_map(stray => stray) {
    outer.push((Int(one) % total, Int(other) % total, is_staff_only))
  }

  Plan { title: "Estate", rooms: rooms + base.rooms[@at..], doors: distinct_doors(inner + outer) }
}

type Way = wall | door | another_door | staff_door  // A door is twice as likely as the others.

// Two or three alike homes of two rooms, which may each have a door to any of four rooms outside.
// Those have few doors of their own, so many walks need two of the homes.
pub data Terrace {
  privacies: [Privacy; 4],
  ways_out: [[Way; 2]; 4],
  has_third_home: Bool,
  paths: [(Place, Bool)?; 2],
}

pub fn Terrace.plan(self) -> Plan {
  var rooms = List.filled_by(4, room => Room { name: "R{room}", privacy: @privacies[room] })
  var doors = List<(Int, Int, Bool)>()
  for (room, is_staff_only) in @paths.filter_map(path => path) {
    doors.push((room, room + 1, is_staff_only))
  }

  for _ in 0..if @has_third_home { 3 } else { 2 } {
    home = rooms.size
    for room in home..home + 2 {
      rooms.push(Room { name: "H{room}", privacy: :private, home })
    }

    doors.push((home, home + 1, false))
    for outside, ways in @ways_out {
      for place, way in ways {
        if way != :wall { doors.push((home + place, outside, way == :staff_door)) }
      }
    }
  }

  Plan { title: "Terrace", rooms, doors: distinct_doors(doors) }
}

// Lists a plan as an architect might. Rooms or doors in a row that can share a line do.
pub fn written(plan: Plan) -> List<Text> {
  var lines: List<Text> = ["title: {plan.title}"]
  for rooms in plan.rooms.chunks_by(room => (room.privacy, room.home)) {
    heading = if rooms[0].home is none { rooms[0].privacy.name } else { "home" }
    lines.push("{heading}: {rooms.map(room => room.name).join(", ")}")
  }

  for doors in plan.doors.chunks_by(door => (door.one, door.is_staff_only)) {
    heading = if doors[0].is_staff_only { "staff door" } else { "door" }
    others = doors.map(door => plan.rooms[door.other].name).join(", ")
    lines.push("{heading}: {plan.rooms[doors[0].one].name} - {others}")
  }

  lines
}

// The same plan, with its doors found by going through each pair of rooms in the plan's order.
pub fn in_order(plan: Plan) -> Plan {
  var doors = List<Door>()
  for one in 0..plan.rooms.size {
    for other in one + 1..plan.rooms.size {
      door = plan.doors.first_where(listed => joins(listed, one, other)) else continue
      doors.push(Door { one, other, is_staff_only: door.is_staff_only })
    }
  }

  Plan { ..plan, doors }
}

pub fn joins(door: Door, one: Int, other: Int) -> Bool {
  (door.one, door.other) == (one, other) or (door.other, door.one) == (one, other)
}

pub fn is_along(door: Door, walk: [Size]) -> Bool {
  walk.find(door.one) is some(at)
    and [1, walk.size - 1].any(step => walk[(at + step) % walk.size] == door.other)
}

pub fn permitted_doors(plan: Plan, viewer: Viewer) -> List<Door> {
  match viewer {
    :resident => plan.doors.filter(door => not door.is_staff_only)
    :staff => plan.doors
  }
}

// Tries every door once for each room, which is enough for the longest walk.
pub fn fewest_doors(doors: [Door], start: Int, rooms: Size = room_count) -> List<Size?> {
  var fewest: List<Size?> = List.filled(rooms, none)
  fewest[start] = 0
  for _ in 0..rooms {
    for door in doors {
      for (from, to) in [(door.one, door.other), (door.other, door.one)] {
        if fewest[from] is some(count) { fewest[to] = min(count + 1, fewest[to] else rooms) }
      }
    }
  }

  fewest
}

// What one viewer's panel should show. `doors` are those in reach that the viewer may use.
// `alike` has the sets of homes that are folded, with each home's rooms.
pub data View {
  plan: Plan,
  start: Size,
  depth_limit: Size,
  depths: List<Size?>,
  doors: List<Door>,
  alike: List<List<List<Size>>> = [],
}

pub fn View.new(
  plan: Plan,
  viewer: Viewer,
  start: Size,
  depth_limit: Size,
  is_folded: Bool = false,
) -> View {
  permitted = permitted_doors(plan, viewer)
  depths = fewest_doors(permitted, start, plan.rooms.size)
  doors = permitted.filter(door => depths[door.other] is not none)
  view = View { plan, start, depth_limit, depths, doors }
  if is_folded { View { ..view, alike: view.sets_of_alike_homes() } } else { view }
}

pub fn View.rooms_where(self, is_wanted: fn(Size, Privacy) -> Bool) -> List<Size> {
  List
    .filled_by(@plan.rooms.size, room => Size(room))
    .filter(room => is_wanted(room, @plan.rooms[room].privacy))
}

fn View.depths_without(self, removed: [Size]) -> List<Size?> {
  doors = @doors.filter(door => not removed.has(door.one) and not removed.has(door.other))
  fewest_doors(doors, @start, @plan.rooms.size)
}

// The shared rooms that are out of reach once the removed rooms' doors are walled up.
pub fn View.lost_without(self, removed: [Size]) -> List<Size> {
  after = @depths_without(removed)
  @rooms_where(
    (room, privacy) => privacy is :public | :common
      and @depths[room] is not none
      and after[room] is none
  )
}

// Each home's rooms, as its line lists them.
pub fn View.homes(self) -> List<List<Size>> {
  @rooms_where((room, _) => @plan.rooms[room].home is not none)
    .group_by(room => @plan.rooms[room].home)
    .values()
}

// Returns whether the door between two rooms is for staff only, if there is one.
fn View.door_kind(self, one: Int, other: Int) -> Bool? {
  @plan.doors.first_where(door => joins(door, one, other))?.is_staff_only
}

// Returns the room outside a home that each of its doors leads to, counting staff doors.
pub fn View.exits(self, home: [Size]) -> List<Size> {
  @plan.doors
    .filter(door => home.has(door.one) != home.has(door.other))
    .map(door => if home.has(door.one) { door.other } else { door.one })
}

fn View.are_alike(self, one: [Size], other: [Size]) -> Bool {
  if one.has(@start) or other.has(@start) or one.size != other.size { return false }
  outside = @exits(one).sorted()
  if outside.is_empty() or @exits(other).sorted() != outside { return false }

  (these, those) = (one + outside, other + outside)
  for from in 0..these.size {
    for to in 0..these.size {
      if @door_kind(these[from], these[to]) != @door_kind(those[from], those[to]) { return false }
    }
  }

  true
}

fn View.sets_of_alike_homes(self) -> List<List<List<Size>>> {
  var sets = List<List<List<Size>>>()
  for home in @homes() {
    set = @homes().filter(other => @are_alike(home, other))
    if set.size >= 2 { sets.push_unique(set) }
  }

  sets
}

// The rooms that a room's box stands for. There are none if it's left out.
pub fn View.counted_in(self, room: Size) -> List<Size> {
  set = @alike.first_where(homes => homes.any(home => home.has(room))) else return [room]
  place = set[0].find(room) else return []
  set.map(home => home[place])
}

pub fn View.has_box(self, room: Size) -> Bool {
  @depths[room] is not none and not @counted_in(room).is_empty()
}

pub fn View.counted_name(self, room: Size) -> Text {
  count = @counted_in(room).size
  @names([room]) + if count > 1 { " ×{count}" } else { "" }
}

// The same view, with just the doors that are drawn.
pub fn View.as_drawn(self) -> View {
  View { ..self, doors: @doors.filter(door => @has_box(door.one) and @has_box(door.other)) }
}

fn View.other_private_rooms(self) -> List<Size> {
  own = @homes().filter(home => home.has(@start)).join([]) + [@start]
  @rooms_where((room, privacy) => privacy == :private and not own.has(room))
}

pub fn View.passages(self) -> List<Size> {
  @other_private_rooms().filter(room => not @lost_without([room]).is_empty())
}

pub fn View.behind_private(self) -> List<Size> { @lost_without(@other_private_rooms()) }

// The first rooms of the homes that are out of reach once everyone else's rooms are walled up.
pub fn View.homes_behind_private(self) -> List<Size> {
  var flagged = List<Size>()
  for home in @homes() {
    after = @depths_without(@other_private_rooms().filter(room => not home.has(room)))
    if home.any(room => @depths[room] is not none) and home.all(room => after[room] is none) {
      flagged.push(home[0])
    }
  }

  flagged
}

pub fn View.buried(self) -> List<Size> {
  @rooms_where(
    (room, privacy) => privacy == :common and @depths[room] is some(depth) and depth > @depth_limit
  )
}

// The doors from each room in reach to all the others, added up.
pub fn View.totals(self) -> Map<Size, Int> {
  Map.of(
    @rooms_where((room, _) => @depths[room] is not none),
    room => (room, fewest_doors(@doors, room, @plan.rooms.size).filter_map(count => count).sum()),
  )
}

// Whether the viewer can get to these rooms, and walk around them in this order.
pub fn View.can_circle(self, rooms: [Size]) -> Bool {
  var previous = rooms[rooms.size - 1]
  for room in rooms {
    if not @doors.any(door => joins(door, previous, room)) { return false }
    previous = room
  }

  true
}

// The color that a loop should have in either panel, going by the residents' view.
pub fn View.ring_color(self, rooms: [Size]) -> Str {
  if not @can_circle(rooms) { return "amber" }
  if rooms.any(room => @plan.rooms[room].privacy == :private) { "gray" } else { "green" }
}

// Tries every way to write a loop, and takes the first of those that begin nearest the start.
pub fn View.written_loop(self, rooms: [Size]) -> List<Size> {
  var ways = List<List<Size>>()
  for at in 0..rooms.size {
    way = rooms[at..] + rooms[..at + 1]
    ways += [way, way.reversed()]
  }

  ways.sorted().sorted_by(way => @depths[way[0]] else panic("a loop is in reach"))[0]
}

// The same view, with the private rooms' doors walled up.
pub fn View.outside_private_rooms(self) -> View {
  private = @rooms_where((_, privacy) => privacy == :private)
  doors = @doors.filter(door => not private.has(door.one) and not private.has(door.other))
  View { ..self, doors }
}

// Counts the doors beyond those needed to join the rooms, which is the most loops that there can be
// if none is made of the others.
pub fn View.spare_doors(self) -> Int {
  var spare = 0
  for at, door in @doors {
    if fewest_doors(@doors[..at], door.one, @plan.rooms.size)[door.other] is not none { spare += 1 }
  }

  spare
}

pub fn View.is_on_circular_walk(self, door: Door) -> Bool {
  others = @doors.filter(other => other != door)
  @doors.has(door) and fewest_doors(others, door.one, @plan.rooms.size)[door.other] is not none
}

pub fn View.room_called(self, name: Str) -> Size {
  @plan.rooms.find_where(room => room.name == name) else panic("no room is {name}")
}

pub fn View.names(self, rooms: [Size], separator: Str = ", ") -> Text {
  rooms.map(room => @plan.rooms[room].name).join(separator)
}

// The rows as --text lists them.
pub fn View.rows_in_words(self) -> List<Text> {
  var rows = List<Text>()
  for depth in reverse 0..@plan.rooms.size {
    row = @rooms_where((room, _) => @depths[room] == depth and @has_box(room))
    names = row.map(room => @counted_name(room)).join(", ")
    if not row.is_empty() { rows.push("{"{depth}".pad_start(4)}  {names}") }
  }

  rows
}

// The findings in words that come before the loops, which can be chosen in more than one way.
pub fn View.findings(self) -> List<Text> {
  var found = List<Text>()
  for room in @passages() {
    found.push("Passage: {@names([room])} is the only way to {@names(@lost_without([room]))}")
  }

  found += @listing("Behind private space", @behind_private())
  found += @listing("Home behind private space", @homes_behind_private())
  for room in @buried() {
    depth = @depths[room] else panic("a buried room is in reach")
    found.push("Buried: {@names([room])} is {depth} door{if depth == 1 { "" } else { "s" }} deep")
  }

  unreached = @rooms_where((room, _) => @depths[room] is none)
  closed = @rooms_where((room, privacy) => unreached.has(room) and privacy == :service)
  found += @listing("Out of reach", unreached.filter(room => not closed.has(room)))
  found += @listing("No way in (service)", closed)

  totals = @totals()
  best = totals.keys().filter(room => totals.all((_, total) => totals[room] <= total))
  if best.size < totals.size {
    mean = (F64(totals[best[0]]) / F64(totals.size - 1)).to_fixed(1)
    found.push("Best connected: {@names(best)} ({mean} doors from the rest, on average)")
  }

  found
}

pub fn View.findings_after_loops(self) -> List<Text> {
  in_reach = @alike.filter(set => @has_box(set[0][0]))
  in_reach.map(set => "Alike: {@names(set.map(home => home[0]))}")
}

fn View.listing(self, label: Str, rooms: [Size]) -> List<Text> {
  if rooms.is_empty() { [] } else { ["{label}: {@names(rooms)}"] }
}
