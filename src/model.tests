// A slow, plain model of walking through a plan. It calls none of the real code.
import ./access { Viewer }
import ./plan { Door, Plan, Privacy }

// The same plan, with its doors found by going through each pair of rooms in the plan's order.
pub fn in_order(plan: Plan) -> Plan {
  var doors = List<Door>()
  for one in 0..plan.rooms.size {
    for other in one + 1..plan.rooms.size {
      door = plan.doors.first_where(listed => joins(listed, one, other)) else continue
      doors.push(Door { one, other, is_staff_only: door.is_staff_only })
    }
  }

  Plan { ..plan, doors }
}

pub fn joins(door: Door, one: Int, other: Int) -> Bool {
  (door.one, door.other) == (one, other) or (door.other, door.one) == (one, other)
}

pub fn is_along(door: Door, walk: [Size]) -> Bool {
  walk.find(door.one) is some(at)
    and [1, walk.size - 1].any(step => walk[(at + step) % walk.size] == door.other)
}

pub fn permitted_doors(plan: Plan, viewer: Viewer) -> List<Door> {
  match viewer {
    :resident => plan.doors.filter(door => not door.is_staff_only)
    :staff => plan.doors
  }
}

// Tries every door once for each room, which is enough for the longest walk.
pub fn fewest_doors(doors: [Door], start: Int, rooms: Size) -> List<Size?> {
  var fewest: List<Size?> = List.filled(rooms, none)
  fewest[start] = 0
  for _ in 0..rooms {
    for door in doors {
      for (from, to) in [(door.one, door.other), (door.other, door.one)] {
        if fewest[from] is some(count) { fewest[to] = min(count + 1, fewest[to] else rooms) }
      }
    }
  }

  fewest
}

// What one viewer's panel should show. `doors` are those in reach that the viewer may use.
// `alike` has the sets of homes that are folded, with each home's rooms.
pub data View {
  plan: Plan,
  start: Size,
  depth_limit: Size,
  depths: List<Size?>,
  doors: List<Door>,
  alike: List<List<List<Size>>> = [],
}

pub fn View.new(
  plan: Plan,
  viewer: Viewer,
  start: Size,
  depth_limit: Size,
  is_folded: Bool = false,
) -> View {
  permitted = permitted_doors(plan, viewer)
  depths = fewest_doors(permitted, start, plan.rooms.size)
  doors = permitted.filter(door => depths[door.other] is not none)
  view = View { plan, start, depth_limit, depths, doors }
  if is_folded { View { ..view, alike: view.sets_of_alike_homes() } } else { view }
}

pub fn View.rooms_where(self, is_wanted: fn(Size, Privacy) -> Bool) -> List<Size> {
  List
    .filled_by(@plan.rooms.size, room => Size(room))
    .filter(room => is_wanted(room, @plan.rooms[room].privacy))
}

fn View.depths_without(self, removed: [Size]) -> List<Size?> {
  doors = @doors.filter(door => not removed.has(door.one) and not removed.has(door.other))
  fewest_doors(doors, @start, @plan.rooms.size)
}

// The shared rooms that are out of reach once the removed rooms' doors are walled up.
pub fn View.lost_without(self, removed: [Size]) -> List<Size> {
  after = @depths_without(removed)
  @rooms_where(
    (room, privacy) => privacy is :public | :common
      and @depths[room] is not none
      and after[room] is none
  )
}

// Each home's rooms, as its line lists them.
pub fn View.homes(self) -> List<List<Size>> {
  @rooms_where((room, _) => @plan.rooms[room].home is not none)
    .group_by(room => @plan.rooms[room].home)
    .values()
}

// Returns whether the door between two rooms is for staff only, if there is one.
fn View.door_kind(self, one: Int, other: Int) -> Bool? {
  @plan.doors.first_where(door => joins(door, one, other))?.is_staff_only
}

// Returns the room outside a home that each of its doors leads to, counting staff doors.
pub fn View.exits(self, home: [Size]) -> List<Size> {
  @plan.doors
    .filter(door => home.has(door.one) != home.has(door.other))
    .map(door => if home.has(door.one) { door.other } else { door.one })
}

fn View.are_alike(self, one: [Size], other: [Size]) -> Bool {
  if one.has(@start) or other.has(@start) or one.size != other.size { return false }
  outside = @exits(one).sorted()
  if outside.is_empty() or @exits(other).sorted() != outside { return false }

  (these, those) = (one + outside, other + outside)
  for from in 0..these.size {
    for to in 0..these.size {
      if @door_kind(these[from], these[to]) != @door_kind(those[from], those[to]) { return false }
    }
  }

  true
}

fn View.sets_of_alike_homes(self) -> List<List<List<Size>>> {
  var sets = List<List<List<Size>>>()
  for home in @homes() {
    set = @homes().filter(other => @are_alike(home, other))
    if set.size >= 2 { sets.push_unique(set) }
  }

  sets
}

// The rooms that a room's box stands for. There are none if it's left out.
pub fn View.counted_in(self, room: Size) -> List<Size> {
  set = @alike.first_where(homes => homes.any(home => home.has(room))) else return [room]
  place = set[0].find(room) else return []
  set.map(home => home[place])
}

pub fn View.has_box(self, room: Size) -> Bool {
  @depths[room] is not none and not @counted_in(room).is_empty()
}

pub fn View.counted_name(self, room: Size) -> Text {
  count = @counted_in(room).size
  @names([room]) + if count > 1 { " ×{count}" } else { "" }
}

// The same view, with just the doors that are drawn.
pub fn View.as_drawn(self) -> View {
  View { ..self, doors: @doors.filter(door => @has_box(door.one) and @has_box(door.other)) }
}

fn View.other_private_rooms(self) -> List<Size> {
  own = @homes().filter(home => home.has(@start)).join([]) + [@start]
  @rooms_where((room, privacy) => privacy == :private and not own.has(room))
}

pub fn View.passages(self) -> List<Size> {
  @other_private_rooms().filter(room => not @lost_without([room]).is_empty())
}

pub fn View.behind_private(self) -> List<Size> { @lost_without(@other_private_rooms()) }

// The first rooms of the homes that are out of reach once everyone else's rooms are walled up.
pub fn View.homes_behind_private(self) -> List<Size> {
  var flagged = List<Size>()
  for home in @homes() {
    after = @depths_without(@other_private_rooms().filter(room => not home.has(room)))
    if home.any(room => @depths[room] is not none) and home.all(room => after[room] is none) {
      flagged.push(home[0])
    }
  }

  flagged
}

pub fn View.buried(self) -> List<Size> {
  @rooms_where(
    (room, privacy) => privacy == :common and @depths[room] is some(depth) and depth > @depth_limit
  )
}

// The doors from each room in reach to all the others, added up.
pub fn View.totals(self) -> Map<Size, Int> {
  Map.of(
    @rooms_where((room, _) => @depths[room] is not none),
    room => (room, fewest_doors(@doors, room, @plan.rooms.size).filter_map(count => count).sum()),
  )
}

// Whether the viewer can get to these rooms, and walk around them in this order.
pub fn View.can_circle(self, rooms: [Size]) -> Bool {
  var previous = rooms[rooms.size - 1]
  for room in rooms {
    if not @doors.any(door => joins(door, previous, room)) { return false }
    previous = room
  }

  true
}

// The color that a loop should have in either panel, going by the residents' view.
pub fn View.ring_color(self, rooms: [Size]) -> Str {
  if not @can_circle(rooms) { return "amber" }
  if rooms.any(room => @plan.rooms[room].privacy == :private) { "gray" } else { "green" }
}

// Tries every way to write a loop, and takes the first of those that begin nearest the start.
pub fn View.written_loop(self, rooms: [Size]) -> List<Size> {
  var ways = List<List<Size>>()
  for at in 0..rooms.size {
    way = rooms[at..] + rooms[..at + 1]
    ways += [way, way.reversed()]
  }

  ways.sorted().sorted_by(way => @depths[way[0]] else panic("a loop is in reach"))[0]
}

// The same view, with the private rooms' doors walled up.
pub fn View.outside_private_rooms(self) -> View {
  private = @rooms_where((_, privacy) => privacy == :private)
  doors = @doors.filter(door => not private.has(door.one) and not private.has(door.other))
  View { ..self, doors }
}

// Counts the doors beyond those needed to join the rooms, which is the most loops that there can be
// if none is made of the others.
pub fn View.spare_doors(self) -> Int {
  var spare = 0
  for at, door in @doors {
    if fewest_doors(@doors[..at], door.one, @plan.rooms.size)[door.other] is not none { spare += 1 }
  }

  spare
}

pub fn View.is_on_circular_walk(self, door: Door) -> Bool {
  others = @doors.filter(other => other != door)
  @doors.has(door) and fewest_doors(others, door.one, @plan.rooms.size)[door.other] is not none
}

pub fn View.room_called(self, name: Str) -> Size {
  @plan.rooms.find_where(room => room.name == name) else panic("no room is {name}")
}

pub fn View.names(self, rooms: [Size], separator: Str = ", ") -> Text {
  rooms.map(room => @plan.rooms[room].name).join(separator)
}

// The rows as --text lists them.
pub fn View.rows_in_words(self) -> List<Text> {
  var rows = List<Text>()
  for depth in reverse 0..@plan.rooms.size {
    row = @rooms_where((room, _) => @depths[room] == depth and @has_box(room))
    names = row.map(room => @counted_name(room)).join(", ")
    if not row.is_empty() { rows.push("{"{depth}".pad_start(4)}  {names}") }
  }

  rows
}

// The findings in words that come before the loops, which can be chosen in more than one way.
pub fn View.findings(self) -> List<Text> {
  var found = List<Text>()
  for room in @passages() {
    found.push("Passage: {@names([room])} is the only way to {@names(@lost_without([room]))}")
  }

  found += @listing("Behind private space", @behind_private())
  found += @listing("Home behind private space", @homes_behind_private())
  for room in @buried() {
    depth = @depths[room] else panic("a buried room is in reach")
    found.push("Buried: {@names([room])} is {depth} door{if depth == 1 { "" } else { "s" }} deep")
  }

  unreached = @rooms_where((room, _) => @depths[room] is none)
  closed = @rooms_where((room, privacy) => unreached.has(room) and privacy == :service)
  found += @listing("Out of reach", unreached.filter(room => not closed.has(room)))
  found += @listing("No way in (service)", closed)

  totals = @totals()
  best = totals.keys().filter(room => totals.all((_, total) => totals[room] <= total))
  if best.size < totals.size {
    mean = (F64(totals[best[0]]) / F64(totals.size - 1)).to_fixed(1)
    found.push("Best connected: {@names(best)} ({mean} doors from the rest, on average)")
  }

  found
}

// The first rooms of the homes in each folded set that the viewer can get to.
pub fn View.alike_in_reach(self) -> List<List<Size>> {
  @alike.filter(set => @has_box(set[0][0])).map(set => set.map(home => home[0]))
}

pub fn View.alike_findings(self) -> List<Text> {
  @alike_in_reach().map(homes => "Alike: {@names(homes)}")
}

fn View.listing(self, label: Str, rooms: [Size]) -> List<Text> {
  if rooms.is_empty() { [] } else { ["{label}: {@names(rooms)}"] }
}
