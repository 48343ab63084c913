// Who can get where, and through how many doors.
import ./plan { Door, Plan, RoomId }

part proofs/access

pub table Viewer | title: Str {
  resident       | "Residents"
  staff          | "Staff"
}

pub fn Viewer.may_use(self, door: Door) -> Bool { self == :staff or not door.is_staff_only }

// The rooms that a walk may not enter. It may still begin in one.
pub type Avoid =
  | nothing
  | room(RoomId)
  | private_rooms(except: List<RoomId>)  // apart from the homes that these rooms are in
  | outside(home: RoomId)

pub spec fn are_in_one_home(plan: Plan, room: Int, other: Int) -> Bool {
  0 <= room < plan.rooms.size
    and 0 <= other < plan.rooms.size
    and plan.rooms[room].home is not none
    and plan.rooms[room].home == plan.rooms[other].home
}

pub spec fn is_avoided(plan: Plan, avoid: Avoid, room: Int) -> Bool {
  match avoid {
    :nothing => false
    :room(removed) => room == removed
    :private_rooms(except) => 0 <= room < plan.rooms.size
      and plan.rooms[room].privacy == :private
      and every own in except { not are_in_one_home(plan, room, own) }
    :outside(home) => 0 <= room < plan.rooms.size and plan.rooms[room].home != home
  }
}

// Whether the plan has a door between two rooms that the viewer may use.
pub spec fn has_door(plan: Plan, viewer: Viewer, from: Int, to: Int) -> Bool {
  any door in plan.doors {
    (viewer == :staff or not door.is_staff_only)
      and ((door.one == from and door.other == to) or (door.one == to and door.other == from))
  }
}

// Whether the viewer can walk from `start` to `room` through at most `doors` doors.
pub spec fn can_walk(
  plan: Plan,
  viewer: Viewer,
  avoid: Avoid,
  start: Int,
  room: Int,
  doors: Int,
) -> Bool {
  decreases doors

  if doors < 0 { return false }
  if room == start { return true }
  if is_avoided(plan, avoid, room) { return false }
  any before in 0..plan.rooms.size {
    has_door(plan, viewer, before, room) and can_walk(plan, viewer, avoid, start, before, doors - 1)
  }
}

pub spec fn can_reach(plan: Plan, viewer: Viewer, avoid: Avoid, start: Int, room: Int) -> Bool {
  any doors: Int { can_walk(plan, viewer, avoid, start, room, doors) }
}

// A plan as one viewer finds it. Everything in a panel is worked out from `neighbors`, which is
// what keeps staff doors out of the residents' panel.
pub type Access {
  pub readonly plan: Plan,
  pub readonly viewer: Viewer,
  pub readonly neighbors: List<List<RoomId>>,
}
  claim @neighbors.size == @plan.rooms.size
  claim every room, others in @neighbors {
    every other in others {
      other < @neighbors.size and has_door(@plan, @viewer, room, other)
    }
  }
  claim every room in 0..@neighbors.size {
    every other in 0..@neighbors.size {
      if has_door(@plan, @viewer, room, other) { @neighbors[room].has(other) }
    }
  }

pub fn Access.new(plan: Plan, viewer: Viewer) -> Access {
  claim result.plan == plan and result.viewer == viewer

  var neighbors = List.filled(plan.rooms.size, List<RoomId>())
  for door in plan.doors {
    if not viewer.may_use(door) { continue }
    neighbors[door.one].push(door.other)
    neighbors[door.other].push(door.one)
  }

  Access { plan, viewer, neighbors }
}

// Returns the fewest doors from `start` to each room, or none if there's no way to it.
pub fn Access.depths(self, avoid: Avoid, start: RoomId) -> List<Size?> {
  require start < @plan.rooms.size
  claim result.size == @plan.rooms.size
  claim every room, depth in result {
    every doors: Int {
      can_walk(@plan, @viewer, avoid, start, room, doors)
        == (depth is some(fewest) and fewest <= doors)
    }
  }

  var depths: List<Size?> = List.filled(@neighbors.size, none)
  var row: List<RoomId> = [start], depth: Size = 0
  depths[start] = 0
  while not row.is_empty() {
    invariant every room in row { room < depths.size and depths[room] == depth }
    invariant every room, found in depths {
      if found == depth { row.has(room) }
    }

    invariant every room, found in depths {
      if found is some(doors) {
        doors <= depth and can_walk(@plan, @viewer, avoid, start, room, doors)
      }
    }

    // Every door from a finished row has been followed, which is why no depth is too large.
    invariant has_no_shortcut(@plan, @viewer, avoid, depths, depth)

    depth += 1
    row = @next_row(avoid, row, depth, edit depths)
  }

  proof depths_are_fewest(@plan, @viewer, avoid, start, depths, depth)
  depths
}

// Returns whether there's any way from `start` to each room.
pub fn Access.reached(self, avoid: Avoid, start: RoomId) -> List<Bool> {
  require start < @plan.rooms.size
  claim result.size == @plan.rooms.size
  claim every room, reached in result { reached == can_reach(@plan, @viewer, avoid, start, room) }

  depths = @depths(avoid, start)
  prove every room, depth in depths {
    if depth is some(doors) { can_walk(@plan, @viewer, avoid, start, room, doors) }
  }

  depths.map(depth => depth is not none)
}

// Gives `depth` to each room beside `row` that has none yet, and returns those rooms.
fn Access.next_row(
  self,
  avoid: Avoid,
  row: [RoomId],
  depth: Size,
  edit depths: List<Size?>,
) -> List<RoomId> {
  proved require depths.size == @neighbors.size, every room in row { room < depths.size }
  claim depths.size == old depths.size
  claim every room, found in depths {
    found == if result.has(room) { depth } else { (old depths)[room] }
  }

  claim every other in result {
    other < depths.size
      and (old depths)[other] is none
      and not is_avoided(@plan, avoid, other)
      and any room in row { has_door(@plan, @viewer, room, other) }
  }

  claim every room in row {
    every other, found in depths {
      if has_door(@plan, @viewer, room, other) and not is_avoided(@plan, avoid, other) {
        found is not none
      }
    }
  }

  var next = List<RoomId>()
  for room in row {
    for other in @neighbors[room] {
      if depths[other] is none and @may_enter(avoid, other) {
        depths[other] = depth
        next.push(other)
      }
    }
  }

  next
}

fn Access.may_enter(self, avoid: Avoid, room: RoomId) -> Bool {
  match avoid {
    :nothing => true
    :room(removed) => room != removed
    :private_rooms(except) =>
      @plan.rooms[room].privacy != :private or except.any(own => @plan.share_a_home(room, own))
    :outside(home) => @plan.rooms[room].home == home
  }
}
