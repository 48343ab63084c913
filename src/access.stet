// Who can get where, and through how many doors.
import ./plan { Plan, RoomId }

part proofs/access

pub table Viewer | title: Str {
  resident       | "Residents"
  staff          | "Staff"
}

// Whether the plan has a door between two rooms that the viewer may use.
pub spec fn has_door(plan: Plan, viewer: Viewer, from: Int, to: Int) -> Bool {
  any door in plan.doors {
    (viewer == :staff or not door.is_staff_only)
      and ((door.one == from and door.other == to) or (door.one == to and door.other == from))
  }
}

// Whether the viewer can walk from `start` to `room` through at most `doors` doors.
pub spec fn can_walk(plan: Plan, viewer: Viewer, start: Int, room: Int, doors: Int) -> Bool {
  decreases doors

  if doors < 0 { return false }
  if room == start { return true }
  any before in 0..plan.rooms.size {
    has_door(plan, viewer, before, room) and can_walk(plan, viewer, start, before, doors - 1)
  }
}

// A plan as one viewer finds it. Everything in a panel is worked out from `neighbors`, which is
// what keeps staff doors out of the residents' panel.
pub type Access {
  pub readonly plan: Plan,
  pub readonly viewer: Viewer,
  pub readonly neighbors: List<List<RoomId>>,
}
  claim @neighbors.size == @plan.rooms.size
  claim every room, others in @neighbors {
    every other in others {
      other < @neighbors.size and has_door(@plan, @viewer, room, other)
    }
  }
  claim every room in 0..@neighbors.size {
    every other in 0..@neighbors.size {
      if has_door(@plan, @viewer, room, other) { @neighbors[room].has(other) }
    }
  }

pub fn Access.new(plan: Plan, viewer: Viewer) -> Access {
  claim result.plan == plan and result.viewer == viewer

  var neighbors = List.filled(plan.rooms.size, List<RoomId>())
  for door in plan.doors {
    if door.is_staff_only and viewer == :resident { continue }
    neighbors[door.one].push(door.other)
    neighbors[door.other].push(door.one)
  }

  Access { plan, viewer, neighbors }
}

// Returns the fewest doors from `start` to each room, or none if there's no way to it.
pub fn Access.depths(self, start: RoomId) -> List<Size?> {
  require start < @plan.rooms.size
  claim result.size == @plan.rooms.size
  claim every room, depth in result {
    every doors: Int {
      can_walk(@plan, @viewer, start, room, doors) == (depth is some(fewest) and fewest <= doors)
    }
  }

  var depths: List<Size?> = List.filled(@neighbors.size, none)
  var row: List<RoomId> = [start], depth: Size = 0
  depths[start] = 0
  while not row.is_empty() {
    invariant depths.size == @neighbors.size and depths[start] == 0
    invariant every room in row { room < depths.size and depths[room] == depth }
    invariant every room, found in depths {
      if found == depth { row.has(room) }
    }

    invariant every room, found in depths {
      if found is some(doors) {
        doors <= depth and can_walk(@plan, @viewer, start, room, doors)
      }
    }

    invariant has_no_shortcut(@plan, @viewer, depths, depth)

    depth += 1
    row = @next_row(row, depth, edit depths)
  }

  proof depths_are_fewest(@plan, @viewer, start, depths, depth)
  depths
}

// Gives `depth` to each room beside `row` that has none yet, and returns those rooms.
fn Access.next_row(self, row: [RoomId], depth: Size, edit depths: List<Size?>) -> List<RoomId> {
  proved require depths.size == @neighbors.size, every room in row { room < depths.size }
  claim depths.size == old depths.size
  claim every room, found in depths {
    found == if result.has(room) { depth } else { (old depths)[room] }
  }

  claim every other in result {
    other < depths.size
      and (old depths)[other] is none
      and any room in row { has_door(@plan, @viewer, room, other) }
  }

  claim every room in row {
    every other, found in depths {
      if has_door(@plan, @viewer, room, other) { found is not none }
    }
  }

  var next = List<RoomId>()
  for room in row {
    for other in @neighbors[room] {
      if depths[other] is none {
        depths[other] = depth
        next.push(other)
      }
    }
  }

  next
}
