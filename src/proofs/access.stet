// Why a search that goes row by row finds the fewest doors.
part of access

// No door from a room that's shallower than `limit` leads more than one row up.
spec fn has_no_shortcut(
  plan: Plan,
  viewer: Viewer,
  avoid: Avoid,
  depths: [Size?],
  limit: Int,
) -> Bool {
  every from, from_depth in depths {
    every to, to_depth in depths {
      if from_depth is some(low)
          and low < limit
          and has_door(plan, viewer, from, to)
          and not is_avoided(plan, avoid, to) {
        to_depth is some(high) and high <= low + 1
      }
    }
  }
}

proof fn depths_are_fewest(
  plan: Plan,
  viewer: Viewer,
  avoid: Avoid,
  start: Int,
  depths: [Size?],
  limit: Int,
) {
  require depths.size == plan.rooms.size, 0 <= start < depths.size, depths[start] == 0
  require has_no_shortcut(plan, viewer, avoid, depths, limit)
  require every room, found in depths {
    if found is some(doors) {
      doors < limit and can_walk(plan, viewer, avoid, start, room, doors)
    }
  }

  claim every room, depth in depths {
    every doors: Int {
      can_walk(plan, viewer, avoid, start, room, doors)
        == (depth is some(fewest) and fewest <= doors)
    }
  } by {
    no_walk_is_shorter(plan, viewer, avoid, start, depths, limit, room, doors)
    if depth is some(fewest) {
      spare_doors_do_no_harm(plan, viewer, avoid, start, room, fewest, doors)
    }
  }
}

proof fn no_walk_is_shorter(
  plan: Plan,
  viewer: Viewer,
  avoid: Avoid,
  start: Int,
  depths: [Size?],
  limit: Int,
  room: Int,
  doors: Int,
) {
  require depths.size == plan.rooms.size, 0 <= start < depths.size, depths[start] == 0
  require 0 <= room < depths.size
  require has_no_shortcut(plan, viewer, avoid, depths, limit)
  require every found in depths {
    if found is some(depth) { depth < limit }
  }

  claim if can_walk(plan, viewer, avoid, start, room, doors) {
    depths[room] is some(depth) and depth <= doors
  }

  decreases doors

  if doors > 0 {
    prove every before in 0..depths.size {
      if can_walk(plan, viewer, avoid, start, before, doors - 1) {
        depths[before] is some(depth) and depth < doors
      }
    } by {
      no_walk_is_shorter(plan, viewer, avoid, start, depths, limit, before, doors - 1)
    }
  }
}

proof fn spare_doors_do_no_harm(
  plan: Plan,
  viewer: Viewer,
  avoid: Avoid,
  start: Int,
  room: Int,
  few: Int,
  many: Int,
) {
  claim if few <= many and can_walk(plan, viewer, avoid, start, room, few) {
    can_walk(plan, viewer, avoid, start, room, many)
  }

  decreases few

  if 0 < few <= many {
    prove every before in 0..plan.rooms.size {
      if can_walk(plan, viewer, avoid, start, before, few - 1) {
        can_walk(plan, viewer, avoid, start, before, many - 1)
      }
    } by {
      spare_doors_do_no_harm(plan, viewer, avoid, start, before, few - 1, many - 1)
    }
  }
}

pub proof fn a_walk_misses_what_is_avoided(
  plan: Plan,
  viewer: Viewer,
  avoid: Avoid,
  missed: RoomId,
  start: Int,
  room: Int,
  doors: Int,
) {
  require is_avoided(plan, avoid, missed)
  claim if can_walk(plan, viewer, avoid, start, room, doors) {
    can_walk(plan, viewer, :room(missed), start, room, doors)
  }

  decreases doors

  if doors > 0 {
    prove every before in 0..plan.rooms.size {
      if can_walk(plan, viewer, avoid, start, before, doors - 1) {
        can_walk(plan, viewer, :room(missed), start, before, doors - 1)
      }
    } by {
      a_walk_misses_what_is_avoided(plan, viewer, avoid, missed, start, before, doors - 1)
    }
  }
}

// Whether these are the fewest doors from one room to each of the others.
pub spec fn are_depths(plan: Plan, viewer: Viewer, from: RoomId, depths: [Size?]) -> Bool {
  depths.size == plan.rooms.size and every room, depth in depths {
    every doors: Int {
      can_walk(plan, viewer, :nothing, from, room, doors)
        == (depth is some(fewest) and fewest <= doors)
    }
  }
}
