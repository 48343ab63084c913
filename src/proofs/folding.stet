// Why a room has all in common with its stand-in: if their two homes trade rooms, the plan is the
// same as before.
part of folding

spec fn is_in(plan: Plan, home: RoomId, room: Int) -> Bool {
  0 <= room < plan.rooms.size and plan.rooms[room].home == home
}

// Returns where a room ends up if two homes trade rooms.
pub spec fn swapped(plan: Plan, one: RoomId, other: RoomId, room: Int) -> Int {
  if is_in(plan, one, room) { return room - one + other }
  if is_in(plan, other, room) { room - other + one } else { room }
}

// Whether each room of one home has its like in the other, and each door is still there afterward.
pub spec fn can_swap(plan: Plan, one: RoomId, other: RoomId) -> Bool {
  rooms_pair_up = every room in 0..plan.rooms.size {
    (not is_in(plan, one, room) or is_in(plan, other, room - one + other))
      and (not is_in(plan, other, room) or is_in(plan, one, room - other + one))
  }

  is_in(plan, one, one)
    and is_in(plan, other, other)
    and rooms_pair_up
    and every door in plan.doors {
      has_door_of_kind(
        plan,
        swapped(plan, one, other, door.one),
        swapped(plan, one, other, door.other),
        door.is_staff_only,
      )
    }
}

spec fn has_door_of_kind(plan: Plan, from: Int, to: Int, is_staff_only: Bool) -> Bool {
  any door in plan.doors {
    door.is_staff_only == is_staff_only
      and ((door.one == from and door.other == to) or (door.one == to and door.other == from))
  }
}

// Whether there's a door between two different homes.
spec fn are_joined(plan: Plan, one: RoomId, other: RoomId) -> Bool {
  one != other and any door in plan.doors {
    (is_in(plan, one, door.one) and is_in(plan, other, door.other))
      or (is_in(plan, other, door.one) and is_in(plan, one, door.other))
  }
}

// Whether two rooms have the same place in homes that can trade rooms, and have neither the start
// nor a door between them.
pub spec fn are_twins(plan: Plan, start: RoomId, room: RoomId, twin: RoomId) -> Bool {
  room < plan.rooms.size
    and twin < plan.rooms.size
    and plan.rooms[room].home is some(one)
    and plan.rooms[twin].home is some(other)
    and room - one == twin - other
    and not is_in(plan, one, start)
    and not is_in(plan, other, start)
    and can_swap(plan, one, other)
    and not are_joined(plan, one, other)
}

// Whether each room is counted in its own box or a twin's.
pub spec fn Folding.is_for(self, plan: Plan, start: RoomId) -> Bool {
  @stand_ins.size == plan.rooms.size and every room, stand_in in @stand_ins {
    stand_in == room or are_twins(plan, start, room, stand_in)
  }
}

// A door never ends up inside one box.
pub proof fn neighbors_keep_apart(
  folding: Folding,
  plan: Plan,
  viewer: Viewer,
  start: RoomId,
  from: RoomId,
  to: RoomId,
) {
  require folding.is_for(plan, start), has_door(plan, viewer, from, to)
  claim folding.stand_ins[from] != folding.stand_ins[to]
}

spec fn are_firsts(plan: Plan, start: RoomId, found: Map<RoomId, RoomId>) -> Bool {
  every home, first in found {
    found.get(first) == first
      and not is_in(plan, home, start)
      and can_swap(plan, home, first)
      and not are_joined(plan, home, first)
  }
}

// Whether a side of one of a home's doors stands for this room.
spec fn is_side(plan: Plan, home: RoomId, side: Side, room: Int) -> Bool {
  side.is_inside == is_in(plan, home, room)
    and room == side.room + if side.is_inside { home } else { 0 }
}

spec fn lists_door(
  plan: Plan,
  home: RoomId,
  doors: [(Side, Side, Bool)],
  from: Int,
  to: Int,
  is_staff_only: Bool,
) -> Bool {
  any listed in doors {
    is_side(plan, home, listed.0, from)
      and is_side(plan, home, listed.1, to)
      and listed.2 == is_staff_only
  }
}

spec fn has_shape(plan: Plan, home: RoomId, shape: Shape) -> Bool {
  has_rooms = shape.room_count > 0
    and home + shape.room_count <= plan.rooms.size
    and every room in 0..plan.rooms.size {
      is_in(plan, home, room) == (home <= room < home + shape.room_count)
    }

  none_is_extra = every listed in shape.doors {
    any door in plan.doors {
      door.is_staff_only == listed.2
        and ((is_side(plan, home, listed.0, door.one) and is_side(plan, home, listed.1, door.other))
          or (is_side(plan, home, listed.0, door.other)
            and is_side(plan, home, listed.1, door.one)))
    }
  }

  none_is_missed = every door in plan.doors {
    if is_in(plan, home, door.one) or is_in(plan, home, door.other) {
      lists_door(plan, home, shape.doors, door.one, door.other, door.is_staff_only)
    }
  }

  has_rooms and none_is_extra and none_is_missed
}

proof fn rooms_are_together(plan: Plan, home: RoomId, last: Int) {
  require is_in(plan, home, last)
  claim every room in home..=last { is_in(plan, home, room) }
  decreases last

  if last > home { rooms_are_together(plan, home, last - 1) }
}

proof fn one_shape_can_be_swapped(plan: Plan, one: RoomId, other: RoomId, shape: Shape) {
  require has_shape(plan, one, shape), has_shape(plan, other, shape)
  claim can_swap(plan, one, other) and not are_joined(plan, one, other)
}

// A walk is still a walk after two homes trade rooms, if what it avoids is traded too.
pub proof fn a_walk_can_be_swapped(
  plan: Plan,
  viewer: Viewer,
  one: RoomId,
  other: RoomId,
  avoid: Avoid,
  avoid_after: Avoid,
  start: Int,
  room: Int,
  doors: Int,
) {
  require can_swap(plan, one, other), 0 <= room < plan.rooms.size
  require every each in 0..plan.rooms.size {
    is_avoided(plan, avoid, each) == is_avoided(plan, avoid_after, swapped(plan, one, other, each))
  }

  claim if can_walk(plan, viewer, avoid, start, room, doors) {
    can_walk(
      plan,
      viewer,
      avoid_after,
      swapped(plan, one, other, start),
      swapped(plan, one, other, room),
      doors,
    )
  }

  decreases doors

  if doors > 0 {
    prove every before in 0..plan.rooms.size {
      if has_door(plan, viewer, before, room)
          and can_walk(plan, viewer, avoid, start, before, doors - 1) {
        0 <= swapped(plan, one, other, before) < plan.rooms.size
          and has_door(
            plan,
            viewer,
            swapped(plan, one, other, before),
            swapped(plan, one, other, room),
          )
          and can_walk(
            plan,
            viewer,
            avoid_after,
            swapped(plan, one, other, start),
            swapped(plan, one, other, before),
            doors - 1,
          )
      }
    } by {
      a_walk_can_be_swapped(plan, viewer, one, other, avoid, avoid_after, start, before, doors - 1)
    }
  }
}

pub proof fn walks_are_the_same(
  plan: Plan,
  viewer: Viewer,
  one: RoomId,
  other: RoomId,
  avoid: Avoid,
  avoid_after: Avoid,
  start: RoomId,
) {
  require can_swap(plan, one, other), start < plan.rooms.size
  require every each in 0..plan.rooms.size {
    is_avoided(plan, avoid, each) == is_avoided(plan, avoid_after, swapped(plan, one, other, each))
  }

  claim every room in 0..plan.rooms.size {
    every doors: Int {
      can_walk(plan, viewer, avoid, start, room, doors) == can_walk(
        plan,
        viewer,
        avoid_after,
        swapped(plan, one, other, start),
        swapped(plan, one, other, room),
        doors,
      )
    }
  } by {
    a_walk_can_be_swapped(plan, viewer, one, other, avoid, avoid_after, start, room, doors)
    a_walk_can_be_swapped(
      plan,
      viewer,
      one,
      other,
      avoid_after,
      avoid,
      swapped(plan, one, other, start),
      swapped(plan, one, other, room),
      doors,
    )
  }
}

// Depths add up the same after two homes trade rooms. The pairs before `done` are traded back.
pub proof fn sums_are_the_same(
  plan: Plan,
  one: RoomId,
  other: RoomId,
  before: [Size?],
  after: [Size?],
  done: Int,
) {
  require can_swap(plan, one, other), 0 <= done <= plan.rooms.size
  require before.size == plan.rooms.size, after.size == plan.rooms.size
  require every room in 0..plan.rooms.size {
    twin = swapped(plan, one, other, room)
    before[room] == after[if min(room, twin) < done { room } else { twin }]
  }

  claim before.sum(depth => depth else 0) == after.sum(depth => depth else 0)
  decreases plan.rooms.size - done

  if done < plan.rooms.size {
    twin = max(done, swapped(plan, one, other, done))
    sums_are_the_same(plan, one, other, before, after.swapped(done, twin), done + 1)
  }
}
