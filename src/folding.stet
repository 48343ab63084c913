// Finds the homes that are alike, so that each set of them can be shown once.
import ./access { Avoid, Viewer, can_walk, has_door, is_avoided }
import ./plan { Plan, RoomId }

part proofs/folding

// Each room is counted in the box of its stand-in. That's the room itself, unless it's left out.
pub type Folding { pub readonly stand_ins: List<RoomId>, pub readonly counts: List<Size> }
  claim @counts.size == @stand_ins.size
  claim every stand_in in @stand_ins {
    stand_in < @stand_ins.size and @stand_ins[stand_in] == stand_in
  }
  claim every room, count in @counts { count == @stand_ins.count(stand_in => stand_in == room) }

// Leaves nothing out unless `is_wanted`.
pub fn Folding.new(plan: Plan, start: RoomId, is_wanted: Bool) -> Folding {
  require start < plan.rooms.size
  claim result.stand_ins.size == plan.rooms.size
  claim every room, stand_in in result.stand_ins {
    stand_in == room or (is_wanted and are_twins(plan, start, room, stand_in))
  }

  shown_as = if is_wanted { first_alike(plan, start) } else { Map() }
  stand_ins: List<RoomId> = List.filled_by(plan.rooms.size, room => {
    home = plan.rooms[room].home else return room
    (shown_as.get(home) else home) + room - home
  })

  var counts: List<Size> = List.filled(stand_ins.size, 0)
  for stand_in in stand_ins { counts[stand_in] += 1 }
  Folding { stand_ins, counts }
}

// Whether a room stands for itself, and so isn't left out.
pub fn Folding.is_shown(self, room: RoomId) -> Bool { @stand_ins.get(room) == room }

// Returns, for each home that could be alike to another, the first that's listed with its shape.
fn first_alike(plan: Plan, start: RoomId) -> Map<RoomId, RoomId> {
  claim are_firsts(plan, start, result)

  var firsts = Map<Shape, RoomId>(), found = Map<RoomId, RoomId>()
  for home, room in plan.rooms {
    invariant are_firsts(plan, start, found) and every done, _ in found { done < home }
    invariant every shape, first in firsts {
      has_shape(plan, first, shape) and found.get(first) == first
    }

    if room.home != home or plan.rooms[start].home == home { continue }
    shape = Shape(plan, home)
    if not shape.has_way_out() { continue }
    first: RoomId = firsts.get_or_insert(shape, home)
    proof one_shape_can_be_swapped(plan, home, first, shape)
    found[home] = first
  }

  found
}

// One side of a home's door. A room inside is numbered from the home's first, and one outside from
// the plan's.
type Side { is_inside: Bool, room: Size }

Side is Ordered

// All that alike homes have in common. Each door is here both ways round, and they're sorted, so
// that it doesn't matter how the plan lists them.
type Shape { room_count: Size, doors: List<(Side, Side, Bool)> }

fn Shape.new(plan: Plan, home: RoomId) -> Shape {
  proved require home < plan.rooms.size and plan.rooms[home].home == home
  claim has_shape(plan, home, result)

  var doors = List<(Side, Side, Bool)>()
  for door in plan.doors {
    (one, other) = (side(plan, home, door.one), side(plan, home, door.other))
    if one.is_inside or other.is_inside {
      doors.push((one, other, door.is_staff_only))
      doors.push((other, one, door.is_staff_only))
    }
  }

  last = plan.rooms.find_last_where(room => room.home == home) else panic("a home has a room")
  proof rooms_are_together(plan, home, last)
  Shape { room_count: last - home + 1, doors: doors.sorted() }
}

fn side(plan: Plan, home: RoomId, room: RoomId) -> Side {
  is_inside = plan.rooms[room].home == home
  Side { is_inside, room: if is_inside { room - home } else { room } }
}

fn Shape.has_way_out(self) -> Bool { @doors.any(((_, to, _)) => not to.is_inside) }
