// Finds the circular walks of a whole plan. loop_list.stet chooses the ones that a panel lists.
import ./access { Access, Avoid, Viewer, are_depths, can_reach, can_walk, has_door }
import ./plan { Plan, RoomId }

part proofs/loops

// The kinds of loop. One with a smaller rank is a better walk, and is listed first.
pub table Kind    | rank: Int {
  for_all         | 1  // Residents can take it, and it has no private room.
  through_private | 2  // Residents can take it, but it has a private room.
  for_staff       | 3  // It has a staff door, or residents can't get to it from the start.
}

// The rooms of a circular walk, in order. A door leads from the last back to the first.
pub data Loop { rooms: List<RoomId>, kind: Kind } where rooms.size >= 3

// Whether the viewer has a door from each room to the next.
pub spec fn is_walk(plan: Plan, viewer: Viewer, rooms: [RoomId]) -> Bool {
  every at in 1..rooms.size { has_door(plan, viewer, rooms[at - 1], rooms[at]) }
}

// Whether a door also leads from the last room back to the first.
spec fn is_circular(plan: Plan, viewer: Viewer, rooms: [RoomId]) -> Bool {
  rooms.size > 0
    and is_walk(plan, viewer, rooms)
    and has_door(plan, viewer, rooms[rooms.size - 1], rooms[0])
}

// Whether the viewer can get to the rooms from the start, and walk all the way around them.
pub spec fn can_circle(plan: Plan, viewer: Viewer, start: Int, rooms: [RoomId]) -> Bool {
  is_circular(plan, viewer, rooms) and can_reach(plan, viewer, :nothing, start, rooms[0])
}

pub spec fn enters_private_room(plan: Plan, rooms: [RoomId]) -> Bool {
  any room in rooms {
    room < plan.rooms.size and plan.rooms[room].privacy == :private
  }
}

// Whether the viewer can take a loop, and it's of the right kind.
pub spec fn Loop.is_for(self, plan: Plan, viewer: Viewer, start: RoomId) -> Bool {
  residents_can = can_circle(plan, :resident, start, @rooms)
  can_circle(plan, viewer, start, @rooms)
    and (@kind == :for_staff) == (not residents_can)
    and (@kind == :for_all) == (residents_can and not enters_private_room(plan, @rooms))
}

// Returns the loops in reach, none of which can be put together from the others. They're by kind,
// and the residents' are in the same order for both viewers.
pub fn find(access: Access, start: RoomId) -> List<Loop> {
  require start < access.plan.rooms.size
  claim every found in result { found.is_for(access.plan, access.viewer, start) }

  residents = Access(access.plan, :resident)
  depths = access.depths(:nothing, start)
  is_reached = residents.reached(:nothing, start)
  circular_walks(access, residents, start).map(walk => {
    rooms = as_written(access, start, depths, walk)
    Loop { rooms, kind: kind_of(rooms, residents, is_reached) }
  })
}

// `is_reached` says which rooms residents can get to from the start.
fn kind_of(rooms: [RoomId], residents: Access, is_reached: [Bool]) -> Kind {
  proved require residents.viewer == :resident
  claim (result != :for_staff)
    == (is_circular(residents.plan, :resident, rooms) and is_reached.get(rooms[0]) == true)

  doors = doors_along(rooms)
  prove if rooms.size > 0 { doors[rooms.size - 1] == (rooms[rooms.size - 1], rooms[0]) }
  has_staff_door = doors.any(((from, to)) => not residents.neighbors[from].has(to))
  if has_staff_door or not is_reached[rooms[0]] { return :for_staff }
  if rooms.any(room => is_private(residents.plan, room)) { :through_private } else { :for_all }
}

fn is_private(plan: Plan, room: RoomId) -> Bool { plan.rooms[room].privacy == :private }

// A residence can have far too many circular walks to draw, so this returns a set of short ones
// from which all the others can be put together. Each kind only adds what the kinds before it
// lack, or an apartment or a staff door across a walk would split it into two of a worse kind.
fn circular_walks(access: Access, residents: Access, start: RoomId) -> List<List<RoomId>> {
  proved require residents.plan == access.plan and residents.viewer == :resident
  claim every walk in result { is_circular(access.plan, access.viewer, walk) }

  var built = Map<RoomId, List<RoomId>>()
  for_residents = build_doors(residents, :nothing, start, edit built)
  for_staff = build_doors(access, :nothing, start, edit built)
  walks_for_all(residents, start) + private_walks(residents.plan, for_residents) + for_staff
}

// Private rooms may divide the others into several areas, and each is built by itself.
fn walks_for_all(residents: Access, start: RoomId) -> List<List<RoomId>> {
  claim every walk in result { is_circular(residents.plan, residents.viewer, walk) }

  var built = Map<RoomId, List<RoomId>>(), walks = List<List<RoomId>>()
  for room in nearest_first(residents, :nothing, start) {
    if is_private(residents.plan, room) or built.has(room) { continue }
    walks += build_doors(residents, :private_rooms([]), room, edit built)
  }

  walks
}

// Goes through the residents' walks from the shortest, and keeps each that can't be put together
// from those already kept and the walks for all. The walks for all can make up any difference
// outside private rooms, so only the private rooms' doors are compared.
fn private_walks(plan: Plan, walks: [List<RoomId>]) -> List<List<RoomId>> {
  claim every walk in result { walks.has(walk) }

  // Doors are numbered as they were built, so that few walks have the same highest one.
  numbered = Set.of(walks.flat_map(walk => private_doors(plan, walk)))
  var kept = List<List<RoomId>>(), by_highest = Map<Int, Set<Int>>()
  for walk in walks.sorted_by(each => each.size) {
    numbers = numbers_of(private_doors(plan, walk), numbered)
    if add_if_new(edit by_highest, numbers) { kept.push(walk) }
  }

  kept
}

fn private_doors(plan: Plan, rooms: [RoomId]) -> List<(RoomId, RoomId)> {
  doors_of(rooms).filter(((one, other)) => is_private(plan, one) or is_private(plan, other))
}

// Returns a loop's doors, each from the room that the plan lists earlier, so that the direction
// doesn't matter.
pub fn doors_of(rooms: [RoomId]) -> List<(RoomId, RoomId)> {
  doors_along(rooms).map(((from, to)) => (min(from, to), max(from, to)))
}

fn numbers_of(doors: [(RoomId, RoomId)], numbered: Set<(RoomId, RoomId)>) -> Set<Int> {
  Set.of(doors.map(door => numbered.position(door) else panic("it's numbered")))
}

// Returns false if `doors` can be put together from the sets so far, where a door that's in two of
// them drops out. This is Gaussian elimination, and each set is kept under its highest door.
fn add_if_new(edit by_highest: Map<Int, Set<Int>>, take doors: Set<Int>) -> Bool {
  while doors.keys().max() is some(highest) {
    if not by_highest.has(highest) {
      by_highest[highest] = doors
      return true
    }

    for door in by_highest[highest] {
      if not doors.swap_remove(door) { doors.add(door) }
    }
  }

  false
}

// Adds the doors of `access` that `built` lacks, a room at a time outward from `first`, and returns
// the loops that they close. A room's first door attaches it, and each further door closes one.
//
// Every tie goes to the room that's listed first, or to the door that was built first. So of
// several alike homes, the first gets each door before the others, and a door between rooms that
// --fold shows always closes a loop among such rooms. That's why folding never has to add a loop.
fn build_doors(
  access: Access,
  avoid: Avoid,
  first: RoomId,
  edit built: Map<RoomId, List<RoomId>>,
) -> List<List<RoomId>> {
  proved require has_only_doors(access, built)
  claim has_only_doors(access, built)
  claim every walk in result { is_circular(access.plan, access.viewer, walk) }

  var walks = List<List<RoomId>>()
  for room in nearest_first(access, avoid, first) {
    joined = Set.of(built.get_or_insert(room, []))
    var waiting = access.neighbors[room].filter(other => built.has(other) and not joined.has(other))
    waiting.sort()
    while not waiting.is_empty() {
      invariant has_only_doors(access, built)

      invariant every other in waiting { has_door(access.plan, access.viewer, room, other) }

      var other = waiting[0]
      if not built[room].is_empty() {
        way = shortest_way(built, room, Set.of(waiting))
        other = way[0]
        prove every at in 1..way.size { has_door(access.plan, access.viewer, way[at], way[at - 1]) }
        walks.push(way)
      }

      waiting.retain(each => each != other)
      built[room].push(other)
      built[other].push(room)
    }
  }

  walks
}

// Returns the rooms in reach.
fn nearest_first(access: Access, avoid: Avoid, start: RoomId) -> List<RoomId> {
  var found = List<(Size, RoomId)>()
  for room, depth in access.depths(avoid, start) {
    if depth is some(doors) { found.push((doors, room)) }
  }

  found.sorted().map(((_, room)) => room)
}

// Returns the rooms on a shortest way from the nearest of `goals` to `room`, with both ends.
fn shortest_way(
  built: Map<RoomId, List<RoomId>>,
  room: RoomId,
  goals: Set<RoomId>,
) -> List<RoomId> {
  claim result.size > 0 and goals.has(result[0]) and result[result.size - 1] == room
  claim every at in 1..result.size {
    built.has(result[at]) and built[result[at]].has(result[at - 1])
  }

  var came_from = Map.of_pairs([(room, room)]), queue = Deque<RoomId>()
  queue.push_back(room)
  while queue.pop_front() is some(here) {
    invariant leads_back(came_from, built, room)
    invariant every queued in queue.items() { came_from.has(queued) }

    for next in built[here] {
      invariant leads_back(came_from, built, room) and came_from.has(here)
      invariant every queued in queue.items() { came_from.has(queued) }

      if came_from.has(next) { continue }
      came_from[next] = here
      if goals.has(next) { return trace_back(came_from, next) }
      queue.push_back(next)
    }
  }

  panic("the rooms built so far are all joined")
}

fn trace_back(came_from: Map<RoomId, RoomId>, end: RoomId) -> List<RoomId> {
  claim result.size > 0 and result[0] == end
  claim came_from.get(result[result.size - 1]) == result[result.size - 1]
  claim every at in 1..result.size {
    came_from.get(result[at - 1]) == result[at] and result[at - 1] != result[at]
  }

  var way: List<RoomId> = [end], here = end
  while came_from[here] != here {
    invariant way.size > 0 and way[0] == end and way[way.size - 1] == here

    here = came_from[here]
    way.push(here)
  }

  way
}

// Returns the two rooms of each door along a loop.
pub fn doors_along(rooms: [RoomId]) -> List<(RoomId, RoomId)> {
  List.filled_by(rooms.size, at => (rooms[at], rooms[(at + 1) % rooms.size]))
}

// Begins a loop where someone who comes from the start would join it, and goes on toward the
// neighbor that the plan lists first. So a loop is written the same way however it was found.
fn as_written(access: Access, start: RoomId, depths: [Size?], rooms: [RoomId]) -> List<RoomId> {
  proved require are_depths(access.plan, access.viewer, start, depths)
  proved require is_circular(access.plan, access.viewer, rooms)
  claim can_circle(access.plan, access.viewer, start, result)

  nearest = rooms.find_min_by(room => (depth_of(depths, room), room)) else panic("a loop has rooms")
  prove can_walk(
    access.plan,
    access.viewer,
    :nothing,
    start,
    rooms[nearest],
    depth_of(depths, rooms[nearest]),
  )
  var written = rooms[nearest..] + rooms[..nearest]
  if written[1] > written[written.size - 1] { written[1..].reverse() }
  written
}

fn depth_of(depths: [Size?], room: RoomId) -> Size { depths[room] else panic("a loop is in reach") }
