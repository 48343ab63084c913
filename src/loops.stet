// Finds circular walks.
import ./access { Access }
import ./plan { RoomId }
import ./survey { Survey }

// The rooms of a circular walk, in order. A door leads from the last back to the first. A loop is
// for staff only if it has a staff door, or if residents can't get to it from the start.
pub data Loop { rooms: List<RoomId>, is_staff_only: Bool } where rooms.size >= 3

// Returns the panel's loops. Each has a door that no earlier one has.
pub fn find(survey: Survey) -> List<Loop> {
  residents = Access(survey.access.plan, :resident)
  is_reached = residents.reached(:nothing, survey.start)
  circular_walks(survey).map(rooms => Loop {
    rooms,
    is_staff_only: not is_reached[rooms[0]]
      or doors_along(rooms).any(((from, to)) => not residents.neighbors[from].has(to)),
  })
}

// A residence can have far too many circular walks to draw, so this returns a set of short ones
// from which all the others can be put together. It rebuilds the plan a room at a time, from the
// start upward. A room's first door attaches it, and each further door closes one new loop.
fn circular_walks(survey: Survey) -> List<List<RoomId>> {
  var built = Map<RoomId, List<RoomId>>(), walks = List<List<RoomId>>()
  for room in survey.rows().join([]) {
    var waiting = survey.access.neighbors[room].filter(other => built.has(other))
    built[room] = []
    while not waiting.is_empty() {
      var other = waiting[0]
      if not built[room].is_empty() {
        way = shortest_way(built, room, Set.of(waiting))
        other = way[0]
        walks.push(from_lowest_room(survey, way))
      }

      waiting.retain(each => each != other)
      built[room].push(other)
      built[other].push(room)
    }
  }

  walks
}

// Returns the rooms on a shortest way from the nearest of `goals` to `room`, with both ends.
fn shortest_way(
  built: Map<RoomId, List<RoomId>>,
  room: RoomId,
  goals: Set<RoomId>,
) -> List<RoomId> {
  var came_from = Map.of_pairs([(room, room)]), queue = Deque<RoomId>()
  queue.push_back(room)
  while queue.pop_front() is some(here) {
    for next in built[here] {
      if came_from.has(next) { continue }
      came_from[next] = here
      if goals.has(next) { return trace_back(came_from, next) }
      queue.push_back(next)
    }
  }

  panic("the rooms built so far are all joined")
}

fn trace_back(came_from: Map<RoomId, RoomId>, end: RoomId) -> List<RoomId> {
  var way: List<RoomId> = [end], here = end
  while came_from[here] != here {
    here = came_from[here]
    way.push(here)
  }

  way
}

// Returns the two rooms of each door along a loop.
pub fn doors_along(rooms: [RoomId]) -> List<(RoomId, RoomId)> {
  List.filled_by(rooms.size, at => (rooms[at], rooms[(at + 1) % rooms.size]))
}

// Begins a loop where someone who comes from the start would join it.
fn from_lowest_room(survey: Survey, rooms: [RoomId]) -> List<RoomId> {
  lowest = rooms.find_min_by(room => survey.depth(room)) else panic("a loop has rooms")
  rooms[lowest..] + rooms[..lowest]
}
