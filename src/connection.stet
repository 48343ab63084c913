// How well connected each room is: the fewer doors from it to all the others, the better.
import ./access { Access, are_depths, can_reach }
import ./plan { RoomId }

pub const darkest = 4

pub type Shade = Int where 0 <= it <= darkest

// `totals` has the doors from each room in reach to all the others, added up.
pub type Connection { totals: Map<RoomId, Int>, best: Int, worst: Int }
  claim every _, total in @totals { @best <= total <= @worst }
  claim @totals.values().has(@best) and @totals.values().has(@worst)

// Whether just the rooms in reach have totals, and each adds up that room's fewest doors.
pub spec fn Connection.is_for(self, access: Access, start: RoomId) -> Bool {
  are_totals(access, @totals) and every room in 0..access.plan.rooms.size {
    @totals.has(room) == can_reach(access.plan, access.viewer, :nothing, start, room)
  }
}

spec fn are_totals(access: Access, totals: Map<RoomId, Int>) -> Bool {
  every room, total in totals {
    room < access.plan.rooms.size and any depths: List<Size?> {
      are_depths(access.plan, access.viewer, room, depths)
        and total == depths.sum(depth => depth else 0)
    }
  }
}

pub fn Connection.new(access: Access, start: RoomId) -> Connection {
  claim result.is_for(access, start)

  var totals = Map<RoomId, Int>()
  for room, is_reached in access.reached(:nothing, start) {
    invariant are_totals(access, totals)

    // The rooms that are out of reach have no depth, and count for nothing.
    if is_reached {
      totals[room] = access.depths(:nothing, room).sum(depth => depth else 0)
    }
  }

  best = totals.values().min() else panic("the start is in reach")
  worst = totals.values().max() else panic("the start is in reach")
  Connection { totals, best, worst }
}

// Splits the span from the worst room to the best into equal bands. If no room stands out, none is
// shaded.
pub fn Connection.shade(self, room: RoomId) -> Shade {
  require @totals.has(room)
  claim if @totals[room] == @worst { result == 0 }
  claim if @totals[room] == @best and @best < @worst { result == darkest }

  if @best == @worst { return 0 }
  if @totals[room] == @best { return darkest }
  (@worst - @totals[room]) * (darkest + 1) / (@worst - @best)
}

pub proof fn better_is_never_lighter(connection: Connection, room: RoomId, other: RoomId) {
  require connection.totals.has(room), connection.totals.has(other)
  claim if connection.totals[room] <= connection.totals[other] {
    connection.shade(room) >= connection.shade(other)
  }
}

// Whether two rooms are equally well connected, and so have the same shade, or both out of reach.
pub spec fn Connection.ties(self, room: RoomId, other: RoomId) -> Bool {
  @totals.get(room) == @totals.get(other)
}

// Returns the rooms that tie for first place, unless all of them do.
pub fn Connection.best_rooms(self) -> List<RoomId> {
  if @best == @worst { [] } else { @totals.keys().filter(room => @totals[room] == @best) }
}

// Returns the mean number of doors from a room to each other room, if there are others.
pub fn Connection.mean_doors(self, room: RoomId) -> F64? {
  if @totals.size == 1 { none } else { F64(@totals[room]) / F64(@totals.size - 1) }
}
