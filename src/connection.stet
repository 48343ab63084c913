// How well connected each room is: the fewer doors from it to all the others, the better.
import ./access { Access }
import ./plan { RoomId }

pub const darkest = 4

pub type Shade = Int where 0 <= it <= darkest

// `totals` has the doors from each room in reach to all the others, added up.
pub type Connection { totals: Map<RoomId, Int>, best: Int, worst: Int }

pub fn Connection.new(access: Access, start: RoomId) -> Connection {
  var totals = Map<RoomId, Int>()
  for room, is_reached in access.reached(:nothing, start) {
    // The rooms that are out of reach have no depth, and count for nothing.
    if is_reached {
      totals[room] = access.depths(:nothing, room).sum(depth => depth else 0)
    }
  }

  best = totals.values().min() else panic("the start is in reach")
  worst = totals.values().max() else panic("the start is in reach")
  Connection { totals, best, worst }
}

// Splits the span from the worst room to the best into equal bands. If no room stands out, none is
// shaded.
pub fn Connection.shade(self, room: RoomId) -> Shade {
  if @best == @worst { return 0 }
  if @totals[room] == @best { return darkest }
  (@worst - @totals[room]) * (darkest + 1) / (@worst - @best)
}

// Returns the rooms that tie for first place, unless all of them do.
pub fn Connection.best_rooms(self) -> List<RoomId> {
  if @best == @worst { [] } else { @totals.keys().filter(room => @totals[room] == @best) }
}

// Returns the mean number of doors from a room to each other room, if there are others.
pub fn Connection.mean_doors(self, room: RoomId) -> F64? {
  if @totals.size == 1 { none } else { F64(@totals[room]) / F64(@totals.size - 1) }
}
