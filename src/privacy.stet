// Finds where people have to walk through private space to get to a shared room.
import ./access { Access, Avoid, Viewer, are_in_one_home, can_reach, can_walk }
import ./plan { Plan, RoomId }

// A private room, and the shared rooms that there's no way to without it.
pub data Passage { room: RoomId, cuts_off: List<RoomId> }

// Whether `room` is a shared room that can be reached, but only through what's to be avoided.
pub spec fn is_cut_off(plan: Plan, viewer: Viewer, avoid: Avoid, start: Int, room: Int) -> Bool {
  0 <= room < plan.rooms.size
    and plan.rooms[room].privacy is :public | :common
    and can_reach(plan, viewer, :nothing, start, room)
    and not can_reach(plan, viewer, avoid, start, room)
}

// Returns the shared rooms that are lost to someone who won't enter what's to be avoided.
fn cut_off(access: Access, avoid: Avoid, start: RoomId, is_reached: [Bool]) -> List<RoomId> {
  require start < access.plan.rooms.size
  proved require is_reached.size == access.plan.rooms.size
  proved require every room, reached in is_reached {
    reached == can_reach(access.plan, access.viewer, :nothing, start, room)
  }

  claim every room: RoomId {
    result.has(room) == is_cut_off(access.plan, access.viewer, avoid, start, room)
  }

  is_still_reached = access.reached(avoid, start)
  var lost = List<RoomId>()
  for id, room in access.plan.rooms {
    if room.privacy.is_shared and is_reached[id] and not is_still_reached[id] { lost.push(id) }
  }

  lost
}

pub spec fn are_the_passages(plan: Plan, viewer: Viewer, start: Int, flagged: [Passage]) -> Bool {
  // A room is flagged only if it's private and someone else's, and removing it cuts off a shared
  // room.
  none_is_extra = every passage in flagged {
    passage.room < plan.rooms.size
      and plan.rooms[passage.room].privacy == :private
      and passage.room != start
      and not are_in_one_home(plan, passage.room, start)
      and passage.cuts_off.size > 0
      and every room: RoomId {
        passage.cuts_off.has(room) == is_cut_off(plan, viewer, :room(passage.room), start, room)
      }
  }

  none_is_missed = every id, room in plan.rooms {
    every lost: RoomId {
      if room.privacy == :private
          and id != start
          and not are_in_one_home(plan, id, start)
          and is_cut_off(plan, viewer, :room(id), start, lost) {
        flagged.any(passage => passage.room == id)
      }
    }
  }

  none_is_extra and none_is_missed
}

pub fn passages(access: Access, start: RoomId) -> List<Passage> {
  require start < access.plan.rooms.size
  claim are_the_passages(access.plan, access.viewer, start, result)

  is_reached = access.reached(:nothing, start)
  var found = List<Passage>()
  for id, room in access.plan.rooms {
    if room.privacy != :private or id == start or access.plan.share_a_home(id, start) { continue }
    cuts_off = cut_off(access, :room(id), start, is_reached)
    if not cuts_off.is_empty() { found.push(Passage { room: id, cuts_off }) }
  }

  found
}

// Returns the shared rooms that every way to leads through someone else's private room. With two
// such ways, neither private room is a passage, so `passages` alone would leave the fault out.
pub fn behind_private_rooms(access: Access, start: RoomId) -> List<RoomId> {
  require start < access.plan.rooms.size
  claim every room: RoomId {
    result.has(room) == is_cut_off(access.plan, access.viewer, :private_rooms([start]), start, room)
  }

  cut_off(access, :private_rooms([start]), start, access.reached(:nothing, start))
}

// Whether `home` is the first room of a home in reach, and every way to any of its rooms enters a
// private room outside it, other than the start and the start's home.
pub spec fn is_home_cut_off(plan: Plan, viewer: Viewer, start: RoomId, home: RoomId) -> Bool {
  home < plan.rooms.size
    and plan.rooms[home].home == home
    and can_reach(plan, viewer, :nothing, start, home)
    and every id, room in plan.rooms {
      if room.home == home {
        not can_reach(plan, viewer, :private_rooms([start, home]), start, id)
      }
    }
}

// Returns the first rooms of the homes that are behind someone else's private space.
pub fn homes_behind_private_rooms(access: Access, start: RoomId) -> List<RoomId> {
  require start < access.plan.rooms.size
  claim every home: RoomId {
    result.has(home) == is_home_cut_off(access.plan, access.viewer, start, home)
  }

  is_reached = access.reached(:nothing, start)
  access.plan.homes().filter(home => is_reached[home] and not has_own_way(access, start, home))
}

// Whether there's a way into a home that keeps out of everyone else's private rooms.
fn has_own_way(access: Access, start: RoomId, home: RoomId) -> Bool {
  for room, is_reached in access.reached(:private_rooms([start, home]), start) {
    if is_reached and access.plan.rooms[room].home == home { return true }
  }

  false
}

// Whoever starts in a home isn't told that it's behind private space.
pub proof fn own_home_is_never_flagged(plan: Plan, viewer: Viewer, start: RoomId, room: RoomId) {
  require are_in_one_home(plan, room, start)
  claim not is_home_cut_off(plan, viewer, start, room)
}

// A home is flagged if there's no way to it without a private room that's someone else's.
pub proof fn home_behind_a_neighbor_is_flagged(
  plan: Plan,
  viewer: Viewer,
  start: RoomId,
  home: RoomId,
  neighbor: RoomId,
) {
  require home < plan.rooms.size, plan.rooms[home].home == home
  require neighbor < plan.rooms.size, plan.rooms[neighbor].privacy == :private
  require not are_in_one_home(plan, neighbor, home), not are_in_one_home(plan, neighbor, start)
  require can_reach(plan, viewer, :nothing, start, home)
  require every id, room in plan.rooms {
    if room.home == home { not can_reach(plan, viewer, :room(neighbor), start, id) }
  }

  claim is_home_cut_off(plan, viewer, start, home)

  prove every id in 0..plan.rooms.size {
    every doors: Int {
      if can_walk(plan, viewer, :private_rooms([start, home]), start, id, doors) {
        can_walk(plan, viewer, :room(neighbor), start, id, doors)
      }
    }
  } by {
    access.a_walk_misses_what_is_avoided(
      plan,
      viewer,
      :private_rooms([start, home]),
      neighbor,
      start,
      id,
      doors,
    )
  }
}
