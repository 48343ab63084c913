// What the search for loops keeps true as it goes.
part of loops

// Each door that has been built is one that the viewer may use.
spec fn has_only_doors(access: Access, built: Map<RoomId, List<RoomId>>) -> Bool {
  every room, others in built {
    every other in others { has_door(access.plan, access.viewer, room, other) }
  }
}

// Each room that a search has found is one door on from where it came from, except for the first.
spec fn leads_back(
  came_from: Map<RoomId, RoomId>,
  built: Map<RoomId, List<RoomId>>,
  room: RoomId,
) -> Bool {
  every next, here in came_from {
    if next == here { here == room } else { built.has(here) and built[here].has(next) }
  }
}
