// What the search for loops keeps true as it goes.
part of loops

// Each door that has been built is one that the viewer may use.
spec fn has_only_doors(access: Access, built: Map<RoomId, List<RoomId>>) -> Bool {
  every room, others in built {
    every other in others { has_door(access.plan, access.viewer, room, other) }
  }
}

// Each room that a search has found is one door on from where it came from, except for the first.
spec fn leads_back(
  came_from: Map<RoomId, RoomId>,
  built: Map<RoomId, List<RoomId>>,
  room: RoomId,
) -> Bool {
  every next, here in came_from {
    if next == here { here == room } else { built.has(here) and built[here].has(next) }
  }
}

// Whether a door is drawn as part of a loop that's of this kind, or of one that's listed before it.
spec fn is_covered(survey: Survey, kept: [Loop], door: (RoomId, RoomId), kind: Kind) -> Bool {
  any found in kept {
    Int(found.kind) <= Int(kind) and found.drawn_doors(survey).has(door)
  }
}

spec fn is_needed(survey: Survey, kept: [Loop], found: Loop) -> Bool {
  any door in found.drawn_doors(survey) { is_only_on(survey, kept, door, found) }
}

// Whether a door is drawn as part of no other loop of this one's kind, or of one listed before it.
spec fn is_only_on(survey: Survey, kept: [Loop], door: (RoomId, RoomId), found: Loop) -> Bool {
  every other in kept {
    other == found or Int(other.kind) > Int(found.kind) or not other.drawn_doors(survey).has(door)
  }
}

// A loop that's needed still is once the loops are in another order.
proof fn still_needed(survey: Survey, kept: [Loop], sorted: [Loop]) {
  require every found in sorted { kept.has(found) }
  require every found in kept { found.is_shown(survey) or is_needed(survey, kept, found) }
  claim every found in sorted { found.is_shown(survey) or is_needed(survey, sorted, found) }
}
