// What it means for a drawn door to need a loop.
part of loop_list

// A loop for all is as good as any other, and any loop is as good as one for staff.
spec fn is_as_good(kind: Kind, other: Kind) -> Bool {
  kind == other or kind == :for_all or other == :for_staff
}

// Whether a door is drawn as part of a loop of at least as good a kind.
spec fn is_covered(folding: Folding, kept: [Loop], door: (RoomId, RoomId), kind: Kind) -> Bool {
  any found in kept {
    is_as_good(found.kind, kind) and drawn_doors(folding, found).has(door)
  }
}

spec fn is_needed(folding: Folding, kept: [Loop], found: Loop) -> Bool {
  any door in drawn_doors(folding, found) { is_only_on(folding, kept, door, found) }
}

// Whether a door is drawn as part of no other loop of at least as good a kind.
spec fn is_only_on(folding: Folding, kept: [Loop], door: (RoomId, RoomId), found: Loop) -> Bool {
  every other in kept {
    other == found
      or not is_as_good(other.kind, found.kind)
      or not drawn_doors(folding, other).has(door)
  }
}

// A loop that's needed still is once the loops are in another order.
proof fn still_needed(folding: Folding, kept: [Loop], sorted: [Loop]) {
  require every found in sorted { kept.has(found) }
  require every found in kept { is_shown(folding, found) or is_needed(folding, kept, found) }
  claim every found in sorted {
    is_shown(folding, found) or is_needed(folding, sorted, found)
  }
}
