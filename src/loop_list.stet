// Chooses which of the whole plan's loops a panel lists, and puts them in order.
import ./folding { Folding }
import ./loops { Kind, Loop }
import ./plan { RoomId }

part proofs/loop_list

// Returns the loops that stay once the plan is folded, by kind and then by their rooms. Where
// several could stay, the order of `whole` decides.
pub fn listed(folding: Folding, whole: [Loop]) -> List<Loop> {
  claim every found in result { whole.has(found) }

  // Folding keeps each loop whose rooms are shown, and takes no drawn door off a loop.
  claim every found in whole {
    (not is_shown(folding, found) or result.has(found))
      and every door in drawn_doors(folding, found) {
        is_covered(folding, result, door, found.kind)
      }
  }

  // A loop through a home that's left out only stays if a drawn door needs it.
  claim every found in result {
    is_shown(folding, found) or is_needed(folding, result, found)
  }

  // Most plans have no choice to make, since no loop that folding breaks has a drawn door.
  has_choice =
    whole.any(found => not is_shown(folding, found) and not drawn_doors(folding, found).is_empty())
  unsorted = if has_choice {
    needed(folding, whole)
  } else {
    whole.filter(found => is_shown(folding, found))
  }

  spec kept = unsorted
  sorted = unsorted.sorted_by(found => (found.kind.rank, found.rooms[..]))
  proof still_needed(folding, kept, sorted)
  sorted
}

fn is_shown(folding: Folding, found: Loop) -> Bool {
  found.rooms.all(room => folding.is_shown(room))
}

fn drawn_doors(folding: Folding, found: Loop) -> List<(RoomId, RoomId)> {
  loops.doors_of(found.rooms)
    .filter(((one, other)) => folding.is_shown(one) and folding.is_shown(other))
}

// Leaves out the loops through homes that aren't shown, unless a drawn door needs one: its only
// walk may go out through one home and back through its like.
fn needed(folding: Folding, candidates: [Loop]) -> List<Loop> {
  claim every found in result { candidates.has(found) }
  claim every found in candidates {
    if is_shown(folding, found) { result.has(found) }
  }

  // Each door that's drawn and was on a loop still is, and on one of as good a kind.
  claim every found in candidates {
    every door in drawn_doors(folding, found) { is_covered(folding, result, door, found.kind) }
  }

  claim every found in result {
    is_shown(folding, found) or is_needed(folding, result, found)
  }

  best_first = candidates.sorted_by(found => (found.kind.rank, not is_shown(folding, found)))
  firsts = first_loops(folding, best_first)

  // A door needs the first loop that it's on, unless a later one of that kind stays anyway. So the
  // later ones are settled first. `covered` has the best kind that has been kept for each door.
  var kept = List<Loop>(), covered = Map<(RoomId, RoomId), Kind>()
  for at, found in reverse best_first {
    invariant every door, kind in covered {
      is_covered(folding, kept, door, kind)
        and every earlier in 0..at { is_as_good(best_first[earlier].kind, kind) }
    }

    invariant every other in kept {
      every door in drawn_doors(folding, other) {
        covered.get(door) is some(kind) and is_as_good(kind, other.kind)
      }
    }

    invariant every door, first in firsts {
      if first >= at { is_covered(folding, kept, door, best_first[first].kind) }
    }

    invariant every other in kept {
      is_shown(folding, other) or any door in drawn_doors(folding, other) {
        firsts.get(door) is some(first) and first >= at and is_only_on(folding, kept, door, other)
      }
    }

    drawn = drawn_doors(folding, found)
    if is_shown(folding, found)
        or drawn.any(door => firsts[door] == at and covered.get(door) != found.kind) {
      for door in drawn { covered[door] = found.kind }
      kept.push(found)
    }
  }

  kept
}

// Returns the position of the first loop that each drawn door is on.
fn first_loops(folding: Folding, listed: [Loop]) -> Map<(RoomId, RoomId), Size> {
  claim every door, first in result {
    first < listed.size and drawn_doors(folding, listed[first]).has(door)
  }

  claim every at, found in listed {
    every door in drawn_doors(folding, found) { result.get(door) is some(first) and first <= at }
  }

  var firsts = Map<(RoomId, RoomId), Size>()
  for at, found in reverse listed {
    for door in drawn_doors(folding, found) { firsts[door] = at }
  }

  firsts
}
