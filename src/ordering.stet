// Chooses the order of the rooms in each row, so that few doors cross and loops are tight.
//
// Each room hangs from one neighbor in the row below, which makes a tree. A tree's doors never
// cross, whatever the order of each room's branches, so only that order is searched.
import random
import ./plan { Door, RoomId }
import ./survey { Survey }

const most_trials = 20_000
const most_work = 200_000_000  // A huge plan gets fewer trials, and so a more tangled picture.

// Two siblings that aren't in the order that the plan lists them cost 1. That only breaks ties, so
// that one panel isn't the mirror image of the other.
const crossing_cost = 36
const loop_width_cost = 3  // for each room between the two sides of a loop
const jump_cost = 12       // for each room that a door within a row has to arch over

// Returns the rooms of each row from left to right, beginning with the start's row.
pub fn ordered_rows(survey: Survey) -> List<List<RoomId>> {
  claim survey.has_rows(result)

  // The search only chooses the order, so a slip in it can't lose a room or change its row.
  places = places_in(untangled_rows(survey), survey.depths.size)
  survey.rows().map(row => row.sorted_by(room => places[room]))
}

// Returns each room's position in its row.
fn places_in(rows: [List<RoomId>], room_count: Size) -> List<Size> {
  var places: List<Size> = List.filled(room_count, 0)
  for row in rows {
    for place, room in row { places[room] = place }
  }

  places
}

fn untangled_rows(survey: Survey) -> List<List<RoomId>> {
  var tree = Tree(survey)

  // The search only moves a room that's on the way to a door outside the tree, such as an apartment
  // with a patio door. The rest keep their order among themselves.
  movable = tree.rooms_leading_to(survey.doors().filter(door => not tree.has(door)))
  if movable.is_empty() { return tree.rows() }

  tangle = Tangle(survey, tree, movable)
  trials = min(most_trials, most_work / tangle.work())
  var rng = random.new(1), best = tree.rows()
  var cost = tangle.cost(best), best_cost = cost
  for trial in 0..trials {
    room = movable[rng.below(movable.size)]
    was_at = tree.move(room, rng.below(tree.siblings(room).size))
    rows = tree.rows()
    new_cost = tangle.cost(rows)

    // Early trials may make things worse, which lets the search out of a dead end.
    slack = rng.below(1 + 3 * crossing_cost * (trials - trial) / trials)
    if new_cost > cost + slack {
      _ = tree.move(room, was_at)
      continue
    }

    cost = new_cost
    if cost < best_cost {
      best = rows
      best_cost = cost
    }
  }

  best
}

type Tree { root: RoomId, parents: Map<RoomId, RoomId>, branches: List<List<RoomId>> }

fn Tree.new(survey: Survey) -> Tree {
  var parents = Map<RoomId, RoomId>(), branches = List.filled(survey.depths.size, List<RoomId>())
  var heights = List.filled(survey.depths.size, 0)
  for depth, row in reverse survey.rows() {
    for room in row {
      center_tallest(edit branches[room], heights)
      parent = survey.access.neighbors[room].first_where(
        other => survey.is_shown(other) and survey.depth(other) < depth
      ) else continue
      parents[room] = parent
      branches[parent].push(room)
      heights[parent] = max(heights[parent], heights[room] + 1)
    }
  }

  Tree { root: survey.start, parents, branches }
}

// A corridor that leads on looks best between the rooms that open off it.
fn center_tallest(edit branches: List<RoomId>, heights: [Int]) {
  tallest = branches.find_max_by(room => heights[room]) else return
  if branches.count(room => heights[room] == heights[branches[tallest]]) > 1 { return }
  room = branches.remove(tallest)
  branches.insert(branches.size / 2, room)
}

fn Tree.rows(self) -> List<List<RoomId>> {
  var rows = List<List<RoomId>>(), row: List<RoomId> = [@root]
  while not row.is_empty() {
    var next = List<RoomId>()
    for room in row { next.extend(@branches[room]) }
    rows.push(replace(edit row, next))
  }

  rows
}

fn Tree.has(self, door: Door) -> Bool {
  @parents.get(door.one) == door.other or @parents.get(door.other) == door.one
}

fn Tree.siblings(self, room: RoomId) -> [RoomId] { @branches[@parents[room]] }

// Returns the rooms that have siblings, and are on the way from the root to one of the doors.
fn Tree.rooms_leading_to(self, doors: [Door]) -> List<RoomId> {
  var rooms = Set<RoomId>()
  for end in doors.flat_map(door => [door.one, door.other]) {
    var room = end
    while room != @root and rooms.add(room) { room = @parents[room] }
  }

  rooms.keys().filter(room => @siblings(room).size > 1)
}

// Moves a room to another position among its siblings, and returns where it was.
fn Tree.move(edit self, room: RoomId, to: Size) -> Size {
  edit siblings = @branches[@parents[room]]
  from = siblings.find(room) else panic("a room is among its parent's branches")
  siblings.insert(to, siblings.remove(from))
  from
}

// What can make an order look tangled.
type Tangle {
  room_count: Size,
  gaps: List<Gap>,                       // the doors that rise from each row
  level_doors: List<(RoomId, RoomId)>,   // the doors within a row
  loop_sides: List<(RoomId, RoomId)>,    // rooms that share both a loop and a row
  listed_pairs: List<(RoomId, RoomId)>,  // movable siblings, in the plan's order
}

// Each door is its room in the lower row, nearer the start, and then its room in the upper one. The
// extra doors are those outside the tree.
type Gap { doors: List<(RoomId, RoomId)> = [], extra_doors: List<(RoomId, RoomId)> = [] }

fn Tangle.new(survey: Survey, tree: Tree, movable: [RoomId]) -> Tangle {
  var gaps = List.filled(survey.rows().size, Gap {}), level_doors = List<(RoomId, RoomId)>()
  for door in survey.doors() {
    rise = survey.depth(door.other) - survey.depth(door.one)
    ends = if rise > 0 { (door.one, door.other) } else { (door.other, door.one) }
    if rise == 0 {
      level_doors.push(ends)
      continue
    }

    edit gap = gaps[survey.depth(ends.0)]
    gap.doors.push(ends)
    if not tree.has(door) { gap.extra_doors.push(ends) }
  }

  var loop_sides = List<(RoomId, RoomId)>()
  for found in survey.loops {
    shown = found.rooms.filter(room => survey.is_shown(room))
    for _, level in shown.group_by(room => survey.depth(room)) {
      loop_sides += consecutive_pairs(level)
    }
  }

  var listed_pairs = List<(RoomId, RoomId)>()
  for _, siblings in movable.sorted().group_by(room => tree.parents[room]) {
    listed_pairs += consecutive_pairs(siblings)
  }

  Tangle { room_count: survey.depths.size, gaps, level_doors, loop_sides, listed_pairs }
}

fn consecutive_pairs(rooms: [RoomId]) -> List<(RoomId, RoomId)> {
  List.filled_by(rooms.size - 1, at => (rooms[at], rooms[at + 1]))
}

// Roughly how many steps one trial takes.
fn Tangle.work(self) -> Int {
  10 * @room_count
    + @level_doors.size
    + @loop_sides.size
    + @gaps.sum(gap => gap.doors.size * gap.extra_doors.size)
}

fn Tangle.cost(self, rows: [List<RoomId>]) -> Int {
  places = places_in(rows, @room_count)
  var crossings = 0

  // Two extra doors that cross are counted twice, which does no harm.
  for gap in @gaps {
    for (lower, upper) in gap.extra_doors {
      crossings += gap.doors.count(
        ((low, high)) => (places[lower] - places[low]) * (places[upper] - places[high]) < 0
      )
    }
  }

  crossing_cost * crossings
    + jump_cost * rooms_between(@level_doors, places)
    + loop_width_cost * rooms_between(@loop_sides, places)
    + @listed_pairs.count(((first, second)) => places[first] > places[second])
}

fn rooms_between(pairs: [(RoomId, RoomId)], places: [Size]) -> Int {
  pairs.sum(((one, other)) => (places[one] - places[other]).abs() - 1)
}
