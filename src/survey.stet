// All that one panel says about a residence.
import ./access { Access, Viewer, are_depths, can_walk }
import ./connection { Connection }
import ./folding { Folding, are_twins }
import ./loop_list
import ./loops { Loop }
import ./plan { Door, Plan, RoomId }
import ./privacy { Passage, are_the_passages, is_cut_off, is_home_cut_off }

part proofs/survey

// Only this module can make or change a survey, so its claims hold wherever one is drawn. It's
// worked out from the whole plan, and `folding` only says which rooms and loops are shown.
pub type Survey {
  pub readonly access: Access,
  pub readonly start: RoomId,
  pub readonly depth_limit: Size,  // A common room that's deeper than this is buried.
  pub readonly depths: List<Size?>,
  pub readonly passages: List<Passage>,
  pub readonly behind_private: List<RoomId>,
  pub readonly homes_behind_private: List<RoomId>,
  pub readonly connection: Connection,
  pub readonly folding: Folding,
  pub readonly loops: List<Loop>,  // in the order that they're listed
}
  claim @start < @access.plan.rooms.size
  claim @folding.is_for(@access.plan, @start)

  // A room's depth is the fewest permitted doors from the start, and it has none if there's no way.
  claim are_depths(@access.plan, @access.viewer, @start, @depths)

  // The loops, the shades and the flags are for this viewer and this start.
  claim every found in @loops { found.is_for(@access.plan, @access.viewer, @start) }
  claim @connection.is_for(@access, @start)
  claim are_the_passages(@access.plan, @access.viewer, @start, @passages)
  claim every room: RoomId {
    @behind_private.has(room)
      == is_cut_off(@access.plan, @access.viewer, :private_rooms([@start]), @start, room)
  }
  claim every home: RoomId {
    @homes_behind_private.has(home) == is_home_cut_off(@access.plan, @access.viewer, @start, home)
  }

pub fn Survey.new(
  plan: Plan,
  viewer: Viewer,
  start: RoomId,
  depth_limit: Size,
  is_folded: Bool = false,
) -> Survey {
  require start < plan.rooms.size
  claim result.access.plan == plan and result.access.viewer == viewer and result.start == start
  claim result.depth_limit == depth_limit
  claim identical(result.connection, Connection(result.access, start))
  claim result.folding == Folding(plan, start, is_folded)
  claim result.loops == loop_list.listed(result.folding, loops.find(result.access, start))

  // Folding hides nothing: the box that counts a room has that room's row, shade and flags.
  claim every room, stand_in in result.folding.stand_ins { result.look_the_same(room, stand_in) }

  access = Access(plan, viewer)
  depths = access.depths(:nothing, start)
  passages = privacy.passages(access, start)
  behind_private = privacy.behind_private_rooms(access, start)
  homes_behind_private = privacy.homes_behind_private_rooms(access, start)
  connection = Connection(access, start)
  folding = Folding(plan, start, is_folded)
  survey = Survey {
    access,
    start,
    depth_limit,
    depths,
    passages,
    behind_private,
    homes_behind_private,
    connection,
    folding,
    loops: loop_list.listed(folding, loops.find(access, start)),
  }

  prove every room, stand_in in survey.folding.stand_ins {
    survey.look_the_same(room, stand_in)
  } by {
    if stand_in != room { twins_look_the_same(survey, room, stand_in) }
  }

  survey
}

spec fn Survey.look_the_same(self, one: RoomId, other: RoomId) -> Bool {
  one < @depths.size
    and other < @depths.size
    and @depths[one] == @depths[other]
    and @access.plan.rooms[one].privacy == @access.plan.rooms[other].privacy
    and @connection.ties(one, other)
    and @passages.any(passage => passage.room == one)
      == @passages.any(passage => passage.room == other)
    and @behind_private.has(one) == @behind_private.has(other)
    and @homes_behind_private.has(one) == @homes_behind_private.has(other)
    and @is_buried(one) == @is_buried(other)
}

// Whether these are the residents' survey and then the staff's, of one plan and one request.
pub spec fn are_side_by_side(plan: Plan, surveys: [Survey]) -> Bool {
  surveys.size == 2
    and surveys[0].access.viewer == :resident
    and surveys[1].access.viewer == :staff
    and every survey in surveys {
      survey.access.plan == plan
        and survey.start == surveys[0].start
        and survey.depth_limit == surveys[0].depth_limit
        and survey.folding == surveys[0].folding
    }
}

// Whether a room has a box of its own, if it's in reach.
pub fn Survey.is_shown(self, room: RoomId) -> Bool { @folding.is_shown(room) }

// Returns the room whose box a room is counted in.
pub fn Survey.stand_in(self, room: RoomId) -> RoomId { @folding.stand_ins[room] }

// Whether each row has just the rooms at its depth that are shown.
pub spec fn Survey.has_rows(self, rows: [List<RoomId>]) -> Bool {
  none_is_extra = every depth, row in rows {
    every room in row {
      room < @depths.size and @depths[room] == depth and @is_shown(room)
    }
  }

  none_is_missed = every room, found in @depths {
    if found is some(depth) and @is_shown(room) { depth < rows.size and rows[depth].has(room) }
  }

  none_is_extra and none_is_missed
}

// Returns the rooms that are shown at each depth, beginning with the start.
pub fn Survey.rows(self) -> List<List<RoomId>> {
  claim @has_rows(result)

  var rows = List<List<RoomId>>()
  for room, found in @depths {
    depth = found else continue
    if not @is_shown(room) { continue }
    while rows.size <= depth { rows.push([]) }
    rows[depth].push(room)
  }

  rows
}

// Returns the doors that the panel draws: those in reach that the viewer may use, between rooms
// that are shown.
pub fn Survey.doors(self) -> List<Door> {
  claim every door: Door {
    result.has(door)
      == (@access.plan.doors.has(door)
        and (@access.viewer == :staff or not door.is_staff_only)
        and @depths.get(door.one) is some(some(_))
        and @is_shown(door.one)
        and @is_shown(door.other))
  }

  @access.plan.doors
    .filter(door => @access.viewer.may_use(door) and @depths[door.one] is not none)
    .filter(door => @is_shown(door.one) and @is_shown(door.other))
}

pub spec fn Survey.is_buried(self, room: RoomId) -> Bool {
  room < @depths.size
    and @access.plan.rooms[room].privacy == :common
    and @depths[room] is some(depth)
    and depth > @depth_limit
}

pub fn Survey.buried(self) -> List<RoomId> {
  claim every room: RoomId { result.has(room) == @is_buried(room) }

  var rooms = List<RoomId>()
  for id, room in @access.plan.rooms {
    if room.privacy == :common and @depths[id] is some(depth) and depth > @depth_limit {
      rooms.push(id)
    }
  }

  rooms
}

pub fn Survey.out_of_reach(self) -> List<RoomId> {
  claim every room: RoomId {
    result.has(room) == (room < @depths.size and @depths[room] is none)
  }

  var rooms = List<RoomId>()
  for room, depth in @depths {
    if depth is none { rooms.push(room) }
  }

  rooms
}

// Returns each set of alike homes that's in reach, by their first rooms.
pub fn Survey.alike_homes(self) -> List<List<RoomId>> {
  in_reach = @access.plan.homes().filter(home => @depths[home] is not none)
  in_reach.group_by(home => @stand_in(home)).values().filter(set => set.size > 1)
}

pub fn Survey.depth(self, room: RoomId) -> Size { @depths[room] else panic("the room is in reach") }

pub fn Survey.name(self, room: RoomId) -> Str { @access.plan.rooms[room].name }

// Returns a room's name as its box and its row have it, with the count if it stands for several.
pub fn Survey.counted_name(self, room: RoomId) -> Text {
  count = @folding.counts[room]
  if count > 1 { "{@name(room)} ×{count}" } else { @name(room) }
}
