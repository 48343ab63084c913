// Why rooms in alike homes have the same row, shade and flags.
part of survey

proof fn twins_look_the_same(survey: Survey, room: RoomId, twin: RoomId) {
  require are_twins(survey.access.plan, survey.start, room, twin)
  claim survey.look_the_same(room, twin)

  twins_share_a_row(survey, room, twin)
  twins_share_a_shade(survey, room, twin)
  twins_are_both_passages_or_neither(survey, room, twin)
  twins_are_both_cut_off_or_neither(
    survey.access.plan, survey.access.viewer, survey.start, room, twin,
  )
}

proof fn twins_are_as_far(plan: Plan, viewer: Viewer, start: RoomId, room: RoomId, twin: RoomId) {
  require start < plan.rooms.size, are_twins(plan, start, room, twin)
  claim every doors: Int {
    can_walk(plan, viewer, :nothing, start, room, doors)
      == can_walk(plan, viewer, :nothing, start, twin, doors)
  }

  if plan.rooms[room].home is some(one) and plan.rooms[twin].home is some(other) {
    folding.walks_are_the_same(plan, viewer, one, other, :nothing, :nothing, start)
  }
}

proof fn twins_share_a_row(survey: Survey, room: RoomId, twin: RoomId) {
  require are_twins(survey.access.plan, survey.start, room, twin)
  claim survey.depths[room] == survey.depths[twin]

  (plan, viewer, start) = (survey.access.plan, survey.access.viewer, survey.start)
  twins_are_as_far(plan, viewer, start, room, twin)
  if survey.depths[room] is some(depth) {
    prove can_walk(plan, viewer, :nothing, start, twin, depth)
  }

  if survey.depths[twin] is some(depth) {
    prove can_walk(plan, viewer, :nothing, start, room, depth)
  }
}

pub proof fn a_stand_in_shares_the_row(survey: Survey, room: RoomId) {
  require room < survey.depths.size
  claim survey.depths[survey.stand_in(room)] == survey.depths[room]

  if survey.stand_in(room) != room { twins_share_a_row(survey, room, survey.stand_in(room)) }
}

proof fn twins_share_a_shade(survey: Survey, room: RoomId, twin: RoomId) {
  require are_twins(survey.access.plan, survey.start, room, twin)
  claim survey.connection.ties(room, twin)

  (plan, viewer, start) = (survey.access.plan, survey.access.viewer, survey.start)
  twins_are_as_far(plan, viewer, start, room, twin)
  prove every before: List<Size?> {
    every after: List<Size?> {
      if are_depths(plan, viewer, room, before) and are_depths(plan, viewer, twin, after) {
        before.sum(depth => depth else 0) == after.sum(depth => depth else 0)
      }
    }
  } by {
    twins_have_one_total(plan, viewer, start, room, twin, before, after)
  }
}

proof fn twins_have_one_total(
  plan: Plan,
  viewer: Viewer,
  start: RoomId,
  room: RoomId,
  twin: RoomId,
  before: [Size?],
  after: [Size?],
) {
  require are_twins(plan, start, room, twin)
  claim if are_depths(plan, viewer, room, before) and are_depths(plan, viewer, twin, after) {
    before.sum(depth => depth else 0) == after.sum(depth => depth else 0)
  }

  if are_depths(plan, viewer, room, before)
      and are_depths(plan, viewer, twin, after)
      and plan.rooms[room].home is some(one)
      and plan.rooms[twin].home is some(other) {
    folding.walks_are_the_same(plan, viewer, one, other, :nothing, :nothing, room)
    prove every each in 0..plan.rooms.size {
      before[each] == after[folding.swapped(plan, one, other, each)]
    } by {
      moved = folding.swapped(plan, one, other, each)
      if before[each] is some(depth) { prove can_walk(plan, viewer, :nothing, room, each, depth) }
      if after[moved] is some(depth) { prove can_walk(plan, viewer, :nothing, twin, moved, depth) }
    }

    folding.sums_are_the_same(plan, one, other, before, after, 0)
  }
}

proof fn twins_are_both_passages_or_neither(survey: Survey, room: RoomId, twin: RoomId) {
  require are_twins(survey.access.plan, survey.start, room, twin)
  claim survey.passages.any(passage => passage.room == room)
    == survey.passages.any(passage => passage.room == twin)

  (plan, viewer, start) = (survey.access.plan, survey.access.viewer, survey.start)
  if plan.rooms[room].home is some(one) and plan.rooms[twin].home is some(other) {
    folding.walks_are_the_same(plan, viewer, one, other, :room(room), :room(twin), start)
    prove every lost: RoomId {
      is_cut_off(plan, viewer, :room(room), start, lost)
        == is_cut_off(plan, viewer, :room(twin), start, lost)
    }

    prove every passage in survey.passages {
      is_cut_off(plan, viewer, :room(passage.room), start, passage.cuts_off[0])
    }
  }
}

proof fn twins_are_both_cut_off_or_neither(
  plan: Plan,
  viewer: Viewer,
  start: RoomId,
  room: RoomId,
  twin: RoomId,
) {
  require start < plan.rooms.size, are_twins(plan, start, room, twin)
  claim is_home_cut_off(plan, viewer, start, room) == is_home_cut_off(plan, viewer, start, twin)

  twins_are_as_far(plan, viewer, start, room, twin)
  if plan.rooms[room].home is some(one) and plan.rooms[twin].home is some(other) {
    folding.walks_are_the_same(
      plan,
      viewer,
      one,
      other,
      :private_rooms([start, one]),
      :private_rooms([start, other]),
      start,
    )
  }
}
