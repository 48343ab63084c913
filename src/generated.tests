// Three kinds of plan for tests to generate, and a way to write any plan out.
import ./model
import ./plan { Door, Plan, Privacy, Room }

pub const room_count = 8

pub type Spot = Int where 0 <= it < room_count

// A plan in a form that's easy to generate. `corridors` joins each room to an earlier one, since
// random doors alone seldom reach far.
pub data Sketch {
  privacies: [Privacy; room_count],
  corridors: [Spot?; room_count],
  doors: List<(Spot, Spot, Bool)>,
}

pub fn Sketch.plan(self) -> Plan {
  var wanted = List<(Int, Int, Bool)>()
  for room in 1..room_count {
    if @corridors[room] is some(back) { wanted.push((room - 1 - back % room, room, false)) }
  }

  for (one, other, is_staff_only) in @doors { wanted.push((one, other, is_staff_only)) }
  rooms = List.filled_by(room_count, room => Room { name: "R{room}", privacy: @privacies[room] })
  Plan { title: "Sketch", rooms, doors: distinct_doors(wanted) }
}

fn distinct_doors(wanted: [(Int, Int, Bool)]) -> List<Door> {
  var doors = List<Door>()
  for (one, other, is_staff_only) in wanted {
    if one != other and not doors.any(door => model.joins(door, one, other)) {
      doors.push(Door { one, other, is_staff_only })
    }
  }

  doors
}

type Place = Int where 0 <= it <= 2
type Pick = Int where 0 <= it <= 1

// A home of up to three rooms in a line. A third room may have a door back to the first. A garden
// door is a further way out, from one of its rooms to one of the sketch's, and may be for staff.
pub data Blueprint {
  last: Place,
  entry: Place,
  has_staff_entry: Bool,
  garden_doors: [(Place, Spot, Bool)?; 2],
  is_shortcut_for_staff: Bool?,
}

// Homes are often alike, since there are few blueprints and few rooms for them to open off.
pub data Lot { blueprint: Pick, hub: Pick, is_listed_backward: Bool }

// A sketch with homes, which are listed before its room `at`. A hub or a stray door's end may be
// any room, even one in a home.
pub data Estate {
  sketch: Sketch,
  at: Spot,
  blueprints: [Blueprint; 2],
  hubs: [u8; 2],
  lots: [Lot?; 5],
  strays: [(u8, u8, Bool)?; 2],
}

pub fn Estate.plan(self) -> Plan {
  base = @sketch.plan()
  lots = @lots.filter_map(lot => lot)
  added = lots.sum(lot => @blueprints[lot.blueprint].last + 1)
  total = room_count + added
  moved = List.filled_by(room_count, room => if room < @at { room } else { room + added })

  var rooms = copy base.rooms[..@at]
  var inner = List<(Int, Int, Bool)>(), outer = List<(Int, Int, Bool)>()
  for lot in lots {
    (home, blueprint) = (rooms.size, @blueprints[lot.blueprint])
    var doors = List<(Int, Int, Bool)>()
    for place in 0..=blueprint.last {
      rooms.push(Room { name: "H{home + place}", privacy: :private, home })
      if place > 0 { doors.push((home + place - 1, home + place, false)) }
    }

    if blueprint.last == 2 and blueprint.is_shortcut_for_staff is some(is_staff_only) {
      doors.push((home, home + 2, is_staff_only))
    }

    inner += if lot.is_listed_backward {
      doors.reversed().map(((one, other, is_staff_only)) => (other, one, is_staff_only))
    } else {
      doors
    }

    for (place, garden, is_staff_only) in blueprint.garden_doors.filter_map(door => door) {
      door = (home + min(place, blueprint.last), moved[garden], is_staff_only)
      outer.insert(if lot.is_listed_backward { 0 } else { outer.size }, door)
    }

    (entry, hub) = (home + min(blueprint.entry, blueprint.last), Int(@hubs[lot.hub]) % total)
    outer.push(
      if lot.is_listed_backward {
        (entry, hub, blueprint.has_staff_entry)
      } else {
        (hub, entry, blueprint.has_staff_entry)
      }
    )
  }

  for door in base.doors {
    outer.push((moved[door.one], moved[door.other], door.is_staff_only))
  }

  for (one, other, is_staff_only) in @strays.filter_map(stray => stray) {
    outer.push((Int(one) % total, Int(other) % total, is_staff_only))
  }

  Plan { title: "Estate", rooms: rooms + base.rooms[@at..], doors: distinct_doors(inner + outer) }
}

type Way = wall | door | another_door | staff_door  // A door is twice as likely as the others.

// Two or three alike homes of two rooms, which may each have a door to any of four rooms outside.
// Those have few doors of their own, so many walks need two of the homes.
pub data Terrace {
  privacies: [Privacy; 4],
  ways_out: [[Way; 2]; 4],
  has_third_home: Bool,
  paths: [(Place, Bool)?; 2],
}

pub fn Terrace.plan(self) -> Plan {
  var rooms = List.filled_by(4, room => Room { name: "R{room}", privacy: @privacies[room] })
  var doors = List<(Int, Int, Bool)>()
  for (room, is_staff_only) in @paths.filter_map(path => path) {
    doors.push((room, room + 1, is_staff_only))
  }

  for _ in 0..if @has_third_home { 3 } else { 2 } {
    home = rooms.size
    for room in home..home + 2 {
      rooms.push(Room { name: "H{room}", privacy: :private, home })
    }

    doors.push((home, home + 1, false))
    for outside, ways in @ways_out {
      for place, way in ways {
        if way != :wall { doors.push((home + place, outside, way == :staff_door)) }
      }
    }
  }

  Plan { title: "Terrace", rooms, doors: distinct_doors(doors) }
}

// Lists a plan as an architect might. Rooms or doors in a row that can share a line do.
pub fn written(plan: Plan) -> List<Text> {
  var lines: List<Text> = ["title: {plan.title}"]
  for rooms in plan.rooms.chunks_by(room => (room.privacy, room.home)) {
    heading = if rooms[0].home is none { rooms[0].privacy.name } else { "home" }
    lines.push("{heading}: {rooms.map(room => room.name).join(", ")}")
  }

  for doors in plan.doors.chunks_by(door => (door.one, door.is_staff_only)) {
    heading = if doors[0].is_staff_only { "staff door" } else { "door" }
    others = doors.map(door => plan.rooms[door.other].name).join(", ")
    lines.push("{heading}: {plan.rooms[doors[0].one].name} - {others}")
  }

  lines
}
