// A residence, as its architect lists it.

// A room's position in its plan's list of rooms.
pub type RoomId = Size

pub table Privacy | is_shared: Bool {
  public          | true   // entrances, corridors and stairs
  common          | true   // where residents spend time together
  private         | false  // apartments, bedrooms and bathrooms
  service         | false  // where only staff have business
}

// A home is known by its first room.
pub data Room { name: Text, privacy: Privacy, home: RoomId? = none }

// A door opens both ways.
pub data Door { one: RoomId, other: RoomId, is_staff_only: Bool } where one != other

// The first room is the entrance.
pub data Plan { title: Text, rooms: List<Room>, doors: List<Door> }
  where rooms.size > 0,
    every door in doors { door.one < rooms.size and door.other < rooms.size },
    every id in 0..rooms.size { fits_its_home(rooms, id) }

// A home's rooms are private, and are listed together.
fn fits_its_home(rooms: [Room], id: RoomId) -> Bool {
  first = rooms[id].home else return true
  rooms[id].privacy == :private
    and first <= id
    and rooms[first].home == first
    and (id == first or rooms[id - 1].home == first)
}

pub fn Plan.share_a_home(self, room: RoomId, other: RoomId) -> Bool {
  @rooms[room].home is some(home) and @rooms[other].home == home
}

// Returns each home's first room, in the plan's order.
pub fn Plan.homes(self) -> List<RoomId> {
  claim every room: RoomId {
    result.has(room) == (room < @rooms.size and @rooms[room].home == room)
  }

  var homes = List<RoomId>()
  for id, room in @rooms {
    if room.home == id { homes.push(id) }
  }

  homes
}
