// A residence, as its architect lists it.

// A room's position in its plan's list of rooms.
pub type RoomId = Size

pub table Privacy | is_shared: Bool {
  public          | true   // entrances, corridors and stairs
  common          | true   // where residents spend time together
  private         | false  // apartments, bedrooms and bathrooms
  service         | false  // where only staff have business
}

pub data Room { name: Text, privacy: Privacy }

// A door opens both ways.
pub data Door { one: RoomId, other: RoomId, is_staff_only: Bool } where one != other

// The first room is the entrance.
pub data Plan { title: Text, rooms: List<Room>, doors: List<Door> }
  where rooms.size > 0, every door in doors { door.one < rooms.size and door.other < rooms.size }
