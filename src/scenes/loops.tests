// Which loops are listed, of which kinds, and how each is written.
import server/scenarios
import ./command { expect_words }

test "bedrooms that share a bathroom aren't offered as a walk for all" with scenarios {
  plan = """
    title: Companion suites
    public: Entrance, Corridor
    private: Bed 1, Bed 2, Bath A, Bed 3, Bed 4, Bath B
    door: Corridor - Entrance, Bed 1, Bed 2, Bed 3, Bed 4
    door: Bath A - Bed 1, Bed 2
    door: Bath B - Bed 3, Bed 4
    """
  both = """
    Entrance
       3  Bath A, Bath B
       2  Bed 1, Bed 2, Bed 3, Bed 4
       1  Corridor
       0  Entrance
      Best connected: Corridor (1.3 doors from the rest, on average)
      Private loop: Corridor - Bed 1 - Bath A - Bed 2 - Corridor
      Private loop: Corridor - Bed 3 - Bath B - Bed 4 - Corridor
    """
  expect_words(plan, "", both)
}

test "the garden walk is listed before the loop through an apartment, even the start"
    with scenarios {
  plan = """
    title: Garden walk
    public: Lobby, Corridor, Side hall, Garden path, Terrace
    common: Lounge, Garden
    private: Apt 1
    door: Lobby - Corridor, Lounge
    door: Terrace - Lounge, Garden
    door: Garden - Garden path
    door: Side hall - Corridor, Garden path
    door: Apt 1 - Corridor, Terrace
    """
  from_lobby = """
    Lobby
       3  Garden path, Garden
       2  Side hall, Terrace, Apt 1
       1  Corridor, Lounge
       0  Lobby
      Best connected: Corridor, Terrace (1.7 doors from the rest, on average)
      Loop: Lobby - Corridor - Side hall - Garden path - Garden - Terrace - Lounge - Lobby
      Private loop: Lobby - Corridor - Apt 1 - Terrace - Lounge - Lobby
    """
  expect_words(plan, "", from_lobby)

  from_apartment = """
    Apt 1
       3  Garden path
       2  Lobby, Side hall, Lounge, Garden
       1  Corridor, Terrace
       0  Apt 1
      Best connected: Corridor, Terrace (1.7 doors from the rest, on average)
      Loop: Corridor - Lobby - Lounge - Terrace - Garden - Garden path - Side hall - Corridor
      Private loop: Apt 1 - Corridor - Lobby - Lounge - Terrace - Apt 1
    """
  expect_words(plan, "--from 'Apt 1'", from_apartment)
}

test "loops are listed by kind, and a staff loop may have a private room" with scenarios {
  plan = """
    title: All three kinds
    public: Lobby, Corridor
    private: Bed 1, Bed 2, Bed 3
    common: Dining room, Lounge
    service: Linen store
    door: Lobby - Corridor
    door: Corridor - Bed 1, Bed 2, Bed 3, Dining room, Lounge
    door: Bed 1 - Bed 2
    door: Dining room - Lounge
    staff door: Linen store - Bed 3, Lobby
    """
  residents = """
    Lobby
       2  Bed 1, Bed 2, Bed 3, Dining room, Lounge
       1  Corridor
       0  Lobby
      No way in (service): Linen store
      Best connected: Corridor (1.0 doors from the rest, on average)
      Loop: Corridor - Dining room - Lounge - Corridor
      Private loop: Corridor - Bed 1 - Bed 2 - Corridor
    """
  staff = """
    Lobby
       2  Bed 1, Bed 2, Bed 3, Dining room, Lounge
       1  Corridor, Linen store
       0  Lobby
      Best connected: Corridor (1.1 doors from the rest, on average)
      Loop: Corridor - Dining room - Lounge - Corridor
      Private loop: Corridor - Bed 1 - Bed 2 - Corridor
      Staff loop: Lobby - Corridor - Bed 3 - Linen store - Lobby
    """
  expect_words(plan, "", residents, staff)
}

test "a walk for all may have a service room, and lie behind private space" with scenarios {
  plan = """
    title: Behind the guest suite
    public: Porch, Hall
    private: Guest suite
    common: Sunroom, Garden
    service: Potting shed
    door: Porch - Hall
    door: Guest suite - Hall, Sunroom
    door: Sunroom - Garden, Potting shed
    door: Garden - Potting shed
    """
  both = """
    Porch
       4  Garden, Potting shed
       3  Sunroom
       2  Guest suite
       1  Hall
       0  Porch
      Passage: Guest suite is the only way to Sunroom, Garden
      Behind private space: Sunroom, Garden
      Best connected: Guest suite, Sunroom (1.6 doors from the rest, on average)
      Loop: Sunroom - Garden - Potting shed - Sunroom
    """
  expect_words(plan, "", both)
}

test "bedrooms in a locked wing make a staff loop" with scenarios {
  plan = """
    title: Locked wing
    public: Porch, Lobby, Wing
    private: Bed 1, Bed 2, Bath
    door: Porch - Lobby
    staff door: Lobby - Wing
    door: Wing - Bed 1, Bed 2
    door: Bath - Bed 1, Bed 2
    """
  residents = """
    Porch
       1  Lobby
       0  Porch
      Out of reach: Wing, Bed 1, Bed 2, Bath
    """
  staff = """
    Porch
       4  Bath
       3  Bed 1, Bed 2
       2  Wing
       1  Lobby
       0  Porch
      Best connected: Wing (1.4 doors from the rest, on average)
      Staff loop: Wing - Bed 1 - Bath - Bed 2 - Wing
    """
  expect_words(plan, "", residents, staff)
}

test "a loop through one's own home is still a private loop" with scenarios {
  plan = "home: Apt\npublic: Hall\ncommon: Garden\ndoor: Apt - Hall, Garden\ndoor: Hall - Garden"
  both = """
    Apt
       1  Hall, Garden
       0  Apt
      Private loop: Apt - Hall - Garden - Apt
    """
  expect_words(plan, "", both)
}

test "each panel begins a loop nearest its start, and sorts the loops as written" with scenarios {
  plan = """
    title: Two walks
    public: Porch, Gallery, Hall
    common: Library, Garden, Lounge, Dining room, Sunroom
    door: Hall - Porch, Dining room, Lounge, Gallery
    door: Lounge - Dining room
    door: Gallery - Sunroom, Library
    door: Garden - Sunroom, Library
    staff door: Porch - Sunroom
    """
  residents = """
    Porch
       4  Garden
       3  Library, Sunroom
       2  Gallery, Lounge, Dining room
       1  Hall
       0  Porch
      Best connected: Gallery, Hall (1.6 doors from the rest, on average)
      Loop: Gallery - Library - Garden - Sunroom - Gallery
      Loop: Hall - Lounge - Dining room - Hall
    """
  staff = """
    Porch
       3  Library
       2  Gallery, Garden, Lounge, Dining room
       1  Hall, Sunroom
       0  Porch
      Best connected: Gallery, Hall (1.6 doors from the rest, on average)
      Loop: Hall - Lounge - Dining room - Hall
      Loop: Sunroom - Gallery - Library - Garden - Sunroom
      Staff loop: Porch - Hall - Gallery - Sunroom - Porch
    """
  expect_words(plan, "", residents, staff)
}
