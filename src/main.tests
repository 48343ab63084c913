// The command's input, options and exit codes. scenes/ tests it on each other subject.
import server/scenarios { CommandResult, run_command }
import ./generated { Estate, Sketch, Spot }
import ./inspection
import ./model { View }
import ./svg
import ./scenes/command { elm_house, expect_words, with_tool }

test "ranks the rooms from the entrance, for residents and for staff" with scenarios {
  residents = """
    Porch
       3  Sunroom
       2  Lounge, Apt 1, Apt 2
       1  Hall
       0  Porch
      Passage: Apt 2 is the only way to Sunroom
      Behind private space: Sunroom
      No way in (service): Kitchen
      Best connected: Hall (1.2 doors from the rest, on average)
    """
  staff = """
    Porch
       2  Lounge, Sunroom, Apt 1, Apt 2
       1  Hall, Kitchen
       0  Porch
      Best connected: Hall (1.3 doors from the rest, on average)
      Staff loop: Porch - Hall - Apt 2 - Sunroom - Kitchen - Porch
    """
  expect_words(elm_house, "", residents, staff)
}

test "--from puts another room at the bottom" with scenarios {
  with_tool(() => {
    expect run_command("elm.txt --text --from 'apt 2'").stdout.contains(
      "Residents, from Apt 2\n   2  Porch, Lounge, Apt 1\n   1  Hall, Sunroom\n   0  Apt 2\n"
    )
    expect run_command("elm.txt --from Den")
      == CommandResult { exit_code: 2, stderr: "rooms: --from: no room is called 'Den'\n" }
  })
}

test "a Turkish name matches its own capitals, in a door and in --from" with scenarios {
  plan = "public: Giriş\ncommon: Salon, Çatı\ndoor: GİRİŞ - SALON\ndoor: Salon - ÇATI\n"
  both = """
    Giriş
       2  Çatı
       1  Salon
       0  Giriş
      Best connected: Salon (1.0 doors from the rest, on average)
    """
  expect_words(plan, "--from GİRİŞ", both)
}

test "a Turkish name can't be listed again in capitals" with scenarios {
  plan = "public: Giriş\ncommon: Çatı\nservice: ÇATI\ndoor: Giriş - Çatı\n"
  with_tool(() => {
    expect run_command("- --text", input: plan) == CommandResult {
      exit_code: 1,
      stderr: "rooms: line 3: there's already a room called 'ÇATI'\n",
    }
  })
}

test "a common room is buried one door past the limit, and no other kind of room is"
    with scenarios {
  wing = """
    public: A, B, C, D, Stairs
    common: Lounge, Library
    private: Apt
    door: B - A, C
    door: D - C, Lounge
    door: Lounge - Library, Stairs, Apt
    """
  with_tool(() => {
    buried = run_command("- --text", input: wing).stdout
      .lines()
      .filter(line => line.contains("Buried"))
      .join("")
    expect buried == "  Buried: Library is 5 doors deep".repeat(2)
    expect not run_command("- --text --buried-after 5", input: wing).stdout.contains("Buried")
    expect run_command("- --buried-after -1", input: wing).exit_code == 2
  })
}

test "a garden behind a staff door is named apart from the service rooms" with scenarios {
  plan = "public: Hall\ncommon: Garden\nservice: Store\nstaff door: Hall - Garden, Store"
  with_tool(() => {
    expect run_command("- --text", input: plan).stdout
      .contains("   0  Hall\n  Out of reach: Garden\n  No way in (service): Store\n\nStaff")
  })
}

test "reads a plan from a file or from standard input" with scenarios {
  with_tool(() => {
    form = each("", "--text")
    expect run_command("- {form}", input: elm_house) == run_command("elm.txt {form}")
  })
}

test "a bad plan exits with 1, and a bad request with 2" with scenarios {
  with_tool(() => {
    expect run_command("-", input: "public: Hall\ndoor: Hall - Den")
      == CommandResult { exit_code: 1, stderr: "rooms: line 2: no room is called 'Den'\n" }
    expect run_command("x")
      == CommandResult { exit_code: 2, stderr: "rooms: \"x\": no such file or folder\n" }
    expect run_command("").exit_code == 2
  })
}

test "bedrooms that share a bathroom aren't offered as a walk for all" with scenarios {
  plan = """
    title: Companion suites
    public: Entrance, Corridor
    private: Bed 1, Bed 2, Bath A, Bed 3, Bed 4, Bath B
    door: Corridor - Entrance, Bed 1, Bed 2, Bed 3, Bed 4
    door: Bath A - Bed 1, Bed 2
    door: Bath B - Bed 3, Bed 4
    """
  both = """
    Entrance
       3  Bath A, Bath B
       2  Bed 1, Bed 2, Bed 3, Bed 4
       1  Corridor
       0  Entrance
      Best connected: Corridor (1.3 doors from the rest, on average)
      Private loop: Corridor - Bed 1 - Bath A - Bed 2 - Corridor
      Private loop: Corridor - Bed 3 - Bath B - Bed 4 - Corridor
    """
  expect_words(plan, "", both)
}

test "the garden walk is listed before the loop through an apartment, even the start"
    with scenarios {
  plan = """
    title: Garden walk
    public: Lobby, Corridor, Side hall, Garden path, Terrace
    common: Lounge, Garden
    private: Apt 1
    door: Lobby - Corridor, Lounge
    door: Terrace - Lounge, Garden
    door: Garden - Garden path
    door: Side hall - Corridor, Garden path
    door: Apt 1 - Corridor, Terrace
    """
  from_lobby = """
    Lobby
       3  Garden path, Garden
       2  Side hall, Terrace, Apt 1
       1  Corridor, Lounge
       0  Lobby
      Best connected: Corridor, Terrace (1.7 doors from the rest, on average)
      Loop: Lobby - Corridor - Side hall - Garden path - Garden - Terrace - Lounge - Lobby
      Private loop: Lobby - Corridor - Apt 1 - Terrace - Lounge - Lobby
    """
  expect_words(plan, "", from_lobby)

  from_apartment = """
    Apt 1
       3  Garden path
       2  Lobby, Side hall, Lounge, Garden
       1  Corridor, Terrace
       0  Apt 1
      Best connected: Corridor, Terrace (1.7 doors from the rest, on average)
      Loop: Corridor - Lobby - Lounge - Terrace - Garden - Garden path - Side hall - Corridor
      Private loop: Apt 1 - Corridor - Lobby - Lounge - Terrace - Apt 1
    """
  expect_words(plan, "--from 'Apt 1'", from_apartment)
}

test "loops are listed by kind, and a staff loop may have a private room" with scenarios {
  plan = """
    title: All three kinds
    public: Lobby, Corridor
    private: Bed 1, Bed 2, Bed 3
    common: Dining room, Lounge
    service: Linen store
    door: Lobby - Corridor
    door: Corridor - Bed 1, Bed 2, Bed 3, Dining room, Lounge
    door: Bed 1 - Bed 2
    door: Dining room - Lounge
    staff door: Linen store - Bed 3, Lobby
    """
  residents = """
    Lobby
       2  Bed 1, Bed 2, Bed 3, Dining room, Lounge
       1  Corridor
       0  Lobby
      No way in (service): Linen store
      Best connected: Corridor (1.0 doors from the rest, on average)
      Loop: Corridor - Dining room - Lounge - Corridor
      Private loop: Corridor - Bed 1 - Bed 2 - Corridor
    """
  staff = """
    Lobby
       2  Bed 1, Bed 2, Bed 3, Dining room, Lounge
       1  Corridor, Linen store
       0  Lobby
      Best connected: Corridor (1.1 doors from the rest, on average)
      Loop: Corridor - Dining room - Lounge - Corridor
      Private loop: Corridor - Bed 1 - Bed 2 - Corridor
      Staff loop: Lobby - Corridor - Bed 3 - Linen store - Lobby
    """
  expect_words(plan, "", residents, staff)
}

test "a walk for all may have a service room, and lie behind private space" with scenarios {
  plan = """
    title: Behind the guest suite
    public: Porch, Hall
    private: Guest suite
    common: Sunroom, Garden
    service: Potting shed
    door: Porch - Hall
    door: Guest suite - Hall, Sunroom
    door: Sunroom - Garden, Potting shed
    door: Garden - Potting shed
    """
  both = """
    Porch
       4  Garden, Potting shed
       3  Sunroom
       2  Guest suite
       1  Hall
       0  Porch
      Passage: Guest suite is the only way to Sunroom, Garden
      Behind private space: Sunroom, Garden
      Best connected: Guest suite, Sunroom (1.6 doors from the rest, on average)
      Loop: Sunroom - Garden - Potting shed - Sunroom
    """
  expect_words(plan, "", both)
}

test "bedrooms in a locked wing make a staff loop" with scenarios {
  plan = """
    title: Locked wing
    public: Porch, Lobby, Wing
    private: Bed 1, Bed 2, Bath
    door: Porch - Lobby
    staff door: Lobby - Wing
    door: Wing - Bed 1, Bed 2
    door: Bath - Bed 1, Bed 2
    """
  residents = """
    Porch
       1  Lobby
       0  Porch
      Out of reach: Wing, Bed 1, Bed 2, Bath
    """
  staff = """
    Porch
       4  Bath
       3  Bed 1, Bed 2
       2  Wing
       1  Lobby
       0  Porch
      Best connected: Wing (1.4 doors from the rest, on average)
      Staff loop: Wing - Bed 1 - Bath - Bed 2 - Wing
    """
  expect_words(plan, "", residents, staff)
}

test "each panel begins a loop nearest its start, and sorts the loops as written" with scenarios {
  plan = """
    title: Two walks
    public: Porch, Gallery, Hall
    common: Library, Garden, Lounge, Dining room, Sunroom
    door: Hall - Porch, Dining room, Lounge, Gallery
    door: Lounge - Dining room
    door: Gallery - Sunroom, Library
    door: Garden - Sunroom, Library
    staff door: Porch - Sunroom
    """
  residents = """
    Porch
       4  Garden
       3  Library, Sunroom
       2  Gallery, Lounge, Dining room
       1  Hall
       0  Porch
      Best connected: Gallery, Hall (1.6 doors from the rest, on average)
      Loop: Gallery - Library - Garden - Sunroom - Gallery
      Loop: Hall - Lounge - Dining room - Hall
    """
  staff = """
    Porch
       3  Library
       2  Gallery, Garden, Lounge, Dining room
       1  Hall, Sunroom
       0  Porch
      Best connected: Gallery, Hall (1.6 doors from the rest, on average)
      Loop: Hall - Lounge - Dining room - Hall
      Loop: Sunroom - Gallery - Library - Garden - Sunroom
      Staff loop: Porch - Hall - Gallery - Sunroom - Porch
    """
  expect_words(plan, "", residents, staff)
}

test "a home whose rooms only meet in the hall is a mistake" with scenarios {
  plan = """
    public: Hall
    home: Apt 1, Bath 1
    home: Apt 2, Apt 3
    door: Hall - Apt 1, Apt 2, Apt 3
    door: Apt 1 - Bath 1
    """
  with_tool(() => {
    expect run_command("- --text", input: plan) == CommandResult {
      exit_code: 1,
      stderr: "rooms: line 3: residents can't walk from 'Apt 2' to 'Apt 3' without leaving their home\n",
    }
  })
}

const two_apartments = """
  title: Two apartments
  public: Porch, Hall
  common: Lounge, Sunroom
  home: Apt 1, Bed 1, Bath 1
  home: Apt 2, Bath 2
  door: Hall - Porch, Lounge, Apt 1, Apt 2
  door: Bed 1 - Apt 1, Bath 1
  door: Apt 2 - Bath 2, Sunroom
  """

test "from a bathroom, only the neighbor's apartment is a passage" with scenarios {
  expect_words(
    two_apartments,
    "--from 'Bath 1'",
    """
      Bath 1
         5  Sunroom, Bath 2
         4  Porch, Lounge, Apt 2
         3  Hall
         2  Apt 1
         1  Bed 1
         0  Bath 1
        Passage: Apt 2 is the only way to Sunroom
        Behind private space: Sunroom
        Buried: Sunroom is 5 doors deep
        Best connected: Hall (1.6 doors from the rest, on average)
      """,
  )
}

test "a sunroom behind one's own apartment isn't behind private space" with scenarios {
  expect_words(
    two_apartments,
    "--from 'Bath 2'",
    """
      Bath 2
         5  Bath 1
         4  Bed 1
         3  Porch, Lounge, Apt 1
         2  Hall, Sunroom
         1  Apt 2
         0  Bath 2
        Best connected: Hall (1.6 doors from the rest, on average)
      """,
  )
}

test "a loop through one's own home is still a private loop" with scenarios {
  plan = "home: Apt\npublic: Hall\ncommon: Garden\ndoor: Apt - Hall, Garden\ndoor: Hall - Garden"
  both = """
    Apt
       1  Hall, Garden
       0  Apt
      Private loop: Apt - Hall - Garden - Apt
    """
  expect_words(plan, "", both)
}

test "each panel judges by its own doors whether a home is behind private space" with scenarios {
  plan = """
    title: The back room
    public: Porch, Hall
    home: Apt 1, Bath 1
    home: Apt 2, Bath 2
    door: Hall - Porch, Apt 1
    door: Apt 1 - Bath 1, Apt 2
    door: Apt 2 - Bath 2
    staff door: Hall - Apt 2
    """
  residents = """
    Porch
       4  Bath 2
       3  Bath 1, Apt 2
       2  Apt 1
       1  Hall
       0  Porch
      Home behind private space: Apt 2
      Best connected: Apt 1 (1.4 doors from the rest, on average)
    """
  staff = """
    Porch
       3  Bath 1, Bath 2
       2  Apt 1, Apt 2
       1  Hall
       0  Porch
      Best connected: Hall, Apt 1, Apt 2 (1.4 doors from the rest, on average)
      Staff loop: Hall - Apt 1 - Apt 2 - Hall
    """
  expect_words(plan, "", residents, staff)
}

const two_wings = """
  title: Two wings
  public: Lobby, East, West
  common: Lounge, Garden
  home: Apt 1, Bath 1
  home: Apt 2, Bath 2
  home: Apt 3, Bath 3
  home: Apt 4, Bath 4
  home: Apt 5, Bath 5
  home: Apt 6, Bed 6, Bath 6
  door: Lobby - East, West, Lounge
  door: Lounge - Garden
  door: East - Apt 1, Apt 3, Apt 5
  door: West - Apt 2, Apt 4, Apt 6
  door: Apt 1 - Bath 1
  door: Apt 2 - Bath 2
  door: Apt 3 - Bath 3
  door: Bath 4 - Apt 4
  door: Apt 5 - Bath 5
  door: Apt 6 - Bed 6, Bath 6
  """

test "--fold shows each set of alike homes once" with scenarios {
  both = """
    Lobby
       3  Bath 1 ×3, Bath 2 ×2, Bed 6, Bath 6
       2  Garden, Apt 1 ×3, Apt 2 ×2, Apt 6
       1  East, West, Lounge
       0  Lobby
      Best connected: Lobby (2.2 doors from the rest, on average)
      Alike: Apt 1, Apt 3, Apt 5
      Alike: Apt 2, Apt 4
    """
  expect_words(two_wings, "--fold", both)
}

test "the start's home isn't folded, and the next one stands for the rest" with scenarios {
  both = """
    Bath 1
       6  Bath 2 ×2, Bed 6, Bath 6
       5  Garden, Apt 2 ×2, Apt 6
       4  West, Lounge, Bath 3 ×2
       3  Lobby, Apt 3 ×2
       2  East
       1  Apt 1
       0  Bath 1
      Buried: Garden is 5 doors deep
      Best connected: Lobby (2.2 doors from the rest, on average)
      Alike: Apt 2, Apt 4
      Alike: Apt 3, Apt 5
    """
  expect_words(two_wings, "--from 'Bath 1' --fold", both)
}

test "a folded home's loop is listed once, even if it goes out by a second door" with scenarios {
  plan = """
    title: Bathrooms with two doors
    public: Porch, Hall
    common: Garden
    home: Apt 1, Bed 1, Bath 1
    home: Apt 2, Bed 2, Bath 2
    home: Studio 3
    home: Studio 4
    door: Hall - Porch, Garden, Apt 1, Apt 2, Studio 3, Studio 4
    door: Apt 1 - Bed 1, Bath 1
    door: Bed 1 - Bath 1
    door: Apt 2 - Bed 2, Bath 2
    door: Bed 2 - Bath 2
    door: Garden - Studio 3, Studio 4
    """
  both = """
    Porch
       3  Bed 1 ×2, Bath 1 ×2
       2  Garden, Apt 1 ×2, Studio 3 ×2
       1  Hall
       0  Porch
      Best connected: Hall (1.4 doors from the rest, on average)
      Private loop: Hall - Garden - Studio 3 - Hall
      Private loop: Apt 1 - Bed 1 - Bath 1 - Apt 1
      Alike: Apt 1, Apt 2
      Alike: Studio 3, Studio 4
    """
  expect_words(plan, "--fold", both)
}

const patio_doors = """
  title: Patio doors
  public: Porch, Hall
  common: Lounge, Garden
  home: Apt 1, Bath 1
  home: Apt 2, Bath 2
  home: Apt 3, Bath 3
  home: Apt 4, Bath 4
  home: Apt 5, Bath 5
  door: Hall - Porch, Lounge, Garden, Apt 1, Apt 2, Apt 3, Apt 4, Apt 5
  door: Garden - Apt 1, Apt 3, Apt 5
  door: Apt 1 - Bath 1
  door: Apt 2 - Bath 2
  door: Apt 3 - Bath 3
  door: Apt 4 - Bath 4
  door: Apt 5 - Bath 5
  """

test "homes with a patio door fold apart from those without" with scenarios {
  both = """
    Porch
       3  Bath 1 ×3, Bath 2 ×2
       2  Lounge, Garden, Apt 1 ×3, Apt 2 ×2
       1  Hall
       0  Porch
      Best connected: Hall (1.4 doors from the rest, on average)
      Private loop: Hall - Garden - Apt 1 - Hall
      Alike: Apt 1, Apt 3, Apt 5
      Alike: Apt 2, Apt 4
    """
  expect_words(patio_doors, "--fold", both)
}

test "the start's home isn't folded, even with a patio door" with scenarios {
  both = """
    Bath 1
       4  Bath 2 ×2, Bath 3 ×2
       3  Porch, Lounge, Apt 2 ×2, Apt 3 ×2
       2  Hall, Garden
       1  Apt 1
       0  Bath 1
      Best connected: Hall (1.4 doors from the rest, on average)
      Private loop: Hall - Garden - Apt 3 - Hall
      Private loop: Apt 1 - Hall - Garden - Apt 1
      Alike: Apt 2, Apt 4
      Alike: Apt 3, Apt 5
    """
  expect_words(patio_doors, "--from 'Bath 1' --fold", both)
}

test "without --fold, homes with patio doors are all shown" with scenarios {
  both = """
    Porch
       3  Bath 1, Bath 2, Bath 3, Bath 4, Bath 5
       2  Lounge, Garden, Apt 1, Apt 2, Apt 3, Apt 4, Apt 5
       1  Hall
       0  Porch
      Best connected: Hall (1.4 doors from the rest, on average)
      Private loop: Hall - Garden - Apt 1 - Hall
      Private loop: Hall - Garden - Apt 3 - Hall
      Private loop: Hall - Garden - Apt 5 - Hall
    """
  expect_words(patio_doors, "", both)
}

test "a patio door has to lead from the same room, and onto the same one" with scenarios {
  plan = """
    title: Which room, and onto what
    public: Porch, Hall
    common: Garden, Terrace
    home: Apt 1, Bed 1
    home: Apt 2, Bed 2
    home: Apt 3, Bed 3
    home: Apt 4, Bed 4
    door: Hall - Porch, Garden, Terrace, Apt 1, Apt 2, Apt 3, Apt 4
    door: Apt 1 - Bed 1
    door: Apt 2 - Bed 2
    door: Apt 3 - Bed 3
    door: Apt 4 - Bed 4
    door: Garden - Bed 1, Apt 2, Bed 4
    door: Terrace - Bed 3
    """
  both = """
    Porch
       3  Bed 1 ×2, Bed 2, Bed 3
       2  Garden, Terrace, Apt 1 ×2, Apt 2, Apt 3
       1  Hall
       0  Porch
      Best connected: Hall (1.4 doors from the rest, on average)
      Private loop: Hall - Garden - Bed 1 - Apt 1 - Hall
      Private loop: Hall - Garden - Apt 2 - Hall
      Private loop: Hall - Terrace - Bed 3 - Apt 3 - Hall
      Alike: Apt 1, Apt 4
    """
  expect_words(plan, "--fold", both)
}

test "a second door for staff doesn't match an ordinary one" with scenarios {
  plan = """
    title: Doors for the nurses
    public: Porch, Hall
    service: Nurse station
    home: Room 1
    home: Room 2
    home: Room 3
    door: Hall - Porch, Nurse station, Room 1, Room 2, Room 3
    staff door: Nurse station - Room 1, Room 2
    door: Nurse station - Room 3
    """
  residents = """
    Porch
       2  Nurse station, Room 1 ×2, Room 3
       1  Hall
       0  Porch
      Best connected: Hall (1.0 doors from the rest, on average)
      Private loop: Hall - Nurse station - Room 3 - Hall
      Alike: Room 1, Room 2
    """
  staff = """
    Porch
       2  Nurse station, Room 1 ×2, Room 3
       1  Hall
       0  Porch
      Best connected: Hall (1.0 doors from the rest, on average)
      Private loop: Hall - Nurse station - Room 3 - Hall
      Staff loop: Hall - Nurse station - Room 1 - Hall
      Alike: Room 1, Room 2
    """
  expect_words(plan, "--fold", residents, staff)
}

test "homes may have two doors onto the hall, but not one between them" with scenarios {
  plan = """
    title: Two doors onto the hall
    public: Porch, Hall
    home: Apt 1, Bed 1
    home: Apt 2, Bed 2
    home: Studio 3
    home: Studio 4
    door: Hall - Porch, Apt 1, Bed 1, Apt 2, Bed 2, Studio 3, Studio 4
    door: Apt 1 - Bed 1
    door: Apt 2 - Bed 2
    door: Studio 3 - Studio 4
    """
  both = """
    Porch
       2  Apt 1 ×2, Bed 1 ×2, Studio 3, Studio 4
       1  Hall
       0  Porch
      Best connected: Hall (1.0 doors from the rest, on average)
      Private loop: Hall - Apt 1 - Bed 1 - Hall
      Private loop: Hall - Studio 3 - Studio 4 - Hall
      Alike: Apt 1, Apt 2
    """
  expect_words(plan, "--fold", both)
}

test "a loop that could go through any of the alike homes goes through the one that's shown"
    with scenarios {
  plan = """
    title: The side path
    public: Hall, Side hall, Path
    common: Garden
    home: Apt 1
    home: Apt 2
    home: Apt 3
    door: Hall - Apt 1, Apt 2, Apt 3, Side hall
    door: Garden - Apt 3, Apt 2, Apt 1, Path
    door: Path - Side hall
    """
  both = """
    Hall
       2  Path, Garden
       1  Side hall, Apt 1 ×3
       0  Hall
      Best connected: Hall, Garden (1.3 doors from the rest, on average)
      Private loop: Hall - Side hall - Path - Garden - Apt 1 - Hall
      Alike: Apt 1, Apt 2, Apt 3
    """
  expect_words(plan, "--fold", both)
}

const patios_only = """
  title: Patios only
  public: Hall
  common: Garden
  home: Apt 1
  home: Apt 2
  home: Apt 3
  door: Hall - Apt 1, Apt 2, Apt 3
  door: Garden - Apt 1, Apt 2, Apt 3
  """

const patios_only_panel = """
  Hall
     2  Garden
     1  Apt 1 ×3
     0  Hall
    Behind private space: Garden
    Best connected: Hall, Garden (1.3 doors from the rest, on average)
    Private loop: Hall - Apt 1 - Garden - Apt 2 - Hall
    Alike: Apt 1, Apt 2, Apt 3
  """

test "one loop through two alike homes stays, if the shown home's doors are on no other"
    with scenarios {
  expect_words(patios_only, "--fold", patios_only_panel)
}

test "staff keep the residents' loop through two alike homes, though they have a gate"
    with scenarios {
  staff = """
    Hall
       1  Garden, Apt 1 ×3
       0  Hall
      Best connected: Hall, Garden (1.0 doors from the rest, on average)
      Private loop: Hall - Apt 1 - Garden - Apt 2 - Hall
      Staff loop: Hall - Garden - Apt 1 - Hall
      Alike: Apt 1, Apt 2, Apt 3
    """
  expect_words("{patios_only}\nstaff door: Hall - Garden", "--fold", patios_only_panel, staff)
}

test "a loop through two alike homes goes, if its drawn doors are on the others" with scenarios {
  plan = """
    public: Hall
    common: Garden
    private: Bath
    home: Apt 1, Bed 1
    home: Apt 2, Bed 2
    door: Apt 1 - Hall, Bed 1, Garden, Bath
    door: Apt 2 - Hall, Bed 2, Garden, Bath
    door: Garden - Bed 1, Bed 2
    """
  both = """
    Hall
       2  Garden, Bath, Bed 1 ×2
       1  Apt 1 ×2
       0  Hall
      Behind private space: Garden
      Best connected: Garden, Apt 1, Apt 2 (1.3 doors from the rest, on average)
      Private loop: Hall - Apt 1 - Bath - Apt 2 - Hall
      Private loop: Apt 1 - Garden - Bed 1 - Apt 1
      Alike: Apt 1, Apt 2
    """
  expect_words(plan, "--fold", both)
}

test "findings name every home that's folded, and a set is only listed where it's in reach"
    with scenarios {
  plan = """
    title: Locked wing
    public: Porch, Lobby, Wing
    private: Foyer
    home: Bed 1
    home: Bed 2
    home: Bed 3
    door: Porch - Lobby
    staff door: Lobby - Wing
    door: Wing - Foyer, Bed 3
    door: Foyer - Bed 1, Bed 2
    """
  residents = """
    Porch
       1  Lobby
       0  Porch
      Out of reach: Wing, Foyer, Bed 1, Bed 2, Bed 3
    """
  staff = """
    Porch
       4  Bed 1 ×2
       3  Foyer, Bed 3
       2  Wing
       1  Lobby
       0  Porch
      Home behind private space: Bed 1, Bed 2
      Best connected: Wing (1.5 doors from the rest, on average)
      Alike: Bed 1, Bed 2
    """
  expect_words(plan, "--fold", residents, staff)
}

test "--fold changes nothing in a plan with no homes" (sketch: Sketch, start: Spot) with scenarios {
  input = generated.written(sketch.plan()).join("\n")
  with_tool(() => {
    for request in ["- --from R{start}", "- --from R{start} --text"] {
      plain = run_command(request, input)
      expect run_command("{request} --fold", input) == plain
      expect plain.exit_code == 0 and not plain.stdout.lower_ascii().contains("home")
    }
  })
}

// The lines of --text that aren't rows or blank.
fn findings_in(report: Str) -> List<Text> {
  report.lines().filter(line => line.has(':')).map(line => copy line.trim())
}

test "--fold leaves out the other homes' loops, and changes no other finding" (
  estate: Estate,
  start: u8,
) with scenarios {
  plan = estate.plan()
  view = View(plan, :staff, Int(start) % plan.rooms.size, 4, is_folded: true)
  left_out = view.rooms_where((room, _) => view.counted_in(room).is_empty())
  (request, input) =
    ("- --text --from {view.names([view.start])}", generated.written(plan).join("\n"))
  with_tool(() => {
    whole = findings_in(run_command(request, input).stdout)
    folded = findings_in(run_command("{request} --fold", input).stdout)
    staying =
      whole.filter(line => not left_out.any(room => line.contains(" {view.names([room])} - ")))
    others = folded.filter(line => not line.starts_with("Alike:"))
    if view.alike.all(set => view.exits(set[0]).size == 1) { expect others == staying }

    // With a second door, further loops may be needed. check_ring_counts says which.
    var missing = staying
    for line in others {
      if missing.first() == line { _ = missing.remove(0) } else { expect line.contains(" - ") }
    }

    expect missing == []
  })
}

// Returns the width of a folded picture of alike homes, and where its panels' boxes are.
fn folded_outline(count: Int, later_name: Str) -> (Int, List<svg.Area>) {
  var plan = "public: Hall\nhome: Apt, Bath\ndoor: Apt - Hall, Bath"
  for number in 2..=count {
    (apartment, bath) = ("{later_name} {number}", "Bath {number}")
    plan.add("\nhome: {apartment}, {bath}\ndoor: {apartment} - Hall, {bath}")
  }

  picture = svg.read(run_command("- --fold", input: plan).stdout)
  rooms = inspection.panels_in(picture).flat_map(panel => panel.all(".room"))
  (picture.area().right, rooms.map(room => room.only("rect").area()))
}

test "the homes that are left out take up no space, however many or long their names"
    with scenarios {
  with_tool(() => {
    expect folded_outline(11, "Apt") == folded_outline(48, "The corner apartment with a view")
  })
}
