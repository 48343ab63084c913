// The command's input, options and exit codes. scenes/ tests it on each other subject.
import server/scenarios { CommandResult, run_command }
import ./generated { Sketch, Spot }
import ./inspection
import ./svg
import ./scenes/command { elm_house, expect_words, with_tool }

test "ranks the rooms from the entrance, for residents and for staff" with scenarios {
  residents = """
    Porch
       3  Sunroom
       2  Lounge, Apt 1, Apt 2
       1  Hall
       0  Porch
      Passage: Apt 2 is the only way to Sunroom
      Behind private space: Sunroom
      No way in (service): Kitchen
      Best connected: Hall (1.2 doors from the rest, on average)
    """
  staff = """
    Porch
       2  Lounge, Sunroom, Apt 1, Apt 2
       1  Hall, Kitchen
       0  Porch
      Best connected: Hall (1.3 doors from the rest, on average)
      Staff loop: Porch - Hall - Apt 2 - Sunroom - Kitchen - Porch
    """
  expect_words(elm_house, "", residents, staff)
}

test "--from puts another room at the bottom" with scenarios {
  with_tool(() => {
    expect run_command("elm.txt --text --from 'apt 2'").stdout.contains(
      "Residents, from Apt 2\n   2  Porch, Lounge, Apt 1\n   1  Hall, Sunroom\n   0  Apt 2\n"
    )
    expect run_command("elm.txt --from Den")
      == CommandResult { exit_code: 2, stderr: "rooms: --from: no room is called 'Den'\n" }
  })
}

test "a Turkish name matches its own capitals, in a door and in --from" with scenarios {
  plan = "public: Giriş\ncommon: Salon, Çatı\ndoor: GİRİŞ - SALON\ndoor: Salon - ÇATI\n"
  both = """
    Giriş
       2  Çatı
       1  Salon
       0  Giriş
      Best connected: Salon (1.0 doors from the rest, on average)
    """
  expect_words(plan, "--from GİRİŞ", both)
}

test "a Turkish name can't be listed again in capitals" with scenarios {
  plan = "public: Giriş\ncommon: Çatı\nservice: ÇATI\ndoor: Giriş - Çatı\n"
  with_tool(() => {
    expect run_command("- --text", input: plan) == CommandResult {
      exit_code: 1,
      stderr: "rooms: line 3: there's already a room called 'ÇATI'\n",
    }
  })
}

test "a common room is buried one door past the limit, and no other kind of room is"
    with scenarios {
  wing = """
    public: A, B, C, D, Stairs
    common: Lounge, Library
    private: Apt
    door: B - A, C
    door: D - C, Lounge
    door: Lounge - Library, Stairs, Apt
    """
  with_tool(() => {
    buried = run_command("- --text", input: wing).stdout
      .lines()
      .filter(line => line.contains("Buried"))
      .join("")
    expect buried == "  Buried: Library is 5 doors deep".repeat(2)
    expect not run_command("- --text --buried-after 5", input: wing).stdout.contains("Buried")
    expect run_command("- --buried-after -1", input: wing).exit_code == 2
  })
}

test "a garden behind a staff door is named apart from the service rooms" with scenarios {
  plan = "public: Hall\ncommon: Garden\nservice: Store\nstaff door: Hall - Garden, Store"
  with_tool(() => {
    expect run_command("- --text", input: plan).stdout
      .contains("   0  Hall\n  Out of reach: Garden\n  No way in (service): Store\n\nStaff")
  })
}

test "reads a plan from a file or from standard input" with scenarios {
  with_tool(() => {
    form = each("", "--text")
    expect run_command("- {form}", input: elm_house) == run_command("elm.txt {form}")
  })
}

test "a bad plan exits with 1, and a bad request with 2" with scenarios {
  with_tool(() => {
    expect run_command("-", input: "public: Hall\ndoor: Hall - Den")
      == CommandResult { exit_code: 1, stderr: "rooms: line 2: no room is called 'Den'\n" }
    expect run_command("x")
      == CommandResult { exit_code: 2, stderr: "rooms: \"x\": no such file or folder\n" }
    expect run_command("").exit_code == 2
  })
}

test "a home whose rooms only meet in the hall is a mistake" with scenarios {
  plan = """
    public: Hall
    home: Apt 1, Bath 1
    home: Apt 2, Apt 3
    door: Hall - Apt 1, Apt 2, Apt 3
    door: Apt 1 - Bath 1
    """
  with_tool(() => {
    expect run_command("- --text", input: plan) == CommandResult {
      exit_code: 1,
      stderr: "rooms: line 3: residents can't walk from 'Apt 2' to 'Apt 3' without leaving their home\n",
    }
  })
}

const two_apartments = """
  title: Two apartments
  public: Porch, Hall
  common: Lounge, Sunroom
  home: Apt 1, Bed 1, Bath 1
  home: Apt 2, Bath 2
  door: Hall - Porch, Lounge, Apt 1, Apt 2
  door: Bed 1 - Apt 1, Bath 1
  door: Apt 2 - Bath 2, Sunroom
  """

test "from a bathroom, only the neighbor's apartment is a passage" with scenarios {
  expect_words(
    two_apartments,
    "--from 'Bath 1'",
    """
      Bath 1
         5  Sunroom, Bath 2
         4  Porch, Lounge, Apt 2
         3  Hall
         2  Apt 1
         1  Bed 1
         0  Bath 1
        Passage: Apt 2 is the only way to Sunroom
        Behind private space: Sunroom
        Buried: Sunroom is 5 doors deep
        Best connected: Hall (1.6 doors from the rest, on average)
      """,
  )
}

test "a sunroom behind one's own apartment isn't behind private space" with scenarios {
  expect_words(
    two_apartments,
    "--from 'Bath 2'",
    """
      Bath 2
         5  Bath 1
         4  Bed 1
         3  Porch, Lounge, Apt 1
         2  Hall, Sunroom
         1  Apt 2
         0  Bath 2
        Best connected: Hall (1.6 doors from the rest, on average)
      """,
  )
}

test "each panel judges by its own doors whether a home is behind private space" with scenarios {
  plan = """
    title: The back room
    public: Porch, Hall
    home: Apt 1, Bath 1
    home: Apt 2, Bath 2
    door: Hall - Porch, Apt 1
    door: Apt 1 - Bath 1, Apt 2
    door: Apt 2 - Bath 2
    staff door: Hall - Apt 2
    """
  residents = """
    Porch
       4  Bath 2
       3  Bath 1, Apt 2
       2  Apt 1
       1  Hall
       0  Porch
      Home behind private space: Apt 2
      Best connected: Apt 1 (1.4 doors from the rest, on average)
    """
  staff = """
    Porch
       3  Bath 1, Bath 2
       2  Apt 1, Apt 2
       1  Hall
       0  Porch
      Best connected: Hall, Apt 1, Apt 2 (1.4 doors from the rest, on average)
      Staff loop: Hall - Apt 1 - Apt 2 - Hall
    """
  expect_words(plan, "", residents, staff)
}

const two_wings = """
  title: Two wings
  public: Lobby, East, West
  common: Lounge, Garden
  home: Apt 1, Bath 1
  home: Apt 2, Bath 2
  home: Apt 3, Bath 3
  home: Apt 4, Bath 4
  home: Apt 5, Bath 5
  home: Apt 6, Bed 6, Bath 6
  door: Lobby - East, West, Lounge
  door: Lounge - Garden
  door: East - Apt 1, Apt 3, Apt 5
  door: West - Apt 2, Apt 4, Apt 6
  door: Apt 1 - Bath 1
  door: Apt 2 - Bath 2
  door: Apt 3 - Bath 3
  door: Bath 4 - Apt 4
  door: Apt 5 - Bath 5
  door: Apt 6 - Bed 6, Bath 6
  """

test "--fold shows each set of alike homes once" with scenarios {
  both = """
    Lobby
       3  Bath 1 ×3, Bath 2 ×2, Bed 6, Bath 6
       2  Garden, Apt 1 ×3, Apt 2 ×2, Apt 6
       1  East, West, Lounge
       0  Lobby
      Best connected: Lobby (2.2 doors from the rest, on average)
      Alike: Apt 1, Apt 3, Apt 5
      Alike: Apt 2, Apt 4
    """
  expect_words(two_wings, "--fold", both)
}

test "the start's home isn't folded, and the next one stands for the rest" with scenarios {
  both = """
    Bath 1
       6  Bath 2 ×2, Bed 6, Bath 6
       5  Garden, Apt 2 ×2, Apt 6
       4  West, Lounge, Bath 3 ×2
       3  Lobby, Apt 3 ×2
       2  East
       1  Apt 1
       0  Bath 1
      Buried: Garden is 5 doors deep
      Best connected: Lobby (2.2 doors from the rest, on average)
      Alike: Apt 2, Apt 4
      Alike: Apt 3, Apt 5
    """
  expect_words(two_wings, "--from 'Bath 1' --fold", both)
}

const patio_doors = """
  title: Patio doors
  public: Porch, Hall
  common: Lounge, Garden
  home: Apt 1, Bath 1
  home: Apt 2, Bath 2
  home: Apt 3, Bath 3
  home: Apt 4, Bath 4
  home: Apt 5, Bath 5
  door: Hall - Porch, Lounge, Garden, Apt 1, Apt 2, Apt 3, Apt 4, Apt 5
  door: Garden - Apt 1, Apt 3, Apt 5
  door: Apt 1 - Bath 1
  door: Apt 2 - Bath 2
  door: Apt 3 - Bath 3
  door: Apt 4 - Bath 4
  door: Apt 5 - Bath 5
  """

test "homes with a patio door fold apart from those without" with scenarios {
  both = """
    Porch
       3  Bath 1 ×3, Bath 2 ×2
       2  Lounge, Garden, Apt 1 ×3, Apt 2 ×2
       1  Hall
       0  Porch
      Best connected: Hall (1.4 doors from the rest, on average)
      Private loop: Hall - Garden - Apt 1 - Hall
      Alike: Apt 1, Apt 3, Apt 5
      Alike: Apt 2, Apt 4
    """
  expect_words(patio_doors, "--fold", both)
}

test "the start's home isn't folded, even with a patio door" with scenarios {
  both = """
    Bath 1
       4  Bath 2 ×2, Bath 3 ×2
       3  Porch, Lounge, Apt 2 ×2, Apt 3 ×2
       2  Hall, Garden
       1  Apt 1
       0  Bath 1
      Best connected: Hall (1.4 doors from the rest, on average)
      Private loop: Hall - Garden - Apt 3 - Hall
      Private loop: Apt 1 - Hall - Garden - Apt 1
      Alike: Apt 2, Apt 4
      Alike: Apt 3, Apt 5
    """
  expect_words(patio_doors, "--from 'Bath 1' --fold", both)
}

test "without --fold, homes with patio doors are all shown" with scenarios {
  both = """
    Porch
       3  Bath 1, Bath 2, Bath 3, Bath 4, Bath 5
       2  Lounge, Garden, Apt 1, Apt 2, Apt 3, Apt 4, Apt 5
       1  Hall
       0  Porch
      Best connected: Hall (1.4 doors from the rest, on average)
      Private loop: Hall - Garden - Apt 1 - Hall
      Private loop: Hall - Garden - Apt 3 - Hall
      Private loop: Hall - Garden - Apt 5 - Hall
    """
  expect_words(patio_doors, "", both)
}

test "a patio door has to lead from the same room, and onto the same one" with scenarios {
  plan = """
    title: Which room, and onto what
    public: Porch, Hall
    common: Garden, Terrace
    home: Apt 1, Bed 1
    home: Apt 2, Bed 2
    home: Apt 3, Bed 3
    home: Apt 4, Bed 4
    door: Hall - Porch, Garden, Terrace, Apt 1, Apt 2, Apt 3, Apt 4
    door: Apt 1 - Bed 1
    door: Apt 2 - Bed 2
    door: Apt 3 - Bed 3
    door: Apt 4 - Bed 4
    door: Garden - Bed 1, Apt 2, Bed 4
    door: Terrace - Bed 3
    """
  both = """
    Porch
       3  Bed 1 ×2, Bed 2, Bed 3
       2  Garden, Terrace, Apt 1 ×2, Apt 2, Apt 3
       1  Hall
       0  Porch
      Best connected: Hall (1.4 doors from the rest, on average)
      Private loop: Hall - Garden - Bed 1 - Apt 1 - Hall
      Private loop: Hall - Garden - Apt 2 - Hall
      Private loop: Hall - Terrace - Bed 3 - Apt 3 - Hall
      Alike: Apt 1, Apt 4
    """
  expect_words(plan, "--fold", both)
}

test "a second door for staff doesn't match an ordinary one" with scenarios {
  plan = """
    title: Doors for the nurses
    public: Porch, Hall
    service: Nurse station
    home: Room 1
    home: Room 2
    home: Room 3
    door: Hall - Porch, Nurse station, Room 1, Room 2, Room 3
    staff door: Nurse station - Room 1, Room 2
    door: Nurse station - Room 3
    """
  residents = """
    Porch
       2  Nurse station, Room 1 ×2, Room 3
       1  Hall
       0  Porch
      Best connected: Hall (1.0 doors from the rest, on average)
      Private loop: Hall - Nurse station - Room 3 - Hall
      Alike: Room 1, Room 2
    """
  staff = """
    Porch
       2  Nurse station, Room 1 ×2, Room 3
       1  Hall
       0  Porch
      Best connected: Hall (1.0 doors from the rest, on average)
      Private loop: Hall - Nurse station - Room 3 - Hall
      Staff loop: Hall - Nurse station - Room 1 - Hall
      Alike: Room 1, Room 2
    """
  expect_words(plan, "--fold", residents, staff)
}

test "homes may have two doors onto the hall, but not one between them" with scenarios {
  plan = """
    title: Two doors onto the hall
    public: Porch, Hall
    home: Apt 1, Bed 1
    home: Apt 2, Bed 2
    home: Studio 3
    home: Studio 4
    door: Hall - Porch, Apt 1, Bed 1, Apt 2, Bed 2, Studio 3, Studio 4
    door: Apt 1 - Bed 1
    door: Apt 2 - Bed 2
    door: Studio 3 - Studio 4
    """
  both = """
    Porch
       2  Apt 1 ×2, Bed 1 ×2, Studio 3, Studio 4
       1  Hall
       0  Porch
      Best connected: Hall (1.0 doors from the rest, on average)
      Private loop: Hall - Apt 1 - Bed 1 - Hall
      Private loop: Hall - Studio 3 - Studio 4 - Hall
      Alike: Apt 1, Apt 2
    """
  expect_words(plan, "--fold", both)
}

test "findings name every home that's folded, and a set is only listed where it's in reach"
    with scenarios {
  plan = """
    title: Locked wing
    public: Porch, Lobby, Wing
    private: Foyer
    home: Bed 1
    home: Bed 2
    home: Bed 3
    door: Porch - Lobby
    staff door: Lobby - Wing
    door: Wing - Foyer, Bed 3
    door: Foyer - Bed 1, Bed 2
    """
  residents = """
    Porch
       1  Lobby
       0  Porch
      Out of reach: Wing, Foyer, Bed 1, Bed 2, Bed 3
    """
  staff = """
    Porch
       4  Bed 1 ×2
       3  Foyer, Bed 3
       2  Wing
       1  Lobby
       0  Porch
      Home behind private space: Bed 1, Bed 2
      Best connected: Wing (1.5 doors from the rest, on average)
      Alike: Bed 1, Bed 2
    """
  expect_words(plan, "--fold", residents, staff)
}

test "--fold changes nothing in a plan with no homes" (sketch: Sketch, start: Spot) with scenarios {
  input = generated.written(sketch.plan()).join("\n")
  with_tool(() => {
    for request in ["- --from R{start}", "- --from R{start} --text"] {
      plain = run_command(request, input)
      expect run_command("{request} --fold", input) == plain
      expect plain.exit_code == 0 and not plain.stdout.lower_ascii().contains("home")
    }
  })
}

// Returns the width of a folded picture of alike homes, and where its panels' boxes are.
fn folded_outline(count: Int, later_name: Str) -> (Int, List<svg.Area>) {
  var plan = "public: Hall\nhome: Apt, Bath\ndoor: Apt - Hall, Bath"
  for number in 2..=count {
    (apartment, bath) = ("{later_name} {number}", "Bath {number}")
    plan.add("\nhome: {apartment}, {bath}\ndoor: {apartment} - Hall, {bath}")
  }

  picture = svg.read(run_command("- --fold", input: plan).stdout)
  rooms = inspection.panels_in(picture).flat_map(panel => panel.all(".room"))
  (picture.area().right, rooms.map(room => room.only("rect").area()))
}

test "the homes that are left out take up no space, however many or long their names"
    with scenarios {
  with_tool(() => {
    expect folded_outline(11, "Apt") == folded_outline(48, "The corner apartment with a view")
  })
}
