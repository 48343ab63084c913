// Which homes --fold shows once, and what it leaves as it was.
import server/scenarios { run_command }
import ../generated { Sketch, Spot }
import ../inspection
import ../svg
import ./command { expect_words, with_tool }

const two_wings = """
  title: Two wings
  public: Lobby, East, West
  common: Lounge, Garden
  home: Apt 1, Bath 1
  home: Apt 2, Bath 2
  home: Apt 3, Bath 3
  home: Apt 4, Bath 4
  home: Apt 5, Bath 5
  home: Apt 6, Bed 6, Bath 6
  door: Lobby - East, West, Lounge
  door: Lounge - Garden
  door: East - Apt 1, Apt 3, Apt 5
  door: West - Apt 2, Apt 4, Apt 6
  door: Apt 1 - Bath 1
  door: Apt 2 - Bath 2
  door: Apt 3 - Bath 3
  door: Bath 4 - Apt 4
  door: Apt 5 - Bath 5
  door: Apt 6 - Bed 6, Bath 6
  """

const patio_doors = """
  title: Patio doors
  public: Porch, Hall
  common: Lounge, Garden
  home: Apt 1, Bath 1
  home: Apt 2, Bath 2
  home: Apt 3, Bath 3
  home: Apt 4, Bath 4
  home: Apt 5, Bath 5
  door: Hall - Porch, Lounge, Garden, Apt 1, Apt 2, Apt 3, Apt 4, Apt 5
  door: Garden - Apt 1, Apt 3, Apt 5
  door: Apt 1 - Bath 1
  door: Apt 2 - Bath 2
  door: Apt 3 - Bath 3
  door: Apt 4 - Bath 4
  door: Apt 5 - Bath 5
  """

// Returns the width of a folded picture of alike homes, and where its panels' boxes are.
fn folded_outline(count: Int, later_name: Str) -> (Int, List<svg.Area>) {
  var plan = "public: Hall\nhome: Apt, Bath\ndoor: Apt - Hall, Bath"
  for number in 2..=count {
    (apartment, bath) = ("{later_name} {number}", "Bath {number}")
    plan.add("\nhome: {apartment}, {bath}\ndoor: {apartment} - Hall, {bath}")
  }

  picture = svg.read(run_command("- --fold", input: plan).stdout)
  rooms = inspection.panels_in(picture).flat_map(panel => panel.all(".room"))
  (picture.area().right, rooms.map(room => room.only("rect").area()))
}

test "--fold shows each set of alike homes once" with scenarios {
  both = """
    Lobby
       3  Bath 1 ×3, Bath 2 ×2, Bed 6, Bath 6
       2  Garden, Apt 1 ×3, Apt 2 ×2, Apt 6
       1  East, West, Lounge
       0  Lobby
      Best connected: Lobby (2.2 doors from the rest, on average)
      Alike: Apt 1, Apt 3, Apt 5
      Alike: Apt 2, Apt 4
    """
  expect_words(two_wings, "--fold", both)
}

test "the start's home isn't folded, and the next one stands for the rest" with scenarios {
  both = """
    Bath 1
       6  Bath 2 ×2, Bed 6, Bath 6
       5  Garden, Apt 2 ×2, Apt 6
       4  West, Lounge, Bath 3 ×2
       3  Lobby, Apt 3 ×2
       2  East
       1  Apt 1
       0  Bath 1
      Buried: Garden is 5 doors deep
      Best connected: Lobby (2.2 doors from the rest, on average)
      Alike: Apt 2, Apt 4
      Alike: Apt 3, Apt 5
    """
  expect_words(two_wings, "--from 'Bath 1' --fold", both)
}

test "homes with a patio door fold apart from those without" with scenarios {
  both = """
    Porch
       3  Bath 1 ×3, Bath 2 ×2
       2  Lounge, Garden, Apt 1 ×3, Apt 2 ×2
       1  Hall
       0  Porch
      Best connected: Hall (1.4 doors from the rest, on average)
      Private loop: Hall - Garden - Apt 1 - Hall
      Alike: Apt 1, Apt 3, Apt 5
      Alike: Apt 2, Apt 4
    """
  expect_words(patio_doors, "--fold", both)
}

test "the start's home isn't folded, even with a patio door" with scenarios {
  both = """
    Bath 1
       4  Bath 2 ×2, Bath 3 ×2
       3  Porch, Lounge, Apt 2 ×2, Apt 3 ×2
       2  Hall, Garden
       1  Apt 1
       0  Bath 1
      Best connected: Hall (1.4 doors from the rest, on average)
      Private loop: Hall - Garden - Apt 3 - Hall
      Private loop: Apt 1 - Hall - Garden - Apt 1
      Alike: Apt 2, Apt 4
      Alike: Apt 3, Apt 5
    """
  expect_words(patio_doors, "--from 'Bath 1' --fold", both)
}

test "without --fold, homes with patio doors are all shown" with scenarios {
  both = """
    Porch
       3  Bath 1, Bath 2, Bath 3, Bath 4, Bath 5
       2  Lounge, Garden, Apt 1, Apt 2, Apt 3, Apt 4, Apt 5
       1  Hall
       0  Porch
      Best connected: Hall (1.4 doors from the rest, on average)
      Private loop: Hall - Garden - Apt 1 - Hall
      Private loop: Hall - Garden - Apt 3 - Hall
      Private loop: Hall - Garden - Apt 5 - Hall
    """
  expect_words(patio_doors, "", both)
}

test "a patio door has to lead from the same room, and onto the same one" with scenarios {
  plan = """
    title: Which room, and onto what
    public: Porch, Hall
    common: Garden, Terrace
    home: Apt 1, Bed 1
    home: Apt 2, Bed 2
    home: Apt 3, Bed 3
    home: Apt 4, Bed 4
    door: Hall - Porch, Garden, Terrace, Apt 1, Apt 2, Apt 3, Apt 4
    door: Apt 1 - Bed 1
    door: Apt 2 - Bed 2
    door: Apt 3 - Bed 3
    door: Apt 4 - Bed 4
    door: Garden - Bed 1, Apt 2, Bed 4
    door: Terrace - Bed 3
    """
  both = """
    Porch
       3  Bed 1 ×2, Bed 2, Bed 3
       2  Garden, Terrace, Apt 1 ×2, Apt 2, Apt 3
       1  Hall
       0  Porch
      Best connected: Hall (1.4 doors from the rest, on average)
      Private loop: Hall - Garden - Bed 1 - Apt 1 - Hall
      Private loop: Hall - Garden - Apt 2 - Hall
      Private loop: Hall - Terrace - Bed 3 - Apt 3 - Hall
      Alike: Apt 1, Apt 4
    """
  expect_words(plan, "--fold", both)
}

test "a second door for staff doesn't match an ordinary one" with scenarios {
  plan = """
    title: Doors for the nurses
    public: Porch, Hall
    service: Nurse station
    home: Room 1
    home: Room 2
    home: Room 3
    door: Hall - Porch, Nurse station, Room 1, Room 2, Room 3
    staff door: Nurse station - Room 1, Room 2
    door: Nurse station - Room 3
    """
  residents = """
    Porch
       2  Nurse station, Room 1 ×2, Room 3
       1  Hall
       0  Porch
      Best connected: Hall (1.0 doors from the rest, on average)
      Private loop: Hall - Nurse station - Room 3 - Hall
      Alike: Room 1, Room 2
    """
  staff = """
    Porch
       2  Nurse station, Room 1 ×2, Room 3
       1  Hall
       0  Porch
      Best connected: Hall (1.0 doors from the rest, on average)
      Private loop: Hall - Nurse station - Room 3 - Hall
      Staff loop: Hall - Nurse station - Room 1 - Hall
      Alike: Room 1, Room 2
    """
  expect_words(plan, "--fold", residents, staff)
}

test "homes may have two doors onto the hall, but not one between them" with scenarios {
  plan = """
    title: Two doors onto the hall
    public: Porch, Hall
    home: Apt 1, Bed 1
    home: Apt 2, Bed 2
    home: Studio 3
    home: Studio 4
    door: Hall - Porch, Apt 1, Bed 1, Apt 2, Bed 2, Studio 3, Studio 4
    door: Apt 1 - Bed 1
    door: Apt 2 - Bed 2
    door: Studio 3 - Studio 4
    """
  both = """
    Porch
       2  Apt 1 ×2, Bed 1 ×2, Studio 3, Studio 4
       1  Hall
       0  Porch
      Best connected: Hall (1.0 doors from the rest, on average)
      Private loop: Hall - Apt 1 - Bed 1 - Hall
      Private loop: Hall - Studio 3 - Studio 4 - Hall
      Alike: Apt 1, Apt 2
    """
  expect_words(plan, "--fold", both)
}

test "findings name every home that's folded, and a set is only listed where it's in reach"
    with scenarios {
  plan = """
    title: Locked wing
    public: Porch, Lobby, Wing
    private: Foyer
    home: Bed 1
    home: Bed 2
    home: Bed 3
    door: Porch - Lobby
    staff door: Lobby - Wing
    door: Wing - Foyer, Bed 3
    door: Foyer - Bed 1, Bed 2
    """
  residents = """
    Porch
       1  Lobby
       0  Porch
      Out of reach: Wing, Foyer, Bed 1, Bed 2, Bed 3
    """
  staff = """
    Porch
       4  Bed 1 ×2
       3  Foyer, Bed 3
       2  Wing
       1  Lobby
       0  Porch
      Home behind private space: Bed 1, Bed 2
      Best connected: Wing (1.5 doors from the rest, on average)
      Alike: Bed 1, Bed 2
    """
  expect_words(plan, "--fold", residents, staff)
}

test "--fold changes nothing in a plan with no homes" (sketch: Sketch, start: Spot) with scenarios {
  input = generated.written(sketch.plan()).join("\n")
  with_tool(() => {
    for request in ["- --from R{start}", "- --from R{start} --text"] {
      plain = run_command(request, input)
      expect run_command("{request} --fold", input) == plain
      expect plain.exit_code == 0 and not plain.stdout.lower_ascii().contains("home")
    }
  })
}

test "the homes that are left out take up no space, however many or long their names"
    with scenarios {
  with_tool(() => {
    expect folded_outline(11, "Apt") == folded_outline(48, "The corner apartment with a view")
  })
}
