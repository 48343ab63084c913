// The finished picture, compared with the model.
import server/scenarios { CommandResult, read_file, run_command, write_file }
import ../font
import ../generated { Estate, Sketch, Spot, Terrace }
import ../inspection
import ../model { View }
import ../plan_file
import ../svg
import ./command { inspect, maple_court, room_called, with_tool }

type Words = Int where 0 <= it <= 3

test "the picture of a generated plan matches the model" (
  sketch: Sketch,
  words: [Words; generated.room_count],
  start: Spot,
  depth_limit: Spot,
) with scenarios {
  var plan = sketch.plan()
  for room, count in words { plan.rooms[room].name += " wing".repeat(count) }
  with_tool(() => inspect(plan, start, depth_limit))
}

test "the picture of a plan with homes matches the model" (
  estate: Estate,
  start: u8,
  depth_limit: Spot,
) with scenarios {
  plan = estate.plan()
  with_tool(() => inspect(plan, Int(start) % plan.rooms.size, depth_limit))
}

test "the folded picture of a plan with homes matches the model" (
  estate: Estate,
  start: u8,
  depth_limit: Spot,
) with scenarios {
  plan = estate.plan()
  with_tool(() => inspect(plan, Int(start) % plan.rooms.size, depth_limit, is_folded: true))
}

test "the folded picture of homes with many ways out matches the model" (
  terrace: Terrace,
  start: Spot,
) with scenarios {
  with_tool(() => inspect(terrace.plan(), start, 4, is_folded: true))
}

test "the sample's picture matches the model, from its entrance and from an apartment"
    with scenarios {
  plan = plan_file.read(maple_court)
  with_tool(() => inspect(plan, room_called(plan, each("Entrance", "Guest suite")), 4))
}

test "a ring of ordinary doors behind a staff door is drawn as the model has it" with scenarios {
  plan = plan_file.read("""
    public: Hall
    service: Kitchen, Pantry, Store
    staff door: Hall - Kitchen
    door: Kitchen - Pantry, Store
    door: Pantry - Store
    """)
  with_tool(() => inspect(plan, each(0..4), 1))
}

test "a long name with no spaces fits in the findings" with scenarios {
  name = "BUILDING_A_LEVEL_02_EAST_WING_MULTIPURPOSE_ROOM_0214"
  plan = plan_file.read("public: Hall\ncommon: {name}\nstaff door: Hall - {name}")
  with_tool(() => inspect(plan, 0, 0))
}

test "a home that's a passage and is behind private space shows both badges" with scenarios {
  plan = plan_file.read("""
    public: Hall
    common: Garden
    home: Apt
    home: I
    door: Apt - Hall, I
    door: I - Garden
    """)
  with_tool(() => inspect(plan, 0, 4))
}

test "two sets of homes that open into each other fold as the model has it" with scenarios {
  plan = plan_file.read("""
    public: Hall
    common: Garden
    home: Apt 1, Bed 1
    home: Studio 2
    home: Apt 3, Bed 3
    home: Studio 4
    door: Hall - Apt 3, Apt 1
    door: Bed 3 - Apt 3, Studio 4, Studio 2
    door: Bed 1 - Apt 1, Studio 4, Studio 2
    staff door: Garden - Studio 4, Studio 2
    """)
  with_tool(() => inspect(plan, each(0..8), 4, is_folded: true))
}

test "a staff loop's doors show amber among the gray rings of 24 patio homes" with scenarios {
  var listed = """
    public: Lobby, Hall
    common: Lounge, Garden
    service: Kitchen
    door: Lobby - Hall, Lounge
    door: Lounge - Garden
    staff door: Kitchen - Hall, Garden
    """
  for number in 1..=24 {
    (apartment, bed) = ("Apt {number}", "Bed {number}")
    listed.add("\nhome: {apartment}, {bed}\ndoor: {apartment} - Hall, {bed}\ndoor: {bed} - Garden")
  }

  staff = View(plan_file.read(listed), :staff, 0, 1)
  with_tool(() => {
    write_file("patios.svg", "<svg xmlns=\"http://www.w3.org/2000/svg\"></svg>\n")
    expect run_command("- --buried-after 1 -o patios.svg", input: listed) == CommandResult {}
    drawn = read_file("patios.svg") else panic("it was saved")
    expect inspection.bands_in_view(drawn, staff, "Hall", "Kitchen").has("amber")
    expect inspection.bands_in_view(drawn, staff, "Kitchen", "Garden").has("amber")
  })
}

test "a long title in Cyrillic capitals isn't cut off" with scenarios {
  title = "ЖИЛЫЕ ПОМЕЩЕНИЯ ЮЖНОГО ФЛИГЕЛЯ ДОМА ПОЖИЛЫХ ЛЮДЕЙ, ВТОРОЙ ЭТАЖ"
  width_in_browser = 1101
  with_tool(() => {
    drawn = svg.read(run_command("-", input: "title: {title}\npublic: Hall").stdout)
    expect drawn.only(".title").place().x + width_in_browser < drawn.area().right
  })
}

test "a long title isn't cut off, whichever character it's made of" with scenarios {
  with_tool(() => {
    for char in font.characters() {
      drawn = run_command("-", input: "title: A{"{char}".repeat(300)}\npublic: Hall")
      inspection.check_headlines(svg.read(drawn.stdout))
    }
  })
}
