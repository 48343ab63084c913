// Which loops --fold keeps.
import server/scenarios { run_command }
import ../generated { Estate }
import ../model { View }
import ./command { expect_words, with_tool }

const patios_only = """
  title: Patios only
  public: Hall
  common: Garden
  home: Apt 1
  home: Apt 2
  home: Apt 3
  door: Hall - Apt 1, Apt 2, Apt 3
  door: Garden - Apt 1, Apt 2, Apt 3
  """

const patios_only_panel = """
  Hall
     2  Garden
     1  Apt 1 ×3
     0  Hall
    Behind private space: Garden
    Best connected: Hall, Garden (1.3 doors from the rest, on average)
    Private loop: Hall - Apt 1 - Garden - Apt 2 - Hall
    Alike: Apt 1, Apt 2, Apt 3
  """

// The lines of --text that aren't rows or blank.
fn findings_in(report: Str) -> List<Text> {
  report.lines().filter(line => line.has(':')).map(line => copy line.trim())
}

test "a folded home's loop is listed once, even if it goes out by a second door" with scenarios {
  plan = """
    title: Bathrooms with two doors
    public: Porch, Hall
    common: Garden
    home: Apt 1, Bed 1, Bath 1
    home: Apt 2, Bed 2, Bath 2
    home: Studio 3
    home: Studio 4
    door: Hall - Porch, Garden, Apt 1, Apt 2, Studio 3, Studio 4
    door: Apt 1 - Bed 1, Bath 1
    door: Bed 1 - Bath 1
    door: Apt 2 - Bed 2, Bath 2
    door: Bed 2 - Bath 2
    door: Garden - Studio 3, Studio 4
    """
  both = """
    Porch
       3  Bed 1 ×2, Bath 1 ×2
       2  Garden, Apt 1 ×2, Studio 3 ×2
       1  Hall
       0  Porch
      Best connected: Hall (1.4 doors from the rest, on average)
      Private loop: Hall - Garden - Studio 3 - Hall
      Private loop: Apt 1 - Bed 1 - Bath 1 - Apt 1
      Alike: Apt 1, Apt 2
      Alike: Studio 3, Studio 4
    """
  expect_words(plan, "--fold", both)
}

test "a loop that could go through any of the alike homes goes through the one that's shown"
    with scenarios {
  plan = """
    title: The side path
    public: Hall, Side hall, Path
    common: Garden
    home: Apt 1
    home: Apt 2
    home: Apt 3
    door: Hall - Apt 1, Apt 2, Apt 3, Side hall
    door: Garden - Apt 3, Apt 2, Apt 1, Path
    door: Path - Side hall
    """
  both = """
    Hall
       2  Path, Garden
       1  Side hall, Apt 1 ×3
       0  Hall
      Best connected: Hall, Garden (1.3 doors from the rest, on average)
      Private loop: Hall - Side hall - Path - Garden - Apt 1 - Hall
      Alike: Apt 1, Apt 2, Apt 3
    """
  expect_words(plan, "--fold", both)
}

test "the shown home has the loop, though the other's doors are written first" with scenarios {
  plan = """
    title: The long way to the garden
    public: Hall, Side hall, Path
    common: Garden
    home: Apt 1
    home: Apt 2
    door: Hall - Apt 2, Apt 1, Side hall
    door: Garden - Apt 2, Apt 1, Path
    door: Path - Side hall
    """
  both = """
    Hall
       2  Path, Garden
       1  Side hall, Apt 1 ×2
       0  Hall
      Best connected: Hall, Garden (1.4 doors from the rest, on average)
      Private loop: Hall - Side hall - Path - Garden - Apt 1 - Hall
      Alike: Apt 1, Apt 2
    """
  expect_words(plan, "--fold", both)
}

test "one loop through two alike homes stays, if the shown home's doors are on no other"
    with scenarios {
  expect_words(patios_only, "--fold", patios_only_panel)
}

test "staff keep the residents' loop through two alike homes, though they have a gate"
    with scenarios {
  staff = """
    Hall
       1  Garden, Apt 1 ×3
       0  Hall
      Best connected: Hall, Garden (1.0 doors from the rest, on average)
      Private loop: Hall - Apt 1 - Garden - Apt 2 - Hall
      Staff loop: Hall - Garden - Apt 1 - Hall
      Alike: Apt 1, Apt 2, Apt 3
    """
  expect_words("{patios_only}\nstaff door: Hall - Garden", "--fold", patios_only_panel, staff)
}

test "the loop through a bathroom that two alike bedrooms share stays in both panels"
    with scenarios {
  plan = """
    title: A bathroom between two bedrooms
    public: Porch, Hall
    common: Lounge
    home: Bed 1
    home: Bed 2
    private: Bath
    door: Hall - Porch, Lounge, Bed 1, Bed 2
    door: Bath - Bed 1, Bed 2
    staff door: Hall - Bath
    """
  residents = """
    Porch
       3  Bath
       2  Lounge, Bed 1 ×2
       1  Hall
       0  Porch
      Best connected: Hall (1.2 doors from the rest, on average)
      Private loop: Hall - Bed 1 - Bath - Bed 2 - Hall
      Alike: Bed 1, Bed 2
    """
  staff = """
    Porch
       2  Lounge, Bed 1 ×2, Bath
       1  Hall
       0  Porch
      Best connected: Hall (1.0 doors from the rest, on average)
      Private loop: Hall - Bed 1 - Bath - Bed 2 - Hall
      Staff loop: Hall - Bed 1 - Bath - Hall
      Alike: Bed 1, Bed 2
    """
  expect_words(plan, "--fold", residents, staff)
}

test "a loop through two alike homes goes, if its drawn doors are on the others" with scenarios {
  plan = """
    public: Hall
    common: Garden
    private: Bath
    home: Apt 1, Bed 1
    home: Apt 2, Bed 2
    door: Apt 1 - Hall, Bed 1, Garden, Bath
    door: Apt 2 - Hall, Bed 2, Garden, Bath
    door: Garden - Bed 1, Bed 2
    """
  both = """
    Hall
       2  Garden, Bath, Bed 1 ×2
       1  Apt 1 ×2
       0  Hall
      Behind private space: Garden
      Best connected: Garden, Apt 1, Apt 2 (1.3 doors from the rest, on average)
      Private loop: Hall - Apt 1 - Bath - Apt 2 - Hall
      Private loop: Apt 1 - Garden - Bed 1 - Apt 1
      Alike: Apt 1, Apt 2
    """
  expect_words(plan, "--fold", both)
}

test "--fold leaves out the other homes' loops, and changes no other finding" (
  estate: Estate,
  start: u8,
) with scenarios {
  plan = estate.plan()
  view = View(plan, :staff, Int(start) % plan.rooms.size, 4, is_folded: true)
  left_out = view.rooms_where((room, _) => view.counted_in(room).is_empty())
  (request, input) =
    ("- --text --from {view.names([view.start])}", generated.written(plan).join("\n"))
  with_tool(() => {
    whole = findings_in(run_command(request, input).stdout)
    folded = findings_in(run_command("{request} --fold", input).stdout)
    staying =
      whole.filter(line => not left_out.any(room => line.contains(" {view.names([room])} - ")))
    others = folded.filter(line => not line.starts_with("Alike:"))
    if view.alike.all(set => view.exits(set[0]).size == 1) { expect others == staying }

    // With a second door, a left-out home's loop may stay. check_ring_counts says which.
    var missing = staying
    for line in others {
      if missing.first() == line { _ = missing.remove(0) } else { expect line.contains(" - ") }
    }

    expect missing == []
  })
}
