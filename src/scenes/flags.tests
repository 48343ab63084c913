// Passages, rooms and homes behind private space, and rooms that are buried or out of reach.
import server/scenarios { run_command }
import ./command { expect_words, with_tool }

const two_apartments = """
  title: Two apartments
  public: Porch, Hall
  common: Lounge, Sunroom
  home: Apt 1, Bed 1, Bath 1
  home: Apt 2, Bath 2
  door: Hall - Porch, Lounge, Apt 1, Apt 2
  door: Bed 1 - Apt 1, Bath 1
  door: Apt 2 - Bath 2, Sunroom
  """

test "a common room is buried one door past the limit, and no other kind of room is"
    with scenarios {
  wing = """
    public: A, B, C, D, Stairs
    common: Lounge, Library
    private: Apt
    door: B - A, C
    door: D - C, Lounge
    door: Lounge - Library, Stairs, Apt
    """
  with_tool(() => {
    buried = run_command("- --text", input: wing).stdout
      .lines()
      .filter(line => line.contains("Buried"))
      .join("")
    expect buried == "  Buried: Library is 5 doors deep".repeat(2)
    expect not run_command("- --text --buried-after 5", input: wing).stdout.contains("Buried")
    expect run_command("- --buried-after -1", input: wing).exit_code == 2
  })
}

test "each panel judges by its own doors which rooms are buried" with scenarios {
  plan = """
    title: A shallow limit
    public: Porch, Hall, Gallery, Stairs
    common: Lounge, Library, Chapel
    door: Hall - Porch, Lounge, Gallery
    door: Gallery - Library, Stairs
    door: Library - Chapel
    staff door: Porch - Library
    """
  residents = """
    Porch
       4  Chapel
       3  Stairs, Library
       2  Gallery, Lounge
       1  Hall
       0  Porch
      Buried: Library is 3 doors deep
      Buried: Chapel is 4 doors deep
      Best connected: Gallery (1.5 doors from the rest, on average)
    """
  staff = """
    Porch
       3  Stairs
       2  Gallery, Lounge, Chapel
       1  Hall, Library
       0  Porch
      Best connected: Gallery (1.5 doors from the rest, on average)
      Staff loop: Porch - Hall - Gallery - Library - Porch
    """
  expect_words(plan, "--buried-after 2", residents, staff)
}

test "a garden behind a staff door is named apart from the service rooms" with scenarios {
  plan = "public: Hall\ncommon: Garden\nservice: Store\nstaff door: Hall - Garden, Store"
  with_tool(() => {
    expect run_command("- --text", input: plan).stdout
      .contains("   0  Hall\n  Out of reach: Garden\n  No way in (service): Store\n\nStaff")
  })
}

test "a passage behind another names just the shared rooms beyond it" with scenarios {
  plan = """
    title: One passage behind another
    public: Porch, Hall
    private: Suite, Study
    common: Sunroom, Garden
    service: Shed
    door: Hall - Porch, Suite
    door: Sunroom - Suite, Study
    door: Garden - Study, Shed
    """
  both = """
    Porch
       6  Shed
       5  Garden
       4  Study
       3  Sunroom
       2  Suite
       1  Hall
       0  Porch
      Passage: Suite is the only way to Sunroom, Garden
      Passage: Study is the only way to Garden
      Behind private space: Sunroom, Garden
      Buried: Garden is 5 doors deep
      Best connected: Sunroom (2.0 doors from the rest, on average)
    """
  expect_words(plan, "", both)
}

test "from a bathroom, only the neighbor's apartment is a passage" with scenarios {
  expect_words(
    two_apartments,
    "--from 'Bath 1'",
    """
      Bath 1
         5  Sunroom, Bath 2
         4  Porch, Lounge, Apt 2
         3  Hall
         2  Apt 1
         1  Bed 1
         0  Bath 1
        Passage: Apt 2 is the only way to Sunroom
        Behind private space: Sunroom
        Buried: Sunroom is 5 doors deep
        Best connected: Hall (1.6 doors from the rest, on average)
      """,
  )
}

test "a sunroom behind one's own apartment isn't behind private space" with scenarios {
  expect_words(
    two_apartments,
    "--from 'Bath 2'",
    """
      Bath 2
         5  Bath 1
         4  Bed 1
         3  Porch, Lounge, Apt 1
         2  Hall, Sunroom
         1  Apt 2
         0  Bath 2
        Best connected: Hall (1.6 doors from the rest, on average)
      """,
  )
}

test "each panel judges by its own doors whether a home is behind private space" with scenarios {
  plan = """
    title: The back room
    public: Porch, Hall
    home: Apt 1, Bath 1
    home: Apt 2, Bath 2
    door: Hall - Porch, Apt 1
    door: Apt 1 - Bath 1, Apt 2
    door: Apt 2 - Bath 2
    staff door: Hall - Apt 2
    """
  residents = """
    Porch
       4  Bath 2
       3  Bath 1, Apt 2
       2  Apt 1
       1  Hall
       0  Porch
      Home behind private space: Apt 2
      Best connected: Apt 1 (1.4 doors from the rest, on average)
    """
  staff = """
    Porch
       3  Bath 1, Bath 2
       2  Apt 1, Apt 2
       1  Hall
       0  Porch
      Best connected: Hall, Apt 1, Apt 2 (1.4 doors from the rest, on average)
      Staff loop: Hall - Apt 1 - Apt 2 - Hall
    """
  expect_words(plan, "", residents, staff)
}
