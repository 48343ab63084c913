// The command's input, options and exit codes. scenes/ tests it on each other subject.
import server/scenarios { CommandResult, run_command, write_file }
import ./scenes/command { elm_house, expect_words, with_tool }

const readme: Str = embed "../README.md"

// Whether README.md has this text as a whole indented block.
fn is_in_readme(text: Str) -> Bool {
  block = text.lines().map(line => if line.is_empty() { "" } else { "    {line}" }).join("\n")
  readme.contains(":\n\n{block}\n\n")
}

test "README.md's example runs as shown" with scenarios {
  request = "examples/elm-house.txt --text"
  expect is_in_readme(elm_house) and is_in_readme("stet build\ntmp/main {request}")
  with_tool(() => {
    write_file("examples/elm-house.txt", elm_house)
    ended = run_command(request)
    expect ended.exit_code == 0 and is_in_readme(ended.stdout)
  })
}

test "ranks the rooms from the entrance, for residents and for staff" with scenarios {
  residents = """
    Porch
       3  Sunroom
       2  Lounge, Apt 1, Apt 2
       1  Hall
       0  Porch
      Passage: Apt 2 is the only way to Sunroom
      Behind private space: Sunroom
      No way in (service): Kitchen
      Best connected: Hall (1.2 doors from the rest, on average)
    """
  staff = """
    Porch
       2  Lounge, Sunroom, Apt 1, Apt 2
       1  Hall, Kitchen
       0  Porch
      Best connected: Hall (1.3 doors from the rest, on average)
      Staff loop: Porch - Hall - Apt 2 - Sunroom - Kitchen - Porch
    """
  expect_words(elm_house, "", residents, staff)
}

test "--from puts another room at the bottom" with scenarios {
  with_tool(() => {
    expect run_command("elm.txt --text --from 'apt 2'").stdout.contains(
      "Residents, from Apt 2\n   2  Porch, Lounge, Apt 1\n   1  Hall, Sunroom\n   0  Apt 2\n"
    )
    expect run_command("elm.txt --from Den")
      == CommandResult { exit_code: 2, stderr: "rooms: --from: no room is called 'Den'\n" }
    expect run_command("elm.txt --text --from Apt1")
      == CommandResult { exit_code: 2, stderr: "rooms: --from: no room is called 'Apt1'\n" }
  })
}

test "a Turkish name matches its own capitals, in a door and in --from" with scenarios {
  plan = "public: Giriş\ncommon: Salon, Çatı\ndoor: GİRİŞ - SALON\ndoor: Salon - ÇATI\n"
  both = """
    Giriş
       2  Çatı
       1  Salon
       0  Giriş
      Best connected: Salon (1.0 doors from the rest, on average)
    """
  expect_words(plan, "--from GİRİŞ", both)
}

test "a Turkish name can't be listed again in capitals" with scenarios {
  plan = "public: Giriş\ncommon: Çatı\nservice: ÇATI\ndoor: Giriş - Çatı\n"
  with_tool(() => {
    expect run_command("- --text", input: plan) == CommandResult {
      exit_code: 1,
      stderr: "rooms: line 3: there's already a room called 'ÇATI'\n",
    }
  })
}

test "a plan from Windows may list its doors first, and one of them twice" with scenarios {
  lines = [
    "\u{feff}# The doors come first, and one is listed twice.",
    "DOOR: great  hall - Lounge #2, Garden",
    "door: Garden - LOUNGE #2, Great hall",
    "",
    "public: Great hall",
    "shared: Lounge #2, Garden",
  ]
  plan = lines.join("\r\n") + "\r\n"
  both = """
    Great hall
       1  Lounge #2, Garden
       0  Great hall
      Loop: Great hall - Lounge #2 - Garden - Great hall
    """
  expect_words(plan, "", both)
}

test "reads a plan from a file or from standard input" with scenarios {
  with_tool(() => {
    form = each("", "--text")
    expect run_command("- {form}", input: elm_house) == run_command("elm.txt {form}")
  })
}

test "a bad plan exits with 1, and a bad request with 2" with scenarios {
  with_tool(() => {
    expect run_command("-", input: "public: Hall\ndoor: Hall - Den")
      == CommandResult { exit_code: 1, stderr: "rooms: line 2: no room is called 'Den'\n" }
    expect run_command("x")
      == CommandResult { exit_code: 2, stderr: "rooms: \"x\": no such file or folder\n" }
    expect run_command("").exit_code == 2
  })
}

test "a home whose rooms only meet in the hall is a mistake" with scenarios {
  plan = """
    public: Hall
    home: Apt 1, Bath 1
    home: Apt 2, Apt 3
    door: Hall - Apt 1, Apt 2, Apt 3
    door: Apt 1 - Bath 1
    """
  with_tool(() => {
    expect run_command("- --text", input: plan) == CommandResult {
      exit_code: 1,
      stderr: "rooms: line 3: residents can't walk from 'Apt 2' to 'Apt 3' without leaving their home\n",
    }
  })
}

test "a mistake in a door is told before one in a home, even from a later line" with scenarios {
  plan = """
    public: Hall
    home: Apt 1, Bath 1
    service: Kitchen
    door: Hall - Apt 1, Bath 1, Kitchen
    staff door: Kitchen - Hall
    """
  with_tool(() => {
    expect run_command("- --text", input: plan) == CommandResult {
      exit_code: 1,
      stderr: "rooms: line 5: 'Kitchen - Hall' is listed both as a door and as a staff door. Keep one of them\n",
    }
  })
}
