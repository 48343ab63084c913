// The order in which a plan's doors are written makes no difference.
import random
import server/scenarios { run_command }
import ../generated { Estate, Spot }
import ../plan { Door, Plan }
import ../plan_file
import ./command { expect_words, maple_court, with_tool }

// Expects the same output after the doors are shuffled, and some of them turned around.
fn expect_same_if_shuffled(plan: Plan, seed: u8, request: Str) {
  var rng = random.new(seed), shuffled = copy plan
  rng.shuffle(edit shuffled.doors)
  for edit door in shuffled.doors {
    if rng.below(2) == 0 { door = Door { ..door, one: door.other, other: door.one } }
  }

  for form in [request, "{request} --text"] {
    listed = run_command(form, input: generated.written(plan).join("\n"))
    expect listed.exit_code == 0
    expect run_command(form, input: generated.written(shuffled).join("\n")) == listed
  }
}

test "the garden's doors give the same loops in either order" with scenarios {
  plan = """
    title: Three ways to the garden
    public: Porch, Hall, North, Middle, South
    common: Garden
    door: Hall - Porch, North, Middle, South
    door: Garden - {each("North, Middle, South", "South, Middle, North")}
    """
  both = """
    Porch
       3  Garden
       2  North, Middle, South
       1  Hall
       0  Porch
      Best connected: Hall (1.2 doors from the rest, on average)
      Loop: Hall - North - Garden - Middle - Hall
      Loop: Hall - North - Garden - South - Hall
    """
  expect_words(plan, "", both)
}

test "however a plan's doors are written, the picture and the words are the same" (
  estate: Estate,
  seed: u8,
  start: Spot,
  is_folded: Bool,
) with scenarios {
  request = "- --from R{start}{if is_folded { " --fold" } else { "" }}"
  with_tool(() => expect_same_if_shuffled(estate.plan(), seed, request))
}

test "however the sample's doors are written, its picture and words are the same" (seed: u8)
    with scenarios {
  with_tool(() => expect_same_if_shuffled(plan_file.read(maple_court), seed, "-"))
}
