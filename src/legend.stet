// The key at the foot of the picture.
import markup
import ./connection { Shade }
import ./layout { Line, Point, RoomBox }
import ./lettering
import ./plan { Privacy }
import ./shapes

pub const line_height = 32
const space_between = 26

// `sample` is centered on y = 0, and runs right from x = 0.
data Entry { sample: Html, sample_width: Int, caption: Text }

// The marks that the key only explains if the picture has them.
pub data Extras { has_bar_on_home: Bool = false, has_count: Bool = false }

// Returns the key's lines, each of which fits in `width`.
pub fn lines(width: Int, depth_limit: Size, extras: Extras = Extras {}) -> List<Html> {
  var found = List<Html>()
  for group in [room_entries(), flag_entries(depth_limit) + extra_entries(extras)] {
    var line: Html = "", x = 0
    for entry in group {
      entry_width = entry.sample_width + 8 + lettering.width(entry.caption, layout.font_size)
      if x > 0 and x + entry_width > width {
        found.push(replace(edit line, ""))
        x = 0
      }

      line.add(shapes.moved(x, 0, entry.sample))
      line.add(shapes.text("quiet", x + entry.sample_width + 8, 4, entry.caption))
      x += entry_width + space_between
    }

    found.push(line)
  }

  found
}

fn room_entries() -> List<Entry> {
  var entries = Privacy.all.map(privacy => Entry {
    sample: swatch(0, privacy, 0),
    sample_width: 30,
    caption: "{privacy.name} room",
  })

  door = Line {
    from: Point { x: 0, y: 0 },
    from_handle: Point { x: 0, y: 0 },
    to_handle: Point { x: 30, y: 0 },
    to: Point { x: 30, y: 0 },
  }

  entries.push(Entry { sample: shapes.door(door, false), sample_width: 30, caption: "door" })
  entries.push(Entry { sample: shapes.door(door, true), sample_width: 30, caption: "staff door" })

  ramp = List.filled_by(connection.darkest + 1, shade => swatch(30 * shade, :private, shade))
  entries.push(Entry {
    sample: Html.join(ramp),
    sample_width: 30 * ramp.size,
    caption: "darker: fewer doors to the panel's other rooms",
  })

  entries
}

fn flag_entries(depth_limit: Size) -> List<Entry> {
  [
    flag_entry(shapes.small_ring(:for_all, 9, 0), "circular walk for all"),
    flag_entry(shapes.small_ring(:through_private, 9, 0), "one through a private room"),
    flag_entry(shapes.small_ring(:for_staff, 9, 0), "one for staff only"),
    flag_entry(shapes.badge(:passage, 9, 0), "private room that's the only way to a shared one"),
    flag_entry(
      shapes.badge(:behind_private, 9, 0),
      "shared room reached only through private space",
    ),
    flag_entry(
      shapes.badge(:buried, 9, 0),
      "common room more than {depth_limit.with_noun("door", "doors")} deep",
    ),
  ]
}

fn extra_entries(extras: Extras) -> List<Entry> {
  var entries = List<Entry>()
  if extras.has_bar_on_home {
    bar = shapes.badge(:behind_private, 9, 0)
    entries.push(flag_entry(bar, "home reached only through someone else's private space"))
  }

  if extras.has_count {
    count = shapes.text("centered", 9, 4, "×N")
    entries.push(flag_entry(count, "N alike homes, drawn once"))
  }

  entries
}

fn flag_entry(sample: Html, caption: Str) -> Entry { Entry { sample, sample_width: 18, caption } }

fn swatch(left: Int, privacy: Privacy, shade: Shade) -> Html {
  shapes.room(
    RoomBox { center: Point { x: left + 15, y: 0 }, half_width: 15, label: [] },
    11,
    privacy,
    shade,
  )
}

test "the key takes more lines in a narrow picture" {
  expect lines(2000, 4).size == 2 and lines(600, 4).size > 2
}
