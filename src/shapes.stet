// The marks that a picture is made of. style.html gives them their colors.
import markup
import ./connection { Shade }
import ./layout { Line, RoomBox }
import ./loops
import ./plan { Privacy }

// `symbol` is a path, drawn around 0, 0.
pub table Badge  | symbol: Str {
  passage        | "M0 -4.5V1M0 4.4V4.5"
  behind_private | "M-4 0H4"
  buried         | "M-3.5 -1.5L0 2.5L3.5 -1.5"
  out_of_reach   | "M-3 -3L3 3M3 -3L-3 3"
}

pub fn room(box: RoomBox, half_height: Int, privacy: Privacy, shade: Shade) -> Html {
  corner = match privacy {
    :public => min(min(box.half_width, half_height), 24)  // Any rounder would cut into a long name.
    :common => 8
    :private | :service => 0
  }

  (x, y) = (box.center.x, box.center.y)
  var parts: Html = """
    <rect x="{x - box.half_width}" y="{y - half_height}" width="{2 * box.half_width}" height="{2 * half_height}" rx="{corner}"/>
    """
  first_baseline = y + layout.font_size / 3 - (box.label.size - 1) * layout.line_height / 2
  for at, line in box.label {
    parts.add("<text x='{x}' y='{first_baseline + at * layout.line_height}'>{line}</text>")
  }

  "<g class='room {privacy.name} shade-{shade}'>{parts}</g>\n"
}

pub fn door(line: Line, is_staff_only: Bool) -> Html {
  class = if is_staff_only { "staff-door" } else { "door" }
  "<path class='{class}' d='M{line.from.x} {line.from.y}{curve(line)}'/>\n"
}

// Each of a ring's lines ends at the room where the next begins.
pub data Ring { lines: List<Line>, kind: loops.Kind }

// Draws each ring over those before it. The tints all go under the bands, and are faded as one
// layer, so that they don't add up where they overlap.
pub fn rings(drawn: [Ring]) -> Html {
  if drawn.is_empty() { return "" }
  var tints: Html = "", bands: Html = ""
  for Ring { lines, kind } in drawn {
    outline = lines.map(line => "{line.from.x} {line.from.y}{curve(line)}").join("L")
    tints.add("<path class='tint {loop_class(kind)}' d='M{outline}Z'/>\n")
    bands.add("<path class='loop {loop_class(kind)}' d='M{outline}Z'/>\n")
  }

  "<g class='tints'>\n{tints}</g>\n{bands}"
}

// Stands for a loop, beside words about it.
pub fn small_ring(kind: loops.Kind, x: Int, y: Int) -> Html {
  "<circle class='small-loop {loop_class(kind)}' cx='{x}' cy='{y}' r='6.5'/>\n"
}

pub fn badge(kind: Badge, x: Int, y: Int) -> Html {
  "<g class='badge {kind.name}' transform='translate({x} {y})'><circle r='9'/><path d='{kind.symbol}'/></g>\n"
}

pub fn halo(box: RoomBox, half_height: Int) -> Html {
  (width, height) = (2 * box.half_width, 2 * half_height)
  "<rect class='halo' x='{box.center.x - box.half_width}' y='{box.center.y - half_height}' width='{width}' height='{height}'/>\n"
}

pub fn text(class: Str, x: Int, y: Int, words: Str) -> Html {
  "<text class='{class}' x='{x}' y='{y}'>{words}</text>\n"
}

pub fn moved(x: Int, y: Int, contents: Html) -> Html {
  "<g transform='translate({x} {y})'>\n{contents}</g>\n"
}

table loop_class(kind: loops.Kind) -> Str {
  :for_all         => "for-all"
  :through_private => "through-private"
  :for_staff       => "for-staff"
}

fn curve(line: Line) -> Text {
  "C" + [line.from_handle, line.to_handle, line.to].map(point => "{point.x} {point.y}").join(" ")
}
