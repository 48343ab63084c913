// The marks that a picture is made of. style.html gives them their colors.
import markup
import ./connection { Shade }
import ./layout { Line, RoomBox }
import ./plan { Privacy }

pub fn room(box: RoomBox, half_height: Int, privacy: Privacy, shade: Shade) -> Html {
  corner = match privacy {
    :public => min(box.half_width, half_height)
    :common => 8
    :private | :service => 0
  }

  (x, y) = (box.center.x, box.center.y)
  var parts: Html = """
    <rect x="{x - box.half_width}" y="{y - half_height}" width="{2 * box.half_width}" height="{2 * half_height}" rx="{corner}"/>
    """
  first_baseline = y + layout.font_size / 3 - (box.label.size - 1) * layout.line_height / 2
  for at, line in box.label {
    parts.add("<text x='{x}' y='{first_baseline + at * layout.line_height}'>{line}</text>")
  }

  "<g class='room {privacy.name} shade-{shade}'>{parts}</g>\n"
}

pub fn door(line: Line, is_staff_only: Bool) -> Html {
  class = if is_staff_only { "staff-door" } else { "door" }
  "<path class='{class}' d='M{line.from.x} {line.from.y}{curve(line)}'/>\n"
}

pub fn text(class: Str, x: Int, y: Int, words: Str) -> Html {
  "<text class='{class}' x='{x}' y='{y}'>{words}</text>\n"
}

pub fn moved(x: Int, y: Int, contents: Html) -> Html {
  "<g transform='translate({x} {y})'>\n{contents}</g>\n"
}

fn curve(line: Line) -> Text {
  "C" + [line.from_handle, line.to_handle, line.to].map(point => "{point.x} {point.y}").join(" ")
}
