// Checks a finished picture as an architect would read it, against the model. It goes by where the
// marks are and how they look, and calls none of the code that draws them, except to estimate how
// wide a text is. lettering.tests checks those estimates.
import ./access { Viewer }
import ./font
import ./lettering
import ./model { View }
import ./plan { Plan, Privacy, RoomId }
import ./svg { Element, Point }

// `report` is what the same request prints with --text, which has to say the same.
pub fn check_picture(
  source: Str,
  report: Str,
  plan: Plan,
  start: RoomId,
  depth_limit: Size,
  is_folded: Bool,
) {
  picture = svg.read(source)
  expect picture.only(".title").text == plan.title
  expect picture.all("text")
    .any(each => each.text == "Rooms ranked by the fewest doors from {plan.rooms[start].name}")

  groups = panels_in(picture)
  headings = groups.map(group => group.all(".heading")[0].text)
  expect headings == ["Residents", "Staff"]
  (left, right) = (groups[0].only(".card").area(), groups[1].only(".card").area())
  expect left.right < right.left and left.top == right.top
  expect picture.attributes["viewbox"] == "0 0 {picture.area().right} {picture.area().bottom}"
  expect picture.area().holds(left) and picture.area().holds(right)

  check_headlines(picture)

  key = key_of(picture)
  views = [Viewer.resident, :staff].map(viewer => View(plan, viewer, start, depth_limit, is_folded))
  check_key(key, depth_limit)
  check_homes_in_key(key, views)

  var words: List<Text> = [plan.title]
  for at, view in views {
    card = Card(groups[at], view)
    card.check_rows()
    card.check_boxes(key)
    card.check_doors()
    card.check_flags()
    card.check_dotted_line()
    card.check_shades()
    card.check_ring_walks()
    card.check_ring_colors(views[0])
    card.check_ring_order()
    card.check_doors_on_rings(views[0])
    card.check_ring_counts(views[0])
    card.check_tints()
    card.check_layers()
    card.check_findings()
    words += ["", "{headings[at]}, from {plan.rooms[start].name}"]
    words += card.view.rows_in_words() + card.findings().map(finding => "  {finding.words}")
  }

  expect report == words.join("\n") + "\n"
}

fn is_panel(group: Element) -> Bool { not group.all(".card").is_empty() }

pub fn panels_in(picture: Element) -> List<Element> {
  picture.children.filter(child => is_panel(child))
}

// The title and the line below it end inside the picture, at their real widths.
pub fn check_headlines(picture: Element) {
  for line in picture.children.filter(child => child.tag == "text") {
    size = line.style["font-size"].trim_suffix("px").to_int() else panic("a size is in pixels")
    is_bold = line.style.get("font-weight") == "bold"
    expect line.place().x + font.width(line.text, size, is_bold) < picture.area().right
  }
}

// One panel, beside what it should show. `rooms` has each room's box and name.
data Card { group: Element, view: View, rooms: Map<RoomId, Element>, rings: List<Ring> = [] }

fn Card.new(group: Element, view: View) -> Card {
  names = List.filled_by(view.plan.rooms.size, room => view.counted_name(room))
  var rooms = Map<RoomId, Element>()
  for room in group.all(".room") {
    name = room.all("text").map(line => line.text).join(" ")
    id = names.find(name) else panic("no room is {name}")
    expect not rooms.has(id)
    rooms[id] = room
  }

  card = Card { group, view, rooms }
  Card { ..card, rings: card.read_rings() }
}

fn Card.box(self, room: RoomId) -> svg.Area { @rooms[room].only("rect").area() }

// Returns the room whose box a room is counted in, which has to be just one.
fn Card.stand_in(self, room: RoomId) -> RoomId {
  [found] =
    @rooms.keys().filter(each => @view.counted_in(each).has(room)) else panic("not counted once")
  found
}

// Returns the room whose box a point is in or on.
fn Card.room_at(self, point: Point) -> RoomId {
  [room] = @rooms.keys().filter(each => @box(each).touches(point)) else panic("not at one room")
  room
}

// A door's two rooms, with the one that the plan lists earlier first.
type Ends = (RoomId, RoomId)

fn ends(one: RoomId, other: RoomId) -> Ends { (min(one, other), max(one, other)) }

// Returns the rooms whose boxes a curve joins.
fn Card.ends_of(self, curve: [Point]) -> Ends { ends(@room_at(curve[0]), @room_at(curve[3])) }

fn Card.door_lines(self) -> List<Element> { @group.all(".door") + @group.all(".staff-door") }

fn Card.row_numbers(self) -> List<Element> {
  @group.all(".heading").filter(text => text.matches(".centered"))
}

// The number beside each room is its fewest doors, and the numbers count up the page.
fn Card.check_rows(self) {
  numbers = @row_numbers().sorted_by(number => -number.place().y)
  for row, number in numbers { expect number.text == "{row}" }
  for room, depth in @view.depths {
    expect @rooms.has(room) == @view.has_box(room)
    doors = depth else continue
    box = @box(@stand_in(room))
    beside = numbers.filter(number => box.top < number.place().y < box.bottom)
    expect beside.map(number => number.text) == ["{doors}"]
    expect beside[0].place().x < box.left
  }
}

// Each box is in the clear, and has the outline that the key gives its privacy.
fn Card.check_boxes(self, key: Map<Text, Element>) {
  for room, drawn in @rooms {
    expect outline_of(drawn) == outline_of(key["{@view.plan.rooms[room].privacy.name} room"])
    box = @box(room)
    expect @group.only(".card").area().holds(box)
    expect @rooms.all((other, _) => other == room or not box.overlaps(@box(other)))
    for line in drawn.all("text") {
      (Point { x, y }, half) = (line.place(), lettering.width(line.text, 12) / 2)
      expect box.holds(svg.Area { left: x - half, right: x + half, top: y - 10, bottom: y + 3 })
    }
  }
}

// The lines join just the rooms that the viewer's doors do, and only a staff door is dashed.
fn Card.check_doors(self) {
  var drawn = List<(Ends, Bool)>()
  for line in @door_lines() {
    [curve] = line.curves() else panic("a door is one curve")
    drawn.push((@ends_of(curve), line.is_dashed()))

    // A curve never leaves the area that holds its ends and its handles.
    expect @rooms.all((room, _) => not @box(room).overlaps(svg.around(curve)))
  }

  expect drawn.sorted()
    == @view.as_drawn().doors.map(door => (ends(door.one, door.other), door.is_staff_only)).sorted()
}

// Describes a badge or a small ring as README.md does.
fn look_of(mark: Element) -> Text {
  if mark.tag == "circle" { return "{svg.color_name(mark.color("stroke"))} ring" }
  path = mark.only("path").attributes["d"]
  symbol = if path.has('V') {
    "!"
  } else if path.has('H') {
    "bar"
  } else if path.count("M") == 1 {
    "arrow"
  } else {
    "cross"
  }

  "{svg.color_name(mark.only("circle").color("fill"))} {symbol}"
}

// The group that has the rooms, and the marks on and between them.
fn Card.drawing(self) -> Element {
  @group.children.first_where(child => not child.all(".room").is_empty()) else panic("no rooms")
}

// Each flag is on just the rooms that it's about, and none hides another.
fn Card.check_flags(self) {
  var drawn = List<(RoomId, Text)>(), covered = List<svg.Area>()
  for badge in @drawing().all(".badge") {
    Point { x, y } = badge.only("circle").place()
    radius = badge.only("circle").number("r")
    area = svg.Area { left: x - radius, right: x + radius, top: y - radius, bottom: y + radius }
    expect not covered.any(other => other.overlaps(area))
    covered.push(area)
    for room, _ in @rooms {
      if @box(room).overlaps(area) { drawn.push((room, look_of(badge))) }
    }
  }

  var expected = List<(RoomId, Text)>()
  for room in @view.passages() { expected.push((room, "red !")) }
  for room in @view.behind_private() { expected.push((room, "orange bar")) }
  for room in @view.homes_behind_private() { expected.push((room, "orange bar")) }
  for room in @view.buried() { expected.push((room, "violet arrow")) }
  counted = drawn.flat_map(((room, look)) => @view.counted_in(room).map(each => (each, look)))
  expect counted.sorted() == expected.sorted() and covered.size == drawn.size
  expect covered.size == expected.count(((room, _)) => @rooms.has(room))

  halos = @group.all(".halo")
  expect halos.map(halo => halo.area()) == @view.passages().map(room => @box(room))
  expect halos.all(halo => svg.color_name(halo.color("stroke")) == "red")
}

// The rooms above the dotted line are just those past the limit.
fn Card.check_dotted_line(self) {
  lines = @group.all(".depth-limit")
  expect lines.size == if @row_numbers().size > @view.depth_limit + 1 { 1 } else { 0 }
  line = lines.first() else return
  expect line.is_dashed()

  numbers = line.attributes["d"].split_in(ascii_set("M H")).filter_map(word => word.to_int())
  [from, down, to] = numbers else panic("the line isn't level")
  for room, _ in @rooms {
    (box, y) = (@box(room), line.origin.y + down)
    expect line.origin.x + from < box.left and box.right < line.origin.x + to
    is_too_deep = @view.depths[room] is some(depth) and depth > @view.depth_limit
    expect if is_too_deep { box.bottom < y } else { y < box.top }
  }
}

fn Card.lightness(self, room: RoomId) -> F64 {
  svg.lightness(@rooms[@stand_in(room)].only("rect").color("fill"))
}

// The span from the worst connected room to the best is cut into fifths, each darker than the last.
fn Card.check_shades(self) {
  totals = @view.totals()
  sorted = totals.values().sorted()
  (best, worst) = (sorted[0], sorted[sorted.size - 1])
  fifths = Map.of(
    totals.entry_list(),
    entry => (
      entry.key,
      [1, 2, 3, 4].count(cut => best < worst and 5 * (worst - entry.value) >= cut * (worst - best)),
    ),
  )
  for room, fifth in fifths {
    expect (@lightness(room) > 0.99) == (fifth == 0)
    for other, other_fifth in fifths {
      expect (@lightness(room) < @lightness(other)) == (fifth > other_fifth)
    }

    for line in @rooms[@stand_in(room)].all("text") {
      expect (svg.lightness(line.color("fill")) - @lightness(room)).abs() > 0.4
    }
  }
}

// `rooms` are the real ones, in order. A ring doubles back if it goes through a box twice, as one
// does that has a room that's left out.
data Ring { band: Element, color: Text, rooms: List<RoomId>, doubles_back: Bool }

fn Ring.doors(self) -> List<Ends> {
  List.filled_by(@rooms.size, at => ends(@rooms[at], @rooms[(at + 1) % @rooms.size])).sorted()
}

// Returns the rings in the order that they're painted. For one that doubles back, the real rooms
// are in its finding.
fn Card.read_rings(self) -> List<Ring> {
  var named = List<List<RoomId>>()
  for finding in @findings().filter(each => each.mark.ends_with("ring")) {
    (_, some(words)) = finding.words.cut_text(": ") else panic("a finding has a label")
    rooms = words.split_text(" - ").map(name => @view.room_called(name))
    named.push(rooms[..rooms.size - 1])
  }

  var rings = List<Ring>()
  for band in @group.all(".loop") {
    var rooms = band.curves().map(curve => @room_at(curve[0]))
    doubles_back = Set.of(rooms).size < rooms.size
    if doubles_back {
      at = named.find_where(real => real.map(room => @stand_in(room)) == rooms)
        else panic("no finding has this ring")
      rooms = named.remove(at)
    }

    rings.push(Ring { band, color: svg.color_name(band.color("stroke")), rooms, doubles_back })
  }

  rings
}

// Returns the colors of the bands that can be seen along a door in the staff's panel, with no ring
// painted over them.
pub fn bands_in_view(source: Str, staff: View, one: Str, other: Str) -> List<Text> {
  card = Card(panels_in(svg.read(source))[1], staff)
  wanted = ends(staff.room_called(one), staff.room_called(other))
  line = card.door_lines().first_where(door => card.ends_of(door.curves()[0]) == wanted)
    else panic("the door isn't drawn")

  rings = card.group.all("path").filter(path => is_closed(path))
  var colors = List<Text>()
  for point in line.trace()
      .filter(each => card.rooms.all((room, _) => not card.box(room).touches(each))) {
    top = rings.last_where(ring => ring.paint_at(point) is not none) else continue
    if top.paint_at(point) == "stroke" { colors.push_unique(svg.color_name(top.color("stroke"))) }
  }

  colors
}

// Each ring is a different walk that the viewer can take, and follows the lines of its doors all
// the way around.
fn Card.check_ring_walks(self) {
  lines = @door_lines().map(line => line.curves()[0])
  for Ring { band, rooms, .. } in @rings {
    expect rooms.size >= 3 and Set.of(rooms).size == rooms.size and @view.can_circle(rooms)
    expect is_closed(band)
    for at, curve in band.curves() {
      expect @room_at(curve[3]) == @stand_in(rooms[(at + 1) % rooms.size])
      expect lines.has(curve) or lines.has(curve.reversed())
    }
  }

  expect Set.of(@rings.map(ring => ring.doors())).size == @rings.size
}

fn Card.check_ring_colors(self, residents: View) {
  for ring in @rings { expect ring.color == residents.ring_color(ring.rooms) }
}

// Returns the colors of the bands along each line that has any, in the order that they're painted.
fn Card.coats(self) -> Map<Ends, List<Text>> {
  var coats = Map<Ends, List<Text>>()
  for ring in @rings {
    for curve in ring.band.curves() { coats.get_or_insert(@ends_of(curve), []).push(ring.color) }
  }

  coats
}

table may_cover(top: Str, below: Str) -> Bool {
  "green" | _       => true
  "gray"  | "gray"  => true
  _       | "amber" => true
  _       | _       => false
}

// Where bands share a line, green is painted over gray, and gray over amber.
fn Card.check_ring_order(self) {
  for _, colors in @coats() {
    for at in 1..colors.size { expect may_cover(colors[at], colors[at - 1]) }
  }
}

// Each door that's drawn shows the color of the best walk that it's on in the whole plan, and is
// really on one of the rings' walks.
fn Card.check_doors_on_rings(self, residents: View) {
  (coats, outside) = (@coats(), residents.outside_private_rooms())
  walked = @rings.flat_map(ring => ring.doors())
  for door in @view.as_drawn().doors {
    joined = ends(door.one, door.other)
    on_top = coats.get(joined)?.last()
    expect (on_top is not none) == @view.is_on_circular_walk(door)
    expect (on_top is not none) == walked.has(joined)
    expect (on_top is some("green" | "gray")) == residents.is_on_circular_walk(door)
    expect (on_top is some("green")) == outside.is_on_circular_walk(door)
  }
}

// There's a ring for each spare door that's drawn. As many as possible are green, and then gray. A
// further one has to double back, and have a door that no walk among the boxes could stand for.
fn Card.check_ring_counts(self, residents: View) {
  (drawn, for_residents) = (@view.as_drawn(), residents.as_drawn())
  var colors = List<Text>()
  for Ring { color, rooms, doubles_back, .. } in @rings {
    if not doubles_back {
      colors.push(color)
      continue
    }

    walker = if color == "amber" { drawn } else { for_residents }
    expect walker.doors.any(
      door => model.is_along(door, rooms) and not walker.is_on_circular_walk(door)
    )
  }

  expect colors.size == drawn.doors.size - @rooms.size + 1
  expect colors.count(color => color == "green")
    == for_residents.outside_private_rooms().spare_doors()
  expect colors.count(color => color != "amber") == for_residents.spare_doors()
}

fn is_closed(mark: Element) -> Bool { mark.tag == "path" and mark.attributes["d"].ends_with("Z") }

// Returns how much of what's behind them the tints in a group would hide, if they all overlapped.
fn strongest_tint(mark: Element) -> F64 {
  var clear = 1.0
  if is_closed(mark) and mark.is_filled() { clear -= mark.amount("fill-opacity") }
  for child in mark.children { clear *= 1.0 - strongest_tint(child) }
  mark.amount("opacity") * (1.0 - clear)
}

// Each ring is tinted inside with its own color, and the tints are pale even all together.
fn Card.check_tints(self) {
  tints = @group.all("path").filter(path => is_closed(path) and path.is_filled())
  expect tints.map(tint => (tint.curves(), svg.color_name(tint.color("fill"))))
    == @rings.map(ring => (ring.band.curves(), ring.color[..]))
  if not tints.is_empty() { expect 0.1 < strongest_tint(@group) < 0.15 }
}

// Returns the marks in the order that they're painted, each with the opacity that it and its groups
// give it. A room or a badge is one mark.
fn layers(mark: Element, outer: F64 = 1.0) -> List<(Element, F64)> {
  opacity = outer * mark.amount("opacity")
  if mark.tag != "g" or mark.matches(".room") or mark.matches(".badge") { return [(mark, opacity)] }
  mark.children.flat_map(child => layers(child, opacity))
}

// A halo is part of its room. The last three are in the findings, which are below the drawing.
const may_follow_a_band: List<Text> = [
  ".loop", ".door", ".staff-door", ".room", ".halo", ".badge", ".depth-limit", ".label", ".finding",
  ".small-loop",
]

// Nothing shows through a ring's band, or is painted after it but lines, rooms and badges. No part
// of a ring is painted after the dotted line.
fn Card.check_layers(self) {
  var is_after_band = false, is_after_dotted_line = false
  for (mark, opacity) in layers(@group) {
    if is_after_band {
      expect may_follow_a_band.any(selector => mark.matches(selector))
      expect mark.tag != "path" or not mark.is_filled()
    }

    if is_closed(mark) { expect not is_after_dotted_line }
    if is_closed(mark) and mark.is_stroked() {
      expect mark.matches(".loop") and opacity * mark.amount("stroke-opacity") == 1.0
      is_after_band = true
    }

    if mark.matches(".depth-limit") { is_after_dotted_line = true }
  }
}

// `mark` describes what's drawn beside the words, if anything is.
data Finding { mark: Text, words: Text }

fn Card.findings(self) -> List<Finding> {
  var found = List<Finding>()
  for child in @group.children {
    if child.matches(".label") {
      marks = @group.children.filter(
        mark => (mark.matches(".badge") or mark.matches(".small-loop"))
          and (mark.place().y - child.place().y).abs() < 8
      )
      found.push(Finding {
        mark: marks.map(mark => look_of(mark)).join(", "),
        words: "{child.text}:",
      })
    } else if child.matches(".finding") {
      found[found.size - 1].words.add(" {child.text}")
    }
  }

  found
}

table mark_beside(label: Str) -> Str {
  "Passage"                   => "red !"
  "Behind private space"      => "orange bar"
  "Home behind private space" => "orange bar"
  "Buried"                    => "violet arrow"
  "Out of reach"              => "gray cross"
  "Loop"                      => "green ring"
  "Private loop"              => "gray ring"
  "Staff loop"                => "amber ring"
  else                        => ""
}

// The words say what the model does, name the rings in order, and stand clear of the rooms and each
// other.
fn Card.check_findings(self) {
  (found, expected) = (@findings(), @view.findings())
  expect found.first_items(expected.size).map(finding => finding.words) == expected
  for finding in found { expect finding.mark == mark_beside(finding.words.cut(':').0) }

  var walks = List<Text>()
  for (color, label) in [("green", "Loop"), ("gray", "Private loop"), ("amber", "Staff loop")] {
    rings = @rings.filter(ring => ring.color == color)
    for rooms in rings.map(ring => @view.written_loop(ring.rooms)).sorted() {
      walks.push("{label}: {@view.names(rooms, " - ")}")
    }
  }

  expect found[expected.size..].map(finding => finding.words) == walks + @view.alike_findings()

  var above = @box(@view.start).bottom
  for line in @group.all(".finding") {
    expect above + 12 <= line.place().y < @group.only(".card").area().bottom
    expect line.place().x + lettering.width(line.text, 12) < @group.only(".card").area().right
    above = line.place().y
  }

  for label in @group.all(".label") {
    right = label.place().x + font.width(label.text, 12, is_bold: true)
    expect @group.all(".finding").all(line => right + 6 < line.place().x)
  }
}

// Returns each sample in the key, by the caption that follows it.
fn key_of(picture: Element) -> Map<Text, Element> {
  var key = Map<Text, Element>()
  for line in picture.children.filter(child => child.tag == "g" and not is_panel(child)) {
    for entry in line.children.chunks(2) {
      place = entry[1].place()
      expect picture.area().touches(place)
      expect picture.all(".card").all(card => card.area().bottom < place.y - 12)
      key[entry[1].text] = entry[0]
    }
  }

  key
}

fn outline_of(room: Element) -> Text {
  box = room.only("rect")
  corners = match box.number("rx") {
    0 => "square"
    1..=10 => "soft"
    else => "round"
  }

  "{corners}, {box.style["stroke-width"]} wide, {if box.is_dashed() { "dashed" } else { "solid" }}"
}

// The key explains the marks as README.md does.
fn check_key(key: Map<Text, Element>, depth_limit: Size) {
  expect Set.of(Privacy.all.map(privacy => outline_of(key["{privacy.name} room"]))).size == 4
  expect not key["door"].only("path").is_dashed() and key["staff door"].only("path").is_dashed()

  ramp = key["darker: fewer doors to the panel's other rooms"].all("rect")
    .sorted_by(box => box.place().x)
  expect ramp.size == 5 and ramp.map(box => -svg.lightness(box.color("fill"))).is_sorted()

  too_deep =
    "common room more than {depth_limit} door{if depth_limit == 1 { "" } else { "s" }} deep"
  expect look_of(key["circular walk for all"].children[0]) == "green ring"
  expect look_of(key["one through a private room"].children[0]) == "gray ring"
  expect look_of(key["one for staff only"].children[0]) == "amber ring"
  expect look_of(key["private room that's the only way to a shared one"].children[0]) == "red !"
  expect look_of(key["shared room reached only through private space"].children[0]) == "orange bar"
  expect look_of(key[too_deep].children[0]) == "violet arrow"
}

// It explains the bar on a home, and the count, just when a panel has one.
fn check_homes_in_key(key: Map<Text, Element>, views: [View]) {
  bar = key.get("home reached only through someone else's private space")
  expect (bar is not none) == views.any(view => not view.homes_behind_private().is_empty())
  if bar is some(sample) { expect look_of(sample.children[0]) == "orange bar" }

  count = key.get("N alike homes, drawn once")
  expect (count is not none) == views.any(view => not view.alike_in_reach().is_empty())
  if count is some(sample) { expect sample.only("text").text == "×N" }
}
