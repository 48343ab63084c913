// Reads a finished SVG as a viewer would: where each mark lands, and how its style sheet paints it.
// It calls none of the code that draws.
import colors
import html

pub data Point { x: Int, y: Int }
pub data Area { left: Int, right: Int, top: Int, bottom: Int }

// Returns the smallest area that holds the points.
pub fn around(points: [Point]) -> Area {
  (xs, ys) = (points.map(point => point.x).sorted(), points.map(point => point.y).sorted())
  Area { left: xs[0], right: xs[xs.size - 1], top: ys[0], bottom: ys[ys.size - 1] }
}

pub fn Area.overlaps(self, other: Area) -> Bool {
  @left < other.right and other.left < @right and @top < other.bottom and other.top < @bottom
}

pub fn Area.touches(self, point: Point) -> Bool {
  @left <= point.x <= @right and @top <= point.y <= @bottom
}

pub fn Area.holds(self, other: Area) -> Bool {
  @left <= other.left and other.right <= @right and @top <= other.top and other.bottom <= @bottom
}

// `origin` is where the element's 0, 0 is in the whole picture. Attributes' names are in lower
// case.
pub data Element {
  tag: Text,
  classes: List<Text>,
  attributes: Map<Text, Text>,
  origin: Point,
  style: Map<Text, Text> = Map(),
  text: Text = "",
  children: List<Element> = [],
}

// Panics unless the tags nest properly.
pub fn read(source: Str) -> Element {
  var open = List<Element>(), rules = List<Rule>()
  for token in html.tokens(source) {
    match token {
      :start(tag) => {
        open.push(Element(tag, open, rules))
        if not tag.is_self_closing { continue }
      }
      :end(name) => if name != open[open.size - 1].tag { panic("</{name}> is out of place") }
      :text(text) => {
        open[open.size - 1].text.add(text)
        continue
      }
      :comment(_) => continue
    }

    closed = open.pop() else panic("an element is open")
    if open.is_empty() { return closed }
    if closed.tag == "style" { rules = rules_in(closed.text) }
    open[open.size - 1].children.push(closed)
  }

  panic("the SVG doesn't end")
}

fn Element.new(tag: html.Tag, ancestors: [Element], rules: [Rule]) -> Element {
  var origin = ancestors.last()?.origin else Point { x: 0, y: 0 }
  if tag.get("transform") is some(transform) {
    [by] = points_in(transform.trim_prefix("translate(")) else panic("unknown transform")
    origin = Point { x: origin.x + by.x, y: origin.y + by.y }
  }

  classes: List<Text> = (tag.get("class") else "").words().map(word => copy word)
  var element = Element { tag: tag.name, classes, attributes: Map.of_pairs(tag.attributes), origin }
  for rule in rules {
    if rule.selects(element, ancestors) { element.style[rule.property] = rule.value }
  }

  element
}

// Returns the elements inside this one that a tag or a `.class` selects, in the order they're
// drawn.
pub fn Element.all(self, selector: Str) -> List<Element> {
  var found = List<Element>()
  for child in @children {
    if child.matches(selector) { found.push(child) }
    found += child.all(selector)
  }

  found
}

pub fn Element.only(self, selector: Str) -> Element {
  [found] = @all(selector) else panic("expected one {selector}")
  found
}

pub fn Element.matches(self, selector: Str) -> Bool {
  if selector.strip_prefix(".") is some(class) { @classes.has(class) } else { @tag == selector }
}

pub fn Element.number(self, attribute: Str) -> Int {
  (@attributes.get(attribute) else "0").to_int() else panic("{attribute} isn't a whole number")
}

// Returns where a text's baseline is anchored, a rectangle's first corner or a circle's center.
pub fn Element.place(self) -> Point {
  prefix = if @tag == "circle" { "c" } else { "" }
  Point { x: @origin.x + @number("{prefix}x"), y: @origin.y + @number("{prefix}y") }
}

pub fn Element.area(self) -> Area {
  Point { x, y } = @place()
  Area { left: x, right: x + @number("width"), top: y, bottom: y + @number("height") }
}

// Returns a path's curves, each as its start, its two handles and its end.
pub fn Element.curves(self) -> List<List<Point>> {
  @attributes["d"].split('L').map(curve => points_in(curve)
    .map(point => Point { x: @origin.x + point.x, y: @origin.y + point.y }))
}

// Returns points along a path, close enough together to stand for it.
pub fn Element.trace(self) -> List<Point> {
  @curves().flat_map(curve => List.filled_by(33, step => {
    (done, left) = (step, 32 - step)
    weights = [
      left * left * left,
      3 * left * left * done,
      3 * left * done * done,
      done * done * done,
    ]
    Point {
      x: [0, 1, 2, 3].sum(at => weights[at] * curve[at].x).floor_div(32 * 32 * 32),
      y: [0, 1, 2, 3].sum(at => weights[at] * curve[at].y).floor_div(32 * 32 * 32),
    }
  }))
}

// SVG fills a shape unless it's told not to.
pub fn Element.is_filled(self) -> Bool { @style.get("fill") != "none" }

pub fn Element.is_stroked(self) -> Bool { (@style.get("stroke") else "none") != "none" }

// Returns the property that a path paints a point with, if it paints it at all.
pub fn Element.paint_at(self, point: Point) -> Str? {
  outline = @trace()
  var turns = 0
  for at, from in outline {
    to = outline[(at + 1) % outline.size]
    is_drawn = at + 1 < outline.size or @attributes["d"].ends_with("Z")
    if is_drawn and @is_stroked() and 2.0 * distance(point, from, to) <= @amount("stroke-width") {
      return "stroke"
    }

    side = (to.x - from.x) * (point.y - from.y) - (to.y - from.y) * (point.x - from.x)
    if from.y <= point.y < to.y and side > 0 { turns += 1 }
    if to.y <= point.y < from.y and side < 0 { turns -= 1 }
  }

  if @is_filled() and turns != 0 { "fill" } else { none }
}

// Returns how far a point is from the straight line between two others.
fn distance(point: Point, from: Point, to: Point) -> F64 {
  (x, y) = (F64(point.x - from.x), F64(point.y - from.y))
  (across, down) = (F64(to.x - from.x), F64(to.y - from.y))
  if from == to { return x.hypot(y) }
  share = ((x * across + y * down) / (across * across + down * down)).clamp(0.0, 1.0)
  (x - share * across).hypot(y - share * down)
}

// Returns a width or an opacity, which is 1 unless it's set.
pub fn Element.amount(self, property: Str) -> F64 {
  (@style.get(property) else "1").to_float() else panic("{property} isn't a number")
}

pub fn Element.is_dashed(self) -> Bool { @style.has("stroke-dasharray") }

pub fn Element.color(self, property: Str) -> colors.Color {
  colors.parse(@style[property]) else panic("the {property} isn't a color")
}

// Returns what someone would call a color, by its hue.
pub fn color_name(color: colors.Color) -> Str {
  (red, green, blue) = (Int(color.red()), Int(color.green()), Int(color.blue()))
  strongest = max(red, max(green, blue))
  span = strongest - min(red, min(green, blue))
  if span < 40 { return "gray" }
  hue = if strongest == red {
    60 * (green - blue) / span
  } else if strongest == green {
    120 + 60 * (blue - red) / span
  } else {
    240 + 60 * (red - green) / span
  }

  match hue.floor_mod(360) {
    0..=14 | 345..=359 => "red"
    15..=34 => "orange"
    35..=55 => "amber"
    90..=160 => "green"
    255..=295 => "violet"
    else => "another color"
  }
}

// Runs from 0 for black to 1 for white.
pub fn lightness(color: colors.Color) -> F64 { color.to_oklab().0 }

fn points_in(text: Str) -> List<Point> {
  numbers = text.split_in(ascii_set("MCZ )"))
    .filter(word => not word.is_empty())
    .map(word => word.to_int() else panic("'{word}' isn't a whole number"))
  List.filled_by(numbers.size / 2, at => Point { x: numbers[2 * at], y: numbers[2 * at + 1] })
}

// One line of a style sheet. `within` selects an element around the one that's styled.
data Rule { within: Text?, selector: Text, property: Text, value: Text }

fn Rule.selects(self, element: Element, ancestors: [Element]) -> Bool {
  if not element.matches(@selector) { return false }
  outer = @within else return true
  ancestors.any(ancestor => ancestor.matches(outer))
}

// Returns the rules so that a later one overrides an earlier one.
fn rules_in(sheet: Str) -> List<Rule> {
  var rules = List<Rule>()
  for block in sheet.split('}') {
    (head, some(body)) = block.cut('{') else continue
    var words: List<Text> = head.words().map(word => copy word)
    selector = words.pop() else panic("a rule has a selector")
    within = words.pop()
    for declaration in body.split(';') {
      (property, some(value)) = declaration.cut(':') else continue
      rules.push(Rule { within, selector, property: property.trim(), value: value.trim() })
    }
  }

  rules.sorted_by(rule => (rule.within is not none, rule.selector.starts_with(".")))
}

test "a mark is moved by the groups around it, and the closest rule styles it" {
  picture = read("""
    <svg><style>.a rect \{ fill: red; } .b \{ fill: blue; stroke: blue; } rect \{ stroke: red; }</style>
    <g class='a' transform='translate(10 20)'><g transform='translate(1 -2)'>
    <rect class='b' x='3' width='4' height='5'/><path d='M0 0C1 1 2 2 3 -3'/>
    </g></g></svg>
    """)
  box = picture.only(".b")
  expect box.area() == Area { left: 14, right: 18, top: 18, bottom: 23 }
  expect box.style["fill"] == "red" and box.style["stroke"] == "blue"
  expect picture.only("path").curves()[0][3] == Point { x: 14, y: 15 }
}
