// Works out which color an SVG has at a point, so that a test can see what a visitor sees, and not
// what the markup calls it. It calls none of the program's code. It treats every shape as solid and
// every rectangle as square-cornered, leaves out any SVG inside this one, and only measures text.
import math { tau }
import vectors { Vec2, vec2 }
import ./font

pub type Point = (Int, Int)
type Vector = Vec2<F64>

// What an element inherits from the groups around it.
data Style {
  origin: Vector = vec2(0.0, 0.0),
  turn: F64 = 0.0,
  fill: Text = "#000",
  stroke: Text = "none",
  width: F64 = 1.0,
  cap: Text = "butt",
}

// `low` and `high` are the corners of a box that holds all of the shape.
data Shape { outline: List<Vector>, style: Style, low: Vector, high: Vector }

// A line of text, with the corners of the box from the tops of its capitals to its baseline.
pub data Label { at: Point, words: Text, low: Point, high: Point }

pub type Canvas { shapes: List<Shape> = [], pub readonly labels: List<Label> = [] }

pub fn paint(svg: Str) -> Canvas {
  var canvas = Canvas {}, groups: List<Style> = [Style {}], svg_depth = 0
  for element in svg.split('<') {
    (tag, some(content)) = element.cut('>') else continue
    name = tag.cut(' ').0
    if name == "svg" { svg_depth += 1 }
    if name == "/svg" { svg_depth -= 1 }
    if svg_depth > 1 { continue }

    style = groups[groups.size - 1].inside(tag)
    match name {
      "g" => groups.push(style)
      "/g" => groups.truncate(groups.size - 1)
      "path" => for outline in outlines(attribute(tag, "d") else "") { canvas.add(outline, style) }
      "circle" => canvas.add(arc(pair(tag, "cx", "cy"), number(tag, "r"), 0.0, tau), style)
      "rect" => canvas.add(rectangle(pair(tag, "x", "y"), pair(tag, "width", "height")), style)
      "text" => canvas.labels.push(measured(content, tag, style))
      "svg" | "/svg" | "title" | "/title" | "/text" => {}
      else => panic("an element that can be painted")
    }
  }

  canvas
}

fn measured(words: Str, tag: Str, style: Style) -> Label {
  at = style.place(pair(tag, "x", "y"))
  size = attribute(tag, "font-size")?.to_float() else panic("a size")
  width = font.width(words, size, attribute(tag, "font-weight") == "bold")
  left = match attribute(tag, "text-anchor") else "start" {
    "middle" => at.x - width / 2.0
    "end" => at.x - width
    else => at.x
  }

  (low, high) = (vec2(left, at.y - 0.73 * size), vec2(left + width, at.y))
  Label { at: rounded(at), words, low: rounded(low), high: rounded(high) }
}

pub fn Canvas.color_at(self, point: Point) -> Text {
  at = vec2(F64(point.0), F64(point.1))
  for _, shape in reverse @shapes {
    if not shape.is_near(at, 0.0) { continue }
    if shape.style.stroke != "none" and shape.strokes(at) { return shape.style.stroke }
    if shape.style.fill != "none" and shape.encloses(at) { return shape.style.fill }
  }

  "none"
}

// Returns the colors along a line that runs east or south, each with how far it lasts.
pub fn Canvas.stripes(self, from: Point, to: Point) -> List<(Text, Int)> {
  colors = List.filled_by(to.0 - from.0 + to.1 - from.1 + 1, step => {
    @color_at((min(from.0 + step, to.0), min(from.1 + step, to.1)))
  })

  colors.chunks_by(color => color).map(stripe => (stripe[0], Int(stripe.size)))
}

// Returns where the only line of text with these words starts.
pub fn Canvas.find(self, words: Str) -> Point {
  [label] = @labels.filter(each => each.words == words) else panic("one such line")
  label.at
}

// Returns just the shapes near a point, which are quicker to look through.
pub fn Canvas.around(self, point: Point, reach: Int) -> Canvas {
  at = vec2(F64(point.0), F64(point.1))
  Canvas { shapes: @shapes.filter(shape => shape.is_near(at, F64(reach))) }
}

fn Canvas.add(edit self, points: [Vector], style: Style) {
  outline = points.map(point => style.place(point))
  var low = outline[0], high = outline[0]
  for point in outline {
    low = vec2(min(low.x, point.x), min(low.y, point.y))
    high = vec2(max(high.x, point.x), max(high.y, point.y))
  }

  @shapes.push(Shape { outline, style, low, high })
}

fn Shape.is_near(self, at: Vector, reach: F64) -> Bool {
  margin = reach + @style.width / 2.0
  @low.x - margin <= at.x <= @high.x + margin and @low.y - margin <= at.y <= @high.y + margin
}

fn Shape.strokes(self, at: Vector) -> Bool {
  last = @outline.size - 1
  for index in 0..last {
    (from, step) = (@outline[index], @outline[index + 1] - @outline[index])
    along = (at - from).dot(step) / max(step.length_squared(), 1e-9)
    is_past_an_end = (index == 0 and along < 0.0) or (index == last - 1 and along > 1.0)
    if is_past_an_end and @style.cap != "round" { continue }
    if (from + step.scale(along.clamp(0.0, 1.0)) - at).length() < @style.width / 2.0 { return true }
  }

  false
}

fn Shape.encloses(self, at: Vector) -> Bool {
  var is_inside = false
  for index, from in @outline {
    to = @outline[(index + 1) % @outline.size]
    if (from.y > at.y) == (to.y > at.y) { continue }
    if at.x < from.x + (at.y - from.y) / (to.y - from.y) * (to.x - from.x) {
      is_inside = not is_inside
    }
  }

  is_inside
}

fn Style.inside(self, tag: Str) -> Style {
  var style = Style {
    ..self,
    fill: attribute(tag, "fill") else @fill,
    stroke: attribute(tag, "stroke") else @stroke,
    width: attribute(tag, "stroke-width")?.to_float() else @width,
    cap: attribute(tag, "stroke-linecap") else @cap,
  }

  transform = attribute(tag, "transform") else return style
  match (transform.cut('(').0, numbers(transform)[..]) {
    ("translate", [x, y]) => style.origin = @place(vec2(x, y))
    ("rotate", [degrees]) => style.turn += degrees.to_radians()
    else => panic("a transform that can be painted")
  }

  style
}

fn Style.place(self, point: Vector) -> Vector {
  (sin, cos) = (@turn.sin(), @turn.cos())
  @origin + vec2(point.x * cos - point.y * sin, point.x * sin + point.y * cos)
}

fn rounded(point: Vector) -> Point {
  (point.x.round().to_int() else panic("an x"), point.y.round().to_int() else panic("a y"))
}

fn attribute(tag: Str, name: Str) -> Str? { (try tag.cut_text(" {name}='").1).cut('\'').0 }

fn number(tag: Str, name: Str) -> F64 { attribute(tag, name)?.to_float() else 0.0 }

fn pair(tag: Str, x: Str, y: Str) -> Vector { vec2(number(tag, x), number(tag, y)) }

const number_bytes = ascii_set("0123456789.-")
const separators = ascii_set_where(byte => not number_bytes.has(byte))

fn numbers(text: Str) -> List<F64> {
  spaced = text.replace("-", " -")
  spaced.split_in(separators).filter_map(word => word.to_float())
}

// Follows a path's commands, and returns each of its parts as a line through many points.
fn outlines(path: Str) -> List<List<Vector>> {
  var parts = List<List<Vector>>(), pen = vec2(0.0, 0.0), control = pen
  for start, letter in path.bytes {
    if not letter.is_letter() { continue }
    rest = path[start + 1..]
    values = numbers(rest[..rest.bytes.find_where(byte => byte.is_letter()) else rest.size])
    command = letter.lower_ascii()
    if command == 'z' {
      pen = parts[parts.size - 1][0]
      parts[parts.size - 1].push(pen)
      continue
    }

    if command == 'm' { parts.push([]) }
    for group in values.chunks(value_count(command)) {
      base = if letter == command { pen } else { vec2(0.0, 0.0) }
      points = List.filled_by(group.size / 2, at => base + vec2(group[2 * at], group[2 * at + 1]))
      steps: List<Vector> = match command {
        'h' => [vec2(base.x + group[0], pen.y)]
        'v' => [vec2(pen.x, base.y + group[0])]
        'a' => arc_to(pen, base + vec2(group[5], group[6]), group[0], group[3], group[4])
        'q' | 'c' => curve([pen] + points)
        't' => curve([pen, pen + pen - control, points[0]])
        else => copy points
      }

      control = if command == 't' { pen + pen - control } else { points.first() else pen }
      pen = steps[steps.size - 1]
      parts[parts.size - 1].extend(steps)
    }
  }

  parts
}

fn value_count(command: u8) -> Size {
  match command {
    'h' | 'v' => 1
    'm' | 'l' | 't' => 2
    'q' => 4
    'c' => 6
    'a' => 7
    else => panic("a path command that can be painted")
  }
}

fn curve(controls: [Vector]) -> List<Vector> {
  List.filled_by(8, step => {
    var points = copy controls
    while points.size > 1 {
      points = List.filled_by(points.size - 1, at => {
        points[at].mix(points[at + 1], F64(step + 1) / 8.0)
      })
    }

    points[0]
  })
}

fn arc(center: Vector, radius: F64, start: F64, sweep: F64) -> List<Vector> {
  List.filled_by(25, step => {
    angle = start + sweep * F64(step) / 24.0
    center + vec2(angle.cos(), angle.sin()).scale(radius)
  })
}

// As in SVG, a radius that's too short to join the two ends is stretched until it does.
fn arc_to(from: Vector, to: Vector, least: F64, large: F64, clockwise: F64) -> List<Vector> {
  half = (to - from).scale(0.5)
  radius = max(least, half.length())
  depth = max(radius * radius / half.length_squared() - 1.0, 0.0).sqrt()
  center =
    from + half + vec2(-half.y, half.x).scale(if large == clockwise { -depth } else { depth })
  short = 2.0 * (half.length() / radius).asin()
  sweep = if large == 1.0 { tau - short } else { short }
  start = (from.y - center.y).atan2(from.x - center.x)
  copy arc(center, radius, start, if clockwise == 1.0 { sweep } else { -sweep })[1..]
}

fn rectangle(corner: Vector, size: Vector) -> List<Vector> {
  [corner, corner + vec2(size.x, 0.0), corner + size, corner + vec2(0.0, size.y), corner]
}

test "later shapes cover earlier ones, and groups move, turn and color what's in them" {
  canvas = paint("""
    <svg><rect width='99' height='99' fill='white'/>
    <g transform='translate(50 50)' fill='red'><circle r='10.5' stroke='black' stroke-width='2'/>
    <path d='M20.5-5h4v10h-4Z' transform='rotate(90)'/></g></svg>
    """)
  expect canvas.stripes((50, 50), (50, 80))
    == [("red", 10), ("black", 2), ("white", 9), ("red", 4), ("white", 6)]
}

test "an arc bows to the side that it says, and flattens as its radius grows" {
  (arc, top) = each(("10 10 0 0 1", -10), ("10 10 0 0 0", 10), ("1000 1000 0 0 1", 0))
  canvas = paint("<svg><path d='M-10 0A{arc} 10 0' fill='none' stroke='red'/></svg>")
  expect canvas.stripes((0, -20), (0, 20)) == [("none", 20 + top), ("red", 1), ("none", 20 - top)]
}
