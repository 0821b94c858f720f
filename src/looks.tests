// What a visitor would take a picture for, judged by the colors on the paper. The sizes are in a
// map's units, of which a pipe is 11 wide.
import ./art
import ./canvas { Canvas, Point }

pub type Shade = white | pale | yellow | red | green | blue | dark

pub fn shade(color: Str) -> Shade {
  if color == "#fff" { return :white }
  [red, green, blue] = [1, 3, 5].map(at => color[at..at + 2].parse_digits(16) else panic("a color"))
    else panic("three parts")
  if max(red, max(green, blue)) < 80 { return :dark }
  if min(red, min(green, blue)) > 160 { return :pale }
  if blue > max(red, green) { return :blue }
  if green > red { :green } else if 2 * green > red { :yellow } else { :red }
}

// How light a color is when it's printed in gray, from 0 to 255.
pub fn gray(color: Str) -> Int {
  if color == "#fff" { return 255 }
  [(1, 30), (3, 59), (5, 11)].sum(((at, share)) => {
    share * (color[at..at + 2].parse_digits(16) else panic("a color"))
  }) / 100
}

pub type Look =
  | dot
  | open_valve
  | closed_valve
  | stuck_valve
  | running_burst
  | dry_burst
  | tick
  | cross
  | other

// Tells the small pictures apart by their shades at the middle, a little north of it, and two
// distances to the north-east.
pub fn look(canvas: Canvas, at: Point) -> Look {
  shades = [(0, 0), (0, -6), (6, -6), (10, -10)].map(((x, y)) => {
    shade(canvas.color_at((at.0 + x, at.1 + y)))
  })

  has_spike = shade(canvas.color_at((at.0 + 18, at.1 - 19))) is :dark
  match shades[..] {
    [:dark, :dark, :dark, _] => :dot
    [:white, :white, :white, :dark] => :open_valve
    [:red, :red, :red, :red] => :closed_valve
    [:yellow, :yellow, :yellow, :red] => :stuck_valve
    [:blue, :blue, _, :yellow] if has_spike => :running_burst
    [:pale, :pale, :pale, :pale] if has_spike => :dry_burst
    [_, :green, _, _] => :tick
    [:white, :red, :white, :red] => :cross
    else => :other
  }
}

// If there's an arrow here, returns a step of 1 in the way that it points.
pub fn arrow(canvas: Canvas, at: Point) -> Point? {
  headings: List<Point> = [(1, 0), (0, 1), (-1, 0), (0, -1)]
  headings.first_where(((x, y)) => {
    is_white = [(-6, -7), (-6, 7), (6, 0), (6, -7), (6, 7)].map(((ahead, aside)) => {
      shade(canvas.color_at((at.0 + ahead * x - aside * y, at.1 + ahead * y + aside * x))) is :white
    })

    is_white == [true, true, true, false, false]
  })
}

// `arrow` still knows one that's a little out of place. This finds the edges of its white, so one
// that's a single unit off fails.
pub fn expect_centered_arrow(canvas: Canvas, at: Point, heading: Point) {
  (x, y) = heading
  for step in -10..=10 {
    expect (canvas.color_at((at.0 + step * x, at.1 + step * y)) == "#fff") == (-9 <= step <= 8)
    expect (canvas.color_at((at.0 - step * y, at.1 + step * x)) == "#fff") == (-4 <= step <= 4)
  }
}

// Checks the crossing at `center` between a north-south pipe of the color `under` and an east-west
// one of the color `over`.
pub fn expect_clear_hop(canvas: Canvas, center: Point, under: Str, over: Str) {
  (x, y) = center
  stripes = canvas.stripes((x, y - 32), (x, y + 32))
  gap = stripes.find_where(((color, _)) => color == art.ground) else panic("a gap in the pipe")
  expect gap >= 1 and gap + 5 < stripes.size

  // The lower pipe is seen to come up to the hop and to leave it, with bare ground on each side.
  seen = stripes[gap - 1..gap + 6]
  expect seen.map(((color, _)) => "{color}")
    == [under, art.ground, art.ink, over, art.ink, art.ground, under].map(color => "{color}")
  expect seen[0].1 >= 5 and seen[1].1 >= 3 and seen[3].1 >= 5 and seen[5].1 >= 3 and seen[6].1 >= 5

  // The upper one swerves by more than its own width.
  top = (x, y - 32 + stripes[..gap + 2].sum(((_, length)) => length) + seen[3].1 / 2)
  expect (top.1 - y).abs() > 11

  // Its water runs unbroken from west to east, and none of its ink touches the lower pipe. The
  // leak's band lies under both, so it isn't ink.
  near = canvas.around(center, 32)
  water = spread(near, center, top, color => color == over)
  expect water.has((x - 22, y)) and water.has((x + 22, y))
  inked = spread(near, center, top, color => color != art.ground and color != art.leak_path)
  expect inked.count(((column, _)) => column == x) == seen[2..5].sum(((_, length)) => length)
}

// Returns the points near `center` that join `start` through the wanted colors.
fn spread(canvas: Canvas, center: Point, start: Point, is_wanted: fn(Str) -> Bool) -> Set<Point> {
  var reached = Set.of([start]), pending: List<Point> = [start]
  while pending.pop() is some((x, y)) {
    for next in [(x - 1, y), (x + 1, y), (x, y - 1), (x, y + 1)] {
      if (next.0 - center.0).abs() > 22 or (next.1 - center.1).abs() > 32 { continue }
      if not reached.has(next) and is_wanted(canvas.color_at(next)) {
        reached.add(next)
        pending.push(next)
      }
    }
  }

  reached
}
