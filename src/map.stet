// Draws a town's mains, valves and landmarks.
import markup
import ./art
import ./town { Main, Spot, Town }

pub const block = 80
const half_block = block / 2
const margin = 56

// I and O would pass for digits.
const letters = "ABCDEFGHJKLMNPQRSTUVWXYZ"

pub data Point { x: Int, y: Int }

Point is Shown {
  fn text(self) -> Text { "{@x} {@y}" }
}

pub fn position(spot: Spot) -> Point {
  Point { x: margin + block * spot.column, y: margin + block * spot.row }
}

fn middle(main: Main) -> Point {
  (from, to) = (position(main.from), position(main.to))
  Point { x: (from.x + to.x) / 2, y: (from.y + to.y) / 2 }
}

fn placed(point: Point, picture: Html) -> Html { art.placed(point.x, point.y, picture) }

// Valves are lettered in reading order, so that their letters give nothing away.
pub fn letter(town: Town, valve: Size) -> Str {
  own = middle(town.mains[valve])
  rank = town.mains.count(main => {
    main.has_valve and (middle(main).y, middle(main).x) < (own.y, own.x)
  })

  letters[rank..rank + 1]
}

// The pipe from a spot to the middles of its mains. No piece has a valve partway along it.
data Piece { path: Text }

fn pieces_at(town: Town, spot: Spot) -> List<Piece> {
  center = position(spot)
  ends = town.mains_at(spot).map(main => middle(main))
  if town.site(spot) is :crossing {
    return [
      Piece { path: "M {center.x} {center.y - half_block} L {center.x} {center.y + half_block}" },
    ]
  }

  // A bend is rounded, so that only a junction has a corner.
  if ends is [a, b] {
    bend = "L {halfway(a, center)} Q {center} {halfway(b, center)}"
    return [Piece { path: "M {a} {bend} L {b}" }]
  }

  ends.map(end => Piece { path: "M {center} L {end}" })
}

fn halfway(a: Point, b: Point) -> Point { Point { x: (a.x + b.x) / 2, y: (a.y + b.y) / 2 } }

pub const plain_pipe = "#a9d3f0"

fn casing(path: Str) -> Html { "<path d='{path}' stroke='{art.ink}' stroke-width='11'/>\n" }

// A square cap hides the seam between one piece and the next.
fn bore(path: Str, color: Str) -> Html {
  "<path class='pipe' d='{path}' stroke='{color}' stroke-width='7' stroke-linecap='square'/>\n"
}

pub fn pipe(path: Str, color: Str) -> Html {
  "<g fill='none'>{casing(path)}{bore(path, color)}</g>"
}

// An east-west pipe that arches over a point, with a clear strip on each side of the arch.
pub fn hop(center: Point, reach: Int, color: Str) -> Html {
  Point { x, y } = center
  arch = "A 17 17 0 0 1 {x + 17} {y}"
  clearing: Html =
    "<path d='M {x - 17} {y} {arch}' fill='none' stroke='{art.ground}' stroke-width='19'/>"
  "{clearing}{pipe("M {x - reach} {y} L {x - 17} {y} {arch} L {x + reach} {y}", color)}"
}

fn pipework(town: Town) -> Html {
  pieces = town.spots().flat_map(spot => pieces_at(town, spot))
  casings = pieces.map(piece => casing(piece.path))
  bores = pieces.map(piece => bore(piece.path, plain_pipe))
  hops = town
    .spots_with(site => site is :crossing)
    .map(spot => hop(position(spot), half_block, plain_pipe))
  "<g fill='none' stroke-linejoin='round'>\n{casings}{bores}{hops}</g>\n"
}

fn site_picture(town: Town, spot: Spot) -> Html {
  match town.site(spot) {
    :street if town.mains_at(spot).size > 2 => placed(position(spot), art.junction())
    :street | :crossing => ""
    :burst => placed(position(spot), art.burst())
    :reservoir => landmark(town, spot, art.reservoir(), "Reservoir")
    :building(kind) => landmark(town, spot, art.building(kind), kind.title)
  }
}

// The name goes below the picture, unless the spur is in the way.
fn landmark(town: Town, spot: Spot, picture: Html, name: Str) -> Html {
  center = position(spot)
  drop = if town.has_main(spot, Spot { ..spot, row: spot.row + 1 }) { -31 } else { 40 }
  "{placed(center, picture)}{art.placed(center.x, center.y + drop, art.caption(name))}"
}

fn valves(town: Town) -> List<Html> {
  town.network()
    .valves()
    .map(valve => placed(middle(town.mains[valve]), art.valve(letter(town, valve))))
}

// Where a map goes on a page.
pub data Frame { x: Int, y: Int, width: Int, height: Int }

pub fn draw(town: Town, frame: Frame) -> Html {
  corner = position(Spot { column: town.columns - 1, row: town.rows - 1 })
  (width, height) = (corner.x + margin, corner.y + margin)
  sites = town.spots().map(spot => site_picture(town, spot))
  """
    <svg class='map' x='{frame.x}' y='{frame.y}' width='{frame.width}' height='{frame.height}' viewBox='0 0 {width} {height}'>
    <rect x='1' y='1' width='{width - 2}' height='{height - 2}' rx='18' fill='{art.ground}' stroke='#d9d3bf' stroke-width='2'/>
    {pipework(town)}{sites}{valves(town)}</svg>
    """
}
