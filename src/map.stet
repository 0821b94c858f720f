// Draws a town's mains, valves and landmarks.
import markup
import ./art
import ./lettering
import ./network { Flow }
import ./puzzle { Puzzle }
import ./scenery
import ./town { Main, Spot, Town }

const block = 80
const half_block = block / 2
const margin = 56
const arrow_setback = 6

pub data Point { x: Int, y: Int }

Point is Shown {
  fn text(self) -> Text { "{@x} {@y}" }
}

fn position(spot: Spot) -> Point {
  Point { x: margin + block * spot.column, y: margin + block * spot.row }
}

fn middle(main: Main) -> Point {
  (from, to) = (position(main.from), position(main.to))
  Point { x: (from.x + to.x) / 2, y: (from.y + to.y) / 2 }
}

fn placed(point: Point, picture: Html) -> Html { art.placed(point.x, point.y, picture) }

// The pipe from a spot to the middles of its mains. No piece has a valve partway along it.
data Piece { path: Text, place: Size }

fn pieces_at(town: Town, spot: Spot) -> List<Piece> {
  center = position(spot)
  ends = town.mains_at(spot).map(main => middle(main))
  place = town.place(spot)
  if town.site(spot) is :crossing {
    Point { x, y } = center
    return [Piece { path: "M {x} {y - half_block} L {x} {y + half_block}", place }]
  }

  // A bend is rounded, so that only a junction has a corner.
  if ends is [a, b] {
    bend = "L {halfway(a, center)} Q {center} {halfway(b, center)}"
    return [Piece { path: "M {a} {bend} L {b}", place }]
  }

  ends.map(end => Piece { path: "M {center} L {end}", place })
}

fn halfway(a: Point, b: Point) -> Point { Point { x: (a.x + b.x) / 2, y: (a.y + b.y) / 2 } }

fn casing(path: Str) -> Html { "<path d='{path}' stroke='{art.ink}' stroke-width='11'/>\n" }

// A round cap hides the seam between one piece and the next.
fn bore(path: Str, color: Str) -> Html {
  "<path class='pipe' d='{path}' stroke='{color}' stroke-width='7' stroke-linecap='round'/>\n"
}

pub fn pipe(path: Str, color: Str) -> Html {
  "<g fill='none'>{casing(path)}{bore(path, color)}</g>"
}

pub type Bow = north | south

// An east-west pipe that arches over a point, with a clear strip on each side of the arch.
pub fn hop(center: Point, reach: Int, color: Str, bow: Bow = :north) -> Html {
  Point { x, y } = center
  arch = "A 17 17 0 0 {if bow is :north { 1 } else { 0 }} {x + 17} {y}"
  clearing: Html =
    "<path d='M {x - 17} {y} {arch}' fill='none' stroke='{art.ground}' stroke-width='19'/>"
  "{clearing}{pipe("M {x - reach} {y} L {x - 17} {y} {arch} L {x + reach} {y}", color)}"
}

// An arch would hide all of the lower pipe between itself and a valve, and the valve would seem to
// stand on the hop. So it bows away from one. A main never has a valve on both sides of a crossing.
fn bow_at(town: Town, crossing: Spot) -> Bow {
  is_crowded =
    town.mains.any(main => main.to == crossing and not main.runs_east() and main.has_valve)
  if is_crowded { :south } else { :north }
}

// An arrow is halfway along its main, but stands back from an arch, so that the lower pipe shows
// between the two.
fn arrow_position(town: Town, main: Main) -> Point {
  Point { x, y } = middle(main)
  if main.runs_east() { return Point { x, y } }
  if has_arch(town, main.to, :north) { return Point { x, y: y - arrow_setback } }
  if has_arch(town, main.from, :south) { return Point { x, y: y + arrow_setback } }
  Point { x, y }
}

fn has_arch(town: Town, spot: Spot, bow: Bow) -> Bool {
  town.site(spot) is :crossing and bow_at(town, spot) == bow
}

// What a map shows. The sheet's has no flow and no route, so that it gives nothing away.
data Scene {
  town: Town,
  seed: Int,
  stuck: Size? = none,
  closed: List<Size> = [],
  flow: Flow? = none,
  route: List<Size>? = none,  // The leak's mains, back from the burst. A dry burst has none.
}

fn Scene.color(self, place: Size) -> Str {
  flow = @flow else return art.plain_pipe
  if flow.is_wet(place) { art.wet_pipe } else { art.dry_pipe }
}

fn Scene.is_dry(self, spot: Spot) -> Bool {
  @flow is some(flow) and not flow.is_wet(@town.place(spot))
}

fn Scene.scenery(self) -> List<Html> {
  scenery.blocks(@town, @seed).map(((spot, picture)) => {
    corner = position(spot)
    art.placed(corner.x + half_block, corner.y + half_block, picture)
  })
}

fn Scene.pipework(self) -> Html {
  pieces = @town.spots().flat_map(spot => pieces_at(@town, spot))
  casings = pieces.map(piece => casing(piece.path))
  bores = pieces.map(piece => bore(piece.path, @color(piece.place)))
  crossings = @town.spots_with(site => site is :crossing)
  hops = crossings.map(spot => {
    hop(position(spot), half_block, @color(@town.hop_place(spot)), bow_at(@town, spot))
  })

  "<g fill='none' stroke-linejoin='round'>\n{casings}{bores}{hops}</g>\n"
}

fn Scene.site(self, spot: Spot) -> Html {
  center = position(spot)
  match @town.site(spot) {
    :street if @town.mains_at(spot).size > 2 => placed(center, art.junction())
    :street | :crossing => ""
    :burst => placed(center, if @is_dry(spot) { art.dry_burst() } else { art.burst() })
    :reservoir => landmark(@town, spot, art.reservoir(), "Reservoir")
    :building(kind) => "{landmark(@town, spot, art.building(kind), kind.title)}{@badge(spot)}"
  }
}

fn Scene.badge(self, spot: Spot) -> Html {
  if @flow is none { return "" }
  Point { x, y } = position(spot)
  art.placed(x + 29, y - 12, art.supply_badge(not @is_dry(spot)))
}

// The name goes below the picture, unless the spur is in the way.
fn landmark(town: Town, spot: Spot, picture: Html, name: Str) -> Html {
  center = position(spot)
  drop = if town.has_main(spot, Spot { ..spot, row: spot.row + 1 }) { -31 } else { 40 }
  "{placed(center, picture)}{art.placed(center.x, center.y + drop, art.caption(name))}"
}

fn Scene.valves(self) -> List<Html> {
  valves = @town.network().valves()
  letters = lettering.spelled(@town, valves)
  List.filled_by(valves.size, index => @valve(valves[index], letters[index]))
}

fn Scene.valve(self, valve: Size, letter: Str) -> Html {
  picture = if @stuck == valve {
    art.stuck_valve(letter)
  } else if @closed.has(valve) {
    art.closed_valve(letter)
  } else {
    art.valve(letter)
  }

  placed(middle(@town.mains[valve]), picture)
}

// Returns the spots along a route, from the burst back to a reservoir.
fn spots_on(town: Town, route: [Size]) -> List<Spot> {
  var spots: List<Spot> = [town.burst()]
  for step, index in route {
    main = town.mains[index]
    spots.push(if spots[step] == main.to { main.from } else { main.to })
  }

  spots
}

fn leak_band(town: Town, route: [Size]) -> Html {
  corners = spots_on(town, route).map(spot => position(spot).text())
  "<g class='leak'>{art.leak_band("M {corners.join(" L ")}")}</g>\n"
}

fn has_room_for_arrow(town: Town, main: Main) -> Bool {
  not main.has_valve and not town.is_spur(main)
}

// Whether a map of this route has any arrow.
pub fn has_arrow(town: Town, route: [Size]) -> Bool {
  route.any(index => has_room_for_arrow(town, town.mains[index]))
}

fn leak_arrows(town: Town, route: [Size]) -> List<Html> {
  spots = spots_on(town, route)
  var arrows = List<Html>()
  for step, index in route {
    main = town.mains[index]
    if has_room_for_arrow(town, main) { arrows.push(arrow_toward(town, main, spots[step])) }
  }

  arrows
}

fn arrow_toward(town: Town, main: Main, end: Spot) -> Html {
  heading = (if main.runs_east() { 0 } else { 90 }) + (if end == main.to { 0 } else { 180 })
  placed(arrow_position(town, main), art.arrow(heading))
}

// Where a map goes on a page.
pub data Frame { x: Int, y: Int, width: Int, height: Int }

fn Scene.draw(self, frame: Frame) -> Html {
  corner = position(Spot { column: @town.columns - 1, row: @town.rows - 1 })
  (width, height) = (corner.x + margin, corner.y + margin)
  band: Html = if @route is some(route) { leak_band(@town, route) } else { "" }
  arrows: List<Html> = if @route is some(route) { leak_arrows(@town, route) } else { [] }
  sites = @town.spots().map(spot => @site(spot))
  """
    <svg class='map' x='{frame.x}' y='{frame.y}' width='{frame.width}' height='{frame.height}' viewBox='0 0 {width} {height}'>
    <rect x='1' y='1' width='{width - 2}' height='{height - 2}' rx='18' fill='{art.ground}' stroke='#d9d3bf' stroke-width='2'/>
    {@scenery()}{band}{@pipework()}{sites}{arrows}{@valves()}</svg>
    """
}

pub fn unsolved(puzzle: Puzzle, frame: Frame) -> Html {
  Scene { town: puzzle.town, seed: puzzle.seed, stuck: puzzle.stuck }.draw(frame)
}

// Shows where the water is once these valves are closed, and its route, unless the burst is dry.
pub fn with_closed(puzzle: Puzzle, closed: [Size], route: List<Size>?, frame: Frame) -> Html {
  town = puzzle.town
  flow = town.network().flow(closed)
  Scene { town, seed: puzzle.seed, stuck: puzzle.stuck, closed, flow, route }.draw(frame)
}
