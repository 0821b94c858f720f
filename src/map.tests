import random { Rng }
import ./canvas
import ./changes
import ./inspector
import ./layout
import ./level { Level }
import ./looks
import ./reader { Drawing }

const frame = Frame { x: 0, y: 0, width: 500, height: 500 }

// Each of the two mains can have a valve just before the crossing, just after it, or not at all.
// The leak comes from any side and goes to any side, which it only reaches by going straight on.
test "a crossing is unmistakable, whichever valves are beside it and however the leak passes" {
  set_time_limit(120s)
  ends = [(0, 2), (2, 0), (4, 2), (2, 4)].map(((column, row)) => Spot { column, row })
  source = each(0..4)
  (reservoir, burst) = (ends[source], ends[(source + each(1..4)) % 4])
  crossing = Spot { column: 2, row: 2 }
  valves = [(2, each(0, 1, 2)), (each(0, 1, 2), 2)]
  var town = Town.grid(5, 5)
  town.mains.retain(main => if main.runs_east() {
    main.from.row == 2
  } else {
    main.from.column == 2
  })

  town.set_site(crossing, :crossing)
  town.set_site(reservoir, :reservoir)
  town.set_site(burst, :burst)
  for edit main in town.mains {
    start = (main.from.column, main.from.row)
    main.has_valve = main.touches(crossing) and start == valves[Int(main.runs_east())]
  }

  // The valves are only drawn closed, so that each main keeps one color.
  network = town.network()
  closed: List<Size> = if each(false, true) { network.valves() } else { [] }
  (flow, route) = (network.flow([]), network.shortest_leak([]))
  svg = Scene { town, seed: 1, closed, flow, route }.draw(frame).xml()
  Point { x, y } = position(crossing)
  (under, over) = if reservoir.row == 2 {
    (art.dry_pipe, art.wet_pipe)
  } else {
    (art.wet_pipe, art.dry_pipe)
  }

  looks.expect_clear_hop(canvas.paint(svg), (x, y), under, over)
  for stuck in network.valves() {
    rusted = Scene { town, seed: 1, stuck, closed, flow, route }.draw(frame).xml()
    looks.expect_clear_hop(canvas.paint(rusted), (x, y), under, over)
  }
}

// A town such as the adjusting passes through. It's far quicker to make than a puzzle.
fn any_town(level: Level, edit rng: Rng) -> Town {
  loop {
    var town = layout.lay_out(level, edit rng) else continue
    for _ in 0..level.valves() { town = changes.add_valve(town, edit rng) else town }
    for _ in 0..30 { town = changes.any_change(town, edit rng) else town }
    return town
  }
}

fn on_paper(spot: Spot) -> canvas.Point { (56 + 80 * spot.column, 56 + 80 * spot.row) }

// Returns the point that's so far along a main from one of its ends.
fn along(main: Main, end: Spot, distance: Int) -> canvas.Point {
  (x, y) = on_paper(end)
  step = if end == main.from { distance } else { -distance }
  if main.from.row == main.to.row { (x + step, y) } else { (x, y + step) }
}

// Pieces join where their ends meet. Apart from the mains' middles, that has to be just where two
// pipes of the network have the same place.
fn expect_same_network(drawing: Drawing, town: Town) {
  network = town.network()

  // For each piece, the places of the pipe ends that it stands for.
  var places = List<List<Size>>()
  for piece in drawing.pieces {
    var own = List<Size>()
    for index, main in town.mains {
      middle = along(main, main.from, 40)
      if not piece.ends_at(middle) { continue }
      far = if piece.start == middle { piece.end } else { piece.start }
      is_first_half = if main.runs_east() { far.0 < middle.0 } else { far.1 < middle.1 }
      own.push(if is_first_half { network.pipes[index].from } else { network.pipes[index].to })
    }

    expect not own.is_empty() and own.all(place => place == own[0])
    places.push(own)
  }

  expect places.sum(own => own.size) == 2 * network.pipes.size

  middles = town.mains.map(main => along(main, main.from, 40))
  for i, first in drawing.pieces {
    hubs = [first.start, first.end].filter(end => not middles.has(end))
    for j, second in drawing.pieces[..i] {
      expect hubs.any(hub => second.ends_at(hub)) == (places[i][0] == places[j][0])
    }
  }

  expect places_under(drawing, places, "reservoir") == network.reservoirs
  expect places_under(drawing, places, "building") == network.buildings
  expect places_under(drawing, places, "burst") == [network.burst]
  expect drawing.points("valve") == network.valves().map(valve => middles[valve])
}

fn places_under(drawing: Drawing, places: [List<Size>], class: Str) -> List<Size> {
  drawing.points(class).map(at => {
    places[drawing.pieces.find_where(piece => piece.ends_at(at)) else panic("a pipe")][0]
  })
}

// Looks at each street on its way out of a plain spot, where no picture should be in the way.
fn expect_pipes_are_seen(drawing: Drawing, town: Town, color: fn(Size) -> Str) {
  for street in Town.grid(town.columns, town.rows).mains {
    for end in [street.from, street.to].filter(spot => town.site(spot) is :street) {
      seen = drawing.canvas.color_at(along(street, end, 20))
      expect seen
        == if town.has_main(street.from, street.to) { color(town.place(end)) } else { art.ground }
    }
  }
}

fn expect_letters_in_reading_order(drawing: Drawing, town: Town) {
  valves = drawing.points("valve").sorted_by(((x, y)) => (y, x))
  letters = valves.map(valve => drawing.letters([valve])[0]).join("")
  expect letters == "ABCDEFGHIJKLMNOPQRSTUVWXYZ".replace("I", "").replace("O", "")[..valves.size]

  // The key's sentences name a valve as its map does.
  for valve in town.network().valves() {
    main = town.mains[valve]
    expect drawing.letters([along(main, main.from, 40)])[0] == lettering.letter(town, valve)
  }
}

// Draws a town as a sheet would, and then with these valves closed, and checks both maps.
fn expect_true_maps(town: Town, seed: Int, level: Level, stuck: Size?, closed: [Size]) {
  network = town.network()
  (flow, route) = (network.flow(closed), network.shortest_leak(closed))
  plain = reader.maps(Scene { town, seed, stuck }.draw(frame).xml())[0]
  colored = reader.maps(Scene { town, seed, stuck, closed, flow, route }.draw(frame).xml())[0]
  stuck_mains: List<Main> = if stuck is some(valve) { [town.mains[valve]] } else { [] }

  for drawing in [plain, colored] {
    expect_same_network(drawing, town)
    expect_letters_in_reading_order(drawing, town)
    expect drawing.points("stuck") == stuck_mains.map(main => along(main, main.from, 40))
  }

  inspector.expect_unsolved(plain, level)
  inspector.expect_true_flow(colored, level)
  expect_pipes_are_seen(plain, town, _ => art.plain_pipe)
  expect_pipes_are_seen(colored, town, at => if flow.is_wet(at) {
    art.wet_pipe
  } else {
    art.dry_pipe
  })

  expect colored.letters(colored.points("closed")) == lettering.spelled(town, closed).sorted()
}

test "any town's map is its network, and shows where the water is with any valves closed" {
  set_time_limit(120s)
  (seed, level) = (each(0..50), each(Level.all))
  var rng = random.new(seed)
  town = any_town(level, edit rng)
  share = rng.float()
  closed = town.network().valves().filter(_ => rng.chance(share))
  expect_true_maps(town, seed, level, none, closed)
}

test "on any town's map, a stuck valve keeps its place and its letter, and lets the water past" {
  set_time_limit(120s)
  (seed, level) = (each(50..65), each(Level.all))
  var rng = random.new(seed)
  town = any_town(level, edit rng)
  valves = town.network().valves()
  stuck = rng.choice(valves) else panic("a valve")
  closed = valves.filter(valve => valve != stuck and rng.chance(0.3))
  expect_true_maps(town, seed, level, stuck, closed)
}

// Returns a valve's gray at its middle, and the points at which it covers the paper.
fn in_gray(picture: Html) -> (Int, Set<canvas.Point>) {
  paper = canvas.paint(picture.xml())
  points = List.filled_by(50 * 50, index => (index % 50 - 25, index / 50 - 25))
  (looks.gray(paper.color_at((0, 0))), Set.of(points.filter(at => paper.color_at(at) != "none")))
}

test "in gray, a stuck valve has its own tone and its own outline, and its letter stands out" {
  (tone, shape) = in_gray(art.stuck_valve("M"))
  for other in [art.valve("M"), art.closed_valve("M")] {
    (other_tone, other_shape) = in_gray(other)
    expect (tone - other_tone).abs() >= 80
    expect shape.union(other_shape).size - shape.intersection(other_shape).size >= shape.size / 6
  }

  expect tone - looks.gray(art.ink) >= 120
}
