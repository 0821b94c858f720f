// Checks that a map is clear, and agrees with itself, from nothing but what's drawn on it.
import ./art
import ./canvas { Canvas, Point }
import ./level { Level }
import ./looks { Look }
import ./reader { Drawing }

// The sheet's map, which gives nothing away.
pub fn expect_unsolved(drawing: Drawing, level: Level) {
  expect_clear_junctions(drawing, level)
  expect_looping_mains(drawing)
  expect_clear_hops(drawing)
  expect_true_pictures(drawing, :running_burst)
  expect_arrows_to_burst(drawing)
  expect_room_for_words(drawing.canvas)
  expect drawing.pieces.all(piece => piece.color == art.plain_pipe) and drawing.leak.is_empty()
  expect ["closed", "supplied", "cut-off"].all(class => drawing.points(class).is_empty())
}

// A map from a key or a mark, which shows where the water is with some valves closed.
pub fn expect_true_flow(drawing: Drawing, level: Level) {
  expect_clear_junctions(drawing, level)
  expect_clear_hops(drawing)
  expect_true_colors(drawing)
  expect_true_pictures(drawing, if drawing.leak.is_empty() { :dry_burst } else { :running_burst })
  expect_arrows_to_burst(drawing)
  expect_room_for_words(drawing.canvas)
  if not drawing.leak.is_empty() { expect_real_leak(drawing) }
}

fn picture_beside(page: Canvas, words: Str) -> Point {
  (x, y) = page.find(words)
  (x - 36, y - 5)
}

// Each picture in a key's or a mark's legend is what its words say.
pub fn expect_true_legend(paper: Canvas) {
  wet = paper.color_at(picture_beside(paper, "Wet pipe"))
  dry = paper.color_at(picture_beside(paper, "Dry pipe"))
  expect wet == art.wet_pipe and looks.shade(wet) == :blue
  expect dry == art.dry_pipe and looks.shade(dry) == :pale
  expect looks.look(paper, picture_beside(paper, "Closed valve")) == :closed_valve
  expect looks.look(paper, picture_beside(paper, "Open valve")) == :open_valve
  expect looks.look(paper, picture_beside(paper, "Has water")) == :tick
  expect looks.look(paper, picture_beside(paper, "Has no water")) == :cross

  (x, y) = picture_beside(paper, "Path to the burst")
  expect looks.arrow(paper, (x, y)) is not none and paper.color_at((x, y + 16)) == art.leak_path
}

// A key's or a mark's legend explains the stuck valve too, when there is one.
pub fn expect_stuck_in_legend(paper: Canvas) {
  expect looks.look(paper, picture_beside(paper, "Stuck open")) == :stuck_valve
}

// Returns the words in a page's top right corner, as one line.
pub fn corner(svg: Str) -> Text {
  lines = canvas.paint(svg).labels.filter(label => label.low.0 > 400 and label.high.1 < 66)
  lines.sorted_by(line => line.at.1).map(line => line.words).join(" ")
}

// Each map is on the page, and has its part of the paper to itself.
pub fn expect_room_for_maps(svg: Str) {
  paper = canvas.paint(svg)
  boxes = reader.after_each(svg, "<svg class='map'").map(source => {
    ["x", "y", "width", "height"].map(name => {
      reader.between(source, " {name}='", "'").to_int() else panic("a number")
    })
  })

  for index, box in boxes {
    [left, top, width, height] = box else panic("four numbers")
    expect not paper.labels.any(label => {
      label.low.0 <= left + width
        and left <= label.high.0
        and label.low.1 <= top + height
        and top <= label.high.1
    })

    for x in left..=left + width by 8 {
      for y in top..=top + height by 8 {
        expect paper.color_at((x, y)) == "#fff"
        expect not boxes[..index].any(other => is_in_box((x, y), other))
      }
    }
  }
}

fn is_in_box(point: Point, box: [Int]) -> Bool {
  0 <= point.0 - box[0] <= box[2] and 0 <= point.1 - box[1] <= box[3]
}

// Each line of text lies wholly on one color, so it's on the paper and crosses no picture. Lines
// that are side by side are two spaces apart, so that they don't read as one.
pub fn expect_room_for_words(paper: Canvas) {
  lines = paper.labels.filter(label => not label.words.is_empty())
  for index, line in lines {
    (low, high) = (line.low, line.high)
    center = midpoint(low, high)
    near = paper.around(center, max(high.0 - center.0, high.1 - center.1) + 1)
    color = near.color_at(center)
    expect color != "none"
    for y in [low.1, center.1, high.1] {
      for x in low.0..high.0 + 3 by 3 {
        expect (line.words, near.color_at((min(x, high.0), y))) == (line.words, color)
      }
    }

    for other in lines[..index].filter(each => each.low.1 <= high.1 and low.1 <= each.high.1) {
      expect other.high.0 + 10 <= low.0 or high.0 + 10 <= other.low.0
    }
  }
}

pub fn midpoint(a: Point, b: Point) -> Point { ((a.0 + b.0) / 2, (a.1 + b.1) / 2) }

fn expect_clear_junctions(drawing: Drawing, level: Level) {
  ends = drawing.pieces.flat_map(piece => [piece.start, piece.end])
  joins = drawing.points("junction") + drawing.points("burst")
  landmarks = drawing.points("reservoir") + drawing.points("building")
  for point in ends + joins + landmarks {
    count = ends.count(end => end == point)
    expect (count >= 3) == joins.has(point)
    expect (count == 1) == landmarks.has(point)
  }

  // Where two pieces have the same middle they cross, and the one on top is a hop with no dot.
  middles = drawing.pieces.map(piece => midpoint(piece.start, piece.end))
  for index, piece in drawing.pieces {
    expect piece.is_hop == middles[..index].has(middles[index])
    expect not joins.has(middles[index])
  }

  expect drawing.pieces.count(piece => piece.is_hop) == level.crossings
}

// A run goes from one junction to the next, or from a junction to a landmark.
fn expect_looping_mains(drawing: Drawing) {
  junctions = drawing.points("junction") + drawing.points("burst")
  runs = drawing.groups(junctions)
  meetings = junctions.map(at => drawing.labels_at(runs, at))
  valved = drawing.points("valve").map(at => drawing.labels_at(runs, at)[0])
  landmarks = drawing.points("reservoir") + drawing.points("building")
  spurs = landmarks.map(at => drawing.labels_at(runs, at)[0])
  expect Set.of(valved).size == valved.size and not spurs.any(spur => valved.has(spur))

  // A run is on a loop if all the others still join up without it.
  every_run = Set.of(runs)
  for removed in every_run {
    var joined = Set.of(meetings[0])
    for _ in meetings {
      for meeting in meetings {
        if meeting.any(run => run != removed and joined.has(run)) { joined.extend(meeting) }
      }
    }

    expect joined == every_run
  }
}

fn expect_true_colors(drawing: Drawing) {
  zones = drawing.zones()
  wet = zones.wet(drawing.points("closed"))
  for index, piece in drawing.pieces {
    expect piece.color == if wet.has(zones.of_piece[index]) { art.wet_pipe } else { art.dry_pipe }
  }

  expect drawing.points("supplied").size == zones.buildings.count(zone => wet.has(zone))
  expect drawing.points("cut-off").size == zones.buildings.count(zone => not wet.has(zone))
  for index, (x, y) in drawing.points("building") {
    badges = drawing.points(if wet.has(zones.buildings[index]) { "supplied" } else { "cut-off" })
    expect badges.any(badge => (badge.0 - x).abs() < 40 and (badge.1 - y).abs() < 40)
  }

  expect drawing.leak.is_empty() == not wet.has(zones.burst)
}

// The path runs from the burst to a reservoir along drawn pipes, and passes no closed valve.
fn expect_real_leak(drawing: Drawing) {
  path = drawing.leak
  expect path[0] == drawing.points("burst")[0]
  expect drawing.points("reservoir").has(path[path.size - 1])

  halfway = List.filled_by(path.size - 1, step => midpoint(path[step], path[step + 1]))
  expect not halfway.any(point => drawing.points("closed").has(point))
  for step in 1..halfway.size {
    (from, to) = (halfway[step - 1], halfway[step])
    expect drawing.points("junction").has(path[step])
      or drawing.pieces.any(piece => piece.ends_at(from) and piece.ends_at(to))
  }

  expect halfway.all(point => drawing.pieces.any(piece => piece.ends_at(point)))
}

fn expect_clear_hops(drawing: Drawing) {
  for hop in drawing.pieces.filter(piece => piece.is_hop) {
    center = midpoint(hop.start, hop.end)
    under = drawing.pieces.first_where(piece => midpoint(piece.start, piece.end) == center)
      else panic("a lower pipe")
    looks.expect_clear_hop(drawing.canvas, center, under.color, hop.color)
  }
}

// The reader goes by the names in the markup, so each picture has to look like what it's called.
fn expect_true_pictures(drawing: Drawing, burst: Look) {
  for symbol in drawing.symbols {
    look: Look = match symbol.class {
      "junction" => :dot
      "valve" => :open_valve
      "valve closed" => :closed_valve
      "valve stuck" => :stuck_valve
      "burst" => burst
      "supplied" => :tick
      "cut-off" => :cross
      else => continue
    }

    expect looks.look(drawing.canvas, symbol.at) == look
  }
}

// The leak's path has a band, and an arrow toward the burst on each main but the reservoir's own
// and those with valves. No other pipe has an arrow.
fn expect_arrows_to_burst(drawing: Drawing) {
  path = drawing.leak
  var headings = Map<Point, Point>()
  for step in 1..path.size {
    (from, to) = (path[step], path[step - 1])
    (x, y) = midpoint(from, to)
    heading = ((to.0 - from.0).sign(), (to.1 - from.1).sign())
    if step < path.size - 1 and not drawing.points("valve").has((x, y)) {
      headings[(x, y)] = heading
    }

    expect drawing.canvas.color_at((x + 17 * heading.1, y + 17 * heading.0)) == art.leak_path
  }

  expect drawing.arrow_count == headings.size
  for end in Set.of(drawing.pieces.flat_map(piece => [piece.start, piece.end])) {
    at = arrow_place(drawing, end)
    near = drawing.canvas.around(at, 10)
    expect looks.arrow(near, at) == headings.get(end)
    if headings.get(end) is some(heading) { looks.expect_centered_arrow(near, at, heading) }
  }
}

// Returns the one place for a main's arrow: its middle, or 6 units back from there if a hop arches
// toward it. The outer edge of an arch is 22 units from its crossing.
pub fn arrow_place(drawing: Drawing, middle: Point) -> Point {
  (x, y) = middle
  for south in [1, -1] {
    crossing = (x, y + 40 * south)
    has_hop = drawing.pieces.any(hop => hop.is_hop and midpoint(hop.start, hop.end) == crossing)
    if has_hop and drawing.canvas.color_at((x, crossing.1 - 22 * south)) == art.ink {
      return (x, y - 6 * south)
    }
  }

  middle
}
