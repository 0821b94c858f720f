// These tests judge the two pages by what's drawn and written on them, and nothing else.
import ./canvas { Canvas }
import ./level { Level }
import ./looks
import ./puzzle
import ./reader { Drawing, Point }
import ./sheet

// The letters in a sentence such as "close A, B and C".
fn letters_in(sentence: Str) -> List<Text> {
  words = sentence.replace(",", "")
  words.words().filter(word => word.size == 1).map(word => "{word}")
}

fn expect_clear_junctions(drawing: Drawing, level: Level) {
  ends = drawing.pieces.flat_map(piece => [piece.start, piece.end])
  joins = drawing.points("junction") + drawing.points("burst")
  landmarks = drawing.points("reservoir") + drawing.points("building")
  for point in ends + joins + landmarks {
    count = ends.count(end => end == point)
    expect (count >= 3) == joins.has(point)
    expect (count == 1) == landmarks.has(point)
  }

  // Where two pieces have the same middle they cross, and the one on top is a hop with no dot.
  middles = drawing.pieces.map(piece => {
    ((piece.start.0 + piece.end.0) / 2, (piece.start.1 + piece.end.1) / 2)
  })

  for index, piece in drawing.pieces {
    expect piece.is_hop == middles[..index].has(middles[index])
    expect not joins.has(middles[index])
  }

  expect drawing.pieces.count(piece => piece.is_hop) == level.crossings
}

fn expect_true_colors(drawing: Drawing) {
  zones = drawing.zones()
  wet = zones.wet(drawing.points("closed"))
  for index, piece in drawing.pieces {
    expect piece.color == if wet.has(zones.of_piece[index]) { art.wet_pipe } else { art.dry_pipe }
  }

  expect drawing.points("supplied").size == zones.buildings.count(zone => wet.has(zone))
  expect drawing.points("cut-off").size == zones.buildings.count(zone => not wet.has(zone))
  expect drawing.leak.is_empty() == not wet.has(zones.burst)
}

// The path runs from the burst to a reservoir along drawn pipes, and passes no closed valve.
fn expect_real_leak(drawing: Drawing) {
  path = drawing.leak
  expect path[0] == drawing.points("burst")[0]
  expect drawing.points("reservoir").has(path[path.size - 1])

  halfway = List.filled_by(path.size - 1, step => {
    ((path[step].0 + path[step + 1].0) / 2, (path[step].1 + path[step + 1].1) / 2)
  })

  expect not halfway.any(point => drawing.points("closed").has(point))
  for step in 1..halfway.size {
    (from, to) = (halfway[step - 1], halfway[step])
    expect drawing.points("junction").has(path[step])
      or drawing.pieces.any(piece => piece.ends_at(from) and piece.ends_at(to))
  }

  expect halfway.all(point => drawing.pieces.any(piece => piece.ends_at(point)))
}

fn expect_closed_are_nearest(drawing: Drawing) {
  (x, y) = drawing.points("burst")[0]
  closed = drawing.points("closed")
  for open in drawing.points("valve").filter(valve => not closed.has(valve)) {
    for shut in closed {
      expect (shut.0 - x).pow(2) + (shut.1 - y).pow(2) < (open.0 - x).pow(2) + (open.1 - y).pow(2)
    }
  }
}

// A building's picture is followed by its name, and then by its tick or cross.
fn dry_names(drawing: Drawing) -> List<Text> {
  var names = List<Text>()
  for index, symbol in drawing.symbols {
    if symbol.class == "cut-off" { names.push(drawing.symbols[index - 1].label.lower_ascii()) }
  }

  names.sorted()
}

fn shapes(drawing: Drawing) -> List<(Point, Point)> {
  drawing.pieces.map(piece => (piece.start, piece.end))
}

test "solving the sheet by trying every set gives the key's answer, and the key is truthful" {
  set_time_limit(120s)
  level = each(Level.all)
  made = puzzle.make(each(3, 4, -5), level)
  (sheet_svg, key_svg) = (sheet.svg(made), svg(made))
  [town] = reader.maps(sheet_svg) else panic("the sheet has one map")
  [solved, near, short] = reader.maps(key_svg) else panic("the key has three maps")

  expect_clear_junctions(town, level)
  expect town.pieces.all(piece => piece.color == art.plain_pipe)
    and town.points("closed").is_empty()
  valves = town.points("valve")
  expect Set.of(town.letters(valves)).size == valves.size

  count = reader.between(sheet_svg, "with just ", " valves").to_int() else panic("a count")
  zones = town.zones()
  working = zones.working_sets(count)
  expect working == [solved.points("closed")] and working[0].size == count
  expect letters_in(reader.between(key_svg, "The answer: close", "<")) == town.letters(working[0])

  for drawing in [solved, near, short] {
    expect shapes(drawing) == shapes(town)
    expect valves.all(valve => drawing.letters([valve]) == town.letters([valve]))
    expect_true_colors(drawing)
  }

  sentences = reader.after_each(key_svg, ">Close ").map(rest => "{rest.cut_text(", and the").0}")
  expect sentences.map(sentence => letters_in(sentence))
    == [near, short].map(drawing => town.letters(drawing.points("closed")))

  expect_closed_are_nearest(near)
  expect_real_leak(near)
  missed = letters_in(reader.between(key_svg, "Closing ", " too"))
  fence = near.points("closed") + valves.filter(valve => missed.has(town.letters([valve])[0]))
  expect zones.works(fence) and key_svg.contains("makes {fence.size} valves, not {count}.")

  expect short.leak.is_empty() and not short.points("cut-off").is_empty()
  named_dry = reader.between(key_svg, ">the ", ".<").replace(" and ", ", ")
  expect named_dry.split_text(", ").map(name => "{name}").sorted() == dry_names(short)
}

fn picture_beside(page: Canvas, words: Str) -> Point {
  (x, y) = page.find(words)
  (x - 36, y - 5)
}

test "each picture in the legend is what its words say" {
  set_time_limit(120s)
  paper = canvas.paint(svg(puzzle.make(1, :easy)))
  wet = paper.color_at(picture_beside(paper, "Wet pipe"))
  dry = paper.color_at(picture_beside(paper, "Dry pipe"))
  expect wet == art.wet_pipe and looks.shade(wet) == :blue
  expect dry == art.dry_pipe and looks.shade(dry) == :pale
  expect looks.look(paper, picture_beside(paper, "Closed valve")) == :closed_valve
  expect looks.look(paper, picture_beside(paper, "Open valve")) == :open_valve
  expect looks.look(paper, picture_beside(paper, "Has water")) == :tick
  expect looks.look(paper, picture_beside(paper, "Has no water")) == :cross

  (x, y) = picture_beside(paper, "Path to the burst")
  expect looks.arrow(paper, (x, y)) is not none and paper.color_at((x, y + 16)) == art.leak_path
}
