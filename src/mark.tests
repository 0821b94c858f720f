// These tests compare each mark with that of a plain marker, which has only the sheet's picture.
import random { Rng }
import ./canvas { Point }
import ./font
import ./inspector
import ./key
import ./level { Level }
import ./marking
import ./puzzle
import ./reader { Drawing, Zones }
import ./samples
import ./sheet

// What someone who has only the sheet can work out.
data Marker { drawing: Drawing, zones: Zones, answer: List<Point> }

fn Marker.new(made: Puzzle) -> Marker {
  drawing = reader.maps(sheet.svg(made))[0]
  zones = drawing.zones()
  [answer] = zones.working_sets(made.findings.answer.size) else panic("one answer")
  Marker { drawing, zones, answer }
}

fn Marker.letter(self, valve: Point) -> Text { @drawing.letters([valve])[0] }

fn Marker.closed_by(self, tried: [Point]) -> List<Point> {
  tried.filter(valve => not @zones.stuck.has(valve))
}

// Returns the valves on every open way to the burst from the last of these zones.
fn Marker.ways(self, closed: [Point], visited: [Int]) -> List<List<Point>> {
  zone = visited[visited.size - 1]
  if zone == @zones.burst { return [[]] }
  var found = List<List<Point>>()
  for (at, one, other) in @zones.valves {
    next = if one == zone { other } else { one }
    if closed.has(at) or (one != zone and other != zone) or visited.has(next) { continue }
    found += @ways(closed, visited + [next]).map(rest => [at] + rest)
  }

  found
}

fn Marker.route(self, closed: [Point]) -> List<Point>? {
  ways = @zones.reservoirs.flat_map(zone => @ways(closed, [zone]))
  ways.min_by(way => (way.size, way.map(valve => @letter(valve)).join("")))
}

fn in_words(items: [Text], joiner: Str) -> Text {
  var text = ""
  for index, item in items {
    text.add(
      if index == 0 {
        item
      } else if index < items.size - 1 {
        ", {item}"
      } else {
        " {joiner} {item}"
      }
    )
  }

  text
}

// A building's picture is followed by its name.
fn Marker.dry_names(self, closed: [Point]) -> List<Text> {
  wet = @zones.wet(closed)
  var names = List<Text>()
  for index, symbol in @drawing.symbols {
    if symbol.class == "building"
        and not wet.has(@drawing.labels_at(@zones.of_piece, symbol.at)[0]) {
      names.push(@drawing.symbols[index + 1].label.lower_ascii())
    }
  }

  names.sorted()
}

// Returns the lines of a mark without --hint.
fn Marker.lines(self, tried: [Point]) -> List<Text> {
  closed = @closed_by(tried)
  var said = List<Text>()
  said.push(
    if closed.is_empty() {
      "You closed no valves."
    } else {
      "You closed {in_words(@drawing.letters(closed), "and")}."
    }
  )
  if closed.size < tried.size { said[0].add(" {@letter(@zones.stuck[0])} is stuck open.") }

  said.push(match @route(closed) {
    none => "The burst runs dry."
    some(way) =>
      "Water still gets to the burst, through {in_words(way.map(at => @letter(at)), "and")}."
  })

  dry = @dry_names(closed)
  said.push(
    if dry.is_empty() {
      "Every named building has water."
    } else {
      "You cut off the {in_words(dry, "and")}."
    }
  )
  if closed.sorted() == @answer.sorted() { return said + ["That is the answer!"] }
  if not @zones.works(closed) { return said + ["That does not work yet."] }

  said.push("That works, but {@answer.size} valves are enough.")
  spare = closed.filter(valve => @zones.works(closed.filter(other => other != valve)))
  if spare.is_empty() {
    return said + ["None of yours is spare, so look for a different set."]
  }

  said + ["You could open {in_words(@drawing.letters(spare), "or")} again."]
}

fn Marker.hint(self, tried: [Point]) -> List<Text> {
  closed = @closed_by(tried)
  if closed.sorted() == @answer.sorted() { return [] }
  if @route(closed) is some(way) {
    on_route = way.filter(valve => @answer.has(valve))
    return ["Hint: close {@letter(on_route[on_route.size - 1])}."]
  }

  ["Hint: open {@drawing.letters(closed.filter(valve => not @answer.has(valve)))[0]}."]
}

fn Marker.hinted_lines(self, tried: [Point]) -> List<Text> {
  @lines(tried).filter(line => not line.starts_with("You could open ")) + @hint(tried)
}

// No valves, all of them, the answer, and some at random. Half of those are near the answer, since
// few others work.
fn Marker.tries(self, count: Size, edit rng: Rng) -> List<List<Point>> {
  valves = @drawing.points("valve")
  var tries: List<List<Point>> = [[], valves, @answer]
  for index in 0..count {
    share = 0.5 * rng.float()
    answer_share = if index % 2 == 0 { share } else { 0.9 }
    tries.push(valves.filter(at => rng.chance(if @answer.has(at) { answer_share } else { share })))
  }

  tries
}

fn marked(made: Puzzle, letters: [Text]) -> Mark {
  marking.judge(made, lettering.read_try(made.town, letters.join("")))
}

test "every line of a mark is what someone who has only the sheet would say" {
  set_time_limit(120s)
  seed = each(20..26)
  made = puzzle.make(seed, each(Level.all))
  marker = Marker(made)
  var rng = random.new(seed)
  for closed in marker.tries(100, edit rng) {
    mark = marked(made, marker.drawing.letters(closed))
    expected = marker.lines(closed)
    expect words(made, mark, false) == expected.map(line => "{line}\n").join("")
    expect lines(made, mark, true) == marker.hinted_lines(closed)
  }
}

// Returns how many mains a shortest path from a reservoir to the burst has, with only these valves
// open. A piece's ends are as far apart as it's long, if you go by the streets.
fn Marker.least_length(self, open: [Point]) -> Int {
  shut = @drawing.points("valve").filter(valve => not open.has(valve))
  var lengths = Map.of(@drawing.points("reservoir"), at => (at, 0)), pending = lengths.keys()
  while not pending.is_empty() {
    at = pending.remove(0)
    for piece in @drawing.pieces.filter(each => each.ends_at(at)) {
      far = if piece.start == at { piece.end } else { piece.start }
      length =
        (lengths.get(at) else panic("a length")) + (far.0 - at.0).abs() + (far.1 - at.1).abs()
      if shut.has(far) or (lengths.get(far) is some(known) and known <= length) { continue }
      lengths[far] = length
      pending.push(far)
    }
  }

  (lengths.get(@drawing.points("burst")[0]) else panic("a path")) / 80
}

fn expect_true_page(made: Puzzle, marker: Marker, tried: [Point]) {
  closed = marker.closed_by(tried)
  source = svg(made, marked(made, marker.drawing.letters(tried)), true)
  [drawing] = reader.maps(source) else panic("a mark has one map")
  paper = canvas.paint(source)
  inspector.expect_room_for_words(paper)
  inspector.expect_true_flow(drawing, made.level)

  name = "Puzzle {made.seed}, {made.level.name}"
  corner: List<Text> = match marker.zones.stuck.first() {
    none => [name]
    some(valve) => ["{name},", "{marker.letter(valve)} stuck"]
  }

  // Apart from its legend, the page says just this.
  expect paper.labels.filter(label => label.at.1 < 900).map(label => label.words)
    == ["Shut Off the Leak: Your try"] + corner + marker.hinted_lines(tried)

  // The map is the sheet's, with the try's valves closed.
  expect drawing.pieces.map(piece => (piece.start, piece.end))
    == marker.drawing.pieces.map(piece => (piece.start, piece.end))
  valves = marker.drawing.points("valve")
  expect valves.all(valve => drawing.letters([valve]) == [marker.letter(valve)])
  expect drawing.points("closed") == closed and drawing.points("stuck") == marker.zones.stuck

  path = drawing.leak.reversed()
  way = marker.route(closed) else {
    expect path.is_empty()
    return
  }

  middles = List.filled_by(path.size - 1, step => inspector.midpoint(path[step], path[step + 1]))
  expect middles.filter(middle => valves.has(middle)) == way
  expect middles.size == marker.least_length(way)
}

test "a mark's page has its lines, and its map shows the same" {
  set_time_limit(120s)
  seed = each(8, 11, 18)
  made = puzzle.make(seed, each(Level.all))
  marker = Marker(made)
  var rng = random.new(seed)
  for closed in marker.tries(6, edit rng) { expect_true_page(made, marker, closed) }
}

test "the page has a true legend, and room for a map that's no smaller than the key's" {
  set_time_limit(120s)
  made = puzzle.make(Int.min_value(), :medium)
  source = svg(made, marked(made, ["A"]), true)
  inspector.expect_true_legend(canvas.paint(source))
  inspector.expect_room_for_words(canvas.paint(source))
  inspector.expect_room_for_maps(source)

  size = reader.between(source, "<svg class='map'", "viewBox")
  for other in reader.after_each(key.svg(made), "<svg class='map'") {
    for side in [" width='", " height='"] {
      own = reader.between(size, side, "'").to_int() else panic("a size")
      expect reader.between(other, side, "'").to_int() is some(theirs) and own >= theirs
    }
  }
}

// No try is known to be this long. A route passes just one of the six or seven valves that fence a
// hard town's burst, so it has at most 19.
test "the longest lines that a mark could have fit the paper, above its map" {
  set_time_limit(120s)
  made = puzzle.make(3, :hard)
  town = made.town
  widest = town.network()
    .valves()
    .sorted_by(valve => -font.width(lettering.letter(town, valve), 1.0, false))
  plain = marking.judge(made, widest)

  // Spare valves make the widest line, and a hint with none of them makes the most lines.
  (spare, with_hint, count) = each((widest, false, 5), (List<Size>(), true, 6))
  longest = Mark { ..plain, verdict: :too_many(spare) }
  said =
    lines(made, longest, with_hint) + [burst_line(town, Mark { ..plain, route: copy widest[..19] })]
  expect said.all(line => 20.0 + font.width(line, F64(page.Type.body.size), false) <= 780.0)

  source = svg(made, longest, with_hint)
  expect lines(made, longest, with_hint).size == count
  inspector.expect_room_for_words(canvas.paint(source))
  inspector.expect_room_for_maps(source)
}

test "the hint leaves no trace unless it's asked for, and neither it nor the verdict marks the map" {
  set_time_limit(120s)
  made = puzzle.make(12, :medium)
  mark = marked(made, [each("", "GKLN", "GMTU", "GKLNU")])
  source = svg(made, mark, false)
  expect source == svg(made, Mark { ..mark, hint: none }, true)
  expect reader.between(source, "<svg class='map'", "</svg>") == reader.between(
    svg(made, Mark { ..mark, verdict: :the_answer }, true),
    "<svg class='map'",
    "</svg>",
  )
}

test "a crossing is unmistakable when the route passes both over it and under it" {
  set_time_limit(120s)
  (seed, level, letters) =
    each((1, Level.easy, "ADHLM"), (5, Level.medium, "DE"), (2, Level.hard, "Z"))
  made = puzzle.make(seed, level)
  marker = Marker(made)
  path = reader.maps(svg(made, marked(made, [letters]), false))[0].leak
  expect Set.of(path).size < path.size
  closed = marker.drawing.points("valve").filter(valve => letters.contains(marker.letter(valve)))
  expect_true_page(made, marker, closed)
}

test "whichever valve is stuck, a mark is true, and naming that valve only adds a sentence" {
  set_time_limit(120s)
  (seed, level) = each((0, Level.easy), (3, Level.easy), (11, Level.easy), (12, Level.medium))
  usual = puzzle.make(seed, level)
  var rng = random.new(seed)
  for (letter, made) in samples.every_stuck(usual) {
    marker = Marker(made)
    sentence = " {letter} is stuck open."
    for tried in marker.tries(12, edit rng) {
      closed = marker.closed_by(tried)
      without = marked(made, marker.drawing.letters(closed))
      naming = marked(made, marker.drawing.letters(closed + marker.zones.stuck))
      expect lines(made, without, true) == marker.hinted_lines(closed)
      expect lines(made, naming, true) == marker.hinted_lines(closed + marker.zones.stuck)
      expect svg(made, naming, true).replace(sentence, "") == svg(made, without, true)
    }
  }
}

test "with a valve stuck, a mark's page has its lines, its map and a true legend" {
  set_time_limit(120s)
  (seed, level, letter) =
    each((11, Level.easy, "H"), (12, Level.medium, "U"), (18, Level.hard, "D"))
  usual = puzzle.make(seed, level)
  made = samples.with_letter(usual, letter)
  marker = Marker(made)
  var rng = random.new(seed)
  for tried in marker.tries(4, edit rng) { expect_true_page(made, marker, tried) }

  paper = canvas.paint(svg(made, marked(made, [letter]), true))
  inspector.expect_true_legend(paper)
  inspector.expect_stuck_in_legend(paper)
}

test "the longest first line fits the paper, whichever valve is stuck" {
  set_time_limit(120s)
  made = puzzle.make(3, :hard)
  valves = made.town.network().valves()
  plain = marking.judge(made, valves)
  for stuck in valves {
    line = closed_line(made.town, Mark { ..plain, closed: valves.filter(at => at != stuck), stuck })
    expect 20.0 + font.width(line, F64(page.Type.body.size), false) <= 780.0
  }
}

// Returns the valves that a mark's lines suggest opening, or closing.
fn advised(made: Puzzle, said: [Text], verb: Str) -> List<Size> {
  letters = said.flat_map(line => {
    rest = line.cut_text(" {verb} ").1 else ""
    rest.bytes.filter(byte => byte is 'A'..='Z')
  })

  lettering.read_try(made.town, letters.utf8_lossy())
}

test "a visitor who does all that a mark with a hint suggests never has to undo any of it" {
  set_time_limit(120s)
  made = puzzle.make(each(0..4), each(Level.easy, Level.medium))
  (answer, fence) = (made.findings.answer, made.findings.fence)
  for extra in made.town.network().valves() {
    for start in [answer, fence, made.findings.nearest] {
      tried = Set.of(start + [extra]).keys()
      said = lines(made, marking.judge(made, tried), true)
      (opened, closed) = (advised(made, said, "open"), advised(made, said, "close"))
      is_sound = not opened.any(at => answer.has(at)) and closed.all(at => answer.has(at))
      expect (said, is_sound) == (said, true)
      expect (opened + closed).is_empty() == said.has("That is the answer!")
    }
  }
}
