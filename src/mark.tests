// These tests mark a try from the sheet's picture alone, in the ticket's words, and compare.
import random { Rng }
import ./level { Level }
import ./marking
import ./puzzle
import ./reader { Drawing, Point, Zones }
import ./sheet

// What someone who has only the sheet can work out.
data Marker { drawing: Drawing, zones: Zones, answer: List<Point> }

fn Marker.new(made: Puzzle) -> Marker {
  drawing = reader.maps(sheet.svg(made))[0]
  zones = drawing.zones()
  [answer] = zones.working_sets(made.level.answer_size()) else panic("one answer")
  Marker { drawing, zones, answer }
}

fn Marker.letter(self, valve: Point) -> Text { @drawing.letters([valve])[0] }

// Returns the valves on every open way to the burst from the last of these zones.
fn Marker.ways(self, closed: [Point], visited: [Int]) -> List<List<Point>> {
  zone = visited[visited.size - 1]
  if zone == @zones.burst { return [[]] }
  var found = List<List<Point>>()
  for (at, one, other) in @zones.valves {
    next = if one == zone { other } else { one }
    if closed.has(at) or (one != zone and other != zone) or visited.has(next) { continue }
    found += @ways(closed, visited + [next]).map(rest => [at] + rest)
  }

  found
}

fn Marker.route(self, closed: [Point]) -> List<Point>? {
  ways = @zones.reservoirs.flat_map(zone => @ways(closed, [zone]))
  ways.min_by(way => (way.size, way.map(valve => @letter(valve)).join("")))
}

fn in_words(items: [Text], joiner: Str) -> Text {
  var text = ""
  for index, item in items {
    text.add(
      if index == 0 {
        item
      } else if index < items.size - 1 {
        ", {item}"
      } else {
        " {joiner} {item}"
      }
    )
  }

  text
}

// A building's picture is followed by its name.
fn Marker.dry_names(self, closed: [Point]) -> List<Text> {
  wet = @zones.wet(closed)
  var names = List<Text>()
  for index, symbol in @drawing.symbols {
    if symbol.class == "building"
        and not wet.has(@drawing.labels_at(@zones.of_piece, symbol.at)[0]) {
      names.push(@drawing.symbols[index + 1].label.lower_ascii())
    }
  }

  names.sorted()
}

// Returns the lines that need no --hint.
fn Marker.lines(self, closed: [Point]) -> List<Text> {
  var said = List<Text>()
  said.push(
    if closed.is_empty() {
      "You closed no valves."
    } else {
      "You closed {in_words(@drawing.letters(closed), "and")}."
    }
  )
  said.push(match @route(closed) {
    none => "The burst runs dry."
    some(way) =>
      "Water still gets to the burst, through {in_words(way.map(at => @letter(at)), "and")}."
  })

  dry = @dry_names(closed)
  said.push(
    if dry.is_empty() {
      "Every named building has water."
    } else {
      "You cut off the {in_words(dry, "and")}."
    }
  )
  if closed.sorted() == @answer.sorted() { return said + ["That is the answer!"] }
  if not @zones.works(closed) { return said + ["That does not work yet."] }

  said.push("That works, but {@answer.size} valves are enough.")
  spare = closed.filter(valve => @zones.works(closed.filter(other => other != valve)))
  if spare.is_empty() {
    return said + ["None of yours is spare, so look for a different set."]
  }

  said + ["You could open {in_words(@drawing.letters(spare), "or")} again."]
}

fn Marker.hint(self, closed: [Point]) -> List<Text> {
  if closed.sorted() == @answer.sorted() { return [] }
  if @route(closed) is some(way) {
    on_route = way.filter(valve => @answer.has(valve))
    return ["Hint: close {@letter(on_route[on_route.size - 1])}."]
  }

  ["Hint: open {@drawing.letters(closed.filter(valve => not @answer.has(valve)))[0]}."]
}

// No valves, all of them, the answer, and some at random. Half of those are near the answer, since
// few others work.
fn Marker.tries(self, count: Size, edit rng: Rng) -> List<List<Point>> {
  valves = @drawing.points("valve")
  var tries: List<List<Point>> = [[], valves, @answer]
  for index in 0..count {
    share = 0.5 * rng.float()
    answer_share = if index % 2 == 0 { share } else { 0.9 }
    tries.push(valves.filter(at => rng.chance(if @answer.has(at) { answer_share } else { share })))
  }

  tries
}

fn marked(made: Puzzle, letters: [Text]) -> Mark {
  marking.judge(made, marking.read_try(made.town, letters.join("")))
}

test "every line of a mark is what someone who has only the sheet would say" {
  set_time_limit(120s)
  seed = each(20..26)
  made = puzzle.make(seed, each(Level.all))
  marker = Marker(made)
  var rng = random.new(seed)
  for closed in marker.tries(100, edit rng) {
    mark = marked(made, marker.drawing.letters(closed))
    expected = marker.lines(closed)
    expect words(made, mark, false) == expected.map(line => "{line}\n").join("")
    expect lines(made, mark, true) == expected + marker.hint(closed)
  }
}
