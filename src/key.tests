// These tests judge the two pages by what's drawn and written on them, and nothing else.
import ./art
import ./canvas { Point }
import ./inspector
import ./lettering
import ./level { Level }
import ./looks
import ./marking
import ./puzzle { Puzzle }
import ./reader { Drawing, Zones }
import ./samples
import ./sheet

// A building's picture is followed by its name, and then by its tick or cross.
fn dry_names(drawing: Drawing) -> List<Text> {
  var names = List<Text>()
  for index, symbol in drawing.symbols {
    if symbol.class == "cut-off" { names.push(drawing.symbols[index - 1].label.lower_ascii()) }
  }

  names.sorted()
}

fn shapes(drawing: Drawing) -> List<(Point, Point)> {
  drawing.pieces.map(piece => (piece.start, piece.end))
}

fn expect_same_town(drawing: Drawing, other: Drawing) {
  expect shapes(drawing) == shapes(other)
  for class in ["valve", "burst", "reservoir", "building"] {
    expect drawing.points(class) == other.points(class)
  }

  expect other.points("valve").all(valve => drawing.letters([valve]) == other.letters([valve]))
}

// Returns the first valve on every way out of the burst, stuck or not.
fn fence_of(zones: Zones) -> List<Point> {
  zones.valves
    .filter(((_, one, other)) => (one == zones.burst) != (other == zones.burst))
    .map(((at, _, _)) => at)
}

// Returns the words under a mistake's map, as one line.
fn reason(paper: canvas.Canvas, x: Int) -> Text {
  lines = paper.labels.filter(label => label.at.0 == x and label.at.1 > 1000)
  expect lines.all(line => line.high.0 <= x + 378)
  lines.map(line => line.words).join(" ")
}

fn letter_list(drawing: Drawing, valves: [Point]) -> Text { page.listed(drawing.letters(valves)) }

fn to_follow(drawing: Drawing) -> Text {
  if drawing.arrow_count > 0 { "arrows" } else { "path" }
}

fn expect_true_nearest(near: Drawing, words: Str, answer: [Point]) {
  zones = near.zones()
  closed = near.points("closed")
  fence = fence_of(zones)
  ending = if zones.stuck.first() is some(stuck) and fence.has(stuck) {
    expect not zones.works(fence.filter(valve => valve != stuck))
    "{letter_list(near, zones.stuck)} is stuck open, so the water has to be stopped farther out."
  } else {
    expect zones.works(fence) and (fence == answer or fence.size > answer.size)
    missed = letter_list(near, fence.filter(valve => not closed.has(valve)))
    if fence == answer {
      "Closing {missed} too would stop it, and that is the answer."
    } else {
      "Closing {missed} too would stop it, but that makes {fence.size} valves, not {answer.size}."
    }
  }

  expect not near.leak.is_empty()
  expect words
    == "Close {letter_list(near, closed)}, and the water still finds a way in: "
      + "follow the {to_follow(near)}. {ending}"
}

fn expect_true_shortcut(short: Drawing, words: Str, answer: [Point]) {
  zones = short.zones()
  closed = short.points("closed")
  expect closed.size <= answer.size
  ending =
    words.strip_prefix("Close {letter_list(short, closed)}, and the ") else panic("its valves")
  if short.leak.is_empty() {
    expect ending.starts_with("burst runs dry. But that also cuts off the ")
    named_dry = reader.between(ending.replace("the water to ", ""), "off the ", ".")
    expect named_dry.replace(" and ", ", ").split_text(", ").map(name => "{name}").sorted()
      == dry_names(short)
    return
  }

  expect ending
    == "water still finds a way in, because {letter_list(short, zones.stuck)} is stuck open."
  expect not zones.wet(closed + zones.stuck).has(zones.burst)

  // The buildings are left out only if no other set that's as small as the answer dries the burst.
  expect Zones { ..zones, buildings: [] }.working_sets(answer.size) == [copy answer]
}

// The maps of the answer, the nearest valves and the shortcut.
data KeyMaps { solved: Drawing, near: Drawing, short: Drawing }

// Solves the sheet by trying every set, and checks the key's maps and words against that.
fn checked_key(made: Puzzle) -> KeyMaps {
  (sheet_svg, key_svg) = (sheet.svg(made), svg(made))
  [town] = reader.maps(sheet_svg) else panic("the sheet has one map")
  [solved, near, short] = reader.maps(key_svg) else panic("the key has three maps")
  paper = canvas.paint(key_svg)
  for page in [canvas.paint(sheet_svg), paper] { inspector.expect_room_for_words(page) }

  inspector.expect_unsolved(town, made.level)
  valves = town.points("valve")
  expect Set.of(town.letters(valves)).size == valves.size
  for drawing in [solved, near, short] {
    expect_same_town(drawing, town)
    expect drawing.points("stuck") == town.points("stuck")
    inspector.expect_true_flow(drawing, made.level)
  }

  count = reader.between(sheet_svg, "with just ", " valves").to_int() else panic("a count")
  answer = solved.points("closed")
  expect town.zones().working_sets(count) == [answer] and answer.size == count
  expect key_svg.contains("no other set of {count}.")

  // The answer is marked as the answer, when it's typed just as the key lists it.
  typed = reader.between(key_svg, "The answer: close ", "<")
  expect typed == letter_list(town, answer)
  expect marking.judge(made, lettering.read_try(made.town, typed)).verdict == :the_answer

  expect key_svg.count(">Close ") == 2
  expect_true_nearest(near, reason(paper, 20), answer)
  expect_true_shortcut(short, reason(paper, 408), answer)
  expect key_svg.contains("Why mind the buildings?") == short.leak.is_empty()
  KeyMaps { solved, near, short }
}

// The closed valves stand out as the nearest, and seem to surround the burst. A block is 80 long.
fn expect_closed_are_nearest(drawing: Drawing) {
  (x, y) = drawing.points("burst")[0]
  closed = drawing.points("closed")
  for open in drawing.points("valve").filter(valve => not closed.has(valve)) {
    for shut in closed {
      (near, far) =
        ((shut.0 - x).pow(2) + (shut.1 - y).pow(2), (open.0 - x).pow(2) + (open.1 - y).pow(2))
      expect near < far and near < 160 * 160 and 5 * 5 * near <= 4 * 4 * far
    }
  }

  expect closed.any(shut => shut.0 < x) and closed.any(shut => shut.0 > x)
  expect closed.any(shut => shut.1 < y) and closed.any(shut => shut.1 > y)
}

fn expect_tempting_fence(zones: Zones, nearest: [Point], answer: [Point]) {
  fence = fence_of(zones)
  expect zones.stuck.is_empty() and nearest.all(valve => fence.has(valve))
  expect fence.size - answer.size is 1 | 2
  expect answer.count(valve => not fence.has(valve)) >= 2

  // Each of its valves holds back some water.
  for open in fence {
    expect zones.wet(fence.filter(valve => valve != open)).has(zones.burst)
  }
}

fn has_wet_crossing_dry(drawing: Drawing) -> Bool {
  drawing.pieces.any(
    hop => hop.is_hop and drawing.pieces.any(under => {
      inspector.midpoint(under.start, under.end) == inspector.midpoint(hop.start, hop.end)
        and under.color != hop.color
    })
  )
}

test "solving the sheet by trying every set gives the key's answer, and the key is truthful" {
  set_time_limit(120s)
  level = each(Level.all)
  KeyMaps { solved, near, short } = checked_key(puzzle.make(each(-5..7), level))
  expect_closed_are_nearest(near)
  expect_tempting_fence(near.zones(), near.points("closed"), solved.points("closed"))
  expect has_wet_crossing_dry(solved)
  expect short.leak.is_empty() and not short.points("cut-off").is_empty()

  // The key says to follow the arrows, so the last of them has to lead into the burst.
  last_arrow = inspector.arrow_place(near, inspector.midpoint(near.leak[0], near.leak[1]))
  expect looks.arrow(near.canvas, last_arrow) is not none
}

// The key is true, and has the seed's own town and nearest valves, with just that valve stuck.
fn expect_true_stuck_key(usual: Puzzle, made: Puzzle, letter: Str) {
  near = checked_key(made).near
  usual_near = reader.maps(svg(usual))[1]
  stuck = near.points("stuck")
  expect_same_town(near, usual_near)
  expect letter_list(near, stuck) == letter
  expect near.points("closed") == usual_near.points("closed").filter(at => not stuck.has(at))
}

test "whichever valve is stuck, the key has the sheet's only answer, and is truthful" {
  set_time_limit(120s)
  (seed, level) = each((0, Level.easy), (3, Level.easy), (5, Level.easy), (12, Level.medium))
  usual = puzzle.make(seed, level)
  for (letter, made) in samples.every_stuck(usual) { expect_true_stuck_key(usual, made, letter) }
}

test "the key is truthful and fits when a stuck valve makes the answer much larger" {
  set_time_limit(120s)
  (seed, level, letter) = each((7, Level.medium, "J"), (9, Level.hard, "S"))
  usual = puzzle.make(seed, level)
  made = samples.with_letter(usual, letter)
  expect made.findings.answer.size >= 8
  expect_true_stuck_key(usual, made, letter)
}

test "the key says to follow the path where a stuck valve leaves it no arrow" {
  set_time_limit(120s)
  (seed, level, letter) =
    each((28, Level.medium, "M"), (38, Level.easy, "H"), (13, Level.hard, "U"))
  usual = puzzle.make(seed, level)
  source = svg(samples.with_letter(usual, letter))
  expect reader.maps(source)[1].arrow_count == 0
  expect reader.between(source, "a way in: follow the ", ". ") == "path"
}

// About one town in fifty has a key with no arrow, so this takes many towns and checks just that.
test "whichever valve is stuck, what the key says to follow is on its map" {
  set_time_limit(120s)
  usual = puzzle.make(each(20..60), :easy)
  for (_, made) in samples.every_stuck(usual) {
    source = nearest(made).xml()
    [near] = reader.maps(source) else panic("a mistake has one map")
    expect not near.leak.is_empty()
    expect reader.between(source, "follow the ", ". ") == to_follow(near)
  }
}

test "the lower pipe shows on both sides of a hop that the leak passes under" {
  set_time_limit(120s)
  near = reader.maps(svg(puzzle.make(11, :easy)))[1]
  crossing = (376, 296)
  expect near.leak.has(crossing)
  looks.expect_clear_hop(near.canvas, crossing, art.wet_pipe, art.wet_pipe)
}

test "each picture in the legend is what its words say" {
  set_time_limit(120s)
  inspector.expect_true_legend(canvas.paint(svg(puzzle.make(1, :easy))))
}

test "no map covers another, or anything else on its page" {
  set_time_limit(120s)
  made = puzzle.make(1, :easy)
  inspector.expect_room_for_maps(sheet.svg(made))
  inspector.expect_room_for_maps(svg(made))
}

test "the longest seed has room beside the title" {
  set_time_limit(120s)
  made = puzzle.make(Int.min_value(), :medium)
  for source in [sheet.svg(made), svg(made)] {
    inspector.expect_room_for_words(canvas.paint(source))
  }
}

test "the first mistake's words stop short of the second's, in a wide font too" {
  set_time_limit(120s)
  paper = canvas.paint(svg(puzzle.make(85, :medium)))
  first = paper.labels.first_where(label => label.words.starts_with("a way in"))
    else panic("the first mistake's words")
  expect first.high.0 + 10 <= paper.find("But that also cuts off the water to").0
}

test "the legend explains a stuck valve, and everything still has room" {
  set_time_limit(120s)
  made = puzzle.make(11, :easy)
  source = svg(samples.with_letter(made, "C"))
  paper = canvas.paint(source)
  inspector.expect_true_legend(paper)
  inspector.expect_stuck_in_legend(paper)
  inspector.expect_room_for_words(paper)
  inspector.expect_room_for_maps(source)
}
