// Reads a map back out of its SVG, and follows its pipes as a visitor would: pieces join where
// their ends meet. It calls none of the program's code.
import ./canvas { Canvas, Point }

pub data Piece { start: Point, end: Point, color: Text, is_hop: Bool }

pub fn Piece.ends_at(self, point: Point) -> Bool { point == @start or point == @end }

pub data Symbol { at: Point, class: Text, label: Text }

pub data Drawing {
  pieces: List<Piece>,
  symbols: List<Symbol>,
  leak: List<Point>,
  arrow_count: Int,
  canvas: Canvas,
}

// Returns what follows each `marker`, up to the next one.
pub fn after_each(text: Str, marker: Str) -> List<Text> {
  parts = text.split_text(marker).map(part => "{part}")
  copy parts[1..]
}

pub fn between(text: Str, opening: Str, closing: Str) -> Text {
  "{(text.cut_text(opening).1 else "").cut_text(closing).0}"
}

fn point(x: Str, y: Str) -> Point {
  (x.to_int() else panic("an x"), y.to_int() else panic("a y"))
}

fn piece(source: Str) -> Piece {
  words = source.cut('\'').0.words().list()
  Piece {
    start: point(words[1], words[2]),
    end: point(words[words.size - 2], words[words.size - 1]),
    color: between(source, "stroke='", "'"),
    is_hop: words.has("A"),
  }
}

fn symbol(source: Str) -> Symbol {
  words = source.cut(')').0.words().list()
  label = source.cut_text("</text>").0.cut_last('>').1 else ""
  Symbol { at: point(words[0], words[1]), class: between(source, "class='", "'"), label }
}

pub fn maps(svg: Str) -> List<Drawing> {
  after_each(svg, "<svg class='map'").map(rest => {
    source = rest.cut_text("</svg>").0
    steps = between(source, "class='leak'><path d='", "'").words().list()
    Drawing {
      pieces: after_each(source, "<path class='pipe' d='").map(each => piece(each)),
      symbols: after_each(source, "<g transform='translate(").map(each => symbol(each)),
      leak: List.filled_by(steps.size / 3, step => point(steps[3 * step + 1], steps[3 * step + 2])),
      arrow_count: source.count("transform='rotate("),
      canvas: canvas.paint("<svg{source}"),
    }
  })
}

pub fn Drawing.points(self, class: Str) -> List<Point> {
  @symbols.filter(each => each.class.words().has(class)).map(each => each.at)
}

pub fn Drawing.letters(self, valves: [Point]) -> List<Text> {
  @symbols.filter(each => valves.has(each.at)).map(each => each.label).sorted()
}

// A zone is a group of pieces that join with no valve between them.
pub data Zones {
  of_piece: List<Int>,
  valves: List<(Point, Int, Int)>,
  stuck: List<Point>,
  reservoirs: List<Int>,
  buildings: List<Int>,
  burst: Int,
}

// Gives each piece a number, which it shares with those that it joins anywhere but at the cuts.
pub fn Drawing.groups(self, cuts: [Point]) -> List<Int> {
  var labels = List.filled_by(@pieces.size, index => Int(index))
  for i, first in @pieces {
    for j, second in @pieces {
      if [first.start, first.end].any(end => second.ends_at(end) and not cuts.has(end)) {
        (kept, merged) = (labels[i], labels[j])
        labels = labels.map(label => if label == merged { kept } else { label })
      }
    }
  }

  labels
}

pub fn Drawing.zones(self) -> Zones {
  valves = @points("valve")
  labels = @groups(valves)
  Zones {
    of_piece: labels,
    valves: valves.map(at => (at, @labels_at(labels, at)[0], @labels_at(labels, at)[1])),
    stuck: @points("stuck"),
    reservoirs: @points("reservoir").map(at => @labels_at(labels, at)[0]),
    buildings: @points("building").map(at => @labels_at(labels, at)[0]),
    burst: @labels_at(labels, @points("burst")[0])[0],
  }
}

pub fn Drawing.labels_at(self, labels: [Int], at: Point) -> List<Int> {
  var found = List<Int>()
  for index, each in @pieces {
    if each.ends_at(at) { found.push(labels[index]) }
  }

  found
}

pub fn Zones.wet(self, closed: [Point]) -> List<Int> {
  var wet = copy @reservoirs, done = 0
  while done < wet.size {
    zone = wet[done]
    for (at, one, other) in @valves {
      if (one == zone or other == zone) and not closed.has(at) {
        _ = wet.push_unique(if one == zone { other } else { one })
      }
    }

    done += 1
  }

  wet
}

pub fn Zones.works(self, closed: [Point]) -> Bool {
  wet = @wet(closed)
  not wet.has(@burst) and @buildings.all(zone => wet.has(zone))
}

// Tries every set of up to `limit` valves that can be closed.
pub fn Zones.working_sets(self, limit: Int) -> List<List<Point>> {
  var sets: List<List<Point>> = [[]]
  for (at, _, _) in @valves {
    if @stuck.has(at) { continue }
    sets += sets.filter(set => set.size < limit).map(set => set + [at])
  }

  sets.filter(set => @works(set))
}
