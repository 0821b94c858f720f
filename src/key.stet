// The answer, and two ways to go wrong.
import markup
import ./map { Frame }
import ./page { named }
import ./puzzle { Puzzle }
import ./town { Town }

pub fn svg(puzzle: Puzzle) -> Text {
  page.document(
    puzzle,
    "Shut Off the Leak: Key",
    "{answer(puzzle)}{nearest(puzzle)}{shortcut(puzzle)}",
  )
}

fn answer(puzzle: Puzzle) -> Html {
  closed = puzzle.findings.answer
  heading = page.lines(20, 101, :heading, ["The answer: close {named(puzzle.town, closed)}"])
  town = map.with_closed(puzzle, closed, none, Frame { x: 20, y: 114, width: 548, height: 488 })
  reason = page.lines(588, 140, :body, [
    "The burst runs dry, and",
    "every named building",
    "still has water.",
    "",
    "No smaller set works,",
    "and no other set of {closed.size}.",
  ])
  "{heading}{town}{reason}{legend(puzzle)}"
}

// The legend has to fit beside the answer's map, between the words above it and the map's foot. A
// stuck valve adds an eighth entry, so the rows then start higher and are closer together.
data Rows { top: Int, pitch: Int }

const seven_rows = Rows { top: 300, pitch: 45 }
const eight_rows = Rows { top: 286, pitch: 42 }

fn legend(puzzle: Puzzle) -> List<Html> {
  rows = if puzzle.stuck is none { seven_rows } else { eight_rows }
  page.flow_legend(puzzle, index => (612, rows.top + rows.pitch * index))
}

fn nearest(puzzle: Puzzle) -> Html {
  town = puzzle.town
  closed = puzzle.findings.nearest
  route = town.network().shortest_leak(closed) else panic("the nearest valves leave a leak")
  sign = if map.has_arrow(town, route) { "arrows" } else { "path" }
  (remedy, outcome) = fence_words(puzzle)
  mistake(20, puzzle, closed, route, "Why not the nearest valves?", [
    "Close {named(town, closed)}, and the water still finds",
    "a way in: follow the {sign}. {remedy}",
    outcome,
  ])
}

// Returns two lines on what would come of closing the rest of the fence.
fn fence_words(puzzle: Puzzle) -> (Text, Text) {
  (town, found) = (puzzle.town, puzzle.findings)
  missed = found.fence.filter(valve => not found.nearest.has(valve))
  match found.fence_outcome {
    :too_many => (
      "Closing {named(town, missed)} too",
      "would stop it, but that makes {found.fence.size} valves, not {found.answer.size}.",
    )
    :the_answer => ("Closing {named(town, missed)} too", "would stop it, and that is the answer.")
    :lacks(stuck) =>
      ("{named(town, [stuck])} is stuck open,", "so the water has to be stopped farther out.")
  }
}

fn shortcut(puzzle: Puzzle) -> Html {
  town = puzzle.town
  closed = puzzle.findings.shortcut
  match puzzle.findings.shortcut_outcome {
    :dries_a_building =>
      mistake(408, puzzle, closed, none, "Why mind the buildings?", cut_off_words(town, closed))
    :lacks(stuck) => {
      route = town.network().shortest_leak(closed)
      mistake(408, puzzle, closed, route, "Why mind the stuck valve?", [
        "Close {named(town, closed)}, and the water still finds",
        "a way in, because {named(town, [stuck])} is stuck open.",
      ])
    }
  }
}

fn cut_off_words(town: Town, closed: [Size]) -> List<Text> {
  // Only a stuck valve calls for more than five letters, which need a line to themselves.
  (first, second) = if closed.size <= 5 {
    ("Close {named(town, closed)}, and the burst runs dry.", "But that also cuts off the water to")
  } else {
    ("Close {named(town, closed)},", "and the burst runs dry. But that also cuts off")
  }

  [first, second, "the {page.listed(page.cut_off(town, closed))}."]
}

fn mistake(
  x: Int,
  puzzle: Puzzle,
  closed: [Size],
  route: List<Size>?,
  title: Str,
  reason: [Text],
) -> Html {
  picture = map.with_closed(puzzle, closed, route, Frame { x, y: 654, width: 372, height: 332 })
  "{page.lines(x, 642, :heading, [title])}{picture}{page.lines(x, 1008, :small, reason)}"
}
