// The answer, and two ways to go wrong.
import markup
import ./map { Frame }
import ./page { named }
import ./puzzle { Puzzle }

pub fn svg(puzzle: Puzzle) -> Text {
  page.document(
    puzzle,
    "Shut Off the Leak: Key",
    "{answer(puzzle)}{nearest(puzzle)}{shortcut(puzzle)}",
  )
}

fn answer(puzzle: Puzzle) -> Html {
  closed = puzzle.findings.answer
  heading = page.lines(20, 101, :heading, ["The answer: close {named(puzzle.town, closed)}"])
  town = map.with_closed(puzzle, closed, Frame { x: 20, y: 114, width: 548, height: 488 })
  reason = page.lines(588, 140, :body, [
    "The burst runs dry, and",
    "every named building",
    "still has water.",
    "",
    "No smaller set works,",
    "and no other set of {closed.size}.",
  ])
  (top, pitch) = if puzzle.stuck is none { (300, 45) } else { (286, 42) }
  legend = page.flow_legend(puzzle, index => (612, top + pitch * index))
  "{heading}{town}{reason}{legend}"
}

fn nearest(puzzle: Puzzle) -> Html {
  closed = puzzle.findings.nearest
  fence = puzzle.findings.fence
  missed = fence.filter(valve => not closed.has(valve))
  mistake(20, puzzle, closed, "Why not the nearest valves?", [
    "Close {named(puzzle.town, closed)}, and the water still finds",
    "a way in: follow the arrows. Closing {named(puzzle.town, missed)} too",
    "would stop it, but that makes {fence.size} valves, not {closed.size}.",
  ])
}

fn shortcut(puzzle: Puzzle) -> Html {
  town = puzzle.town
  closed = puzzle.findings.shortcut
  mistake(408, puzzle, closed, "Why mind the buildings?", [
    "Close {named(town, closed)}, and the burst runs dry.",
    "But that also cuts off the water to",
    "the {page.listed(page.cut_off(town, closed))}.",
  ])
}

fn mistake(x: Int, puzzle: Puzzle, closed: [Size], title: Str, reason: [Text]) -> Html {
  picture = map.with_closed(puzzle, closed, Frame { x, y: 654, width: 372, height: 332 })
  "{page.lines(x, 642, :heading, [title])}{picture}{page.lines(x, 1008, :small, reason)}"
}
