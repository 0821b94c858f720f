// The page that a visitor takes home.
import markup
import ./art
import ./lettering
import ./map { Frame, Point }
import ./page
import ./puzzle { Puzzle }

const stub = "M -29 0 L 29 0"

pub fn svg(puzzle: Puzzle) -> Text {
  count = puzzle.findings.answer.size
  story = page.lines(20, 97, :body, [
    "A water main has burst! Close as few valves as you can, so that no water can get from",
    "a reservoir to the burst. But take care: every named building must still get water from",
    "a reservoir. Water flows either way along a pipe, and only a closed valve stops it.",
  ])

  // The map gives up a strip for the stuck valve's row of the legend.
  height = if puzzle.stuck is none { 676 } else { 636 }
  town = map.unsolved(puzzle, Frame { x: 20, y: 156, width: 760, height })
  body: Html = "{story}{town}{stuck_entry(puzzle)}{legend()}{answer_blanks(count)}"
  page.document(puzzle, "Shut Off the Leak", body)
}

fn stuck_entry(puzzle: Puzzle) -> Html {
  valve = puzzle.stuck else return ""
  letter = lettering.letter(puzzle.town, valve)
  picture =
    page.legend_picture(58, 828, "{map.pipe(stub, art.plain_pipe)}{art.stuck_valve(letter)}")
  words = "Stuck open: {letter} has rusted. Water passes it, and nobody can close it."
  "{picture}{page.lines(102, 833, :small, [words])}"
}

fn legend() -> List<Html> {
  across = map.pipe(stub, art.plain_pipe)
  down = map.pipe("M 0 -32 L 0 22", art.plain_pipe)
  hop = map.hop(Point { x: 0, y: 0 }, 29, art.plain_pipe)
  [
    legend_entry(0, "{across}{art.burst()}", ["The burst.", "Make it run dry."]),
    legend_entry(1, "{across}{art.valve("A")}", ["A valve, which", "you may close."]),
    legend_entry(2, "{across}{down}{art.junction()}", ["A dot: these", "pipes join."]),
    legend_entry(3, "{down}{hop}", ["A hop: these", "do not join."]),
  ]
}

fn legend_entry(index: Int, picture: Html, words: [Text]) -> Html {
  x = 58 + 196 * index
  "{page.legend_picture(x, 888, picture)}{page.lines(x + 44, 884, :small, words)}"
}

fn blank(x: Int, y: Int, radius: Int) -> Html {
  art.placed(x, y, "<circle r='{radius}' fill='#fff' stroke='{art.ink}' stroke-width='2.5'/>")
}

// Five fit beside the words. A stuck valve can call for more, which go in two rows.
fn blanks(count: Size) -> List<Html> {
  if count <= 5 {
    return List.filled_by(count, index => blank(732 - 66 * index, 996, 27))
  }

  columns = count.ceil_div(2)
  pitch = min(48, 300 / columns)
  List.filled_by(count, index => {
    blank(
      740 - pitch * (columns - 1 - index % columns),
      972 + 48 * (index / columns),
      pitch / 2 - 3,
    )
  })
}

fn answer_blanks(count: Size) -> Html {
  """
    <rect x='20' y='944' width='760' height='104' rx='18' fill='#e6f2fb'/>
    {page.lines(44, 988, :heading, ["It can be done with just {count} valves."])}
    {page.lines(44, 1015, :body, ["Only one set of {count} works. Write its letters here."])}
    {blanks(count)}
    """
}
