// What the sheet, the key and a mark have in common. A page fits on both A4 and US Letter paper.
import markup
import ./art
import ./lettering
import ./map
import ./puzzle { Puzzle }
import ./town { Town }

pub table Type | size: Int | weight: Str {
  title        | 36        | "bold"
  long_title   | 28        | "bold"
  heading      | 19        | "bold"
  body         | 16        | "normal"
  small        | 14        | "normal"
}

// Sets lines of text, with the first one's baseline at y.
pub fn lines(x: Int, y: Int, style: Type, texts: [Text]) -> List<Html> {
  List.filled_by(texts.size, index => {
    baseline = y + index * (style.size * 4 / 3)
    line: Html = "<text x='{x}' y='{baseline}' font-size='{style.size}' font-weight='{style.weight}'>{texts[index]}</text>\n"
    line
  })
}

// A legend's pipes have loose ends, which this caps.
pub fn legend_picture(x: Int, y: Int, picture: Html) -> Html {
  art.placed(x, y, "<g stroke-linecap='round'>{picture}</g>")
}

// Explains a map that shows where the water is. `place` says where each entry's picture goes.
pub fn flow_legend(puzzle: Puzzle, place: fn(Int) -> (Int, Int)) -> List<Html> {
  stub = "M -20 0 L 20 0"
  var entries: List<(Html, Text)> = [
    (map.pipe(stub, art.wet_pipe), "Wet pipe"),
    (map.pipe(stub, art.dry_pipe), "Dry pipe"),
    (art.closed_valve(""), "Closed valve"),
    (art.valve(""), "Open valve"),
    (art.supply_badge(true), "Has water"),
    (art.supply_badge(false), "Has no water"),
    ("{art.leak_band("M -7 0 L 7 0")}{art.arrow(0)}", "Path to the burst"),
  ]
  if puzzle.stuck is not none { entries.push((art.stuck_valve(""), "Stuck open")) }

  List.filled_by(entries.size, index => {
    (picture, words) = entries[index]
    (x, y) = place(index)
    entry: Html = "{legend_picture(x, y, picture)}{lines(x + 36, y + 5, :body, [words])}"
    entry
  })
}

// Joins words as in "A, B and C".
pub fn listed(words: [Text], joiner: Str = "and") -> Text {
  last = words.last() else panic("a list has at least one word")
  if words.size == 1 { last } else { "{words[..words.size - 1].join(", ")} {joiner} {last}" }
}

// Lists valves by their letters, in alphabetical order.
pub fn named(town: Town, valves: [Size], joiner: Str = "and") -> Text {
  listed(lettering.spelled(town, valves).sorted(), joiner)
}

// Returns the names of the buildings that these valves leave dry, in reading order.
pub fn cut_off(town: Town, closed: [Size]) -> List<Text> {
  flow = town.network().flow(closed)
  town.spots().filter_map(spot => {
    :building(kind) = town.site(spot) else return none
    if flow.is_wet(town.place(spot)) { none } else { kind.title.lower_ascii() }
  })
}

fn corner_line(x: Int, y: Int, text: Str) -> Html {
  "<text x='{x}' y='{y}' font-size='14' text-anchor='end'>{text}</text>"
}

// Returns all that a guide needs to make this puzzle again, as plain text and set in the corner.
fn name_and_corner(puzzle: Puzzle) -> (Text, Html) {
  usual = "Puzzle {puzzle.seed}, {puzzle.level.name}"
  valve = puzzle.stuck else return (usual, corner_line(780, 52, usual))
  stuck = "{lettering.letter(puzzle.town, valve)} stuck"

  // The longest seed leaves no room beside the key's title, so even the comma hangs in the margin.
  ("{usual}, {stuck}", "{corner_line(784, 34, "{usual},")}\n{corner_line(780, 52, stuck)}")
}

pub fn document(puzzle: Puzzle, title: Str, body: Html, style: Type = :title) -> Text {
  (name, corner) = name_and_corner(puzzle)
  svg: Html = """
    <svg xmlns='http://www.w3.org/2000/svg' width='190mm' height='254mm' viewBox='0 0 800 1070'
     font-family='Helvetica, Arial, sans-serif' fill='{art.ink}'>
    <title>{title}: {name}</title>
    <rect width='800' height='1070' fill='#fff'/>
    {lines(20, 52, style, [title])}
    {corner}
    <path d='M20 68H780' stroke='{art.water}' stroke-width='4'/>
    {body}
    </svg>

    """
  svg.xml()
}
