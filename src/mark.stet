// What a visitor is told about their own try, as a page or as plain words.
import ./lettering
import ./map { Frame }
import ./marking { Mark }
import ./page { named }
import ./puzzle { Puzzle }
import ./town { Town }

pub fn svg(puzzle: Puzzle, mark: Mark, with_hint: Bool) -> Text {
  said = page.lines(20, 101, :body, lines(puzzle, mark, with_hint))
  frame = Frame { x: 20, y: 228, width: 760, height: 676 }
  town = map.with_closed(puzzle, mark.closed, mark.route, frame)

  // The entries go down each column, so that those that contrast are together.
  legend = page.flow_legend(puzzle, index => (48 + 186 * (index / 2), 950 + 50 * (index % 2)))

  // At the other pages' size, this title would run into a long seed.
  page.document(puzzle, "Shut Off the Leak: Your try", "{said}{town}{legend}", :long_title)
}

pub fn words(puzzle: Puzzle, mark: Mark, with_hint: Bool) -> Text {
  "{lines(puzzle, mark, with_hint).join("\n")}\n"
}

fn lines(puzzle: Puzzle, mark: Mark, with_hint: Bool) -> List<Text> {
  town = puzzle.town
  cut_off = page.cut_off(town, mark.closed).sorted()
  var said: List<Text> = [
    closed_line(town, mark),
    burst_line(town, mark),
    if cut_off.is_empty() {
      "Every named building has water."
    } else {
      "You cut off the {page.listed(cut_off)}."
    },
  ]

  match mark.verdict {
    :the_answer => said.push("That is the answer!")
    :not_yet => said.push("That does not work yet.")
    :too_many(spare) => {
      said.push("That works, but {puzzle.findings.answer.size} valves are enough.")

      // A spare valve may be one of the answer's, so naming it could pull against the hint.
      if spare.is_empty() or not with_hint { said.push(spare_line(town, spare)) }
    }
  }

  if with_hint and mark.hint is some(hint) {
    said.push(match hint {
      :close(valve) => "Hint: close {lettering.letter(town, valve)}."
      :open(valve) => "Hint: open {lettering.letter(town, valve)}."
    })
  }

  said
}

fn closed_line(town: Town, mark: Mark) -> Text {
  line = "You closed {if mark.closed.is_empty() { "no valves" } else { named(town, mark.closed) }}."
  stuck = mark.stuck else return line
  "{line} {lettering.letter(town, stuck)} is stuck open."
}

fn burst_line(town: Town, mark: Mark) -> Text {
  route = mark.route else return "The burst runs dry."
  valves = route.reversed().filter(index => town.mains[index].has_valve)
  "Water still gets to the burst, through {page.listed(lettering.spelled(town, valves))}."
}

fn spare_line(town: Town, spare: [Size]) -> Text {
  if spare.is_empty() {
    return "None of yours is spare, so look for a different set."
  }

  "You could open {named(town, spare, "or")} again."
}
