// Inputs that several modules' tests need.
import ./lettering
import ./puzzle { Puzzle }
import ./town { Town }

// Returns every set of a town's valves. The empty set comes first.
pub fn every_set(town: Town) -> List<List<Size>> {
  var sets: List<List<Size>> = [[]]
  for valve in town.network().valves() { sets += sets.map(set => set + [valve]) }
  sets
}

// Returns the puzzle in which the valve with this letter is stuck.
pub fn with_letter(usual: Puzzle, letter: Str) -> Puzzle {
  usual.with_stuck(lettering.read_one(usual.town, letter))
}

// Returns the letter of each valve that can be stuck, with its puzzle.
pub fn every_stuck(usual: Puzzle) -> List<(Text, Puzzle)> {
  var puzzles = List<(Text, Puzzle)>()
  for valve in usual.town.network().valves() {
    made = usual.with_stuck(valve) catch _ {
      expect usual.findings.answer.has(valve)
      continue
    }

    puzzles.push((lettering.letter(usual.town, valve), made))
  }

  puzzles
}
