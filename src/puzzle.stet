// Makes a puzzle from a seed, by adjusting a town until it has no flaws.
import random { Rng }
import ./changes
import ./findings { Findings, answer_skips_a_nearer_valve }
import ./layout
import ./level { Level }
import ./nearness
import ./network { Network }
import ./review
import ./stuck
import ./town { Town }

pub type Puzzle {
  pub readonly seed: Int,
  pub readonly level: Level,
  pub readonly town: Town,
  pub readonly findings: Findings,
  pub readonly stuck: Size? = none,  // A valve that's rusted open.
}
  claim @findings.are_true(@town.network_with(@stuck))
  claim if @stuck is none {
    @findings.make_a_good_puzzle(@town.network(), @level.answer_size())
  }
  claim if @stuck is none { nearness.are_nearest(@town, @findings.nearest) }

  // Every puzzle has its trap: the answer is never the nearest valves that can be closed.
  claim nearness.skips_a_nearer_valve(@town, @town.network_with(@stuck), @findings.answer)

pub fn Puzzle.network(self) -> Network {
  claim result.stuck == @stuck

  @town.network_with(@stuck)
}

// Returns the puzzle that the same town makes when this valve can't be closed.
pub fn Puzzle.with_stuck(self, valve: Size) -> Puzzle {
  require @stuck is none, @network().can_close(valve)
  claim if succeeds { result.stuck == valve and result.town == @town }

  // Only one of the answer's own valves is ever refused, or changes the answer.
  claim if not @findings.answer.has(valve) {
    succeeds and result.findings.answer == @findings.answer
  }

  proof answer_skips_a_nearer_valve(@town, @findings, valve)
  Puzzle { ..self, findings: stuck.findings(@town, @findings, valve), stuck: valve }
}

pub type NoPuzzle {}

// A few dozen layouts are usually enough. This limit only keeps a bad level from running forever.
const max_layouts = 10_000

// A layout is dropped after this many changes in a row that didn't improve it.
const patience = 400

pub fn make(seed: Int, level: Level) -> Puzzle {
  claim if succeeds { result.stuck is none }

  var rng = random.stream(seed, Int(level))
  for _ in 0..max_layouts {
    laid_out = layout.lay_out(level, edit rng) else continue
    (town, findings) = adjusted(laid_out, level, edit rng) else continue
    proof answer_skips_a_nearer_valve(town, findings, none)
    return Puzzle { seed, level, town, findings }
  }

  fail NoPuzzle {}
}

// Makes one small change at a time, and keeps each that doesn't make the town worse.
fn adjusted(take town: Town, level: Level, edit rng: Rng) -> (Town, Findings)? {
  claim if result is some((made, findings)) {
    findings.make_a_good_puzzle(made.network(), level.answer_size())
  }

  claim if result is some((made, findings)) { nearness.are_nearest(made, findings.nearest) }

  for _ in 0..level.valves() { town = try changes.add_valve(town, edit rng) }

  var least = Int.max_value(), idle = 0
  while idle < patience {
    idle += 1
    next = changes.any_change(town, edit rng) else continue
    weight = match review.review(next, level) {
      :good(findings) => return (next, findings)
      :flawed(flaws) => flaws.sum(flaw => flaw.weight)
    }

    if weight > least { continue }
    if weight < least { idle = 0 }
    town = next
    least = weight
  }

  none
}
