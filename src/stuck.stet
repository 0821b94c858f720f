// What becomes of a town's answer and its mistakes when one valve is stuck open.
import ./map
import ./network { Network }
import ./review { Findings }
import ./solver
import ./town { Town }

// Why a letter can't be used. The last three would break a promise that every puzzle makes.
pub table Refusal   | reason: LogLine {
  not_one_letter    | "it has to be a single letter from A to Z"
  no_such_valve     | "this map has no such valve"
  no_answer         | "with that valve stuck, no set of valves works"
  answers_tie       | "with that valve stuck, there's more than one answer"
  answer_is_nearest | "with that valve stuck, the nearest valves are the answer"
}

// Returns the valve that a letter names, in either case.
pub fn read(town: Town, typed: Str) -> Size {
  if typed.size != 1 or not typed[0].is_letter() { fail Refusal.not_one_letter }
  capital = typed.upper_ascii()
  town.network().valves().first_where(valve => map.letter(town, valve) == capital)
    else fail Refusal.no_such_valve
}

// Returns the findings for a town whose `valve` is stuck, given those for when none is. The fence
// and the shortcut may still have that valve, and then the key says what goes wrong with them.
pub fn findings(town: Town, usual: Findings, valve: Size) -> Findings {
  network = Network { ..town.network(), stuck: valve }
  answer = if usual.answer.has(valve) { new_answer(town, network) } else { usual.answer }
  Findings {
    answer,
    nearest: usual.nearest.filter(other => other != valve),
    fence: usual.fence,
    shortcut: if usual.shortcut.has(valve) {
      review.find_shortcut(network, answer.size) else usual.shortcut
    } else {
      usual.shortcut
    },
  }
}

fn new_answer(town: Town, network: Network) -> List<Size> {
  answers = solver.smallest_sets(network, network.valves().size)
  answer = answers.first() else fail Refusal.no_answer
  if answers.size > 1 { fail Refusal.answers_tie }
  if is_nearest(town, network, answer) { fail Refusal.answer_is_nearest }
  answer
}

// Whether each of these valves is nearer the burst than every other that can be closed.
fn is_nearest(town: Town, network: Network, set: [Size]) -> Bool {
  burst = town.burst()
  others = network.valves().filter(other => network.can_close(other) and not set.has(other))
  others.all(other => set.all(valve => {
    review.squared_distance(town.mains[valve], burst)
      < review.squared_distance(town.mains[other], burst)
  }))
}
