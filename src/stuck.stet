// What becomes of a town's answer and its mistakes when one valve is stuck open.
import ./network { Network }
import ./review { Findings }
import ./solver
import ./town { Town }

// Why a valve can't be the stuck one. Each would break a promise that every puzzle makes.
pub table Refusal   | reason: LogLine {
  no_answer         | "no set of valves works without that one"
  answers_tie       | "without that valve there's more than one answer"
  answer_is_nearest | "without that valve the answer is just the nearest ones"
}

// Returns the findings for a town whose `valve` is stuck, given those for when none is. The fence
// and the shortcut may still have that valve, and then the key says what goes wrong with them.
pub fn findings(town: Town, usual: Findings, valve: Size) -> Findings {
  network = Network { ..town.network(), stuck: valve }
  answer = if usual.answer.has(valve) { new_answer(town, network) } else { usual.answer }
  Findings {
    answer,
    nearest: usual.nearest.filter(other => other != valve),
    fence: usual.fence,
    shortcut: if usual.shortcut.has(valve) {
      review.find_shortcut(network, answer.size) else usual.shortcut
    } else {
      usual.shortcut
    },
  }
}

fn new_answer(town: Town, network: Network) -> List<Size> {
  answers = solver.smallest_sets(network, network.valves().size)
  answer = answers.first() else fail Refusal.no_answer
  if answers.size > 1 { fail Refusal.answers_tie }
  if is_nearest(town, network, answer) { fail Refusal.answer_is_nearest }
  answer
}

// Whether each of these valves is nearer the burst than every other that can be closed.
fn is_nearest(town: Town, network: Network, set: [Size]) -> Bool {
  burst = town.burst()
  others = network.valves().filter(other => network.can_close(other) and not set.has(other))
  others.all(other => set.all(valve => {
    review.squared_distance(town.mains[valve], burst)
      < review.squared_distance(town.mains[other], burst)
  }))
}
