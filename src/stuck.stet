// What becomes of a town's answer and its mistakes when one valve is stuck open.
import ./findings { FenceOutcome, Findings, ShortcutOutcome, find_shortcut }
import ./nearness
import ./network { Network }
import ./solver { includes, is_only_answer, is_valve_set, works }
import ./town { Town }

// Why a valve can't be stuck. Each would break a promise that every puzzle makes.
pub table Refusal   | reason: LogLine {
  no_answer         | "with that valve stuck, no set of valves works"
  answers_tie       | "with that valve stuck, there's more than one answer"
  answer_is_nearest | "with that valve stuck, the nearest valves are the answer"
}

// Returns the findings for a town whose `valve` is stuck, given those for when none is.
pub fn findings(town: Town, usual: Findings, valve: Size) -> Findings {
  proved require usual.are_true(town.network())

  spec pipework = town.network_with(stuck: valve)
  claim if succeeds { result.are_true(pipework) }
  claim if not usual.answer.has(valve) { succeeds and result.answer == usual.answer }
  claim if succeeds and usual.answer.has(valve) {
    nearness.skips_a_nearer_valve(town, pipework, result.answer)
  }

  // A set is only said to lack the stuck valve if it had it.
  claim if succeeds {
    (result.fence_outcome is :lacks(_)) == usual.fence.has(valve)
  }

  claim if succeeds and result.shortcut_outcome is :lacks(_) { usual.shortcut.has(valve) }

  network = town.network_with(stuck: valve)
  proof works_without(town.network(), valve)
  answer = if usual.answer.has(valve) { new_answer(town, network) } else { usual.answer }

  nearest = without(usual.nearest, valve)
  proof less_closed_is_wetter(network, nearest, usual.nearest)

  (fence, fence_outcome) = if usual.fence.has(valve) {
    (without(usual.fence, valve), FenceOutcome.lacks(valve))
  } else if usual.fence.size == answer.size {
    (usual.fence, FenceOutcome.the_answer)  // It still works, and no other set of that size does.
  } else {
    (usual.fence, FenceOutcome.too_many)
  }

  prove fence_outcome.is_true_of(fence, network, answer)

  (shortcut, shortcut_outcome) = if not usual.shortcut.has(valve) {
    (usual.shortcut, ShortcutOutcome.dries_a_building)
  } else if find_shortcut(network, answer.size) is some(other) {
    (other, ShortcutOutcome.dries_a_building)
  } else {
    (without(usual.shortcut, valve), ShortcutOutcome.lacks(valve))
  }

  prove shortcut_outcome.is_true_of(shortcut, network, answer)
  Findings { answer, nearest, fence, fence_outcome, shortcut, shortcut_outcome }
}

fn without(set: [Size], valve: Size) -> List<Size> {
  claim every other: Size { result.has(other) == (set.has(other) and other != valve) }
  claim if set.all_distinct(other => other) { result.all_distinct(other => other) }
  claim if set.has(valve) { result.size < set.size }

  set.filter(other => other != valve)
}

proof fn less_closed_is_wetter(network: Network, part: [Size], set: [Size]) {
  require includes(set, part), network.is_supplied(set, network.burst)
  claim network.is_supplied(part, network.burst)
}

// A stuck valve rules out the sets that have it, and makes no difference to any other.
proof fn works_without(network: Network, valve: Size) {
  require network.stuck is none
  claim every set: [Size] {
    works(Network { ..network, stuck: valve }, set) == (works(network, set) and not set.has(valve))
  }
}

fn new_answer(town: Town, network: Network) -> List<Size> {
  claim if succeeds {
    is_only_answer(network, result) and is_valve_set(network, result)
  }

  claim if fails Refusal.no_answer {
    every set: [Size] {
      if is_valve_set(network, set) { not works(network, set) }
    }
  }

  claim if succeeds { nearness.skips_a_nearer_valve(town, network, result) }

  prove every set: [Size] {
    if is_valve_set(network, set) { set.size <= network.valves().size }
  } by {
    if is_valve_set(network, set) { pigeonhole(set, valve => valve, network.valves()) }
  }

  answers = solver.smallest_sets(network, network.valves().size)
  answer = answers.first() else fail Refusal.no_answer
  if answers.size > 1 { fail Refusal.answers_tie }
  if nearness.could_be_nearest(town, network, answer) { fail Refusal.answer_is_nearest }
  answer
}
