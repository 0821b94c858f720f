// Judges whether a town makes a good puzzle.
import ./fences
import ./findings { Findings, find_shortcut }
import ./level { Level }
import ./nearness { are_nearest, is_beyond, squared_distance, squared_reach }
import ./network { Network }
import ./solver
import ./town { Spot, Town }

// What's wrong with a town. The weights guide the adjusting, so the faults that are judged first
// outweigh all that's judged after them.
pub table Flaw          | weight: Size {
  landmark_inside_fence | 2000
  wrong_fence_size      | 100
  needless_fence_valve  | 100
  nearest_not_in_fence  | 100
  nearest_too_far       | 100
  nearest_unclear       | 100
  nearest_on_one_side   | 100
  nearest_stop_the_leak | 100
  answer_too_small      | 20
  answer_too_large      | 20
  answers_tie           | 6
  answer_is_obvious     | 3
  buildings_dont_matter | 3
  crossings_dont_matter | 2
}

pub type Assessment = good(Findings) | flawed(List<Flaw>)

// A valve is near the burst if it's less than two blocks away. This is that distance, squared.
const near_limit = 16

pub fn review(town: Town, level: Level) -> Assessment {
  claim if result is :good(findings) {
    findings.make_a_good_puzzle(town.network(), level.answer_size())
  }

  claim if result is :good(findings) { are_nearest(town, findings.nearest) }

  network = town.network()
  size = level.answer_size()
  burst = town.burst()
  ranked = network.valves().sorted_by(valve => squared_distance(town.mains[valve], burst))
  nearest = copy ranked[..size]
  (zone, fence) = fences.around_burst(network, ranked)

  var flaws = List<Flaw>()
  trapped = (network.reservoirs + network.buildings).count(place => zone.is_wet(place))
  flaws.grow_by(trapped, :landmark_inside_fence)
  flaws += fence_flaws(network, fence, nearest)
  flaws += looks_flaws(town, burst, nearest, ranked[size])
  if not flaws.is_empty() { return :flawed(flaws) }

  prove every at in size..ranked.size {
    squared_reach(town, ranked[size]) <= squared_reach(town, ranked[at])
  }

  prove every at in size..ranked.size { is_beyond(town, ranked[at], nearest) }
  prove every other, main in town.mains {
    if main.has_valve { ranked.has(other) }
  }

  prove are_nearest(town, nearest)
  review_answer(town, network, nearest, fence)
}

// This is the costly half of a review, so it's only for towns that pass the other.
fn review_answer(town: Town, network: Network, nearest: [Size], fence: [Size]) -> Assessment {
  proved require solver.is_valve_set(network, nearest), solver.is_valve_set(network, fence)
  proved require solver.includes(fence, nearest), 1 <= fence.size - nearest.size <= 2
  proved require every set: [Size] {
    if solver.works(network, set) { solver.works(network, fence) }
  }

  claim if result is :good(findings) { findings.make_a_good_puzzle(network, nearest.size) }
  claim if result is :good(findings) { findings.nearest == nearest }

  if not network.flow(nearest).is_wet(network.burst) { return :flawed([:nearest_stop_the_leak]) }

  size = nearest.size
  answers = solver.smallest_sets(network, size)
  answer = answers.first() else return :flawed([:answer_too_large])

  var flaws = List<Flaw>()
  flaws.grow_by(size - answer.size, :answer_too_small)
  if answers.size > 1 { flaws.push(:answers_tie) }
  flaws.grow_by(max(2 - answer.count(valve => not fence.has(valve)), 0), :answer_is_obvious)
  if not has_split_crossing(town, network, answer) { flaws.push(:crossings_dont_matter) }

  shortcut = find_shortcut(network, size) else return :flawed(flaws + [Flaw.buildings_dont_matter])
  if not flaws.is_empty() { return :flawed(flaws) }

  :good(Findings {
    answer,
    nearest,
    fence,
    fence_outcome: :too_many,
    shortcut,
    shortcut_outcome: :dries_a_building,
  })
}

// The nearest valves should all but work: each stops some water, and one or two more would do it.
fn fence_flaws(network: Network, fence: [Size], nearest: [Size]) -> List<Flaw> {
  claim if result.is_empty() {
    solver.includes(fence, nearest) and 1 <= fence.size - nearest.size <= 2
  }

  flow = network.flow(fence)
  needless = fence.count(valve => {
    not flow.is_wet(network.pipes[valve].from) and not flow.is_wet(network.pipes[valve].to)
  })

  extra = fence.size - nearest.size

  var flaws = List<Flaw>()
  flaws.grow_by((extra - extra.clamp(1, 2)).abs(), :wrong_fence_size)
  flaws.grow_by(needless, :needless_fence_valve)
  flaws.grow_by(nearest.count(valve => not fence.has(valve)), :nearest_not_in_fence)
  flaws
}

// The nearest valves should stand out at a glance, and seem to surround the burst.
fn looks_flaws(town: Town, burst: Spot, nearest: [Size], runner_up: Size) -> List<Flaw> {
  proved require burst == town.burst()
  claim if result.is_empty() { nearness.surround_burst(town, nearest) }
  claim if result.is_empty() { is_beyond(town, runner_up, nearest) }

  distances = nearest.map(valve => squared_distance(town.mains[valve], burst))
  next_distance = squared_distance(town.mains[runner_up], burst)
  offsets = nearest.map(valve => nearness.offset(town.mains[valve], burst))
  sides = [
    offsets.any(((x, _)) => x < 0),
    offsets.any(((x, _)) => x > 0),
    offsets.any(((_, y)) => y < 0),
    offsets.any(((_, y)) => y > 0),
  ]

  var flaws = List<Flaw>()
  flaws.grow_by(distances.count(distance => distance >= near_limit), :nearest_too_far)
  flaws.grow_by(sides.count(has_valve => not has_valve), :nearest_on_one_side)

  // The next valve is at least a quarter as far again.
  if distances.any(distance => 16 * next_distance < 25 * distance) { flaws.push(:nearest_unclear) }

  flaws
}

// Whether a wet main crosses a dry one, so that taking crossings for junctions spoils the answer.
fn has_split_crossing(town: Town, network: Network, answer: [Size]) -> Bool {
  flow = network.flow(answer)
  town.spots_with(site => site is :crossing).any(spot => {
    flow.is_wet(town.place(spot)) != flow.is_wet(town.hop_place(spot))
  })
}
