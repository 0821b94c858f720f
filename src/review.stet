// Judges whether a town makes a good puzzle.
import ./fences
import ./level { Level }
import ./nearness { are_nearest, is_beyond, squared_distance, squared_reach }
import ./network { Network }
import ./solver
import ./town { Spot, Town }

// What's wrong with a town. The weights guide the adjusting, so the faults that are judged first
// outweigh all that's judged after them.
pub table Flaw          | weight: Size {
  landmark_inside_fence | 2000
  wrong_fence_size      | 100
  needless_fence_valve  | 100
  nearest_not_in_fence  | 100
  nearest_too_far       | 100
  nearest_unclear       | 100
  nearest_on_one_side   | 100
  nearest_stop_the_leak | 100
  answer_too_small      | 20
  answer_too_large      | 20
  answers_tie           | 6
  answer_is_obvious     | 3
  buildings_dont_matter | 3
  crossings_dont_matter | 2
}

// The sets of valves that the key talks about.
pub data Findings {
  answer: List<Size>,
  nearest: List<Size>,  // As many as the answer has. They leave the burst running.
  fence: List<Size>,  // The first valve on every way out of the burst. They work, but are too many.
  shortcut: List<Size>,  // No more than the answer has. They dry the burst, and a building too.
}

pub spec fn Findings.hold(self, network: Network, size: Size) -> Bool {
  solver.is_only_answer(network, @answer)
    and solver.is_valve_set(network, @answer)
    and solver.is_valve_set(network, @nearest)
    and solver.is_valve_set(network, @shortcut)
    and solver.is_valve_set(network, @fence)
    and solver.works(network, @fence)
    and solver.includes(@fence, @nearest)
    and 1 <= @fence.size - @answer.size <= 2
    and @answer.count(valve => not @fence.has(valve)) >= 2
    and @shortcut.size <= @answer.size
    and @answer.size == size
    and @nearest.size == @answer.size
    and network.is_supplied(@nearest, network.burst)
    and not network.is_supplied(@shortcut, network.burst)
    and any building in network.buildings { not network.is_supplied(@shortcut, building) }
}

pub spec fn is_shortcut(network: Network, set: [Size]) -> Bool {
  solver.is_valve_set(network, set)
    and not network.is_supplied(set, network.burst)
    and any building in network.buildings { not network.is_supplied(set, building) }
}

// The usual answer leaves out at least two of the nearest valves, and only one can be stuck.
pub proof fn answer_skips_a_nearer_valve(town: Town, found: Findings, stuck: Size?) {
  require found.hold(town.network(), found.answer.size), are_nearest(town, found.nearest)
  claim nearness.skips_a_nearer_valve(town, town.network_with(stuck), found.answer)

  in_fence = found.answer.filter(valve => found.fence.has(valve))
  prove in_fence.size <= found.answer.size - 2
  excused = if stuck is some(valve) { in_fence + [valve] } else { in_fence }
  if solver.includes(excused, found.nearest) { pigeonhole(found.nearest, valve => valve, excused) }
  prove any valve in found.nearest { stuck != valve and not found.answer.has(valve) }
  prove any valve in found.answer {
    not found.nearest.has(valve) and is_beyond(town, valve, found.nearest)
  }
}

pub type Assessment = good(Findings) | flawed(List<Flaw>)

// A valve is near the burst if it's less than two blocks away. This is that distance, squared.
const near_limit = 16

pub fn review(town: Town, level: Level) -> Assessment {
  claim if result is :good(findings) { findings.hold(town.network(), level.answer_size()) }
  claim if result is :good(findings) { are_nearest(town, findings.nearest) }

  network = town.network()
  size = level.answer_size()
  burst = town.burst()
  ranked = network.valves().sorted_by(valve => squared_distance(town.mains[valve], burst))
  nearest = copy ranked[..size]
  (zone, fence) = fences.around_burst(network, ranked)

  var flaws = List<Flaw>()
  trapped = (network.reservoirs + network.buildings).count(place => zone.is_wet(place))
  flaws.grow_by(trapped, :landmark_inside_fence)
  flaws += fence_flaws(network, fence, nearest)
  flaws += looks_flaws(town, burst, nearest, ranked[size])
  if not flaws.is_empty() { return :flawed(flaws) }

  prove every at in size..ranked.size {
    squared_reach(town, ranked[size]) <= squared_reach(town, ranked[at])
  }

  prove every at in size..ranked.size { is_beyond(town, ranked[at], nearest) }
  prove every other, main in town.mains {
    if main.has_valve { ranked.has(other) }
  }

  prove are_nearest(town, nearest)
  review_answer(town, network, nearest, fence)
}

// This is the costly half of a review, so it's only for towns that pass the other.
fn review_answer(town: Town, network: Network, nearest: [Size], fence: [Size]) -> Assessment {
  proved require solver.is_valve_set(network, nearest), solver.is_valve_set(network, fence)
  proved require solver.includes(fence, nearest), 1 <= fence.size - nearest.size <= 2
  proved require every set: [Size] {
    if solver.works(network, set) { solver.works(network, fence) }
  }

  claim if result is :good(findings) { findings.hold(network, nearest.size) }
  claim if result is :good(findings) { findings.nearest == nearest }

  if not network.flow(nearest).is_wet(network.burst) { return :flawed([:nearest_stop_the_leak]) }

  size = nearest.size
  answers = solver.smallest_sets(network, size)
  answer = answers.first() else return :flawed([:answer_too_large])

  var flaws = List<Flaw>()
  flaws.grow_by(size - answer.size, :answer_too_small)
  if answers.size > 1 { flaws.push(:answers_tie) }
  flaws.grow_by(max(2 - answer.count(valve => not fence.has(valve)), 0), :answer_is_obvious)
  if not has_split_crossing(town, network, answer) { flaws.push(:crossings_dont_matter) }

  shortcut = find_shortcut(network, size) else return :flawed(flaws + [Flaw.buildings_dont_matter])
  if flaws.is_empty() {
    :good(Findings { answer, nearest, fence, shortcut })
  } else {
    :flawed(flaws)
  }
}

// Looks among the smallest sets that dry the burst for one that dries a building too.
pub fn find_shortcut(network: Network, limit: Size) -> List<Size>? {
  claim if result is some(set) { is_shortcut(network, set) and set.size <= limit }

  unmarked = Network { ..network, buildings: [] }
  shortcuts = solver.smallest_sets(unmarked, limit)
  shortcut = try shortcuts.first_where(set => dries_a_building(network, set))

  // Unmarking the buildings made no difference to where the water goes.
  prove not network.is_supplied(shortcut, network.burst)

  shortcut
}

// The nearest valves should all but work: each stops some water, and one or two more would do it.
fn fence_flaws(network: Network, fence: [Size], nearest: [Size]) -> List<Flaw> {
  claim if result.is_empty() {
    solver.includes(fence, nearest) and 1 <= fence.size - nearest.size <= 2
  }

  flow = network.flow(fence)
  needless = fence.count(valve => {
    not flow.is_wet(network.pipes[valve].from) and not flow.is_wet(network.pipes[valve].to)
  })

  extra = fence.size - nearest.size

  var flaws = List<Flaw>()
  flaws.grow_by((extra - extra.clamp(1, 2)).abs(), :wrong_fence_size)
  flaws.grow_by(needless, :needless_fence_valve)
  flaws.grow_by(nearest.count(valve => not fence.has(valve)), :nearest_not_in_fence)
  flaws
}

// The nearest valves should stand out at a glance, and seem to surround the burst.
fn looks_flaws(town: Town, burst: Spot, nearest: [Size], runner_up: Size) -> List<Flaw> {
  proved require burst == town.burst()
  claim if result.is_empty() { nearness.surround_burst(town, nearest) }
  claim if result.is_empty() { is_beyond(town, runner_up, nearest) }

  distances = nearest.map(valve => squared_distance(town.mains[valve], burst))
  next_distance = squared_distance(town.mains[runner_up], burst)
  offsets = nearest.map(valve => nearness.offset(town.mains[valve], burst))
  sides = [
    offsets.any(((x, _)) => x < 0),
    offsets.any(((x, _)) => x > 0),
    offsets.any(((_, y)) => y < 0),
    offsets.any(((_, y)) => y > 0),
  ]

  var flaws = List<Flaw>()
  flaws.grow_by(distances.count(distance => distance >= near_limit), :nearest_too_far)
  flaws.grow_by(sides.count(has_valve => not has_valve), :nearest_on_one_side)

  // The next valve is at least a quarter as far again.
  if distances.any(distance => 16 * next_distance < 25 * distance) { flaws.push(:nearest_unclear) }

  flaws
}

fn dries_a_building(network: Network, closed: [Size]) -> Bool {
  claim result == any building in network.buildings { not network.is_supplied(closed, building) }

  flow = network.flow(closed)
  network.buildings.any(place => not flow.is_wet(place))
}

// Whether a wet main crosses a dry one, so that taking crossings for junctions spoils the answer.
fn has_split_crossing(town: Town, network: Network, answer: [Size]) -> Bool {
  flow = network.flow(answer)
  town.spots_with(site => site is :crossing).any(spot => {
    flow.is_wet(town.place(spot)) != flow.is_wet(town.hop_place(spot))
  })
}
