// A puzzle's answer and its tempting mistakes, which are what its key talks about.
import ./nearness { are_nearest, is_beyond, skips_a_nearer_valve }
import ./network { Network }
import ./solver { includes, is_only_answer, is_valve_set, works }
import ./town { Town }

pub data Findings {
  answer: List<Size>,
  nearest: List<Size>,  // As many as the answer has. They leave the burst running.
  fence: List<Size>,  // The first valve on every way out of the burst. They work, but are too many.
  shortcut: List<Size>,  // No more than the answer has. They dry the burst, and a building too.
}

pub spec fn Findings.hold(self, network: Network, size: Size) -> Bool {
  is_only_answer(network, @answer)
    and is_valve_set(network, @answer)
    and is_valve_set(network, @nearest)
    and is_valve_set(network, @fence)
    and works(network, @fence)
    and includes(@fence, @nearest)
    and 1 <= @fence.size - @answer.size <= 2
    and @answer.count(valve => not @fence.has(valve)) >= 2
    and @shortcut.size <= @answer.size
    and @answer.size == size
    and @nearest.size == @answer.size
    and network.is_supplied(@nearest, network.burst)
    and is_shortcut(network, @shortcut)
}

pub spec fn is_shortcut(network: Network, set: [Size]) -> Bool {
  is_valve_set(network, set)
    and not network.is_supplied(set, network.burst)
    and any building in network.buildings { not network.is_supplied(set, building) }
}

// The usual answer leaves out at least two of the nearest valves, and only one can be stuck.
pub proof fn answer_skips_a_nearer_valve(town: Town, found: Findings, stuck: Size?) {
  require found.hold(town.network(), found.answer.size), are_nearest(town, found.nearest)
  claim skips_a_nearer_valve(town, town.network_with(stuck), found.answer)

  in_fence = found.answer.filter(valve => found.fence.has(valve))
  prove in_fence.size <= found.answer.size - 2
  excused = if stuck is some(valve) { in_fence + [valve] } else { in_fence }
  if includes(excused, found.nearest) { pigeonhole(found.nearest, valve => valve, excused) }
  prove any valve in found.nearest { stuck != valve and not found.answer.has(valve) }
  prove any valve in found.answer {
    not found.nearest.has(valve) and is_beyond(town, valve, found.nearest)
  }
}

// Looks among the smallest sets that dry the burst for one that dries a building too.
pub fn find_shortcut(network: Network, limit: Size) -> List<Size>? {
  claim if result is some(set) { is_shortcut(network, set) and set.size <= limit }

  unmarked = Network { ..network, buildings: [] }
  shortcuts = solver.smallest_sets(unmarked, limit)
  shortcut = try shortcuts.first_where(set => dries_a_building(network, set))

  // Unmarking the buildings made no difference to where the water goes.
  prove not network.is_supplied(shortcut, network.burst)

  shortcut
}

fn dries_a_building(network: Network, closed: [Size]) -> Bool {
  claim result == any building in network.buildings { not network.is_supplied(closed, building) }

  flow = network.flow(closed)
  network.buildings.any(place => not flow.is_wet(place))
}
