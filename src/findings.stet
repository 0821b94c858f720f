// A puzzle's answer and its tempting mistakes, which are what its key talks about.
import ./nearness { are_nearest, is_beyond, skips_a_nearer_valve }
import ./network { Network }
import ./solver { includes, is_only_answer, is_valve_set, works }
import ./town { Town }

// Each set has only valves that can be closed, so a stuck valve is in none of them.
pub data Findings {
  answer: List<Size>,
  nearest: List<Size>,  // They seem to surround the burst, but leave it running.
  fence: List<Size>,    // The first valve on every way out of the burst.
  fence_outcome: FenceOutcome,
  shortcut: List<Size>,  // No more than the answer has, picked with no thought for the buildings.
  shortcut_outcome: ShortcutOutcome,
}

// What comes of closing the fence. With no valve stuck, it's always `too_many`.
pub type FenceOutcome =
  | too_many            // It works, but takes more valves than the answer.
  | the_answer          // It works, and the stuck valve has ruled out every smaller set.
  | lacks(stuck: Size)  // One of its valves is stuck, which leaves a gap.

// What comes of closing the shortcut. With no valve stuck, it's always `dries_a_building`.
pub type ShortcutOutcome =
  | dries_a_building    // It dries the burst, and a building too.
  | lacks(stuck: Size)  // One of its valves is stuck, and no other shortcut was found.

// What every key says, with or without a stuck valve.
pub spec fn Findings.are_true(self, network: Network) -> Bool {
  is_only_answer(network, @answer)
    and is_valve_set(network, @answer)
    and is_valve_set(network, @nearest)
    and network.is_supplied(@nearest, network.burst)
    and includes(@fence, @nearest)
    and @fence_outcome.is_true_of(@fence, network, @answer)
    and @shortcut_outcome.is_true_of(@shortcut, network, @answer)
}

pub spec fn FenceOutcome.is_true_of(self, fence: [Size], network: Network, answer: [Size]) -> Bool {
  is_valve_set(network, fence) and match self {
    :too_many => works(network, fence) and fence.size > answer.size
    :the_answer => works(network, fence) and includes(fence, answer) and fence.size == answer.size
    :lacks(stuck) => network.stuck == stuck
  }
}

pub spec fn ShortcutOutcome.is_true_of(
  self,
  shortcut: [Size],
  network: Network,
  answer: [Size],
) -> Bool {
  is_valve_set(network, shortcut) and match self {
    :dries_a_building => is_shortcut(network, shortcut) and shortcut.size <= answer.size
    :lacks(stuck) => network.stuck == stuck and shortcut.size < answer.size
  }
}

// What a town is adjusted for: findings that are true, with an answer of this size, and a fence
// that tempts without giving the answer away. A stuck valve only keeps them true.
pub spec fn Findings.make_a_good_puzzle(self, network: Network, size: Size) -> Bool {
  @are_true(network)
    and @answer.size == size
    and @nearest.size == size
    and 1 <= @fence.size - size <= 2
    and @answer.count(valve => not @fence.has(valve)) >= 2
}

// Whether closing these valves dries the burst, and a building too.
pub spec fn is_shortcut(network: Network, set: [Size]) -> Bool {
  is_valve_set(network, set)
    and not network.is_supplied(set, network.burst)
    and any building in network.buildings { not network.is_supplied(set, building) }
}

// The usual answer leaves out at least two of the nearest valves, and only one can be stuck.
pub proof fn answer_skips_a_nearer_valve(town: Town, found: Findings, stuck: Size?) {
  require found.make_a_good_puzzle(town.network(), found.answer.size),
    are_nearest(town, found.nearest)
  claim skips_a_nearer_valve(town, town.network_with(stuck), found.answer)

  in_fence = found.answer.filter(valve => found.fence.has(valve))
  prove in_fence.size <= found.answer.size - 2
  excused = if stuck is some(valve) { in_fence + [valve] } else { in_fence }
  if includes(excused, found.nearest) { pigeonhole(found.nearest, valve => valve, excused) }
  prove any valve in found.nearest { stuck != valve and not found.answer.has(valve) }
  prove any valve in found.answer {
    not found.nearest.has(valve) and is_beyond(town, valve, found.nearest)
  }
}

// Looks among the smallest sets that dry the burst for one that dries a building too.
pub fn find_shortcut(network: Network, limit: Size) -> List<Size>? {
  claim if result is some(set) { is_shortcut(network, set) and set.size <= limit }

  unmarked = Network { ..network, buildings: [] }
  shortcuts = solver.smallest_sets(unmarked, limit)
  shortcut = try shortcuts.first_where(set => dries_a_building(network, set))

  // Unmarking the buildings made no difference to where the water goes.
  prove not network.is_supplied(shortcut, network.burst)

  shortcut
}

fn dries_a_building(network: Network, closed: [Size]) -> Bool {
  claim result == any building in network.buildings { not network.is_supplied(closed, building) }

  flow = network.flow(closed)
  network.buildings.any(place => not flow.is_wet(place))
}
