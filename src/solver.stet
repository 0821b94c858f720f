// Finds the smallest sets of valves that dry the burst and leave every marked building wet.
import ./network { Network, path_supplies }

// Whether closing just these valves does what the puzzle asks.
pub spec fn works(network: Network, closed: [Size]) -> Bool {
  are_valves(network, closed)
    and not network.is_supplied(closed, network.burst)
    and every building in network.buildings { network.is_supplied(closed, building) }
}

// Whether these are all valves that can be closed.
pub spec fn are_valves(network: Network, closed: [Size]) -> Bool {
  every valve in closed {
    valve < network.pipes.size and network.pipes[valve].has_valve and network.stuck != valve
  }
}

// Whether these are real valves with none listed twice, so that their number is the list's size.
pub spec fn is_valve_set(network: Network, set: [Size]) -> Bool {
  are_valves(network, set) and set.all_distinct(valve => valve)
}

pub spec fn includes(set: [Size], part: [Size]) -> Bool {
  every valve in part { set.has(valve) }
}

// The spec's promise: this set works, no smaller set does, and nor does any other of its size.
pub spec fn is_only_answer(network: Network, answer: [Size]) -> Bool {
  works(network, answer) and every other: [Size] {
    if works(network, other) and other.size <= answer.size {
      other.size == answer.size and includes(other, answer) and includes(answer, other)
    }
  }
}

// How many of a set's valves aren't closed yet.
spec fn left(set: [Size], closed: [Size]) -> Int { set.count(valve => not closed.has(valve)) }

// Whether `search` has to find this set, or a part of it that works too.
spec fn is_sought(
  network: Network,
  set: [Size],
  closed: [Size],
  kept_open: [Size],
  spare: Int,
) -> Bool {
  works(network, set)
    and includes(set, closed)
    and left(set, closed) <= spare
    and every valve in kept_open { not set.has(valve) }
}

// Whether one of the sets found is a part of this one, and leaves out few enough of its valves.
spec fn is_covered(found: [List<Size>], set: [Size], size: Int) -> Bool {
  any part in found { includes(set, part) and part.size + left(set, part) <= size }
}

// Returns all the smallest sets that work, or no sets if it would take more than `limit` valves.
pub fn smallest_sets(network: Network, limit: Size) -> List<List<Size>> {
  claim every set in result { works(network, set) and set.size <= limit }
  claim every set in result { is_valve_set(network, set) }
  claim every other: [Size] {
    if works(network, other) and other.size <= limit { not result.is_empty() }
  }

  claim every other: [Size] {
    if works(network, other) {
      every set in result {
        set.size <= other.size
          and if set.size == other.size {
            any same in result { includes(other, same) and includes(same, other) }
          }
      }
    }
  }

  for size in 0..limit + 1 {
    invariant every other: [Size] {
      if works(network, other) { other.size >= size }
    }

    found = search(network, [], [], size)
    if not found.is_empty() { return found }
  }

  []
}

// Returns the ways to finish `closed` with up to `spare` more valves, none of them from
// `kept_open`. Any way has to block whichever path feeds the burst now, so only that path's valves
// need trying. Once one has been tried it's kept open, so that no set is found twice.
fn search(network: Network, closed: [Size], kept_open: [Size], spare: Size) -> List<List<Size>> {
  proved require is_valve_set(network, closed)
  claim every set in result { is_valve_set(network, set) }
  claim every set in result { works(network, set) and set.size <= closed.size + spare }
  claim every set: [Size] {
    if is_sought(network, set, closed, kept_open, spare) {
      is_covered(result, set, closed.size + left(set, closed))
    }
  }

  flow = network.flow(closed)

  // Closing more valves never brings a building's water back.
  for building in network.buildings {
    if not flow.is_wet(building) { return [] }
  }

  if not flow.is_wet(network.burst) { return [copy closed] }

  path = network.trace(flow, network.burst)

  // This is why the search misses nothing: a set that left this path open wouldn't dry the burst.
  prove every set: [Size] {
    if works(network, set) {
      any pipe in path { set.has(pipe) and not closed.has(pipe) }
    }
  } by {
    path_supplies(network, set, path, network.burst)
  }

  if spare == 0 { return [] }

  var found = List<List<Size>>(), tried = copy kept_open
  for done, pipe in path {
    invariant every set: [Size] {
      if is_sought(network, set, closed, kept_open, spare) {
        is_covered(found, set, closed.size + left(set, closed))
          or (every valve in tried { not set.has(valve) }
            and every valve in path[..done] { not set.has(valve) })
      }
    }

    if not network.can_close(pipe) or tried.has(pipe) { continue }
    prove every set: [Size] {
      if set.has(pipe) { left(set, closed + [pipe]) < left(set, closed) }
    }

    found += search(network, closed + [pipe], tried, spare - 1)
    tried.push(pipe)
  }

  found
}
