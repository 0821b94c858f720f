// The zone is all that stays joined to the burst when every valve is closed. The fence is the
// valves on its edge: the first on every way out of the burst.
import ./network { Flow, Network, Trail, path_supplies, water_passes }
import ./solver { is_valve_set, works }

// Returns the zone, as the places that are wet, and its fence. `valves` are all of the network's.
pub fn around_burst(network: Network, valves: [Size]) -> (Flow, List<Size>) {
  proved require network.stuck is none, is_valve_set(network, valves)
  proved require every index, pipe in network.pipes { valves.has(index) == pipe.has_valve }
  claim is_valve_set(network, result.1)

  // The fence works whenever anything does.
  claim every set: [Size] {
    if works(network, set) { works(network, result.1) }
  }

  zone = Network { ..network, reservoirs: [network.burst] }.flow(valves)
  var fence = List<Size>()
  for done, valve in valves {
    invariant every index: Size {
      fence.has(index) == (valves[..done].has(index) and is_on_edge(network, valves, index))
    }

    pipe = network.pipes[valve]
    if zone.is_wet(pipe.from) != zone.is_wet(pipe.to) { fence.push(valve) }
  }

  prove every set: [Size] {
    if works(network, set) { works(network, fence) }
  } by {
    fence_works(network, valves, fence, set)
  }

  (zone, fence)
}

// The same pipes, with the burst as their only source.
spec fn from_burst(network: Network) -> Network {
  Network { ..network, reservoirs: [network.burst] }
}

spec fn is_in_zone(network: Network, valves: [Size], place: Size) -> Bool {
  from_burst(network).is_supplied(valves, place)
}

spec fn is_on_edge(network: Network, valves: [Size], index: Size) -> Bool {
  pipe = network.pipes.get(index) else return false
  is_in_zone(network, valves, pipe.from) != is_in_zone(network, valves, pipe.to)
}

spec fn is_fence(network: Network, valves: [Size], fence: [Size]) -> Bool {
  every index: Size {
    valves.has(index) == (index < network.pipes.size and network.pipes[index].has_valve)
      and fence.has(index) == (valves.has(index) and is_on_edge(network, valves, index))
  }
}

spec fn dries_zone(network: Network, valves: [Size], set: [Size]) -> Bool {
  every place: Size {
    if network.is_supplied(set, place) { not is_in_zone(network, valves, place) }
  }
}

proof fn fence_works(network: Network, valves: [Size], fence: [Size], set: [Size]) {
  require network.stuck is none, is_fence(network, valves, fence), works(network, set)
  claim works(network, fence)

  // The set leaves the whole zone dry. So no reservoir is in it, and no building's water passes it.
  prove every place: Size {
    if network.is_supplied(set, place) { not is_in_zone(network, valves, place) }
  } by {
    prove every trail: Trail {
      not from_burst(network).is_open_path(valves, trail.pipes, place)
    } by {
      zone_is_dry(network, valves, set, trail.pipes, place)
    }
  }

  prove is_in_zone(network, valves, network.burst) by {
    path_supplies(from_burst(network), valves, [], network.burst)
  }

  prove every trail: Trail { not network.is_open_path(fence, trail.pipes, network.burst) } by {
    no_way_out(network, valves, fence, set, trail.pipes, network.burst)
  }

  prove every building in network.buildings { network.is_supplied(fence, building) } by {
    prove every trail: Trail {
      if network.is_open_path(set, trail.pipes, building) { network.is_supplied(fence, building) }
    } by {
      path_misses_fence(network, valves, fence, set, trail.pipes, building)
    }
  }
}

// A set that dries the burst dries every place that a path with no valves joins to it.
proof fn zone_is_dry(network: Network, valves: [Size], set: [Size], path: [Size], place: Size) {
  require every valve in set { valves.has(valve) }
  require not network.is_supplied(set, network.burst)
  claim if from_burst(network).is_open_path(valves, path, place) {
    not network.is_supplied(set, place)
  }

  if path.first() is some(first) and network.pipes.get(first) is some(pipe) and not set.has(first) {
    water_passes(network, set, first)
    zone_is_dry(network, valves, set, path[1..], pipe.other_end(place))
  }
}

// With the fence closed, a path that starts in the zone stays there, and finds no reservoir.
proof fn no_way_out(
  network: Network,
  valves: [Size],
  fence: [Size],
  set: [Size],
  path: [Size],
  place: Size,
) {
  require is_fence(network, valves, fence), dries_zone(network, valves, set)
  claim if is_in_zone(network, valves, place) { not network.is_open_path(fence, path, place) }

  if path.first() is some(first) and network.pipes.get(first) is some(pipe) {
    if not valves.has(first) { water_passes(from_burst(network), valves, first) }

    no_way_out(network, valves, fence, set, path[1..], pipe.other_end(place))
  }
}

// A path that a working set leaves open never enters the zone, so the fence leaves it open too.
proof fn path_misses_fence(
  network: Network,
  valves: [Size],
  fence: [Size],
  set: [Size],
  path: [Size],
  place: Size,
) {
  require is_fence(network, valves, fence), dries_zone(network, valves, set)
  claim if network.is_open_path(set, path, place) { network.is_open_path(fence, path, place) }

  if path.first() is some(first) and network.pipes.get(first) is some(pipe) and not set.has(first) {
    // Both ends of this pipe have water, so neither is in the zone.
    water_passes(network, set, first)
    path_misses_fence(network, valves, fence, set, path[1..], pipe.other_end(place))
  }
}
