import random
import ./network { Pipe }

// A network with a valve on every pipe, and the reservoir at 0.
fn valved(ends: [(Size, Size)], burst: Size, buildings: [Size]) -> Network {
  pipes = ends.map(((from, to)) => Pipe { from, to, has_valve: true })
  Network { place_count: 4, pipes, reservoirs: [0], buildings, burst }
}

fn solved(network: Network, limit: Size) -> List<List<Size>> {
  smallest_sets(network, limit).map(set => set.sorted()).sorted()
}

test "a marked building rules out the valve at the reservoir" {
  ends: List<(Size, Size)> = [(0, 1), (1, 2), (1, 2), (1, 3)]
  expect solved(valved(ends, 2, []), 3) == [[0]]
  expect solved(valved(ends, 2, [3]), 3) == [[1, 2]]
  expect solved(valved(ends, 2, [3]), 1).is_empty()
}

test "sets that tie are all found" {
  expect solved(valved([(0, 1), (1, 2)], 2, []), 3) == [[0], [1]]
}

test "a stuck valve is in no set, so it may take more valves, or none may do" {
  network = valved([(0, 1), (1, 2), (1, 2)], 2, [])
  expect solved(Network { ..network, stuck: 0 }, 3) == [[1, 2]]
  expect solved(Network { ..network, stuck: 1 }, 3) == [[0]]
  expect solved(Network { ..network, stuck: 1, buildings: [1] }, 3).is_empty()
}

test "nothing works if a building's only water comes past the burst" {
  expect solved(valved([(0, 1), (1, 2)], 1, [2]), 3).is_empty()
}

test "a burst that's dry already needs no valves" {
  expect solved(valved([(0, 1)], 2, [1]), 3) == [[]]
}

// The plain model: it shares nothing with the solver, and tries every set of valves.
fn plainly_works(network: Network, closed: [Size]) -> Bool {
  var wet = Set.of(network.reservoirs)
  for _ in 0..network.place_count {
    for index, pipe in network.pipes {
      if not closed.has(index) and (wet.has(pipe.from) or wet.has(pipe.to)) {
        wet.extend([pipe.from, pipe.to])
      }
    }
  }

  not wet.has(network.burst) and network.buildings.all(place => wet.has(place))
}

fn plainly_solved(network: Network, limit: Size) -> List<List<Size>> {
  var sets: List<List<Size>> = [[]]
  for index, pipe in network.pipes {
    if pipe.has_valve and network.stuck != index { sets += sets.map(set => set + [index]) }
  }

  working = sets.filter(set => set.size <= limit and plainly_works(network, set))
  working.filter(set => working.all(other => set.size <= other.size)).sorted()
}

test "matches trying every set, on tangles with doubled and dangling pipes" {
  for seed in 0..300 {
    var rng = random.new(seed)
    pipes = List.filled_by(rng.between(4, 10), _ => {
      Pipe { from: rng.below(6), to: rng.below(6), has_valve: rng.chance(0.85) }
    })

    buildings = List.filled_by(rng.below(3), _ => Size(rng.below(6)))
    network = Network { place_count: 6, pipes, reservoirs: [0, rng.below(3)], buildings, burst: 5 }
    limit = rng.below(6)
    expect solved(network, limit) == plainly_solved(network, limit)

    rusted = Network { ..network, stuck: rng.below(pipes.size) }
    expect solved(rusted, limit) == plainly_solved(rusted, limit)
  }
}
