// Pipes and valves as a graph, and where the water goes in it. Places and pipes are numbered from
// 0, and a valve goes by the number of its pipe.

pub data Pipe { from: Size, to: Size, has_valve: Bool }

pub fn Pipe.touches(self, place: Size) -> Bool { place == @from or place == @to }

pub fn Pipe.other_end(self, place: Size) -> Size {
  if place == @from { @to } else { @from }
}

pub data Network {
  place_count: Size,
  pipes: List<Pipe>,
  reservoirs: List<Size>,
  buildings: List<Size>,  // The marked ones, which must keep their water.
  burst: Size,
  stuck: Size? = none,  // A valve that's rusted open.
}

pub fn Network.can_close(self, pipe: Size) -> Bool {
  pipe < @pipes.size and @pipes[pipe].has_valve and @stuck != pipe
}

// Whether these pipes lead, end to end, from a place to a reservoir.
pub spec fn Network.is_path(self, path: [Size], place: Size) -> Bool {
  first = path.first() else return @reservoirs.has(place)
  pipe = @pipes.get(first) else return false
  (pipe.from == place and @is_path(path[1..], pipe.to))
    or (pipe.to == place and @is_path(path[1..], pipe.from))
}

pub spec fn Network.is_open_path(self, closed: [Size], path: [Size], place: Size) -> Bool {
  @is_path(path, place) and every pipe in path { not closed.has(pipe) }
}

// A list of pipes of any length, for a claim to range over.
pub spec data Trail { pipes: List<Size> }

// Whether an open path joins a place to a reservoir.
pub spec fn Network.is_supplied(self, closed: [Size], place: Size) -> Bool {
  any trail: Trail { @is_open_path(closed, trail.pipes, place) }
}

// How water gets to one place: by which pipe, and through how many pipes in all.
type Supply = dry | reservoir | piped(pipe: Size, distance: Size)

// Where the water is, with some valves closed.
pub type Flow { supplies: List<Supply> }

pub fn Flow.is_wet(self, place: Size) -> Bool { @supplies[place] is not :dry }

spec fn has_water(supplies: [Supply], place: Size) -> Bool {
  place < supplies.size and supplies[place] is not :dry
}

// Whether what's recorded for a place is a true first step on its way to a reservoir.
spec fn Network.is_true_supply(self, closed: [Size], supplies: [Supply], place: Size) -> Bool {
  match supplies.get(place) else :dry {
    :dry => true
    :reservoir => @reservoirs.has(place)
    :piped(pipe, _) => pipe < @pipes.size
      and not closed.has(pipe)
      and @pipes[pipe].touches(place)
      and has_water(supplies, @pipes[pipe].other_end(place))
  }
}

pub spec fn Network.is_flow(self, closed: [Size], flow: Flow) -> Bool {
  every place: Size {
    @is_true_supply(closed, flow.supplies, place)
      and has_water(flow.supplies, place) == @is_supplied(closed, place)
  }
}

// Lets the water spread from the reservoirs, through every pipe but the closed ones.
pub fn Network.flow(self, closed: [Size]) -> Flow {
  claim @is_flow(closed, result)

  var supplies = List.filled(@place_count, Supply.dry)
  for start in @reservoirs {
    proof path_supplies(self, closed, [], start)
    supplies[start] = :reservoir
  }

  loop {
    invariant every place: Size {
      if has_water(supplies, place) { @is_supplied(closed, place) }
    }

    var has_spread = false
    for index, pipe in @pipes {
      invariant every place: Size { @is_true_supply(closed, supplies, place) }
      invariant has_spread or @is_settled(closed, supplies, index)

      if closed.has(index) { continue }
      proof water_passes(self, closed, index)
      if improved(supplies[pipe.to], supplies[pipe.from], index) is some(supply) {
        supplies[pipe.to] = supply
        has_spread = true
      } else if improved(supplies[pipe.from], supplies[pipe.to], index) is some(supply) {
        supplies[pipe.from] = supply
        has_spread = true
      }
    }

    if not has_spread {
      prove every place: Size {
        if @is_supplied(closed, place) { has_water(supplies, place) }
      } by {
        prove every trail: Trail {
          if @is_open_path(closed, trail.pipes, place) { has_water(supplies, place) }
        } by {
          open_paths_are_wet(self, closed, supplies, trail.pipes, place)
        }
      }

      return Flow { supplies }
    }
  }
}

// Whether none of the first `count` pipes is open with water at just one end.
spec fn Network.is_settled(self, closed: [Size], supplies: [Supply], count: Int) -> Bool {
  every index, pipe in @pipes {
    index >= count
      or closed.has(index)
      or has_water(supplies, pipe.from) == has_water(supplies, pipe.to)
  }
}

pub proof fn water_passes(network: Network, closed: [Size], index: Size) {
  require index < network.pipes.size, not closed.has(index)
  claim network.is_supplied(closed, network.pipes[index].from)
    == network.is_supplied(closed, network.pipes[index].to)

  pipe = network.pipes[index]
  prove every trail: Trail {
    (if network.is_open_path(closed, trail.pipes, pipe.from) {
      network.is_supplied(closed, pipe.to)
    })
      and (if network.is_open_path(closed, trail.pipes, pipe.to) {
        network.is_supplied(closed, pipe.from)
      })
  } by {
    path_supplies(network, closed, [index] + trail.pipes, pipe.to)
  }
}

pub proof fn path_supplies(network: Network, closed: [Size], path: [Size], place: Size) {
  claim if network.is_open_path(closed, path, place) { network.is_supplied(closed, place) }
}

proof fn open_paths_are_wet(
  network: Network,
  closed: [Size],
  supplies: [Supply],
  path: [Size],
  place: Size,
) {
  require every reservoir in network.reservoirs { has_water(supplies, reservoir) }
  require network.is_settled(closed, supplies, network.pipes.size)
  claim if network.is_open_path(closed, path, place) { has_water(supplies, place) }

  if path.first() is some(first) and network.pipes.get(first) is some(pipe) {
    open_paths_are_wet(network, closed, supplies, path[1..], pipe.other_end(place))
  }
}

// Returns a place's new supply, if a pipe from its neighbor is a shorter way than the one it has.
fn improved(current: Supply, neighbor: Supply, pipe: Size) -> Supply? {
  distance = match neighbor {
    :dry => return none
    :reservoir => 1
    :piped(_, so_far) => so_far + 1
  }

  is_shorter = match current {
    :dry => true
    :reservoir => false
    :piped(_, known) => distance < known
  }

  if is_shorter { :piped(pipe, distance) } else { none }
}

// Returns the pipes of a shortest open path from a wet place back to a reservoir.
pub fn Network.trace(self, flow: Flow, place: Size) -> List<Size> {
  require flow.is_wet(place)
  claim every closed: [Size] {
    if @is_flow(closed, flow) { @is_open_path(closed, result, place) }
  }

  :piped(pipe, _) = flow.supplies[place] else return []
  var path = @trace(flow, @pipes[pipe].other_end(place))
  path.insert(0, pipe)
  path
}

// Returns a shortest open path from the burst back to a reservoir, or none if the burst is dry.
pub fn Network.shortest_leak(self, closed: [Size]) -> List<Size>? {
  claim (result is not none) == @is_supplied(closed, @burst)
  claim if result is some(path) { @is_open_path(closed, path, @burst) }

  flow = @flow(closed)
  if flow.is_wet(@burst) { @trace(flow, @burst) } else { none }
}

pub fn Network.valves(self) -> List<Size> {
  claim every pipe: Size {
    result.has(pipe) == (pipe < @pipes.size and @pipes[pipe].has_valve)
  }

  claim result.all_distinct(valve => valve)

  var valves = List<Size>()
  for index, pipe in @pipes {
    if pipe.has_valve { valves.push(index) }
  }

  valves
}
