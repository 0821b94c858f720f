// How far a valve is from the burst, and what makes a set of valves the nearest. Distances are in
// half blocks, since valves are halfway along their mains.
import ./network { Network }
import ./town { Main, Spot, Town }

// Where a valve is, measured from the burst. The specs don't call `offset`, since they check it.
spec fn east(town: Town, valve: Size) -> Int {
  main = town.mains.get(valve) else return 0
  main.from.column + main.to.column - 2 * town.burst().column
}

spec fn south(town: Town, valve: Size) -> Int {
  main = town.mains.get(valve) else return 0
  main.from.row + main.to.row - 2 * town.burst().row
}

pub spec fn squared_reach(town: Town, valve: Size) -> Int {
  east(town, valve) * east(town, valve) + south(town, valve) * south(town, valve)
}

// Whether these valves are less than two blocks from the burst, and on all four sides of it.
pub spec fn surround_burst(town: Town, nearest: [Size]) -> Bool {
  (every valve in nearest { squared_reach(town, valve) < 4 * 4 })
    and (any valve in nearest { east(town, valve) < 0 })
    and (any valve in nearest { east(town, valve) > 0 })
    and (any valve in nearest { south(town, valve) < 0 })
    and (any valve in nearest { south(town, valve) > 0 })
}

// Whether the other valve is at least a quarter as far again from the burst as any of these.
pub spec fn is_beyond(town: Town, other: Size, nearest: [Size]) -> Bool {
  every valve in nearest {
    5 * 5 * squared_reach(town, valve) <= 4 * 4 * squared_reach(town, other)
  }
}

// Whether a visitor would see at a glance that these are the nearest valves.
pub spec fn are_nearest(town: Town, nearest: [Size]) -> Bool {
  surround_burst(town, nearest) and every other, main in town.mains {
    if main.has_valve and not nearest.has(other) { is_beyond(town, other, nearest) }
  }
}

// Whether some other valve that can be closed is strictly nearer the burst than one of these. Then
// they aren't the nearest valves, however a tie in distance is broken.
pub spec fn skips_a_nearer_valve(town: Town, network: Network, set: [Size]) -> Bool {
  any other: Size {
    network.can_close(other)
      and not set.has(other)
      and any valve in set { squared_reach(town, other) < squared_reach(town, valve) }
  }
}

// Returns how far east and south of a spot the middle of a main is.
pub fn offset(main: Main, spot: Spot) -> (Int, Int) {
  (main.from.column + main.to.column - 2 * spot.column, main.from.row + main.to.row - 2 * spot.row)
}

pub fn squared_distance(main: Main, spot: Spot) -> Int {
  (x, y) = offset(main, spot)
  x * x + y * y
}

// Whether each of these valves is at least as near the burst as every other that can be closed.
pub fn could_be_nearest(town: Town, network: Network, set: [Size]) -> Bool {
  claim result == not skips_a_nearer_valve(town, network, set)

  burst = town.burst()
  others = network.valves().filter(other => network.can_close(other) and not set.has(other))
  own = set.map(valve => squared_distance(town.mains[valve], burst))
  theirs = others.map(other => squared_distance(town.mains[other], burst))
  own.all(distance => theirs.all(other => distance <= other))
}
