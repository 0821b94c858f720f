// Finds the smallest sets of valves that dry the burst and leave every marked building wet.
import ./network { Network }

// Returns all the smallest sets that work, or no sets if it would take more than `limit` valves.
pub fn smallest_sets(network: Network, limit: Size) -> List<List<Size>> {
  for size in 0..=limit {
    var found = List<List<Size>>()
    search(network, [], size, edit found)
    if not found.is_empty() { return found }
  }

  []
}

// Adds to `found` the ways to finish `closed` with up to `spare` more valves. Any of them has to
// block whichever path feeds the burst now, so only that path's valves need trying.
fn search(network: Network, closed: [Size], spare: Size, edit found: List<List<Size>>) {
  flow = network.flow(closed)

  // Closing more valves never brings a building's water back.
  if not network.buildings.all(place => flow.is_wet(place)) { return }

  if not flow.is_wet(network.burst) {
    if not found.any(known => is_same_set(known, closed)) { found.push(copy closed) }
    return
  }

  if spare == 0 { return }
  for pipe in network.trace(flow, network.burst) {
    if network.pipes[pipe].has_valve { search(network, closed + [pipe], spare - 1, edit found) }
  }
}

fn is_same_set(a: [Size], b: [Size]) -> Bool {
  a.all(valve => b.has(valve)) and b.all(valve => a.has(valve))
}
