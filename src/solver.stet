// Finds the smallest sets of valves that dry the burst and leave every marked building wet.
import ./network { Network }

// Returns all the smallest sets that work, or no sets if it would take more than `limit` valves.
pub fn smallest_sets(network: Network, limit: Size) -> List<List<Size>> {
  for size in 0..=limit {
    var found = List<List<Size>>()
    search(network, [], [], size, edit found)
    if not found.is_empty() { return found }
  }

  []
}

// Adds to `found` the ways to finish `closed` with up to `spare` more valves, none of them from
// `kept_open`. Any way has to block whichever path feeds the burst now, so only that path's valves
// need trying. Once one has been tried it's kept open, so that no set is found twice.
fn search(
  network: Network,
  closed: [Size],
  kept_open: [Size],
  spare: Size,
  edit found: List<List<Size>>,
) {
  flow = network.flow(closed)

  // Closing more valves never brings a building's water back.
  if not network.buildings.all(place => flow.is_wet(place)) { return }

  if not flow.is_wet(network.burst) {
    found.push(copy closed)
    return
  }

  if spare == 0 { return }
  var tried = copy kept_open
  for pipe in network.trace(flow, network.burst) {
    if not network.pipes[pipe].has_valve or tried.has(pipe) { continue }
    search(network, closed + [pipe], tried, spare - 1, edit found)
    tried.push(pipe)
  }
}
