import ./layout

// Whether the burst runs, and how many buildings are dry.
fn outcome(town: Town, closed: [Size]) -> (Bool, Int) {
  network = town.network()
  flow = network.flow(closed)
  (flow.is_wet(network.burst), network.buildings.count(place => not flow.is_wet(place)))
}

test "a puzzle's answer works, and each of its mistakes fails as the key will say" {
  set_time_limit(120s)
  level = each(Level.all)
  puzzle = make(each(1, 2), level)
  Findings { answer, nearest, fence, shortcut, .. } = puzzle.findings
  town = puzzle.town

  expect layout.is_sound(town)
  expect town.network().valves().size == level.valves()
  expect answer.size == level.answer_size() and outcome(town, answer) == (false, 0)
  expect nearest.size == answer.size and outcome(town, nearest) == (true, 0)
  expect fence.size > answer.size and outcome(town, fence) == (false, 0)
  expect nearest.all(valve => fence.has(valve))
  expect answer.count(valve => not fence.has(valve)) >= 2

  (is_leaking, dry_buildings) = outcome(town, shortcut)
  expect shortcut.size <= answer.size and not is_leaking and dry_buildings > 0
}

test "a seed always gives the same town, and the next seed another" {
  set_time_limit(120s)
  town = make(1, :easy).town
  expect make(1, :easy).town == town
  expect make(2, :easy).town != town
}
