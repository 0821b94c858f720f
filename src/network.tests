// A square main with the reservoir at 0, and a place 4 that no pipe reaches.
//   0 - 1
//   |   |
//   3 - 2   4
fn square() -> Network {
  ends: List<(Size, Size)> = [(1, 2), (2, 3), (0, 1), (3, 0)]
  pipes = ends.map(((from, to)) => Pipe { from, to, has_valve: from != 2 })
  Network { place_count: 5, pipes, reservoirs: [0], buildings: [3], burst: 1 }
}

fn wet_places(closed: [Size]) -> List<Bool> {
  flow = square().flow(closed)
  List.filled_by(5, place => flow.is_wet(place))
}

expect square().valves() == [0, 2, 3]

test "water goes round a loop until both ways are closed" {
  expect wet_places([]) == [true, true, true, true, false]
  expect wet_places([2]) == [true, true, true, true, false]
  expect wet_places([2, 0]) == [true, false, true, true, false]
  expect wet_places([2, 3]) == [true, false, false, false, false]
}

test "a trace takes the shortest way that's open" {
  network = square()
  expect network.trace(network.flow([]), 0).is_empty()
  expect network.trace(network.flow([]), 1) == [2]
  expect network.trace(network.flow([2]), 1) == [0, 1, 3]
}
