import ./network { Pipe }

// Few towns get as far as this flaw, so the tests of whole puzzles could miss its loss.
test "a fence valve with no water behind it is a flaw" {
  ends: List<(Size, Size)> = [(0, 1), (0, 1), (1, 2)]
  pipes = ends.map(((from, to)) => Pipe { from, to, has_valve: true })
  network = Network { place_count: 3, pipes, reservoirs: [0], buildings: [], burst: 1 }
  expect fence_flaws(network, [0, 1], [0]).is_empty()
  expect fence_flaws(network, [0, 1, 2], [0]) == [Flaw.needless_fence_valve]
}

// Sheets that are already printed need their keys. A new weight may move just one town in a
// hundred, which test/pinned_towns.sh would miss. If this fails, mend the program and not the list.
test "the flaws keep the weights that printed sheets were made with" {
  weights = Flaw.all.map(flaw => flaw.weight)
  expect weights == [2000, 100, 100, 100, 100, 100, 100, 100, 20, 20, 6, 3, 3, 2]
}
