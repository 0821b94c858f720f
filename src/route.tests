import random
import ./network { Pipe }

// Each pipe is given by its ends and its valve's letter, or a dash. The burst is at 1.
fn found(pipes: [(Size, Size, u8)], reservoirs: [Size], closed: [Size]) -> List<Size>? {
  network = Network {
    place_count: 6,
    pipes: pipes.map(((from, to, letter)) => Pipe { from, to, has_valve: letter != '-' }),
    reservoirs,
    buildings: [],
    burst: 1,
  }

  find(network, pipes.map(pipe => pipe.2), closed)
}

test "a long way with one valve beats a short way with two" {
  pipes: List<(Size, Size, u8)> = [
    (0, 2, 'A'),
    (2, 1, 'B'),
    (0, 3, '-'),
    (3, 4, 'Z'),
    (4, 5, '-'),
    (5, 1, '-'),
  ]
  expect found(pipes, [0], []) == [5, 4, 3, 2]
  expect found(pipes, [0], [3]) == [1, 0]
  expect found(pipes, [0], [3, 0]) is none
}

test "a tie goes by the letters from the reservoir's end, whichever reservoir that is" {
  expect found([(0, 2, 'C'), (2, 1, 'A'), (4, 3, 'B'), (3, 1, 'D')], [0, 4], []) == [3, 2]
}

test "of the ways through the same valves, it takes a shortest" {
  expect found([(0, 2, '-'), (2, 3, '-'), (3, 1, 'A'), (3, 0, '-')], [0], []) == [2, 3]
}

// The plain model: every open path from a place to a reservoir that uses no pipe twice.
fn all_paths(pipes: [(Size, Size, u8)], used: [Size], place: Size) -> List<List<Size>> {
  var paths: List<List<Size>> = if place is 0 | 2 { [[]] } else { [] }
  for index, (from, to, _) in pipes {
    if used.has(index) or (from != place and to != place) { continue }
    rests = all_paths(pipes, used + [index], if from == place { to } else { from })
    paths += rests.map(rest => [index] + rest)
  }

  paths
}

test "matches trying every path, on tangles with doubled and dangling pipes" {
  for seed in 0..500 {
    var rng = random.new(seed)
    pipes: List<(Size, Size, u8)> = List.filled_by(rng.between(4, 9), _ => {
      (Size(rng.below(6)), Size(rng.below(6)), "ABCDE--"[rng.below(7)])
    })

    closed = List.filled_by(rng.below(3), _ => Size(rng.below(pipes.size)))
    ranked = all_paths(pipes, closed, 1).map(path => {
      passed = path.reversed().map(index => pipes[index].2).filter(letter => letter != '-')
      ((passed.size, passed, path.size), path)
    })

    best = ranked.map(each => each.0).min()
    match found(pipes, [0, 2], closed) {
      none => expect best is none
      some(path) => expect ranked.any(((rank, each)) => each == path and best == rank)
    }
  }
}
