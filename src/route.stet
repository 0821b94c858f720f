// Picks the one way to the burst that a mark names and draws. As in `network`, a path's pipes lead
// back from a place to a reservoir. `letters` has a letter for each pipe that has a valve.
import ./network { Network, Trail }

// The letters of a path's valves, in the order that the water passes them.
pub spec fn letters_on(network: Network, letters: [u8], path: [Size]) -> [u8] {
  first = path.first() else return []
  earlier = letters_on(network, letters, path[1..])
  has_valve = first < network.pipes.size and network.pipes[first].has_valve
  if has_valve and letters.get(first) is some(letter) { earlier + [letter] } else { earlier }
}

// Fewer valves come first, then the earlier letters, and then the shorter path.
spec fn comes_before(own: [u8], own_length: Int, other: [u8], other_length: Int) -> Bool {
  if own.size != other.size { return own.size < other.size }
  if own != other { own.less(other) } else { own_length < other_length }
}

spec fn beats(network: Network, letters: [u8], path: [Size], other: [Size]) -> Bool {
  comes_before(
    letters_on(network, letters, path),
    path.size,
    letters_on(network, letters, other),
    other.size,
  )
}

// Whether this is an open path to the burst, and no other comes before it.
pub spec fn is_route(network: Network, letters: [u8], closed: [Size], path: [Size]) -> Bool {
  network.is_open_path(closed, path, network.burst) and every other: Trail {
    if network.is_open_path(closed, other.pipes, network.burst) {
      not beats(network, letters, other.pipes, path)
    }
  }
}

// A path, with the letters that the water has passed on it.
data Way { pipes: List<Size> = [], letters: List<u8> = [] }

fn Way.is_better(self, other: Way) -> Bool {
  claim result == comes_before(@letters, @pipes.size, other.letters, other.pipes.size)

  if @letters.size != other.letters.size { return @letters.size < other.letters.size }
  if @letters != other.letters { @letters < other.letters } else { @pipes.size < other.pipes.size }
}

// Whether each of these ways is an open path to its place, and has that path's letters.
spec fn are_true(network: Network, letters: [u8], closed: [Size], ways: [Way?]) -> Bool {
  every place, slot in ways {
    if slot is some(way) {
      network.is_open_path(closed, way.pipes, place)
        and way.letters == letters_on(network, letters, way.pipes)
    }
  }
}

// Whether a place has a way that this path doesn't beat.
spec fn holds_out(
  network: Network,
  letters: [u8],
  ways: [Way?],
  place: Size,
  path: [Size],
) -> Bool {
  place < ways.size and ways[place] is some(way) and not beats(network, letters, path, way.pipes)
}

// Whether the way to one end of a pipe has nothing better to offer the other.
spec fn is_settled(network: Network, letters: [u8], ways: [Way?], index: Size, from: Size) -> Bool {
  pipe = network.pipes.get(index) else return true
  if from < ways.size and ways[from] is some(way) {
    holds_out(network, letters, ways, pipe.other_end(from), [index] + way.pipes)
  }
}

spec fn are_settled(
  network: Network,
  letters: [u8],
  closed: [Size],
  ways: [Way?],
  count: Int,
) -> Bool {
  every index, pipe in network.pipes {
    if index < count and not closed.has(index) {
      is_settled(network, letters, ways, index, pipe.from)
        and is_settled(network, letters, ways, index, pipe.to)
    }
  }
}

// Returns the route's pipes, or none if the burst is dry.
pub fn find(network: Network, letters: [u8], closed: [Size]) -> List<Size>? {
  claim (result is not none) == network.is_supplied(closed, network.burst)
  claim if result is some(path) { is_route(network, letters, closed, path) }

  // Each place keeps the best way to it so far, and offers that to its neighbors.
  var ways = List<Way?>.filled(network.place_count, none)
  for done, start in network.reservoirs {
    invariant every each in network.reservoirs[..done] {
      holds_out(network, letters, ways, each, [])
    }

    ways[start] = Way {}
  }

  loop {
    // Every way kept is a real one, and nothing displaces a reservoir's own.
    invariant are_true(network, letters, closed, ways)
    invariant every start in network.reservoirs { holds_out(network, letters, ways, start, []) }

    var has_changed = false
    for index, pipe in network.pipes {
      invariant has_changed or are_settled(network, letters, closed, ways, index)

      if closed.has(index) { continue }
      if improved(network, letters, closed, ways, index, pipe.from) is some(way) {
        ways[pipe.to] = way
        has_changed = true
      } else if improved(network, letters, closed, ways, index, pipe.to) is some(way) {
        ways[pipe.from] = way
        has_changed = true
      }
    }

    if has_changed { continue }
    prove every trail: Trail {
      if network.is_open_path(closed, trail.pipes, network.burst) {
        holds_out(network, letters, ways, network.burst, trail.pipes)
      }
    } by {
      nothing_beats_settled_ways(network, letters, closed, ways, trail.pipes, network.burst)
    }

    way = ways[network.burst] else return none
    return way.pipes
  }
}

// Returns a new way to a pipe's other end, if going on from this end is better than what it has.
fn improved(
  network: Network,
  letters: [u8],
  closed: [Size],
  ways: [Way?],
  index: Size,
  from: Size,
) -> Way? {
  proved require index < network.pipes.size,
    network.pipes[index].touches(from),
    not closed.has(index)
  proved require are_true(network, letters, closed, ways)
  claim (result is none) == is_settled(network, letters, ways, index, from)
  claim if result is some(way) {
    network.is_open_path(closed, way.pipes, network.pipes[index].other_end(from))
      and way.letters == letters_on(network, letters, way.pipes)
  }

  way = try ways[from]
  pipe = network.pipes[index]
  passed = if pipe.has_valve { way.letters + [letters[index]] } else { way.letters }
  offer = Way { pipes: [index] + way.pipes, letters: passed }
  if ways[pipe.other_end(from)] is some(known) and not offer.is_better(known) {
    none
  } else {
    offer
  }
}

// Going on through the same pipe keeps two paths in their order.
proof fn order_is_kept(network: Network, letters: [u8], path: [Size], other: [Size], index: Size) {
  claim if not beats(network, letters, path, other) {
    not beats(network, letters, [index] + path, [index] + other)
  }
}

// Once no pipe offers a better way, no open path does.
proof fn nothing_beats_settled_ways(
  network: Network,
  letters: [u8],
  closed: [Size],
  ways: [Way?],
  path: [Size],
  place: Size,
) {
  require every start in network.reservoirs { holds_out(network, letters, ways, start, []) }
  require are_settled(network, letters, closed, ways, network.pipes.size)
  claim if network.is_open_path(closed, path, place) {
    holds_out(network, letters, ways, place, path)
  }

  if path.first() is some(first) and network.pipes.get(first) is some(pipe) {
    from = pipe.other_end(place)
    nothing_beats_settled_ways(network, letters, closed, ways, path[1..], from)
    if from < ways.size and ways[from] is some(way) {
      order_is_kept(network, letters, path[1..], way.pipes, first)
    }
  }
}
