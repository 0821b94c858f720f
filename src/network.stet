// Pipes and valves as a graph, and where the water goes in it. Places and pipes are numbered from
// 0, and a valve goes by the number of its pipe.

pub data Pipe { from: Size, to: Size, has_valve: Bool }

pub fn Pipe.touches(self, place: Size) -> Bool { place == @from or place == @to }

pub fn Pipe.other_end(self, place: Size) -> Size {
  if place == @from { @to } else { @from }
}

pub data Network {
  place_count: Size,
  pipes: List<Pipe>,
  reservoirs: List<Size>,
  buildings: List<Size>,  // The marked ones, which must keep their water.
  burst: Size,
}

// How water gets to one place: by which pipe, and through how many pipes in all.
type Supply = dry | reservoir | piped(pipe: Size, distance: Size)

// Where the water is, with some valves closed.
pub type Flow { supplies: List<Supply> }

pub fn Flow.is_wet(self, place: Size) -> Bool { @supplies[place] is not :dry }

// Lets the water spread from the reservoirs, through every pipe but the closed ones.
pub fn Network.flow(self, closed: [Size]) -> Flow {
  var supplies = List.filled(@place_count, Supply.dry)
  for place in @reservoirs { supplies[place] = :reservoir }

  loop {
    var has_spread = false
    for index, pipe in @pipes {
      if closed.has(index) { continue }
      if improved(supplies[pipe.to], supplies[pipe.from], index) is some(supply) {
        supplies[pipe.to] = supply
        has_spread = true
      } else if improved(supplies[pipe.from], supplies[pipe.to], index) is some(supply) {
        supplies[pipe.from] = supply
        has_spread = true
      }
    }

    if not has_spread { return Flow { supplies } }
  }
}

// Returns a place's new supply, if a pipe from its neighbor is a shorter way than the one it has.
fn improved(current: Supply, neighbor: Supply, pipe: Size) -> Supply? {
  distance = match neighbor {
    :dry => return none
    :reservoir => 1
    :piped(_, so_far) => so_far + 1
  }

  is_shorter = match current {
    :dry => true
    :reservoir => false
    :piped(_, known) => distance < known
  }

  if is_shorter { :piped(pipe, distance) } else { none }
}

// Returns the pipes of a shortest open path from a wet place back to a reservoir.
pub fn Network.trace(self, flow: Flow, place: Size) -> List<Size> {
  require flow.is_wet(place)

  var path = List<Size>(), at = place
  while flow.supplies[at] is :piped(pipe, _) {
    path.push(pipe)
    at = @pipes[pipe].other_end(at)
  }

  path
}

pub fn Network.valves(self) -> List<Size> {
  var valves = List<Size>()
  for index, pipe in @pipes {
    if pipe.has_valve { valves.push(index) }
  }

  valves
}
