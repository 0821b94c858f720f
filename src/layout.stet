// Lays out a town's landmarks and looping mains. The valves come later.
import random { Rng }
import ./level { Level }
import ./network { Network }
import ./town { Building, Site, Spot, Town }

// Returns none if the dice left no room for something, and the caller should try again.
pub fn lay_out(level: Level, edit rng: Rng) -> Town? {
  var town = Town.grid(level.columns, level.rows)
  burst = Spot { column: rng.between(2, level.columns - 3), row: rng.between(2, level.rows - 3) }
  town.set_site(burst, :burst)

  for _ in 0..level.reservoirs { town = try with_landmark(town, :reservoir, edit rng) }
  for building in rng.sample(Building.all, level.buildings) {
    town = try with_landmark(town, :building(building), edit rng)
  }

  for _ in 0..level.crossings { town = try with_crossing(town, edit rng) }
  thinned(town, level.loops, edit rng)
}

// Keeps landmarks apart so that their pictures have room, and reservoirs out on the edge of town.
fn has_room(town: Town, site: Site, spot: Spot) -> Bool {
  is_on_edge = spot.column == 0
    or spot.column == town.columns - 1
    or spot.row == 0
    or spot.row == town.rows - 1
  if site is :reservoir and not is_on_edge { return false }

  town.spots_with(other => other is not :street).all(other => {
    spot.gap(other) >= match (site, town.site(other)) {
      (:reservoir, :reservoir) => 4
      (:reservoir, :burst) => 3
      else => 2
    }
  })
}

fn with_landmark(take town: Town, site: Site, edit rng: Rng) -> Town? {
  spot = try rng.choice(town.spots().filter(each => has_room(town, site, each)))
  spur = try rng.choice(town.mains_at(spot))
  town.set_site(spot, site)
  town.mains.retain(main => main == spur or not main.touches(spot))
  tidied(town)
}

fn with_crossing(take town: Town, edit rng: Rng) -> Town? {
  var spots = town.spots_with(site => site is :street)
  rng.shuffle(edit spots)
  for spot in spots {
    if town.spots_with(site => site is :crossing).any(other => spot.gap(other) < 2) { continue }
    town.set_site(spot, :crossing)
    if is_sound(town) { return town }
    town.set_site(spot, :street)
  }

  none
}

// Takes up mains at random until just this many loops are left.
fn thinned(take town: Town, loops: Size, edit rng: Rng) -> Town? {
  var order = copy town.mains
  rng.shuffle(edit order)
  for removed in order {
    if loop_count(town) <= loops { return town }
    var next = town
    next.mains.retain(main => main != removed)
    if tidied(next) is some(thinner) { town = thinner }
  }

  none
}

// Counts the independent loops in a town whose mains are all connected.
fn loop_count(town: Town) -> Int {
  places = Set.of(town.network().pipes.flat_map(pipe => [pipe.from, pipe.to]))
  town.mains.size - places.size + 1
}

// Takes up the mains that lead nowhere, and returns what's left if it's sound.
fn tidied(take town: Town) -> Town? {
  loop {
    counts = town.main_counts()
    streets = town.spots_with(site => site is :street)
    dead_end = streets.first_where(spot => counts[town.index(spot)] == 1) else break
    town.mains.retain(main => not main.touches(dead_end))
  }

  if is_sound(town) { town } else { none }
}

// Whether each site has the mains that it needs, all of them are connected, and all but the spurs
// are on a loop.
pub fn is_sound(town: Town) -> Bool {
  for index, count in town.main_counts() {
    if not has_its_mains(town.sites[index], count) { return false }
  }

  network = town.network()
  flow = Network { ..network, reservoirs: [network.burst] }.flow([])
  if not network.pipes.all(pipe => flow.is_wet(pipe.from)) { return false }

  // A pipe that neither of its ends is fed by closes a loop, with the paths that do feed them.
  var is_fine = town.mains.map(main => town.is_spur(main))
  for index, pipe in network.pipes {
    (left, right) = (network.trace(flow, pipe.from), network.trace(flow, pipe.to))
    if left.has(index) or right.has(index) { continue }
    is_fine[index] = true
    for step in left + right {
      if left.has(step) != right.has(step) { is_fine[step] = true }
    }
  }

  not is_fine.has(false)
}

fn has_its_mains(site: Site, count: Size) -> Bool {
  match site {
    :street => count != 1
    :crossing => count == 4
    :burst => count >= 3
    :reservoir | :building(_) => count == 1
  }
}
