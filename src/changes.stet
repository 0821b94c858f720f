// Small random changes to a town. Each returns none if it would spoil the town.
import graph { UnionFind }
import random { Rng }
import ./layout
import ./town { Main, Spot, Town }

pub fn any_change(take town: Town, edit rng: Rng) -> Town? {
  if rng.below(3) == 0 { move_main(town, edit rng) } else { move_valve(town, edit rng) }
}

// A run gets at most one valve, since a second would do just what the first does.
pub fn add_valve(take town: Town, edit rng: Rng) -> Town? {
  bare = runs(town).filter(run => valve_count(town, run) == 0)
  run = try rng.choice(bare)
  index = try rng.choice(run)
  town.mains[index].has_valve = true
  town
}

fn move_valve(take town: Town, edit rng: Rng) -> Town? {
  index = try rng.choice(town.network().valves())
  town.mains[index].has_valve = false
  add_valve(town, edit rng)
}

// Takes up a main between two junctions, and lays it along an empty street between two other mains.
fn move_main(take town: Town, edit rng: Rng) -> Town? {
  counts = town.main_counts()
  streets = Town.grid(town.columns, town.rows).mains
  laid = try rng.choice(streets.filter(street => {
    has_ends_among(town, counts, street, 2) and not town.has_main(street.from, street.to)
  }))

  town.mains.push(laid)

  new_counts = town.main_counts()
  removed = try rng.choice(town.mains.filter(main => has_ends_among(town, new_counts, main, 3)))
  town.mains.retain(main => main != removed)
  if runs(town).any(run => valve_count(town, run) > 1) or not layout.is_sound(town) { return none }

  if removed.has_valve { add_valve(town, edit rng) } else { town }
}

// Whether at least this many mains join at each end.
fn has_ends_among(town: Town, counts: [Size], main: Main, least: Size) -> Bool {
  [main.from, main.to].all(
    end => town.site(end) is :street | :burst and counts[town.index(end)] >= least
  )
}

fn valve_count(town: Town, run: [Size]) -> Size { run.count(index => town.mains[index].has_valve) }

// Groups the mains, apart from spurs, into runs from one junction to the next.
fn runs(town: Town) -> List<List<Size>> {
  network = town.network()
  var meeting = List.filled(network.place_count, List<Size>())
  for index, pipe in network.pipes {
    meeting[pipe.from].push(index)
    meeting[pipe.to].push(index)
  }

  var groups = UnionFind.new()
  for mains in meeting {
    if mains is [a, b] { _ = groups.union(a, b) }
  }

  var by_group = Map<Int, List<Size>>()
  for index, main in town.mains {
    if not town.is_spur(main) { by_group.get_or_insert(groups.find(index), []).push(index) }
  }

  by_group.values()
}
