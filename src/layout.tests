import random

test "a layout has what its level asks for, with every building supplied" {
  level = each(Level.all)
  var rng = random.new(1), made = 0
  for _ in 0..20 {
    town = lay_out(level, edit rng) else continue
    made += 1
    network = town.network()
    expect network.reservoirs.size == level.reservoirs
    expect network.buildings.size == level.buildings
    expect town.sites.count(site => site is :crossing) == level.crossings
    expect loop_count(town) == level.loops
    expect network.buildings.all(place => network.flow([]).is_wet(place))
    expect town.spots_with(site => site is :street).all(spot => town.mains_at(spot).size != 1)
  }

  expect made >= 3
}

test "two loops that hang on a single main aren't sound" {
  var town = Town.grid(5, 2)
  town.set_site(Spot { column: 1, row: 0 }, :burst)
  expect is_sound(town)
  town.mains.retain(main => not (main.runs_east() and main.from == Spot { column: 2, row: 0 }))
  expect not is_sound(town)
}
