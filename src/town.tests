// Whether water from the west gets to a burst in the south, when both mains pass the middle.
fn turns_the_corner(site: Site) -> Bool {
  middle = Spot { column: 1, row: 1 }
  var town = Town.grid(3, 3)
  town.mains.retain(main => main.touches(middle))
  town.set_site(middle, site)
  town.set_site(Spot { column: 0, row: 1 }, :reservoir)
  town.set_site(Spot { column: 2, row: 1 }, :building(:school))
  town.set_site(Spot { column: 1, row: 2 }, :burst)

  network = town.network()
  flow = network.flow([])
  expect flow.is_wet(network.buildings[0])
  flow.is_wet(network.burst)
}

test "water turns at a junction, and only goes straight on at a crossing" {
  expect turns_the_corner(:street)
  expect not turns_the_corner(:crossing)
}

expect Town.grid(4, 3).mains.size == 17
