test "scenery stays inside the town, and out of a landmark's four blocks" {
  var town = Town.grid(4, 3)
  town.set_site(Spot { column: 1, row: 1 }, :reservoir)
  expect blocks(town, 1).map(((spot, _)) => (spot.column, spot.row)) == [(2, 0), (2, 1)]
}
