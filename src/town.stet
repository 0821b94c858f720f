// A town as it's drawn: a grid of spots, with mains between neighbors.
import ./network { Network, Pipe }

pub data Spot { column: Int, row: Int }

// How far apart two spots are, in a chess king's moves.
pub fn Spot.gap(self, other: Spot) -> Int {
  max((@column - other.column).abs(), (@row - other.row).abs())
}

pub table Building | title: Str {
  hospital         | "Hospital"
  school           | "School"
  fire_station     | "Fire station"
  bakery           | "Bakery"
}

// What's at a spot. All the mains that meet there join, except at a crossing, where the east-west
// main hops over the north-south one.
pub type Site = street | crossing | burst | reservoir | building(Building)

// A landmark stands at the end of a main of its own, so water never has to pass through one.
pub fn Site.is_landmark(self) -> Bool { self is :reservoir | :building(_) }

// `to` is the next spot east or south of `from`. A valve is halfway between them.
pub data Main { from: Spot, to: Spot, has_valve: Bool = false }

pub fn Main.runs_east(self) -> Bool { @from.row == @to.row }

pub fn Main.touches(self, spot: Spot) -> Bool { spot == @from or spot == @to }

pub data Town { columns: Size, rows: Size, sites: List<Site>, mains: List<Main> }

// Returns a town with a main along every street, and nothing else.
pub fn Town.grid(columns: Size, rows: Size) -> Town {
  var town = Town { columns, rows, sites: List.filled(columns * rows, Site.street), mains: [] }
  for from in town.spots() {
    east = Spot { ..from, column: from.column + 1 }
    south = Spot { ..from, row: from.row + 1 }
    if east.column < columns { town.mains.push(Main { from, to: east }) }
    if south.row < rows { town.mains.push(Main { from, to: south }) }
  }

  town
}

// Returns every spot, in reading order.
pub fn Town.spots(self) -> List<Spot> {
  List.filled_by(@sites.size, index => Spot { column: index % @columns, row: index / @columns })
}

// Returns a spot's position in reading order.
pub fn Town.index(self, spot: Spot) -> Size { spot.row * @columns + spot.column }

pub fn Town.site(self, spot: Spot) -> Site { @sites[@index(spot)] }

pub fn Town.set_site(edit self, spot: Spot, site: Site) {
  index = @index(spot)
  @sites[index] = site
}

pub fn Town.spots_with(self, is_wanted: fn(Site) -> Bool) -> List<Spot> {
  @spots().filter(spot => is_wanted(@site(spot)))
}

pub fn Town.burst(self) -> Spot {
  claim @site(result) is :burst
  claim if @sites.size == @columns * @rows { @has_spot(result) }

  @spots_with(site => site is :burst).first() else panic("a town has a burst")
}

pub fn Town.mains_at(self, spot: Spot) -> List<Main> { @mains.filter(main => main.touches(spot)) }

// Returns how many mains meet at each spot, in reading order.
pub fn Town.main_counts(self) -> List<Size> {
  var counts = List.filled(@sites.size, Size(0))
  for main in @mains {
    counts[@index(main.from)] += 1
    counts[@index(main.to)] += 1
  }

  counts
}

pub fn Town.has_main(self, from: Spot, to: Spot) -> Bool {
  @mains.any(main => main.from == from and main.to == to)
}

// Whether this main only leads to a reservoir or a building.
pub fn Town.is_spur(self, main: Main) -> Bool {
  @site(main.from).is_landmark() or @site(main.to).is_landmark()
}

// Returns a spot's place in the network. At a crossing, that's the main that goes under.
pub fn Town.place(self, spot: Spot) -> Size { 2 * @index(spot) }

pub fn Town.hop_place(self, crossing: Spot) -> Size { @place(crossing) + 1 }

// Returns the place where one end of a main is.
pub fn Town.end_place(self, main: Main, end: Spot) -> Size {
  if @site(end) is :crossing and main.runs_east() { @hop_place(end) } else { @place(end) }
}

pub spec fn Town.has_spot(self, spot: Spot) -> Bool {
  @sites.size == @columns * @rows and 0 <= spot.column < @columns and 0 <= spot.row < @rows
}

// Water passes between two mains just where they end at the same spot, and at a crossing only if
// it goes straight on.
pub proof fn ends_join(town: Town, one: Main, one_end: Spot, other: Main, other_end: Spot) {
  require town.has_spot(one_end), town.has_spot(other_end)
  claim (town.end_place(one, one_end) == town.end_place(other, other_end))
    == (one_end == other_end
      and (town.site(one_end) is not :crossing
        or (one.from.row == one.to.row) == (other.from.row == other.to.row)))
}

spec fn Town.has_true_end(self, network: Network, main: Main, end: Spot) -> Bool {
  place = @end_place(main, end)
  if @has_spot(end) {
    network.reservoirs.has(place) == (@site(end) is :reservoir)
      and network.buildings.has(place) == (@site(end) is :building(_))
      and (network.burst == place) == (end == @burst())
  }
}

// The network's pipes are the town's mains, in the same order.
pub fn Town.network(self) -> Network {
  claim result.pipes.size == @mains.size
  claim every index, main in @mains {
    result.pipes[index].has_valve == main.has_valve
      and result.pipes[index].from == @end_place(main, main.from)
      and result.pipes[index].to == @end_place(main, main.to)
  }

  claim result.burst == @place(@burst()) and result.stuck is none
  claim every spot: Spot {
    if @has_spot(spot) {
      result.reservoirs.has(@place(spot)) == (@site(spot) is :reservoir)
        and result.buildings.has(@place(spot)) == (@site(spot) is :building(_))
    }
  }

  // A main's end is at a reservoir, a building or the burst just where the town has one.
  claim every main in @mains {
    @has_true_end(result, main, main.from) and @has_true_end(result, main, main.to)
  }

  Network {
    place_count: 2 * @sites.size,
    pipes: @mains.map(main => Pipe {
      from: @end_place(main, main.from),
      to: @end_place(main, main.to),
      has_valve: main.has_valve,
    }),
    reservoirs: @spots_with(site => site is :reservoir).map(spot => @place(spot)),
    buildings: @spots_with(site => site is :building(_)).map(spot => @place(spot)),
    burst: @place(@burst()),
  }
}

// Returns the network in which this valve, if any, is stuck open.
pub fn Town.network_with(self, stuck: Size?) -> Network { Network { ..@network(), stuck } }
