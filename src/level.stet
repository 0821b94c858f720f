// How big a town is, and how hard its puzzle.

pub table Level | columns: Size | rows: Size | loops: Size | crossings: Size | reservoirs: Size | buildings: Size {
  easy          | 7             | 6          | 7           | 2               | 2                | 2
  medium        | 8             | 7          | 11          | 3               | 2                | 3
  hard          | 9             | 8          | 15          | 5               | 3                | 4
}
