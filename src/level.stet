// How big a town is, and how hard its puzzle.

pub table Level | columns: Size | rows: Size | loops: Size | crossings: Size | reservoirs: Size
    | buildings: Size {
  easy   | 7 | 6 | 7  | 2 | 2 | 2
  medium | 8 | 7 | 11 | 3 | 2 | 3
  hard   | 9 | 8 | 15 | 5 | 3 | 4
}

pub table Level.valves(self) -> Size {
  :easy   => 13
  :medium => 19
  :hard   => 24
}

// How many valves the answer closes.
pub table Level.answer_size(self) -> Size {
  :easy   => 3
  :medium => 4
  :hard   => 5
}
