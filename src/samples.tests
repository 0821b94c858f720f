// Inputs that several modules' tests need.
import ./town { Town }

// Returns every set of a town's valves. The empty set comes first.
pub fn every_set(town: Town) -> List<List<Size>> {
  var sets: List<List<Size>> = [[]]
  for valve in town.network().valves() { sets += sets.map(set => set + [valve]) }
  sets
}
