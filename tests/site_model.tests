// A slow, plain version of a chain of sites, and chains to try it on. It calls nothing of the
// package's.

import random { Rng }

pub fn hard_core(_site: Int, neighbors: [Int], edit numbers: Rng) -> Int {
  if numbers.below(2) == 1 and neighbors.all(value => value == 0) { 1 } else { 0 }
}

pub fn ring(size: Size) -> List<List<Int>> {
  List.filled_by(size, site => [(site + size - 1) % size, (site + 1) % size])
}
