// A slow, plain version of a chain of sites, and chains to try it on. It calls nothing of the
// package's.

import random { Rng }
import ./model { numbers_at }

pub type SiteUpdate = fn(Int, List<Int>, edit Rng) -> Int

// A site's numbers, as NOTES.md gives them.
pub fn numbers_of_site(seed: i128, steps_ago: Int, site: Int) -> Rng {
  var of_step = numbers_at(seed, steps_ago), of_site = random.new(site)
  random.stream(of_step.next() ^ of_site.next(), site)
}

pub data PlainChain { values: List<Int>, neighbors: List<List<Int>>, update: SiteUpdate }

pub fn PlainChain.new_value(self, state: [Int], seed: i128, steps_ago: Int, site: Int) -> Int {
  var numbers = numbers_of_site(seed, steps_ago, site)
  @update(site, @neighbors[site].map(neighbor => state[neighbor]), edit numbers)
}

pub fn PlainChain.next_state(self, seed: i128, state: [Int], steps_ago: Int) -> List<Int> {
  var next = copy state
  for site in 0..next.size { next[site] = @new_value(next, seed, steps_ago, site) }
  next
}

// Runs one assignment from `depth` steps ago to the present.
pub fn PlainChain.present_state(self, seed: i128, start: [Int], depth: Int) -> List<Int> {
  var state = copy start
  for steps_ago in reverse 1..depth + 1 { state = @next_state(seed, state, steps_ago) }

  state
}

// Every way to take one of its possible values for each site.
pub fn assignments(possible: [List<Int>]) -> List<List<Int>> {
  var states: List<List<Int>> = [[]]
  for values in possible {
    states = states.flat_map(state => values.map(value => state + [value]))
  }

  states
}

// Updates a site's possible values, by trying every assignment of the whole chain.
pub fn PlainChain.narrow(
  self,
  edit possible: List<List<Int>>,
  seed: i128,
  steps_ago: Int,
  site: Int,
) {
  values = assignments(possible).map(state => @new_value(state, seed, steps_ago, site))
  possible[site] = Set.of(values).keys()
}

// A generated chain has three values and up to four sites, each of which lists any of them.
pub type Digit = Int where 0 <= it < 12
pub type Links = List<Digit> where it.size <= 5
pub type Graph = List<Links> where 1 <= it.size <= 4

// Its update gives the unlisted value 7 for about `faults` in 100 of the combinations that it
// reads.
pub fn generated(graph: Graph, faults: Int = 0) -> PlainChain {
  neighbors = graph.map(links => links.map(link => link % graph.size))
  PlainChain { values: [0, 1, 2], neighbors, update: by_hash(_, _, _, faults) }
}

// Sometimes it ignores its neighbors, so that any graph ends in a sample. Otherwise its result, and
// how many numbers it draws, depend on each of their values and on their order.
fn by_hash(site: Int, neighbors: List<Int>, edit numbers: Rng, faults: Int) -> Int {
  if numbers.below(3) == 0 { return numbers.below(3) }

  var hash = random.stream(numbers.next(), site)
  for value in neighbors {
    hash = random.stream(hash.next(), if value == 2 { 2 + numbers.below(9) } else { value })
  }

  if hash.below(100) < faults { 7 } else { hash.below(5) % 3 }
}

pub fn hard_core(_site: Int, neighbors: [Int], edit numbers: Rng) -> Int {
  if numbers.below(2) == 1 and neighbors.all(value => value == 0) { 1 } else { 0 }
}

pub fn product(site: Int, neighbors: [Int], edit _numbers: Rng) -> Int {
  if site == 0 { neighbors[0] * neighbors[1] } else { 0 }
}

pub fn seven_at_site_two(site: Int, _neighbors: [Int], edit _numbers: Rng) -> Int {
  if site == 2 { 7 } else { 0 }
}

pub fn ring(size: Size) -> List<List<Int>> {
  List.filled_by(size, site => [(site + size - 1) % size, (site + 1) % size])
}
