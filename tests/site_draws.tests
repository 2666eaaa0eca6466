// Samples from chains of sites.

import perfectsample { ListedChain, SiteChain }
import random { Rng }
import ./model { states_below }
import ./site_model { assignments, hard_core, ring }

fn frequencies(chain: SiteChain<Int>, draws: Int) -> Map<List<Int>, Int> {
  var counts = Map<List<Int>, Int>()
  for seed in 0..draws { counts.increment(chain.draw(seed)) }

  counts
}

test "a hard-core ring of nine draws its 76 states equally often" {
  set_time_limit(120s)
  counts = frequencies(SiteChain([0, 1], ring(9), hard_core), 76_000)
  expect counts.size == 76
  for state, count in counts {
    expect 850 <= count <= 1150 and state.size == 9
    for site in 0..9 { expect state[site] + state[(site + 1) % 9] <= 1 }
  }
}

test "a hard-core ring draws what a listed chain of its whole step does" {
  chain = SiteChain([0, 1], ring(9), hard_core)
  listed = ListedChain(assignments(List.filled(9, states_below(2))), chain.whole_step())
  for seed in 0..200 { expect chain.draw(seed) == listed.draw(seed) }
}

fn free_color(_site: Int, neighbors: [Int], edit numbers: Rng) -> Int {
  loop {
    color = numbers.below(5)
    if not neighbors.has(color) { return color }
  }
}

test "a triangle draws its 60 colorings equally often" {
  set_time_limit(120s)
  counts = frequencies(SiteChain(states_below(5), ring(3), free_color), 30_000)
  expect counts.size == 60
  for state, count in counts { expect 390 <= count <= 610 and Set.of(state).size == 3 }
}

test "a triangle draws what a listed chain does, however its values are listed" {
  chain = SiteChain(states_below(5), ring(3), free_color)
  shuffled = SiteChain([3, 1, 4, 1, 0, 2, 3], ring(3), free_color)
  listed = ListedChain(assignments(List.filled(3, states_below(5))), chain.whole_step())
  for seed in 0..200 {
    expect chain.draw(seed) == listed.draw(seed) and shuffled.draw(seed) == chain.draw(seed)
  }
}

fn zero_if_equal(_site: Int, neighbors: [Int], edit _numbers: Rng) -> Int {
  if neighbors.all(value => value == neighbors[0]) { 0 } else { 7 }
}

test "a neighbor that's listed again has the same value in each place" {
  expect SiteChain([0, 1], [List.filled(each(2, 200_000), 0)], zero_if_equal).draw(1) == [0]
}
