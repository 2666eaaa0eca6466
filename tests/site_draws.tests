// Samples and reports from chains of sites.

import perfectsample { ListedChain, SiteChain, Step, UnlistedValue }
import random { Rng }
import ./model { states_below }
import ./site_model { assignments, hard_core, numbers_of_site, product, ring }

fn frequencies(chain: SiteChain<Int>, draws: Int) -> Map<List<Int>, Int> {
  var counts = Map<List<Int>, Int>()
  for seed in 0..draws { counts.increment(chain.draw(seed)) }

  counts
}

test "a hard-core ring of nine draws its 76 states equally often" {
  set_time_limit(120s)
  counts = frequencies(SiteChain([0, 1], ring(9), hard_core), 76_000)
  expect counts.size == 76
  for state, count in counts {
    expect 850 <= count <= 1150 and state.size == 9
    for site in 0..9 { expect state[site] + state[(site + 1) % 9] <= 1 }
  }
}

test "a hard-core ring draws what a listed chain of its whole step does" {
  chain = SiteChain([0, 1], ring(9), hard_core)
  listed = ListedChain(assignments(List.filled(9, states_below(2))), chain.whole_step())
  for seed in 0..200 { expect chain.draw(seed) == listed.draw(seed) }
}

fn free_color(_site: Int, neighbors: [Int], edit numbers: Rng) -> Int {
  loop {
    color = numbers.below(5)
    if not neighbors.has(color) { return color }
  }
}

test "a triangle draws its 60 colorings equally often" {
  set_time_limit(120s)
  counts = frequencies(SiteChain(states_below(5), ring(3), free_color), 30_000)
  expect counts.size == 60
  for state, count in counts { expect 390 <= count <= 610 and Set.of(state).size == 3 }
}

test "a triangle draws what a listed chain does, however its values are listed" {
  chain = SiteChain(states_below(5), ring(3), free_color)
  shuffled = SiteChain([3, 1, 4, 1, 0, 2, 3], ring(3), free_color)
  listed = ListedChain(assignments(List.filled(3, states_below(5))), chain.whole_step())
  for seed in 0..200 {
    expect chain.draw(seed) == listed.draw(seed) and shuffled.draw(seed) == chain.draw(seed)
  }
}

fn zero_if_equal(_site: Int, neighbors: [Int], edit _numbers: Rng) -> Int {
  if neighbors.all(value => value == neighbors[0]) { 0 } else { 7 }
}

test "a neighbor that's listed again has the same value in each place" {
  expect SiteChain([0, 1], [List.filled(each(2, 200_000), 0)], zero_if_equal).draw(1) == [0]
}

// The other combinations have given all three values by the time that this one is tried.
test "a combination that gives an unlisted value is reported" (seed: i128) {
  chain = SiteChain([0, 1, 2], [[1, 2], [], []], product)
  step = Step { seed, steps_ago: 1 }
  expected = UnlistedValue<Int> { step, site: 0, given: [2, 2], value: 4 }
  expect chain.draw(seed) fails report and report == expected

  var attempt = chain.start(seed)
  for _ in 0..2 { expect attempt.run(1) fails report and report == expected }
  expect attempt.undecided_sites() == 3
}

// Keeps its value, unless its first number is one of the triggers.
fn unlisted_at(_site: Int, neighbors: [Int], edit numbers: Rng, triggers: [u64]) -> Int {
  if triggers.has(numbers.next()) { -1 } else { neighbors[0] }
}

test "a report has the first step and site at fault, and that site's numbers" (seed: i128) {
  triggers = [(3, 0), (4, 2), (4, 1), (5, 0)].map(((steps_ago, site)) => {
    var numbers = numbers_of_site(seed, steps_ago, site)
    numbers.next()
  })

  chain = SiteChain([0, 1], [[0], [1], [2]], unlisted_at(_, _, _, triggers))
  _ = chain.draw(seed) catch report {
    var numbers = report.numbers()
    expect report.step == Step { seed, steps_ago: 4 } and report.site == 1
    expect numbers.next() == triggers[2]
    return
  }

  panic("there was no report")
}
