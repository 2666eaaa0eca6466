// Making a chain of sites, and taking its whole step.

import perfectsample { InvalidSites, SiteChain, Step }
import random { Rng }
import ./helpers { panic_of }
import ./model { states_below }
import ./site_model { Graph, generated, hard_core, ring, seven_at_site_two }

test "a chain needs values and sites" {
  expect SiteChain<Int>([], ring(3), hard_core) fails :no_values
  expect SiteChain([0, 1], [], hard_core) fails :no_sites
  expect SiteChain<Int>([], [], hard_core) fails :no_values
}

test "a neighbor has to be a site" {
  neighbor = each(3, -1, Int.max_value(), Int.min_value())
  expect SiteChain([0, 1], [[1], [2, neighbor], [9]], hard_core) fails :unknown_neighbor(1, named)
    and named == neighbor
}

// Of 65 sites, only site 3 has neighbors.
fn hub(neighbors: [Int]) -> List<List<Int>> {
  List.filled_by(65, site => if site == 3 { copy neighbors } else { [] })
}

test "a site's different neighbors may have 2^20 combinations of values, and no more" {
  two_values: List<List<Int>> = [[0, 1], [1, 0, 1]]
  values = each(two_values)
  expect SiteChain(values, hub(states_below(20)), hard_core) succeeds
  expect SiteChain(values, hub(states_below(20) + states_below(20)), hard_core) succeeds
  for count in [21, 63, 64, 65] {
    expect SiteChain(values, hub(states_below(count)), hard_core) fails :too_many_combinations(3)
  }
}

test "the limit is on combinations, and not on values or neighbors" {
  expect SiteChain([5, 5, 5], hub(states_below(65)), hard_core) succeeds
  expect SiteChain(states_below(1024), hub([0, 1]), hard_core) succeeds
  expect SiteChain(states_below(1025), hub([0, 1]), hard_core) fails :too_many_combinations(3)
  expect SiteChain(states_below(1025), hub([3, 3]), hard_core) succeeds
}

test "the lowest site at fault is refused, and for an unknown neighbor before its combinations" {
  var neighbors = List.filled(21, List<Int>())
  (neighbors[1], neighbors[2]) = (states_below(21), [99])
  expect SiteChain([0, 1], neighbors, hard_core) fails :too_many_combinations(1)

  neighbors[1].push(99)
  expect SiteChain([0, 1], neighbors, hard_core) fails :unknown_neighbor(1, 99)
}

test "a refusal names the site at fault" {
  expect "{InvalidSites.unknown_neighbor(1, 3)}"
    == "site 1 lists 3 as a neighbor, which isn't a site"
  expect "{InvalidSites.too_many_combinations(3)}"
    == "the neighbors of site 3 have more than 1048576 combinations of values"
}

fn as_digits(site: Int, neighbors: [Int], edit _numbers: Rng) -> Int {
  var number = site
  for value in neighbors { number = number * 10 + value }
  number
}

test "a site is given its neighbors in their order, with the new values of those before it" {
  step = SiteChain([7, 8, 9], [[2, 0, 1, 2], [], [1, 2]], as_digits).whole_step()
  var numbers = random.new(1)
  expect step([7, 8, 9], edit numbers) == [9789, 1, 219]
}

test "a whole step agrees with the plain version" (graph: Graph, seed: i128) {
  plain = generated(graph)
  step = SiteChain(plain.values, plain.neighbors, plain.update).whole_step()
  start = List.filled_by(graph.size, site => site % 3)
  var state = copy start
  for steps_ago in reverse 1..4 {
    var numbers = Step { seed, steps_ago }.numbers()
    state = step(state, edit numbers)
  }

  expect state == plain.present_state(seed, start, 3)
}

test "a whole step passes on an unlisted value, and needs one value for each site" {
  step = SiteChain([0, 1], [[], [], []], seven_at_site_two).whole_step()
  var numbers = random.new(1)
  expect step([1, 1, 1], edit numbers) == [0, 0, 7]

  message = panic_of(() => {
    var same_numbers = random.new(1)
    _ = step([1, 1], edit same_numbers)
  })

  expect message == "a whole step needs one value for each site"
}
