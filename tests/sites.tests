// Making a chain of sites, and taking its whole step.

import perfectsample { InvalidSites, SiteChain }
import ./model { states_below }
import ./site_model { hard_core, ring }

test "a chain needs values and sites" {
  expect SiteChain<Int>([], ring(3), hard_core) fails :no_values
  expect SiteChain([0, 1], [], hard_core) fails :no_sites
  expect SiteChain<Int>([], [], hard_core) fails :no_values
}

test "a neighbor has to be a site" {
  neighbor = each(3, -1, Int.max_value(), Int.min_value())
  expect SiteChain([0, 1], [[1], [2, neighbor], [9]], hard_core) fails :unknown_neighbor(1, named)
    and named == neighbor
}

// Of 65 sites, only site 3 has neighbors.
fn hub(neighbors: [Int]) -> List<List<Int>> {
  List.filled_by(65, site => if site == 3 { copy neighbors } else { [] })
}

test "a site's different neighbors may have 2^20 combinations of values, and no more" {
  two_values: List<List<Int>> = [[0, 1], [1, 0, 1]]
  values = each(two_values)
  expect SiteChain(values, hub(states_below(20)), hard_core) succeeds
  expect SiteChain(values, hub(states_below(20) + states_below(20)), hard_core) succeeds
  for count in [21, 63, 64, 65] {
    expect SiteChain(values, hub(states_below(count)), hard_core) fails :too_many_combinations(3)
  }
}

test "the limit is on combinations, and not on values or neighbors" {
  expect SiteChain([5, 5, 5], hub(states_below(65)), hard_core) succeeds
  expect SiteChain(states_below(1024), hub([0, 1]), hard_core) succeeds
  expect SiteChain(states_below(1025), hub([0, 1]), hard_core) fails :too_many_combinations(3)
  expect SiteChain(states_below(1025), hub([3, 3]), hard_core) succeeds
}

test "a refusal names the site at fault" {
  expect "{InvalidSites.unknown_neighbor(1, 3)}"
    == "site 1 lists 3 as a neighbor, which isn't a site"
  expect "{InvalidSites.too_many_combinations(3)}"
    == "the neighbors of site 3 have more than 1048576 combinations of values"
}
