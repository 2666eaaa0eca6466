// Chains whose state is a value at each of many sites, and whose update needs no order.

import random { Rng }
import ./site_rule { SiteRule, sweep }

// Updating a site may take a call of the update for each combination of its neighbors' values.
const max_combinations = 1 << 20

pub type SiteChain<Value: Owned + Copy + Key> { values: Frozen<Set<Value>>, rule: SiteRule<Value> }
  where values.size > 0

pub type InvalidSites =
  | no_values
  | no_sites
  | unknown_neighbor(site: Int, neighbor: Int)
  | too_many_combinations(site: Int)

InvalidSites is Shown {
  fn text(self) -> Text {
    match self {
      :no_values => "a chain of sites needs at least one value"
      :no_sites => "a chain of sites needs at least one site"
      :unknown_neighbor(site, neighbor) =>
        "site {site} lists {neighbor} as a neighbor, which isn't a site"
      :too_many_combinations(site) =>
        "the neighbors of site {site} have more than {max_combinations} combinations of values"
    }
  }
}

// Makes a chain from the values that a site can take, each site's list of neighbors, and an update.
// That's given a site's number and its neighbors' values, in the order that they're listed, and
// returns the site's new value. The order of `values` doesn't matter, and nor do repeats.
pub fn SiteChain.new(
  values: [Value],
  take neighbors: List<List<Int>>,
  take update: fn(Int, List<Value>, edit Rng) -> Value,
) -> SiteChain<Value> fails InvalidSites {
  if values.is_empty() { fail :no_values }
  if neighbors.is_empty() { fail :no_sites }

  distinct = Set.of(values)
  for site, listed in neighbors {
    if listed.first_where(neighbor => not (0 <= neighbor < neighbors.size)) is some(neighbor) {
      fail :unknown_neighbor(site, neighbor)
    }

    if has_too_many_combinations(distinct.size, Set.of(listed).size) {
      fail :too_many_combinations(site)
    }
  }

  SiteChain { values: Frozen.of(distinct), rule: SiteRule { neighbors, update } }
}

// Returns a whole step as an ordinary update, to run forward or to give to a listed chain. Its
// state has to have one value for each site.
pub fn SiteChain.whole_step(self) -> fn(List<Value>, edit Rng) -> List<Value> { sweep(_, _, @rule) }

fn has_too_many_combinations(value_count: Size, neighbor_count: Size) -> Bool {
  var combinations = 1
  for _ in 0..neighbor_count {
    combinations = combinations.checked_mul(value_count) else return true
    if combinations > max_combinations { return true }
  }

  false
}
