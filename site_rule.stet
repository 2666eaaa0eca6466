// One site's update, and the whole step that's made of it.

import random { Rng }
import ./site_past { next_number, swept }
import ./steps { site_numbers }

// A user's update, and for each site, the sites whose values it's given.
internal data SiteRule<Value: Owned + Copy + Key> {
  neighbors: List<List<Int>>,
  update: fn(Int, List<Value>, edit Rng) -> Value,
}

// Returns a site's new value, for these values of its neighbors. Each call makes its own generator,
// so every combination gets the same numbers.
internal fn SiteRule.apply(self, key: u64, site: Int, given: List<Value>) -> Value {
  var numbers = site_numbers(key, site)
  @update(site, given, edit numbers)
}

// Updates every site once, from 0 upward.
internal fn sweep<Value: Owned + Copy + Key>(
  state: List<Value>,
  edit numbers: Rng,
  rule: SiteRule<Value>,
) -> List<Value> {
  claim result == swept(rule, next_number(old numbers), state, state.size)

  if state.size != rule.neighbors.size { panic("a whole step needs one value for each site") }

  key = numbers.next()
  var next = copy state
  for site, neighbors in rule.neighbors {
    invariant identical(next, swept(rule, key, state, site))

    given = neighbors.map(neighbor => next[neighbor])
    next[site] = rule.apply(key, site, given)
  }

  next
}
