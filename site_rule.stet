// One site's update, and the whole step that's made of it.

import random { Rng }

// A user's update, and for each site, the sites whose values it's given.
internal data SiteRule<Value: Owned + Copy + Key> {
  neighbors: List<List<Int>>,
  update: fn(Int, List<Value>, edit Rng) -> Value,
}
