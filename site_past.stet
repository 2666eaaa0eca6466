// What the claims mean by running a chain of sites through a seed's past, and by a value being
// possible. This calls none of the code that it's used to check.

import random { Rng }
import ./site_rule { SiteRule }
import ./sites { SiteChain }

// The one number that a step draws, from which all of its sites' numbers come.
internal spec fn key_of(seed: i128, steps_ago: Int) -> u64 {
  opaque  // The generator's arithmetic would only slow the proofs that use this.

  if 1 <= steps_ago <= Int.max_value() { first_number(seed, steps_ago) } else { 0 }
}

fn first_number(seed: i128, steps_ago: Int) -> u64 {
  var of_seed = random.new(seed), of_step = random.new(steps_ago)
  next_number(random.stream(of_seed.next() ^ of_step.next(), steps_ago))
}

internal fn next_number(numbers: Rng) -> u64 {
  var rest = copy numbers
  rest.next()
}

// What the update gives for these values of a site's neighbors, or none if it doesn't return. Its
// numbers depend on the step's key and the site alone.
internal spec fn gives<Value: Owned + Copy + Key>(
  rule: SiteRule<Value>,
  key: u64,
  site: Int,
  given: [Value],
) -> Value? {
  opaque

  // A spec's numbers and lists have no limit, but `updated` is ordinary code. So it can only be
  // given a site that fits in an Int, and a list of at most 2^48 items, which is Stet's own limit.
  if not (0 <= site <= Int.max_value() and given.size <= 1 << 48) { return none }
  if not (updated(rule, key, site, given) returns _) { return none }
  some(updated(rule, key, site, given))
}

// A spec function can't call an update itself, since that edits its generator.
fn updated<Value: Owned + Copy + Key>(
  rule: SiteRule<Value>,
  key: u64,
  site: Int,
  given: List<Value>,
) -> Value {
  var of_site = random.new(site)
  var numbers = random.stream(key ^ of_site.next(), site)
  rule.update(site, given, edit numbers)
}

// The values of a site's neighbors, in the order that they're listed.
//
// A spec needs a value for every rule, so a neighbor that isn't a site counts as the site itself.
// That never happens with a chain's rule, since `SiteChain.new` refuses such a neighbor.
internal spec fn around<Value: Owned + Copy + Key>(
  rule: SiteRule<Value>,
  state: [Value],
  site: Int,
) -> [Value] {
  require 0 <= site < rule.neighbors.size, site < state.size

  rule.neighbors[site].map(
    neighbor => state[if 0 <= neighbor < state.size { neighbor } else { site }]
  )
}

// An assignment after a step has updated its first `count` sites.
internal spec fn swept<Value: Owned + Copy + Key>(
  rule: SiteRule<Value>,
  key: u64,
  state: [Value],
  count: Int,
) -> [Value] {
  decreases count
  claim result.size == state.size

  if not (1 <= count <= min(state.size, rule.neighbors.size)) { return state }
  before = swept(rule, key, state, count - 1)
  value = gives(rule, key, count - 1, around(rule, before, count - 1)) else return before
  before.with_item_at(count - 1, value)
}

// Whether a value is possible at a site, in a pass from `depth` with `steps_left` to go.
internal spec fn is_possible<Value: Owned + Copy + Key>(
  chain: SiteChain<Value>,
  seed: i128,
  depth: Int,
  steps_left: Int,
  site: Int,
  value: Value,
) -> Bool {
  decreases (depth - steps_left, site, 1)

  if steps_left >= depth or site < 0 { return chain.has_value(value) }
  any given: List<Value> {
    is_tried(chain, seed, depth, steps_left + 1, site, given)
      and gives(chain.rule, key_of(seed, steps_left + 1), site, given) == some(value)
  }
}

// Whether this is a combination of the values that are possible for a site's neighbors, when its
// turn comes in a step.
internal spec fn is_tried<Value: Owned + Copy + Key>(
  chain: SiteChain<Value>,
  seed: i128,
  depth: Int,
  steps_ago: Int,
  site: Int,
  given: [Value],
) -> Bool {
  decreases (depth - steps_ago + 1, site, 0)

  if not (steps_ago <= depth and 0 <= site < chain.rule.neighbors.size) { return false }
  neighbors = chain.rule.neighbors[site]
  given.size == neighbors.size
    and repeats_agree(neighbors, given)
    and every place, neighbor in neighbors {
      is_possible(chain, seed, depth, left_for(neighbor, site, steps_ago), neighbor, given[place])
    }
}

// How many steps a site has left, once the step at `steps_ago` has updated its first `count` sites.
internal spec fn left_for(site: Int, count: Int, steps_ago: Int) -> Int {
  if site < count { steps_ago - 1 } else { steps_ago }
}

// Whether a neighbor that's listed twice has the same value in both places.
internal spec fn repeats_agree<Value: Owned + Copy + Key>(
  neighbors: [Int],
  given: [Value],
) -> Bool {
  given.size <= neighbors.size and every place in 0..given.size {
    every earlier in 0..place {
      if neighbors[earlier] == neighbors[place] { given[earlier] == given[place] }
    }
  }
}
