// Every lemma about chains of sites. The first ones are for sites.stet's own claims, along with
// terms that tie the values that a step tracks to those that are really possible. Those from
// `site_update_keeps_promise` on are for site_laws.stet.

part of sites

// Whether `possible` is right after a step has updated its first `count` sites, with no report.
spec fn SiteChain.has_updated(
  self,
  count: Int,
  possible: [Choices<Value>],
  step: Step,
  depth: Int,
) -> Bool {
  possible.size == @rule.neighbors.size
    and have_choices(possible)
    and @are_listed_below(count, step.seed, depth, step.steps_ago - 1)
    and every site, choices in possible {
      every value: Value {
        choices.has(value)
          == is_possible(self, step.seed, depth, left_for(site, count, step.steps_ago), site, value)
      }
    }
}

spec fn SiteChain.tries_just_the_possible(
  self,
  site: Int,
  possible: [Choices<Value>],
  step: Step,
  depth: Int,
) -> Bool {
  (every given: List<Value> {
    @is_combination(possible, site, given)
      == is_tried(self, step.seed, depth, step.steps_ago, site, given)
  })
    and every value: Value {
      @can_give(possible, step, site, value)
        == is_possible(self, step.seed, depth, step.steps_ago - 1, site, value)
    }
}

proof fn passes_end_alike<Value: Owned + Copy + Key>(
  chain: SiteChain<Value>,
  seed: i128,
  depth: Int,
  further: Int,
) {
  require are_unbreached(chain, seed, depth, further)
  claim end_alike(chain, seed, depth, further)

  breach_stays_seen(chain, seed, further, depth, 0)
  prove every site in 0..chain.rule.neighbors.size {
    chain.is_narrower(seed, depth, further, 0, site)
  } by {
    deeper_pass_is_narrower(chain, seed, depth, further, 0, site)
  }

  prove every a: List<Value>, b: List<Value> {
    if chain.settles_on(seed, depth, 0, a) and chain.settles_on(seed, further, 0, b) { a == b }
  } by {
    prove every site, value in b { is_possible(chain, seed, further, 0, site, value) }
  }
}

// Whether each value that's possible at a site from `further` back is possible from `depth` too.
spec fn SiteChain.is_narrower(
  self,
  seed: i128,
  depth: Int,
  further: Int,
  steps_left: Int,
  site: Int,
) -> Bool {
  every value: Value {
    if is_possible(self, seed, further, steps_left, site, value) {
      is_possible(self, seed, depth, steps_left, site, value)
    }
  }
}

proof fn deeper_pass_is_narrower<Value: Owned + Copy + Key>(
  chain: SiteChain<Value>,
  seed: i128,
  depth: Int,
  further: Int,
  steps_left: Int,
  site: Int,
) {
  require chain.keeps_promise(seed, further, depth), steps_left <= depth <= further
  require 0 <= site < chain.rule.neighbors.size
  decreases (depth - steps_left, site)
  claim chain.is_narrower(seed, depth, further, steps_left, site)

  if steps_left < depth {
    prove every neighbor in chain.rule.neighbors[site] {
      chain.is_narrower(seed, depth, further, left_for(neighbor, site, steps_left + 1), neighbor)
    } by {
      spec left = left_for(neighbor, site, steps_left + 1)
      deeper_pass_is_narrower(chain, seed, depth, further, left, neighbor)
    }
  }
}

internal proof fn site_update_keeps_promise<Value: Owned + Copy + Key>(
  chain: SiteChain<Value>,
  seed: i128,
  depth: Int,
  steps_left: Int,
) {
  require keeps_to_values(chain, seed), 0 <= steps_left, depth <= Int.max_value()
  claim chain.keeps_promise(seed, depth, steps_left)

  prove every site in 0..chain.rule.neighbors.size {
    every value: Value {
      if is_possible(chain, seed, depth, steps_left, site, value) { chain.has_value(value) }
    }
  } by {
    possible_values_are_listed(chain, seed, depth, steps_left, site)
  }
}

proof fn possible_values_are_listed<Value: Owned + Copy + Key>(
  chain: SiteChain<Value>,
  seed: i128,
  depth: Int,
  steps_left: Int,
  site: Int,
) {
  require keeps_to_values(chain, seed), 0 <= steps_left, depth <= Int.max_value()
  require 0 <= site < chain.rule.neighbors.size
  decreases (depth - steps_left, site)
  claim every value: Value {
    if is_possible(chain, seed, depth, steps_left, site, value) { chain.has_value(value) }
  }

  if steps_left < depth {
    prove every neighbor in chain.rule.neighbors[site] {
      every value: Value {
        if is_possible(
          chain,
          seed,
          depth,
          left_for(neighbor, site, steps_left + 1),
          neighbor,
          value,
        ) {
          chain.has_value(value)
        }
      }
    } by {
      possible_values_are_listed(
        chain,
        seed,
        depth,
        left_for(neighbor, site, steps_left + 1),
        neighbor,
      )
    }
  }
}

// Wherever an assignment starts, the value that each of its sites really has is a possible one.
internal proof fn stays_possible<Value: Owned + Copy + Key>(
  chain: SiteChain<Value>,
  seed: i128,
  start: List<Value>,
  depth: Int,
  steps_left: Int,
) {
  require keeps_to_values(chain, seed),
    chain.is_start(start),
    0 <= steps_left,
    depth <= Int.max_value()
  decreases depth - steps_left
  claim replayed(chain, seed, start, depth, steps_left).size == start.size
  claim every site, value in replayed(chain, seed, start, depth, steps_left) {
    is_possible(chain, seed, depth, steps_left, site, value)
  }

  if steps_left < depth {
    stays_possible(chain, seed, start, depth, steps_left + 1)
    spec state = replayed(chain, seed, start, depth, steps_left + 1)
    sweep_stays_possible(chain, seed, state, depth, steps_left + 1, state.size)
  }
}

// The same within one step, once it has updated `count` sites.
proof fn sweep_stays_possible<Value: Owned + Copy + Key>(
  chain: SiteChain<Value>,
  seed: i128,
  state: [Value],
  depth: Int,
  steps_ago: Int,
  count: Int,
) {
  require keeps_to_values(chain, seed), 1 <= steps_ago <= depth <= Int.max_value()
  require 0 <= count <= state.size, state.size == chain.rule.neighbors.size
  require every site, value in state { is_possible(chain, seed, depth, steps_ago, site, value) }
  decreases count
  claim every site, value in swept(chain.rule, key_of(seed, steps_ago), state, count) {
    is_possible(chain, seed, depth, left_for(site, count, steps_ago), site, value)
  }

  if count > 0 {
    spec site = count - 1
    sweep_stays_possible(chain, seed, state, depth, steps_ago, site)
    spec given = around(chain.rule, swept(chain.rule, key_of(seed, steps_ago), state, site), site)
    prove is_tried(chain, seed, depth, steps_ago, site, given)

    // The update is only promised to return if it's given listed values.
    prove every value in given { chain.has_value(value) } by {
      site_update_keeps_promise(chain, seed, depth, steps_ago)
      site_update_keeps_promise(chain, seed, depth, steps_ago - 1)
    }
  }
}

internal proof fn sites_settle_once<Value: Owned + Copy + Key>(
  chain: SiteChain<Value>,
  seed: i128,
  depth: Int,
  a: List<Value>,
  b: List<Value>,
) {
  require chain.settles_on(seed, depth, 0, a), chain.settles_on(seed, depth, 0, b)
  claim a == b

  prove every site, value in a { is_possible(chain, seed, depth, 0, site, value) }
}
