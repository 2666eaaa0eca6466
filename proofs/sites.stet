// Terms that tie the values that a step tracks to those that are really possible, and lemmas that
// compare two passes.

part of sites

// Whether `possible` is right after a step has updated its first `count` sites, with no report.
spec fn SiteChain.has_updated(
  self,
  count: Int,
  possible: [Choices<Value>],
  step: Step,
  depth: Int,
) -> Bool {
  possible.size == @rule.neighbors.size
    and have_choices(possible)
    and @are_listed_below(count, step.seed, depth, step.steps_ago - 1)
    and every site, choices in possible {
      every value: Value {
        choices.has(value)
          == is_possible(self, step.seed, depth, left_for(site, count, step.steps_ago), site, value)
      }
    }
}

spec fn SiteChain.tries_just_the_possible(
  self,
  site: Int,
  possible: [Choices<Value>],
  step: Step,
  depth: Int,
) -> Bool {
  (every given: List<Value> {
    @is_combination(possible, site, given)
      == is_tried(self, step.seed, depth, step.steps_ago, site, given)
  })
    and every value: Value {
      @can_give(possible, step, site, value)
        == is_possible(self, step.seed, depth, step.steps_ago - 1, site, value)
    }
}

proof fn passes_end_alike<Value: Owned + Copy + Key>(
  chain: SiteChain<Value>,
  seed: i128,
  depth: Int,
  further: Int,
) {
  require are_unbreached(chain, seed, depth, further)
  claim end_alike(chain, seed, depth, further)

  breach_stays_seen(chain, seed, further, depth, 0)
  prove every site in 0..chain.rule.neighbors.size {
    chain.is_narrower(seed, depth, further, 0, site)
  } by {
    deeper_pass_is_narrower(chain, seed, depth, further, 0, site)
  }

  prove every a: List<Value>, b: List<Value> {
    if chain.settles_on(seed, depth, 0, a) and chain.settles_on(seed, further, 0, b) { a == b }
  } by {
    prove every site, value in b { is_possible(chain, seed, further, 0, site, value) }
  }
}

// Whether each value that's possible at a site from `further` back is possible from `depth` too.
spec fn SiteChain.is_narrower(
  self,
  seed: i128,
  depth: Int,
  further: Int,
  steps_left: Int,
  site: Int,
) -> Bool {
  every value: Value {
    if is_possible(self, seed, further, steps_left, site, value) {
      is_possible(self, seed, depth, steps_left, site, value)
    }
  }
}

proof fn deeper_pass_is_narrower<Value: Owned + Copy + Key>(
  chain: SiteChain<Value>,
  seed: i128,
  depth: Int,
  further: Int,
  steps_left: Int,
  site: Int,
) {
  require chain.keeps_promise(seed, further, depth), steps_left <= depth <= further
  require 0 <= site < chain.rule.neighbors.size
  decreases (depth - steps_left, site)
  claim chain.is_narrower(seed, depth, further, steps_left, site)

  if steps_left < depth {
    prove every neighbor in chain.rule.neighbors[site] {
      chain.is_narrower(seed, depth, further, left_for(neighbor, site, steps_left + 1), neighbor)
    } by {
      spec left = left_for(neighbor, site, steps_left + 1)
      deeper_pass_is_narrower(chain, seed, depth, further, left, neighbor)
    }
  }
}
