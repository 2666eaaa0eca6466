// Lemmas for the laws in proved.stet.

part of proved

// A chain and a seed decide how a draw ends.
proof fn outcome_is_unique<Chain: Coupling>(chain: Chain, seed: i128, outcome: Chain.State?) {
  require is_outcome(chain, seed, outcome)
  require every depth: Int, a: Chain.State, b: Chain.State {
    if chain.settles_on(seed, depth, 0, a) and chain.settles_on(seed, depth, 0, b) { a == b }
  }

  claim can_only_end_in(chain, seed, outcome)

  prove every earlier: Int, later: Int {
    if needs_pass(chain, seed, earlier) and needs_pass(chain, seed, later) and earlier < later {
      settles_nothing(chain, seed, earlier)
    }
  } by {
    earlier_pass_settled_nothing(chain, seed, earlier, later)
  }

  prove every depth: Int, steps_left: Int {
    if ends_in_breach(chain, seed, depth, steps_left) { not has_no_breach(chain, seed, depth, 0) }
  } by {
    breach_stays_seen(chain, seed, depth, steps_left - 1, 0)
  }
}

proof fn earlier_pass_settled_nothing<Chain: Coupling>(
  chain: Chain,
  seed: i128,
  earlier: Int,
  later: Int,
) {
  require needs_pass(chain, seed, earlier), needs_pass(chain, seed, later), earlier < later
  decreases later
  claim 2 * earlier <= later and settles_nothing(chain, seed, earlier)

  if earlier > 1 {
    earlier_pass_settled_nothing(chain, seed, earlier / 2, later / 2)
  }

  if earlier < later / 2 {
    earlier_pass_settled_nothing(chain, seed, earlier, later / 2)
  }
}

proof fn complete_list_keeps_promise<State: Owned + Copy + Key>(
  chain: ListedChain<State>,
  seed: i128,
  depth: Int,
  steps_left: Int,
) {
  require is_complete(chain, seed)
  claim chain.keeps_promise(seed, depth, steps_left)

  prove every start: State {
    if chain.is_start(start) {
      chain.is_start(replayed(chain, seed, start, depth, steps_left))
    }
  } by {
    stays_listed(chain, seed, start, depth, steps_left)
  }
}

proof fn monotone_update_keeps_promise<State: Owned + Copy + Equal>(
  chain: OrderedChain<State>,
  seed: i128,
  depth: Int,
  steps_left: Int,
) {
  require is_monotone(chain, seed)
  claim chain.keeps_promise(seed, depth, steps_left)

  stays_within(chain, seed, chain.bottom, depth, steps_left)
  stays_in_order(chain, seed, chain.bottom, chain.top, depth, steps_left)
}

proof fn stays_listed<State: Owned + Copy + Key>(
  chain: ListedChain<State>,
  seed: i128,
  start: State,
  depth: Int,
  steps_left: Int,
) {
  require is_complete(chain, seed), chain.is_start(start)
  decreases depth - steps_left
  claim chain.is_start(replayed(chain, seed, start, depth, steps_left))

  if steps_left < depth { stays_listed(chain, seed, start, depth, steps_left + 1) }
}

proof fn stays_within<State: Owned + Copy + Equal>(
  chain: OrderedChain<State>,
  seed: i128,
  start: State,
  depth: Int,
  steps_left: Int,
) {
  require is_monotone(chain, seed), chain.is_within(start)
  decreases depth - steps_left
  claim chain.is_within(replayed(chain, seed, start, depth, steps_left))

  if steps_left < depth { stays_within(chain, seed, start, depth, steps_left + 1) }
}

proof fn stays_in_order<State: Owned + Copy + Equal>(
  chain: OrderedChain<State>,
  seed: i128,
  lower: State,
  upper: State,
  depth: Int,
  steps_left: Int,
) {
  require is_monotone(chain, seed), chain.is_within(lower), chain.is_within(upper)
  require chain.precedes(lower, upper)
  decreases depth - steps_left
  claim chain.precedes(
    replayed(chain, seed, lower, depth, steps_left),
    replayed(chain, seed, upper, depth, steps_left),
  )

  if steps_left < depth {
    stays_in_order(chain, seed, lower, upper, depth, steps_left + 1)

    // The update only has to preserve the order of states between the bottom and the top.
    stays_within(chain, seed, lower, depth, steps_left + 1)
    stays_within(chain, seed, upper, depth, steps_left + 1)
  }
}

proof fn site_update_keeps_promise<Value: Owned + Copy + Key>(
  chain: SiteChain<Value>,
  seed: i128,
  depth: Int,
  steps_left: Int,
) {
  require keeps_to_values(chain, seed), 0 <= steps_left, depth <= Int.max_value()
  claim chain.keeps_promise(seed, depth, steps_left)

  prove every site in 0..chain.rule.neighbors.size {
    every value: Value {
      if is_possible(chain, seed, depth, steps_left, site, value) { chain.has_value(value) }
    }
  } by {
    possible_values_are_listed(chain, seed, depth, steps_left, site)
  }
}

proof fn possible_values_are_listed<Value: Owned + Copy + Key>(
  chain: SiteChain<Value>,
  seed: i128,
  depth: Int,
  steps_left: Int,
  site: Int,
) {
  require keeps_to_values(chain, seed), 0 <= steps_left, depth <= Int.max_value()
  require 0 <= site < chain.rule.neighbors.size
  decreases (depth - steps_left, site)
  claim every value: Value {
    if is_possible(chain, seed, depth, steps_left, site, value) { chain.has_value(value) }
  }

  if steps_left < depth {
    prove every neighbor in chain.rule.neighbors[site] {
      every value: Value {
        if is_possible(
          chain,
          seed,
          depth,
          left_for(neighbor, site, steps_left + 1),
          neighbor,
          value,
        ) {
          chain.has_value(value)
        }
      }
    } by {
      possible_values_are_listed(
        chain,
        seed,
        depth,
        left_for(neighbor, site, steps_left + 1),
        neighbor,
      )
    }
  }
}

// Wherever an assignment starts, the value that each of its sites really has is a possible one.
proof fn stays_possible<Value: Owned + Copy + Key>(
  chain: SiteChain<Value>,
  seed: i128,
  start: List<Value>,
  depth: Int,
  steps_left: Int,
) {
  require keeps_to_values(chain, seed),
    chain.is_start(start),
    0 <= steps_left,
    depth <= Int.max_value()
  decreases depth - steps_left
  claim replayed(chain, seed, start, depth, steps_left).size == start.size
  claim every site, value in replayed(chain, seed, start, depth, steps_left) {
    is_possible(chain, seed, depth, steps_left, site, value)
  }

  if steps_left < depth {
    stays_possible(chain, seed, start, depth, steps_left + 1)
    spec state = replayed(chain, seed, start, depth, steps_left + 1)
    sweep_stays_possible(chain, seed, state, depth, steps_left + 1, state.size)
  }
}

// The same within one step, once it has updated `count` sites.
proof fn sweep_stays_possible<Value: Owned + Copy + Key>(
  chain: SiteChain<Value>,
  seed: i128,
  state: [Value],
  depth: Int,
  steps_ago: Int,
  count: Int,
) {
  require keeps_to_values(chain, seed), 1 <= steps_ago <= depth <= Int.max_value()
  require 0 <= count <= state.size, state.size == chain.rule.neighbors.size
  require every site, value in state { is_possible(chain, seed, depth, steps_ago, site, value) }
  decreases count
  claim every site, value in swept(chain.rule, key_of(seed, steps_ago), state, count) {
    is_possible(chain, seed, depth, left_for(site, count, steps_ago), site, value)
  }

  if count > 0 {
    spec site = count - 1
    sweep_stays_possible(chain, seed, state, depth, steps_ago, site)
    spec given = around(chain.rule, swept(chain.rule, key_of(seed, steps_ago), state, site), site)
    prove is_tried(chain, seed, depth, steps_ago, site, given)
  }
}

proof fn sites_settle_once<Value: Owned + Copy + Key>(
  chain: SiteChain<Value>,
  seed: i128,
  depth: Int,
  a: List<Value>,
  b: List<Value>,
) {
  require chain.settles_on(seed, depth, 0, a), chain.settles_on(seed, depth, 0, b)
  claim a == b

  prove every site, value in a { is_possible(chain, seed, depth, 0, site, value) }
}

// Whether this start, from as far back or further, is in each state that any pass settles on.
spec fn is_covered<Chain: Coupling>(chain: Chain, seed: i128, start: Chain.State) -> Bool {
  opaque

  every further: Int, depth: Int, steps_left: Int, state: Chain.State {
    if 0 <= steps_left <= depth <= further and chain.settles_on(seed, depth, steps_left, state) {
      replayed(chain, seed, start, further, steps_left) == state
    }
  }
}

proof fn listed_start_is_covered<State: Owned + Copy + Key>(
  chain: ListedChain<State>,
  seed: i128,
  start: State,
) {
  require is_complete(chain, seed), chain.is_start(start)
  claim is_covered(chain, seed, start)

  prove every further: Int, depth: Int, steps_left: Int, state: State {
    if 0 <= steps_left <= depth <= further and chain.settles_on(seed, depth, steps_left, state) {
      replayed(chain, seed, start, further, steps_left) == state
    }
  } by {
    listed_sample_is_exact(chain, seed, depth, steps_left, state, start, further)
  }
}

proof fn ordered_start_is_covered<State: Owned + Copy + Equal>(
  chain: OrderedChain<State>,
  seed: i128,
  start: State,
) {
  require is_monotone(chain, seed), chain.is_within(start)
  claim is_covered(chain, seed, start)

  prove every further: Int, depth: Int, steps_left: Int, state: State {
    if 0 <= steps_left <= depth <= further and chain.settles_on(seed, depth, steps_left, state) {
      replayed(chain, seed, start, further, steps_left) == state
    }
  } by {
    ordered_sample_is_exact(chain, seed, depth, steps_left, state, start, further)
  }
}

proof fn site_start_is_covered<Value: Owned + Copy + Key>(
  chain: SiteChain<Value>,
  seed: i128,
  start: List<Value>,
) {
  require keeps_to_values(chain, seed), chain.is_start(start)
  claim is_covered(chain, seed, start)

  prove every further: Int, depth: Int, steps_left: Int, state: List<Value> {
    if 0 <= steps_left <= depth <= further and chain.settles_on(seed, depth, steps_left, state) {
      replayed(chain, seed, start, further, steps_left) == state
    }
  } by {
    site_sample_is_exact(chain, seed, depth, steps_left, state, start, further)
  }
}

// One covered start is enough to link a path's states to each other, and to the sample, which may
// come from another pass.
proof fn path_is_exact<Chain: Coupling>(
  chain: Chain,
  seed: i128,
  covered: Chain.State,
  path: [Chain.State],
) {
  require ends_in_path(chain, seed, path), is_covered(chain, seed, covered)
  claim leads_to_sample(chain, seed, path)
  claim any depth: Int {
    every start: Chain.State, further: Int {
      if is_covered(chain, seed, start) and further >= depth {
        follows(chain, seed, start, further, path)
      }
    }
  }

  prove every depth: Int, start: Chain.State, further: Int {
    if settles_on_path(chain, seed, depth, path)
        and is_covered(chain, seed, start)
        and further >= depth {
      follows(chain, seed, start, further, path)
    }
  }

  prove every depth: Int, sample: Chain.State, further: Int {
    if ends_in_sample(chain, seed, depth, sample)
        and settles_on_path(chain, seed, further, path)
        and further >= depth {
      leads_to_sample(chain, seed, path)
    }
  } by {
    followed_path_leads_to_sample(chain, seed, covered, further, path)
  }
}

proof fn followed_path_leads_to_sample<Chain: Coupling>(
  chain: Chain,
  seed: i128,
  start: Chain.State,
  depth: Int,
  path: [Chain.State],
) {
  require follows(chain, seed, start, depth, path), path.size <= depth
  require is_outcome(chain, seed, some(replayed(chain, seed, start, depth, 0)))
  claim leads_to_sample(chain, seed, path)
}
