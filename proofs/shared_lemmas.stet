// The lemmas that hold for every kind of chain.

part of past

internal proof fn depths_double<Chain: Coupling>(chain: Chain, seed: i128, depth: Int) {
  require needs_pass(chain, seed, depth), depth <= Int.max_value()
  decreases depth
  claim depth.is_power_of_two()

  if depth > 1 { depths_double(chain, seed, depth / 2) }
}

internal proof fn breach_stays_seen<Chain: Coupling>(
  chain: Chain,
  seed: i128,
  depth: Int,
  at_breach: Int,
  steps_left: Int,
) {
  require steps_left <= at_breach < depth
  decreases at_breach - steps_left
  claim if not chain.keeps_promise(seed, depth, at_breach) {
    not has_no_breach(chain, seed, depth, steps_left)
  }

  if steps_left < at_breach {
    breach_stays_seen(chain, seed, depth, at_breach, steps_left + 1)
  }
}

// A run from further back is, from `depth` on, a run from wherever it had got to.
internal proof fn passes_through<Chain: Coupling>(
  chain: Chain,
  seed: i128,
  start: Chain.State,
  further: Int,
  depth: Int,
  steps_left: Int,
) {
  require steps_left <= depth <= further
  decreases depth - steps_left
  claim identical(
    replayed(chain, seed, start, further, steps_left),
    replayed(chain, seed, replayed(chain, seed, start, further, depth), depth, steps_left),
  )

  if steps_left < depth {
    passes_through(chain, seed, start, further, depth, steps_left + 1)
  }
}

// A chain and a seed decide how a draw ends.
internal proof fn outcome_is_unique<Chain: Coupling>(
  chain: Chain,
  seed: i128,
  outcome: Chain.State?,
) {
  require is_outcome(chain, seed, outcome)
  require every depth: Int, a: Chain.State, b: Chain.State {
    if chain.settles_on(seed, depth, 0, a) and chain.settles_on(seed, depth, 0, b) { a == b }
  }

  claim can_only_end_in(chain, seed, outcome)

  prove every earlier: Int, later: Int {
    if needs_pass(chain, seed, earlier) and needs_pass(chain, seed, later) and earlier < later {
      settles_nothing(chain, seed, earlier)
    }
  } by {
    earlier_pass_settled_nothing(chain, seed, earlier, later)
  }

  prove every depth: Int, steps_left: Int {
    if ends_in_breach(chain, seed, depth, steps_left) { not has_no_breach(chain, seed, depth, 0) }
  } by {
    // So a pass that ends in a breach can't also give a sample, or lead to a later pass.
    breach_stays_seen(chain, seed, depth, steps_left - 1, 0)
  }
}

proof fn earlier_pass_settled_nothing<Chain: Coupling>(
  chain: Chain,
  seed: i128,
  earlier: Int,
  later: Int,
) {
  require needs_pass(chain, seed, earlier), needs_pass(chain, seed, later), earlier < later
  decreases later
  claim 2 * earlier <= later and settles_nothing(chain, seed, earlier)

  if earlier > 1 {
    earlier_pass_settled_nothing(chain, seed, earlier / 2, later / 2)
  }

  if earlier < later / 2 {
    earlier_pass_settled_nothing(chain, seed, earlier, later / 2)
  }
}

// Whether this start, from as far back or further, is in each state that any pass settles on.
internal spec fn is_covered<Chain: Coupling>(chain: Chain, seed: i128, start: Chain.State) -> Bool {
  opaque

  every further: Int, depth: Int, steps_left: Int, state: Chain.State {
    if 0 <= steps_left <= depth <= further and chain.settles_on(seed, depth, steps_left, state) {
      replayed(chain, seed, start, further, steps_left) == state
    }
  }
}

// Every covered start follows the path, and one is enough to show that each of its states leads to
// the next. That the last is the sample is part of `ends_in_path`.
internal proof fn path_is_exact<Chain: Coupling>(
  chain: Chain,
  seed: i128,
  covered: Chain.State,
  path: [Chain.State],
) {
  require ends_in_path(chain, seed, path), is_covered(chain, seed, covered)
  claim leads_to_sample(chain, seed, path)
  claim any depth: Int {
    every start: Chain.State, further: Int {
      if is_covered(chain, seed, start) and further >= depth {
        follows(chain, seed, start, further, path)
      }
    }
  }

  prove every depth: Int, start: Chain.State, further: Int {
    if settles_on_path(chain, seed, depth, path)
        and is_covered(chain, seed, start)
        and further >= depth {
      follows(chain, seed, start, further, path)
    }
  }
}
