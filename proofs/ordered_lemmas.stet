// Every lemma about ordered chains. They're for ordered_laws.stet.

part of ordered

internal proof fn monotone_update_keeps_promise<State: Owned + Copy + Equal>(
  chain: OrderedChain<State>,
  seed: i128,
  depth: Int,
  steps_left: Int,
) {
  require is_monotone(chain, seed)
  claim chain.keeps_promise(seed, depth, steps_left)

  stays_within(chain, seed, chain.bottom, depth, steps_left)
  stays_in_order(chain, seed, chain.bottom, chain.top, depth, steps_left)
}

internal proof fn stays_within<State: Owned + Copy + Equal>(
  chain: OrderedChain<State>,
  seed: i128,
  start: State,
  depth: Int,
  steps_left: Int,
) {
  require is_monotone(chain, seed), chain.is_within(start)
  decreases depth - steps_left
  claim chain.is_within(replayed(chain, seed, start, depth, steps_left))

  if steps_left < depth { stays_within(chain, seed, start, depth, steps_left + 1) }
}

internal proof fn stays_in_order<State: Owned + Copy + Equal>(
  chain: OrderedChain<State>,
  seed: i128,
  lower: State,
  upper: State,
  depth: Int,
  steps_left: Int,
) {
  require is_monotone(chain, seed), chain.is_within(lower), chain.is_within(upper)
  require chain.precedes(lower, upper)
  decreases depth - steps_left
  claim chain.precedes(
    replayed(chain, seed, lower, depth, steps_left),
    replayed(chain, seed, upper, depth, steps_left),
  )

  if steps_left < depth {
    stays_in_order(chain, seed, lower, upper, depth, steps_left + 1)

    // The update only has to preserve the order of states between the bottom and the top.
    stays_within(chain, seed, lower, depth, steps_left + 1)
    stays_within(chain, seed, upper, depth, steps_left + 1)
  }
}
