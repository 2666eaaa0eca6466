// What's proved of an ordered chain. The lemmas are in ordered_lemmas.stet.

part of proved

// However much further back an ordered chain had begun, and wherever between its bounds, it would
// be in the state that a pass agrees on, though only the bottom and the top were tracked.
pub proof fn ordered_sample_is_exact<State: Owned + Copy + Equal>(
  chain: OrderedChain<State>,
  seed: i128,
  depth: Int,
  steps_left: Int,
  sample: State,
  start: State,
  further: Int,
) {
  require is_monotone(chain, seed), all_are_in(chain, seed, depth, steps_left, sample)
  require chain.is_within(start), 0 <= steps_left <= depth <= further
  claim replayed(chain, seed, start, further, steps_left) == sample

  stays_within(chain, seed, start, further, depth)
  passes_through(chain, seed, start, further, depth, steps_left)
  spec between = replayed(chain, seed, start, further, depth)
  stays_in_order(chain, seed, chain.bottom, between, depth, steps_left)
  stays_in_order(chain, seed, between, chain.top, depth, steps_left)
}

// An ordered chain that keeps its promise is never reported, and what `draw` returns is where every
// state between its bounds ends from far enough back.
pub fn ordered_draw<State: Owned + Copy + Equal>(chain: OrderedChain<State>, seed: i128) -> State? {
  claim is_outcome(chain, seed, result)
  claim if is_monotone(chain, seed) {
    result is some(sample) and any depth: Int {
      every start: State, further: Int {
        if chain.is_within(start) and further >= depth {
          replayed(chain, seed, start, further, 0) == sample
        }
      }
    }
  }

  prove every depth: Int, steps_left: Int {
    if is_monotone(chain, seed) { not ends_in_breach(chain, seed, depth, steps_left) }
  } by {
    monotone_update_keeps_promise(chain, seed, depth, steps_left - 1)
  }

  sample = chain.draw(seed) catch _ { return none }
  prove every depth: Int, start: State, further: Int {
    if is_monotone(chain, seed)
        and ends_in_sample(chain, seed, depth, sample)
        and chain.is_within(start)
        and further >= depth {
      replayed(chain, seed, start, further, 0) == sample
    }
  } by {
    ordered_sample_is_exact(chain, seed, depth, 0, sample, start, further)
  }

  sample
}

// An ordered chain that keeps its promise is given a path, which leads by its update to the seed's
// sample. Every state between its bounds follows that path, from far enough back.
pub fn ordered_path<State: Owned + Copy + Equal>(
  chain: OrderedChain<State>,
  seed: i128,
  length: Size,
) -> List<State>? {
  claim if is_monotone(chain, seed) {
    result is some(path) and path.size == length and leads_to_sample(chain, seed, path)
  }

  claim if is_monotone(chain, seed) and result is some(path) {
    any depth: Int {
      every start: State, further: Int {
        if chain.is_within(start) and further >= depth {
          follows(chain, seed, start, further, path)
        }
      }
    }
  }

  prove every depth: Int, steps_left: Int {
    if is_monotone(chain, seed) and steps_left >= 0 { chain.keeps_promise(seed, depth, steps_left) }
  } by {
    monotone_update_keeps_promise(chain, seed, depth, steps_left)
  }

  prove every start: State {
    if is_monotone(chain, seed) and chain.is_within(start) { is_covered(chain, seed, start) }
  } by {
    prove every further: Int, depth: Int, steps_left: Int, state: State {
      if 0 <= steps_left <= depth <= further and chain.settles_on(seed, depth, steps_left, state) {
        replayed(chain, seed, start, further, steps_left) == state
      }
    } by {
      ordered_sample_is_exact(chain, seed, depth, steps_left, state, start, further)
    }
  }

  path = chain.draw_path(seed, length) catch _ { return none }
  proof if is_monotone(chain, seed) and length > 0 { path_is_exact(chain, seed, chain.top, path) }

  path
}

// The same as `listed_pauses_agree`, for an ordered chain.
pub fn ordered_pauses_agree<State: Owned + Copy + Equal>(
  chain: OrderedChain<State>,
  seed: i128,
  actions: [Action],
) -> Bool fails BadCheckpoint {
  claim succeeds and result

  drawn = ordered_draw(chain, seed)
  prove chain.is_start(chain.top)
  proof outcome_is_unique(chain, seed, drawn)
  pauses_agree(chain, seed, chain.start(seed), actions, drawn, (own, saved) => own.resume(saved))
}

// `each_at_most` is a partial order, so a lattice that's squeezed between two equal ones is that
// one.
pub proof fn lattices_are_ordered<T: Owned + Ordered>(a: List<T>, b: List<T>, c: List<T>) {
  claim each_at_most(a, a)
  claim if each_at_most(a, b) and each_at_most(b, a) { a == b }
  claim if each_at_most(a, b) and each_at_most(b, c) { each_at_most(a, c) }
}
