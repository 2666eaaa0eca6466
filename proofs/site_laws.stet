// What's proved of a chain of sites. The lemmas are in site_lemmas.stet.

part of proved

// However much further back a chain of sites had begun, and with whichever assignment of its
// values, it would be in the state that a pass settles on, at that same time.
pub proof fn site_sample_is_exact<Value: Owned + Copy + Key>(
  chain: SiteChain<Value>,
  seed: i128,
  depth: Int,
  steps_left: Int,
  sample: List<Value>,
  start: List<Value>,
  further: Int,
) {
  require keeps_to_values(chain, seed), chain.settles_on(seed, depth, steps_left, sample)
  require chain.is_start(start), 0 <= steps_left <= depth <= further
  claim replayed(chain, seed, start, further, steps_left) == sample

  stays_possible(chain, seed, start, further, depth)
  site_update_keeps_promise(chain, seed, further, depth)
  passes_through(chain, seed, start, further, depth, steps_left)
  stays_possible(chain, seed, replayed(chain, seed, start, further, depth), depth, steps_left)
}

// A chain of sites that keeps its promise is never reported, and what `draw` returns is where every
// assignment of its values ends from far enough back.
pub fn site_draw<Value: Owned + Copy + Key>(chain: SiteChain<Value>, seed: i128) -> List<Value>? {
  claim is_outcome(chain, seed, result)
  claim if keeps_to_values(chain, seed) {
    result is some(sample) and any depth: Int {
      ends_in_sample(chain, seed, depth, sample) and every start: List<Value>, further: Int {
        if chain.is_start(start) and further >= depth {
          replayed(chain, seed, start, further, 0) == sample
        }
      }
    }
  }

  // `draw` only fails if an unlisted value is possible, and the promise rules that out.
  prove every depth: Int, steps_left: Int {
    if keeps_to_values(chain, seed) { not ends_in_breach(chain, seed, depth, steps_left) }
  } by {
    if steps_left >= 1 {
      site_update_keeps_promise(chain, seed, depth, steps_left - 1)
    }
  }

  sample = chain.draw(seed) catch _ { return none }
  prove every depth: Int, start: List<Value>, further: Int {
    if keeps_to_values(chain, seed)
        and ends_in_sample(chain, seed, depth, sample)
        and chain.is_start(start)
        and further >= depth {
      replayed(chain, seed, start, further, 0) == sample
    }
  } by {
    site_sample_is_exact(chain, seed, depth, 0, sample, start, further)
  }

  sample
}

// A chain of sites that keeps its promise is given a path, which leads by its update to the seed's
// sample. Every assignment of its values follows that path, from far enough back.
pub fn site_path<Value: Owned + Copy + Key>(
  chain: SiteChain<Value>,
  seed: i128,
  length: Size,
) -> List<List<Value>>? {
  claim if keeps_to_values(chain, seed) {
    result is some(path) and path.size == length and leads_to_sample(chain, seed, path)
  }

  claim if keeps_to_values(chain, seed) and result is some(path) {
    any depth: Int {
      every start: List<Value>, further: Int {
        if chain.is_start(start) and further >= depth { follows(chain, seed, start, further, path) }
      }
    }
  }

  prove every depth: Int, steps_left: Int {
    if keeps_to_values(chain, seed) and steps_left >= 0 {
      chain.keeps_promise(seed, depth, steps_left)
    }
  } by {
    site_update_keeps_promise(chain, seed, depth, steps_left)
  }

  prove every start: List<Value> {
    if keeps_to_values(chain, seed) and chain.is_start(start) { is_covered(chain, seed, start) }
  } by {
    prove every further: Int, depth: Int, steps_left: Int, state: List<Value> {
      if 0 <= steps_left <= depth <= further and chain.settles_on(seed, depth, steps_left, state) {
        replayed(chain, seed, start, further, steps_left) == state
      }
    } by {
      site_sample_is_exact(chain, seed, depth, steps_left, state, start, further)
    }
  }

  path = chain.draw_path(seed, length) catch _ { return none }
  proof if keeps_to_values(chain, seed) and length > 0 { path_is_exact(chain, seed, path[0], path) }

  path
}

// The same as `listed_pauses_agree`, for a chain of sites.
pub fn site_pauses_agree<Value: Owned + Copy + Key>(
  chain: SiteChain<Value>,
  seed: i128,
  actions: [Action],
) -> Bool fails BadCheckpoint {
  claim succeeds and result

  drawn = site_draw(chain, seed)
  prove every depth: Int, a: List<Value>, b: List<Value> {
    if chain.settles_on(seed, depth, 0, a) and chain.settles_on(seed, depth, 0, b) { a == b }
  } by {
    sites_settle_once(chain, seed, depth, a, b)
  }

  proof outcome_is_unique(chain, seed, drawn)
  pauses_agree(chain, seed, chain.start(seed), actions, drawn, (own, saved) => own.resume(saved))
}
