// What's proved of a listed chain. The lemmas are in listed_lemmas.stet.

part of proved

// However much further back a listed chain had begun, and in whichever state, it would be in the
// state that a pass agrees on, at that same time. For a draw's sample, that's the present.
pub proof fn listed_sample_is_exact<State: Owned + Copy + Key>(
  chain: ListedChain<State>,
  seed: i128,
  depth: Int,
  steps_left: Int,
  sample: State,
  start: State,
  further: Int,
) {
  require is_complete(chain, seed), all_are_in(chain, seed, depth, steps_left, sample)
  require chain.is_start(start), 0 <= steps_left <= depth <= further
  claim replayed(chain, seed, start, further, steps_left) == sample

  stays_listed(chain, seed, start, further, depth)
  passes_through(chain, seed, start, further, depth, steps_left)
}

// A listed chain that keeps its promise is never reported, and what `draw` returns is where every
// start ends from far enough back.
pub fn listed_draw<State: Owned + Copy + Key>(chain: ListedChain<State>, seed: i128) -> State? {
  claim is_outcome(chain, seed, result)
  claim if is_complete(chain, seed) {
    result is some(sample) and any depth: Int {
      every start: State, further: Int {
        if chain.is_start(start) and further >= depth {
          replayed(chain, seed, start, further, 0) == sample
        }
      }
    }
  }

  // `draw` only fails at a real breach, and no pass of a complete list has one.
  prove every depth: Int, steps_left: Int {
    if is_complete(chain, seed) { not ends_in_breach(chain, seed, depth, steps_left) }
  } by {
    // A breach would show in the states after its step.
    complete_list_keeps_promise(chain, seed, depth, steps_left - 1)
  }

  sample = chain.draw(seed) catch _ { return none }
  prove every depth: Int, start: State, further: Int {
    if is_complete(chain, seed)
        and ends_in_sample(chain, seed, depth, sample)
        and chain.is_start(start)
        and further >= depth {
      replayed(chain, seed, start, further, 0) == sample
    }
  } by {
    listed_sample_is_exact(chain, seed, depth, 0, sample, start, further)
  }

  sample
}

// A listed chain that keeps its promise is given a path, which leads by its update to the seed's
// sample. Every start follows that path, from far enough back.
pub fn listed_path<State: Owned + Copy + Key>(
  chain: ListedChain<State>,
  seed: i128,
  length: Size,
) -> List<State>? {
  claim if is_complete(chain, seed) {
    result is some(path) and path.size == length and leads_to_sample(chain, seed, path)
  }

  claim if is_complete(chain, seed) and result is some(path) {
    any depth: Int {
      every start: State, further: Int {
        if chain.is_start(start) and further >= depth { follows(chain, seed, start, further, path) }
      }
    }
  }

  // `draw_path` can fail in passes that a draw doesn't make, so this is about every depth.
  prove every depth: Int, steps_left: Int {
    if is_complete(chain, seed) and steps_left >= 0 { chain.keeps_promise(seed, depth, steps_left) }
  } by {
    // Every start stays in the list, however far back its pass began.
    complete_list_keeps_promise(chain, seed, depth, steps_left)
  }

  prove every start: State {
    if is_complete(chain, seed) and chain.is_start(start) { is_covered(chain, seed, start) }
  } by {
    prove every further: Int, depth: Int, steps_left: Int, state: State {
      if 0 <= steps_left <= depth <= further and chain.settles_on(seed, depth, steps_left, state) {
        replayed(chain, seed, start, further, steps_left) == state
      }
    } by {
      listed_sample_is_exact(chain, seed, depth, steps_left, state, start, further)
    }
  }

  path = chain.draw_path(seed, length) catch _ { return none }
  proof if is_complete(chain, seed) and length > 0 {
    path_is_exact(chain, seed, chain.any_start(), path)
  }

  path
}

// However an attempt on a listed chain is paused, saved and resumed, its checkpoints are accepted
// and it ends as `draw` does: with the same sample, or else with a report. That holds even if the
// chain doesn't keep its promise, and even if the attempt is run or saved after it has ended.
pub fn listed_pauses_agree<State: Owned + Copy + Key>(
  chain: ListedChain<State>,
  seed: i128,
  actions: [Action],
) -> Bool fails BadCheckpoint {
  claim succeeds and result

  drawn = listed_draw(chain, seed)

  // With no start, a pass would settle on every state.
  prove chain.is_start(chain.any_start())
  proof outcome_is_unique(chain, seed, drawn)
  pauses_agree(chain, seed, chain.start(seed), actions, drawn, (own, saved) => own.resume(saved))
}
