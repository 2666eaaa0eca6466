// What the claims mean by running a chain through a seed's past. This calls none of the code that
// it's used to check.

part proofs/shared_lemmas

import random
import ./coupling { Coupling }
import ./steps { Update }

// The state after one step. Its random numbers depend on the seed and `steps_ago` alone.
//
// A spec needs a value for every input, so the state stays put at a step that no search can take,
// or if the update doesn't return.
internal spec fn moved<State: Owned + Copy>(
  update: Update<State>,
  seed: i128,
  state: State,
  steps_ago: Int,
) -> State {
  opaque  // The generator's arithmetic would only slow the proofs that use this.

  if not (1 <= steps_ago <= Int.max_value()) { return state }
  if not (updated(update, seed, state, steps_ago) returns _) { return state }
  updated(update, seed, state, steps_ago)
}

// A spec function can't call an update itself, since that edits its generator.
fn updated<State: Owned + Copy>(
  update: Update<State>,
  seed: i128,
  state: State,
  steps_ago: Int,
) -> State {
  var of_seed = random.new(seed), of_step = random.new(steps_ago)
  var numbers = random.stream(of_seed.next() ^ of_step.next(), steps_ago)
  update.function(state, edit numbers)
}

// Where a chain that was in `start` at `depth` steps ago is, with `steps_left` to go.
pub spec fn replayed<Chain: Coupling>(
  chain: Chain,
  seed: i128,
  start: Chain.State,
  depth: Int,
  steps_left: Int,
) -> Chain.State {
  decreases depth - steps_left

  if steps_left >= depth { return start }
  chain.next_state(seed, replayed(chain, seed, start, depth, steps_left + 1), steps_left + 1)
}

// Whether every start, if it's run from `depth` steps ago, is in `state` with `steps_left` to go.
pub spec fn all_are_in<Chain: Coupling>(
  chain: Chain,
  seed: i128,
  depth: Int,
  steps_left: Int,
  state: Chain.State,
) -> Bool {
  every start: Chain.State {
    if chain.is_start(start) { replayed(chain, seed, start, depth, steps_left) == state }
  }
}

// Whether the starts have been as the user promised after each step of this pass so far.
pub spec fn has_no_breach<Chain: Coupling>(
  chain: Chain,
  seed: i128,
  depth: Int,
  steps_left: Int,
) -> Bool {
  decreases depth - steps_left

  if steps_left >= depth { return true }
  chain.keeps_promise(seed, depth, steps_left) and has_no_breach(chain, seed, depth, steps_left + 1)
}

// Whether a draw has to make the pass from `depth`. It does if that's one of 1, 2, 4, …, and each
// pass before it reached the present with no breach and no agreement.
pub spec fn needs_pass<Chain: Coupling>(chain: Chain, seed: i128, depth: Int) -> Bool {
  decreases depth

  if depth <= 1 { return depth == 1 }
  depth % 2 == 0 and needs_pass(chain, seed, depth / 2) and settles_nothing(chain, seed, depth / 2)
}

pub spec fn settles_nothing<Chain: Coupling>(chain: Chain, seed: i128, depth: Int) -> Bool {
  has_no_breach(chain, seed, depth, 0)
    and every state: Chain.State { not chain.settles_on(seed, depth, 0, state) }
}

// Whether a draw gets to this point of this pass, with no sample and no breach before it.
pub spec fn gets_to<Chain: Coupling>(
  chain: Chain,
  seed: i128,
  depth: Int,
  steps_left: Int,
) -> Bool {
  0 <= steps_left <= depth
    and needs_pass(chain, seed, depth)
    and has_no_breach(chain, seed, depth, steps_left)
}

// Whether a draw has to end with this sample, at the end of the pass from `depth`.
pub spec fn ends_in_sample<Chain: Coupling>(
  chain: Chain,
  seed: i128,
  depth: Int,
  sample: Chain.State,
) -> Bool {
  depth >= 1 and gets_to(chain, seed, depth, 0) and chain.settles_on(seed, depth, 0, sample)
}

// Whether a draw has to end with a breach, at its next step from this point.
pub spec fn ends_in_breach<Chain: Coupling>(
  chain: Chain,
  seed: i128,
  depth: Int,
  steps_left: Int,
) -> Bool {
  steps_left >= 1
    and gets_to(chain, seed, depth, steps_left)
    and not chain.keeps_promise(seed, depth, steps_left - 1)
}

// Whether a draw has to end with this sample, or for none, with a breach.
internal spec fn is_outcome<Chain: Coupling>(
  chain: Chain,
  seed: i128,
  outcome: Chain.State?,
) -> Bool {
  if outcome is some(sample) {
    any depth: Int { ends_in_sample(chain, seed, depth, sample) }
  } else {
    any depth: Int, steps_left: Int { ends_in_breach(chain, seed, depth, steps_left) }
  }
}

// Whether a draw can't end with any other sample, or unless `outcome` is none, with a breach.
pub spec fn can_only_end_in<Chain: Coupling>(
  chain: Chain,
  seed: i128,
  outcome: Chain.State?,
) -> Bool {
  (every depth: Int, sample: Chain.State {
    if ends_in_sample(chain, seed, depth, sample) { outcome == sample }
  })
    and every depth: Int, steps_left: Int {
      if ends_in_breach(chain, seed, depth, steps_left) { outcome is none }
    }
}

// Whether the pass from `depth` has no breach, and shows that every start ends by following `path`.
pub spec fn settles_on_path<Chain: Coupling>(
  chain: Chain,
  seed: i128,
  depth: Int,
  path: [Chain.State],
) -> Bool {
  path.size <= depth
    and has_no_breach(chain, seed, depth, 0)
    and every at, state in path { chain.settles_on(seed, depth, path.size - 1 - at, state) }
}

// Whether a draw has to end with the last state of `path`, and a pass from at least as far back
// settles on all of it. For a path of one state, that's the draw's own pass.
pub spec fn ends_in_path<Chain: Coupling>(chain: Chain, seed: i128, path: [Chain.State]) -> Bool {
  any depth: Int, sample: Chain.State, further: Int {
    ends_in_sample(chain, seed, depth, sample)
      and path.last() == sample
      and settles_on_path(chain, seed, further, path)
      and if path.size == 1 { further == depth } else { further >= depth }
  }
}

// Whether a path ends in the seed's sample, unless it's empty, and each of its states after the
// first is what the update makes of the one before, with that step's numbers.
internal spec fn leads_to_sample<Chain: Coupling>(
  chain: Chain,
  seed: i128,
  path: [Chain.State],
) -> Bool {
  (path.is_empty() or is_outcome(chain, seed, some(path[path.size - 1])))
    and every at in 1..path.size {
      path[at] == chain.next_state(seed, path[at - 1], path.size - at)
    }
}

// Whether `path` is the last states of a chain that was in `start` at `depth` steps ago.
internal spec fn follows<Chain: Coupling>(
  chain: Chain,
  seed: i128,
  start: Chain.State,
  depth: Int,
  path: [Chain.State],
) -> Bool {
  every at, state in path {
    replayed(chain, seed, start, depth, path.size - 1 - at) == state
  }
}

// Whether the report tells truly of the first breach in some pass.
pub spec fn reports_first_breach<Chain: Coupling>(
  chain: Chain,
  seed: i128,
  report: Chain.Failure,
) -> Bool {
  any depth: Int, steps_left: Int {
    1 <= steps_left <= depth
      and has_no_breach(chain, seed, depth, steps_left)
      and not chain.keeps_promise(seed, depth, steps_left - 1)
      and chain.is_true_report(report, seed, depth, steps_left)
  }
}

// Whether the pass from `depth` and one from `further` back both reach the present with no breach.
pub spec fn are_unbreached<Chain: Coupling>(
  chain: Chain,
  seed: i128,
  depth: Int,
  further: Int,
) -> Bool {
  1 <= depth < further
    and has_no_breach(chain, seed, depth, 0)
    and has_no_breach(chain, seed, further, 0)
}

// Whether two passes end in the same state, if each settles on one.
pub spec fn end_alike<Chain: Coupling>(chain: Chain, seed: i128, depth: Int, further: Int) -> Bool {
  every a: Chain.State, b: Chain.State {
    if chain.settles_on(seed, depth, 0, a) and chain.settles_on(seed, further, 0, b) { a == b }
  }
}

// Whether a draw has to end with a sample from `depth`, and the pass from `further` back ends in
// another state.
pub spec fn contradicts_sample<Chain: Coupling>(
  chain: Chain,
  seed: i128,
  depth: Int,
  further: Int,
) -> Bool {
  (any sample: Chain.State { ends_in_sample(chain, seed, depth, sample) })
    and are_unbreached(chain, seed, depth, further)
    and not end_alike(chain, seed, depth, further)
}

// Whether a path may fail with this report. It has to be true of the breach that the draw ends in,
// unless the draw has a sample and the path needs more than that.
pub spec fn is_path_report<Chain: Coupling>(
  chain: Chain,
  seed: i128,
  length: Int,
  report: Chain.Failure,
) -> Bool {
  is_from_draw = any depth: Int, steps_left: Int {
    ends_in_breach(chain, seed, depth, steps_left)
      and chain.is_true_report(report, seed, depth, steps_left)
  }

  has_sample = any depth: Int, sample: Chain.State { ends_in_sample(chain, seed, depth, sample) }
  (length > 0 and is_from_draw)
    or (length > 1 and has_sample and reports_first_breach(chain, seed, report))
}
