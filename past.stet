// What the claims mean by running a chain through a seed's past. This calls none of the code that
// it's used to check.

import random
import ./search { Coupling }
import ./steps { Update }

// The state after one step. Its random numbers depend on the seed and `steps_ago` alone.
//
// A spec needs a value for every input, so the state stays put at a step that no search can take,
// or if the update doesn't return.
internal spec fn moved<State: Owned + Copy>(
  update: Update<State>,
  seed: i128,
  state: State,
  steps_ago: Int,
) -> State {
  if not (1 <= steps_ago <= Int.max_value()) { return state }
  if not (updated(update, seed, state, steps_ago) returns _) { return state }
  updated(update, seed, state, steps_ago)
}

// A spec function can't call an update itself, since that edits its generator.
fn updated<State: Owned + Copy>(
  update: Update<State>,
  seed: i128,
  state: State,
  steps_ago: Int,
) -> State {
  var numbers = random.stream(seed, steps_ago)
  update.function(state, edit numbers)
}

// Where a chain that was in `start` at `depth` steps ago is, with `steps_left` to go.
pub spec fn replayed<Chain: Coupling>(
  chain: Chain,
  seed: i128,
  start: Chain.State,
  depth: Int,
  steps_left: Int,
) -> Chain.State {
  decreases depth - steps_left

  if steps_left >= depth { return start }
  chain.next_state(seed, replayed(chain, seed, start, depth, steps_left + 1), steps_left + 1)
}

// Whether every start, if it's run from `depth` steps ago, is in `sample` at the present.
pub spec fn all_end_in<Chain: Coupling>(
  chain: Chain,
  seed: i128,
  depth: Int,
  sample: Chain.State,
) -> Bool {
  every start: Chain.State {
    if chain.is_start(start) { replayed(chain, seed, start, depth, 0) == sample }
  }
}
