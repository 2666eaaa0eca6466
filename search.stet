// The search further and further into the past, which is the same for each kind of chain.

import ./checkpoint { BadCheckpoint, Checkpoint }
import ./steps { Step }

// It would take decades to get this far back, even at a nanosecond a step. A checkpoint from deeper
// is refused, because steps that are 2^62 apart can have the same random numbers.
const max_saved_depth = 1 << 60

// How a kind of chain follows all of its starts at once.
pub trait Coupling: Owned {
  type State: Owned + Copy
  type Tracked: Owned + Copy
  type Failure

  // The starts, before they've taken any step.
  every_start(self) -> Self.Tracked uses nothing

  // Where the tracked states are after one more step.
  after_step(self, tracked: Self.Tracked, step: Step) -> Self.Tracked
    fails Self.Failure uses nothing

  // The state that all the starts are in, if they agree.
  agreed_state(self, tracked: Self.Tracked) -> Self.State? uses nothing

  // The tracked states, as a checkpoint holds them.
  saved_states(self, tracked: Self.Tracked) -> List<Self.State> uses nothing

  // Undoes `saved_states`, or returns none if no pass could be tracking these states.
  restored_states(self, states: [Self.State]) -> Self.Tracked? uses nothing

  // Whether these are the chain's own starts.
  has_starts(self, starts: [Self.State]) -> Bool uses nothing
}

// A search makes passes, each of which runs every start from `depth` steps ago to the present. The
// current pass has `steps_left` to go.
internal type Search<Chain: Coupling> {
  seed: i128,
  pub readonly depth: Int,
  steps_left: Int,
  tracked: Chain.Tracked,
} where 1 <= depth and 0 <= steps_left <= depth

internal fn Search.new(chain: Chain, seed: i128) -> Search<Chain> {
  Search { seed, depth: 1, steps_left: 1, tracked: chain.every_start() }
}

// Starts that meet early still have to be run on to the present. The state in which they first meet
// is biased toward the states where meeting is easy.
fn Search.sample(self, chain: Chain) -> Chain.State? {
  if @steps_left == 0 { chain.agreed_state(@tracked) } else { none }
}

// Takes the current pass's next step, or else the first step of a pass from twice as far back.
fn Search.advance(edit self, chain: Chain) fails Chain.Failure {
  if @steps_left == 0 {
    @depth *= 2
    @steps_left = @depth
    @tracked = chain.every_start()
  }

  @tracked = chain.after_step(@tracked, Step { seed: @seed, steps_ago: @steps_left })
  @steps_left -= 1
}

internal fn Search.run(edit self, chain: Chain, max_steps: Size) -> Chain.State?
    fails Chain.Failure {
  for _ in 0..max_steps {
    if @sample(chain) is some(state) { return state }
    @advance(chain)
  }

  @sample(chain)
}

internal fn Search.finish(edit self, chain: Chain) -> Chain.State fails Chain.Failure {
  loop {
    if @sample(chain) is some(state) { return state }
    @advance(chain)
  }
}

internal fn Search.checkpoint(self, chain: Chain) -> Checkpoint<Chain.State> {
  Checkpoint {
    seed: @seed,
    depth: @depth,
    steps_left: @steps_left,
    starts: chain.saved_states(chain.every_start()),
    tracked: chain.saved_states(@tracked),
  }
}

internal fn Search.restore(chain: Chain, saved: Checkpoint<Chain.State>) -> Search<Chain>
    fails BadCheckpoint {
  if not chain.has_starts(saved.starts) { fail :other_starts }
  if not (1 <= saved.depth <= max_saved_depth and 0 <= saved.steps_left <= saved.depth) {
    fail :impossible_time
  }

  tracked = chain.restored_states(saved.tracked) else fail :impossible_states
  Search { seed: saved.seed, depth: saved.depth, steps_left: saved.steps_left, tracked }
}
