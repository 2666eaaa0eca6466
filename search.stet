// The search further and further into the past, which is the same for each kind of chain.

import ./checkpoint { BadCheckpoint, Progress, current_version }
import ./coupling { Coupling }
import ./past { depths_double, ends_in_breach, ends_in_sample, gets_to, needs_pass }
import ./resumable { Resumable, is_genuine, is_plausible, is_reachable_depth }
import ./steps { Step }

// It would take decades to get this far back, even at a nanosecond a step. A checkpoint from deeper
// is refused, because no attempt made it, and doubling its depth could overflow.
const max_saved_depth = 1 << 60

// A search makes passes, each of which runs every start from `depth` steps ago to the present. The
// current pass has `steps_left` to go.
internal type Search<Chain: Coupling> {
  pub readonly seed: i128,
  pub readonly depth: Int,
  steps_left: Int,
  pub readonly tracked: Chain.Tracked,
} where 1 <= depth and 0 <= steps_left <= depth

internal fn Search.new(chain: Chain, seed: i128) -> Search<Chain> {
  claim result.seed == seed and result.steps_taken() == 0 and result.is_on_track(chain)

  Search { seed, depth: 1, steps_left: 1, tracked: chain.every_start() }
}

// Starts that meet early still have to be run on to the present. The state in which they first meet
// is biased toward the states where meeting is easy.
fn Search.sample(self, chain: Chain) -> Chain.State? {
  claim if @is_on_track(chain) {
    every state: Chain.State { (result == state) == @has_found(chain, state) }
  }

  if @steps_left == 0 { chain.agreed_state(@tracked) } else { none }
}

// Takes the current pass's next step, or else the first step of a pass from twice as far back.
fn Search.advance(edit self, chain: Chain) fails Chain.Failure {
  proved require if @is_on_track(chain) {
    every state: Chain.State { not @has_found(chain, state) }
  }

  claim @seed == old @seed
  claim if (old self).is_on_track(chain) { @is_on_track(chain) }
  claim if (old self).is_on_track(chain) and fails report { @has_failed(chain, report) }
  claim @steps_taken() == (old self).steps_taken() + if succeeds { 1 } else { 0 }

  if @steps_left == 0 {
    @depth *= 2
    @steps_left = @depth
    @tracked = chain.every_start()
  }

  @tracked = chain.after_step(@tracked, Step { seed: @seed, steps_ago: @steps_left })
  @steps_left -= 1
}

internal fn Search.run(edit self, chain: Chain, max_steps: Size) -> Chain.State?
    fails Chain.Failure {
  claim @seed == old @seed
  claim if (old self).is_on_track(chain) { @is_on_track(chain) }
  claim if (old self).is_on_track(chain) and fails report { @has_failed(chain, report) }
  claim if (old self).is_on_track(chain) and succeeds {
    every state: Chain.State { (result == state) == @has_found(chain, state) }
  }

  claim 0 <= @steps_taken() - (old self).steps_taken() <= max_steps
  claim if succeeds and result is none { @steps_taken() == (old self).steps_taken() + max_steps }

  for taken in 0..max_steps {
    invariant @steps_taken() == (old self).steps_taken() + taken

    if @sample(chain) is some(state) { return state }
    @advance(chain)
  }

  @sample(chain)
}

internal fn Search.finish(edit self, chain: Chain) -> Chain.State fails Chain.Failure {
  claim @seed == old @seed
  claim if (old self).is_on_track(chain) { @is_on_track(chain) }
  claim if (old self).is_on_track(chain) and succeeds { @has_found(chain, result) }
  claim if (old self).is_on_track(chain) and fails report { @has_failed(chain, report) }

  loop {
    if @sample(chain) is some(state) { return state }
    @advance(chain)
  }
}

internal fn Search.checkpoint<Chain: Resumable>(self, chain: Chain) -> Chain.Saved {
  claim @is_at(result)
  claim if @is_on_track(chain) { is_genuine(chain, result) }

  progress = Progress {
    version: current_version,
    seed: @seed,
    depth: @depth,
    steps_left: @steps_left,
  }

  chain.checkpoint_of(progress, @tracked)
}

internal fn Search.restore<Chain: Resumable>(chain: Chain, saved: Chain.Saved) -> Search<Chain>
    fails BadCheckpoint {
  claim if is_genuine(chain, saved) and is_reachable_depth(saved.progress().depth) {
    succeeds and result.is_on_track(chain)
  }

  claim if succeeds { result.is_at(saved) and is_plausible(chain, saved) }

  Progress { version, seed, depth, steps_left } = saved.progress()
  proof if needs_pass(chain, seed, depth) { depths_double(chain, seed, depth) }

  if version != current_version { fail :other_version }
  if not chain.recognizes(saved) { fail :other_starts }
  is_possible_depth = depth.is_power_of_two() and depth <= max_saved_depth
  if not (is_possible_depth and 0 <= steps_left <= depth) { fail :impossible_time }

  has_stepped = steps_left < depth
  tracked = chain.tracked_in(saved, has_stepped) else fail :impossible_states
  Search { seed, depth, steps_left, tracked }
}

// The passes before this one took 1 + 2 + 4 + … steps, which is one less than its depth.
pub spec fn Search.steps_taken(self) -> Int { (@depth - 1) + (@depth - @steps_left) }

// Whether the search has passed over no sample and no breach, and tracks just the states that the
// starts really have at this point.
pub spec fn Search.is_on_track(self, chain: Chain) -> Bool {
  gets_to(chain, @seed, @depth, @steps_left)
    and chain.is_tracking(@tracked, @seed, @depth, @steps_left)
}

pub spec fn Search.has_found(self, chain: Chain, sample: Chain.State) -> Bool {
  @steps_left == 0 and ends_in_sample(chain, @seed, @depth, sample)
}

// Whether its next step is the first to break the user's promise, as the report says.
pub spec fn Search.has_failed(self, chain: Chain, report: Chain.Failure) -> Bool {
  ends_in_breach(chain, @seed, @depth, @steps_left)
    and chain.is_true_report(report, @seed, @depth, @steps_left)
}

pub spec fn Search.is_at<Chain: Resumable>(self, saved: Chain.Saved) -> Bool {
  Progress { seed, depth, steps_left, .. } = saved.progress()
  @seed == seed and @depth == depth and @steps_left == steps_left
}
