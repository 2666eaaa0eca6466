// A draw that can be paused and resumed.

import ./checkpoint { BadCheckpoint }
import ./coupling { HasSites }
import ./past { can_only_end_in }
import ./resumable { Resumable, is_genuine, is_plausible, is_reachable_depth }
import ./search { Search }

// An attempt keeps its chain, so every `run` uses the same update. Its checkpoint can't hold an
// update, so keeping to that after `resume` is up to the user.
pub type Attempt<Chain: Resumable> { chain: Chain, search: Search<Chain> }

internal fn Attempt.new(take chain: Chain, seed: i128) -> Attempt<Chain> {
  claim result.is_drawing(old chain, seed) and result.steps_taken() == 0

  search = Search.new(chain, seed)
  Attempt { chain, search }
}

internal fn Attempt.restore(take chain: Chain, saved: Chain.Saved) -> Attempt<Chain>
    fails BadCheckpoint {
  claim if is_genuine(old chain, saved) and is_reachable_depth(saved.progress().depth) {
    succeeds and result.is_drawing(old chain, saved.progress().seed)
  }

  claim if succeeds { result.is_at(saved) and is_plausible(old chain, saved) }

  search = Search.restore(chain, saved)
  Attempt { chain, search }
}

// Takes at most `max_steps` more steps, and returns the sample if it's been found. It's the one
// that `draw` gives for the same seed. One step updates every start that's still distinct, or in
// a chain of sites, every site.
//
// If the result is none, call this again. Don't drop a slow attempt for a new seed, since some
// states take longer to find than others, and you'd get too few of those.
//
// An attempt that has found its sample, or has failed, does the same on each later call that's
// allowed a step.
pub fn Attempt.run(edit self, max_steps: Size) -> Chain.State? fails Chain.Failure {
  claim @continues(old self)
  claim if (old self).is_on_track() and fails report { @has_failed(report) }
  claim if (old self).is_on_track() and succeeds {
    every sample: Chain.State { (result == sample) == @has_found(sample) }
  }

  // It keeps to its budget, and uses all of it unless it finds the sample or fails.
  claim 0 <= @steps_taken() - (old self).steps_taken() <= max_steps
  claim if succeeds and result is none { @steps_taken() == (old self).steps_taken() + max_steps }

  @search.run(@chain, max_steps)
}

// Runs for as long as it takes to find the sample.
pub fn Attempt.finish(edit self) -> Chain.State fails Chain.Failure {
  claim @continues(old self)
  claim if (old self).is_on_track() and fails report { @has_failed(report) }
  claim if (old self).is_on_track() and succeeds { @has_found(result) }

  @search.finish(@chain)
}

// Returns how many steps ago the current pass began.
pub fn Attempt.depth(self) -> Int { @search.depth }

// Returns how many sites have more than one possible value just now. That can go up as well as
// down, and 0 only means that there's a sample if the pass has reached the present.
pub fn Attempt.undecided_sites<Chain: Resumable + HasSites>(self) -> Int {
  @chain.undecided_sites(@search.tracked)
}

// Returns all that the chain's `resume` needs to carry on from this very step. It can be written as
// JSON or bytes if the states can.
pub fn Attempt.checkpoint(self) -> Chain.Saved {
  claim @is_at(result)
  claim if @is_on_track() { is_genuine(@chain, result) }

  @search.checkpoint(@chain)
}

// An attempt from `start` is always on track, and so is one that's resumed from its checkpoint.
pub spec fn Attempt.is_on_track(self) -> Bool { @search.is_on_track(@chain) }

pub spec fn Attempt.is_drawing(self, chain: Chain, seed: i128) -> Bool {
  identical(@chain, chain) and @search.seed == seed and @is_on_track()
}

pub spec fn Attempt.is_at(self, saved: Chain.Saved) -> Bool { @search.is_at(saved) }

// How many steps it has taken, in all of its passes.
pub spec fn Attempt.steps_taken(self) -> Int { @search.steps_taken() }

pub spec fn Attempt.has_found(self, sample: Chain.State) -> Bool {
  @search.has_found(@chain, sample)
}

pub spec fn Attempt.has_failed(self, report: Chain.Failure) -> Bool {
  @search.has_failed(@chain, report)
}

pub spec fn Attempt.continues(self, earlier: Attempt<Chain>) -> Bool {
  if earlier.is_on_track() { @is_drawing(earlier.chain, earlier.search.seed) } else { true }
}

internal spec fn Attempt.can_only_end_in(self, outcome: Chain.State?) -> Bool {
  can_only_end_in(@chain, @search.seed, outcome)
}
