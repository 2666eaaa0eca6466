// What a kind of chain has to do so that its attempts can be saved and resumed.

import ./checkpoint { Progress, SavedAttempt }
import ./coupling { Coupling }
import ./past { gets_to }

// Each kind of chain has its own way to put itself, and what a pass tracks, in a checkpoint.
pub trait Resumable: Coupling {
  type Saved: SavedAttempt

  // For claims: whether a checkpoint has this chain's states, bounds, or values and neighbors.
  spec is_described_by(self, saved: Self.Saved) -> Bool

  // These are about what a checkpoint says that its pass is tracking: whether that's the starts,
  // whether it could be what's left of them after some steps, and whether it's just where they
  // really are at the checkpoint's time.
  spec holds_starts(self, saved: Self.Saved) -> Bool
  spec could_track(self, saved: Self.Saved) -> Bool
  spec holds_tracked(self, saved: Self.Saved) -> Bool

  checkpoint_of(self, progress: Progress, tracked: Self.Tracked) -> Self.Saved uses nothing
    claim result.progress() == progress and @is_described_by(result)
    claim if @is_tracking(tracked, progress.seed, progress.depth, progress.steps_left) {
      @holds_tracked(result)
    }

  // Whether a checkpoint is this chain's, as far as that can be told without comparing updates.
  recognizes(self, saved: Self.Saved) -> Bool uses nothing
    claim result == @is_described_by(saved)

  // What a checkpoint's pass was tracking, or none if no pass could be tracking that. Until a pass
  // has taken a step, it can only be tracking the starts.
  tracked_in(self, saved: Self.Saved, has_stepped: Bool) -> Self.Tracked? uses nothing
    claim if result is not none and not has_stepped { @holds_starts(saved) }
    claim if has_stepped { (result is not none) == @could_track(saved) }
    claim if @holds_tracked(saved) {
      Progress { seed, depth, steps_left, .. } = saved.progress()
      is_unbreached = not has_stepped or @keeps_promise(seed, depth, steps_left)
      if has_stepped == (steps_left < depth) and is_unbreached {
        result is some(tracked) and @is_tracking(tracked, seed, depth, steps_left)
      }
    }
}

// These spell out their numbers, and don't use `current_version` or `max_saved_depth`, so that a
// slip in either constant fails a proof. A change that's meant has to be made in both places.
pub spec fn is_current(version: Int) -> Bool { version == 2 }
pub spec fn is_reachable_depth(depth: Int) -> Bool { depth <= 1 << 60 }

// Whether a draw from this chain really gets to the checkpoint's point, tracking what it holds.
pub spec fn is_genuine<Chain: Resumable>(chain: Chain, saved: Chain.Saved) -> Bool {
  Progress { version, seed, depth, steps_left } = saved.progress()
  is_current(version)
    and gets_to(chain, seed, depth, steps_left)
    and chain.is_described_by(saved)
    and chain.holds_tracked(saved)
}

// Whether it could be genuine, as far as it shows without taking its steps again.
pub spec fn is_plausible<Chain: Resumable>(chain: Chain, saved: Chain.Saved) -> Bool {
  Progress { version, depth, steps_left, .. } = saved.progress()
  is_current(version)
    and depth.is_power_of_two()
    and is_reachable_depth(depth)
    and 0 <= steps_left <= depth
    and chain.is_described_by(saved)
    and if steps_left == depth { chain.holds_starts(saved) } else { chain.could_track(saved) }
}
