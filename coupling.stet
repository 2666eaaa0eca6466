// What a kind of chain has to do so that a search can take steps with it.

import ./steps { Step }

// How a kind of chain follows all of its starts at once.
pub trait Coupling: Owned {
  type State: Owned + Copy + Equal
  type Tracked: Owned + Copy
  type Failure

  // For claims: what the user's update does, and which states a pass starts from.
  spec next_state(self, seed: i128, state: Self.State, steps_ago: Int) -> Self.State
  spec is_start(self, state: Self.State) -> Bool

  // These are about where the starts really are, in a pass from `depth` with `steps_left` to go:
  // whether `tracked` holds just those states, whether they're as the user promised, and whether
  // `report` tells truly how their next step breaks that promise.
  spec is_tracking(self, tracked: Self.Tracked, seed: i128, depth: Int, steps_left: Int) -> Bool
  spec keeps_promise(self, seed: i128, depth: Int, steps_left: Int) -> Bool
  spec is_true_report(self, report: Self.Failure, seed: i128, depth: Int, steps_left: Int) -> Bool

  // The starts, before they've taken any step.
  every_start(self) -> Self.Tracked uses nothing
    claim every seed: i128, depth: Int { @is_tracking(result, seed, depth, depth) }

  // Where the tracked states are after one more step.
  after_step(self, tracked: Self.Tracked, step: Step) -> Self.Tracked
    fails Self.Failure uses nothing
    claim every depth: Int {
      if depth >= step.steps_ago and @is_tracking(tracked, step.seed, depth, step.steps_ago) {
        succeeds == @keeps_promise(step.seed, depth, step.steps_ago - 1)
      }
    }
    claim if succeeds {
      every depth: Int {
        if depth >= step.steps_ago and @is_tracking(tracked, step.seed, depth, step.steps_ago) {
          @is_tracking(result, step.seed, depth, step.steps_ago - 1)
        }
      }
    }
    claim if fails report {
      every depth: Int {
        if depth >= step.steps_ago and @is_tracking(tracked, step.seed, depth, step.steps_ago) {
          @is_true_report(report, step.seed, depth, step.steps_ago)
        }
      }
    }

  // For claims: whether the pass from `depth` shows that every start is in `state` at this point.
  spec settles_on(self, seed: i128, depth: Int, steps_left: Int, state: Self.State) -> Bool

  // The state that all the starts are in, if they're seen to agree.
  agreed_state(self, tracked: Self.Tracked) -> Self.State? uses nothing
    claim every seed: i128, depth: Int, steps_left: Int, state: Self.State {
      if steps_left < depth and @is_tracking(tracked, seed, depth, steps_left) {
        (result == state) == @settles_on(seed, depth, steps_left, state)
      }
    }
}

// A kind of chain whose state is settled a site at a time.
pub trait HasSites: Coupling {
  undecided_sites(self, tracked: Self.Tracked) -> Int uses nothing
}
