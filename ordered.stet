// Chains whose update preserves an order that has a bottom and a top. Every other start stays
// between those two, so only they are tracked, however many states there are.
//
// The *bounds* are always the bottom and the top themselves. The two states that a pass has taken
// them to are its *tracked pair*.

part ordered_misses, ordered_reports, ordered_steps, ordered_terms, proofs/ordered_lemmas

import random { Rng }
import ./attempt { Attempt }
import ./checkpoint { BadCheckpoint, Checkpoint, Progress }
import ./coupling { Coupling }
import ./past {
  all_are_in, breach_stays_seen, contradicts_sample, ends_in_breach, ends_in_path, ends_in_sample,
  is_path_report, moved, replayed,
}
import ./path { find_path }
import ./printable { Printable }
import ./resumable { Resumable, is_genuine, is_plausible, is_reachable_depth }
import ./search { Search }
import ./steps { Move, Step, Update }

pub type OrderedChain<State: Owned + Copy + Equal> {
  pub readonly bottom: State,
  pub readonly top: State,
  is_at_most: fn(State, State) -> Bool,
  update: Update<State>,
}

// Makes a chain from a partial order, its least and greatest states, and an update that returns the
// state after the one that it's given. Given the same numbers, the update has to keep any two
// states in order.
pub fn OrderedChain.new(
  take bottom: State,
  take top: State,
  take is_at_most: fn(State, State) -> Bool,
  take update: fn(State, edit Rng) -> State,
) -> OrderedChain<State> fails InvalidOrder {
  spec declared = old OrderedChain { bottom, top, is_at_most, update: Update { function: update } }

  claim succeeds == declared.has_valid_bounds()
  claim if succeeds { identical(result, declared) }

  if not (is_at_most(bottom, bottom) and is_at_most(top, top)) { fail :strict }
  if not is_at_most(bottom, top) { fail :bottom_not_below_top }
  if is_at_most(top, bottom) and top != bottom { fail :top_ties_with_bottom }
  OrderedChain { bottom, top, is_at_most, update: Update { function: update } }
}

// Returns an exact sample. The same seed gives the same sample, so use a new one for each draw.
// This never returns if the starts never meet. To limit the work, use `start`.
pub fn OrderedChain.draw(self, seed: i128) -> State fails OrderBroken<State> {
  claim if succeeds {
    any depth: Int { ends_in_sample(self, seed, depth, result) }
  }

  claim if fails report {
    any depth: Int {
      ends_in_breach(self, seed, depth, report.step.steps_ago)
        and @is_true_report(report, seed, depth, report.step.steps_ago)
    }
  }

  var search = Search.new(self, seed)
  search.finish(self)
}

// Returns the last `length` states, oldest first, which end in the sample that `draw` gives. Unless
// `length` is 0, this gives any report that `draw` would, and like `draw` it may never return. If a
// broken order would make them end in another state, it reports a crossing or a tie.
pub fn OrderedChain.draw_path(self, seed: i128, length: Size) -> List<State>
    fails OrderBroken<State> {
  claim if succeeds {
    result.size == length and (length == 0 or ends_in_path(self, seed, result))
  }

  claim if fails report {
    is_path_report(self, seed, length, report) or (length > 1 and @explains_miss(report, seed))
  }

  match take find_path(self, seed, length) {
    :found(path) => path
    :misses_sample(depth, further) => @report_miss(seed, depth, further)
  }
}

// Begins a draw that can be run a few steps at a time.
pub fn OrderedChain.start(self, seed: i128) -> Attempt<OrderedChain<State>> {
  claim result.is_drawing(self, seed) and result.steps_taken() == 0

  Attempt.new(self, seed)
}

// Carries on from an attempt's checkpoint. The update has to be the one that the attempt had, which
// can't be checked, since a checkpoint holds only states. No step is taken again, so an edited
// checkpoint is only refused if it's plain that no attempt made it.
pub fn OrderedChain.resume(self, saved: Checkpoint<State>) -> Attempt<OrderedChain<State>>
    fails BadCheckpoint {
  claim if is_genuine(self, saved) and is_reachable_depth(saved.depth) {
    succeeds and result.is_drawing(self, saved.seed)
  }

  claim if succeeds { result.is_at(saved) and is_plausible(self, saved) }

  Attempt.restore(self, saved)
}

pub OrderedChain<State> is Resumable {
  Saved = Checkpoint<State>

  spec fn is_described_by(self, saved: Checkpoint<State>) -> Bool {
    saved.starts == [@bottom, @top]
  }

  spec fn holds_starts(self, saved: Checkpoint<State>) -> Bool { saved.tracked == [@bottom, @top] }

  spec fn could_track(self, saved: Checkpoint<State>) -> Bool {
    match saved.tracked {
      [state] => @is_within(state)
      [lower, upper] => lower != upper and @are_in_order(lower, upper)
      else => false
    }
  }

  spec fn holds_tracked(self, saved: Checkpoint<State>) -> Bool {
    (lowest, highest) = @pair_at(saved.seed, saved.depth, saved.steps_left)
    if saved.steps_left < saved.depth and lowest == highest {
      saved.tracked == [lowest]
    } else {
      saved.tracked == [lowest, highest]
    }
  }

  fn checkpoint_of(self, progress: Progress, tracked: TrackedPair<State>) -> Checkpoint<State> {
    states: List<State> = match tracked {
      :apart(lower, upper) => [copy lower, copy upper]
      :met(state) => [copy state]
    }

    Progress { version, seed, depth, steps_left } = progress
    starts: List<State> = [copy @bottom, copy @top]
    Checkpoint { version, seed, depth, steps_left, starts, tracked: states }
  }

  fn recognizes(self, saved: Checkpoint<State>) -> Bool { @has_starts(saved.starts) }

  fn tracked_in(self, saved: Checkpoint<State>, has_stepped: Bool) -> TrackedPair<State>? {
    states = saved.tracked
    if not has_stepped {
      return if @has_starts(states) { @every_start() } else { none }
    }

    if not states.all(state => @is_at_most(@bottom, state) and @is_at_most(state, @top)) {
      return none
    }

    match states {
      [state] => :met(state)
      [lower, upper] if lower != upper and @is_below(lower, upper) => :apart(lower, upper)
      else => none
    }
  }
}

fn OrderedChain.has_starts(self, starts: [State]) -> Bool {
  starts is [bottom, top] and bottom == @bottom and top == @top
}
