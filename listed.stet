// Chains whose states can all be listed. Every state is tracked, so the update needs no order.

part proofs/listed_lemmas

import random { Rng }
import ./attempt { Attempt }
import ./checkpoint { BadCheckpoint, Checkpoint, Progress }
import ./coupling { Coupling }
import ./past {
  all_are_in, are_unbreached, breach_stays_seen, end_alike, ends_in_breach, ends_in_path,
  ends_in_sample, is_path_report, moved, passes_through, replayed,
}
import ./path { find_path }
import ./printable { Printable }
import ./resumable { Resumable, is_genuine, is_plausible, is_reachable_depth }
import ./search { Search }
import ./steps { Move, Step, Update }

pub type ListedChain<State: Owned + Copy + Key> { states: Set<State>, update: Update<State> }
  where states.size > 0

pub data NoStates {}

NoStates is Shown {
  fn text(self) -> Text { "a chain needs at least one state" }
}

// The update reached a state that isn't in the list. No start stands for that state, so agreement
// among the others would show nothing.
pub data UnlistedState<State: Owned> { step: Step, move: Move<State> }

UnlistedState<State: Owned + Printable> is Shown {
  fn text(self) -> LogLine {
    "at {@step}, the update went {@move}, which isn't a listed state"
  }
}

// Makes a chain from all of its states, and an update that returns the state after the one that
// it's given. The order of the states doesn't matter, and nor do repeats.
pub fn ListedChain.new(
  states: [State],
  take update: fn(State, edit Rng) -> State,
) -> ListedChain<State> fails NoStates {
  claim fails == states.is_empty()
  claim if succeeds {
    every state: State { result.is_start(state) == states.has(state) }
  }

  claim if succeeds { identical(result.update.function, old update) }

  if states.is_empty() { fail NoStates {} }
  ListedChain { states: Set.of(states), update: Update { function: update } }
}

// Returns an exact sample. The same seed gives the same sample, so use a new one for each draw.
// This never returns if the starts never meet. To limit the work, use `start`.
pub fn ListedChain.draw(self, seed: i128) -> State fails UnlistedState<State> {
  claim if succeeds {
    any depth: Int { ends_in_sample(self, seed, depth, result) }
  }

  claim if fails report {
    any depth: Int {
      ends_in_breach(self, seed, depth, report.step.steps_ago)
        and @is_true_report(report, seed, depth, report.step.steps_ago)
    }
  }

  var search = Search.new(self, seed)
  search.finish(self)
}

// Returns the last `length` states, oldest first, which end in the sample that `draw` gives. Unless
// `length` is 0, this gives any report that `draw` would, and like `draw` it may never return.
pub fn ListedChain.draw_path(self, seed: i128, length: Size) -> List<State>
    fails UnlistedState<State> {
  claim if succeeds {
    result.size == length and (length == 0 or ends_in_path(self, seed, result))
  }

  claim if fails report { is_path_report(self, seed, length, report) }

  outcome = find_path(self, seed, length)

  // It can't miss, since a deeper pass goes through one of the draw's starts.
  prove outcome is :found(_) by {
    if outcome is :misses_sample(depth, further) { passes_end_alike(self, seed, depth, further) }
  }

  outcome.into_path()
}

// Begins a draw that can be run a few steps at a time.
pub fn ListedChain.start(self, seed: i128) -> Attempt<ListedChain<State>> {
  claim result.is_drawing(self, seed) and result.steps_taken() == 0

  Attempt.new(self, seed)
}

// Carries on from an attempt's checkpoint. The update has to be the one that the attempt had, which
// can't be checked, since a checkpoint holds only states. No step is taken again, so an edited
// checkpoint is only refused if it's plain that no attempt made it.
pub fn ListedChain.resume(self, saved: Checkpoint<State>) -> Attempt<ListedChain<State>>
    fails BadCheckpoint {
  claim if is_genuine(self, saved) and is_reachable_depth(saved.depth) {
    succeeds and result.is_drawing(self, saved.seed)
  }

  claim if succeeds { result.is_at(saved) and is_plausible(self, saved) }

  Attempt.restore(self, saved)
}

pub ListedChain<State> is Coupling {
  State = State

  // Positions in `states`, with no repeats. Starts that have met stay together, so one position
  // stands for them all, and the steps get cheaper as a pass goes on.
  Tracked = List<Int>

  spec fn next_state(self, seed: i128, state: State, steps_ago: Int) -> State {
    moved(@update, seed, state, steps_ago)
  }

  spec fn is_start(self, state: State) -> Bool { @states.has(state) }

  spec fn is_tracking(self, tracked: List<Int>, seed: i128, depth: Int, steps_left: Int) -> Bool {
    opaque

    tracked.all_distinct(position => position)
      and (every start: State {
        if @is_start(start) {
          @tracks(tracked, replayed(self, seed, start, depth, steps_left))
        }
      })
      and every position in tracked { @is_occupied(position, seed, depth, steps_left) }
  }

  spec fn keeps_promise(self, seed: i128, depth: Int, steps_left: Int) -> Bool {
    every start: State {
      if @is_start(start) { @is_start(replayed(self, seed, start, depth, steps_left)) }
    }
  }

  spec fn is_true_report(
    self,
    report: UnlistedState<State>,
    seed: i128,
    depth: Int,
    steps_left: Int,
  ) -> Bool {
    report.step.seed == seed
      and report.step.steps_ago == steps_left
      and @reports_move(report, report.step)
      and any start: State {
        @is_start(start) and replayed(self, seed, start, depth, steps_left) == report.move.from
      }
  }

  fn every_start(self) -> List<Int> {
    claim every seed: i128, depth: Int { @is_tracking(result, seed, depth, depth) } by {
      begins_tracking(self, result, seed, depth)
    }

    List.filled_by(@states.size, position => position)
  }

  fn after_step(self, tracked: List<Int>, step: Step) -> List<Int> fails UnlistedState<State> {
    claim succeeds == @stays_in_list(tracked, step)
    claim if fails report {
      @tracks(tracked, report.move.from) and @reports_move(report, step)
    }

    claim if succeeds { @leads_to(tracked, result, step) }
    claim if succeeds {
      every depth: Int {
        if depth >= step.steps_ago and @is_tracking(tracked, step.seed, depth, step.steps_ago) {
          @is_tracking(result, step.seed, depth, step.steps_ago - 1)
        }
      }
    } by {
      keeps_tracking(self, tracked, result, step, depth)
    }

    claim every depth: Int {
      if depth >= step.steps_ago and @is_tracking(tracked, step.seed, depth, step.steps_ago) {
        succeeds == @keeps_promise(step.seed, depth, step.steps_ago - 1)
      }
    } by {
      checks_just_the_starts(self, tracked, step, depth)
    }

    var positions = copy tracked
    for at, position in tracked {
      invariant every done in 0..at { @moves_to(tracked[done], positions[done], step) }

      positions[at] = @position_after(position, step)
    }

    without_repeats(positions)
  }

  spec fn settles_on(self, seed: i128, depth: Int, steps_left: Int, state: State) -> Bool {
    all_are_in(self, seed, depth, steps_left, state)
  }

  fn agreed_state(self, tracked: List<Int>) -> State? {
    if tracked.size == 1 { @states.key_at(tracked[0]) } else { none }
  }
}

pub ListedChain<State> is Resumable {
  Saved = Checkpoint<State>

  spec fn is_described_by(self, saved: Checkpoint<State>) -> Bool { @lists_starts(saved.starts) }
  spec fn holds_starts(self, saved: Checkpoint<State>) -> Bool { @lists_starts(saved.tracked) }

  spec fn could_track(self, saved: Checkpoint<State>) -> Bool {
    saved.tracked.size > 0
      and saved.tracked.all_distinct(state => state)
      and every state in saved.tracked { @is_start(state) }
  }

  spec fn holds_tracked(self, saved: Checkpoint<State>) -> Bool {
    opaque

    Checkpoint { seed, depth, steps_left, tracked, .. } = saved
    tracked.all_distinct(state => state)
      and (every start: State {
        if @is_start(start) { tracked.has(replayed(self, seed, start, depth, steps_left)) }
      })
      and every state in tracked {
        any start: State {
          @is_start(start) and replayed(self, seed, start, depth, steps_left) == state
        }
      }
  }

  fn checkpoint_of(self, progress: Progress, tracked: List<Int>) -> Checkpoint<State> {
    states: List<State> = tracked.map(position => @states.key_at(position))
    Progress { version, seed, depth, steps_left } = progress
    Checkpoint { version, seed, depth, steps_left, starts: @states.keys(), tracked: states }
  }

  fn recognizes(self, saved: Checkpoint<State>) -> Bool { @has_starts(saved.starts) }

  fn tracked_in(self, saved: Checkpoint<State>, has_stepped: Bool) -> List<Int>? {
    claim (result is not none) == (@could_track(saved) and (has_stepped or @holds_starts(saved)))
    claim if result is some(tracked) { @are_positions_of(tracked, saved.tracked) }

    states = saved.tracked
    if states.is_empty() or Set.of(states).size != states.size { return none }
    if not (has_stepped or @has_starts(states)) { return none }

    var positions = List<Int>()
    for at, state in states {
      invariant positions.size == at
      invariant every done in 0..at { @states.position(states[done]) == positions[done] }

      positions.push(try @states.position(state))
    }

    without_repeats(positions)
  }
}

fn ListedChain.has_starts(self, starts: [State]) -> Bool {
  claim result == @lists_starts(starts)

  Set.of(starts) == @states
}

fn ListedChain.position_after(self, position: Int, step: Step) -> Int fails UnlistedState<State> {
  claim if succeeds { @moves_to(position, result, step) }
  claim if fails report {
    @states.position(report.move.from) == position and @reports_move(report, step)
  }

  from = @states.key_at(position)
  to = @update.apply(from, step)
  @states.position(to) else fail UnlistedState { step, move: Move { from, to } }
}

fn without_repeats(take positions: List<Int>) -> List<Int> {
  claim every position: Int { result.has(position) == (old positions).has(position) }
  claim result.all_distinct(position => position)

  var distinct = positions
  distinct.sort()
  distinct.dedup()
  distinct
}

// What a user promises of a listed chain: the update never leaves the list.
internal spec fn is_complete<State: Owned + Copy + Key>(
  chain: ListedChain<State>,
  seed: i128,
) -> Bool {
  every state: State, steps_ago: Int {
    if chain.is_start(state) { chain.is_start(chain.next_state(seed, state, steps_ago)) }
  }
}

internal spec fn ListedChain.any_start(self) -> State {
  claim @is_start(result)

  @states.key_at(0)
}

spec fn ListedChain.lists_starts(self, states: [State]) -> Bool {
  every state: State { states.has(state) == @is_start(state) }
}

spec fn ListedChain.tracks(self, tracked: List<Int>, state: State) -> Bool {
  @states.position(state) is some(position) and tracked.has(position)
}

spec fn ListedChain.stays_in_list(self, tracked: List<Int>, step: Step) -> Bool {
  every state: State {
    if @tracks(tracked, state) { @is_start(@next_state(step.seed, state, step.steps_ago)) }
  }
}

// Whether the report has a move that the update really makes at this step, to an unlisted state.
spec fn ListedChain.reports_move(self, report: UnlistedState<State>, step: Step) -> Bool {
  report.step == step
    and @update.makes(report.move, report.move.from, step)
    and not @is_start(report.move.to)
}

// Whether some start is at this position, in a pass from `depth` with `steps_left` to go.
spec fn ListedChain.is_occupied(
  self,
  position: Int,
  seed: i128,
  depth: Int,
  steps_left: Int,
) -> Bool {
  any start: State {
    @is_start(start)
      and @states.position(replayed(self, seed, start, depth, steps_left)) == position
  }
}

// Whether this step takes the state at one position to the state at the other.
spec fn ListedChain.moves_to(self, from: Int, to: Int, step: Step) -> Bool {
  0 <= from < @states.size
    and @states.position(@next_state(step.seed, @states.key_at(from), step.steps_ago)) == to
}

// Whether `next` has just the states that this step takes the tracked ones to.
spec fn ListedChain.leads_to(self, tracked: List<Int>, next: List<Int>, step: Step) -> Bool {
  (every from in tracked {
    any to in next { @moves_to(from, to, step) }
  })
    and every to in next {
      any from in tracked { @moves_to(from, to, step) }
    }
}

spec fn ListedChain.are_positions_of(self, tracked: List<Int>, states: [State]) -> Bool {
  tracked.all_distinct(position => position)
    and (every state in states { @tracks(tracked, state) })
    and every position in tracked {
      any state in states { @states.position(state) == position }
    }
}
