// Chains whose update preserves an order that has a bottom and a top. Every other start stays
// between those two, so only they are tracked, however many states there are.
//
// The *bounds* are always the bottom and the top themselves. The two states that a pass has taken
// them to are its *tracked pair*.

import random { Rng }
import ./attempt { Attempt }
import ./checkpoint { BadCheckpoint, Checkpoint, Progress }
import ./coupling { Coupling }
import ./past {
  all_are_in, breach_stays_seen, contradicts_sample, ends_in_breach, ends_in_path, ends_in_sample,
  is_path_report, moved, replayed,
}
import ./path { find_path }
import ./printable { Printable }
import ./resumable { Resumable, is_genuine, is_plausible }
import ./search { Search }
import ./steps { Move, Step, Update }

pub type OrderedChain<State: Owned + Copy + Equal> {
  pub readonly bottom: State,
  pub readonly top: State,
  is_at_most: fn(State, State) -> Bool,
  update: Update<State>,
}

// What's wrong with a declared order, as far as its bottom and top show.
pub type InvalidOrder = strict | bottom_not_below_top | top_ties_with_bottom

InvalidOrder is Shown {
  fn text(self) -> Text {
    match self {
      :strict => "is_at_most has to be true of a state and itself"
      :bottom_not_below_top => "is_at_most has to be true of the bottom and the top"
      :top_ties_with_bottom => "is_at_most can't be true both ways of a different bottom and top"
    }
  }
}

// The update broke the declared order at this step, so the bottom and the top can't be trusted to
// stand for the other starts.
pub data OrderBroken<State: Owned> { step: Step, breach: Breach<State> }

OrderBroken<State: Owned + Printable> is Shown {
  fn text(self) -> LogLine { "at {@step}, {@breach}" }
}

pub type Breach<State: Owned> =
  // `lower.from` was at most `upper.from`, but `lower.to` isn't at most `upper.to`.
  | crossed(lower: Move<State>, upper: Move<State>)
  // The bottom isn't at most `move.to`.
  | escaped_bottom(move: Move<State>, bottom: State)
  // `move.to` isn't at most the top.
  | escaped_top(move: Move<State>, top: State)
  // `lower.to` and `upper.to` are different, yet each is at most the other.
  | tied(lower: Move<State>, upper: Move<State>)

Breach<State: Owned + Printable> is Shown {
  fn text(self) -> LogLine {
    match self {
      :crossed(lower, upper) =>
        "the update broke the order: the lower state went {lower}, and the upper one {upper}"
      :escaped_bottom(move, bottom) =>
        "the update went {move}, which isn't at least the bottom, {bottom.printed()}"
      :escaped_top(move, top) =>
        "the update went {move}, which isn't at most the top, {top.printed()}"
      :tied(lower, upper) =>
        "two different states tie: the lower state went {lower}, and the upper one {upper}"
    }
  }
}

// Makes a chain from a partial order, its least and greatest states, and an update that returns the
// state after the one that it's given. Given the same numbers, the update has to keep any two
// states in order.
pub fn OrderedChain.new(
  take bottom: State,
  take top: State,
  take is_at_most: fn(State, State) -> Bool,
  take update: fn(State, edit Rng) -> State,
) -> OrderedChain<State> fails InvalidOrder {
  spec declared = old OrderedChain { bottom, top, is_at_most, update: Update { function: update } }

  claim succeeds == declared.has_valid_bounds()
  claim if succeeds { identical(result, declared) }

  if not (is_at_most(bottom, bottom) and is_at_most(top, top)) { fail :strict }
  if not is_at_most(bottom, top) { fail :bottom_not_below_top }
  if is_at_most(top, bottom) and top != bottom { fail :top_ties_with_bottom }
  OrderedChain { bottom, top, is_at_most, update: Update { function: update } }
}

// Returns an exact sample. The same seed gives the same sample, so use a new one for each draw.
// This never returns if the starts never meet. To limit the work, use `start`.
pub fn OrderedChain.draw(self, seed: i128) -> State fails OrderBroken<State> {
  claim if succeeds {
    any depth: Int { ends_in_sample(self, seed, depth, result) }
  }

  claim if fails report {
    any depth: Int {
      ends_in_breach(self, seed, depth, report.step.steps_ago)
        and @is_true_report(report, seed, depth, report.step.steps_ago)
    }
  }

  var search = Search.new(self, seed)
  search.finish(self)
}

// Returns the last `length` states, oldest first, which end in the sample that `draw` gives. Unless
// `length` is 0, this gives any report that `draw` would, and like `draw` it may never return. If a
// broken order would make them end in another state, it reports a crossing or a tie.
pub fn OrderedChain.draw_path(self, seed: i128, length: Size) -> List<State>
    fails OrderBroken<State> {
  claim if succeeds {
    result.size == length and (length == 0 or ends_in_path(self, seed, result))
  }

  claim if fails report {
    is_path_report(self, seed, length, report) or (length > 1 and @explains_miss(report, seed))
  }

  match take find_path(self, seed, length) {
    :found(path) => path
    :misses_sample(depth, further) => @report_miss(seed, depth, further)
  }
}

// Begins a draw that can be run a few steps at a time.
pub fn OrderedChain.start(self, seed: i128) -> Attempt<OrderedChain<State>> {
  claim result.is_drawing(self, seed) and result.steps_taken() == 0

  Attempt.new(self, seed)
}

// Carries on from an attempt's checkpoint. The update has to be the one that the attempt had, which
// can't be checked, since a checkpoint holds only states. No step is taken again, so an edited
// checkpoint is only refused if it's plain that no attempt made it.
pub fn OrderedChain.resume(self, saved: Checkpoint<State>) -> Attempt<OrderedChain<State>>
    fails BadCheckpoint {
  claim if is_genuine(self, saved) and saved.depth <= 1 << 60 {
    succeeds and result.is_drawing(self, saved.seed)
  }

  claim if succeeds { result.is_at(saved) and is_plausible(self, saved) }

  Attempt.restore(self, saved)
}

// Where a pass has taken the bottom and the top. Once they've met, each step takes only one update.
internal type TrackedPair<State: Owned> = apart(lower: State, upper: State) | met(State)

pub OrderedChain<State> is Coupling {
  State = State
  Tracked = TrackedPair<State>

  spec fn next_state(self, seed: i128, state: State, steps_ago: Int) -> State {
    moved(@update, seed, state, steps_ago)
  }

  spec fn is_start(self, state: State) -> Bool { state == @bottom or state == @top }

  spec fn is_tracking(
    self,
    tracked: TrackedPair<State>,
    seed: i128,
    depth: Int,
    steps_left: Int,
  ) -> Bool {
    (lowest, highest) = @pair_at(seed, depth, steps_left)
    have_met = steps_left < depth and lowest == highest
    tracked.states() == (lowest, highest) and (tracked is :met(_)) == have_met
  }

  spec fn keeps_promise(self, seed: i128, depth: Int, steps_left: Int) -> Bool {
    (lowest, highest) = @pair_at(seed, depth, steps_left)
    @are_in_order(lowest, highest)
  }

  spec fn is_true_report(
    self,
    report: OrderBroken<State>,
    seed: i128,
    depth: Int,
    steps_left: Int,
  ) -> Bool {
    (lowest, highest) = @pair_at(seed, depth, steps_left)
    report.step.seed == seed
      and report.step.steps_ago == steps_left
      and @reports_breach(report, lowest, highest, report.step)
  }

  fn every_start(self) -> TrackedPair<State> { :apart(@bottom, @top) }

  fn after_step(self, tracked: TrackedPair<State>, step: Step) -> TrackedPair<State>
      fails OrderBroken<State> {
    spec lowest = tracked.states().0
    spec highest = tracked.states().1

    claim succeeds == @keeps_order(lowest, highest, step)
    claim if fails report { @reports_breach(report, lowest, highest, step) }

    match tracked {
      :apart(lower, upper) => {
        next_lower = @checked_update(lower, step)
        next_upper = @checked_update(upper, step)
        if next_lower == next_upper { return :met(next_lower) }
        if @is_below(next_lower, next_upper) { return :apart(next_lower, next_upper) }

        lower_move = Move { from: copy lower, to: next_lower }
        upper_move = Move { from: copy upper, to: next_upper }
        fail @crossing_or_tie(lower_move, upper_move, step)
      }
      :met(state) => :met(@checked_update(state, step))
    }
  }

  spec fn settles_on(self, seed: i128, depth: Int, steps_left: Int, state: State) -> Bool {
    all_are_in(self, seed, depth, steps_left, state)
  }

  fn agreed_state(self, tracked: TrackedPair<State>) -> State? {
    if tracked is :met(state) { state } else { none }
  }
}

pub OrderedChain<State> is Resumable {
  Saved = Checkpoint<State>

  spec fn is_described_by(self, saved: Checkpoint<State>) -> Bool {
    saved.starts == [@bottom, @top]
  }

  spec fn holds_starts(self, saved: Checkpoint<State>) -> Bool { saved.tracked == [@bottom, @top] }

  spec fn could_track(self, saved: Checkpoint<State>) -> Bool {
    match saved.tracked {
      [state] => @is_within(state)
      [lower, upper] => lower != upper and @are_in_order(lower, upper)
      else => false
    }
  }

  spec fn holds_tracked(self, saved: Checkpoint<State>) -> Bool {
    (lowest, highest) = @pair_at(saved.seed, saved.depth, saved.steps_left)
    if saved.steps_left < saved.depth and lowest == highest {
      saved.tracked == [lowest]
    } else {
      saved.tracked == [lowest, highest]
    }
  }

  fn checkpoint_of(self, progress: Progress, tracked: TrackedPair<State>) -> Checkpoint<State> {
    states: List<State> = match tracked {
      :apart(lower, upper) => [copy lower, copy upper]
      :met(state) => [copy state]
    }

    Progress { version, seed, depth, steps_left } = progress
    Checkpoint { version, seed, depth, steps_left, starts: [@bottom, @top], tracked: states }
  }

  fn recognizes(self, saved: Checkpoint<State>) -> Bool { @has_starts(saved.starts) }

  fn tracked_in(self, saved: Checkpoint<State>, has_stepped: Bool) -> TrackedPair<State>? {
    states = saved.tracked
    if not has_stepped {
      return if @has_starts(states) { @every_start() } else { none }
    }

    if not states.all(state => @is_at_most(@bottom, state) and @is_at_most(state, @top)) {
      return none
    }

    match states {
      [state] => :met(state)
      [lower, upper] if lower != upper and @is_below(lower, upper) => :apart(lower, upper)
      else => none
    }
  }
}

fn OrderedChain.has_starts(self, starts: [State]) -> Bool {
  starts is [bottom, top] and bottom == @bottom and top == @top
}

// Fails with the oldest crossing or tie between the draw's pass, from `depth`, and one from
// `further` back that ended in another state.
//
// The deeper pass is between the bottom and the top when they set out from `depth`. If it had
// stayed between them, it would have ended where they meet.
fn OrderedChain.report_miss(self, seed: i128, depth: Int, further: Int) -> never
    fails OrderBroken<State> {
  spec is_miss = contradicts_sample(self, seed, depth, further)

  claim if is_miss and fails report { @is_real_breach(report, seed) }

  var between = copy @bottom
  for steps_left in reverse depth..further {
    invariant identical(between, replayed(self, seed, @bottom, further, steps_left))

    between = @update.apply(between, Step { seed, steps_ago: steps_left + 1 })
  }

  proof if is_miss { breach_stays_seen(self, seed, further, depth, 0) }
  var pair = @every_start()
  for steps_left in reverse 0..depth {
    invariant @is_tracking(pair, seed, depth, steps_left)
    invariant identical(between, replayed(self, seed, @bottom, further, steps_left))
    invariant if is_miss and steps_left < depth { @is_between(between, pair.states()) }

    proof if is_miss {
      breach_stays_seen(self, seed, depth, steps_left, 0)
      breach_stays_seen(self, seed, further, steps_left, 0)
    }

    step = Step { seed, steps_ago: steps_left + 1 }
    between = @checked_between(between, pair, step)
    pair = @after_step(pair, step)
  }

  // This shows that a miss always gets a report, for states that can't be `==` and still differ.
  prove not is_miss
  panic("the chain's order tells equal states apart")
}

// Takes a step from a state that's between the tracked pair, and checks that it stays there.
//
// This makes the pair's moves for itself, since `after_step` drops the upper state when the two
// meet. That can be `==` to the lower one and still differ, and a report needs the real move.
fn OrderedChain.checked_between(self, state: State, pair: TrackedPair<State>, step: Step) -> State
    fails OrderBroken<State> {
  spec lowest = pair.states().0
  spec highest = pair.states().1
  spec next = moved(@update, step.seed, state, step.steps_ago)
  spec was_between = (lowest == state or @precedes(lowest, state))
    and (state == highest or @precedes(state, highest))

  claim if succeeds { identical(result, next) }

  // The two passes have already checked these moves against the bounds.
  claim if @is_within(next) and @keeps_order(lowest, highest, step) {
    succeeds == (@keeps_order(lowest, state, step) and @keeps_order(state, highest, step))
      and if was_between and fails report { @is_real_breach(report, step.seed) }
  }

  (lower, upper) = match pair {
    :apart(low, high) => (low, high)
    :met(both) => (both, both)
  }

  move = Move { from: copy state, to: @update.apply(state, step) }
  @check_order(Move { from: copy lower, to: @update.apply(lower, step) }, move, step)
  @check_order(move, Move { from: copy upper, to: @update.apply(upper, step) }, step)
  move.to
}

fn OrderedChain.check_order(self, lower: Move<State>, upper: Move<State>, step: Step)
    fails OrderBroken<State> {
  if lower.to == upper.to or @is_below(lower.to, upper.to) { return }
  fail @crossing_or_tie(lower, upper, step)
}

// The report on two moves that end in different states, of which the lower isn't below the upper.
fn OrderedChain.crossing_or_tie(
  self,
  take lower: Move<State>,
  take upper: Move<State>,
  step: Step,
) -> OrderBroken<State> {
  is_tie = @is_at_most(lower.to, upper.to)
  OrderBroken { step, breach: if is_tie { :tied(lower, upper) } else { :crossed(lower, upper) } }
}

fn OrderedChain.is_below(self, lower: State, upper: State) -> Bool {
  @is_at_most(lower, upper) and not @is_at_most(upper, lower)
}

// Takes a step from one state, and checks that it ends between the bottom and the top.
fn OrderedChain.checked_update(self, from: State, step: Step) -> State fails OrderBroken<State> {
  spec next = moved(@update, step.seed, from, step.steps_ago)

  claim succeeds == @is_within(next)
  claim if succeeds { identical(result, next) }
  claim if fails report { @reports_escape(report, from, step) }

  to = @update.apply(from, step)
  if not @is_at_most(@bottom, to) {
    fail OrderBroken { step, breach: :escaped_bottom(Move { from: copy from, to }, @bottom) }
  }

  if not @is_at_most(to, @top) {
    fail OrderBroken { step, breach: :escaped_top(Move { from: copy from, to }, @top) }
  }

  to
}

// The declared order, for claims. A spec needs a value for every input, so this is false if the
// user's order doesn't return.
pub spec fn OrderedChain.precedes(self, lower: State, upper: State) -> Bool {
  @compare(lower, upper) returns _ and @compare(lower, upper)
}

// `returns _` can only be asked of a named function, and not of a stored one.
fn OrderedChain.compare(self, lower: State, upper: State) -> Bool { @is_at_most(lower, upper) }

pub spec fn OrderedChain.is_within(self, state: State) -> Bool {
  @precedes(@bottom, state) and @precedes(state, @top)
}

// Whether the bottom and the top are in order, as every chain's from `new` are.
pub spec fn OrderedChain.has_valid_bounds(self) -> Bool {
  @is_within(@bottom) and @is_within(@top) and (@bottom == @top or not @precedes(@top, @bottom))
}

spec fn TrackedPair.states<State: Owned + Copy>(self) -> (State, State) {
  match self {
    :apart(lower, upper) => (lower, upper)
    :met(state) => (state, state)
  }
}

// Where the bottom and the top really are, in a pass from `depth` with `steps_left` to go.
spec fn OrderedChain.pair_at(self, seed: i128, depth: Int, steps_left: Int) -> (State, State) {
  (replayed(self, seed, @bottom, depth, steps_left), replayed(self, seed, @top, depth, steps_left))
}

// Two different states that tie aren't in order.
spec fn OrderedChain.are_in_order(self, lower: State, upper: State) -> Bool {
  is_below = @precedes(lower, upper) and not @precedes(upper, lower)
  (lower == upper or is_below) and @is_within(lower) and @is_within(upper)
}

spec fn OrderedChain.is_between(self, state: State, pair: (State, State)) -> Bool {
  @are_in_order(pair.0, state) and @are_in_order(state, pair.1)
}

// Whether a deeper pass contradicts the seed's sample, and the report is of a real breach.
spec fn OrderedChain.explains_miss(self, report: OrderBroken<State>, seed: i128) -> Bool {
  @is_real_breach(report, seed)
    and any depth: Int, further: Int { contradicts_sample(self, seed, depth, further) }
}

// Whether the report tells truly of a crossing or a tie between two states that were in order. They
// needn't be from the same pass.
spec fn OrderedChain.is_real_breach(self, report: OrderBroken<State>, seed: i128) -> Bool {
  report.step.seed == seed
    and report.breach is :crossed(lower, upper) | :tied(lower, upper)
    and @precedes(lower.from, upper.from)
    and @reports_breach(report, lower.from, upper.from, report.step)
}

spec fn OrderedChain.keeps_order(self, lower: State, upper: State, step: Step) -> Bool {
  lower_to = moved(@update, step.seed, lower, step.steps_ago)
  upper_to = moved(@update, step.seed, upper, step.steps_ago)
  @are_in_order(lower_to, upper_to)
}

spec fn OrderedChain.reports_breach(
  self,
  report: OrderBroken<State>,
  lower: State,
  upper: State,
  step: Step,
) -> Bool {
  @reports_escape(report, lower, step)
    or @reports_escape(report, upper, step)
    or @reports_crossing_or_tie(report, lower, upper, step)
}

spec fn OrderedChain.reports_escape(
  self,
  report: OrderBroken<State>,
  from: State,
  step: Step,
) -> Bool {
  report.step == step and match report.breach {
    :escaped_bottom(move, bottom) => @update.makes(move, from, step)
      and identical(bottom, @bottom)
      and not @precedes(bottom, move.to)
    :escaped_top(move, top) =>
      @update.makes(move, from, step) and identical(top, @top) and not @precedes(move.to, top)
    :crossed(_, _) | :tied(_, _) => false
  }
}

// Neither of these is reported if a state left the bounds.
spec fn OrderedChain.reports_crossing_or_tie(
  self,
  report: OrderBroken<State>,
  lower: State,
  upper: State,
  step: Step,
) -> Bool {
  report.step == step
    and report.breach is :crossed(low, high) | :tied(low, high)
    and @update.makes(low, lower, step)
    and @update.makes(high, upper, step)
    and @is_within(low.to)
    and @is_within(high.to)
    and if report.breach is :tied(_, _) {
      low.to != high.to and @precedes(low.to, high.to) and @precedes(high.to, low.to)
    } else {
      not @precedes(low.to, high.to)
    }
}
