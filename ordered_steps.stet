// Taking a step from the tracked pair, and checking it against the order.

part of ordered

// Where a pass has taken the bottom and the top. Once they've met, each step takes only one update.
internal type TrackedPair<State: Owned> = apart(lower: State, upper: State) | met(State)

pub OrderedChain<State> is Coupling {
  State = State
  Tracked = TrackedPair<State>

  spec fn next_state(self, seed: i128, state: State, steps_ago: Int) -> State {
    moved(@update, seed, state, steps_ago)
  }

  spec fn is_start(self, state: State) -> Bool { state == @bottom or state == @top }

  spec fn is_tracking(
    self,
    tracked: TrackedPair<State>,
    seed: i128,
    depth: Int,
    steps_left: Int,
  ) -> Bool {
    (lowest, highest) = @pair_at(seed, depth, steps_left)
    have_met = steps_left < depth and lowest == highest
    tracked.states() == (lowest, highest) and (tracked is :met(_)) == have_met
  }

  spec fn keeps_promise(self, seed: i128, depth: Int, steps_left: Int) -> Bool {
    (lowest, highest) = @pair_at(seed, depth, steps_left)
    @are_in_order(lowest, highest)
  }

  spec fn is_true_report(
    self,
    report: OrderBroken<State>,
    seed: i128,
    depth: Int,
    steps_left: Int,
  ) -> Bool {
    (lowest, highest) = @pair_at(seed, depth, steps_left)
    report.step.seed == seed
      and report.step.steps_ago == steps_left
      and @reports_breach(report, lowest, highest, report.step)
  }

  fn every_start(self) -> TrackedPair<State> { :apart(@bottom, @top) }

  fn after_step(self, tracked: TrackedPair<State>, step: Step) -> TrackedPair<State>
      fails OrderBroken<State> {
    spec lowest = tracked.states().0
    spec highest = tracked.states().1

    claim succeeds == @keeps_order(lowest, highest, step)
    claim if fails report { @reports_breach(report, lowest, highest, step) }

    match tracked {
      :apart(lower, upper) => {
        next_lower = @checked_update(lower, step)
        next_upper = @checked_update(upper, step)
        if next_lower == next_upper { return :met(next_lower) }
        if @is_below(next_lower, next_upper) { return :apart(next_lower, next_upper) }

        lower_move = Move { from: copy lower, to: next_lower }
        upper_move = Move { from: copy upper, to: next_upper }
        fail @crossing_or_tie(lower_move, upper_move, step)
      }
      :met(state) => :met(@checked_update(state, step))
    }
  }

  spec fn settles_on(self, seed: i128, depth: Int, steps_left: Int, state: State) -> Bool {
    all_are_in(self, seed, depth, steps_left, state)
  }

  fn agreed_state(self, tracked: TrackedPair<State>) -> State? {
    if tracked is :met(state) { state } else { none }
  }
}

// Takes a step from one state, and checks that it ends between the bottom and the top.
fn OrderedChain.checked_update(self, from: State, step: Step) -> State fails OrderBroken<State> {
  spec next = moved(@update, step.seed, from, step.steps_ago)

  claim succeeds == @is_within(next)
  claim if succeeds { identical(result, next) }
  claim if fails report { @reports_escape(report, from, step) }

  to = @update.apply(from, step)
  if not @is_at_most(@bottom, to) {
    fail OrderBroken { step, breach: :escaped_bottom(Move { from: copy from, to }, @bottom) }
  }

  if not @is_at_most(to, @top) {
    fail OrderBroken { step, breach: :escaped_top(Move { from: copy from, to }, @top) }
  }

  to
}

fn OrderedChain.is_below(self, lower: State, upper: State) -> Bool {
  @is_at_most(lower, upper) and not @is_at_most(upper, lower)
}

// The report on two moves that end in different states, of which the lower isn't below the upper.
fn OrderedChain.crossing_or_tie(
  self,
  take lower: Move<State>,
  take upper: Move<State>,
  step: Step,
) -> OrderBroken<State> {
  is_tie = @is_at_most(lower.to, upper.to)
  OrderBroken { step, breach: if is_tie { :tied(lower, upper) } else { :crossed(lower, upper) } }
}
