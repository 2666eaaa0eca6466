// Finding out why a path missed its sample, by comparing its pass with the draw's.

part of ordered

// Fails with the oldest crossing or tie between the draw's pass, from `depth`, and one from
// `further` back that ended in another state.
//
// The deeper pass is between the bottom and the top when they set out from `depth`. If it had
// stayed between them, it would have ended where they meet.
fn OrderedChain.report_miss(self, seed: i128, depth: Int, further: Int) -> never
    fails OrderBroken<State> {
  spec is_miss = contradicts_sample(self, seed, depth, further)

  claim if is_miss and fails report { @is_real_breach(report, seed) }

  var between = copy @bottom
  for steps_left in reverse depth..further {
    invariant identical(between, replayed(self, seed, @bottom, further, steps_left))

    between = @update.apply(between, Step { seed, steps_ago: steps_left + 1 })
  }

  proof if is_miss { breach_stays_seen(self, seed, further, depth, 0) }
  var pair = @every_start()
  for steps_left in reverse 0..depth {
    invariant @is_tracking(pair, seed, depth, steps_left)
    invariant if is_miss {
      identical(between, replayed(self, seed, @bottom, further, steps_left))
    }

    invariant if is_miss and steps_left < depth { @is_between(between, pair.states()) }

    proof if is_miss {
      breach_stays_seen(self, seed, depth, steps_left, 0)
      breach_stays_seen(self, seed, further, steps_left, 0)
    }

    step = Step { seed, steps_ago: steps_left + 1 }
    between = @checked_between(between, pair, step)
    pair = @after_step(pair, step)
  }

  // This shows that a miss always gets a report, for states that can't be `==` and still differ.
  prove not is_miss
  panic("the chain's order tells equal states apart")
}

// Takes a step from a state that's between the tracked pair, and checks that it stays there.
//
// This makes the pair's moves for itself, since `after_step` drops the upper state when the two
// meet. That can be `==` to the lower one and still differ, and a report needs the real move.
fn OrderedChain.checked_between(self, state: State, pair: TrackedPair<State>, step: Step) -> State
    fails OrderBroken<State> {
  spec lowest = pair.states().0
  spec highest = pair.states().1
  spec next = moved(@update, step.seed, state, step.steps_ago)
  spec was_between = (lowest == state or @precedes(lowest, state))
    and (state == highest or @precedes(state, highest))

  claim if succeeds { identical(result, next) }

  // The two passes have already checked these moves against the bounds.
  claim if @is_within(next) and @keeps_order(lowest, highest, step) {
    succeeds == (@keeps_order(lowest, state, step) and @keeps_order(state, highest, step))
      and if was_between and fails report { @is_real_breach(report, step.seed) }
  }

  (lower, upper) = match pair {
    :apart(low, high) => (low, high)
    :met(both) => (both, both)
  }

  move = Move { from: copy state, to: @update.apply(state, step) }
  @check_order(Move { from: copy lower, to: @update.apply(lower, step) }, move, step)
  @check_order(move, Move { from: copy upper, to: @update.apply(upper, step) }, step)
  move.to
}

fn OrderedChain.check_order(self, lower: Move<State>, upper: Move<State>, step: Step)
    fails OrderBroken<State> {
  if lower.to == upper.to or @is_below(lower.to, upper.to) { return }
  fail @crossing_or_tie(lower, upper, step)
}
