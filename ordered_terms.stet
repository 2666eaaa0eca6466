// What the claims mean by states being in order, and by a report being true.

part of ordered

// The declared order, for claims. A spec needs a value for every input, so this is false if the
// user's order doesn't return.
pub spec fn OrderedChain.precedes(self, lower: State, upper: State) -> Bool {
  @compare(lower, upper) returns _ and @compare(lower, upper)
}

// `returns _` can only be asked of a named function, and not of a stored one.
fn OrderedChain.compare(self, lower: State, upper: State) -> Bool { @is_at_most(lower, upper) }

pub spec fn OrderedChain.is_within(self, state: State) -> Bool {
  @precedes(@bottom, state) and @precedes(state, @top)
}

// Whether the bottom and the top are in order, as every chain's from `new` are.
pub spec fn OrderedChain.has_valid_bounds(self) -> Bool {
  @is_within(@bottom) and @is_within(@top) and (@bottom == @top or not @precedes(@top, @bottom))
}

// What a user promises of an ordered chain: the update preserves the order and stays between the
// bottom and the top, and no two different states are each at most the other.
internal spec fn is_monotone<State: Owned + Copy + Equal>(
  chain: OrderedChain<State>,
  seed: i128,
) -> Bool {
  (every start: State {
    if chain.is_start(start) { chain.is_within(start) }
  })
    and (every a: State, b: State {
      if chain.precedes(a, b) and chain.precedes(b, a) { a == b }
    })
    and (every state: State, steps_ago: Int {
      if chain.is_within(state) { chain.is_within(chain.next_state(seed, state, steps_ago)) }
    })
    and every a: State, b: State, steps_ago: Int {
      if chain.is_within(a) and chain.is_within(b) and chain.precedes(a, b) {
        chain.precedes(chain.next_state(seed, a, steps_ago), chain.next_state(seed, b, steps_ago))
      }
    }
}

spec fn TrackedPair.states<State: Owned + Copy>(self) -> (State, State) {
  match self {
    :apart(lower, upper) => (lower, upper)
    :met(state) => (state, state)
  }
}

// Where the bottom and the top really are, in a pass from `depth` with `steps_left` to go.
spec fn OrderedChain.pair_at(self, seed: i128, depth: Int, steps_left: Int) -> (State, State) {
  (replayed(self, seed, @bottom, depth, steps_left), replayed(self, seed, @top, depth, steps_left))
}

// Two different states that tie aren't in order.
spec fn OrderedChain.are_in_order(self, lower: State, upper: State) -> Bool {
  is_below = @precedes(lower, upper) and not @precedes(upper, lower)
  (lower == upper or is_below) and @is_within(lower) and @is_within(upper)
}

spec fn OrderedChain.is_between(self, state: State, pair: (State, State)) -> Bool {
  @are_in_order(pair.0, state) and @are_in_order(state, pair.1)
}

spec fn OrderedChain.keeps_order(self, lower: State, upper: State, step: Step) -> Bool {
  lower_to = moved(@update, step.seed, lower, step.steps_ago)
  upper_to = moved(@update, step.seed, upper, step.steps_ago)
  @are_in_order(lower_to, upper_to)
}

spec fn OrderedChain.reports_breach(
  self,
  report: OrderBroken<State>,
  lower: State,
  upper: State,
  step: Step,
) -> Bool {
  @reports_escape(report, lower, step)
    or @reports_escape(report, upper, step)
    or @reports_crossing_or_tie(report, lower, upper, step)
}

spec fn OrderedChain.reports_escape(
  self,
  report: OrderBroken<State>,
  from: State,
  step: Step,
) -> Bool {
  report.step == step and match report.breach {
    :escaped_bottom(move, bottom) => @update.makes(move, from, step)
      and identical(bottom, @bottom)
      and not @precedes(bottom, move.to)
    :escaped_top(move, top) =>
      @update.makes(move, from, step) and identical(top, @top) and not @precedes(move.to, top)
    :crossed(_, _) | :tied(_, _) => false
  }
}

// Neither of these is reported if a state left the bounds.
spec fn OrderedChain.reports_crossing_or_tie(
  self,
  report: OrderBroken<State>,
  lower: State,
  upper: State,
  step: Step,
) -> Bool {
  report.step == step
    and report.breach is :crossed(low, high) | :tied(low, high)
    and @update.makes(low, lower, step)
    and @update.makes(high, upper, step)
    and @is_within(low.to)
    and @is_within(high.to)
    and if report.breach is :tied(_, _) {
      low.to != high.to and @precedes(low.to, high.to) and @precedes(high.to, low.to)
    } else {
      not @precedes(low.to, high.to)
    }
}

// Whether the report tells truly of a crossing or a tie between two states that were in order. They
// needn't be from the same pass.
spec fn OrderedChain.is_real_breach(self, report: OrderBroken<State>, seed: i128) -> Bool {
  report.step.seed == seed
    and report.breach is :crossed(lower, upper) | :tied(lower, upper)
    and @precedes(lower.from, upper.from)
    and @reports_breach(report, lower.from, upper.from, report.step)
}

// Whether a deeper pass contradicts the seed's sample, and the report is of a real breach.
spec fn OrderedChain.explains_miss(self, report: OrderBroken<State>, seed: i128) -> Bool {
  @is_real_breach(report, seed)
    and any depth: Int, further: Int { contradicts_sample(self, seed, depth, further) }
}
