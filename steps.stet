// The steps of the past, and the random numbers that belong to each.

import random { Rng }

// One step in a seed's past. The step that ends at the present is 1 step ago.
pub data Step { seed: i128, steps_ago: Int }

// What an update did to one state.
pub data Move<State: Owned> { from: State, to: State }

// Returns the generator that an update is given at this step.
//
// It depends on nothing but the seed and the step, so a replay gets the same numbers without
// storing any. That holds however many numbers other steps or other starts have used.
pub fn Step.numbers(self) -> Rng { random.stream(@seed, @steps_ago) }

// Takes this step from one state. Every call of a user's update goes through here.
internal fn Step.apply<State>(self, update: fn(State, edit Rng) -> State, state: State) -> State {
  var numbers = @numbers()
  update(state, edit numbers)
}
