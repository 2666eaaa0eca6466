// The steps of the past, and the random numbers that belong to each.

import random { Rng }
import ./past { moved }
import ./printable { Printable }
import ./site_past { key_of }

// One step in a seed's past. The step that ends at the present is 1 step ago.
pub data Step { seed: i128, steps_ago: Int } where steps_ago >= 1

// What an update did to one state.
pub data Move<State: Owned> { from: State, to: State }

Move<State: Owned + Printable> is Shown {
  fn text(self) -> LogLine { "from {@from.printed()} to {@to.printed()}" }
}

// Returns the generator that an update is given at this step.
//
// It depends on nothing but the seed and the step, so a replay gets the same numbers without
// storing any. That holds however many numbers other steps or other starts have used.
//
// `random.stream` only adds a multiple of its index to its seed. If that seed were the same at each
// step, even a scrambled one, some pairs of seeds would share a whole past, a few steps apart.
pub fn Step.numbers(self) -> Rng {
  random.stream(scrambled(@seed) ^ scrambled(@steps_ago), @steps_ago)
}

// The step's first number, which is all that a chain of sites draws from it.
internal fn Step.key(self) -> u64 {
  claim result == key_of(@seed, @steps_ago)

  var numbers = @numbers()
  numbers.next()
}

// Returns a site's generator, in the step whose first number is `key`. Each site has its own, since
// how many numbers the sites before it drew can depend on their neighbors' values.
internal fn site_numbers(key: u64, site: Int) -> Rng { random.stream(key ^ scrambled(site), site) }

// Mixes a number's low 64 bits, and loses none of them.
fn scrambled(number: i128) -> u64 {
  var numbers = random.new(number)
  numbers.next()
}

// A listed or ordered chain's update. Like any stored function, it can't reach the clock or another
// source of chance.
internal data Update<State: Owned + Copy> { function: fn(State, edit Rng) -> State }

// Takes a step from one state. Each call makes its own generator, so the numbers that one start
// uses don't shift those of another.
internal fn Update.apply(self, state: State, step: Step) -> State {
  claim identical(result, moved(self, step.seed, state, step.steps_ago))

  var numbers = step.numbers()
  @function(state, edit numbers)
}

// Whether this is the move that the update really makes from `from` at this step.
internal spec fn Update.makes(self, move: Move<State>, from: State, step: Step) -> Bool {
  identical(move.from, from) and identical(move.to, moved(self, step.seed, from, step.steps_ago))
}
