// Making a listed chain, and drawing from it.

import perfectsample { ListedChain, NoStates }
import random { Rng }
import ./model { Rule, by_rules, chi_squared, lopsided, plain_draw, present_state, states_below }

test "a draw agrees with the plain version" (rules: List<Rule>, seed: i128) {
  chain = ListedChain(states_below(5), by_rules(_, _, rules))
  expect chain.draw(seed) == plain_draw(states_below(5), by_rules(_, _, rules), seed)
}

test "any start much further back ends in the sample" (rules: List<Rule>, seed: i128) {
  sample = ListedChain(states_below(5), by_rules(_, _, rules)).draw(seed)
  for start in 0..5 {
    expect present_state(by_rules(_, _, rules), seed, start, 777) == sample
  }
}

test "the order of the states, and repeats, make no difference" (rules: List<Rule>, seed: i128) {
  shuffled = ListedChain([3, 0, 4, 3, 1, 2, 0], by_rules(_, _, rules))
  expect shuffled.draw(seed) == ListedChain(states_below(5), by_rules(_, _, rules)).draw(seed)
}

test "samples aren't biased toward the state where starts meet" {
  chain = ListedChain([0, 1], lopsided)
  var counts = [0; 2]
  for seed in 0..20_000 { counts[chain.draw(seed)] += 1 }
  expect chi_squared(counts, [2.0, 1.0]) < 10.83  // An exact sampler passes 999 times in 1,000.
}

// Each state uses a different count of random numbers.
fn greedy(state: Int, edit numbers: Rng) -> Int {
  for _ in 0..state { _ = numbers.next() }
  numbers.below(4)
}

test "the numbers that one start uses don't shift those of another" (seed: i128) {
  expect ListedChain(states_below(4), greedy).draw(seed)
    == plain_draw(states_below(4), greedy, seed)
}

fn fade(word: Text, edit numbers: Rng) -> Text {
  if numbers.chance(0.5) { "gone" } else { word }
}

test "a state that the chain leaves for good is never drawn" (seed: i128) {
  expect ListedChain<Text>(["here", "there", "gone"], fade).draw(seed) == "gone"
}

test "a chain with one state gives that state" {
  expect ListedChain<Text>(["gone"], fade).draw(1) == "gone"
}

test "a chain needs a state" {
  expect ListedChain<Int>([], lopsided) fails NoStates {}
  expect "{NoStates {}}" == "a chain needs at least one state"
}
