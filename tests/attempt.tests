// Attempts on listed and ordered chains, a few steps at a time.

import perfectsample {
  Attempt, Checkpoint, ListedChain, Move, OrderBroken, OrderedChain, UnlistedState, at_most,
}
import ./model {
  Budget, Rule, by_rules, drain, flip, order_preserving, plain_draw, queue, states_below,
}

test "pauses don't change a listed chain's sample" (
  rules: List<Rule>,
  seed: i128,
  budgets: List<Budget>,
) {
  expected = plain_draw(states_below(5), by_rules(_, _, rules), seed)
  var attempt = ListedChain(states_below(5), by_rules(_, _, rules)).start(seed)
  for budget in budgets {
    if attempt.run(budget) is some(sample) { expect sample == expected }
  }

  expect attempt.finish() == expected
}

test "pauses don't change an ordered chain's sample" (
  rules: List<Rule>,
  seed: i128,
  budgets: List<Budget>,
) {
  update = by_rules(_, _, order_preserving(rules))
  expected = plain_draw(states_below(5), update, seed)
  var attempt = OrderedChain(0, 4, at_most, update).start(seed)
  for budget in budgets {
    if attempt.run(budget) is some(sample) { expect sample == expected }
  }

  expect attempt.finish() == expected
}

// Draining 5 takes a pass of 8 steps, after passes of 1, 2 and 4. The starts meet with 3 to go.
test "the sample comes when a pass reaches the present, and a pause loses no step" {
  var attempt = OrderedChain(0, 5, at_most, drain).start(1)
  for _ in 0..14 { expect attempt.run(1) is none and attempt.run(0) is none }
  expect attempt.run(1) == 0 and attempt.depth() == 8

  var listed = ListedChain(states_below(6), drain).start(1)
  expect listed.run(each(0, 14)) is none
  expect listed.run(15) == 0 and listed.depth() == 8
}

test "a copy of an attempt runs apart from its original" {
  var original = OrderedChain(0, 5, at_most, drain).start(1)
  expect original.run(4) is none

  var copied = copy original
  expect copied.finish() == 0 and copied.depth() == 8
  expect original.depth() == 4
  expect original.checkpoint() is Checkpoint { steps_left: 3, tracked: [0, 4], .. }
}

test "a finished attempt keeps its sample" (seed: i128) {
  var attempt: Attempt<OrderedChain<Int>> = OrderedChain(0, 4, at_most, queue(_, _, 4)).start(seed)
  sample = attempt.finish()
  depth = attempt.depth()
  expect attempt.run(0) == sample and attempt.run(99) == sample and attempt.finish() == sample
  expect attempt.depth() == depth
}

test "starts that never meet give no sample" {
  var attempt = ListedChain([0, 1], flip).start(1)
  expect attempt.run(10_000) is none and attempt.depth() == 8192
}

test "an unfinished run takes exactly the steps that it's given" (budgets: List<Budget>) {
  var attempt = ListedChain([0, 1], flip).start(1)
  var depth = 1, steps_left = 1
  for budget in budgets {
    for _ in 0..budget {
      if steps_left == 0 {
        depth *= 2
        steps_left = depth
      }

      steps_left -= 1
    }

    expect attempt.run(budget) is none
    expect attempt.depth() == depth and attempt.checkpoint().steps_left == steps_left
  }
}

test "an attempt can't be run past a failure" {
  var ordered = OrderedChain(0, 1, at_most, flip).start(1)
  var listed = ListedChain([1, 2], drain).start(1)
  for _ in 0..3 {
    expect ordered.run(9) fails OrderBroken { breach: :crossed(_, _), .. }
    expect listed.finish() fails UnlistedState { move: Move { from: 1, to: 0 }, .. }
    expect ordered.run(0) is none and listed.run(0) is none
  }
}
