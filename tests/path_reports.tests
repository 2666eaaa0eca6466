// Paths of ordered chains that break their order where no single pass sees it.

import perfectsample { Move, OrderBroken, OrderedChain, Step, at_most }
import random { Rng }

// A queue that's served in pairs, which breaks the order at 1 and 2.
fn in_pairs(waiting: Int, edit numbers: Rng) -> Int {
  if numbers.below(2) == 1 { return min(waiting + 1, 3) }
  if waiting >= 2 { waiting - 2 } else { waiting }
}

test "a path that would contradict its sample reports a crossing" {
  chain = OrderedChain(0, 3, at_most, in_pairs)
  expect chain.draw(2) == 1 and chain.draw_path(2, 1) == [1]
  expect chain.draw_path(2, 3) fails OrderBroken {
    step: Step { seed: 2, steps_ago: 1 },
    breach: :crossed(Move { from: 1, to: 1 }, Move { from: 2, to: 0 }),
  }
}

test "the same queue still gives a path that ends in its sample, or a pass's own report" {
  chain = OrderedChain(0, 3, at_most, in_pairs)
  expect chain.draw_path(0, 3) == [3, 1, 1]
  expect chain.draw_path(8, 3) fails OrderBroken {
    step: Step { seed: 8, steps_ago: 4 },
    breach: :crossed(Move { from: 1, to: 1 }, Move { from: 2, to: 0 }),
  }
}

test "3,761 of that queue's 7,586 samples have a path of three states" {
  chain = OrderedChain(0, 3, at_most, in_pairs)
  var samples = 0, paths = 0
  for seed in 0..10_000 {
    sample = chain.draw(seed) catch _ { continue }
    samples += 1
    path = chain.draw_path(seed, 3) catch _ { continue }
    paths += 1
    expect path.last() == sample
  }

  expect (samples, paths) == (7586, 3761)
}

fn by_sum(lower: List<Int>, upper: List<Int>) -> Bool { lower.sum() <= upper.sum() }

// The bottom and the top always meet at once, in one of two states that tie.
fn sticky(pair: List<Int>, edit numbers: Rng) -> List<Int> {
  chances = if pair == [0, 1] { 1 } else { 90 }
  if numbers.below(100) < chances { [1, 0] } else { [0, 1] }
}

test "a path that would end in a state that ties with its sample reports a tie" {
  chain = OrderedChain<List<Int>>([0, 0], [1, 1], by_sum, sticky)
  expect chain.draw(1) == [1, 0]
  expect chain.draw_path(1, 2) fails OrderBroken {
    step: Step { seed: 1, steps_ago: 1 },
    breach: :tied(Move { from: [0, 0], to: [1, 0] }, Move { from: [0, 1], to: [0, 1] }),
  }

  var paths = 0
  for seed in 0..10_000 {
    path = chain.draw_path(seed, 2) catch _ { continue }
    paths += 1
    expect path.last() == chain.draw(seed)
  }

  expect paths == 9112
}
